// The proof that a mother can't act on a cuckoo, or on a raid, that she hasn't seen. She's handed
// the whole wall and every cuckoo, so this puts her in two worlds that differ only in what she
// hasn't seen, and shows that she does just the same in both. Nothing calls this code.
part of mother

pub data World { mother: Mother, wall: Wall, events: List<Event> }

// The walls may differ in which cuckoos have seen each pot, and in which have laid in it.
pub spec fn look_alike(one: World, other: World) -> Bool {
  identical(one.mother, other.mother)
    and identical(one.events, other.events)
    and conduct.differs_only_in_visitors(one.wall, other.wall)
}

// A Colony claims this of each of its mothers.
pub spec fn can_step(world: World) -> Bool {
  identical(world.wall.carriers[world.mother.id].at, world.mother.body.at)
    and is_on_errand(world.mother, world.wall)
}

// The worlds look alike again after the tick, so this carries on from each tick to the next.
pub fn unseen_makes_no_difference(
  one: World,
  other: World,
  date: Date,
  cuckoos: [Figure],
  other_cuckoos: [Figure],
) -> ProofOnly<Bool> {
  spec eyes = one.mother.eyes()
  proved require can_step(one) and look_alike(one, other)
  proved require identical(
    cuckoos.filter(figure => eyes.can_see(figure)),
    other_cuckoos.filter(figure => eyes.can_see(figure)),
  )
  claim result

  (after, other_after) = (stepped(one, date, cuckoos), stepped(other, date, other_cuckoos))

  // The tick is too long to compare all at once, so this goes through it again in stages.
  (alert, other_alert) = (alerted(one, date, cuckoos), alerted(other, date, other_cuckoos))
  prove look_alike(alert, other_alert)
  (busy, other_busy) = both_acted(alert, other_alert, date)
  _ = both_moved(busy, other_busy)

  proof_only(look_alike(after, other_after))
}

fn both_acted(one: World, other: World, date: Date) -> (World, World) {
  proved require look_alike(one, other) and is_on_errand(one.mother, one.wall)
  claim identical(result, (acted(one, date), acted(other, date))) and look_alike(result.0, result.1)

  // Gathering and working are the longest cases, and each needs a search of its own.
  if one.mother.activity is :gathering(_) { return (acted(one, date), acted(other, date)) }
  if one.mother.activity == :working { return (acted(one, date), acted(other, date)) }

  (after, other_after) = (acted(one, date), acted(other, date))
  prove look_alike(after, other_after) by { cases one.mother.activity }
  (after, other_after)
}

fn both_moved(one: World, other: World) -> (World, World) {
  proved require look_alike(one, other)
  claim identical(result, (moved(one), moved(other))) and look_alike(result.0, result.1)

  (moved(one), moved(other))
}

// ## A tick and its stages, as functions that a claim can call

fn stepped(take world: World, date: Date, cuckoos: [Figure]) -> World {
  proved require can_step(world)
  claim identical(result, moved(acted(alerted(world, date, cuckoos), date)))

  world.mother.step(edit world.wall, date, cuckoos, edit world.events)
  world
}

fn alerted(take world: World, date: Date, cuckoos: [Figure]) -> World {
  world.mother.look_out(world.wall, date, cuckoos, edit world.events)
  world
}

fn acted(take world: World, date: Date) -> World {
  proved require is_on_errand(world.mother, world.wall)

  world.mother.act(edit world.wall, date, edit world.events)
  world
}

fn moved(take world: World) -> World {
  world.wall.move(world.mother.id, world.mother.body.at)
  world
}
