// The whole world, which moves on a tick at a time. It knows nothing of the page or the GPU.
import random { Rng }
import shading { Vec2 }
import ../rules/cargo { Cargo }
import ../rules/calendar { Date, ticks_per_second }
import ../rules/conduct {
  are_left_from, are_seals_kept, differs_only_in_visitors, have_same_visitors, is_exposed, is_fed,
  is_filled_by_hand, is_taken_by_hand,
}
import ../rules/layout { PotId, mother_count, owner_of, pot_count }
import ../rules/mind { Temperament }
import ../rules/pot { CuckooId, Pot }
import ../rules/stock { Stock }
import ../rules/supply { Supply, most_supplies }
import ../rules/wall { Wall, cuckoo_sight, has_same_last_change, reach }
import ./brood { Brood }
import ./cuckoo { Cuckoo }
import ./mother { Mother }
import ./motives { has_looked, is_on_errand, is_provoked, keeps_her_hours }
import ./news { Event }
import ./report { Heir, Report }
import ./supplies

const replenishing_ticks = 4 * ticks_per_second
const founders: [Temperament; mother_count] = [:bold, :watchful, :wary, :watchful, :wary, :bold]

const names: List<Text> = [
  "Ada", "Bea", "Cleo", "Dot", "Edie", "Fern", "Gwen", "Hazel", "Ivy", "June", "Kit", "Lola",
  "Mabel", "Nell", "Olive", "Pia", "Quinn", "Rosa", "Sage", "Tess", "Una", "Vera", "Wren", "Zita",
]

// `last_report` is from the latest hatching day that has finished.
pub type Colony {
  pub readonly date: Date = Date {},
  pub readonly wall: Wall,
  pub readonly mothers: List<Mother>,
  pub readonly cuckoos: List<Cuckoo>,
  pub readonly brood: Brood = Brood.new(),
  pub readonly last_report: Report? = none,
  rng: Rng,
}
  // The rules know each mother by her own name, and have her where she really is.
  claim are_placed(@mothers, @wall)
  claim every mother in @mothers { is_on_errand(mother, @wall) }
  // No grub is ever shut in with fewer than three caterpillars.
  claim every pot in @wall.pots { is_fed(pot) }
  // No two cuckoos share a name, so none can use what another has seen.
  claim every id, cuckoo in @cuckoos { cuckoo.id == id and cuckoo.is_entitled(@wall) }
  // Whatever the viewer does, it only changes the supplies that are lying about.
  claim every pub method except [step, run_for] {
    identical(@wall.pots, old @wall.pots)
      and identical(@wall.carriers, old @wall.carriers)
      and identical(@mothers, old @mothers)
      and identical(@cuckoos, old @cuckoos)
  }

// They may differ in what they remember of the viewer's last tap, and in nothing that a wasp meets.
pub spec fn are_alike(a: Colony, b: Colony) -> Bool {
  identical(
    (a.date, a.mothers, a.cuckoos, a.brood, a.last_report, a.rng),
    (b.date, b.mothers, b.cuckoos, b.brood, b.last_report, b.rng),
  )
    and identical(
      (a.wall.supplies, a.wall.carriers, a.wall.pots),
      (b.wall.supplies, b.wall.carriers, b.wall.pots),
    )
    and (a.wall.used, a.wall.taken) == (b.wall.used, b.wall.taken)
}

spec fn are_placed(mothers: [Mother], wall: Wall) -> Bool {
  mothers.size == mother_count and every id, mother in mothers {
    mother.id == id and identical(wall.carriers[id].at, mother.body.at)
  }
}

pub fn Colony.new(seed: u64, cuckoo_count: Size = 3) -> Colony {
  var rng = random.new(seed), wall = Wall.new()
  heirs = founders.map(temperament => Heir { temperament })
  mothers = new_mothers(heirs, 1, edit wall, edit rng)
  cuckoos = new_cuckoos(cuckoo_count, edit rng)
  for _ in 0..4 { supplies.replenish(edit wall, edit rng) }
  Colony { wall, mothers, cuckoos, rng }
}

fn new_mothers(heirs: [Heir], summer: Int, edit wall: Wall, edit rng: Rng) -> List<Mother> {
  proved require heirs.size == mother_count
  claim are_placed(result, wall)
  claim every mother in result { mother.activity == :returning and mother.sealing is none }
  claim identical(wall.pots, old wall.pots) and identical(wall.supplies, old wall.supplies)
  claim every id, carrier in wall.carriers { carrier.load == (old wall).carriers[id].load }

  var mothers = List<Mother>()
  for id, heir in heirs {
    invariant mothers.size == id
    invariant every k, mother in mothers {
      mother.id == k and identical(wall.carriers[k].at, mother.body.at)
    }

    name = names[((summer - 1) * mother_count + id) % names.size]
    mothers.push(Mother.new(id, name, heir.parent, heir.temperament, rng.next()))
    wall.move(id, mothers[id].body.at)
  }

  mothers
}

fn new_cuckoos(count: Size, edit rng: Rng) -> List<Cuckoo> {
  claim every id, cuckoo in result { cuckoo.id == id and cuckoo.activity is :resting(_) }

  first_seed = rng.next()
  List.filled_by(count, id => Cuckoo.new(id, first_seed +% u64(id)))
}

// Returns none if there's too much lying about already.
pub fn Colony.put_out(edit self, cargo: Cargo, near: Vec2, most: Size? = none) -> Supply? {
  if @wall.supplies.size >= most_supplies { return none }
  supply = supplies.flagged_supply(near, cargo, most)
  @wall.put_out(supply)
  supply
}

pub fn Colony.sweep(edit self, at: Vec2) -> Supply? { @wall.sweep(at, @date) }

pub fn Colony.undo(edit self) -> Supply {
  proved require @wall.has_undo()

  @wall.undo()
}

// Moves on by one tick, and returns what happened.
pub fn Colony.step(edit self) -> ignorable List<Event> {
  spec before = old self
  claim never uses Wall.pick_up except [Colony.move_mothers]
  claim never uses Wall.sweep
  claim never uses Wall.undo
  claim every id, pot in @wall.pots {
    if @date.tick == 0 {
      not pot.is_started()
    } else {
      is_filled_by_hand(id, before.wall, @wall, before.mothers[owner_of(id)].body.at)
        and has_fair_visitors(id, before.wall.pots[id], pot, @mothers, @cuckoos)
    }
  }

  // Only the viewer changes what they've used, until a new summer forgets what was taken.
  claim if @date.tick != 0 { @wall.used == before.wall.used }

  // The viewer's last tap is remembered, until the new summer.
  claim if @date.tick == 0 {
    @wall.last_tap is none
  } else {
    has_same_last_change(@wall, before.wall)
  }

  // Nothing enters a sealed pot, until winter clears the wall.
  claim if @date.tick != 0 { are_seals_kept(@wall, before.wall) }

  claim every id, mother in @mothers {
    @date.tick == 0 or responds_fairly(mother, before.mothers[id], before.cuckoos)
  }

  // No mother begins a trip at night, or an egg late in the summer, and eggs only come by laying.
  claim every id, mother in @mothers {
    @date.tick == 0 or keeps_her_hours(mother, before.mothers[id], @date)
  }

  claim every id, pot in @wall.pots {
    if pot.has_egg and not before.wall.pots[id].has_egg {
      before.mothers[owner_of(id)].activity == :laying
    }
  }

  var events = List<Event>()
  @date = @date.next()
  if @date.tick == 0 { @begin_summer(edit events) }
  if @date.tick % replenishing_ticks == 0 { supplies.replenish(edit @wall, edit @rng) }

  @move_mothers(edit events)
  @move_cuckoos(edit events)
  if @date.is_hatching_day() { @hatch(edit events) }
  events
}

fn Colony.move_mothers(edit self, edit events: List<Event>) {
  spec before = old self
  claim identical(@cuckoos, before.cuckoos) and have_same_visitors(@wall, before.wall)
  claim @wall.used == before.wall.used and has_same_last_change(@wall, before.wall)
  claim every id, mother in @mothers { responds_fairly(mother, before.mothers[id], before.cuckoos) }
  claim every id, mother in @mothers { keeps_her_hours(mother, before.mothers[id], @date) }
  claim every id in 0..pot_count {
    is_filled_by_hand(id, before.wall, @wall, before.mothers[owner_of(id)].body.at)
  }

  claim every id in 0..pot_count {
    @wall.pots[id].has_egg == before.wall.pots[id].has_egg
      or before.mothers[owner_of(id)].activity == :laying
  }

  claim every id, mother in before.mothers {
    is_taken_by_hand(
      before.wall.carriers[id].load,
      @wall.carriers[id].load,
      mother.body.at,
      before.wall.supplies,
    )
  }

  figures = @cuckoos.filter_map(cuckoo => cuckoo.figure())
  for turn in 0..mother_count {
    invariant are_placed(@mothers, @wall) and are_left_from(@wall.supplies, before.wall.supplies)

    invariant every id in turn..mother_count {
      identical(@mothers[id], before.mothers[id])
        and identical(@wall.carriers[id], before.wall.carriers[id])
    }

    invariant every id in 0..pot_count {
      if owner_of(id) < turn {
        is_filled_by_hand(id, before.wall, @wall, before.mothers[owner_of(id)].body.at)
      } else {
        identical(@wall.pots[id], before.wall.pots[id])
      }
    }

    invariant every id in 0..turn {
      is_taken_by_hand(
        before.wall.carriers[id].load,
        @wall.carriers[id].load,
        before.mothers[id].body.at,
        before.wall.supplies,
      )
    }

    @mothers[turn].step(edit @wall, @date, figures, edit events)
  }
}

// What she has noticed comes from the real cuckoos, and provokes whatever she does about them.
spec fn responds_fairly(after: Mother, before: Mother, cuckoos: [Cuckoo]) -> Bool {
  has_looked(after, before, cuckoos.filter_map(cuckoo => cuckoo.figure()))
    and is_provoked(after, before)
}

fn Colony.move_cuckoos(edit self, edit events: List<Event>) {
  spec before = old self
  claim identical(@mothers, before.mothers) and differs_only_in_visitors(@wall, before.wall)
  claim are_seals_kept(@wall, before.wall) and @wall.used == before.wall.used
  claim identical(@wall.last_tap, before.wall.last_tap)
  claim every id in 0..pot_count {
    has_fair_visitors(id, before.wall.pots[id], @wall.pots[id], @mothers, @cuckoos)
  }

  charges = @mothers.filter(mother => mother.activity is :chasing(_)).map(mother => mother.body.at)
  for turn in 0..@cuckoos.size {
    invariant @cuckoos.size == before.cuckoos.size and differs_only_in_visitors(@wall, before.wall)
    invariant are_seals_kept(@wall, before.wall)
    invariant every id, cuckoo in @cuckoos { cuckoo.id == id and cuckoo.is_entitled(@wall) }
    invariant every id in 0..pot_count {
      has_fair_visitors(id, before.wall.pots[id], @wall.pots[id], @mothers, @cuckoos[..turn])
    }

    @cuckoos[turn].step(edit @wall, @date, charges, edit events)
  }
}

// Each new witness of the pot is a cuckoo who's in sight of it while it's left open. Each new
// intruder is one who was a witness already, and is at the pot while it's left open.
spec fn has_fair_visitors(
  id: PotId,
  before: Pot,
  after: Pot,
  mothers: [Mother],
  cuckoos: [Cuckoo],
) -> Bool {
  owner_at = mothers[owner_of(id)].body.at
  every name: CuckooId {
    is_real = 0 <= name < cuckoos.size
    (after.witnesses.has(name) == before.witnesses.has(name)
        or (is_real
          and after.witnesses.has(name)
          and is_exposed(id, after, owner_at, cuckoos[name].body.at, cuckoo_sight)))
      and (after.intruders.count(other => other == name)
          == before.intruders.count(other => other == name)
        or (is_real
          and before.witnesses.has(name)
          and is_exposed(id, after, owner_at, cuckoos[name].body.at, reach)))
  }
}

pub fn Colony.run_for(edit self, seconds: Int) {
  for _ in 0..seconds * ticks_per_second { @step() }
}

pub fn Colony.report_so_far(self) -> Report {
  Report.new(@date.summer, @mothers.map(mother => report.score_of(mother, @wall, @brood)))
}

fn Colony.hatch(edit self, edit events: List<Event>) {
  @brood.step(@wall, @date, edit @rng, edit events)
  if @last_report?.summer != @date.summer and @brood.is_complete(@wall) {
    @last_report = @report_so_far()
    events.push(:all_hatched)
  }
}

// The winter takes the old pots and the old wasps, and leaves the supplies where they were.
fn Colony.begin_summer(edit self, edit events: List<Event>) {
  claim identical(@wall.supplies, old @wall.supplies) and @wall.taken == Stock {}
  claim @wall.last_tap is none
  claim every pot in @wall.pots { identical(pot, Pot.new()) }
  claim every carrier in @wall.carriers { carrier.load is none }

  results = @report_so_far()
  old_wall = replace(edit @wall, Wall.new())
  for supply in old_wall.supplies { @wall.add_supply(supply) }
  @brood = Brood.new()
  @mothers = new_mothers(results.heirs(edit @rng), @date.summer, edit @wall, edit @rng)
  @cuckoos = new_cuckoos(results.cuckoos_next_summer(), edit @rng)
  events.push(:new_summer)
}
