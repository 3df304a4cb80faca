// What's drawn: the wall, the pots, the wasps and their signs.
// A test's GPU takes a while to compile the shaders, so each test here looks at several things.
import shading { vec2 }
import test_tabs { TestColor, css }
import ../life/brood { Hatchling }
import ../life/colony { Colony }
import ../life/cuckoo { Cuckoo }
import ../life/mother { Mother }
import ../rules/calendar
import ../rules/cargo { Cargo }
import ../rules/hatching { Outcome }
import ../rules/layout { PotId }
import ./helpers/colors {
  caterpillar_green, is_jewel, is_pink, is_plaster, looks_like, shows_caterpillar, shows_flag,
  slate,
}
import ./helpers/visit { Visit, open_garden }

with test_tabs

fn expect_scenery(visit: Visit) {
  (sky, ledge) = (visit.color_at(vec2(110, 2)), visit.color_at(vec2(112, 51)))
  expect sky.b > sky.r
  expect is_plaster(visit.color_at(vec2(96, 19)))
  expect ledge.r < 200 and ledge.r < ledge.b + 60
  expect looks_like(visit.color_at(layout.flower(1) + vec2(0, -0.9)), 0x8fa8f0)
}

fn expect_sealed_pot(visit: Visit, id: PotId) {
  pot = visit.twin.wall.pots[id]
  for k, clay in pot.coils {
    expect looks_like(visit.color_at(layout.rim_of(id, k) - vec2(0.3, 0.3)), clay.hex)
  }

  expect looks_like(visit.color_at(layout.rim_of(id, 6) - vec2(0, 0.5)), pot.lid?.hex else 0)
  for k in 0..6 {
    bead = visit.color_at(layout.rim_of(id, 0) + vec2((F32(k) - 2.5) * 0.96, 1.05))
    expect (bead.g > bead.b + 60) == (k < pot.food)
  }
}

test "the first picture has the wall, its pots, the mothers and the cuckoos" {
  set_time_limit(40m)
  visit = open_garden()
  visit.look()
  expect_scenery(visit)
  expect visit.tab.texts(css(".date")) == ["Summer 1, day 3 of 5"]

  pots = visit.twin.wall.pots
  expect_sealed_pot(
    visit,
    pots.find_where(pot => pot.is_sealed() and pot.food < 6) else panic("none"),
  )
  expect_sealed_pot(
    visit,
    pots.find_where(pot => pot.is_sealed() and pot.food == 6) else panic("none"),
  )
  for mother in visit.twin.mothers {
    expect looks_like(visit.color_at(mother.body.at), mother.mind.temperament.hex)
  }

  expect visit.twin.cuckoos.size == 3
  for cuckoo in visit.twin.cuckoos {
    expect is_jewel(visit.color_at(cuckoo.body.at + cuckoo.body.facing * 0.3))
  }
}

// Plays on until the second mother is in flight with this load, and returns the color in her jaws.
fn color_carried(edit visit: Visit, cargo: Cargo) -> TestColor {
  visit.play_until(colony => {
    mother = colony.mothers[1]
    colony.wall.carriers[1].load == cargo and mother.activity == :returning and mother.timer > 0.8
  })

  visit.look()
  body = visit.twin.mothers[1].body
  jaws = if cargo.is_mud() { vec2(3.2, 0) } else { vec2(2.3, 1.3) }
  visit.color_at(body.at + jaws.rotate(body.facing))
}

test "a mother is seen to carry her mud and her prey, and a beaten cuckoo is a ball" {
  set_time_limit(40m)
  var visit = open_garden()
  expect looks_like(color_carried(edit visit, :caterpillar), caterpillar_green)
  expect looks_like(color_carried(edit visit, :pellet(:slate)), slate)

  visit.play_until(colony => colony.cuckoos.any(is_lying_curled))
  visit.look()
  ball = (visit.twin.cuckoos.first_where(is_lying_curled) else panic("none is curled")).body
  expect is_jewel(visit.color_at(ball.at + ball.facing * 0.6))
  expect not is_pink(visit.color_at(ball.at - ball.facing * 2.4))
}

// One who's bowled over at speed may roll out of the picture.
fn is_lying_curled(thief: Cuckoo) -> Bool {
  thief.activity == :curled and thief.timer > 3 and 4 < thief.body.at.x < layout.width - 4
}

fn is_half_built(colony: Colony, id: PotId) -> Bool {
  colony.wall.pots[id].coils.size == 3
    and colony.mothers[layout.owner_of(id)].activity is :gathering(_)
}

test "a half-built pot is half as tall, and a sprig loses the caterpillars that are taken" {
  set_time_limit(40m)
  var visit = open_garden()
  sprig = vec2(86, 22)
  visit.tap(sprig)
  _ = visit.twin.put_out(:caterpillar, sprig)
  visit.look()
  expect shows_caterpillar(visit, sprig, leaf: 7)

  visit.play_until(
    colony => colony.wall.supplies.any(supply => supply.at == sprig and supply.left == 7)
  )
  visit.play_until(
    colony => colony.mothers.all(mother => not layout.are_within(mother.body.at, sprig, 9))
  )
  visit.look()
  expect shows_caterpillar(visit, sprig) and not shows_caterpillar(visit, sprig, leaf: 7)

  visit.play_until(colony => is_half_built(colony, 8))
  visit.look()
  expect looks_like(
    visit.color_at(layout.rim_of(8, 1) - vec2(0.3, 0.3)),
    visit.twin.wall.pots[8].coils[1].hex,
  )
  expect visit.color_at(layout.rim_of(8, 3)).r < 70

  // That's its dark mouth, and not a band with no color yet, since the wall shows above it.
  expect is_plaster(visit.color_at(layout.rim_of(8, 5)))
}

test "the viewer's supplies carry a flag, even into the next summer, and the garden's don't" {
  set_time_limit(40m)
  var visit = open_garden()
  (sprig, mud) = (vec2(142, 22), vec2(86, 20))
  visit.play_until(colony => colony.last_report is not none)
  gardens = copy visit.twin.wall.supplies
  visit.tap(sprig)
  visit.tab.click("Terracotta mud")
  visit.tap(mud)
  _ = visit.twin.put_out(:caterpillar, sprig)
  _ = visit.twin.put_out(:pellet(:terracotta), mud)
  visit.look()
  expect shows_flag(visit, sprig) and shows_flag(visit, mud)
  expect not gardens.any(supply => shows_flag(visit, supply.at))

  visit.play_until(colony => colony.date.tick == 10 * calendar.ticks_per_second)
  visit.look()
  expect visit.tab.texts(css(".date")) == ["Summer 2, day 1 of 5"] and shows_flag(visit, sprig)
}

test "peeking shows each egg, and a cuckoo's only where one got in" {
  set_time_limit(40m)
  var visit = open_garden()
  visit.play_until(colony => colony.date.tick == calendar.building_ticks + 120)
  pots = visit.twin.wall.pots
  robbed = pots.find_where(pot => not pot.intruders.is_empty()) else panic("none was robbed")
  safe =
    pots.find_where(pot => pot.is_sealed() and pot.intruders.is_empty()) else panic("none is safe")
  (own_egg, cuckoo_egg) = (vec2(0, -1.15), vec2(1.15, -1.1))
  visit.look()
  expect not is_pink(visit.color_at(layout.place_of(robbed) + cuckoo_egg))

  visit.tab.click("Peek inside the pots")
  visit.look()
  expect is_pink(visit.color_at(layout.place_of(robbed) + cuckoo_egg))
  expect visit.color_at(layout.place_of(safe) + cuckoo_egg).r < 110
  expect visit.color_at(layout.place_of(safe) + own_egg).g > 170
  food = visit.color_at(layout.place_of(safe) + vec2(-0.8, 1.5))
  expect food.g > food.b + 60
}

fn first_hatched(visit: Visit, outcome: Outcome) -> Hatchling {
  visit.twin.brood.hatched.first_where(young => young.outcome == outcome) else panic("none hatched")
}

test "on hatching day, daughters and cuckoos come out, and a starved pot goes gray" {
  set_time_limit(40m)
  var visit = open_garden()
  visit.play_until(colony => colony.last_report is not none)
  visit.look()
  expect visit.tab.texts(css(".date")) == ["Summer 1, hatching day"]

  daughter = first_hatched(visit, :daughter)
  mother = visit.twin.mothers[layout.owner_of(daughter.pot)]
  expect looks_like(visit.color_at(daughter.body.at), mother.mind.temperament.hex)
  expect visit.color_at(layout.place_of(daughter.pot)).r < 70
  expect is_jewel(visit.color_at(first_hatched(visit, :cuckoo).body.at))
  gray = visit.color_at(layout.place_of(first_hatched(visit, :starved).pot) + vec2(-1.8, 0))
  expect (gray.r - gray.b).abs() < 25 and gray.r < 180
}

fn is_scheming(thief: Cuckoo) -> Bool {
  thief.activity is :watching(stakeout)
    and thief.routines[layout.owner_of(stakeout.pot)].is_known()
    and stakeout.stopwatch is :running(seconds)
    and seconds > 1.6
}

test "signs show a cuckoo's stopwatch, a mother's alarm and her view, and a raid makes a burst" {
  set_time_limit(60m)
  var visit = open_garden()
  visit.play_until(colony => colony.cuckoos.any(is_scheming))
  visit.look()
  thief = visit.twin.cuckoos.first_where(is_scheming) else panic("none is scheming")
  expect is_pink(visit.color_at(thief.body.at + vec2(3.04, -3.04)))

  visit.play_until(colony => colony.mothers.any(is_startled_guard))
  visit.look()
  guard = visit.twin.mothers.first_where(is_startled_guard) else panic("none is guarding")
  expect looks_like(visit.color_at(guard.body.at + vec2(3.9, -4.5)), 0xe02818)
  ahead = guard.body.at + guard.body.facing * 9
  in_view = visit.color_at(ahead)
  visit.play_until(colony => colony.mothers[guard.id].activity is :gathering(_))
  visit.look()
  expect in_view.b > visit.color_at(ahead).b + 15

  visit.play_until(colony => colony.cuckoos.any(cuckoo => cuckoo.activity is :laying(_)))
  visit.look(after: 0s)
  robbed = visit.twin.cuckoos.filter_map(cuckoo => if cuckoo.activity is :laying(pot) {
    pot
  } else {
    none
  })

  expect is_pink(visit.color_at(layout.rim_of(robbed[0], 6) + vec2(0, 0.6)))
}

// She's looking up, away from her own pots.
fn is_startled_guard(mother: Mother) -> Bool {
  mother.activity == :guarding
    and mother.body.facing.y < -0.9
    and (mother.mind.since_sighting else 99) < 60
}

test "frost covers the wall between summers, and lifts from empty ledges" {
  set_time_limit(40m)
  var visit = open_garden()
  visit.play_until(colony => colony.date.summer == 2)
  visit.look()
  frost = visit.color_at(layout.place_of(20))
  expect frost.b > frost.r and frost.b > 190

  visit.play_until(colony => colony.date.tick == 15 * calendar.ticks_per_second)
  visit.look()
  expect is_plaster(visit.color_at(layout.place_of(20)))
}
