import ../page/words
import ../rules/calendar { ticks_per_second }
import ../rules/wall as walls

// One cuckoo, and one open pot whose mother keeps to a timetable.
data Heist { cuckoo: Cuckoo, wall: Wall, events: List<Event> = [] }

fn heist(food: Int) -> Heist {
  var wall = Wall.new()
  walls.build(edit wall, 0, food)
  var made = Heist { cuckoo: Cuckoo.new(7, 1), wall }
  while made.cuckoo.activity is not :watching(_) { made.pass(0.1, is_home: true) }
  made
}

fn Heist.pass(edit self, seconds: F64, is_home: Bool, charges: List<Vec2> = []) {
  @wall.move(0, if is_home { layout.place_of(0) } else { vec2(150, 90) })
  for _ in 0..(seconds * F64(ticks_per_second)).to_int_clamped() {
    @cuckoo.step(edit @wall, Date {}, charges, edit @events)
  }
}

fn Heist.trips(edit self, count: Int, seconds: F64) {
  for _ in 0..count {
    @pass(seconds, is_home: false)
    @pass(1.0, is_home: true)
  }
}

test "she times two long absences, and slips in during the third" {
  var it = heist(3)
  it.trips(2, 4.0)
  expect it.wall.pots[0].intruders.is_empty() and 3.9 < it.cuckoo.routines[0].usual < 4.1
  it.trips(1, 4.0)
  expect it.wall.pots[0].intruders == [7] and it.events == [:intruded(0)]
}

test "she doesn't risk a mother whose trips are short" {
  var it = heist(3)
  it.trips(6, 1.8)
  expect it.cuckoo.activity is :watching(_) and it.wall.pots[0].intruders.is_empty()
}

test "she doesn't raid a mother whose trips her card calls too short, however narrowly" {
  var it = heist(3)
  it.trips(4, 2.07)
  expect words.lesson("Ada", it.cuckoo.routines[0])
    == "Ada is away for about 2.0 s, which is too short."
  expect it.wall.pots[0].intruders.is_empty()
}

test "a mother who comes back early spoils the raid" {
  var it = heist(3)
  it.trips(2, 4.0)
  it.pass(1.2, is_home: false)
  expect it.cuckoo.activity == :probing(0)
  it.pass(0.1, is_home: true)
  expect it.cuckoo.activity is :resting(_) and it.wall.pots[0].intruders.is_empty()
}

// mother.tests shows that a mother who comes home just then needs longer than this to seal the pot.
test "she's out of a pot within 0.8 s of going in" {
  var it = heist(3)
  it.trips(2, 4.0)
  it.pass(1.2, is_home: false)
  while it.cuckoo.activity == :probing(0) { it.pass(0.02, is_home: false) }
  expect it.cuckoo.activity == :laying(0)
  it.pass(0.8, is_home: true)
  expect it.cuckoo.activity is :resting(_)
}

test "she waits until there's food in the pot" {
  var it = heist(2)
  it.trips(4, 4.0)
  expect it.wall.pots[0].intruders.is_empty()
}

test "a charge makes her curl up and drop to the ground" {
  var it = heist(3)
  it.pass(0.1, is_home: true, charges: [it.cuckoo.body.at + vec2(3, 0)])
  it.pass(3.0, is_home: true)
  expect it.cuckoo.activity == :curled and it.cuckoo.figure() is none
  expect it.cuckoo.body.at.y > layout.ground
}
