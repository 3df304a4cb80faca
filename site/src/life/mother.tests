import ../page/words
import ../rules/calendar { ticks_per_second }
import ../rules/cargo { Cargo, Clay }
import ./brood { Brood }
import ./colony
import ./report

// One mother, with the wall to herself.
pub data Ledge {
  mother: Mother,
  wall: Wall = Wall.new(),
  date: Date = Date {},
  events: List<Event> = [],
}

fn ledge(temperament: Temperament, stock: [(Cargo, Size)]) -> Ledge {
  var made = Ledge { mother: Mother.new(0, "Ada", none, temperament, 1) }
  for (cargo, left) in stock {
    made.wall.add_supply(Supply { at: vec2(40, 80), cargo, left })
  }

  made
}

pub fn Ledge.step(edit self, cuckoos: [Figure] = []) {
  @date = @date.next()
  @mother.step(edit @wall, @date, cuckoos, edit @events)
}

pub fn Ledge.run_until(edit self, is_done: fn(Ledge) -> Bool) {
  while not is_done(self) {
    if @date.is_hatching_day() { panic("the summer ended first") }
    @step()
  }
}

// She has just put a third caterpillar in her jar, and is about to leave it.
pub fn half_stocked(temperament: Temperament) -> Ledge {
  var made = ledge(temperament, [(:pellet(:plum), 99), (:caterpillar, 99)])
  made.run_until(now => now.wall.pots[0].food == 3)
  made
}

// A cuckoo stands this far ahead of her for one tick.
fn Ledge.show_cuckoo(edit self, ahead: F32) {
  @step([Figure { at: @mother.body.at + @mother.body.facing * ahead, is_moving: true }])
}

test "left in peace, she builds a pot, fills it, seals it and starts the next" {
  var it = ledge(:wary, [(:pellet(:slate), 8), (:caterpillar, 9)])
  it.run_until(now => now.wall.pots[1].is_started())
  expect it.wall.pots[0].count(:pellet(:slate)) == 7 and it.wall.pots[0].food == 6
  expect it.events.has(:sealed(0, :full))
  expect it.wall.supplies.map(supply => supply.left) == [3]
}

test "with no mud she waits, and sets off when some comes" {
  var it = ledge(:bold, [(:caterpillar, 9)])
  it.run_until(now => now.date.tick == 10 * ticks_per_second)
  expect it.mother.activity == :waiting(:mud)

  it.wall.add_supply(Supply.fresh(vec2(60, 20), :pellet(:chalk)))
  it.run_until(now => now.wall.pots[0].is_started())
  expect it.wall.pots[0].coils == [Clay.chalk]
}

test "when the caterpillars run out, she seals what she has" {
  var it = ledge(:bold, [(:pellet(:ochre), 9), (:caterpillar, 4)])
  it.run_until(now => now.wall.pots[0].is_sealed())
  expect it.wall.pots[0].food == 4 and it.events.has(:sealed(0, :no_prey))
}

test "she sleeps on her pot at night" {
  var it = ledge(:bold, [(:pellet(:ochre), 99), (:caterpillar, 99)])
  it.run_until(now => now.date.tick == calendar.day_ticks - 1)
  expect it.mother.activity == :sleeping and it.wall.is_attended(it.mother.pot)
}

test "a wary mother chases a cuckoo that she sees, and then seals her jar half stocked" {
  var it = half_stocked(:wary)
  it.show_cuckoo(8)
  expect it.mother.activity is :chasing(_)
  it.run_until(now => now.wall.pots[0].is_sealed())
  expect it.wall.pots[0].food == 3 and it.events.has(:sealed(0, :afraid))
}

test "a watchful mother stands guard after a chase, and a bold one goes back to work" {
  for (temperament, guards) in [(Temperament.watchful, true), (Temperament.bold, false)] {
    var it = half_stocked(temperament)
    it.show_cuckoo(8)
    it.run_until(now => now.mother.activity is :guarding | :fetching(_))
    expect (it.mother.activity == :guarding) == guards
    it.run_until(now => now.wall.pots[0].is_sealed())
    expect it.wall.pots[0].food == 6
  }
}

// She's flying home from below with her fourth caterpillar, and has her jar in sight.
fn nearly_home(temperament: Temperament) -> Ledge {
  var made = half_stocked(temperament)
  made.run_until(now => now.mother.activity == :returning and now.mother.body.at.y < 41)
  made
}

fn moving_at(place: Vec2) -> Figure { Figure { at: place, is_moving: true } }

test "she charges the cuckoo at her jar, though she can see another that's farther from it" {
  var it = nearly_home(each(:bold, :watchful, :wary))
  raider = moving_at(layout.rim_of(0, 6))
  passer_by = moving_at(it.mother.body.at + vec2(2, 0))
  it.step(each([raider, passer_by], [passer_by, raider]))
  expect it.mother.mind.in_view.size == 2 and it.mother.activity == :chasing(raider.at)
}

test "a cuckoo who passes by doesn't draw her off the one at her jar" {
  var it = nearly_home(:bold)
  raider = moving_at(layout.rim_of(0, 6))
  it.step([raider])
  it.step([moving_at(it.mother.body.at + vec2(2, 0)), raider])
  expect it.mother.mind.in_view.size == 2 and it.mother.activity == :chasing(raider.at)
}

test "a cuckoo behind her back changes nothing that she does" {
  var stalked = half_stocked(:wary), alone = half_stocked(:wary)
  for _ in 0..30 * ticks_per_second {
    stalked.show_cuckoo(-5)
    alone.step()
    expect (stalked.mother.body, stalked.mother.activity)
      == (alone.mother.body, alone.mother.activity)
  }
}

// cuckoo.tests shows that a cuckoo is out again in less time than this.
test "wherever the mud is, she's home for over 0.8 s before the lid goes on" (x: u8, y: u8) {
  var it = ledge(:bold, [(:pellet(:plum), 6), (:caterpillar, 6)])
  it.run_until(now => now.wall.pots[0].food == 6)
  it.wall.add_supply(Supply.fresh(supplies.free_place(vec2(F32(x), F32(y))), :pellet(:chalk)))

  var ticks_at_home = 0
  while not it.wall.pots[0].is_sealed() {
    if it.date.is_hatching_day() { panic("the summer ended first") }
    it.step()
    ticks_at_home = if it.wall.is_left_open(0) { 0 } else { ticks_at_home + 1 }
  }

  expect ticks_at_home > 48
}

// ## The end of summer

fn before_last_dusk(seconds: Int) -> Date { Date { tick: (5 * 66 - 8 - seconds) * 60 } }

fn Ledge.finish_summer(edit self) { @run_until(now => now.date.is_hatching_day()) }

// Her first pot gets its sixth pellet at this tick.
fn pot_finished_at(tick: Int) -> Ledge {
  var it = ledge(:bold, [(:pellet(:plum), 99), (:caterpillar, 99)])
  var before = copy it
  while not it.wall.pots[0].is_built() {
    before = copy it
    it.step()
  }

  before.date = Date { tick: tick - 1 }
  before.step()
  before
}

test "she lays in a pot that's finished just over 20 s before the last dusk" {
  var it = pot_finished_at(before_last_dusk(20).tick - 1)
  expect it.mother.activity == :laying
  it.finish_summer()
  expect it.wall.pots[0].has_egg
}

test "a pot that's finished any later gets nothing more, and she's done for the summer" {
  var it = pot_finished_at(before_last_dusk(each(20, 14, 10, 1, -2)).tick)
  while not it.date.is_hatching_day() {
    expect it.mother.activity is :roaming(_)
    it.step()
  }

  expect it.wall.pots[0].pellets().size == 6 and not it.wall.pots[0].has_egg
  expect not it.wall.pots[1].is_started()
}

// She's at her jar this long before the last dusk, and mud and caterpillars lie beside her ledge.
fn late_with(food: Int, seconds: Int) -> Ledge {
  var it = ledge(:bold, [])
  for (cargo, x) in [(Cargo.pellet(:plum), F32(36)), (Cargo.caterpillar, F32(46))] {
    it.wall.add_supply(Supply.fresh(supplies.free_place(vec2(x, 30)), cargo))
  }

  it.run_until(now => now.wall.pots[0].has_egg and now.wall.pots[0].food == food)

  // She has chosen her next trip already, so she's made to choose again.
  (it.mother.activity, it.date, it.events) = (:returning, before_last_dusk(seconds), [])
  it
}

fn Ledge.gathered(self) -> List<Cargo> {
  @events.filter_map(event => if event is :gathered(_, cargo) { cargo } else { none })
}

test "in the last 10 s she goes straight for a lid if she has three caterpillars or more" {
  food = each(3, 4, 5)
  var it = late_with(food, 9)
  it.finish_summer()
  expect it.gathered() == [:pellet(:plum)] and it.events.has(:sealed(0, :summer_ending))
  expect it.wall.pots[0].food == food
}

test "with two caterpillars 9 s before the last dusk, she fetches a third and then a lid" {
  var it = late_with(2, 9)
  it.finish_summer()
  expect it.gathered() == [:caterpillar, :pellet(:plum)]
  expect it.wall.pots[0].is_sealed() and it.wall.pots[0].food == 3
}

test "with one caterpillar 1 s before the last dusk, she fetches a second, and the jar dries out" {
  var it = late_with(1, 1)
  it.run_until(now => now.mother.activity == :sleeping)
  var brood = Brood.new(), rng = random.new(1)
  while not brood.is_complete(it.wall) {
    it.step()
    brood.step(it.wall, it.date, edit rng, edit it.events)
  }

  expect it.gathered() == [:caterpillar] and it.wall.pots[0].is_open()
  expect it.wall.pots[0].food == 2 and it.events.has(:hatched(0, :dried_out))
  score = report.score_of(it.mother, it.wall, brood)
  expect (score.jars, score.lost, score.sealed_early) == (1, 1, 0)
}

test "with too few caterpillars and none to fetch, she waits until dusk and brings no lid" {
  var it = late_with(each(0, 1, 2), 9)
  expect it.wall.sweep(vec2(46, 36), it.date)?.cargo == :caterpillar
  it.run_until(now => now.date == before_last_dusk(1))
  expect it.mother.activity == :waiting(:prey)
  it.finish_summer()
  expect it.gathered().is_empty() and it.wall.pots[0].is_open()
}

// ## Headlines

// The page's headline for the latest thing that has happened on this ledge.
fn Ledge.headline(self) -> Text? { words.headline(colony.with_wall(@wall), try @events.last()) }

test "she doesn't turn back for food that comes after she leaves for a lid, and the news is true" {
  var it = ledge(:bold, [(:pellet(:ochre), 9), (:caterpillar, 4)])
  it.run_until(now => now.mother.sealing is not none)
  it.wall.add_supply(Supply.fresh(supplies.free_place(layout.ledge_of(0)), :caterpillar))
  it.run_until(now => now.wall.pots[0].is_sealed())
  expect it.wall.pots[0].food == 4
  expect it.headline() == "Ada seals a jar with 4 caterpillars, as food had run out."
}

// She has just set off for a lid, for this reason.
fn off_for_lid(reason: Reason) -> Ledge {
  var it = half_stocked(:wary)
  match reason {
    :full => {}
    :afraid => it.show_cuckoo(8)
    :no_prey => _ = it.wall.sweep(vec2(40, 80), it.date)
    :summer_ending => it.date = before_last_dusk(10)
  }

  it.run_until(now => now.mother.sealing == reason)
  it
}

// Whether one clause of a headline is true, given how things were when she left and are now. A
// clause that isn't listed counts as false, so new words have to say here what they mean.
fn is_true(clause: Str, then: Ledge, now: Ledge) -> Bool {
  food = now.wall.pots[0].food
  match clause.replace("Ada ", "").replace("and ", "").replace(".", "") {
    "seals a full jar" => food == 6
    "takes fright" => then.mother.mind.unease() > 0
    "runs out of summer" => now.date.tick >= before_last_dusk(10).tick
    "as food had run out" => then.wall.supplies.all(supply => supply.cargo.is_mud())
    other => other == "seals a jar with {food} caterpillars"
  }
}

test "the news of a lid is true when it shows, whatever was put out while she fetched it" (
  reason: Reason,
  gifts: List<(Cargo, u8, u8)>,
) {
  then = off_for_lid(reason)
  var it = copy then
  for (cargo, x, y) in gifts {
    it.wall.add_supply(Supply.fresh(supplies.free_place(vec2(F32(x), F32(y))), cargo))
  }

  it.run_until(now => now.wall.pots[0].is_sealed())
  for clause in (it.headline() else panic("there's no news")).split_text(", ") {
    expect is_true(clause, then, it)
  }
}
