import random { Rng }
import shading { vec2 }
import ../page/game { opening_scene }
import ../rules/calendar { Date, summer_ticks, ticks_per_second }
import ../rules/cargo { Clay }
import ../rules/undo { Change, UndoRefusal }
import ./chance

const slate = Cargo.pellet(:slate)
const plum = Cargo.pellet(:plum)
const corner = vec2(10, 20)

fn opening() -> Contest { Contest.new(opening_scene()) }

fn basket_of(pellets: Int, caterpillars: Int) -> Stock? { Stock { pellets, caterpillars } }

fn Contest.run_until(edit self, is_reached: fn(Colony) -> Bool) {
  for _ in 0..2 * summer_ticks {
    if is_reached(@colony) { return }
    @step()
  }

  panic("it never happened")
}

// What's left of the supply at this place.
fn left_at(colony: Colony, at: Vec2) -> Int {
  colony.wall.supplies.first_where(supply => supply.at == at)?.left else 0
}

// The pellets of this color that are in jaws or pots.
fn held(colony: Colony, cargo: Cargo) -> Int {
  colony.wall.carriers.count(carrier => carrier.load == cargo)
    + colony.wall.pots.sum(pot => pot.pellets().count(clay => cargo == :pellet(clay)))
}

test "sweeping a lump puts back what's left of it, and the last lump is whatever remains" {
  var contest = opening()
  contest.back(0)
  lump = contest.put_out(slate, vec2(54, 36))
  expect contest.basket() == basket_of(28, 32)

  contest.run_until(colony => left_at(colony, lump.at) == 9)
  expect contest.basket() == basket_of(28, 32)
  taken = held(contest.colony, slate)
  expect contest.sweep(lump.at)?.left == 9 and contest.basket() == basket_of(37, 32)

  for (x, size) in [(10, 14), (20, 14), (30, 9)] {
    expect contest.put_out(plum, vec2(F32(x), 20)).left == size
  }

  expect contest.put_out(slate, vec2(40, 20)) fails Refusal.none_left
  expect contest.basket() == basket_of(0, 32) and held(contest.colony, slate) == taken
}

test "once mothers have taken 43 pellets, no sweeping helps until the next summer" {
  (taken, offer) = each((42, Offer.open), (43, :overspent))
  var contest = Contest.new(Colony.new(8))
  lumps = List.filled_by(6, id => contest.put_out(slate, layout.ledge_of(id)).at)
  contest.run_until(colony => lumps.sum(at => 14 - left_at(colony, at)) == taken)
  for at in lumps {
    if left_at(contest.colony, at) > 0 { _ = contest.sweep(at) }
  }

  expect contest.offer() == offer
  contest.back(2)
  expect contest.basket() == (if offer == :open { basket_of(0, 32) } else { none })

  contest.run_until(colony => colony.date.summer == 2)
  contest.back(3)
  expect contest.backed == 3 and contest.basket() == basket_of(42, 32)
}

test "a sprig that's left from last summer counts against this one's share" {
  var contest = opening()
  contest.back(0)
  at = contest.put_out(:caterpillar, vec2(54, 36)).at
  contest.run_until(colony => left_at(colony, at) == 3)
  _ = contest.sweep(at)

  // The basket has 27, so its fourth sprig has 3. Nobody fetches any on hatching day.
  contest.run_until(colony => colony.date.is_hatching_day())
  for place in [corner, corner, corner, at] { _ = contest.put_out(:caterpillar, place) }
  for _ in 0..3 { _ = contest.sweep(corner) }

  contest.run_until(colony => colony.date.summer == 2)
  expect contest.backed is none and contest.basket() is none
  expect contest.colony.wall.supplies.has(Supply {
    at,
    cargo: :caterpillar,
    left: 3,
    is_flagged: true,
  })

  contest.run_until(colony => left_at(colony, at) == 2)
  contest.back(4)
  expect contest.basket() == basket_of(42, 29)
  _ = contest.sweep(at)
  expect contest.basket() == basket_of(42, 31)
}

test "a tap on a crowded wall costs nothing" {
  // Only scraps can crowd the wall within the share.
  var colony = opening_scene()
  while colony.wall.supplies.size < 30 { _ = colony.put_out(plum, vec2(10, 20), most: 1) }
  var contest = Contest.new(colony)
  contest.back(0)
  expect contest.basket() == basket_of(19, 32)
  expect contest.put_out(slate, vec2(86, 20)) fails Refusal.crowded
  expect contest.basket() == basket_of(19, 32) and contest.colony.wall.supplies.size == 30
}

test "a mother can be backed until the fourth dusk, and only one" {
  var contest = opening()
  contest.run_until(colony => colony.date.tick == 256 * ticks_per_second - 1)
  var late = copy contest
  contest.back(1)
  contest.back(2)
  expect contest.backed == 1 and contest.offer() == :made

  late.step()
  late.back(1)
  for _ in 0..5 { expect late.put_out(slate, vec2(10, 20)).left == 14 }
  expect late.backed is none and late.offer() == :too_late
}

fn Contest.last_backed_name(self) -> Text? { (try @last_ending()).backed?.name }

test "a summer's ending keeps who was backed, until the next summer's pots have all hatched" {
  var contest = opening()
  contest.back(3)
  expect contest.last_ending() is none
  contest.run_until(colony => colony.date.summer == 2)
  contest.back(4)
  while contest.colony.last_report?.summer == 1 {
    expect contest.last_backed_name() == "Dot"
    contest.step()
  }

  expect contest.last_backed_name() == "Kit"
  contest.run_until(colony => colony.last_report?.summer == 3)
  expect contest.last_backed_name() is none
}

test "only the backed mother's ledge wins, and only once she has judged best" {
  backed: MotherId? = each(none, 0, 1, 2, 3, 4, 5)
  var contest = opening()
  if backed is some(id) { contest.back(id) }
  while contest.colony.date.summer == 1 or contest.colony.last_report?.summer == 1 {
    has_dot_won = backed == 3 and contest.colony.last_report?.summer == contest.colony.date.summer
    expect contest.winning_ledge() == (if has_dot_won { backed } else { none })
    contest.step()
  }

  expect contest.winning_ledge() is none
}

// ## Against the viewer's own accounts

// This follows the basket from tap to tap, as the viewer would, and asks the wall for no totals.
data Accounts { mud: Int = 42, prey: Int = 32, is_backing: Bool = false }

fn Accounts.credit(edit self, cargo: Cargo, count: Int) {
  if cargo == :caterpillar { @prey += count } else { @mud += count }
}

fn Accounts.tap(edit self, edit contest: Contest, edit twin: Colony, cargo: Cargo, at: Vec2) {
  (whole, left) = if cargo == :caterpillar { (8, @prey) } else { (14, @mud) }
  if @is_backing and left == 0 {
    expect contest.put_out(cargo, at) fails Refusal.none_left
  } else if twin.wall.supplies.size >= 30 {
    expect contest.put_out(cargo, at) fails Refusal.crowded
  } else {
    size = if @is_backing { min(whole, left) } else { whole }
    expect contest.put_out(cargo, at).left == size
    _ = twin.put_out(cargo, at, most: size)
    @credit(cargo, -size)
  }
}

test "through three summers of meddling the basket adds up, and the wasps ignore who's backed" {
  set_time_limit(5m)
  seed: u64 = each(1, 2, 3, 4)
  var twin = Colony.new(seed), rng = random.new(seed), accounts = Accounts {}, empties = 0
  var contest = Contest.new(twin)
  while twin.date.summer <= 3 {
    match rng.below(12) {
      0 | 1 => {
        cargo: Cargo = if rng.chance(0.5) { :caterpillar } else { :pellet(Clay.all[rng.below(5)]) }
        accounts.tap(edit contest, edit twin, cargo, vec2(F32(rng.below(160)), F32(rng.below(99))))
      }
      2 | 3 => if rng.choice(twin.wall.supplies)?.at is some(at) {
        _ = contest.sweep(at)
        if twin.sweep(at) is some(swept) and swept.is_flagged {
          accounts.credit(swept.cargo, swept.left)
        }
      }
      4 => {
        contest.back(rng.below(6))
        is_allowed = min(accounts.mud, accounts.prey) >= 0 and twin.date.tick < 256 * 60
        if is_allowed { accounts.is_backing = true }
      }
      else => for _ in 0..2 * ticks_per_second {
        expect contest.step() == twin.step()
        if twin.date.tick != 0 { continue }
        accounts = Accounts {}
        for supply in twin.wall.supplies {
          if supply.is_flagged { accounts.credit(supply.cargo, -supply.left) }
        }
      }
    }

    expect contest.basket()
      == (if accounts.is_backing { basket_of(accounts.mud, accounts.prey) } else { none })
    expect contest.colony.mothers.map(mother => mother.body)
      == twin.mothers.map(mother => mother.body)
    expect contest.colony.wall.pots == twin.wall.pots
    if contest.left_of(slate) == 0 or contest.left_of(:caterpillar) == 0 { empties += 1 }
  }

  expect empties > 0
}

// ## Undoing

// The garden's sprigs, from left to right.
fn sprigs(colony: Colony) -> List<Supply> {
  colony.wall.supplies
    .filter(supply => supply.cargo == :caterpillar and not supply.is_flagged)
    .sorted_by(supply => supply.at.x.to_int_clamped())
}

test "after undoing a sweep and a lump, the summer ends as it does untouched" {
  var contest = opening()
  contest.back(3)
  sprig = sprigs(contest.colony)[1]
  expect contest.sweep(sprig.at) == sprig and contest.undo() == sprig
  expect sprig.left == 3 and contest.colony.wall.supplies == opening_scene().wall.supplies

  lump = contest.put_out(slate, corner)
  expect contest.basket() == basket_of(28, 32)
  expect contest.undo() == lump and contest.basket() == basket_of(42, 32)
  expect contest.undo() fails UndoRefusal.no_tap

  contest.run_until(colony => colony.last_report is not none)
  scores = contest.last_ending()?.report.scores else panic("there's no report")
  expect scores.map(score => "{score.name} {score.daughters}").sorted()
    == ["Ada 1", "Bea 1", "Cleo 2", "Dot 4", "Edie 3", "Fern 4"]
}

test "a swept sprig of the viewer's comes back with its flag, out of the basket" {
  var contest = opening()
  contest.back(0)
  _ = contest.put_out(:caterpillar, corner)
  expect contest.sweep(corner) is not none and contest.basket() == basket_of(42, 32)
  expect contest.undo() succeeds
  expect contest.basket() == basket_of(42, 24)
  expect contest.colony.wall.supplies.last()
    == Supply { at: corner, cargo: :caterpillar, left: 8, is_flagged: true }
}

test "a swept sprig comes back under one that the garden has added since" {
  var contest = opening()
  sprig = sprigs(contest.colony)[0]
  _ = contest.sweep(sprig.at)
  for _ in 0..3 * ticks_per_second { contest.step() }
  (date, added) = (contest.colony.date, contest.colony.wall.supplies.last() else panic("it's bare"))
  expect added.cargo == :caterpillar and not sprigs(opening_scene()).has(added)

  expect contest.undo() == sprig and sprig.left == 5 and contest.colony.wall.supplies.has(sprig)
  expect contest.colony.wall.supplies.last() == added and contest.colony.date == date
}

test "a swept lump waits for room on a wall that has filled up since" {
  var contest = opening()
  for _ in 0..23 { _ = contest.put_out(:caterpillar, corner) }
  lump = contest.colony.wall.supplies.first_where(supply => supply.cargo == plum) else panic("none")
  expect contest.colony.wall.supplies.size == 30 and contest.sweep(lump.at) == lump

  contest.run_until(colony => colony.wall.supplies.size == 30)
  before = copy contest.colony.wall
  expect contest.undo() fails UndoRefusal.no_room
  expect contest.colony.wall == before

  contest.run_until(colony => colony.wall.supplies.size == 29)
  expect contest.undo() == lump and left_at(contest.colony, lump.at) == 14
}

test "on a wall that the garden has overfilled, a sweep can only be undone at once" {
  var contest = opening()
  _ = contest.sweep(sprigs(contest.colony)[0].at)
  for _ in 0..24 { _ = contest.put_out(plum, corner) }
  contest.run_until(colony => colony.wall.supplies.size == 31)
  before = copy contest.colony.wall.supplies
  expect contest.sweep(corner) is not none
  var late = copy contest
  expect contest.undo() succeeds
  expect contest.colony.wall.supplies == before

  late.step()
  expect late.colony.wall.supplies.size == 30
  expect late.undo() fails UndoRefusal.no_room
}

test "undoing a lump puts back only what's left of it, and mothers keep the rest" {
  var contest = opening()
  contest.back(0)
  lump = contest.put_out(slate, vec2(54, 36))
  contest.run_until(colony => left_at(colony, lump.at) == 9)
  taken = held(contest.colony, slate)
  expect contest.undo().left == 9 and left_at(contest.colony, lump.at) == 0
  expect contest.basket() == basket_of(37, 32) and held(contest.colony, slate) == taken
}

test "once a sprig is used up, undo takes no other in its place" {
  var contest = opening()
  _ = contest.put_out(plum, corner)
  sprig = contest.put_out(:caterpillar, vec2(54, 36))
  contest.run_until(colony => left_at(colony, sprig.at) == 0)
  before = copy contest.colony.wall
  expect contest.undo() fails UndoRefusal.used_up
  expect contest.colony.wall == before and before.last_tap is not none
}

test "a lump that was swept before backing only comes back if the basket has all of it" {
  (lumps, is_undone) = each((3, true), (4, false))
  var contest = opening()
  for _ in 0..lumps { _ = contest.put_out(plum, corner) }
  _ = contest.sweep(corner)
  contest.back(0)
  if is_undone {
    expect contest.undo() succeeds
  } else {
    expect contest.undo() fails UndoRefusal.short_basket
  }

  expect contest.backed == 0 and contest.basket() == basket_of(0, 32)
}

test "a tap that's refused leaves the one before it to undo" {
  var contest = opening()
  contest.back(0)
  for _ in 0..3 { _ = contest.put_out(plum, corner) }
  expect contest.put_out(slate, corner) fails Refusal.none_left
  expect contest.undo().cargo == plum and contest.basket() == basket_of(14, 32)
}

test "of two lumps that are just alike, undo takes the newer, and puts it back on top" {
  var contest = opening()
  (older, newer) = (contest.put_out(slate, vec2(54, 36)), contest.put_out(slate, vec2(54, 36)))
  contest.run_until(colony => left_at(colony, older.at) == 11)
  before = copy contest.colony.wall.supplies
  var swept = copy contest
  expect contest.undo() == newer and left_at(contest.colony, older.at) == 11
  expect swept.sweep(newer.at) == swept.undo() and swept.colony.wall.supplies == before
}

fn any_cargo(edit rng: Rng) -> Cargo {
  if rng.chance(0.5) { :caterpillar } else { :pellet(Clay.all[rng.below(5)]) }
}

// No two of these are the same, even once they've been moved clear of the ledges.
fn any_place(edit rng: Rng) -> Vec2 {
  vec2(chance.between(edit rng, 5, 155), chance.between(edit rng, 0, 99))
}

test "through two summers, taps that are undone at once change nothing that any wasp does" {
  set_time_limit(5m)
  seed: u64 = each(1, 2)
  var twin = Colony.new(seed), rng = random.new(seed)
  var contest = Contest.new(twin)
  while twin.date.summer <= 2 {
    tapped = if rng.chance(0.5) {
      contest.put_out(any_cargo(edit rng), any_place(edit rng))
    } else {
      contest.sweep(rng.choice(twin.wall.supplies)?.at else corner)
    }

    expect tapped is not none and contest.undo() == tapped
    for _ in 0..rng.below(ticks_per_second) { expect contest.step() == twin.step() }
    colony = contest.colony
    expect colony.mothers.map(mother => mother.body) == twin.mothers.map(mother => mother.body)
    expect (colony.wall.supplies, colony.wall.pots, colony.wall.used, colony.last_report)
      == (twin.wall.supplies, twin.wall.pots, twin.wall.used, twin.last_report)
  }
}

// This knows each supply by its place. `places` has every one that there has been, oldest first.
data Memory { places: List<Vec2> = [], last: Change? = none }

fn Memory.look(edit self, supplies: [Supply]) {
  for supply in supplies {
    if not @places.has(supply.at) { @places.push(supply.at) }
  }
}

// Why an undo would be refused, or none if it wouldn't.
fn Memory.refusal(self, contest: Contest) -> UndoRefusal? {
  change = @last else return :no_tap
  match change {
    :put_out(put) => if left_at(contest.colony, put.at) == 0 { :used_up } else { none }
    :swept(swept, date) => {
      if contest.colony.wall.supplies.size >= 30 and date != contest.colony.date { return :no_room }
      is_short = swept.is_flagged and swept.left > (contest.left_of(swept.cargo) else 99)
      if is_short { :short_basket } else { none }
    }
  }
}

// What would be lying about after an undo that isn't refused.
fn Memory.undone(self, supplies: List<Supply>) -> List<Supply> {
  match @last else panic("there's no tap") {
    :put_out(put) => supplies.filter(supply => supply.at != put.at)
    :swept(swept, _) =>
      (supplies + [swept]).sorted_by(supply => @places.find(supply.at) else panic("it's unknown"))
  }
}

// Undoes the last tap, or returns why that was refused.
fn refusal_to_undo(edit contest: Contest) -> UndoRefusal? {
  _ = contest.undo() catch refusal { return refusal }
  none
}

test "through three summers of meddling, undo only ever moves the supply of the last tap" {
  set_time_limit(5m)

  // Only one kind is put out, so that the garden adds the other even to a crowded wall.
  (seed, cargo) = (u64(each(1, 2)), each(slate, Cargo.caterpillar))
  var contest = Contest.new(Colony.new(seed)), rng = random.new(seed), memory = Memory {}
  var undos = 0, refusals = 0
  while contest.colony.date.summer <= 3 {
    (date, before) = (contest.colony.date, copy contest.colony.wall.supplies)
    memory.look(before)
    match rng.below(16) {
      0..=7 => {
        put = contest.put_out(cargo, any_place(edit rng)) catch _ { continue }
        memory.last = :put_out(put)
      }
      8 | 9 => {
        is_flagged = rng.chance(0.3)
        aim = rng.choice(before.filter(supply => supply.is_flagged == is_flagged))?.at else corner
        if contest.sweep(aim) is some(swept) { memory.last = :swept(swept, date) }
      }
      // With a basket, the wall seldom gets crowded, so every other summer has none.
      10 => if date.summer % 2 == 0 { contest.back(rng.below(6)) }
      11 | 12 => {
        refusal = memory.refusal(contest)
        expect refusal_to_undo(edit contest) == refusal
        expect contest.colony.wall.supplies
          == (if refusal is none { memory.undone(before) } else { before })
        if refusal is none { (memory.last, undos) = (none, undos + 1) }
        if memory.last is not none { refusals += 1 }
      }
      else => for _ in 0..rng.below(6 * ticks_per_second) {
        if contest.step().has(:new_summer) { memory.last = none }
        memory.look(contest.colony.wall.supplies)
      }
    }

    expect contest.colony.wall.last_tap?.change == memory.last
  }

  expect undos > 20 and refusals > 0
}
