// The colony, and the viewer's stake in it. The colony is never told who's backed, so that can't
// change what any wasp does.
import shading { Vec2 }
import ../rules/cargo { Cargo }
import ../rules/layout { MotherId }
import ../rules/stock { Stock }
import ../rules/supply { Supply }
import ../rules/undo
import ../rules/wall { is_undone }
import ./colony { Colony, are_alike }
import ./news { Event }
import ./report { Report, Score, beats }

// What the viewer may use in a summer, if they back a mother.
pub const share = Stock { pellets: 42, caterpillars: 32 }

// `last_backed` is the score of the mother who was backed in the summer of the colony's last
// report.
pub type Contest {
  pub readonly colony: Colony,
  pub readonly backed: MotherId? = none,
  last_backed: Score? = none,
}
  claim if @backed is not none { is_within_share(@colony.wall.used) }
  // Nothing but the new summer takes back the viewer's choice.
  claim every method except [back, step] { @backed == old @backed }

fn is_within_share(used: Stock) -> Bool {
  used.pellets <= share.pellets and used.caterpillars <= share.caterpillars
}

pub fn Contest.new(colony: Colony) -> Contest { Contest { colony } }

// ## Backing

// Whether the viewer can back a mother now, or else why not.
pub type Offer = open | overspent | too_late | made

pub fn Contest.offer(self) -> Offer {
  if @backed is not none { return :made }
  if @colony.date.is_too_late_to_back() { return :too_late }
  if is_within_share(@colony.wall.used) { :open } else { :overspent }
}

// Does nothing unless the offer is open.
pub fn Contest.back(edit self, mother: MotherId) {
  // These figures are the owner's, so that a slip in the code's would show.
  spec used = old @colony.wall.used
  spec is_allowed = old @backed is none
    and old @colony.date.tick < 256 * 60
    and used.pellets <= 42
    and used.caterpillars <= 32
  claim if is_allowed { @backed == mother } else { @backed == old @backed }
  claim identical(@colony, old @colony)

  if @offer() == :open { @backed = mother }
}

// ## The basket

// There's no basket, and no limit, while nobody is backed.
pub fn Contest.basket(self) -> Stock? {
  spec used = @colony.wall.used
  claim (result is none) == (@backed is none)
  claim if result is some(basket) {
    basket.pellets + used.pellets == 42 and basket.caterpillars + used.caterpillars == 32
  }

  claim if result is some(basket) { basket.pellets >= 0 and basket.caterpillars >= 0 }

  if @backed is none { return none }
  Stock {
    pellets: share.pellets - @colony.wall.used.pellets,
    caterpillars: share.caterpillars - @colony.wall.used.caterpillars,
  }
}

// How many of this kind are in the basket, if there is one.
pub fn Contest.left_of(self, cargo: Cargo) -> Size? {
  @basket().map(basket => Size(basket.of(cargo)))
}

pub type Refusal = none_left | crowded

pub fn Contest.put_out(edit self, cargo: Cargo, near: Vec2) -> Supply {
  spec before = old self
  spec whole = if cargo.is_mud() { 14 } else { 8 }
  spec portion = min(whole, before.left_of(cargo) else whole)
  claim succeeds == (portion > 0 and before.colony.wall.supplies.size < 30)
  claim if fails {
    identical(self, before)
  } else {
    result.is_flagged
      and result.cargo == cargo
      and result.left == portion
      and identical(@colony.wall.supplies, before.colony.wall.supplies + [result])
  }

  left = @left_of(cargo)
  if left == 0 { fail Refusal.none_left }
  @colony.put_out(cargo, near, most: left) else fail Refusal.crowded
}

pub fn Contest.sweep(edit self, at: Vec2) -> Supply? {
  spec before = (old self).basket()
  claim if before is some(was) and @basket() is some(basket) {
    if result is some(swept) and swept.is_flagged {
      basket.of(swept.cargo) == was.of(swept.cargo) + swept.left
        and basket.pellets + basket.caterpillars == was.pellets + was.caterpillars + swept.left
    } else {
      basket == was
    }
  }

  @colony.sweep(at)
}

// ## Undo

// Takes back the viewer's last tap, and returns its supply. It fails with an `UndoRefusal`.
pub fn Contest.undo(edit self) -> Supply {
  spec before = old self
  spec was = before.colony.wall
  spec is_allowed = if was.last_tap?.change is some(:swept(supply, date)) {
    (was.supplies.size < 30 or date == before.colony.date)
      and (not supply.is_flagged or supply.left <= (before.left_of(supply.cargo) else supply.left))
  } else {
    was.has_undo()
  }

  claim succeeds == is_allowed
  claim if fails { identical(self, before) } else { is_undone(@colony.wall, was, result) }

  // Time isn't turned back, and what mothers have taken still counts against the share.
  claim @colony.date == before.colony.date and @colony.wall.taken == was.taken

  refusal = undo.refusal(@colony.wall.last_tap, @colony.wall.supplies, @colony.date, @basket())
  if refusal is some(reason) { fail reason }
  @colony.undo()
}

// A tap that's undone at once leaves the colony as it was. Nothing calls these two.
pub fn undoing_restores_put_out(
  take contest: Contest,
  cargo: Cargo,
  near: Vec2,
) -> ProofOnly<Bool> {
  spec before = old contest
  claim result

  _ = contest.put_out(cargo, near) catch _ { return proof_only(identical(contest, before)) }
  _ = contest.undo() catch _ { return proof_only(false) }
  proof_only(are_alike(contest.colony, before.colony))
}

pub fn undoing_restores_sweep(take contest: Contest, at: Vec2) -> ProofOnly<Bool> {
  spec before = old contest
  claim result

  if contest.sweep(at) is none { return proof_only(identical(contest, before)) }
  _ = contest.undo() catch _ { return proof_only(false) }
  proof_only(are_alike(contest.colony, before.colony))
}

// ## Time

pub fn Contest.step(edit self) -> ignorable List<Event> {
  claim identical(@colony, stepped(old @colony))
  claim if @colony.date.tick == 0 {
    @backed is none
  } else {
    @backed == old @backed and @basket() == (old self).basket()
  }

  events = @colony.step()
  if @colony.date.tick == 0 { @backed = none }
  if events.has(:all_hatched) { @last_backed = @backed.map(id => @score_of(id)) }
  events
}

// What a tick does to a colony that's in no contest. Only the claim above calls this.
fn stepped(take colony: Colony) -> Colony {
  colony.step()
  colony
}

// ## Hatching day

fn Contest.score_of(self, mother: MotherId) -> Score {
  report.score_of(@colony.mothers[mother], @colony.wall, @colony.brood)
}

// A summer's report, and the score of the mother who was backed in it.
pub data Ending { report: Report, backed: Score? }

pub fn Contest.last_ending(self) -> Ending? {
  Ending { report: try @colony.last_report, backed: @last_backed }
}

// The backed mother's ledge, once all of the pots have hatched and she has judged best.
pub fn Contest.winning_ledge(self) -> MotherId? {
  spec has_hatched = @colony.date.is_hatching_day() and @colony.brood.is_complete(@colony.wall)
  claim result is none or result == @backed
  claim if @backed is some(ledge) {
    (result is not none)
      == (has_hatched
        and @score_of(ledge).daughters > 0
        and every rival in 0..layout.mother_count { not beats(@score_of(rival), @score_of(ledge)) })
  }

  ledge = try @backed
  if not @colony.date.is_hatching_day() or not @colony.brood.is_complete(@colony.wall) {
    return none
  }

  if @colony.report_so_far().standing_of(@score_of(ledge)) == :best { ledge } else { none }
}
