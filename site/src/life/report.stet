// How each mother did, and who takes over the ledges next summer.
import fields
import random { Rng }
import ../rules/layout { MotherId, mother_count, owner_of }
import ../rules/mind { Temperament }
import ../rules/pot { capacity }
import ../rules/wall { Wall }
import ./brood { Brood }
import ./mother { Mother }

pub const fewest_cuckoos = 2
pub const most_cuckoos = 6

// `sealed_early` counts the jars that weren't full. `lost` counts those that starved or dried out.
pub data Score {
  name: Text,
  temperament: Temperament,
  jars: Int,
  sealed_early: Int,
  daughters: Int,
  cuckoos: Int,
  lost: Int,
}

pub Score is fields.Fields

// The scores are in order, best first.
pub data Report { summer: Int, scores: List<Score> }

pub fn score_of(mother: Mother, wall: Wall, brood: Brood) -> Score {
  first = layout.first_pot_of(mother.id)
  pots = wall.pots[first..first + layout.pots_per_ledge]
  outcomes =
    brood.hatched.filter(young => owner_of(young.pot) == mother.id).map(young => young.outcome)
  Score {
    name: mother.name,
    temperament: mother.mind.temperament,
    jars: pots.count(pot => pot.has_egg),
    sealed_early: pots.count(pot => pot.is_sealed() and pot.food < capacity),
    daughters: outcomes.count(outcome => outcome == :daughter),
    cuckoos: outcomes.count(outcome => outcome == :cuckoo),
    lost: outcomes.count(outcome => outcome is :starved | :dried_out),
  }
}

// Of two mothers with as many daughters, the one who wasted fewer jars judged better.
fn Score.rank(self) -> (Int, Int) { (-@daughters, @jars) }

pub fn Report.new(summer: Int, scores: [Score]) -> Report {
  Report { summer, scores: scores.sorted_by(score => score.rank()) }
}

// There are several if they tied, and none if nobody raised a daughter.
pub fn Report.winners(self) -> List<Score> {
  @scores.filter(score => score.daughters > 0 and score.rank() == @scores[0].rank())
}

pub spec fn beats(one: Score, other: Score) -> Bool {
  one.daughters > other.daughters or (one.daughters == other.daughters and one.jars < other.jars)
}

// Mothers who tie share a place.
pub type Standing = best | no_daughters | came(place: Int)

pub fn Report.standing_of(self, score: Score) -> Standing {
  claim (result == :best)
    == (score.daughters != 0 and every other in @scores { not beats(other, score) })
  claim (result == :no_daughters) == (score.daughters == 0)
  claim if result is :came(place) { place == 1 + @scores.count(other => beats(other, score)) }

  ahead = @scores.count(other => other.rank() < score.rank())
  if score.daughters == 0 { :no_daughters } else if ahead == 0 { :best } else { :came(ahead + 1) }
}

pub fn Report.cuckoos_next_summer(self) -> Size {
  claim fewest_cuckoos <= result <= most_cuckoos

  (1 + @scores.sum(score => score.cuckoos) / 2).clamp(fewest_cuckoos, most_cuckoos)
}

// `parent` is none for a newcomer from another wall.
pub data Heir { temperament: Temperament, parent: Text? = none }

// Each daughter has the same chance of a ledge, and takes after her mother. Newcomers take any
// ledges that are left, and there's always one of any temperament that would otherwise die out.
pub fn Report.heirs(self, edit rng: Rng) -> List<Heir> {
  claim result.size == mother_count

  var daughters = List<Heir>()
  for score in @scores {
    daughters.grow_by(score.daughters, Heir { temperament: score.temperament, parent: score.name })
  }

  rng.shuffle(edit daughters)
  daughters.truncate(mother_count)
  while daughters.size + newcomers(daughters).size > mother_count { _ = daughters.pop() }
  var heirs = daughters + newcomers(daughters)
  while heirs.size < mother_count {
    heirs.push(Heir { temperament: Temperament.all[heirs.size % 3] })
  }

  rng.shuffle(edit heirs)
  heirs
}

fn newcomers(daughters: [Heir]) -> List<Heir> {
  Temperament.all
    .filter(temperament => not daughters.any(heir => heir.temperament == temperament))
    .map(temperament => Heir { temperament })
}
