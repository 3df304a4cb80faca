// What comes out of a pot on hatching day.
import ./pot { Pot }

// A grub needs from three to five caterpillars, and its mother can't tell which. That's what makes
// a half-stocked jar a gamble.
pub type Appetite = Int where 3 <= it <= 5

pub type Outcome = daughter | cuckoo | starved | dried_out

// There's no outcome for a pot that never got its egg.
pub fn outcome_of(pot: Pot, appetite: Appetite) -> Outcome? {
  claim (result is none) == not pot.has_egg

  // A cuckoo only comes out of a pot that one went into.
  claim if result == :cuckoo { not pot.intruders.is_empty() }
  claim (result == :daughter)
    == (pot.is_sealed() and pot.intruders.is_empty() and pot.food >= appetite)

  // A mother who kept the cuckoos out, and sealed in five caterpillars or more, never loses her
  // egg.
  claim if pot.is_sealed() and pot.intruders.is_empty() and pot.food >= 5 { result == :daughter }

  if not pot.has_egg { return none }
  if not pot.is_sealed() { return :dried_out }
  if not pot.intruders.is_empty() { return :cuckoo }
  if pot.food >= appetite { :daughter } else { :starved }
}
