// Puts what the wasps are doing into words.
import ../life/colony { Colony }
import ../life/contest { Refusal }
import ../life/cuckoo { Cuckoo }
import ../life/mother { Mother }
import ../life/news { Event }
import ../life/report { Report, Score }
import ../life/routine { Routine }
import ../rules/calendar { ticks_per_second }
import ../rules/cargo { Cargo }
import ../rules/hatching { Outcome }
import ../rules/layout { PotId }
import ../rules/mind { Reason, Temperament }
import ../rules/pot { Pot }

pub table habit(temperament: Temperament) -> Str {
  :bold     => "She sees off a cuckoo at her door, and goes straight back to work."
  :watchful => "She chases every cuckoo that she sees near home, and then stands guard."
  :wary     => "After a scare, she'd rather seal a half-stocked jar than leave it again."
}

pub fn owner_name(colony: Colony, pot: PotId) -> Str { colony.mothers[layout.owner_of(pot)].name }

// A few words for her nameplate, and fewer for when room is tight. They don't follow each trip, or
// they'd change too fast to read.
pub table Status | label: Str            | short: Str {
  chasing        | "chasing a cuckoo"    | "chasing"
  guarding       | "standing guard"      | "guarding"
  needs_mud      | "needs mud"           | "needs mud"
  needs_prey     | "needs caterpillars"  | "needs food"
  asleep         | "asleep"              | "asleep"
  done           | "done for the summer" | "done"
  laying         | "laying her egg"      | "laying"
  sealing        | "sealing"             | "sealing"
  sealing_early  | "sealing early"       | "sealing early"
  stocking       | "stocking"            | "stocking"
  building       | "building"            | "building"
}

pub fn status(colony: Colony, mother: Mother) -> Status {
  match mother.activity {
    :chasing(_) => :chasing
    :guarding => :guarding
    :waiting(:mud) => :needs_mud
    :waiting(:prey) => :needs_prey
    :sleeping => :asleep
    :roaming(_) => :done
    :laying => :laying
    _ if mother.sealing == :full => :sealing
    _ if mother.sealing is not none => :sealing_early
    _ if colony.wall.pots[mother.pot].has_egg => :stocking
    else => :building
  }
}

pub fn tally(score: Score) -> Text {
  var parts: List<Text> = [score.daughters.with_noun("daughter", "daughters")]
  if score.cuckoos > 0 { parts.push(score.cuckoos.with_noun("cuckoo", "cuckoos")) }
  if score.lost > 0 { parts.push("{score.lost} lost") }
  parts.join(", ")
}

pub fn last_sighting(mother: Mother) -> Text {
  ticks = mother.mind.since_sighting else return "She has never noticed a cuckoo."
  if ticks == 0 { return "She can see a cuckoo now." }
  mood = if mother.mind.unease() > 0 { "is still uneasy" } else { "has calmed down" }
  "She noticed a cuckoo {ticks / ticks_per_second} s ago, and {mood}."
}

pub fn cuckoo_status(colony: Colony, thief: Cuckoo) -> Text {
  match thief.activity {
    :resting(_) => "Resting among the flowers."
    :approaching(stakeout) => "Creeping up on {owner_name(colony, stakeout.pot)}'s ledge."
    :watching(stakeout) => "Timing {owner_name(colony, stakeout.pot)}'s trips."
    :dashing(pot) | :probing(pot) => "Raiding {owner_name(colony, pot)}'s jar."
    :laying(pot) => "Laying an egg in {owner_name(colony, pot)}'s jar."
    :curled => "Curled up in her armor."
  }
}

// What a cuckoo has learned of one mother, if anything.
pub fn lesson(name: Str, routine: Routine) -> Text? {
  if routine.timed == 0 { return none }
  if not routine.is_known() { return "She has timed {name} only once." }
  verdict = if routine.is_long_enough() { "long enough" } else { "too short" }
  "{name} is away for about {routine.usual.to_fixed(1)} s, which is {verdict}."
}

pub fn pot_status(colony: Colony, id: PotId) -> Text {
  pot = colony.wall.pots[id]
  if colony.brood.of_pot(id) is some(young) { return fate(young.outcome) }
  if pot.is_sealed() { return "Sealed." }
  if not pot.has_egg {
    is_given_up = colony.mothers[layout.owner_of(id)].activity is :roaming(_)
    return if pot.is_built() and is_given_up {
      "Finished too late for an egg."
    } else {
      "Not finished."
    }
  }

  if colony.wall.is_attended(id) {
    "Open, with its mother at home."
  } else {
    "Open and unattended."
  }
}

pub fn visitors(pot: Pot) -> Text {
  if pot.witnesses.is_empty() { return "No cuckoo has seen it left open." }
  inside = if pot.intruders.is_empty() { "none" } else { "{pot.intruders.size}" }
  "{pot.witnesses.size.with_noun("cuckoo", "cuckoos")} saw it left open, and {inside} got in."
}

table fate(outcome: Outcome) -> Str {
  :daughter  => "A daughter hatched."
  :cuckoo    => "A cuckoo hatched."
  :starved   => "The grub starved."
  :dried_out => "It dried out for want of a lid."
}

pub table refusal(reason: Refusal, cargo: Cargo) -> Str {
  :crowded   | _            => "The wall is crowded. Sweep something away first."
  :none_left | :caterpillar => "Your basket has no more caterpillars."
  :none_left | _            => "Your basket has no more mud."
}

pub fn headline(colony: Colony, event: Event) -> Text? {
  match event {
    :sealed(pot, reason) => sealing(owner_name(colony, pot), colony.wall.pots[pot].food, reason)
    :gave_chase(mother) => "{colony.mothers[mother].name} spots a cuckoo, and charges."
    :intruded(pot) => "A cuckoo slips an egg into {owner_name(colony, pot)}'s jar."
    :hatched(pot, outcome) => "{owner_name(colony, pot)}'s jar: {fate(outcome)}"
    :all_hatched => verdict(try colony.last_report)
    :new_summer => "A new summer brings new mothers, and {colony.cuckoos.size} cuckoos."
    :gathered(_, _) | :repelled(_) => none
  }
}

// This shows when the lid goes on, and her reason dates from when she left for it.
fn sealing(name: Str, food: Int, reason: Reason) -> Text {
  stock = food.with_noun("caterpillar", "caterpillars")
  match reason {
    :full => "{name} seals a full jar."
    :afraid => "{name} takes fright, and seals a jar with {stock}."
    :no_prey => "{name} seals a jar with {stock}, as food had run out."
    :summer_ending => "{name} runs out of summer, and seals a jar with {stock}."
  }
}

pub fn verdict(results: Report) -> Text {
  winners = results.winners()
  best = winners.first() else return "Nobody raised a daughter."
  names = winners.map(score => score.name).join(" and ")
  each = if winners.size > 1 { " each" } else { "" }
  "{names} judged best, with {best.daughters.with_noun("daughter", "daughters")}{each}."
}

pub fn backing(results: Report, score: Score) -> Text {
  match results.standing_of(score) {
    :best => "You backed {score.name}, and she judged best."
    :no_daughters => "You backed {score.name}, who raised no daughters."
    :came(2) => "You backed {score.name}, who came 2nd."
    :came(3) => "You backed {score.name}, who came 3rd."
    :came(place) => "You backed {score.name}, who came {place}th."
  }
}

pub fn rosette_count(count: Int) -> Text {
  if count == layout.mother_count { return "You've won from every ledge!" }
  "Rosettes: {count} of {layout.mother_count}"
}
