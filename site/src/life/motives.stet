// Why a mother may do what she does. Only claims use these.
import ../rules/calendar { Date, ticks_per_second }
import ../rules/layout { are_within, place_of }
import ../rules/mind { Figure, Mind }
import ../rules/wall { Wall }
import ./mother { Mother }

// ## Cuckoos

pub spec fn has_noticed_within(mind: Mind, seconds: Int) -> Bool {
  mind.since_sighting is some(ticks) and ticks < seconds * ticks_per_second
}

// She has in view just those of the cuckoos that her own eyes can see, and counts the ticks since
// she last had any.
pub spec fn has_looked(after: Mother, before: Mother, cuckoos: [Figure]) -> Bool {
  (mind, eyes) = (after.mind, before.eyes())
  identical(mind.in_view, cuckoos.filter(figure => eyes.can_see(figure)))
    and if not mind.in_view.is_empty() {
      mind.since_sighting == 0
    } else if before.mind.since_sighting is some(ticks) {
      mind.since_sighting == ticks + 1
    } else {
      mind.since_sighting is none
    }
}

// She charges at a cuckoo that's in view, or for a moment at the place where she lost sight of one.
// She only stands guard just after a sighting, and only takes fright while she remembers one.
pub spec fn is_provoked(after: Mother, before: Mother) -> Bool {
  is_defense_fair = match after.activity {
    :chasing(place) => has_noticed_within(after.mind, 2)
      and (after.mind.in_view.any(figure => identical(figure.at, place))
        or identical(after.activity, before.activity))
    :guarding => has_noticed_within(after.mind, 3)
    else => true
  }

  is_defense_fair
    and if has_chosen_to_seal(after, before) and after.sealing == :afraid {
      has_noticed_within(after.mind, 45)
    }
}

// She never charges at one cuckoo while she can see another that's nearer her jar.
pub spec fn puts_jar_first(mother: Mother) -> Bool {
  :chasing(place) = mother.activity else return true
  jar = place_of(mother.pot)
  every figure in mother.mind.in_view { not ((figure.at - jar).length() < (place - jar).length()) }
}

pub spec fn sees_cuckoo_at_door(mother: Mother) -> Bool {
  any figure in mother.mind.in_view {
    are_within(figure.at, place_of(mother.pot), mother.mind.temperament.doorstep)
  }
}

// ## Lids

// She has a new reason to seal her jar, or has set off afresh for an old one.
spec fn has_chosen_to_seal(after: Mother, before: Mother) -> Bool {
  has_set_off = after.activity is :fetching(_) and not identical(after.activity, before.activity)
  after.sealing is not none and (after.sealing != before.sealing or has_set_off)
}

// If she has just chosen to seal her jar, her reason is true. Fright has to be provoked too.
pub spec fn has_true_reason(after: Mother, before: Mother, wall: Wall, date: Date) -> Bool {
  if not has_chosen_to_seal(after, before) { return true }
  food = wall.pots[after.pot].food
  match after.sealing {
    some(:full) => food == 6
    some(:afraid) => food >= 3
    some(:no_prey) => food >= 3 and every supply in wall.supplies { supply.cargo != :caterpillar }
    some(:summer_ending) => food >= 3 and date.is_closing_time()
    none => false
  }
}

// She's only on an errand for a lid if she has a reason to seal her jar, and the jar is then half
// stocked. Her jaws are empty unless she's bringing something home.
pub spec fn is_on_errand(mother: Mother, wall: Wall) -> Bool {
  (jar, load) = (wall.pots[mother.pot], wall.carriers[mother.id].load)
  is_after_mud = match mother.activity {
    :fetching(supply) | :gathering(supply) => supply.cargo.is_mud()
    else => load is some(:pellet(_))
  }

  (load is none or mother.activity is :returning | :working | :chasing(_))
    and if mother.sealing is not none {
      jar.is_open() and jar.food >= 3
    } else {
      not (is_after_mud and jar.is_open())
    }
}

// ## The time of day

// These figures are the owner's, and not the calendar's, so that a slip there would show. A day has
// 58 seconds of light in its 66, and the fifth dusk comes 322 seconds into the summer.
spec fn is_daylight(date: Date) -> Bool { date.tick % (66 * 60) < 58 * 60 }

// She begins no trip at night, and doesn't begin to lay from 20 seconds before the fifth dusk.
pub spec fn keeps_her_hours(after: Mother, before: Mother, date: Date) -> Bool {
  if identical(after.activity, before.activity) { return true }
  match after.activity {
    :fetching(_) => is_daylight(date) and date.tick < 322 * 60
    :laying => date.tick < (322 - 20) * 60
    else => true
  }
}
