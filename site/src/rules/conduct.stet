// What a wasp may do to the wall in one tick, given where she really is. Only claims use these.
import shading { Vec2 }
import ./cargo { Cargo }
import ./layout { PotId, are_within, mother_count, owner_of, place_of, pot_count }
import ./pot { Pot, has_gained }
import ./supply { Supply }
import ./wall { Wall, has_same_contents, has_same_last_change, reach }

// The pot holds what it did, or else its owner was there, and has put in just what was in her jaws.
pub spec fn is_filled_by_hand(id: PotId, before: Wall, after: Wall, owner_at: Vec2) -> Bool {
  has_same_contents(after.pots[id], before.pots[id])
    or (are_within(owner_at, place_of(id), reach)
      and before.carriers[owner_of(id)].load is some(cargo)
      and after.carriers[owner_of(id)].load is none
      and has_gained(after.pots[id], before.pots[id], cargo))
}

// Whatever is new in her jaws came from a supply of it that was within her reach.
pub spec fn is_taken_by_hand(held: Cargo?, holds: Cargo?, at: Vec2, supplies: [Supply]) -> Bool {
  cargo = holds else return true
  if held is not none { return held == cargo }
  any supply in supplies { supply.cargo == cargo and are_within(at, supply.at, reach) }
}

// Nothing has been put out, or moved.
pub spec fn are_left_from(after: [Supply], before: [Supply]) -> Bool {
  every supply in after {
    any was in before { identical(was.at, supply.at) and was.cargo == supply.cargo }
  }
}

// The owner of `pot` is at `at`. She has changed nothing but that pot, her own jaws and the supply
// that she took from.
pub spec fn is_fair_work(pot: PotId, at: Vec2, before: Wall, after: Wall) -> Bool {
  owner = owner_of(pot)
  is_filled_by_hand(pot, before, after, at)
    and is_taken_by_hand(
      before.carriers[owner].load,
      after.carriers[owner].load,
      at,
      before.supplies,
    )
    and are_left_from(after.supplies, before.supplies)
    and after.used == before.used
    and has_same_last_change(after, before)
    and have_same_visitors(after, before)
    and (every id in 0..pot_count { id == pot or identical(after.pots[id], before.pots[id]) })
    and (every id in 0..mother_count {
      id == owner or identical(after.carriers[id], before.carriers[id])
    })
}

// No mud, food or cuckoo has gone into a pot that had its lid on, or come out of one.
pub spec fn are_seals_kept(after: Wall, before: Wall) -> Bool {
  every id, pot in before.pots {
    if pot.lid is not none {
      has_same_contents(after.pots[id], pot) and after.pots[id].intruders == pot.intruders
    }
  }
}

// If it has a lid, there's enough under it for the least hungry grub.
pub spec fn is_fed(pot: Pot) -> Bool { pot.lid is none or pot.food >= 3 }

pub spec fn have_same_visitors(a: Wall, b: Wall) -> Bool {
  every id in 0..pot_count {
    a.pots[id].witnesses == b.pots[id].witnesses and a.pots[id].intruders == b.pots[id].intruders
  }
}

// The cuckoos have left the mud, the food, the mothers and their eggs as they were.
pub spec fn differs_only_in_visitors(a: Wall, b: Wall) -> Bool {
  identical(a.supplies, b.supplies)
    and identical(a.carriers, b.carriers)
    and every id in 0..pot_count {
      has_same_contents(a.pots[id], b.pots[id]) and a.pots[id].has_egg == b.pots[id].has_egg
    }
}

// The pot has its egg and no lid, its mother is away, and the cuckoo is within `range` of it.
pub spec fn is_exposed(id: PotId, pot: Pot, owner_at: Vec2, cuckoo_at: Vec2, range: F32) -> Bool {
  pot.has_egg
    and pot.lid is none
    and not are_within(owner_at, place_of(id), reach)
    and are_within(cuckoo_at, place_of(id), range)
}
