// Every pellet of mud and every caterpillar, wherever it is: lying about, in a mother's jaws, or in
// a pot. Other modules decide where the wasps go, but only these methods can move anything.
import shading { Vec2 }
import ./calendar { Date }
import ./cargo { Cargo }
import ./conduct { are_left_from }
import ./layout { MotherId, PotId, are_within, mother_count, owner_of, place_of, pot_count }
import ./pot { CuckooId, Pot, has_gained }
import ./stock { Stock }
import ./supply { Supply }
import ./undo { LastTap }

// A mother has to be this close to a supply to take from it, or to a pot to fill or cover it. The
// broom reaches as far.
pub const reach: F32 = 7
pub const cuckoo_sight: F32 = 26

pub data Carrier { at: Vec2, load: Cargo? = none }

// `supplies` go from the oldest to the newest, which is drawn on top.
// `supplied` counts what has been put out, less what has been swept away. `used` counts the same of
// the viewer's supplies, and `taken` what the mothers have had from those.
pub type Wall {
  pub readonly supplies: List<Supply> = [],
  pub readonly carriers: List<Carrier>,
  pub readonly pots: List<Pot>,
  pub readonly used: Stock = Stock {},
  pub readonly taken: Stock = Stock {},
  pub readonly last_tap: LastTap? = none,
  supplied: Map<Cargo, Int> = Map(),
} where carriers.size == mother_count and pots.size == pot_count
  // No pellet of any color, and no caterpillar, is ever made or lost on its way to a pot.
  claim every cargo: Cargo {
    lying(@supplies, cargo) + carried(@carriers, cargo) + potted(@pots, cargo)
      == (@supplied.get(cargo) else 0)
  }
  claim every method except [add_supply, put_out, sweep, undo] {
    identical(@supplied, old @supplied)
  }
  // What the viewer has used is what lies in their supplies, plus what has been taken from them.
  claim @used.pellets == flagged(@supplies, true) + @taken.pellets
  claim @used.caterpillars == flagged(@supplies, false) + @taken.caterpillars
  claim every method except [add_supply, put_out, sweep, undo] { @used == old @used }
  claim every method except [pick_up] { @taken == old @taken }
  // The viewer's only supply from their last tap's layer up is the one that it put out.
  claim if @last_tap is some(tap) { tap.layer <= @supplies.size }
  claim if @last_tap is some(tap) and tap.change is :put_out(put) {
    every k in tap.layer..@supplies.size {
      not @supplies[k].is_flagged or (k == tap.layer and is_left_of(@supplies[k], put))
    }
  }
  claim every method except [put_out, sweep, undo] { has_same_last_change(self, old self) }
  claim every method except [put_out, sweep, undo, pick_up] { identical(@last_tap, old @last_tap) }
  // The only way that mud or food gets into a pot, or out of one, is for a mother to unload it.
  claim every method except [unload] {
    every id in 0..pot_count { has_same_contents(@pots[id], (old @pots)[id]) }
  }
  // The only way that her jaws are filled is by picking something up.
  claim every method except [pick_up, unload] {
    every id in 0..mother_count { @carriers[id].load == (old @carriers)[id].load }
  }
  // A cuckoo only learns of a pot by watching it, and only gets in by intruding.
  claim every method except [watch] {
    every id in 0..pot_count { @pots[id].witnesses == (old @pots)[id].witnesses }
  }
  claim every method except [intrude] {
    every id in 0..pot_count { @pots[id].intruders == (old @pots)[id].intruders }
  }
  // Nothing enters a sealed pot.
  claim every method {
    every id in 0..pot_count {
      if (old @pots)[id].lid is not none { identical(@pots[id], (old @pots)[id]) }
    }
  }

spec fn lying(supplies: [Supply], cargo: Cargo) -> Int {
  supplies.sum(supply => if supply.cargo == cargo { supply.left } else { 0 })
}

spec fn flagged(supplies: [Supply], is_mud: Bool) -> Int {
  supplies.sum(supply => if supply.is_flagged and supply.cargo.is_mud() == is_mud {
    supply.left
  } else {
    0
  })
}

spec fn carried(carriers: [Carrier], cargo: Cargo) -> Int {
  carriers.count(carrier => carrier.load == cargo)
}

spec fn potted(pots: [Pot], cargo: Cargo) -> Int { pots.sum(pot => pot.count(cargo)) }

pub spec fn is_left_of(supply: Supply, whole: Supply) -> Bool {
  identical(supply.at, whole.at) and supply.cargo == whole.cargo and supply.left <= whole.left
}

pub spec fn has_same_contents(a: Pot, b: Pot) -> Bool {
  a.coils == b.coils and a.food == b.food and a.lid == b.lid
}

// They remember the same tap, though its layer may differ.
pub spec fn has_same_last_change(a: Wall, b: Wall) -> Bool {
  identical(a.last_tap?.change, b.last_tap?.change)
}

pub fn Wall.new() -> Wall {
  claim result.supplied.size == 0 and result.last_tap is none
  claim every pot in result.pots { pot.witnesses.is_empty() and pot.intruders.is_empty() }

  Wall {
    carriers: List.filled(mother_count, Carrier { at: Vec2.zero() }),
    pots: List.filled(pot_count, Pot.new()),
  }
}

// ## Supplies

pub fn Wall.add_supply(edit self, supply: Supply) {
  proved require not supply.is_flagged or @last_tap is none
  claim identical(@supplies, old @supplies + [supply])

  @supplies.push(supply)
  count_supplied(edit @supplied, edit @used, supply, supply.left)
}

// Keeps the wall's accounts as a supply comes or goes. `count` is below zero if it goes.
fn count_supplied(edit supplied: Map<Cargo, Int>, edit used: Stock, supply: Supply, count: Int) {
  supplied.get_or_insert(supply.cargo, 0) += count
  if supply.is_flagged { used.add(supply.cargo, count) }
}

// Adds one of the viewer's supplies, as a tap that can be undone.
pub fn Wall.put_out(edit self, supply: Supply) {
  proved require supply.is_flagged
  claim identical(@supplies, old @supplies + [supply])
  claim identical(@last_tap, some(LastTap { change: :put_out(supply), layer: old @supplies.size }))

  @last_tap = LastTap { change: :put_out(supply), layer: @supplies.size }
  @supplies.push(supply)
  count_supplied(edit @supplied, edit @used, supply, supply.left)
}

// Removes the supply that a tap at this place is aimed at, and returns it.
pub fn Wall.sweep(edit self, at: Vec2, now: Date) -> Supply? {
  spec before = old @supplies
  claim (result is none)
    == not before.any(supply => supply.covers(at) or supply.distance_to(at) <= reach)
  claim if result is some(swept) {
    any k in 0..before.size {
      is_aimed_at(before, k, at)
        and identical(swept, before[k])
        and identical(@supplies, before[..k] + before[k + 1..])
        and identical(@last_tap, some(LastTap { change: :swept(swept, now), layer: k }))
    }
  } else {
    identical(self, old self)
  }

  claim identical(@pots, old @pots) and identical(@carriers, old @carriers)

  index = try (@supplies.find_last_where(supply => supply.covers(at))
    else nearest_in_reach(@supplies, at))
  swept = @supplies.remove(index)
  count_supplied(edit @supplied, edit @used, swept, -swept.left)
  @last_tap = LastTap { change: :swept(swept, now), layer: index }
  swept
}

// Takes back the last tap, and returns the supply that has gone or come back. It's for
// `undo.refusal` to say whether the viewer may.
pub fn Wall.undo(edit self) -> Supply {
  proved require @has_undo()
  claim is_undone(self, old self, result)
  claim identical(@pots, old @pots) and identical(@carriers, old @carriers)

  LastTap { change, layer } = @last_tap.take() else panic("there's no tap to undo")
  match change {
    :put_out(_) => {
      removed = @supplies.remove(layer)
      count_supplied(edit @supplied, edit @used, removed, -removed.left)
      removed
    }
    :swept(swept, _) => {
      @supplies.insert(layer, swept)
      count_supplied(edit @supplied, edit @used, swept, swept.left)
      swept
    }
  }
}

// The last tap swept a supply away, or put out one that's still there.
pub spec fn Wall.has_undo(self) -> Bool {
  tap = @last_tap else return false
  tap.change is :swept(_, _) or @supplies[tap.layer..].any(supply => supply.is_flagged)
}

// Just the last tap's supply has gone or come back, in its own layer, and there's no more to undo.
pub spec fn is_undone(after: Wall, before: Wall, supply: Supply) -> Bool {
  tap = before.last_tap else return false
  (older, rest) = (before.supplies[..tap.layer], before.supplies[tap.layer..])
  after.last_tap is none and match tap.change {
    :put_out(put) => supply.is_flagged
      and is_left_of(supply, put)
      and identical(rest.first(), some(supply))
      and identical(after.supplies, older + rest[1..])
    :swept(swept, _) =>
      identical(supply, swept) and identical(after.supplies, older + [swept] + rest)
  }
}

fn nearest_in_reach(supplies: [Supply], place: Vec2) -> Int? {
  var nearest: Int? = none, shortest = reach
  for index, supply in supplies {
    invariant if nearest is some(k) {
      0 <= k < index
        and identical(shortest, supplies[k].distance_to(place))
        and is_nearest(supplies[..index], k, place)
    } else {
      shortest == reach and not supplies[..index].any(other => other.distance_to(place) <= reach)
    }

    distance = supply.distance_to(place)
    if distance <= shortest { (nearest, shortest) = (index, distance) }
  }

  nearest
}

// A tap means the top one of the supplies that cover it, or the nearest if none does.
spec fn is_aimed_at(supplies: [Supply], index: Int, tap: Vec2) -> Bool {
  if not supplies.any(supply => supply.covers(tap)) { return is_nearest(supplies, index, tap) }
  supplies[index].covers(tap)
    and every newer in index + 1..supplies.size { not supplies[newer].covers(tap) }
}

// It's within reach, none is nearer, and no newer one is as near.
spec fn is_nearest(supplies: [Supply], index: Int, tap: Vec2) -> Bool {
  distance = supplies[index].distance_to(tap)
  distance <= reach
    and (every older in 0..index { not (supplies[older].distance_to(tap) < distance) })
    and (every newer in index + 1..supplies.size {
      not (supplies[newer].distance_to(tap) <= distance)
    })
}

// ## Mothers

pub fn Wall.move(edit self, mother: MotherId, to: Vec2) { @carriers[mother].at = to }

// Takes one pellet or caterpillar from the supply at `index`. Returns false if it's out of her
// reach, or her jaws are full.
pub fn Wall.pick_up(edit self, mother: MotherId, index: Size) -> Bool {
  require index < @supplies.size
  spec supply = (old @supplies)[index]
  spec before = (old @carriers)[mother]
  claim result
    == (before.load is none and supply.left > 0 and are_within(before.at, supply.at, reach))
  claim if result { @carriers[mother].load == supply.cargo } else { identical(self, old self) }
  claim every id in 0..mother_count {
    id == mother or @carriers[id].load == (old @carriers)[id].load
  }

  claim are_left_from(@supplies, old @supplies)

  // No supply ever crosses the layer of the last tap.
  claim if old @last_tap is some(was) and @last_tap is some(tap) {
    if index < was.layer {
      identical(@supplies[tap.layer..], (old @supplies)[was.layer..])
    } else {
      identical(@supplies[..tap.layer], (old @supplies)[..was.layer])
    }
  }

  claim @taken.of(supply.cargo)
    == (old @taken).of(supply.cargo) + (if result and supply.is_flagged { 1 } else { 0 })

  Supply { at, cargo, left, is_flagged } = @supplies[index]
  if @carriers[mother].load is not none or left == 0 { return false }
  if not are_within(@carriers[mother].at, at, reach) { return false }
  @carriers[mother].load = cargo
  if left == 1 { _ = @supplies.remove(index) } else { @supplies[index].left = left - 1 }
  if left == 1 and edit @last_tap is some(tap) and index < tap.layer { tap.layer -= 1 }
  if is_flagged { @taken.add(cargo, 1) }
  true
}

pub fn Wall.is_attended(self, pot: PotId) -> Bool {
  are_within(@carriers[owner_of(pot)].at, place_of(pot), reach)
}

// Moves what the pot's owner is carrying into it. Returns false if she isn't there, or has nothing
// that it has room for.
pub fn Wall.unload(edit self, pot: PotId) -> Bool {
  spec load = (old @carriers)[owner_of(pot)].load
  spec before = (old @pots)[pot]
  claim result
    == ((old self).is_attended(pot) and load is some(cargo) and before.has_room_for(cargo))
  claim if result { @carriers[owner_of(pot)].load is none } else { identical(self, old self) }
  claim if result and load is some(cargo) { has_gained(@pots[pot], before, cargo) }
  claim every cargo: Cargo {
    @pots[pot].count(cargo) == before.count(cargo) + (if result and load == cargo { 1 } else { 0 })
  }

  claim every id in 0..pot_count { id == pot or identical(@pots[id], (old @pots)[id]) }
  claim every id in 0..mother_count {
    id == owner_of(pot) or @carriers[id].load == (old @carriers)[id].load
  }

  cargo = @carriers[owner_of(pot)].load else return false
  if not @is_attended(pot) or not @pots[pot].has_room_for(cargo) { return false }
  @pots[pot].add(cargo)
  @carriers[owner_of(pot)].load = none
  true
}

pub fn Wall.lay_egg(edit self, pot: PotId) {
  if @is_attended(pot) { @pots[pot].lay_egg() }
}

// ## Cuckoos

pub fn Wall.is_left_open(self, pot: PotId) -> Bool {
  spec is_mother_near = are_within(@carriers[owner_of(pot)].at, place_of(pot), reach)
  claim result == (@pots[pot].has_egg and @pots[pot].lid is none and not is_mother_near)

  @pots[pot].is_open() and not @is_attended(pot)
}

// A cuckoo at `from` looks at a pot. Returns true if she sees it left open, which she remembers.
pub fn Wall.watch(edit self, pot: PotId, cuckoo: CuckooId, from: Vec2) -> Bool {
  claim result == ((old self).is_left_open(pot) and are_within(from, place_of(pot), cuckoo_sight))
  claim every id in 0..pot_count {
    every other: CuckooId {
      @pots[id].witnesses.has(other)
        == ((old @pots)[id].witnesses.has(other) or (result and id == pot and other == cuckoo))
    }
  }

  if not @is_left_open(pot) or not are_within(from, place_of(pot), cuckoo_sight) { return false }
  @pots[pot].add_witness(cuckoo)
  true
}

// A cuckoo at `from` tries to slip into a pot and lay an egg. Returns true if she does.
pub fn Wall.intrude(edit self, pot: PotId, cuckoo: CuckooId, from: Vec2) -> Bool {
  spec has_seen = (old @pots)[pot].witnesses.has(cuckoo)
  spec is_there = are_within(from, place_of(pot), reach)
  claim result == (has_seen and is_there and (old self).is_left_open(pot))
  claim if result {
    @pots[pot].intruders == (old @pots)[pot].intruders + [cuckoo]
  } else {
    identical(self, old self)
  }

  claim every id in 0..pot_count { id == pot or identical(@pots[id], (old @pots)[id]) }

  @is_left_open(pot) and are_within(from, place_of(pot), reach) and @pots[pot].admit(cuckoo)
}
