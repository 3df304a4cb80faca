// Every pellet of mud and every caterpillar, wherever it is: lying about, in a mother's jaws, or in
// a pot. Other modules decide where the wasps go, but only these methods can move anything.
import shading { Vec2, sqrt }
import ./cargo { Cargo }
import ./conduct { are_left_from }
import ./layout { MotherId, PotId, are_within, mother_count, owner_of, place_of, pot_count }
import ./pot { CuckooId, Pot, has_gained }
import ./stock { Stock }

// A mother has to be this close to a source to take from it, or to a pot to fill or cover it. The
// broom reaches as far.
pub const reach: F32 = 7
pub const cuckoo_sight: F32 = 26

// A lump of wet mud, or a sprig with caterpillars on it. The viewer's are flagged, and the garden's
// aren't.
pub data Source { at: Vec2, cargo: Cargo, left: Size, is_flagged: Bool = false }

pub const pellets_per_lump = 14

// How far it spreads, both in the picture and for the broom. A lump shrinks as it's used up.
pub fn Source.radius(self) -> F32 {
  if @cargo.is_mud() { 1.2 + 2.3 * sqrt(F32(@left) / F32(pellets_per_lump)) } else { 5.7 }
}

pub fn Source.covers(self, place: Vec2) -> Bool { are_within(@at, place, @radius()) }

fn Source.distance_to(self, place: Vec2) -> F32 { (@at - place).length() }

pub data Carrier { at: Vec2, load: Cargo? = none }

// What one of the viewer's taps did, with the supply as it was then.
pub type Tap = put_out(Source) | swept(Source)

// `sources` go from the oldest to the newest, which is drawn on top.
// `supplied` counts what has been put out, less what has been swept away. `used` counts the same of
// the viewer's supplies, and `taken` what the mothers have had from those.
// `layer` is how many of the sources are older than the supply of `last_tap`.
pub type Wall {
  pub readonly sources: List<Source> = [],
  pub readonly carriers: List<Carrier>,
  pub readonly pots: List<Pot>,
  pub readonly used: Stock = Stock {},
  pub readonly taken: Stock = Stock {},
  pub readonly last_tap: Tap? = none,
  pub readonly layer: Size = 0,
  supplied: Map<Cargo, Int> = Map(),
} where carriers.size == mother_count and pots.size == pot_count
  // No pellet of any color, and no caterpillar, is ever made or lost on its way to a pot.
  claim every cargo: Cargo {
    lying(@sources, cargo) + carried(@carriers, cargo) + potted(@pots, cargo)
      == (@supplied.get(cargo) else 0)
  }
  claim every method except [supply, put_out, sweep, undo, insert, remove] {
    identical(@supplied, old @supplied)
  }
  // What the viewer has used is what lies in their supplies, plus what has been taken from them.
  claim @used.pellets == flagged(@sources, true) + @taken.pellets
  claim @used.caterpillars == flagged(@sources, false) + @taken.caterpillars
  claim every method except [supply, put_out, sweep, undo, insert, remove] { @used == old @used }
  claim every method except [pick_up] { @taken == old @taken }
  // The viewer's only supply from `layer` up is the one that their last tap put out.
  claim @last_tap is none or @layer <= @sources.size
  claim if @last_tap is some(:put_out(put)) {
    every k in @layer..@sources.size {
      not @sources[k].is_flagged or (k == @layer and is_left_of(@sources[k], put))
    }
  }
  claim every method except [put_out, sweep, undo] { identical(@last_tap, old @last_tap) }
  claim every method except [put_out, sweep, pick_up] { @layer == old @layer }
  // The only way that mud or food gets into a pot, or out of one, is for a mother to unload it.
  claim every method except [unload] {
    every id in 0..pot_count { has_same_contents(@pots[id], (old @pots)[id]) }
  }
  // The only way that her jaws are filled is by picking something up.
  claim every method except [pick_up, unload] {
    every id in 0..mother_count { @carriers[id].load == (old @carriers)[id].load }
  }
  // A cuckoo only learns of a pot by watching it, and only gets in by intruding.
  claim every method except [watch] {
    every id in 0..pot_count { @pots[id].witnesses == (old @pots)[id].witnesses }
  }
  claim every method except [intrude] {
    every id in 0..pot_count { @pots[id].intruders == (old @pots)[id].intruders }
  }
  // Nothing enters a sealed pot.
  claim every method {
    every id in 0..pot_count {
      if (old @pots)[id].lid is not none { identical(@pots[id], (old @pots)[id]) }
    }
  }

spec fn lying(sources: [Source], cargo: Cargo) -> Int {
  sources.sum(source => if source.cargo == cargo { source.left } else { 0 })
}

spec fn flagged(sources: [Source], is_mud: Bool) -> Int {
  sources.sum(source => if source.is_flagged and source.cargo.is_mud() == is_mud {
    source.left
  } else {
    0
  })
}

spec fn carried(carriers: [Carrier], cargo: Cargo) -> Int {
  carriers.count(carrier => carrier.load == cargo)
}

spec fn potted(pots: [Pot], cargo: Cargo) -> Int { pots.sum(pot => pot.count(cargo)) }

pub spec fn is_left_of(source: Source, whole: Source) -> Bool {
  identical(source.at, whole.at) and source.cargo == whole.cargo and source.left <= whole.left
}

pub spec fn has_same_contents(a: Pot, b: Pot) -> Bool {
  a.coils == b.coils and a.food == b.food and a.lid == b.lid
}

pub fn Wall.new() -> Wall {
  claim result.supplied.size == 0 and result.last_tap is none
  claim every pot in result.pots { pot.witnesses.is_empty() and pot.intruders.is_empty() }

  Wall {
    carriers: List.filled(mother_count, Carrier { at: Vec2.zero() }),
    pots: List.filled(pot_count, Pot.new()),
  }
}

// ## Supplies

pub fn Wall.supply(edit self, source: Source) {
  proved require not source.is_flagged or @last_tap is none
  claim identical(@sources, old @sources + [source])

  @insert(@sources.size, source)
}

fn Wall.insert(edit self, index: Size, source: Source) {
  proved require @last_tap is none or (index == @sources.size and not source.is_flagged)

  @sources.insert(index, source)
  @supplied.get_or_insert(source.cargo, 0) += source.left
  if source.is_flagged { @used.add(source.cargo, source.left) }
}

fn Wall.remove(edit self, index: Size) -> Source {
  proved require @last_tap is none

  source = @sources.remove(index)
  @supplied.get_or_insert(source.cargo, 0) -= source.left
  if source.is_flagged { @used.add(source.cargo, -source.left) }
  source
}

// Adds one of the viewer's supplies, as a tap that can be undone.
pub fn Wall.put_out(edit self, source: Source) {
  proved require source.is_flagged
  claim identical(@sources, old @sources + [source])
  claim identical(@last_tap, some(:put_out(source))) and @layer == old @sources.size

  @last_tap = none
  @supply(source)
  (@last_tap, @layer) = (:put_out(source), @sources.size - 1)
}

// Removes the source that a tap at this place is aimed at, and returns it.
pub fn Wall.sweep(edit self, at: Vec2) -> Source? {
  spec before = old @sources
  claim (result is none)
    == not before.any(source => source.covers(at) or source.distance_to(at) <= reach)
  claim if result is some(swept) {
    any k in 0..before.size {
      is_aimed_at(before, k, at)
        and identical(swept, before[k])
        and identical(@sources, before[..k] + before[k + 1..])
        and identical(@last_tap, some(:swept(swept)))
        and @layer == k
    }
  } else {
    identical(self, old self)
  }

  claim identical(@pots, old @pots) and identical(@carriers, old @carriers)

  index =
    try (@sources.find_last_where(source => source.covers(at)) else nearest_in_reach(@sources, at))
  @last_tap = none
  swept = @remove(index)
  (@last_tap, @layer) = (:swept(swept), index)
  swept
}

// Takes back the last tap, and returns the supply that has gone or come back. Returns none if
// there's no such tap, or the mothers have used up what it put out.
pub fn Wall.undo(edit self) -> Source? {
  spec before = old self
  claim (result is not none) == before.has_undo()
  claim if result is some(source) {
    is_undone(self, before, source)
  } else {
    identical(self, before)
  }

  claim identical(@pots, before.pots) and identical(@carriers, before.carriers)

  match try @last_tap {
    :put_out(_) => {
      // Any newer supply is the garden's, so a flag in this layer can only be the tap's.
      if @layer == @sources.size or not @sources[@layer].is_flagged { return none }
      @last_tap = none
      @remove(@layer)
    }
    :swept(source) => {
      @last_tap = none
      @insert(@layer, source)
      source
    }
  }
}

// The last tap swept a supply away, or put out one that's still there.
pub spec fn Wall.has_undo(self) -> Bool {
  @last_tap is some(:swept(_))
    or (@last_tap is not none and @sources[@layer..].any(source => source.is_flagged))
}

// Just the last tap's supply has gone or come back, in its own layer, and there's no more to undo.
pub spec fn is_undone(after: Wall, before: Wall, source: Source) -> Bool {
  (older, rest) = (before.sources[..before.layer], before.sources[before.layer..])
  after.last_tap is none and match before.last_tap {
    some(:put_out(put)) => source.is_flagged
      and is_left_of(source, put)
      and identical(rest.first(), some(source))
      and identical(after.sources, older + rest[1..])
    some(:swept(swept)) =>
      identical(source, swept) and identical(after.sources, older + [swept] + rest)
    none => false
  }
}

fn nearest_in_reach(sources: [Source], place: Vec2) -> Int? {
  var nearest: Int? = none, shortest = reach
  for index, source in sources {
    invariant if nearest is some(k) {
      0 <= k < index
        and identical(shortest, sources[k].distance_to(place))
        and is_nearest(sources[..index], k, place)
    } else {
      shortest == reach and not sources[..index].any(other => other.distance_to(place) <= reach)
    }

    distance = source.distance_to(place)
    if distance <= shortest { (nearest, shortest) = (index, distance) }
  }

  nearest
}

// A tap means the top one of the sources that cover it, or the nearest if none does.
spec fn is_aimed_at(sources: [Source], index: Int, tap: Vec2) -> Bool {
  if not sources.any(source => source.covers(tap)) { return is_nearest(sources, index, tap) }
  sources[index].covers(tap)
    and every newer in index + 1..sources.size { not sources[newer].covers(tap) }
}

// It's within reach, none is nearer, and no newer one is as near.
spec fn is_nearest(sources: [Source], index: Int, tap: Vec2) -> Bool {
  distance = sources[index].distance_to(tap)
  distance <= reach
    and (every older in 0..index { not (sources[older].distance_to(tap) < distance) })
    and (every newer in index + 1..sources.size {
      not (sources[newer].distance_to(tap) <= distance)
    })
}

// ## Mothers

pub fn Wall.move(edit self, mother: MotherId, to: Vec2) { @carriers[mother].at = to }

// Takes one pellet or caterpillar from the source at `index`. Returns false if it's out of her
// reach, or her jaws are full.
pub fn Wall.pick_up(edit self, mother: MotherId, index: Size) -> Bool {
  require index < @sources.size
  spec source = (old @sources)[index]
  spec before = (old @carriers)[mother]
  claim result
    == (before.load is none and source.left > 0 and are_within(before.at, source.at, reach))
  claim if result { @carriers[mother].load == source.cargo } else { identical(self, old self) }
  claim every id in 0..mother_count {
    id == mother or @carriers[id].load == (old @carriers)[id].load
  }

  claim are_left_from(@sources, old @sources)

  // No supply ever crosses the layer of the last tap.
  claim @last_tap is none
    or if index < old @layer {
      identical(@sources[@layer..], old @sources[@layer..])
    } else {
      identical(@sources[..@layer], old @sources[..@layer])
    }

  claim @taken.of(source.cargo)
    == (old @taken).of(source.cargo) + (if result and source.is_flagged { 1 } else { 0 })

  Source { at, cargo, left, is_flagged } = @sources[index]
  if @carriers[mother].load is not none or left == 0 { return false }
  if not are_within(@carriers[mother].at, at, reach) { return false }
  @carriers[mother].load = cargo
  if left == 1 { _ = @sources.remove(index) } else { @sources[index].left = left - 1 }
  if left == 1 and index < @layer { @layer -= 1 }
  if is_flagged { @taken.add(cargo, 1) }
  true
}

pub fn Wall.is_attended(self, pot: PotId) -> Bool {
  are_within(@carriers[owner_of(pot)].at, place_of(pot), reach)
}

// Moves what the pot's owner is carrying into it. Returns false if she isn't there, or has nothing
// that it has room for.
pub fn Wall.unload(edit self, pot: PotId) -> Bool {
  spec load = (old @carriers)[owner_of(pot)].load
  spec before = (old @pots)[pot]
  claim result
    == ((old self).is_attended(pot) and load is some(cargo) and before.has_room_for(cargo))
  claim if result { @carriers[owner_of(pot)].load is none } else { identical(self, old self) }
  claim if result and load is some(cargo) { has_gained(@pots[pot], before, cargo) }
  claim every cargo: Cargo {
    @pots[pot].count(cargo) == before.count(cargo) + (if result and load == cargo { 1 } else { 0 })
  }

  claim every id in 0..pot_count { id == pot or identical(@pots[id], (old @pots)[id]) }
  claim every id in 0..mother_count {
    id == owner_of(pot) or @carriers[id].load == (old @carriers)[id].load
  }

  cargo = @carriers[owner_of(pot)].load else return false
  if not @is_attended(pot) or not @pots[pot].has_room_for(cargo) { return false }
  @pots[pot].add(cargo)
  @carriers[owner_of(pot)].load = none
  true
}

pub fn Wall.lay_egg(edit self, pot: PotId) {
  if @is_attended(pot) { @pots[pot].lay_egg() }
}

// ## Cuckoos

pub fn Wall.is_left_open(self, pot: PotId) -> Bool {
  spec is_mother_near = are_within(@carriers[owner_of(pot)].at, place_of(pot), reach)
  claim result == (@pots[pot].has_egg and @pots[pot].lid is none and not is_mother_near)

  @pots[pot].is_open() and not @is_attended(pot)
}

// A cuckoo at `from` looks at a pot. Returns true if she sees it left open, which she remembers.
pub fn Wall.watch(edit self, pot: PotId, cuckoo: CuckooId, from: Vec2) -> Bool {
  claim result == ((old self).is_left_open(pot) and are_within(from, place_of(pot), cuckoo_sight))
  claim every id in 0..pot_count {
    every other: CuckooId {
      @pots[id].witnesses.has(other)
        == ((old @pots)[id].witnesses.has(other) or (result and id == pot and other == cuckoo))
    }
  }

  if not @is_left_open(pot) or not are_within(from, place_of(pot), cuckoo_sight) { return false }
  @pots[pot].add_witness(cuckoo)
  true
}

// A cuckoo at `from` tries to slip into a pot and lay an egg. Returns true if she does.
pub fn Wall.intrude(edit self, pot: PotId, cuckoo: CuckooId, from: Vec2) -> Bool {
  spec has_seen = (old @pots)[pot].witnesses.has(cuckoo)
  spec is_there = are_within(from, place_of(pot), reach)
  claim result == (has_seen and is_there and (old self).is_left_open(pot))
  claim if result {
    @pots[pot].intruders == (old @pots)[pot].intruders + [cuckoo]
  } else {
    identical(self, old self)
  }

  claim every id in 0..pot_count { id == pot or identical(@pots[id], (old @pots)[id]) }

  @is_left_open(pot) and are_within(from, place_of(pot), reach) and @pots[pot].admit(cuckoo)
}
