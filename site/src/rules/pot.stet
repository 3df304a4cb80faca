// One clay pot. Other modules can only change a Pot through these methods, so the rules here hold
// whatever they do.
import ./cargo { Cargo, Clay }

// It takes this many pellets to build a pot, and one more to seal it.
pub const coil_count = 6
pub const capacity = 6

pub type Food = Int where 0 <= it <= capacity
pub type CuckooId = Int

// `coils` run from the base to the lip. `witnesses` are the cuckoos that have seen the pot left
// open, and `intruders` are those that went in, each of which left an egg.
pub type Pot {
  pub readonly coils: List<Clay> = [],
  pub readonly has_egg: Bool = false,
  pub readonly food: Food = 0,
  pub readonly lid: Clay? = none,
  pub readonly witnesses: List<CuckooId> = [],
  pub readonly intruders: List<CuckooId> = [],
}
  // A pot is built first, then given its egg, and only then stocked or sealed.
  claim @coils.size <= coil_count
  claim if @has_egg { @coils.size == coil_count } else { @food == 0 and @lid is none }
  // A cuckoo enters only a pot that she has seen left open.
  claim @has_egg or @witnesses.is_empty()
  claim every cuckoo in @intruders { @witnesses.has(cuckoo) }
  // Nothing enters a sealed pot, and nothing unseals it.
  claim every method {
    if (old self).lid is not none { identical(self, old self) }
  }

pub fn Pot.new() -> Pot {
  claim every cargo: Cargo { result.count(cargo) == 0 }
  claim result.witnesses.is_empty() and result.intruders.is_empty()

  Pot {}
}

pub fn Pot.is_started(self) -> Bool { not @coils.is_empty() }

pub fn Pot.is_built(self) -> Bool { @coils.size == coil_count }

pub fn Pot.is_sealed(self) -> Bool { @lid is not none }

// An open pot is one that's worth breaking into: it has an egg and no lid.
pub fn Pot.is_open(self) -> Bool { @has_egg and @lid is none }

// The pot as its mother knows it. She can't tell which cuckoos have seen it, or been inside.
pub fn Pot.without_visitors(self) -> Pot { Pot { ..self, witnesses: [], intruders: [] } }

// All of its mud, in the order that it came.
pub fn Pot.pellets(self) -> List<Clay> {
  claim result[..@coils.size] == @coils and result.get(@coils.size) == @lid
  claim result.size <= @coils.size + 1

  if @lid is some(clay) { @coils + [clay] } else { @coils }
}

// How many of this cargo are in the pot, counting its walls and its lid.
pub fn Pot.count(self, cargo: Cargo) -> Int {
  match cargo {
    :pellet(clay) => @coils.count(coil => coil == clay) + (if @lid == clay { 1 } else { 0 })
    :caterpillar => @food
  }
}

pub fn Pot.has_room_for(self, cargo: Cargo) -> Bool {
  match cargo {
    :pellet(_) => not @is_built() or @is_open()
    :caterpillar => @is_open() and @food < capacity
  }
}

// It holds what it held before, in the same order, and this on top. A pellet is the lid if there
// was an egg to shut in, and otherwise the highest band.
pub spec fn has_gained(after: Pot, before: Pot, cargo: Cargo) -> Bool {
  if before.lid is not none { return false }
  match cargo {
    :caterpillar =>
      after.coils == before.coils and after.food == before.food + 1 and after.lid == before.lid
    :pellet(clay) if before.has_egg =>
      after.coils == before.coils and after.food == before.food and after.lid == clay
    :pellet(clay) =>
      after.coils == before.coils + [clay] and after.food == before.food and after.lid == before.lid
  }
}

// A pellet becomes the next coil, or the lid of a pot that has its egg.
pub fn Pot.add(edit self, cargo: Cargo) {
  proved require @has_room_for(cargo)
  claim has_gained(self, old self, cargo)
  claim every kind: Cargo {
    @count(kind) == (old self).count(kind) + (if kind == cargo { 1 } else { 0 })
  }

  match cargo {
    :pellet(clay) => if @has_egg { @lid = clay } else { @coils.push(clay) }
    :caterpillar => @food += 1
  }
}

pub fn Pot.lay_egg(edit self) {
  if @is_built() { @has_egg = true }
}

pub fn Pot.add_witness(edit self, cuckoo: CuckooId) {
  if @is_open() and not @witnesses.has(cuckoo) { @witnesses.push(cuckoo) }
}

// Returns false if the cuckoo can't go in.
pub fn Pot.admit(edit self, cuckoo: CuckooId) -> Bool {
  claim result == ((old self).is_open() and (old @witnesses).has(cuckoo))
  claim if result { @intruders == old @intruders + [cuckoo] } else { identical(self, old self) }

  if not @is_open() or not @witnesses.has(cuckoo) { return false }
  @intruders.push(cuckoo)
  true
}
