// The mud and the caterpillars that lie about in the garden, for the mothers to fetch.
import shading { Vec2, sqrt }
import ./cargo { Cargo }
import ./layout { are_within }

pub const pellets_per_lump = 14
pub const caterpillars_per_sprig = 8

// A wall with this many is crowded. Only the garden adds more then.
pub const most_supplies = 30

// A lump of wet mud, or a sprig with caterpillars on it. The viewer's are flagged, and the garden's
// aren't.
pub data Supply { at: Vec2, cargo: Cargo, left: Size, is_flagged: Bool = false }

pub fn Supply.fresh(at: Vec2, cargo: Cargo) -> Supply {
  Supply { at, cargo, left: if cargo.is_mud() { pellets_per_lump } else { caterpillars_per_sprig } }
}

// How far it spreads, both in the picture and for the broom. A lump shrinks as it's used up.
pub fn Supply.radius(self) -> F32 {
  if @cargo.is_mud() { 1.2 + 2.3 * sqrt(F32(@left) / F32(pellets_per_lump)) } else { 5.7 }
}

pub fn Supply.covers(self, place: Vec2) -> Bool { are_within(@at, place, @radius()) }

pub fn Supply.distance_to(self, place: Vec2) -> F32 { (@at - place).length() }
