// Where things are. The garden is 160 units wide and 100 high, with y running down. Each mother has
// a stone ledge on the wall, with room on it for a row of pots.
import shading { Vec2, random, vec2 }

pub const width: F32 = 160
pub const height: F32 = 100

// The wall runs from under the roof tiles down to the soil.
pub const eaves: F32 = 13
pub const ground: F32 = 84

pub const mother_count = 6
pub const pots_per_ledge = 6
pub const pot_count = mother_count * pots_per_ledge

pub const pot_radius: F32 = 3.3
pub const pot_spacing: F32 = 7.1
pub const ledge_reach = pot_spacing * F32(pots_per_ledge) / 2 + 1.2  // From its middle to one end.
pub const coil_height: F32 = 1.12

// A pot's base is this far below the middle of its belly.
pub const pot_base: F32 = 2.6

pub const flower_count = 26
const flower_spacing = width / F32(flower_count)

pub type MotherId = Int where 0 <= it < mother_count
pub type PotId = Int where 0 <= it < pot_count

const ledges: [Vec2; mother_count] = [
  vec2(54, 30),
  vec2(114, 32),
  vec2(40, 48),
  vec2(102, 50),
  vec2(58, 66),
  vec2(120, 68),
]

// The middle of the top of a mother's ledge.
pub fn ledge_of(mother: MotherId) -> Vec2 { ledges[mother] }

pub fn owner_of(pot: PotId) -> MotherId { pot / pots_per_ledge }

pub fn first_pot_of(mother: MotherId) -> PotId { mother * pots_per_ledge }

// The middle of a pot's belly.
pub fn place_of(pot: PotId) -> Vec2 {
  from_middle = F32(pot % pots_per_ledge) - F32(pots_per_ledge - 1) / 2
  ledge_of(owner_of(pot)) + vec2(from_middle * pot_spacing, -pot_base)
}

// The head of one of the flowers along the foot of the wall, where idle wasps go to drink.
pub fn flower(number: Int) -> Vec2 {
  vec2(
    (F32(number) + random(number) * 0.7) * flower_spacing,
    ground - 2.5 - random(number + 50) * 5.5,
  )
}

pub fn flower_near(x: F32) -> Vec2 {
  flower((x / flower_spacing).to_int_clamped(0, flower_count - 1))
}

pub fn are_within(a: Vec2, b: Vec2, distance: F32) -> Bool { (a - b).length() <= distance }

// The middle of a pot's rim, once it has this many coils.
pub fn rim_of(pot: PotId, coils: Int) -> Vec2 {
  place_of(pot) + vec2(0, pot_base - F32(coils) * coil_height)
}
