// Putting out mud and caterpillars, and finding them.
import random { Rng }
import shading { Vec2, vec2 }
import ../rules/cargo { Cargo, Clay }
import ../rules/layout
import ../rules/supply { Supply }
import ../rules/wall { Wall }
import ./chance

pub type Need = mud | prey

pub fn Need.is_met_by(self, supply: Supply) -> Bool { supply.cargo.is_mud() == (self == :mud) }

// What the viewer's tap puts out: a whole lump or sprig, or `most` if that's less.
pub fn flagged_supply(near: Vec2, cargo: Cargo, most: Size?) -> Supply {
  whole = Supply.fresh(free_place(near), cargo)
  Supply { ..whole, left: min(whole.left, most else whole.left), is_flagged: true }
}

// The nearest place to `wanted` where supplies can go: in the garden, and clear of the pots.
pub fn free_place(wanted: Vec2) -> Vec2 {
  var place = wanted.max(vec2(4, layout.eaves + 5)).min(vec2(layout.width - 4, layout.ground + 7))
  for mother in 0..layout.mother_count {
    offset = place - layout.ledge_of(mother)
    if offset.x.abs() < layout.ledge_reach + 1 and -11 < offset.y < 6 {
      place.y += (if offset.y < -2.5 { -11 } else { 6 }) - offset.y
    }
  }

  place
}

// When supplies run short, the garden provides a few more, down at the foot of the wall.
pub fn replenish(edit wall: Wall, edit rng: Rng) {
  claim identical(wall.pots, old wall.pots) and identical(wall.carriers, old wall.carriers)
  claim wall.used == old wall.used and wall.taken == old wall.taken
  claim identical(wall.last_tap, old wall.last_tap)

  if wall.supplies.count(supply => Need.mud.is_met_by(supply)) < 4 {
    unused = Clay.all.filter(clay => not wall.supplies.any(supply => supply.cargo == :pellet(clay)))
    clay = rng.choice(unused) else Clay.ochre
    wall.add_supply(Supply.fresh(clear_place(wall, layout.ground + 4, edit rng), :pellet(clay)))
  }

  if wall.supplies.count(supply => Need.prey.is_met_by(supply)) < 3 {
    wall.add_supply(Supply.fresh(clear_place(wall, layout.ground - 4, edit rng), :caterpillar))
  }
}

// The least crowded of a few random places at this height.
fn clear_place(wall: Wall, y: F32, edit rng: Rng) -> Vec2 {
  var best = vec2(layout.width / 2, y), most_room: F32 = -1
  for _ in 0..4 {
    place =
      vec2(chance.between(edit rng, 10, layout.width - 10), y + chance.between(edit rng, -1, 1))
    room = wall.supplies.map(supply => (supply.at - place).length()).min() else layout.width
    if room > most_room { (best, most_room) = (place, room) }
  }

  best
}

pub fn distance_to_nearest(supplies: [Supply], need: Need, from: Vec2) -> F32? {
  claim if result is none {
    every supply in supplies { not need.is_met_by(supply) }
  }

  supplies.filter(supply => need.is_met_by(supply)).map(supply => (supply.at - from).length()).min()
}

// She goes to the nearest supply, or by whim to one that's not much farther. Her whims are what
// give the pots their stripes.
pub fn choose_supply(supplies: [Supply], need: Need, from: Vec2, edit rng: Rng) -> Supply? {
  claim if result is some(supply) { need.is_met_by(supply) }

  farthest = (try distance_to_nearest(supplies, need, from)) * 1.25 + 9
  rng.choice(
    supplies.filter(supply => need.is_met_by(supply) and (supply.at - from).length() <= farthest)
  )
}
