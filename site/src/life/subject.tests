import random
import shading { vec2 }
import ../picture/light { Light }
import ../picture/pots { Jar }
import ../picture/wasps { Wasp }
import ./chance

type Drawing = jar(Jar) | wasp(Wasp)

// Every pot and wasp in the picture, from the back to the front, with the card that it should open.
fn drawings(colony: Colony) -> List<(Drawing, Subject)> {
  var all = List<(Drawing, Subject)>()
  for jar in pots.all(colony, _ => false) {
    for id in 0..layout.pot_count {
      if layout.place_of(id) == jar.at { all.push((:jar(jar), :pot(id))) }
    }
  }

  owners = colony.brood.hatched
      .filter(young => young.is_alive())
      .map(young => Subject.pot(young.pot))
    + List.filled_by(colony.cuckoos.size, index => Subject.cuckoo(index))
    + colony.mothers.map(mother => Subject.mother(mother.id))
  for k, wasp in wasps.all(colony) { all.push((:wasp(wasp), owners[k])) }
  all
}

fn Drawing.middle(self) -> Vec2 {
  match self {
    :jar(jar) => jar.at
    :wasp(wasp) => wasp.body.at
  }
}

// This runs the shader. Wings are too clear to count, and the beads under a pot aren't part of it.
fn Drawing.is_solid_at(self, place: Vec2) -> Bool {
  light = Light.new(0.5, 0, 0.1)
  match self {
    :jar(jar) => place.y < jar.at.y + layout.pot_base and jar.color_at(place, light).a > 0.9
    :wasp(wasp) => wasp.color_at(place, light).a > 0.9
  }
}

test "a tap on any solid part of a pot or a wasp picks it, and one far from them picks nothing" {
  set_time_limit(5m)
  seed: u64 = each(1, 8)
  var colony = Colony.new(seed, cuckoo_count: 5), rng = random.new(seed), hits = 0
  while colony.date.summer == 1 {
    colony.run_for(3)
    drawn = drawings(colony)
    for k, (drawing, subject) in drawn {
      for _ in 0..200 {
        place =
          drawing.middle() + vec2(chance.between(edit rng, -7, 7), chance.between(edit rng, -7, 7))
        is_near = drawn.map(((other, _)) => layout.are_within(other.middle(), place, 6.5))
        if not is_near.has(true) { expect at(colony, place) is none }
        if not drawing.is_solid_at(place) { continue }

        // A wasp who's in front of it, and close by, may take the tap.
        picked = at(colony, place) else panic("nothing was picked at {place.x}, {place.y}")
        expect picked == subject or any front in k + 1..drawn.size {
          is_near[front] and drawn[front].0 is :wasp(_) and drawn[front].1 == picked
        }

        hits += 1
      }
    }
  }

  expect hits > 50_000
}
