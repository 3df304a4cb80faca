// Something that the viewer can pick out and ask about.
import shading { Vec2 }
import ../picture/shapes { limb }
import ../rules/layout { MotherId, PotId }
import ./body { Body }
import ./colony { Colony }

pub type Subject = mother(MotherId) | cuckoo(Size) | pot(PotId)

const picking_distance: F32 = 3.6

pub fn Subject.place(self, colony: Colony) -> Vec2 {
  match self {
    :mother(id) => colony.mothers[id].body.at
    :cuckoo(index) => colony.cuckoos[index].body.at
    :pot(id) => layout.place_of(id)
  }
}

// The top one of the wasps and pots that are drawn at this place, or else the nearest that's close.
pub fn at(colony: Colony, place: Vec2) -> Subject? {
  targets = targets_in(colony)
  if targets.last_where(target => target.covers(place)) is some(top) { return top.subject }
  targets
    .filter(target => layout.are_within(target.middle, place, picking_distance))
    .min_by(target => (target.middle - place).length())?.subject
}

// A rough outline of something in the picture. It tapers from a circle round `from` to one round
// `to`, and `radii` are theirs.
data Target { subject: Subject, middle: Vec2, from: Vec2, to: Vec2, radii: (F32, F32) }

fn Target.covers(self, place: Vec2) -> Bool { limb(place, @from, @to, @radii.0, @radii.1) <= 0 }

// They're in the order that they're drawn. A wasp that has just hatched stands for her pot.
fn targets_in(colony: Colony) -> List<Target> {
  var targets = List<Target>()
  for id in 0..layout.pot_count {
    (pot, owner) = (colony.wall.pots[id], colony.mothers[layout.owner_of(id)])
    is_being_worked = owner.pot == id and owner.activity == :working
    if pot.is_started() or is_being_worked { targets.push(jar(id, pot.coils.size)) }
  }

  for young in colony.brood.hatched {
    if young.is_alive() { targets.push(wasp(:pot(young.pot), young.body, 3.4)) }
  }

  for index, thief in colony.cuckoos { targets.push(wasp(:cuckoo(index), thief.body, 2.6)) }
  for mother in colony.mothers { targets.push(wasp(:mother(mother.id), mother.body, 4.2)) }
  targets
}

fn jar(id: PotId, coils: Int) -> Target {
  (middle, rim) = (layout.place_of(id), layout.rim_of(id, coils))
  Target { subject: :pot(id), middle, from: middle, to: rim, radii: (3.4, 2.1) }
}

// She's widest at the front, with her legs, her antennae and her load.
fn wasp(subject: Subject, body: Body, abdomen_length: F32) -> Target {
  (head, tail) = (body.at + body.facing * 1.5, body.at - body.facing * abdomen_length)
  Target { subject, middle: body.at, from: head, to: tail, radii: (3.0, 1.8) }
}

test "a pot can be picked once it's started, and bare wall can't" {
  var colony = Colony.new(1)
  expect at(colony, layout.place_of(0)) is none
  colony.run_for(20)
  expect at(colony, layout.place_of(0)) == :pot(0) and at(colony, shading.vec2(80, 2)) is none
  expect at(colony, colony.mothers[4].body.at) == :mother(4)
}
