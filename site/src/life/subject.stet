// Something that the viewer can pick out and ask about.
import shading { Vec2 }
import ../rules/layout { MotherId, PotId }
import ./colony { Colony }

pub type Subject = mother(MotherId) | cuckoo(Size) | pot(PotId)

const picking_distance: F32 = 3.6

pub fn Subject.place(self, colony: Colony) -> Vec2 {
  match self {
    :mother(id) => colony.mothers[id].body.at
    :cuckoo(index) => colony.cuckoos[index].body.at
    :pot(id) => layout.place_of(id)
  }
}

// The nearest wasp or pot, if there's one at this place.
pub fn at(colony: Colony, place: Vec2) -> Subject? {
  pots = List
    .filled_by(layout.pot_count, id => PotId(id))
    .filter(id => colony.wall.pots[id].is_started())
  subjects = colony.mothers.map(mother => Subject.mother(mother.id))
    + List.filled_by(colony.cuckoos.size, index => Subject.cuckoo(index))
    + pots.map(id => Subject.pot(id))
  subjects
    .filter(subject => layout.are_within(subject.place(colony), place, picking_distance))
    .min_by(subject => (subject.place(colony) - place).length())
}

test "a pot can be picked once it's started, and bare wall can't" {
  var colony = Colony.new(1)
  expect at(colony, layout.place_of(0)) is none
  colony.run_for(20)
  expect at(colony, layout.place_of(0)) == :pot(0) and at(colony, shading.vec2(80, 2)) is none
  expect at(colony, colony.mothers[4].body.at) == :mother(4)
}
