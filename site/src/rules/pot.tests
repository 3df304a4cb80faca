// A pot that has its egg and this much food, and no lid.
pub fn open_pot(food: Food) -> Pot {
  var pot = Pot.new()
  for _ in 0..coil_count { give(edit pot, :pellet(:ochre)) }
  pot.lay_egg()
  for _ in 0..food { give(edit pot, :caterpillar) }
  pot
}

pub fn give(edit pot: Pot, cargo: Cargo) {
  if not pot.has_room_for(cargo) { panic("the pot has no room") }
  pot.add(cargo)
}

test "pellets become coils in the order that they came, and then the lid" {
  var pot = Pot.new()
  stripes: List<Clay> = [:slate, :chalk, :slate, :plum, :chalk, :ochre]
  for clay in stripes { give(edit pot, :pellet(clay)) }
  pot.lay_egg()
  give(edit pot, :pellet(:slate))
  expect pot.coils == stripes and pot.lid == Clay.slate
  expect pot.count(:pellet(:slate)) == 3 and pot.count(:pellet(:terracotta)) == 0
}

test "a pot takes no egg until it's built, and no food until it has an egg" {
  var pot = Pot.new()
  give(edit pot, :pellet(:ochre))
  pot.lay_egg()
  expect not pot.has_egg and not pot.has_room_for(:caterpillar)
}

test "a pot holds six caterpillars" {
  expect open_pot(5).has_room_for(:caterpillar)
  expect not open_pot(6).has_room_for(:caterpillar)
}

test "only a cuckoo who has seen the pot gets in" {
  var pot = open_pot(2)
  pot.add_witness(1)
  expect not pot.admit(2)
  expect pot.admit(1)
  expect pot.intruders == [1]
}

test "a lid keeps out food, mud, and a cuckoo who saw the pot open" {
  var pot = open_pot(3)
  pot.add_witness(1)
  give(edit pot, :pellet(:plum))
  expect not pot.admit(1)
  expect not pot.has_room_for(:caterpillar) and not pot.has_room_for(:pellet(:plum))
}
