import ./pot { give, open_pot }

fn sealed(take pot: Pot) -> Pot {
  give(edit pot, :pellet(:chalk))
  pot
}

test "a half-stocked jar feeds a small appetite, but not a large one" {
  expect outcome_of(sealed(open_pot(3)), 3) == :daughter
  expect outcome_of(sealed(open_pot(3)), 4) == :starved
}

test "a cuckoo's grub takes even a full jar" {
  var robbed = open_pot(6)
  robbed.add_witness(1)
  expect outcome_of(sealed(robbed), 3) == :daughter
  expect robbed.admit(1) and outcome_of(sealed(robbed), 3) == :cuckoo
}

test "a jar with no lid dries out" { expect outcome_of(open_pot(6), 3) == :dried_out }
