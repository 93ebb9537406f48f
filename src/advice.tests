import ./samples { corn }

fn phosphate_at(level: Figure) -> Lookup {
  corn().advice[1].rule.look_up(Map.of_pairs([("P", level)]))
}

test "a level on a boundary belongs to the band that starts there" {
  expect phosphate_at(0).rate == 92
  expect phosphate_at(15.99).rate == 92
  expect phosphate_at(16).rate == 46
  expect phosphate_at(100_000).rate == 0
}

test "a lookup says which band it used" {
  expect phosphate_at(20).soil == SoilBand { reading: "P", level: 20, from: 16, below: 31 }
  expect phosphate_at(31).soil == SoilBand { reading: "P", level: 31, from: 31, below: none }
}

test "a flat rate needs no reading" {
  expect corn().advice[0].rule.look_up(Map()) == Lookup { rate: 160, soil: none }
  expect corn().readings() == ["P"]
}
