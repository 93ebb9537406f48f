import ./samples { manure, soybeans }

fn nitrogen(source: Source, year: Year, amount: Figure) -> Pounds? {
  source.credit(year, amount, 2027).map(credit => credit.supplies("N"))
}

test "a credit fades as the county's table says, and then is gone" {
  expect nitrogen(manure(), 2027, 12.5) == 37.5
  expect nitrogen(manure(), 2026, 12.5) == 15.625
  expect nitrogen(manure(), 2025, 12.5) == 0
}

test "a year that the table skips isn't guessed" {
  expect nitrogen(soybeans(), 2026, 1) == 40
  expect nitrogen(soybeans(), 2027, 1) is none
  expect nitrogen(manure(), 2028, 1) is none
}
