import ./samples { day, manure, north, soybeans, spring, urea }

fn balance(field: Field, at: Int, season: Season = spring()) -> Balance {
  :rates(balances, _) = work_out(field, season) else panic("the field has a good test")
  balances[at]
}

fn with_history(tons: Figure) -> Field {
  credits = [manure().credit(2027, tons, 2027), soybeans().credit(2026, 1, 2027)]
  Field { ..north(), credits: credits.filter_map(credit => credit) }
}

test "credits come off the advice" {
  nitrogen = balance(with_history(10), 0)
  expect (nitrogen.credit, nitrogen.need, nitrogen.supplied) == (70, 90, 90.22)
}

test "credits above the advice leave no need, and a blend's nitrogen still shows" {
  nitrogen = balance(with_history(100), 0)
  expect (nitrogen.need, nitrogen.supplied, nitrogen.shortfall) == (0, 18, 0)
}

test "a cap leaves a shortfall" {
  nitrogen = balance(Field { ..north(), caps: Map.of_pairs([("N", 110)]) }, 0)
  expect (nitrogen.supplied, nitrogen.shortfall) == (110, 50)
}

test "a nutrient with no product is all shortfall" {
  expect balance(north(), 1, Season { ..spring(), products: [urea()] }).shortfall == 46
}

test "an outdated test gives no rates, not even the flat ones" {
  season = Season { ..spring(), date: day("2030-01-01") }
  expect work_out(north(), season) == :needs_test(:outdated(day("2026-10-01")))
}
