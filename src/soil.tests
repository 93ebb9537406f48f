import ./samples { day }

fn problem(sampled: Str, date: Str, months: Months = 36) -> TestProblem? {
  soil = SoilTest { sampled: day(sampled), readings: Map.of_pairs([("P", 0)]) }
  soil.problem(day(date), months, ["P"])
}

test "a test is good from its own day to the same day so many months later" {
  expect problem("2024-03-15", "2024-03-14") == :future(day("2024-03-15"))
  expect problem("2024-03-15", "2024-03-15") is none
  expect problem("2024-03-15", "2027-03-15") is none
  expect problem("2024-03-15", "2027-03-16") == :outdated(day("2024-03-15"))
}

test "a test from a leap day lasts to the end of February" {
  expect problem("2024-02-29", "2027-02-28") is none
  expect problem("2024-02-29", "2027-03-01") is :outdated(_)
}

test "a test that would last past the end of the calendar is good" {
  expect problem("9999-01-01", "9999-12-31") is none
}

test "a test needs a date and the crop's readings" {
  today = day("2027-03-15")
  readings: Map<Text, Figure> = Map.of_pairs([("P", 12)])
  expect SoilTest { sampled: none, readings: Map() }.problem(today, 36, []) == :missing
  expect SoilTest { sampled: none, readings }.problem(today, 36, ["P"]) == :undated
  expect SoilTest { sampled: today, readings }.problem(today, 36, ["P", "K"]) == :incomplete(["K"])
}
