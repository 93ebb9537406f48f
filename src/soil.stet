// Decides whether a soil test is good enough to base a rate on.
import time { Date }
import ./units { Figure }

// A field that has never been tested has no date and no readings.
pub data SoilTest { sampled: Date?, readings: Map<Text, Figure> }

pub type Months = Int where 1 <= it <= 1200

pub type TestProblem =
  | missing
  | undated
  | future(sampled: Date)
  | outdated(sampled: Date)
  | incomplete(lacks: List<Text>)

// The sample was taken by `date`, and at most `months` calendar months before it.
pub spec fn is_current(soil: SoilTest, date: Date, months: Int) -> Bool {
  sampled = soil.sampled else return false
  age = (date.year - sampled.year) * 12 + date.month - sampled.month
  (age > 0 or (age == 0 and date.day >= sampled.day))
    and (age < months or (age == months and date.day <= sampled.day))
}

// Returns why the test can't be used on `date` for a crop that needs these readings, if it can't.
pub fn SoilTest.problem(self, date: Date, valid_months: Months, needed: [Text]) -> TestProblem? {
  claim (result is none)
    == (is_current(self, date, valid_months) and needed.all(name => @readings.has(name)))

  sampled = @sampled else return if @readings.is_empty() { :missing } else { :undated }
  if sampled > date { return :future(sampled) }
  if sampled.plus_months(valid_months) is some(last_day) and date > last_day {
    return :outdated(sampled)
  }

  lacks = needed.filter(name => not @readings.has(name))
  if lacks.is_empty() { none } else { :incomplete(lacks) }
}
