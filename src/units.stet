// The kinds of number that the program works with. All are exact, so a sheet's arithmetic can be
// checked by hand to the last digit.

pub type Hundredths = Decimal(2)

// A number from one of the adviser's tables. The limit is far above any real acreage, rate or soil
// reading, and keeps the product of two figures from overflowing.
pub type Figure = Hundredths where 0 <= it <= 100_000
pub type PositiveFigure = Hundredths where 0 < it <= 100_000
pub type Percent = Hundredths where 0 <= it <= 100

// Pounds of a nutrient per acre. Six places hold a percent of a rate exactly.
pub type Pounds = Decimal(6)
pub type Need = Pounds where 0 <= it <= 100_000

// Pounds of a product per acre. The top is what the largest need takes at 0.01%, which is the least
// that a Product can hold of its target. The tables need 1%, so a run stays far below that.
pub type Rate = Hundredths where 0 <= it <= 1_000_000_000

// Pounds of a product. Four places hold a rate times an acreage exactly.
pub type Weight = Decimal(4)

// A sum of weights, in their units, which can be too large for a Decimal.
pub data TotalWeight { units: i128 } where units >= 0

pub fn pounds(figure: Figure) -> Need { Pounds.units(figure.units * 10_000) }

// The claims count a nutrient in millionths of a pound, and a figure's units are hundredths. They
// don't call `pounds` for that, so that they'd catch a slip in it.
pub spec fn millionths(figure: Figure) -> Int { figure.units * 10_000 }

// Writes a number for people to read, as in 1,234.5.
pub fn show<D: Decimal>(number: D) -> Text { number.text().without_trailing_zeros().with_commas() }

// Writes a total as `show` would.
pub fn TotalWeight.show(self) -> Text {
  "{@units / 10_000}.{Int(@units % 10_000).zero_pad(4)}".without_trailing_zeros().with_commas()
}

expect pounds(12.5) == 12.5
expect show(Pounds(1200)) == "1,200"
expect show(Pounds.units(1_234_560_000)) == "1,234.56"
expect show(Pounds(0)) == "0"
expect TotalWeight { units: 12_000_000 }.show() == "1,200"
expect TotalWeight { units: 90_000_000_000_000_000_050 }.show() == "9,000,000,000,000,000.005"
