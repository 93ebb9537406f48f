// The kinds of number that the program works with. All are exact, so a sheet's arithmetic can be
// checked by hand to the last digit.

pub type Hundredths = Decimal(2)

// A number from one of the adviser's tables. The limit is far above any real acreage, rate or soil
// reading, and keeps the product of two figures from overflowing.
pub type Figure = Hundredths where 0 <= it <= 100_000
pub type PositiveFigure = Hundredths where 0 < it <= 100_000
pub type Percent = Hundredths where 0 <= it <= 100

// Pounds of a nutrient per acre. Four places hold the product of two figures exactly.
pub type Pounds = Decimal(4)
pub type Need = Pounds where 0 <= it <= 100_000

// Whole pounds of a product per acre, up to what the largest need takes of the weakest product.
pub type Rate = Int where 0 <= it <= 1_000_000_000

pub fn pounds(figure: Figure) -> Need { Pounds.units(figure.units * 100) }

// Writes a number for people to read, as in 1,234.5.
pub fn show<D: Decimal>(number: D) -> Text { number.text().without_trailing_zeros().with_commas() }

expect pounds(12.5) == 12.5
expect show(Pounds(1200)) == "1,200"
expect show(Pounds.units(12_345_600)) == "1,234.56"
expect show(Pounds(0)) == "0"
