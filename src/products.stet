// The fertilizers that the adviser lists, and what a rate of one supplies.
import ./units { Figure, Percent, PositiveFigure, Pounds, Rate }

// Sizing a rate divides by the percent of the target, so that can't be 0. The arithmetic and its
// proofs need no more than that. Reading the tables asks for 1%, but only to catch a slip in
// typing.
pub data Product {
  name: Text,
  target: Text,                  // The nutrient that the product is chosen for.
  contents: Map<Text, Percent>,  // By nutrient.
  bag_pounds: PositiveFigure,
  min_rate: Figure = 0,  // The least that can be spread in one pass, in pounds per acre.
} where contents.get(target) is some(percent) and percent > 0

// The adviser's products, in order of preference. An order tells them apart by name.
pub type Products = List<Product>
  where every at, product in it {
    every earlier in it[..at] { earlier.name != product.name }
  }

// Returns the pounds of a nutrient that the product gives at this rate.
pub fn Product.supplies(self, nutrient: Str, rate: Rate) -> Pounds {
  claim result.units == rate.units * label_units(self, nutrient)

  percent = @contents.get(nutrient) else return 0
  Pounds.units(rate.units * percent.units)
}

// Returns the rate to spread in place of this one, where no cap or limit is in the way. Under half
// its minimum, the product is left out. From half up to the minimum, it's raised.
pub fn Product.spreadable(self, rate: Rate) -> Rate {
  if rate * 2 < @min_rate { 0 } else { max(rate, @min_rate) }
}

// The percent of a nutrient on the label, in hundredths. Times a rate in hundredths of a pound, it
// gives millionths of a pound.
pub spec fn label_units(product: Product, nutrient: Str) -> Int {
  if product.contents.get(nutrient) is some(percent) { percent.units } else { 0 }
}
