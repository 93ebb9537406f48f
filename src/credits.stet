// Credits for the nutrients that earlier manure and bean crops leave in a field.
import ./units { Figure, Pounds }

// Something that leaves nutrients behind, with the county's table of how they fade.
pub data Source {
  name: Text,
  unit: Text,                                 // What an amount of it is counted in, such as tons.
  by_years_ago: Map<Int, Map<Text, Figure>>,  // Pounds of each nutrient per unit.
}

// One entry of a field's history, as it counts in the crop year.
pub data Credit {
  source: Text,
  year: Int,
  amount: Figure,  // Units per acre.
  unit: Text,
  per_unit: Map<Text, Figure>?,  // By nutrient, or none once the credit has faded out.
}

pub type Year = Int where 0 <= it <= 9999

// Returns none for a year that the table should cover and doesn't, since any credit for it would be
// a guess. A year that's older than all of the table's has faded out.
pub fn Source.credit(self, year: Year, amount: Figure, crop_year: Year) -> Credit? {
  claim (result is not none)
    == (@by_years_ago.has(crop_year - year)
      or every listed, _ in @by_years_ago { listed < crop_year - year })
  claim if result is some(credit) {
    credit.source == @name
      and credit.year == year
      and credit.amount == amount
      and identical(credit.per_unit, @by_years_ago.get(crop_year - year))
  }

  years_ago = crop_year - year
  is_skipped =
    not @by_years_ago.has(years_ago) and @by_years_ago.any((listed, _) => listed > years_ago)
  if is_skipped { return none }
  Credit { source: @name, year, amount, unit: @unit, per_unit: @by_years_ago.get(years_ago) }
}

pub fn Credit.per_unit_of(self, nutrient: Str) -> Figure {
  per_unit = @per_unit else return 0
  per_unit.get(nutrient) else 0
}

pub fn Credit.supplies(self, nutrient: Str) -> Pounds {
  Pounds.units(@amount.units * @per_unit_of(nutrient).units * 100)
}

pub fn credited(credits: [Credit], nutrient: Str) -> Pounds {
  claim result.units == left_in_soil(credits, nutrient)
  claim result >= 0

  credits.sum(credit => credit.supplies(nutrient))
}

// The credits' total, in millionths of a pound per acre.
pub spec fn left_in_soil(credits: [Credit], nutrient: Str) -> Int {
  credits.sum(credit => credit_units(credit, nutrient))
}

spec fn credit_units(credit: Credit, nutrient: Str) -> Int {
  per_unit = credit.per_unit else return 0
  figure = per_unit.get(nutrient) else return 0
  credit.amount.units * figure.units * 100
}
