// A dose is one product in one pass over a field. This adds up what doses supply.
import ./bounds { Bound }
import ./products { Product, label_units }
import ./units { Need, Pounds, Rate }

// How one product's rate was worked out.
pub data Dose {
  product: Product,
  pass: Size,       // The position of its pass in the field's schedule.
  lacking: Need,    // What was still needed of the product's target nutrient.
  full_rate: Rate,  // The rate that covers `lacking`.
  rate: Rate,       // The rate to spread, after any raise or cut. It's 0 if the product isn't used.
  cut_by: Bound?,
}

pub fn Dose.supplies(self, nutrient: Str) -> Pounds { @product.supplies(nutrient, @rate) }

pub fn supplied(doses: [Dose], nutrient: Str) -> Pounds {
  claim result.units == spread(doses, nutrient)

  doses.sum(dose => dose.supplies(nutrient))
}

pub fn supplied_in(doses: [Dose], pass: Size, nutrient: Str) -> Pounds {
  claim result.units == spread_in(doses, pass, nutrient)

  doses.sum(dose => if dose.pass == pass { dose.supplies(nutrient) } else { 0 })
}

// What the doses put on an acre, in millionths of a pound, straight from the products' labels.
pub spec fn spread(doses: [Dose], nutrient: Str) -> Int {
  doses.sum(dose => dose.rate.units * label_units(dose.product, nutrient))
}

// The same, from just one pass.
pub spec fn spread_in(doses: [Dose], pass: Int, nutrient: Str) -> Int {
  doses.sum(dose => if dose.pass == pass {
    dose.rate.units * label_units(dose.product, nutrient)
  } else {
    0
  })
}

// The same, from just the passes before this one.
pub spec fn spread_before(doses: [Dose], pass: Int, nutrient: Str) -> Int {
  doses.sum(dose => if dose.pass < pass {
    dose.rate.units * label_units(dose.product, nutrient)
  } else {
    0
  })
}
