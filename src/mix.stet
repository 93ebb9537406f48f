// Chooses products and rates that meet a field's needs without going over its caps.
import ./units { Figure, Need, Percent, PositiveFigure, Pounds, Rate, pounds }

// The claims count a nutrient in millionths of a pound, and a product in hundredths.
const one_pound = 1_000_000

pub data Product {
  name: Text,
  target: Text,                  // The nutrient that the product is chosen for.
  contents: Map<Text, Percent>,  // By nutrient.
  bag_pounds: PositiveFigure,
} where contents.get(target) is some(percent) and percent > 0

// The adviser's products, in order of preference. An order tells them apart by name.
pub type Products = List<Product>
  where every at, product in it {
    every earlier in it[..at] { earlier.name != product.name }
  }

// How one product's rate was worked out.
pub data Dose {
  product: Product,
  lacking: Need,    // What was still needed of the product's target nutrient.
  full_rate: Rate,  // The rate that covers `lacking`.
  rate: Rate,       // The rate to spread, which a cap may cut to 0.
  cut_by: Text?,    // The nutrient whose cap cut the rate.
}

// Returns the pounds of a nutrient that the product gives at this rate.
pub fn Product.supplies(self, nutrient: Str, rate: Rate) -> Pounds {
  claim result.units == rate.units * label_units(self, nutrient)

  percent = @contents.get(nutrient) else return 0
  Pounds.units(rate.units * percent.units)
}

pub fn Dose.supplies(self, nutrient: Str) -> Pounds { @product.supplies(nutrient, @rate) }

pub fn supplied(doses: [Dose], nutrient: Str) -> Pounds {
  claim result.units == spread(doses, nutrient)

  doses.sum(dose => dose.supplies(nutrient))
}

// What the doses put on an acre, in millionths of a pound, straight from the products' labels.
pub spec fn spread(doses: [Dose], nutrient: Str) -> Int {
  doses.sum(dose => dose.rate.units * label_units(dose.product, nutrient))
}

pub spec fn label_units(product: Product, nutrient: Str) -> Int {
  if product.contents.get(nutrient) is some(percent) { percent.units } else { 0 }
}

pub spec fn is_within_caps(doses: [Dose], caps: Map<Text, Figure>) -> Bool {
  every nutrient, cap in caps { spread(doses, nutrient) <= cap.units * 10_000 }
}

// The dose's step in hundredths of a pound. It goes by the exact rate, before any rounding or cap.
spec fn step_units(dose: Dose) -> Int {
  per_pound = 100 * label_units(dose.product, dose.product.target)
  if dose.lacking.units >= 100 * per_pound {
    100
  } else if dose.lacking.units >= 10 * per_pound {
    10
  } else {
    1
  }
}

// What one step of the dose's product gives of a nutrient.
spec fn step_gives(dose: Dose, nutrient: Str) -> Int {
  step_units(dose) * label_units(dose.product, nutrient)
}

// Both rates are whole steps, and the full one is the exact rate rounded up.
pub spec fn is_in_steps(dose: Dose) -> Bool {
  excess =
    dose.full_rate.units * label_units(dose.product, dose.product.target) - dose.lacking.units
  dose.rate.units % step_units(dose) == 0
    and dose.full_rate.units % step_units(dose) == 0
    and 0 <= excess < step_gives(dose, dose.product.target)
}

// The dose is for a need that the earlier ones left open, and a step less wouldn't cover it.
pub spec fn is_called_for(dose: Dose, earlier: [Dose], needs: Map<Text, Need>) -> Bool {
  target = dose.product.target
  need = needs.get(target) else return false
  dose.lacking.units == need.units - spread(earlier, target)
    and dose.lacking > 0
    and dose.rate.units * label_units(dose.product, target) - step_gives(dose, target)
      < dose.lacking.units
}

// The dose covers what was lacking, or else it names a cap that its full rate would have broken.
pub spec fn is_cut_only_by_cap(dose: Dose, earlier: [Dose], caps: Map<Text, Figure>) -> Bool {
  nutrient = dose.cut_by
    else return dose.rate.units * label_units(dose.product, dose.product.target)
      >= dose.lacking.units
  cap = caps.get(nutrient) else return false
  spread(earlier, nutrient) + dose.full_rate.units * label_units(dose.product, nutrient)
    > cap.units * 10_000
}

// A cut dose names a cap that the next higher rate would break. That's a step more, unless the
// same cap cut an earlier product for the nutrient and this one isn't used, when it's the first
// rate that gives 1 lb/acre of the nutrient.
pub spec fn is_cut_no_deeper(dose: Dose, earlier: [Dose], caps: Map<Text, Figure>) -> Bool {
  nutrient = dose.cut_by else return dose.rate == dose.full_rate
  cap = caps.get(nutrient) else return false
  target = dose.product.target
  is_second = any other in earlier {
    other.product.target == target and other.rate > 0 and other.cut_by == dose.cut_by
  }

  next_rate = if is_second and dose.rate == 0 {
    step_units(dose) * one_pound.ceil_div(step_gives(dose, target))
  } else {
    dose.rate.units + step_units(dose)
  }

  spread(earlier, nutrient) + next_rate * label_units(dose.product, nutrient) > cap.units * 10_000
}

// A cap that's blamed for a cut is full: it has no room for one more step of that product, or of
// one that's being spread for the same nutrient.
pub spec fn is_blamed_cap_full(dose: Dose, doses: [Dose], caps: Map<Text, Figure>) -> Bool {
  nutrient = dose.cut_by else return true
  cap = caps.get(nutrient) else return false
  room = cap.units * 10_000 - spread(doses, nutrient)
  room < step_gives(dose, nutrient) or any other in doses {
    other.product.target == dose.product.target
      and other.rate > 0
      and room < step_gives(other, nutrient)
  }
}

// The product's nutrient is fully supplied, or else the product was tried and a cap cut it.
pub spec fn is_met_or_cut(product: Product, doses: [Dose], needs: Map<Text, Need>) -> Bool {
  need = needs.get(product.target) else return true
  spread(doses, product.target) >= need.units or any dose in doses {
    dose.product.name == product.name and dose.cut_by is not none
  }
}

// Each dose is of one of the adviser's products, and no product has two.
pub spec fn is_from(doses: [Dose], products: [Product]) -> Bool {
  doses.all_distinct(dose => dose.product.name) and every dose in doses {
    any product in products { identical(dose.product, product) }
  }
}

// The product has only one nutrient, or is listed after such a product for the same nutrient.
spec fn is_top_up(products: [Product], at: Int) -> Bool {
  0 <= at < products.size and any other in products[..at + 1] {
    other.target == products[at].target
      and other.contents.entry_list().count(entry => entry.value > 0) == 1
  }
}

// The blends go before the top-ups, and otherwise the adviser's order holds.
spec fn goes_before(products: [Product], a: Int, b: Int) -> Bool {
  if is_top_up(products, a) == is_top_up(products, b) { a < b } else { is_top_up(products, b) }
}

// Every product that goes before the dose's has had its turn.
pub spec fn is_in_turn(
  dose: Dose,
  earlier: [Dose],
  products: [Product],
  needs: Map<Text, Need>,
) -> Bool {
  every at, product in products {
    every other in 0..products.size {
      if product.name == dose.product.name and goes_before(products, other, at) {
        is_met_or_cut(products[other], earlier, needs)
      }
    }
  }
}

// A product gets a dose only if a cap cut each one that the adviser prefers for its nutrient.
pub spec fn is_preferred(dose: Dose, earlier: [Dose], products: [Product]) -> Bool {
  every at, product in products {
    every preferred in products[..at] {
      if product.name == dose.product.name and preferred.target == product.target {
        any tried in earlier {
          tried.product.name == preferred.name and tried.cut_by is not none
        }
      }
    }
  }
}

// All that `choose` promises, for the claims of its callers.
pub spec fn is_chosen_for(
  doses: [Dose],
  products: [Product],
  needs: Map<Text, Need>,
  caps: Map<Text, Figure>,
) -> Bool {
  is_within_caps(doses, caps)
    and is_from(doses, products)
    and (every dose in doses { is_blamed_cap_full(dose, doses, caps) })
    and (every product in products { is_met_or_cut(product, doses, needs) })
    and every at, dose in doses {
      is_in_steps(dose)
        and is_in_turn(dose, doses[..at], products, needs)
        and is_preferred(dose, doses[..at], products)
        and is_called_for(dose, doses[..at], needs)
        and is_cut_only_by_cap(dose, doses[..at], caps)
        and is_cut_no_deeper(dose, doses[..at], caps)
    }
}

// Returns a dose for each product whose nutrient was still lacking when its turn came. `needs` and
// `caps` are by nutrient.
pub fn choose(products: Products, needs: Map<Text, Need>, caps: Map<Text, Figure>) -> List<Dose> {
  claim is_within_caps(result, caps)
  claim is_from(result, products)
  claim every dose in result { is_in_steps(dose) }
  claim every at, dose in result { is_in_turn(dose, result[..at], products, needs) }
  claim every at, dose in result { is_preferred(dose, result[..at], products) }
  claim every at, dose in result { is_called_for(dose, result[..at], needs) }
  claim every at, dose in result { is_cut_only_by_cap(dose, result[..at], caps) }
  claim every at, dose in result { is_cut_no_deeper(dose, result[..at], caps) }
  claim every dose in result { is_blamed_cap_full(dose, result, caps) }
  claim every product in products { is_met_or_cut(product, result, needs) }

  ordered = sizing_order(products)
  var doses = List<Dose>()
  for turn, position in ordered {
    invariant is_within_caps(doses, caps)
    invariant every dose in doses { is_in_steps(dose) }
    invariant every at, dose in doses { is_called_for(dose, doses[..at], needs) }
    invariant every at, dose in doses { is_cut_only_by_cap(dose, doses[..at], caps) }
    invariant every at, dose in doses { is_cut_no_deeper(dose, doses[..at], caps) }
    invariant every dose in doses { is_blamed_cap_full(dose, doses, caps) }
    invariant every tried in ordered[..turn] { is_met_or_cut(products[tried], doses, needs) }
    invariant doses.all_distinct(dose => dose.product.name)
    invariant every dose in doses {
      any tried in ordered[..turn] { identical(dose.product, products[tried]) }
    }

    invariant every at, dose in doses { is_in_turn(dose, doses[..at], products, needs) }
    invariant every at, dose in doses { is_preferred(dose, doses[..at], products) }

    product = products[position]
    need = needs.get(product.target) else continue
    lacking = need - supplied(doses, product.target)
    if lacking > 0 { doses.push(size_dose(product, lacking, doses, caps)) }
  }

  doses
}

// Returns the products' positions in the order that they're sized. Each product that has only one
// nutrient moves to the end, so that it tops up what the blends supply. Later products for the same
// nutrient move with it, which keeps the adviser's preference.
fn sizing_order(products: [Product]) -> List<Size> {
  claim every at in result { at < products.size }
  claim every at in 0..products.size { result.has(at) }
  claim every turn in 0..result.size {
    every earlier in 0..turn { goes_before(products, result[earlier], result[turn]) }
  }

  var first = List<Size>(), last = List<Size>()
  for at, product in products {
    invariant every placed in first { placed < at and not is_top_up(products, placed) }
    invariant every placed in last { placed < at and is_top_up(products, placed) }
    invariant every placed in 0..at { first.has(placed) or last.has(placed) }
    invariant every j in 0..first.size {
      every i in 0..j { first[i] < first[j] }
    }

    invariant every j in 0..last.size {
      every i in 0..j { last[i] < last[j] }
    }

    is_straight = product.contents.count((_, percent) => percent > 0) == 1
    if is_straight or last.any(earlier => products[earlier].target == product.target) {
      last.push(at)
    } else {
      first.push(at)
    }
  }

  first + last
}

// A need rounds the rate up to a whole step, and a cap rounds it down.
fn size_dose(product: Product, lacking: Need, earlier: [Dose], caps: Map<Text, Figure>) -> Dose {
  proved require lacking > 0 and is_within_caps(earlier, caps)
  claim identical(result.product, product) and result.lacking == lacking
  claim is_in_steps(result) and result.rate <= result.full_rate
  claim is_cut_only_by_cap(result, earlier, caps)
  claim is_cut_no_deeper(result, earlier, caps)
  claim every nutrient, cap in caps {
    spread(earlier, nutrient) + result.rate.units * label_units(product, nutrient)
      <= cap.units * 10_000
  }

  step = step_for(product, lacking)
  full_steps = lacking.units.ceil_div(product.supplies(product.target, step).units)
  var steps = full_steps, cut_by: Text? = none
  for nutrient, cap in caps {
    per_step = product.supplies(nutrient, step)
    room = pounds(cap) - supplied(earlier, nutrient)
    if per_step * steps > room {
      steps = room.units / per_step.units
      cut_by = nutrient
    }
  }

  if cut_by is some(cap) and is_crumb(product, step * steps, cap, earlier) { steps = 0 }

  Dose { product, lacking, full_rate: step * full_steps, rate: step * steps, cut_by }
}

// Smaller rates have finer steps. Comparing what a rate would supply keeps this exact.
fn step_for(product: Product, lacking: Need) -> Rate {
  if lacking >= product.supplies(product.target, 100) { return 1 }
  if lacking >= product.supplies(product.target, 10) { return 0.1 }
  0.01
}

// Rounding down leaves a sliver of room under the cap that cut a product. Nobody buys a second
// product to fill that.
fn is_crumb(product: Product, rate: Rate, cap: Text, earlier: [Dose]) -> Bool {
  product.supplies(product.target, rate) < 1
    and earlier.any(
      dose => dose.product.target == product.target and dose.rate > 0 and dose.cut_by == cap
    )
}
