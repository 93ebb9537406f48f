// Chooses products and rates that meet a field's needs without going over its caps or its passes'
// limits. mix_promises.stet says what's promised of them, and mix_lemmas.stet helps to prove it.
part mix_promises, mix_lemmas

import ./bounds {
  Bound, are_caps_first, bounds_for, has_room_for, is_in_force, is_within_caps, is_within_limits,
  room_under,
}
import ./doses { Dose, spread, spread_before, spread_in, supplied }
import ./passes { Pass }
import ./products { Product, Products, label_units }
import ./units { Figure, Need, Pounds, Rate }

// Returns, pass by pass, a dose for each product whose nutrient was still lacking when its turn
// came, unless the pass skips it. `needs` and `caps` are by nutrient.
pub fn choose(
  products: Products,
  passes: [Pass],
  needs: Map<Text, Need>,
  caps: Map<Text, Figure>,
) -> List<Dose> {
  claim is_chosen_for(result, products, passes, needs, caps)

  var doses = List<Dose>()
  for at in 0..passes.size {
    // Each pass starts with those before it done, and with no dose of its own or of a later one.
    invariant are_sized_for(doses, products, passes, needs, caps)
      and are_passes_done(at, doses, products, passes, needs)
      and every dose in doses { dose.pass < at }

    add_pass(edit doses, at, products, passes, needs, caps)
  }

  doses
}

// Adds the doses of the pass at `at` to those of the passes before it.
fn add_pass(
  edit doses: List<Dose>,
  at: Size,
  products: Products,
  passes: [Pass],
  needs: Map<Text, Need>,
  caps: Map<Text, Figure>,
) {
  proved require at < passes.size and every dose in doses { dose.pass < at }
  proved require are_sized_for(doses, products, passes, needs, caps)
  proved require are_passes_done(at, doses, products, passes, needs)
  claim every dose in doses { dose.pass <= at }
  claim are_sized_for(doses, products, passes, needs, caps)
  claim are_passes_done(at + 1, doses, products, passes, needs)

  bounds = bounds_for(at, passes, caps)
  ordered = sizing_order(products, passes[at])
  for turn, position in ordered {
    invariant are_sized_for(doses, products, passes, needs, caps)
    invariant are_passes_done(at, doses, products, passes, needs)
    invariant every tried in ordered[..turn] { has_had_turn(products[tried], at, doses, needs) }
    invariant every dose in doses {
      dose.pass < at
        or (dose.pass == at
          and any tried in ordered[..turn] { identical(dose.product, products[tried]) })
    }

    product = products[position]
    prove spread_before(doses, at + 1, product.target) == spread(doses, product.target)
    need = needs.get(product.target) else continue
    lacking = need - supplied(doses, product.target)
    if lacking > 0 and crumb_left(product.target, need, at, doses) is none {
      dose = size_dose(product, at, lacking, bounds, doses)
      proof stay_within(doses, dose, bounds, passes, caps)
      prove is_called_for(dose, doses, needs)
      prove is_in_turn(dose, doses, products, passes[at], needs)
      prove is_preferred(dose, doses, products, passes[at])
      proof stay_sized(doses, dose, products, passes, needs, caps)
      prove every tried in ordered[..turn] {
        has_had_turn(products[tried], at, doses + [dose], needs)
      } by {
        turn_is_kept(products[tried], at, doses, dose, needs)
      }

      prove has_had_turn(product, at, doses + [dose], needs)
      doses.push(dose)
    }
  }
}

// Nobody makes a trip for a crumb. Returns what's left of the need as the pass starts, if the pass
// skips the nutrient for that reason.
pub fn crumb_left(nutrient: Str, need: Need, pass: Size, doses: [Dose]) -> Pounds? {
  claim (result is not none) == is_skipped(nutrient, pass, doses, need)
  claim if result is some(left) {
    left.units == need.units - spread_before(doses, pass, nutrient)
  }

  was_cut = doses.any(
    dose => dose.pass < pass and dose.product.target == nutrient and dose.cut_by is not none
  )
  if not was_cut { return none }
  left = need - doses.sum(dose => if dose.pass < pass { dose.supplies(nutrient) } else { 0 })
  if left > 0 and left * 100 < need { left } else { none }
}

// Returns the positions of the pass's products, in the order that they're sized. Each product that
// has only one nutrient moves to the end, so that it tops up what the blends supply. Later products
// for the same nutrient move with it, which keeps the adviser's preference.
fn sizing_order(products: [Product], pass: Pass) -> List<Size> {
  claim every at in result { at < products.size and pass.allows(products[at].name) }
  claim every at in 0..products.size {
    if pass.allows(products[at].name) { result.has(at) }
  }

  claim every turn in 0..result.size {
    every earlier in 0..turn { goes_before(products, pass, result[earlier], result[turn]) }
  }

  var first = List<Size>(), last = List<Size>()
  for at, product in products {
    invariant every placed in first {
      placed < at and pass.allows(products[placed].name) and not is_top_up(products, pass, placed)
    }

    invariant every placed in last {
      placed < at and pass.allows(products[placed].name) and is_top_up(products, pass, placed)
    }

    invariant every placed in 0..at {
      if pass.allows(products[placed].name) { first.has(placed) or last.has(placed) }
    }

    invariant every j in 0..first.size {
      every i in 0..j { first[i] < first[j] }
    }

    invariant every j in 0..last.size {
      every i in 0..j { last[i] < last[j] }
    }

    if not pass.allows(product.name) { continue }
    is_straight = product.contents.count((_, percent) => percent > 0) == 1
    if is_straight or last.any(earlier => products[earlier].target == product.target) {
      last.push(at)
    } else {
      first.push(at)
    }
  }

  first + last
}

// A need rounds the rate up to a whole step, the product's minimum may raise it or leave it out,
// and then a bound rounds it down.
fn size_dose(
  product: Product,
  pass: Size,
  lacking: Need,
  bounds: [Bound],
  earlier: [Dose],
) -> Dose {
  proved require lacking > 0 and are_caps_first(bounds)
  proved require every bound in bounds { room_under(bound, earlier) >= 0 }
  claim identical(result.product, product) and result.pass == pass and result.lacking == lacking
  claim is_in_steps(result) and (result.rate <= result.full_rate or is_raised(result))
  claim if result.cut_by is some(bound) { bounds.has(bound) }
  claim is_cut_only_by_bound(result, earlier)
  claim is_cut_no_deeper(result, earlier)
  claim every bound in bounds { is_blamed_first_if_cap(bound, result, earlier) }
  claim every bound in bounds { has_room_for(bound, result.rate.units, product, earlier) }

  step = step_for(product, lacking)
  full_rate = step * lacking.units.ceil_div(product.supplies(product.target, step).units)
  wanted = product.spreadable(full_rate)
  (fitting, cut_by) = cut_to_fit(product, wanted, step, bounds, earlier)
  is_cut_to_nothing = cut_by is some(bound)
    and (fitting < product.min_rate or is_sliver(product, fitting, bound, earlier))
  rate: Rate = if is_cut_to_nothing { 0 } else { fitting }
  dose = Dose { product, pass, lacking, full_rate, rate, cut_by }

  proof cut_is_no_deeper(dose, fitting, earlier)
  proof cap_is_blamed_first(dose, fitting, bounds, earlier)
  dose
}

// Smaller rates have finer steps. Comparing what a rate would supply keeps this exact.
fn step_for(product: Product, lacking: Need) -> Rate {
  if lacking >= product.supplies(product.target, 100) { return 1 }
  if lacking >= product.supplies(product.target, 10) { return 0.1 }
  0.01
}

// Returns the most of the wanted rate that fits under every bound, and the bound that cut it, if
// one did. A later bound takes the blame only if it allows less, so a cap wins a tie with a limit.
fn cut_to_fit(
  product: Product,
  wanted: Rate,
  step: Rate,
  bounds: [Bound],
  earlier: [Dose],
) -> (Rate, Bound?) {
  proved require is_step(step) and is_stop(wanted, step, product) and are_caps_first(bounds)
  proved require every bound in bounds { room_under(bound, earlier) >= 0 }
  claim is_fitted(result.0, result.1, product, wanted, step, bounds, earlier)

  var rate = wanted, cut_by: Bound? = none
  for at, bound in bounds {
    invariant is_fitted(rate, cut_by, product, wanted, step, bounds[..at], earlier)

    takes = product.supplies(bound.nutrient, rate)
    if takes == 0 { continue }  // This only saves adding up the earlier doses.
    room = bound.room_after(earlier)
    if takes > room {
      rate = most_that_fits(product, step, bound.nutrient, room)
      cut_by = bound
    }
  }

  (rate, cut_by)
}

// Rounds down to a whole step, but not past a minimum that fits.
fn most_that_fits(product: Product, step: Rate, nutrient: Str, room: Pounds) -> Rate {
  proved require room >= 0 and label_units(product, nutrient) > 0
  proved require is_step(step)
  claim is_stop(result, step, product)
  claim result.units * label_units(product, nutrient) <= room.units
  claim next_above(result.units, step.units, product) * label_units(product, nutrient) > room.units

  rate = step * (room.units / product.supplies(nutrient, step).units)
  if rate < product.min_rate and product.supplies(nutrient, product.min_rate) <= room {
    return product.min_rate
  }

  rate
}

// Rounding down leaves a sliver of room under the bound that cut a product. Nobody buys a second
// product to fill that.
fn is_sliver(product: Product, rate: Rate, bound: Bound, earlier: [Dose]) -> Bool {
  product.supplies(product.target, rate) < 1
    and earlier.any(
      dose => dose.product.target == product.target and dose.rate > 0 and dose.cut_by == bound
    )
}
