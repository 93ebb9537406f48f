// What `choose` promises of its doses. None of this runs. The whole promise comes first, and then
// its terms: which products get a dose, how a rate is rounded and raised, and how it's cut.
part of mix

// The claims count a nutrient in millionths of a pound, and a product in hundredths.
const one_pound = 1_000_000

// All that `choose` promises.
pub spec fn is_chosen_for(
  doses: [Dose],
  products: [Product],
  passes: [Pass],
  needs: Map<Text, Need>,
  caps: Map<Text, Figure>,
) -> Bool {
  are_sized_for(doses, products, passes, needs, caps)
    and are_passes_done(passes.size, doses, products, passes, needs)
}

// The doses so far keep the rules, though more may be to come.
pub spec fn are_sized_for(
  doses: [Dose],
  products: [Product],
  passes: [Pass],
  needs: Map<Text, Need>,
  caps: Map<Text, Figure>,
) -> Bool {
  is_within_caps(doses, caps)
    and is_within_limits(doses, passes)
    and are_by_pass(doses)
    and (every dose in doses { is_blamed_bound_full(dose, doses) })
    and every at, dose in doses {
      is_sized_for(dose, doses[..at], products, passes, needs, caps)
    }
}

// The dose is the one that the rules give after the earlier ones.
pub spec fn is_sized_for(
  dose: Dose,
  earlier: [Dose],
  products: [Product],
  passes: [Pass],
  needs: Map<Text, Need>,
  caps: Map<Text, Figure>,
) -> Bool {
  opaque
  is_from(dose, products, passes)
    and is_in_steps(dose)
    and is_in_turn(dose, earlier, products, passes[dose.pass], needs)
    and is_preferred(dose, earlier, products, passes[dose.pass])
    and is_called_for(dose, earlier, needs)
    and is_blamed_bound_in_force(dose, passes, caps)
    and is_cut_only_by_bound(dose, earlier)
    and is_cut_no_deeper(dose, earlier)
    and is_cap_blamed_first(dose, earlier, caps)
}

// Every product that one of the first `count` passes allows has had its turn in that pass.
pub spec fn are_passes_done(
  count: Int,
  doses: [Dose],
  products: [Product],
  passes: [Pass],
  needs: Map<Text, Need>,
) -> Bool {
  every at, pass in passes {
    every product in products {
      if at < count and pass.allows(product.name) { has_had_turn(product, at, doses, needs) }
    }
  }
}

// The doses go pass by pass, and no product has two in one pass.
pub spec fn are_by_pass(doses: [Dose]) -> Bool {
  every at, dose in doses {
    every other in doses[..at] {
      other.pass < dose.pass
        or (other.pass == dose.pass and other.product.name != dose.product.name)
    }
  }
}

// The dose is of one of the adviser's products, which its pass allows.
pub spec fn is_from(dose: Dose, products: [Product], passes: [Pass]) -> Bool {
  dose.pass < passes.size
    and passes[dose.pass].allows(dose.product.name)
    and any product in products { identical(dose.product, product) }
}

// Every product that goes before the dose's in its pass has had its turn.
spec fn is_in_turn(
  dose: Dose,
  earlier: [Dose],
  products: [Product],
  pass: Pass,
  needs: Map<Text, Need>,
) -> Bool {
  every at, product in products {
    every other in 0..products.size {
      if product.name == dose.product.name
          and pass.allows(products[other].name)
          and goes_before(products, pass, other, at) {
        has_had_turn(products[other], dose.pass, earlier, needs)
      }
    }
  }
}

// The blends go before the top-ups, and otherwise the adviser's order holds.
spec fn goes_before(products: [Product], pass: Pass, a: Int, b: Int) -> Bool {
  if is_top_up(products, pass, a) == is_top_up(products, pass, b) {
    a < b
  } else {
    is_top_up(products, pass, b)
  }
}

// The product has only one nutrient, or is listed after such a product for the same nutrient that
// the pass allows.
spec fn is_top_up(products: [Product], pass: Pass, at: Int) -> Bool {
  0 <= at < products.size and any other in products[..at + 1] {
    pass.allows(other.name)
      and other.target == products[at].target
      and other.contents.entry_list().count(entry => entry.value > 0) == 1
  }
}

// A product gets a dose only if each one that the adviser prefers for its nutrient, and that the
// pass allows, was cut or left out in that pass.
spec fn is_preferred(dose: Dose, earlier: [Dose], products: [Product], pass: Pass) -> Bool {
  every at, product in products {
    every preferred in products[..at] {
      if product.name == dose.product.name
          and preferred.target == product.target
          and pass.allows(preferred.name) {
        any tried in earlier {
          tried.pass == dose.pass
            and tried.product.name == preferred.name
            and is_cut_or_left_out(tried)
        }
      }
    }
  }
}

// By the end of the pass the product's nutrient is fully supplied, or else the pass skipped that
// nutrient, or tried the product and it was cut or left out.
pub spec fn has_had_turn(
  product: Product,
  pass: Int,
  doses: [Dose],
  needs: Map<Text, Need>,
) -> Bool {
  need = needs.get(product.target) else return true
  spread_before(doses, pass + 1, product.target) >= need.units
    or is_skipped(product.target, pass, doses, need)
    or any dose in doses {
      dose.pass == pass and dose.product.name == product.name and is_cut_or_left_out(dose)
    }
}

// A product for the nutrient was cut before this pass, which starts with under 1% of the need left.
pub spec fn is_skipped(nutrient: Str, pass: Int, doses: [Dose], need: Need) -> Bool {
  0 < (need.units - spread_before(doses, pass, nutrient)) * 100 < need.units and any dose in doses {
    dose.pass < pass and dose.product.target == nutrient and dose.cut_by is not none
  }
}

// The dose is for a need that the earlier ones left open and that its pass doesn't skip, and a step
// less wouldn't cover it, unless it's raised to the minimum.
pub spec fn is_called_for(dose: Dose, earlier: [Dose], needs: Map<Text, Need>) -> Bool {
  target = dose.product.target
  need = needs.get(target) else return false
  dose.lacking.units == need.units - spread(earlier, target)
    and dose.lacking > 0
    and not is_skipped(target, dose.pass, earlier, need)
    and (is_raised(dose)
      or dose.rate.units * label_units(dose.product, target) - step_gives(dose, target)
        < dose.lacking.units)
}

// The full rate is the exact rate rounded up to a whole step. The rate to spread is 0, or the
// minimum, or whole steps above the minimum.
pub spec fn is_in_steps(dose: Dose) -> Bool {
  excess =
    dose.full_rate.units * label_units(dose.product, dose.product.target) - dose.lacking.units
  least = dose.product.min_rate
  (dose.rate == 0
      or dose.rate == least
      or (dose.rate > least and dose.rate.units % step_units(dose) == 0))
    and dose.full_rate.units % step_units(dose) == 0
    and 0 <= excess < step_gives(dose, dose.product.target)
}

// The dose's step in hundredths of a pound. It goes by the exact rate, before any rounding or cap.
spec fn step_units(dose: Dose) -> Int {
  per_pound = 100 * label_units(dose.product, dose.product.target)
  if dose.lacking.units >= 100 * per_pound {
    100
  } else if dose.lacking.units >= 10 * per_pound {
    10
  } else {
    1
  }
}

// What one step of the dose's product gives of a nutrient.
pub spec fn step_gives(dose: Dose, nutrient: Str) -> Int {
  step_units(dose) * label_units(dose.product, nutrient)
}

spec fn is_step(step: Rate) -> Bool { step.units == 1 or step.units == 10 or step.units == 100 }

// The rate before any cut: the rounded rate if it reaches the minimum, or else the minimum if it
// reaches half of that, or else nothing.
spec fn wanted_units(dose: Dose) -> Int {
  (rounded, least) = (dose.full_rate.units, dose.product.min_rate.units)
  if rounded >= least { rounded } else if rounded * 2 >= least { least } else { 0 }
}

// The dose's rounded rate is under its product's minimum but at least half of it, and exactly the
// minimum is spread.
pub spec fn is_raised(dose: Dose) -> Bool {
  dose.rate == dose.product.min_rate
    and dose.full_rate.units < dose.rate.units <= dose.full_rate.units * 2
}

// The dose's rounded rate is under half its product's minimum, so none is spread. That isn't a cut.
pub spec fn is_left_out(dose: Dose) -> Bool {
  dose.full_rate.units * 2 < dose.product.min_rate.units and dose.rate == 0 and dose.cut_by is none
}

// The dose leaves some of its need for the next product.
pub spec fn is_cut_or_left_out(dose: Dose) -> Bool { dose.cut_by is not none or is_left_out(dose) }

// Only one of the field's caps, or of its own pass's limits, is blamed for a cut.
pub spec fn is_blamed_bound_in_force(dose: Dose, passes: [Pass], caps: Map<Text, Figure>) -> Bool {
  if dose.cut_by is some(bound) { is_in_force(bound, dose.pass, passes, caps) } else { true }
}

// The dose covers what was lacking, or is left out, or else names a bound that its rate would have
// broken if it weren't cut.
pub spec fn is_cut_only_by_bound(dose: Dose, earlier: [Dose]) -> Bool {
  bound = dose.cut_by
    else return is_left_out(dose)
      or dose.rate.units * label_units(dose.product, dose.product.target) >= dose.lacking.units
  not has_room_for(bound, wanted_units(dose), dose.product, earlier)
}

// A cut dose names a bound that the next higher rate would break. That's the next whole step, or
// the minimum for a product that has one and isn't used. But if the same bound cut an earlier dose
// for the nutrient and this one isn't used, it's the first rate that gives 1 lb/acre of the
// nutrient.
pub spec fn is_cut_no_deeper(dose: Dose, earlier: [Dose]) -> Bool {
  bound = dose.cut_by else return dose.rate.units == wanted_units(dose)
  target = dose.product.target
  least = dose.product.min_rate.units
  next_rate = if is_second(dose, earlier)
      and dose.rate == 0
      and least * label_units(dose.product, target) < one_pound {
    step_units(dose) * one_pound.ceil_div(step_gives(dose, target))
  } else if dose.rate == 0 and least > 0 {
    least
  } else {
    next_above(dose.rate.units, step_units(dose), dose.product)
  }

  not has_room_for(bound, next_rate, dose.product, earlier)
}

// What cut the dose also cut an earlier one for its nutrient, which is being spread.
spec fn is_second(dose: Dose, earlier: [Dose]) -> Bool {
  any other in earlier {
    other.product.target == dose.product.target and other.rate > 0 and other.cut_by == dose.cut_by
  }
}

// A cut stops at a whole step or at the product's minimum. This is the first of those above a rate.
spec fn next_above(rate: Int, step: Int, product: Product) -> Int {
  whole = if step > 0 { (rate / step + 1) * step } else { rate }
  if rate < product.min_rate.units < whole { product.min_rate.units } else { whole }
}

// A cut can stop at this rate, which is whole steps or the product's minimum.
spec fn is_stop(rate: Rate, step: Rate, product: Product) -> Bool {
  rate.units % step.units == 0 or rate == product.min_rate
}

// A limit is blamed only if every cap has room for more.
spec fn is_cap_blamed_first(dose: Dose, earlier: [Dose], caps: Map<Text, Figure>) -> Bool {
  every nutrient, most in caps {
    is_blamed_first_if_cap(Bound { kind: :cap, nutrient, most }, dose, earlier)
  }
}

// The dose's cut is blamed on a limit only if this bound isn't a cap, or has room for the next step
// or a minimum that comes first.
spec fn is_blamed_first_if_cap(bound: Bound, dose: Dose, earlier: [Dose]) -> Bool {
  if bound.kind is :cap and dose.cut_by is some(blamed) and blamed.kind is :limit(_) {
    has_room_for(
      bound,
      next_above(dose.rate.units, step_units(dose), dose.product),
      dose.product,
      earlier,
    )
  } else {
    true
  }
}

// A bound that's blamed for a cut is full: it has no room for one more step of that product, or of
// one that's being spread under it for the same nutrient. Or else the product isn't used, and
// there's no room for its minimum.
pub spec fn is_blamed_bound_full(dose: Dose, doses: [Dose]) -> Bool {
  bound = dose.cut_by else return true
  room = room_under(bound, doses)
  if dose.rate == 0
      and room < dose.product.min_rate.units * label_units(dose.product, bound.nutrient) {
    return true
  }

  room < step_gives(dose, bound.nutrient) or any other in doses {
    other.product.target == dose.product.target
      and other.rate > 0
      and other.cut_by == dose.cut_by
      and room < step_gives(other, bound.nutrient)
  }
}

// The rate fits under all the bounds. It's the wanted one, or else `cut_by` has no room for the
// next above it, and is a limit only if every cap does have room.
spec fn is_fitted(
  rate: Rate,
  cut_by: Bound?,
  product: Product,
  wanted: Rate,
  step: Rate,
  bounds: [Bound],
  earlier: [Dose],
) -> Bool {
  next = next_above(rate.units, step.units, product)
  is_step(step)
    and is_stop(rate, step, product)
    and (every bound in bounds { has_room_for(bound, rate.units, product, earlier) })
    and if cut_by is some(blamed) {
      rate < wanted
        and bounds.has(blamed)
        and not has_room_for(blamed, wanted.units, product, earlier)
        and not has_room_for(blamed, next, product, earlier)
        and every bound in bounds {
          if bound.kind is :cap and blamed.kind is :limit(_) {
            has_room_for(bound, next, product, earlier)
          }
        }
    } else {
      rate == wanted
    }
}
