// Lemmas about doses. Most say why one more leaves true what's known of those before it.
part of mix

proof fn turn_is_kept(
  product: Product,
  pass: Int,
  doses: [Dose],
  next: Dose,
  needs: Map<Text, Need>,
) {
  require next.pass >= pass, has_had_turn(product, pass, doses, needs)
  claim has_had_turn(product, pass, doses + [next], needs)
}

proof fn bound_stays_full(dose: Dose, doses: [Dose], next: Dose) {
  require is_blamed_bound_full(dose, doses)
  claim is_blamed_bound_full(dose, doses + [next])

  if dose.cut_by is some(bound) {
    prove spread(doses + [next], bound.nutrient) >= spread(doses, bound.nutrient)
  }
}

// Any limit that cut the dose is of its own pass.
spec fn counts_against_its_bound(dose: Dose) -> Bool {
  if dose.cut_by is some(bound) and bound.kind is :limit(pass) { pass == dose.pass } else { true }
}

proof fn cut_fills_bound(doses: [Dose], next: Dose) {
  require every dose in doses { is_blamed_bound_full(dose, doses) }
  require is_cut_no_deeper(next, doses), counts_against_its_bound(next)
  claim is_blamed_bound_full(next, doses + [next])

  if next.cut_by is some(bound) {
    spec given = next.rate.units * label_units(next.product, bound.nutrient)
    prove spread_in(doses + [next], next.pass, bound.nutrient)
      == spread_in(doses, next.pass, bound.nutrient) + given
  }
}

// A cut dose that's spread leaves its bound with less room than one of its steps takes.
pub proof fn cut_leaves_under_a_step(at: Int, doses: [Dose]) {
  require 0 <= at < doses.size, is_cut_no_deeper(doses[at], doses[..at])
  require counts_against_its_bound(doses[at])
  claim if doses[at].rate > 0 and doses[at].cut_by is some(bound) {
    room_under(bound, doses) < step_gives(doses[at], bound.nutrient)
  }

  spec dose = doses[at]
  if dose.cut_by is some(bound) {
    spec nutrient = bound.nutrient
    spec given = dose.rate.units * label_units(dose.product, nutrient)
    spec next = next_above(dose.rate.units, step_units(dose), dose.product)
    prove next <= dose.rate.units + step_units(dose)
    prove spread(doses, nutrient) >= spread(doses[..at], nutrient) + given
    prove spread_in(doses, dose.pass, nutrient)
      >= spread_in(doses[..at], dose.pass, nutrient) + given
  }
}

// `fitting` is the most that the dose's bound has room for. It's spread, unless it's under the
// minimum or a sliver.
proof fn cut_is_no_deeper(dose: Dose, fitting: Rate, earlier: [Dose]) {
  require if dose.cut_by is some(bound) {
    not has_room_for(
      bound,
      next_above(fitting.units, step_units(dose), dose.product),
      dose.product,
      earlier,
    )
  } else {
    dose.rate.units == wanted_units(dose)
  }

  require dose.rate == fitting
    or (dose.rate == 0
      and (fitting < dose.product.min_rate
        or (is_second(dose, earlier)
          and fitting.units * label_units(dose.product, dose.product.target) < one_pound)))
  claim is_cut_no_deeper(dose, earlier)

  spec target = dose.product.target
  if fitting.units * label_units(dose.product, target) < one_pound {
    prove fitting.units / step_units(dose) < one_pound.ceil_div(step_gives(dose, target))
  }
}

// `fitting` is the most that the bounds have room for, of which the dose may spread less.
proof fn cap_is_blamed_first(dose: Dose, fitting: Rate, bounds: [Bound], earlier: [Dose]) {
  require dose.rate <= fitting
  require every bound in bounds {
    is_blamed_first_if_cap(bound, Dose { ..dose, rate: fitting }, earlier)
  }

  claim every bound in bounds { is_blamed_first_if_cap(bound, dose, earlier) }
}

// What holds of each bound in force holds of the field's caps and the pass's limits.
proof fn stay_within(
  doses: [Dose],
  next: Dose,
  bounds: [Bound],
  passes: [Pass],
  caps: Map<Text, Figure>,
) {
  require next.pass < passes.size, is_within_limits(doses, passes)
  require every bound: Bound {
    bounds.has(bound) == is_in_force(bound, next.pass, passes, caps)
  }

  require every bound in bounds {
    has_room_for(bound, next.rate.units, next.product, doses)
      and is_blamed_first_if_cap(bound, next, doses)
  }

  claim is_within_caps(doses + [next], caps) and is_within_limits(doses + [next], passes)
  claim is_cap_blamed_first(next, doses, caps)

  prove every nutrient, most in caps { bounds.has(Bound { kind: :cap, nutrient, most }) }
  prove every nutrient, most in passes[next.pass].limits {
    bounds.has(Bound { kind: :limit(next.pass), nutrient, most })
  }
}

proof fn stay_sized(
  doses: [Dose],
  next: Dose,
  products: [Product],
  passes: [Pass],
  needs: Map<Text, Need>,
  caps: Map<Text, Figure>,
) {
  require are_sized_for(doses, products, passes, needs, caps)
  require is_sized_for(next, doses, products, passes, needs, caps)
  require is_within_caps(doses + [next], caps), is_within_limits(doses + [next], passes)
  require every dose in doses {
    dose.pass < next.pass or (dose.pass == next.pass and dose.product.name != next.product.name)
  }

  claim are_sized_for(doses + [next], products, passes, needs, caps)

  spec all = doses + [next]
  cut_fills_bound(doses, next)
  prove every dose in doses { is_blamed_bound_full(dose, all) } by {
    bound_stays_full(dose, doses, next)
  }
}

// If a nutrient is left short, each pass tried all its products for it and they were cut or left
// out, unless the pass skipped a crumb.
pub proof fn why_short(
  nutrient: Str,
  need: Need,
  doses: [Dose],
  products: Products,
  passes: [Pass],
  needs: Map<Text, Need>,
  caps: Map<Text, Figure>,
) {
  require is_chosen_for(doses, products, passes, needs, caps)
  require needs.get(nutrient) == need, spread(doses, nutrient) < need.units
  claim every dose in doses {
    if dose.product.target == nutrient { is_cut_or_left_out(dose) }
  }

  claim every at, pass in passes {
    every product in products {
      if product.target == nutrient and pass.allows(product.name) {
        (is_skipped(nutrient, at, doses, need)
            and (need.units - spread(doses, nutrient)) * 100 < need.units)
          or any dose in doses {
            identical(dose.product, product) and dose.pass == at and is_cut_or_left_out(dose)
          }
      }
    }
  }

  prove every at in 0..=passes.size {
    spread_before(doses, at, nutrient) <= spread(doses, nutrient)
  }

  prove every at, dose in doses {
    if dose.product.target == nutrient { is_cut_or_left_out(dose) }
  } by {
    prove spread(doses[..at + 1], nutrient) <= spread(doses, nutrient)
  }
}
