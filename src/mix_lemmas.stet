// Lemmas about doses. Most say why one more leaves true what's known of those before it.
part of mix

proof fn turn_is_kept(
  product: Product,
  pass: Int,
  doses: [Dose],
  next: Dose,
  needs: Map<Text, Need>,
) {
  require next.pass >= pass, has_had_turn(product, pass, doses, needs)
  claim has_had_turn(product, pass, doses + [next], needs)
}

proof fn passes_stay_done(
  count: Int,
  doses: [Dose],
  next: Dose,
  products: [Product],
  passes: [Pass],
  needs: Map<Text, Need>,
) {
  require next.pass >= count, are_passes_done(count, doses, products, passes, needs)
  claim are_passes_done(count, doses + [next], products, passes, needs)
}

proof fn bound_stays_full(
  dose: Dose,
  doses: [Dose],
  next: Dose,
  passes: [Pass],
  caps: Map<Text, Figure>,
) {
  require is_blamed_bound_full(dose, doses, passes, caps)
  claim is_blamed_bound_full(dose, doses + [next], passes, caps)

  if dose.cut_by is some(bound) {
    prove spread(doses + [next], bound.nutrient) >= spread(doses, bound.nutrient)
  }
}

proof fn cut_fills_bound(doses: [Dose], next: Dose, passes: [Pass], caps: Map<Text, Figure>) {
  require every dose in doses { is_blamed_bound_full(dose, doses, passes, caps) }
  require is_cut_no_deeper(next, doses, passes, caps)
  claim is_blamed_bound_full(next, doses + [next], passes, caps)

  if next.cut_by is some(bound) {
    spec given = next.rate.units * label_units(next.product, bound.nutrient)
    prove spread(doses + [next], bound.nutrient) == spread(doses, bound.nutrient) + given
    prove spread_in(doses + [next], next.pass, bound.nutrient)
      == spread_in(doses, next.pass, bound.nutrient) + given
  }
}

proof fn stay_sized(
  doses: [Dose],
  next: Dose,
  products: [Product],
  passes: [Pass],
  needs: Map<Text, Need>,
  caps: Map<Text, Figure>,
) {
  require are_sized_for(doses, products, passes, needs, caps)
  require is_sized_for(next, doses, products, passes, needs, caps)
  require is_within_caps(doses + [next], caps), is_within_limits(doses + [next], passes)
  require every dose in doses {
    dose.pass < next.pass or (dose.pass == next.pass and dose.product.name != next.product.name)
  }

  claim are_sized_for(doses + [next], products, passes, needs, caps)

  spec all = doses + [next]
  cut_fills_bound(doses, next, passes, caps)
  prove every dose in doses { is_blamed_bound_full(dose, all, passes, caps) } by {
    bound_stays_full(dose, doses, next, passes, caps)
  }
}

// If a nutrient is left short, each pass tried all its products for it and they were cut, unless
// the pass skipped a crumb.
pub proof fn why_short(
  nutrient: Str,
  need: Need,
  doses: [Dose],
  products: Products,
  passes: [Pass],
  needs: Map<Text, Need>,
  caps: Map<Text, Figure>,
) {
  require is_chosen_for(doses, products, passes, needs, caps)
  require needs.get(nutrient) == need, spread(doses, nutrient) < need.units
  claim every dose in doses {
    if dose.product.target == nutrient { dose.cut_by is not none }
  }

  claim every at, pass in passes {
    every product in products {
      if product.target == nutrient and pass.allows(product.name) {
        (is_skipped(nutrient, at, doses, need)
            and (need.units - spread(doses, nutrient)) * 100 < need.units)
          or any dose in doses {
            identical(dose.product, product) and dose.pass == at and dose.cut_by is not none
          }
      }
    }
  }

  prove every at in 0..=passes.size {
    spread_before(doses, at, nutrient) <= spread(doses, nutrient)
  }

  prove every dose in doses { is_from(dose, products, passes) }
  prove every at, dose in doses {
    if dose.product.target == nutrient { dose.cut_by is not none }
  } by {
    prove is_called_for(dose, doses[..at], needs)
    prove is_cut_only_by_bound(dose, doses[..at], passes, caps)
    prove spread(doses[..at + 1], nutrient) <= spread(doses, nutrient)
  }
}
