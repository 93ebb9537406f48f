// What's promised of every plan: the rules that give its outcome, and then what follows from them
// for the farmer. None of this runs.
part of plan

// The outcome is the one that the rules give for this field in this season.
pub spec fn is_outcome_for(outcome: Outcome, field: Field, season: Season) -> Bool {
  opaque
  :rates(balances, doses) = outcome else return not has_usable_test(field, season)
  has_usable_test(field, season)
    and balances.size == field.crop.advice.size
    and (every at, balance in balances {
      is_need_right(balance, field.crop.advice[at], field) and is_shortfall_right(balance, doses)
    })
    and any needs: Map<Text, Need> {
      are_needs_of(needs, balances)
        and is_chosen_for(doses, season.products, field.passes(), needs, field.caps)
    }
}

spec fn has_usable_test(field: Field, season: Season) -> Bool {
  is_current(field.soil, season.date, season.test_valid_months)
    and every advice in field.crop.advice {
      if advice.rule is :by_soil(reading, _) { field.soil.readings.has(reading) }
    }
}

spec fn is_need_right(balance: Balance, advice: Advice, field: Field) -> Bool {
  balance.nutrient == advice.nutrient
    and is_advised(advice.rule, field.soil.readings, balance.advice.rate)
    and balance.credit.units == left_in_soil(field.credits, balance.nutrient)
    and balance.need.units == max(millionths(balance.advice.rate) - balance.credit.units, 0)
}

spec fn is_shortfall_right(balance: Balance, doses: [Dose]) -> Bool {
  balance.supplied.units == spread(doses, balance.nutrient)
    and balance.shortfall.units == max(balance.need.units - balance.supplied.units, 0)
}

// The map holds the need of each balance, and nothing else.
spec fn are_needs_of(needs: Map<Text, Need>, balances: [Balance]) -> Bool {
  (every balance in balances { needs.get(balance.nutrient) == balance.need })
    and every nutrient, _ in needs {
      any balance in balances { balance.nutrient == nutrient }
    }
}

// What must never happen to the farmer, whichever way the products are chosen.
pub proof fn plan_does_no_harm(plan: Plan) {
  // I get rates exactly when my soil test can be used.
  claim (plan.outcome is :rates(_, _)) == has_usable_test(plan.field, plan.season)

  // I stay within my caps.
  claim if plan.outcome is :rates(_, doses) { is_within_caps(doses, plan.field.caps) }

  // Each pass stays within its limits.
  claim if plan.outcome is :rates(_, doses) and plan.field.schedule is some(schedule) {
    is_within_limits(doses, schedule.passes)
  }

  // Each product is for a need on my sheet that the products above it haven't met.
  claim if plan.outcome is :rates(balances, doses) {
    every at, dose in doses {
      any balance in balances {
        balance.nutrient == dose.product.target
          and spread(doses[..at], balance.nutrient) < balance.need.units
      }
    }
  }

  // I'm never told to spread less of a product than my spreader can.
  claim if plan.outcome is :rates(_, doses) {
    every dose in doses {
      every product in plan.season.products {
        if product.name == dose.product.name { dose.rate == 0 or dose.rate >= product.min_rate }
      }
    }
  }

  // If a product isn't used, all that my crop goes without is in my shortfall.
  claim if plan.outcome is :rates(balances, doses) {
    every dose in doses {
      dose.rate > 0 or any balance in balances {
        balance.nutrient == dose.product.target
          and spread(doses, balance.nutrient) + balance.shortfall.units >= balance.need.units
      }
    }
  }

  // I'm told that a product is too little to spread only if its minimum would give me over twice
  // what I still need.
  claim if plan.outcome is :rates(_, doses) {
    every dose in doses {
      if dose.rate == 0 and dose.cut_by is none {
        excess(dose, dose.product.min_rate) > dose.lacking.units
      }
    }
  }

  // However small my need, rounding makes me buy only slightly more than it takes. A raise to the
  // minimum at most doubles that rate.
  claim if plan.outcome is :rates(_, doses) {
    every dose in doses {
      is_slight(excess(dose, if is_raised(dose) { dose.full_rate } else { dose.rate }), dose)
    }
  }

  // If I spread a product that's cut by its own nutrient's cap or limit, I get all but slightly of
  // what that allows.
  claim if plan.outcome is :rates(_, doses) {
    every dose in doses {
      if dose.rate > 0 and dose.cut_by is some(bound) and bound.nutrient == dose.product.target {
        is_in_force(bound, dose.pass, plan.field.passes(), plan.field.caps)
          and is_slight(room_under(bound, doses), dose)
      }
    }
  }

  // No product is held back for a cap or a limit that still has room.
  claim if plan.outcome is :rates(_, doses) {
    every dose in doses {
      is_blamed_bound_in_force(dose, plan.field.passes(), plan.field.caps)
        and is_blamed_bound_full(dose, doses)
    }
  }

  // No pass has a product that it doesn't allow.
  claim if plan.outcome is :rates(_, doses) and plan.field.schedule is some(schedule) {
    every dose in doses {
      dose.pass < schedule.passes.size
        and if schedule.passes[dose.pass].products is some(names) { names.has(dose.product.name) }
    }
  }

  // I'm only left short by 1% of a need or more if each pass tried all its products for it, and
  // they were cut or left out.
  claim if plan.outcome is :rates(balances, doses) {
    every balance in balances {
      every at, pass in plan.field.passes() {
        every product in plan.season.products {
          if balance.shortfall > 0
              and balance.shortfall.units * 100 >= balance.need.units
              and product.target == balance.nutrient
              and pass.allows(product.name) {
            any dose in doses {
              identical(dose.product, product) and dose.pass == at and is_cut_or_left_out(dose)
            }
          }
        }
      }
    }
  }

  // With no schedule, I'm only left short of a nutrient if every product for it was cut by a cap or
  // left out.
  claim if plan.outcome is :rates(balances, doses) and plan.field.schedule is none {
    every balance in balances {
      every product in plan.season.products {
        if balance.shortfall > 0 and product.target == balance.nutrient {
          any dose in doses {
            identical(dose.product, product)
              and (is_left_out(dose) or (dose.cut_by is some(bound) and bound.kind is :cap))
          }
        }
      }
    }
  }

  if plan.outcome is :rates(_, doses) {
    doses_are_sized(plan)
    shortfalls_are_cut(plan)
    prove every at, dose in doses {
      if dose.rate > 0 and dose.cut_by is some(bound) and bound.nutrient == dose.product.target {
        is_in_force(bound, dose.pass, plan.field.passes(), plan.field.caps)
          and is_slight(room_under(bound, doses), dose)
      }
    } by {
      mix.cut_leaves_under_a_step(at, doses)
    }
  }
}

// An amount of the dose's nutrient is under 1% of what was still needed, or is less than 0.01 lb of
// the product gives.
spec fn is_slight(units: Int, dose: Dose) -> Bool {
  units * 100 < dose.lacking.units or units < label_units(dose.product, dose.product.target)
}

// What a rate of the dose's product gives beyond what was still needed.
spec fn excess(dose: Dose, rate: Rate) -> Int {
  rate.units * label_units(dose.product, dose.product.target) - dose.lacking.units
}

// The rules that don't depend on the needs.
proof fn doses_are_sized(plan: Plan) {
  claim if plan.outcome is :rates(_, doses) {
    mix.are_by_pass(doses) and every at, dose in doses {
      mix.is_from(dose, plan.season.products, plan.field.passes())
        and mix.is_in_steps(dose)
        and is_blamed_bound_in_force(dose, plan.field.passes(), plan.field.caps)
        and mix.is_cut_no_deeper(dose, doses[..at])
    }
  }
}

// Every dose for the nutrient was cut or left out, and each pass has one of every product that it
// allows for it, unless it skipped a crumb.
pub spec fn is_cut_short(
  balance: Balance,
  doses: [Dose],
  products: [Product],
  passes: [Pass],
) -> Bool {
  (every dose in doses {
    if dose.product.target == balance.nutrient { is_cut_or_left_out(dose) }
  })
    and every at, pass in passes {
      every product in products {
        if product.target == balance.nutrient and pass.allows(product.name) {
          (mix.is_skipped(balance.nutrient, at, doses, balance.need)
              and balance.shortfall.units * 100 < balance.need.units)
            or any dose in doses {
              identical(dose.product, product) and dose.pass == at and is_cut_or_left_out(dose)
            }
        }
      }
    }
}

pub proof fn shortfalls_are_cut(plan: Plan) {
  claim if plan.outcome is :rates(balances, doses) {
    every balance in balances {
      if balance.shortfall > 0 {
        is_cut_short(balance, doses, plan.season.products, plan.field.passes())
      }
    }
  }

  if plan.outcome is :rates(balances, doses) {
    spec products = plan.season.products
    spec passes = plan.field.passes()
    prove every needs: Map<Text, Need> {
      every balance in balances {
        if are_needs_of(needs, balances)
            and is_chosen_for(doses, products, passes, needs, plan.field.caps)
            and balance.shortfall > 0 {
          is_cut_short(balance, doses, products, passes)
        }
      }
    } by {
      mix.why_short(balance.nutrient, balance.need, doses, products, passes, needs, plan.field.caps)
    }
  }
}

// The order counts each product at the rate on the field's sheet if just one pass has it, as when
// there's no schedule, and never at less.
pub proof fn planned_rate_is_the_doses(plan: Plan) {
  claim if plan.outcome is :rates(_, doses) {
    every dose in doses {
      if plan.field.schedule is none
          or doses.all(
            other => other.product.name != dose.product.name or other.pass == dose.pass
          ) {
        planned_rate(plan, dose.product.name) == dose.rate.units
      } else {
        planned_rate(plan, dose.product.name) >= dose.rate.units
      }
    }
  }
}
