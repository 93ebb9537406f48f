// Finds what a field's plan leaves its crop short of, and why.
import ./bounds { Bound, bounds_for, has_room_for, is_in_force }
import ./doses { Dose }
import ./mix { is_left_out }
import ./plan { Balance, Field, Plan, is_cut_short, shortfalls_are_cut }
import ./units { Pounds, show }

// `pass` is the name of the last pass that tried a product for the nutrient.
pub type Cause =
  | no_product
  | not_scheduled
  | too_little(pass: Text, bounds: List<Bound>)  // The bounds that a minimum would break.
  | cut(pass: Text, bounds: List<Bound>)

pub data Shortfall { nutrient: Text, amount: Pounds, cause: Cause }

spec fn was_cut_by(bound: Bound, nutrient: Str, pass: Int, doses: [Dose]) -> Bool {
  any dose in doses {
    dose.product.target == nutrient and dose.pass == pass and dose.cut_by == bound
  }
}

// The bounds are just those that cut a product for the nutrient in this pass.
spec fn are_to_blame(bounds: [Bound], nutrient: Str, pass: Int, doses: [Dose]) -> Bool {
  (every bound in bounds { was_cut_by(bound, nutrient, pass, doses) }) and every dose in doses {
    if dose.product.target == nutrient and dose.pass == pass and dose.cut_by is some(bound) {
      bounds.has(bound)
    }
  }
}

// Adding the minimum of one of this pass's products for the nutrient to the finished sheet would
// break the bound, which is one of the field's caps or of that pass's limits.
spec fn would_break(bound: Bound, nutrient: Str, pass: Size, doses: [Dose], field: Field) -> Bool {
  is_in_force(bound, pass, field.passes(), field.caps) and any dose in doses {
    dose.product.target == nutrient
      and dose.pass == pass
      and not has_room_for(bound, dose.product.min_rate.units, dose.product, doses)
  }
}

spec fn is_true_cause(cause: Cause, nutrient: Str, plan: Plan) -> Bool {
  :rates(_, doses) = plan.outcome else return false
  match cause {
    :no_product => plan.field.schedule is none
      and every product in plan.season.products { product.target != nutrient }
    :not_scheduled => plan.field.schedule is some(schedule) and every pass in schedule.passes {
      every product in plan.season.products {
        product.target != nutrient or not pass.allows(product.name)
      }
    }
    :too_little(name, bounds) => any last in doses {
      last.product.target == nutrient
        and last.pass < plan.field.passes().size
        and plan.field.passes()[last.pass].name == name
        and (every dose in doses {
          if dose.product.target == nutrient {
            dose.pass < last.pass or (dose.pass == last.pass and is_left_out(dose))
          }
        })
        and every bound: Bound {
          bounds.has(bound) == would_break(bound, nutrient, last.pass, doses, plan.field)
        }
    }
    :cut(name, bounds) => bounds.size > 0 and any at, pass in plan.field.passes() {
      pass.name == name
        and are_to_blame(bounds, nutrient, at, doses)
        and every dose in doses { dose.product.target != nutrient or dose.pass <= at }
    }
  }
}

// Returns every shortfall, however small.
pub fn of(plan: Plan) -> List<Shortfall> {
  claim match plan.outcome {
    :needs_test(_) => result.size == 0
    :rates(balances, _) => result.map(short => (short.nutrient, short.amount))
      == balances
        .filter(balance => balance.shortfall > 0)
        .map(balance => (balance.nutrient, balance.shortfall))
  }

  claim every short in result { is_true_cause(short.cause, short.nutrient, plan) }

  :rates(balances, doses) = plan.outcome else return []
  proof shortfalls_are_cut(plan)
  balances.filter(balance => balance.shortfall > 0).map(balance => {
    Shortfall {
      nutrient: balance.nutrient,
      amount: balance.shortfall,
      cause: cause_for(balance, plan, doses),
    }
  })
}

fn cause_for(balance: Balance, plan: Plan, doses: [Dose]) -> Cause {
  claim if plan.outcome is :rates(_, planned)
      and identical(planned, doses)
      and is_cut_short(balance, doses, plan.season.products, plan.field.passes()) {
    is_true_cause(result, balance.nutrient, plan)
  }

  (nutrient, field) = (balance.nutrient, plan.field)
  last = doses.last_where(dose => dose.product.target == nutrient)
    else return if field.schedule is none { :no_product } else { :not_scheduled }
  bounds = bounds_that_cut(nutrient, last.pass, doses)
  pass = field.passes()[last.pass].name
  if not bounds.is_empty() { return :cut(pass, bounds) }
  :too_little(pass, bounds_without_room(nutrient, last.pass, doses, field))
}

fn bounds_that_cut(nutrient: Str, pass: Size, doses: [Dose]) -> List<Bound> {
  claim are_to_blame(result, nutrient, pass, doses)

  var bounds = List<Bound>()
  for dose in doses {
    if dose.product.target == nutrient and dose.pass == pass and dose.cut_by is some(bound) {
      _ = bounds.push_unique(bound)
    }
  }

  bounds
}

// Returns the caps, and then the pass's limits, that have no room left for the minimum of one of
// its products for the nutrient.
fn bounds_without_room(nutrient: Str, pass: Size, doses: [Dose], field: Field) -> List<Bound> {
  claim every bound: Bound {
    result.has(bound) == would_break(bound, nutrient, pass, doses, field)
  }

  tried = doses.filter(dose => dose.product.target == nutrient and dose.pass == pass)
  bounds_for(pass, field.passes(), field.caps).filter(bound => {
    room = bound.room_after(doses)
    tried.any(dose => dose.product.supplies(bound.nutrient, dose.product.min_rate) > room)
  })
}

pub fn Shortfall.describe(self) -> Text {
  cause = match @cause {
    :no_product => "no product is listed for it"
    :not_scheduled => "its schedule has no product for it"
    :too_little(_, bounds) if bounds.is_empty() => "that is too little to spread"
    :too_little(pass, bounds) =>
      "that is too little to spread, and the minimum would break {describe_bounds(pass, bounds)}"
    :cut(pass, bounds) => "of {describe_bounds(pass, bounds)}"
  }

  "{@nutrient} is {show(@amount)} lb/acre short, because {cause}"
}

fn describe_bounds(pass: Str, bounds: [Bound]) -> Text {
  caps = bounds.filter(bound => bound.kind is :cap).map(bound => bound.nutrient)
  limits = bounds.filter(bound => bound.kind is :limit(_)).map(bound => bound.nutrient)
  var parts = List<Text>()
  if not caps.is_empty() { parts.push("the cap on {caps.join(" and ")}") }
  if not limits.is_empty() { parts.push("the {pass} limit on {limits.join(" and ")}") }
  parts.join(" and ")
}
