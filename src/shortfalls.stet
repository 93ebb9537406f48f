// Finds what a field's plan leaves its crop short of, and why.
import ./mix { Dose }
import ./plan { Balance, Plan }
import ./units { Pounds, show }

pub type Cause = no_product | caps(nutrients: List<Text>)
pub data Shortfall { nutrient: Text, amount: Pounds, cause: Cause }

spec fn was_cut_by(cap: Str, nutrient: Str, doses: [Dose]) -> Bool {
  any dose in doses {
    dose.product.target == nutrient and dose.cut_by is some(name) and name == cap
  }
}

// The caps are just those that cut a product for the nutrient.
spec fn are_to_blame(caps: [Text], nutrient: Str, doses: [Dose]) -> Bool {
  (every cap in caps { was_cut_by(cap, nutrient, doses) }) and every dose in doses {
    if dose.product.target == nutrient and dose.cut_by is some(cap) { caps.has(cap) }
  }
}

spec fn is_true_cause(cause: Cause, nutrient: Str, plan: Plan) -> Bool {
  :rates(_, doses) = plan.outcome else return false
  match cause {
    :no_product => every product in plan.season.products { product.target != nutrient }
    :caps(caps) => caps.size > 0 and are_to_blame(caps, nutrient, doses)
  }
}

// Returns every shortfall, however small.
pub fn of(plan: Plan) -> List<Shortfall> {
  claim match plan.outcome {
    :needs_test(_) => result.size == 0
    :rates(balances, _) => result.map(short => (short.nutrient, short.amount))
      == balances
        .filter(balance => balance.shortfall > 0)
        .map(balance => (balance.nutrient, balance.shortfall))
  }

  claim every short in result { is_true_cause(short.cause, short.nutrient, plan) }

  :rates(balances, doses) = plan.outcome else return []
  balances.filter(balance => balance.shortfall > 0).map(balance => {
    Shortfall {
      nutrient: balance.nutrient,
      amount: balance.shortfall,
      cause: cause_for(balance.nutrient, doses),
    }
  })
}

fn cause_for(nutrient: Str, doses: [Dose]) -> Cause {
  claim match result {
    :no_product => every dose in doses { dose.product.target != nutrient or dose.cut_by is none }
    :caps(caps) => caps.size > 0 and are_to_blame(caps, nutrient, doses)
  }

  var caps = List<Text>()
  for at, dose in doses {
    invariant are_to_blame(caps, nutrient, doses[..at])

    if dose.product.target == nutrient and dose.cut_by is some(cap) { _ = caps.push_unique(cap) }
  }

  if caps.is_empty() { :no_product } else { :caps(caps) }
}

pub fn Shortfall.describe(self) -> Text {
  cause = match @cause {
    :no_product => "no product is listed for it"
    :caps(nutrients) => "of the cap on {nutrients.join(" and ")}"
  }

  "{@nutrient} is {show(@amount)} lb/acre short, because {cause}"
}
