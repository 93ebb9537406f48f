// Splits a farm's pounds of each product by the name of the pass that spreads them.
import ./names { name_key }
import ./plan { Plan }
import ./units { TotalWeight }

// `pounds` is by product, and has only those that are spread.
pub data Delivery { pass: Text, pounds: Map<Text, TotalWeight> }

// Returns one for each pass name on the farm's sheets, or nothing if no sheet has a schedule.
pub fn of(plans: [Plan]) -> List<Delivery> {
  if not plans.any(plan => plan.shows_schedule()) { return [] }

  var by_name = Map<Text, Delivery>()
  for plan in plans {
    :rates(_, doses) = plan.outcome else continue
    for at, pass in plan.field.passes() {
      edit delivery =
        by_name.get_or_insert(name_key(pass.name), Delivery { pass: pass.name, pounds: Map() })
      for dose in doses {
        if dose.pass != at or dose.rate == 0 { continue }
        edit total = delivery.pounds.get_or_insert(dose.product.name, TotalWeight { units: 0 })
        total = TotalWeight { units: total.units + plan.field.pounds_of(dose).units }
      }
    }
  }

  by_name.values()
}
