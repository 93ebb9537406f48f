// Combines a farm's field plans into one order of whole bags.
import ./plan { Plan, planned_rate }
import ./products { Product }
import ./units { TotalWeight, Weight }

// The most ten-thousandths of a pound whose bags can be counted, if each holds 0.01 lb.
const max_total: i128 = i128(Int.max_value()) * 100

pub type Line {
  pub readonly product: Product,
  pub readonly pounds: TotalWeight,
  pub readonly bags: Int,
}
  claim @pounds.units > 0
  claim 0 <= @bags * bag_units(@product) - @pounds.units < bag_units(@product)

pub data TooLarge { product: Text }

// The claims count in ten-thousandths of a pound.
spec fn bag_units(product: Product) -> Int { product.bag_pounds.units * 100 }

// What the farm's sheets call for.
spec fn called_for(plans: [Plan], product: Str) -> Int {
  plans.sum(plan => plan.field.acres.units * planned_rate(plan, product))
}

spec fn is_rounded_once(line: Line, plans: [Plan]) -> Bool {
  needed = called_for(plans, line.product.name)
  bag = bag_units(line.product)
  line.pounds.units == needed and needed > 0 and (line.bags - 1) * bag < needed <= line.bags * bag
}

// Each product that the field's sheet says to spread is in the order, in the same bags.
spec fn is_covered(plan: Plan, lines: [Line]) -> Bool {
  :rates(_, doses) = plan.outcome else return true
  every dose in doses {
    dose.rate == 0 or any line in lines { identical(line.product, dose.product) }
  }
}

// Returns a line for each product that some field takes, in the adviser's order.
pub fn combine(plans: [Plan], products: [Product]) -> List<Line> {
  proved require every plan in plans { identical(plan.season.products, products) }
  claim if succeeds {
    every plan in plans { is_covered(plan, result) }
  }

  claim if succeeds {
    every line in result { is_rounded_once(line, plans) }
  }

  claim if succeeds {
    result.map(line => line.product.name)
      == products
        .filter(product => called_for(plans, product.name) > 0)
        .map(product => product.name)
  }

  claim fails == any product in products { called_for(plans, product.name) > max_total }

  var lines = List<Line>()
  for product in products {
    pounds = total_pounds(plans, product.name)
    if pounds.units > 0 {
      bag = product.bag_pounds.units * 100
      lines.push(Line { product, pounds, bags: Int((pounds.units + bag - 1) / bag) })
    }
  }

  prove every at in 0..plans.size { is_covered(plans[at], lines) } by {
    covers(plans, at, products, lines)
  }

  lines
}

spec fn is_ordered_if_called_for(product: Product, plans: [Plan], lines: [Line]) -> Bool {
  called_for(plans, product.name) <= 0 or any line in lines { identical(line.product, product) }
}

proof fn covers(plans: [Plan], at: Int, products: [Product], lines: [Line]) {
  require 0 <= at < plans.size, identical(plans[at].season.products, products)
  require every product in products { is_ordered_if_called_for(product, plans, lines) }
  claim is_covered(plans[at], lines)

  if plans[at].outcome is :rates(_, doses) {
    // No field takes less than nothing, so one field's rate is enough to call for a product.
    prove every dose in doses {
      if dose.rate > 0 { called_for(plans, dose.product.name) > 0 }
    }
  }
}

fn total_pounds(plans: [Plan], product: Str) -> TotalWeight {
  claim if succeeds { result.units == called_for(plans, product) }
  claim fails == (called_for(plans, product) > max_total)

  units = plans.sum(plan => i128(plan.pounds_of(product).units))
  if units > max_total { fail TooLarge { product } }
  TotalWeight { units }
}

// Returns the pounds that will be left in the last bag.
pub fn Line.left_over(self) -> Weight {
  claim result.units == @bags * bag_units(@product) - @pounds.units

  Weight.units(Int(i128(@bags) * @product.bag_pounds.units * 100 - @pounds.units))
}
