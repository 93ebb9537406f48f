// Combines a farm's field plans into one order of whole bags.
import ./mix { Product }
import ./plan { Plan, planned_rate }
import ./units { Hundredths }

pub data Line { product: Product, pounds: Hundredths, bags: Int }

pub data TooLarge { product: Text }

// What the farm's sheets call for, in hundredths of a pound.
spec fn called_for(plans: [Plan], product: Str) -> Int {
  plans.sum(plan => plan.field.acres.units * planned_rate(plan, product))
}

spec fn is_rounded_once(line: Line, plans: [Plan]) -> Bool {
  needed = called_for(plans, line.product.name)
  bag = line.product.bag_pounds.units
  line.pounds.units == needed and needed > 0 and (line.bags - 1) * bag < needed <= line.bags * bag
}

// Returns a line for each product that some field takes, in the adviser's order.
pub fn combine(plans: [Plan], products: [Product]) -> List<Line> {
  claim if succeeds {
    every line in result { is_rounded_once(line, plans) }
  }

  claim if succeeds {
    result.map(line => line.product.name)
      == products
        .filter(product => called_for(plans, product.name) > 0)
        .map(product => product.name)
  }

  claim fails == any product in products { called_for(plans, product.name) > Int.max_value() }

  var lines = List<Line>()
  for product in products {
    pounds = total_pounds(plans, product.name)
    if pounds > 0 {
      lines.push(Line { product, pounds, bags: pounds.units.ceil_div(product.bag_pounds.units) })
    }
  }

  lines
}

fn total_pounds(plans: [Plan], product: Str) -> Hundredths {
  claim if succeeds { result.units == called_for(plans, product) }
  claim fails == (called_for(plans, product) > Int.max_value())

  var total = Hundredths(0)
  for plan in plans {
    total = total.checked_add(plan.pounds_of(product)) else fail TooLarge { product }
  }

  total
}

// Returns the pounds that will be left in the last bag.
pub fn Line.left_over(self) -> Hundredths {
  bag = @product.bag_pounds
  (bag - @pounds % bag) % bag
}
