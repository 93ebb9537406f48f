import ./advice { Advice, Crop }
import ./plan { Field, Season }
import ./samples { north, product, spring }
import ./soil { SoilTest }
import ./units { Figure, PositiveFigure, show }

// Each acre takes 100 lb of DAP and 309 lb of urea.
fn plan_for(acres: PositiveFigure) -> Plan { Plan(Field { ..north(), acres }, spring()) }

fn plan_needing(acres: PositiveFigure, nitrogen: Figure, season: Season) -> Plan {
  crop = Crop { name: "Corn", advice: [Advice { nutrient: "N", rule: :flat(nitrogen) }] }
  Plan(Field { ..north(), acres, crop }, season)
}

fn order_for(plans: [Plan]) -> Text {
  combine(plans, spring().products)
    .map(
      line => "{line.product.name} {line.pounds.show()} in {line.bags}, {show(line.left_over())} left"
    )
    .join("; ")
}

test "bags are rounded up once for the farm, and not for each field" {
  expect order_for([plan_for(0.1), plan_for(0.1), plan_for(0.1)])
    == "DAP 30 in 1, 20 left; Urea 92.7 in 2, 7.3 left"
}

test "an exact number of bags isn't rounded up" {
  expect order_for([plan_for(20), plan_for(30)])
    == "DAP 5,000 in 100, 0 left; Urea 15,450 in 309, 0 left"
}

test "a field that needs a soil test adds nothing" {
  untested = Plan(Field { ..north(), soil: SoilTest { sampled: none, readings: Map() } }, spring())
  expect order_for([untested]) == ""
  expect order_for([untested, plan_for(1)]) == order_for([plan_for(1)])
}

test "the smallest amounts add up exactly, and the least bit more takes another bag" {
  season = Season { ..spring(), products: [product("Pure", [("N", 100)])] }
  plans = [plan_needing(0.01, 0.01, season), plan_needing(5, 10, season)]
  line = combine(plans, season.products)[0]
  expect (line.pounds.show(), line.bags, line.left_over()) == ("50.0001", 2, 49.9999)
}

test "an order that's too large to add up fails" {
  season = Season { ..spring(), products: [product("Trace", [("N", 0.01)])] }
  largest = plan_needing(100_000, 100_000, season)
  expect combine(List.filled(922, largest), season.products)[0].bags == 1_844_000_000_000_000
  expect combine(List.filled(923, largest), season.products) fails TooLarge { .. }
}
