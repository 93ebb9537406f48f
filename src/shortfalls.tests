import ./mix { Products }
import ./plan { Field, Season }
import ./samples { dap, north, spring, tsp, urea }
import ./units { Figure }

// The field needs 160 lb of N and 46 lb of P.
fn described(products: Products, caps: [(Text, Figure)]) -> List<Text> {
  plan = Plan(Field { ..north(), caps: Map.of_pairs(caps) }, Season { ..spring(), products })
  of(plan).map(shortfall => shortfall.describe())
}

test "two caps that cause one shortfall are both named" {
  expect described([dap(), tsp()], [("N", 9), ("P", 32)]) == [
    "N is 151 lb/acre short, because no product is listed for it",
    "P is 14 lb/acre short, because of the cap on N and P",
  ]
}

test "a cap that cuts two products is named once" {
  expect described([dap(), tsp(), urea()], [("P", 23)])
    == ["P is 23 lb/acre short, because of the cap on P"]
}

test "a cut that the next product makes up for leaves no shortfall" {
  expect described([dap(), tsp(), urea()], [("N", 9)])
    == ["N is 151 lb/acre short, because of the cap on N"]
}

test "a shortfall of under a pound is shown" {
  expect described([dap(), urea()], [("N", 160)])
    == ["N is 0.32 lb/acre short, because of the cap on N"]
}
