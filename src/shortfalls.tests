import ./plan { Field, Season }
import ./products { Products }
import ./samples { at_least, dap, north, pass, product, split, spring, tsp, urea }
import ./units { Figure }

// The field needs 160 lb of N and 46 lb of P.
fn described(products: Products, caps: [(Text, Figure)]) -> List<Text> {
  plan = Plan(Field { ..north(), caps: Map.of_pairs(caps) }, Season { ..spring(), products })
  of(plan).map(shortfall => shortfall.describe())
}

test "two caps that cause one shortfall are both named" {
  expect described([dap(), tsp()], [("N", 9), ("P", 32)]) == [
    "N is 151 lb/acre short, because no product is listed for it",
    "P is 14 lb/acre short, because of the cap on N and P",
  ]
}

test "a cap that cuts two products is named once" {
  expect described([dap(), tsp(), urea()], [("P", 23)])
    == ["P is 23 lb/acre short, because of the cap on P"]
}

test "a cut that the next product makes up for leaves no shortfall" {
  expect described([dap(), tsp(), urea()], [("N", 9)])
    == ["N is 151 lb/acre short, because of the cap on N"]
}

test "a shortfall of under a pound is shown" {
  expect described([dap(), urea()], [("N", 160)])
    == ["N is 0.32 lb/acre short, because of the cap on N"]
}

// Returns the field's shortfall of P.
fn phosphate(field: Field, products: Products = [dap(), tsp()]) -> Text {
  of(Plan(field, Season { ..spring(), products }))[1].describe()
}

test "only the last pass that tried a product is blamed" {
  passes = [
    pass("Fall", ["DAP"], [("N", 9)]),
    pass("Spring", ["TSP"], [("P", 9)]),
    pass("Late", ["Urea"], [("N", 0)]),
  ]
  expect phosphate(split(passes), [dap(), tsp(), urea()])
    == "P is 14 lb/acre short, because of the Spring limit on P"
}

test "caps are blamed ahead of limits, whichever cut first" {
  blends = ["N", "K", "S"].map(other => product("With {other}", [("P", 10), (other, 10)]))
  field = split([pass("Fall", [], [("N", 1), ("S", 1)])], [("K", 1), ("P", 5)])
  expect phosphate(field, blends + [tsp()])
    == "P is 41.02 lb/acre short, because of the cap on K and P and the Fall limit on N and S"
}

test "a schedule with no product for a nutrient is blamed, whether or not one is listed" {
  products: Products = if each(false, true) { [dap(), urea()] } else { [urea()] }
  expect phosphate(split([pass("Fall", ["Urea"], [("N", 9)])]), products)
    == "P is 46 lb/acre short, because its schedule has no product for it"
}

test "a pass that skips a crumb isn't blamed for it" {
  expect phosphate(split([pass("Fall", ["TSP"], [("P", 45.9)]), pass("Spring", [], [("P", 0)])]))
    == "P is 0.1 lb/acre short, because of the Fall limit on P"
}

test "what a left-out product leaves is shown" {
  expect described([dap(), at_least(619, urea())], [])
    == ["N is 142 lb/acre short, because that is too little to spread"]
}

test "a cap that has no room for a raise is blamed" {
  expect described([at_least(150, dap()), urea()], [("P", 50)])
    == ["P is 46 lb/acre short, because of the cap on P"]
}

test "a cut takes the blame from a product that's left out before or after it" {
  expect described([dap(), at_least(500, tsp())], [("N", 9)])[1]
    == "P is 23 lb/acre short, because of the cap on N"
  expect described([at_least(500, tsp()), dap()], [("N", 9)])[1]
    == "P is 23 lb/acre short, because of the cap on N"
}

test "a pass that leaves a product out has tried it" {
  products = [dap(), at_least(500, tsp())]
  (cut, left_out) = (pass("Cut", ["DAP"], [("N", 9)]), pass("Left out", ["TSP"]))
  expect phosphate(split([cut, left_out]), products)
    == "P is 23 lb/acre short, because that is too little to spread"
  expect phosphate(split([left_out, cut]), products)
    == "P is 23 lb/acre short, because of the Cut limit on N"
}

test "minimums are tried one at a time, and only those of the last pass" {
  products = [at_least(300, dap()), at_least(300, tsp())]
  (both, late) = (pass("Both", [], [("P", 138)]), pass("Late", ["TSP"], [("P", 134.99)]))
  too_little = "P is 46 lb/acre short, because that is too little to spread"
  expect phosphate(split([both], [("P", 138)]), products) == too_little
  expect phosphate(split([both, late], [("N", 0), ("P", 135)]), products)
    == "{too_little}, and the minimum would break the Late limit on P"
}
