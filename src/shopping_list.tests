import ./plan { Field }
import ./samples { north, pass, split, spring }
import ./soil { SoilTest }

fn list_for(fields: [Field]) -> Text {
  write(fields.map(field => Plan(field, spring())), "Ash Farm", "Pine County", spring())
}

fn untested() -> Field {
  Field { ..north(), name: "New", soil: SoilTest { sampled: none, readings: Map() } }
}

test "an order shows how it adds up, and warns of shortfalls and fields that need a test" {
  creek = Field { ..north(), name: "Creek", acres: 2.5, caps: Map.of_pairs([("N", 18)]) }
  expect list_for([north(), creek, untested()]) == """
    FERTILIZER ORDER: Ash Farm
    ============================================================================
    Fields    3
    Prepared  2027-03-15, from the tables of Pine County

    WHAT TO BUY
      Product  Bags  lb a bag  lb needed  lb left over
      DAP        25        50      1,250             0
      Urea       62        50      3,090            10
      Spread only the rates on each field's sheet, and keep what is left over.

    PLEASE NOTE
      Creek: N is 142 lb/acre short, because of the cap on N.
      New: not in the order, because there is no soil test on file.

    DAP, by field
      Field  Acres  x lb/acre   = lb
      North     10        100  1,000
      Creek    2.5        100    250
      Total                    1,250
      1,250 lb / 50 lb a bag = 25 bags

    Urea, by field
      Field  Acres  x lb/acre   = lb
      North     10        309  3,090
      Total                    3,090
      3,090 lb / 50 lb a bag = 62 bags, rounded up

    ----------------------------------------------------------------------------
    Written by fertilizer-sheets. The next run replaces this file.

    """
}

test "a farm with no usable tests has nothing to buy, and is told why" {
  expect list_for([untested()]).contains("WHAT TO BUY\n  Nothing.\n\nPLEASE NOTE\n  New: not in")
}

test "an order notes a shortfall of under a pound" {
  expect list_for([Field { ..north(), caps: Map.of_pairs([("N", 160)]) }])
    .contains("PLEASE NOTE\n  North: N is 0.32 lb/acre short, because of the cap on N.\n")
}

test "an order rounds once over all passes, and shows the pounds for each pass name" {
  twice = split([pass("Planting", [], [("N", 30)]), pass("Sidedress"), pass("Late")])
  once = Field { ..split([pass("SIDEDRESS")]), name: "Creek", acres: 2.55 }
  plain = Field { ..north(), name: "Plain", acres: 1 }
  expect list_for([twice, once, plain]) == """
    FERTILIZER ORDER: Ash Farm
    ============================================================================
    Fields    3
    Prepared  2027-03-15, from the tables of Pine County

    WHAT TO BUY
      Product  Bags  lb a bag  lb needed  lb left over
      DAP        28        50      1,355            45
      Urea       84        50   4,186.95         13.05
      Spread only the rates on each field's sheet, and keep what is left over.

    TO DELIVER: Planting
      Product  lb needed
      DAP          1,000
      Urea           260

    TO DELIVER: Sidedress
      Product  lb needed
      DAP            255
      Urea      3,617.95

    TO DELIVER: Late
      Nothing.

    TO DELIVER: Any time
      Product  lb needed
      DAP            100
      Urea           309

    DAP, by field
      Field  Acres  x lb/acre   = lb
      North     10        100  1,000
      Creek   2.55        100    255
      Plain      1        100    100
      Total                    1,355
      1,355 lb / 50 lb a bag = 28 bags, rounded up

    Urea, by field
      Field  Acres  x lb/acre      = lb
      North     10        309     3,090
      Creek   2.55        309    787.95
      Plain      1        309       309
      Total                    4,186.95
      4,186.95 lb / 50 lb a bag = 84 bags, rounded up

    ----------------------------------------------------------------------------
    Written by fertilizer-sheets. The next run replaces this file.

    """
}

test "a pass that's named Any time shares a delivery with the fields that have no schedule" {
  expect list_for([north(), split([pass("any time")])])
    .contains("TO DELIVER: Any time\n  Product  lb needed\n  DAP          2,000\n")
}

test "the schedule of a field that needs a soil test doesn't change the order" {
  waiting = Field { ..untested(), schedule: split([pass("Planting")]).schedule }
  expect list_for([north(), waiting]) == list_for([north(), untested()])
}
