import ./plan { Field }
import ./samples { north, spring }
import ./soil { SoilTest }

fn list_for(fields: [Field]) -> Text {
  write(fields.map(field => Plan(field, spring())), "Ash Farm", "Pine County", spring())
}

fn untested() -> Field {
  Field { ..north(), name: "New", soil: SoilTest { sampled: none, readings: Map() } }
}

test "an order shows how it adds up, and what it leaves out" {
  creek = Field { ..north(), name: "Creek", acres: 2.5, caps: Map.of_pairs([("N", 18)]) }
  expect list_for([north(), creek, untested()]) == """
    FERTILIZER ORDER: Ash Farm
    ============================================================================
    Fields    3
    Prepared  2027-03-15, from the tables of Pine County

    WHAT TO BUY
      Product  Bags  lb a bag  lb needed  lb left over
      DAP        25        50      1,250             0
      Urea       62        50      3,090            10
      Spread only the rates on each field's sheet, and keep what is left over.

    PLEASE NOTE
      Creek: N is 142 lb/acre short, because of the cap on N.
      New: not in the order, because there is no soil test on file.

    DAP, by field
      Field  Acres  x lb/acre   = lb
      North     10        100  1,000
      Creek    2.5        100    250
      Total                    1,250
      1,250 lb / 50 lb a bag = 25 bags

    Urea, by field
      Field  Acres  x lb/acre   = lb
      North     10        309  3,090
      Total                    3,090
      3,090 lb / 50 lb a bag = 62 bags, rounded up

    ----------------------------------------------------------------------------
    Written by fertilizer-sheets. The next run replaces this file.

    """
}

test "a farm with no usable tests has nothing to buy, and is told why" {
  expect list_for([untested()]).contains("WHAT TO BUY\n  Nothing.\n\nPLEASE NOTE\n  New: not in")
}

test "an order notes a shortfall of under a pound" {
  expect list_for([Field { ..north(), caps: Map.of_pairs([("N", 160)]) }])
    .contains("PLEASE NOTE\n  North: N is 0.32 lb/acre short, because of the cap on N.\n")
}
