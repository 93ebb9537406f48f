// How a run splits a field's fertilizer into passes.
import server/scenarios { read_file, run_command }
import /src/main { printed, refused, run_on, text_of, this_spring, with_tables }
import /src/tables { AshField, Tables, beans_and_manure, no_history }

const five_products = """
  product,for,bag_lb,N,P2O5,K2O
  DAP,P2O5,50,18,46,
  Triple super,P2O5,50,,46,
  Potash,K2O,50,,,60
  Urea,N,50,46,,
  UAN,N,50,32,,
  """

const split_passes = """
  schedule,pass,products,limit_N
  Split,Planting,DAP;Potash;Urea,30
  Split,Sidedress,UAN,100
  """

const north = AshField {
  name: "North",
  acres: 40,
  advised: [("N", 160), ("P2O5", 60), ("K2O", 75)],
  schedule: "Split",
}

test "a field's schedule splits its fertilizer into passes" with scenarios {
  fields = [
    north,
    AshField { ..north, name: "Beans last", acres: 20 },
    AshField { ..north, name: "Plain", acres: 10, schedule: "" },
    AshField { ..north, name: "Untested", acres: 10, test_date: "" },
  ]
  history = "{no_history}\nAsh,Beans last,2026,Beans,1"
  csv = Tables.for_ash(five_products, fields, split_passes, beans_and_manure, history)
  with_tables(csv, () => {
    expect run_command(this_spring) == printed("""
      Ash: 3 sheets, 1 soil test request
        North: N is 30.6 lb/acre short, because of the Sidedress limit on N.
        Untested: not in the order, because there is no soil test on file.
      """)

    expect text_of("out/ash/order.txt")
      .contains("Sidedress\n  Product  lb needed\n  UAN         18,140\n")
  })
}

test "the cap is blamed when it allows the same steps as the limit" with scenarios {
  fields = [
    AshField { ..north, name: "Low", caps: [("N", 120)] },
    AshField { ..north, name: "Tie", caps: [("N", 129.56)] },
    AshField { ..north, name: "High", caps: [("N", 130)] },
  ]
  expect run_on(Tables.for_ash(five_products, fields, split_passes)) == printed("""
    Ash: 3 sheets
      Low: N is 40.2 lb/acre short, because of the cap on N.
      Tie: N is 30.6 lb/acre short, because of the cap on N.
      High: N is 30.6 lb/acre short, because of the Sidedress limit on N.
    """)
}

test "a limit on one nutrient can leave another short" with scenarios {
  passes = "schedule,pass,products,limit_N\nDAP only,Fall,DAP,9\nAny,Fall,,9"
  fields = [
    AshField { name: "One", advised: [("P2O5", 90)], schedule: "DAP only" },
    AshField { name: "Two", advised: [("P2O5", 90)], schedule: "Any" },
    AshField { name: "Three", advised: [("P2O5", 90)], caps: [("P2O5", 60)], schedule: "Any" },
  ]
  expect run_on(Tables.for_ash(five_products, fields, passes)) == printed("""
    Ash: 3 sheets
      One: P2O5 is 67 lb/acre short, because of the Fall limit on N.
      Three: P2O5 is 30.2 lb/acre short, because of the cap on P2O5 and the Fall limit on N.
    """)
}

test "early urea can fill the cap on N, and keep out a later DAP" with scenarios {
  products = "product,for,bag_lb,N,P2O5\nUrea,N,50,46,\nDAP,P2O5,50,18,46"
  passes = "schedule,pass,products\nUrea first,Early,Urea\nUrea first,Late,DAP"
  at_once = AshField { name: "At once", advised: [("N", 160), ("P2O5", 60)], caps: [("N", 150)] }
  in_passes = AshField { ..at_once, name: "In passes", schedule: "Urea first" }
  expect run_on(Tables.for_ash(products, [in_passes, at_once], passes)) == printed("""
    Ash: 2 sheets
      In passes: N is 10.04 lb/acre short, because of the cap on N.
      In passes: P2O5 is 60 lb/acre short, because of the cap on N.
      At once: N is 10.38 lb/acre short, because of the cap on N.
    """)
}

test "a crumb is shown as a shortfall, and a little more gets its trip" with scenarios {
  passes =
    "schedule,pass,products,limit_N\nA,Early,UAN,99.2\nB,Early,UAN,99\nA,Late,Urea,\nB,Late,Urea,"
  fields = [
    AshField { name: "Crumb", advised: [("N", 100)], schedule: "A" },
    AshField { name: "Topped", advised: [("N", 100)], schedule: "B" },
  ]
  expect run_on(Tables.for_ash(five_products, fields, passes))
    == printed("Ash: 2 sheets\n  Crumb: N is 0.8 lb/acre short, because of the Early limit on N.")
}

test "the sliver under a cap is left alone across passes, however they're typed" with scenarios {
  passes = "schedule,pass,products\nTwo trips,Early,urea\nTWO  TRIPS,Late, uan ; UREA"
  field = AshField {
    name: "Sliver",
    advised: [("N", 160), ("K2O", 75)],
    caps: [("N", 100.18)],
    schedule: "two trips",
  }

  expect run_on(Tables.for_ash(five_products, [field], passes)) == printed("""
    Ash: 1 sheet
      Sliver: N is 60.18 lb/acre short, because of the cap on N.
      Sliver: K2O is 75 lb/acre short, because its schedule has no product for it.
    """)
}

test "a mistake in a schedule writes nothing" with scenarios {
  cases: List<(Text?, Text, Text)> = [
    (
      none,
      "Split",
      `fields.csv, row 2: schedule is "Split", but should be a schedule in passes.csv`,
    ),
    (
      split_passes,
      "Spilt",
      `fields.csv, row 2: schedule is "Spilt", but should be a schedule in passes.csv`,
    ),
    (
      split_passes.replace("UAN", "Ammonia"),
      "",
      "passes.csv, row 3: products.csv has no product named Ammonia",
    ),
    (
      "{split_passes}\nSplit,planting,Urea,20",
      "Split",
      "passes.csv, row 4: Split has two passes named planting",
    ),
  ]
  (passes, schedule, mistake) = cases[each(0..cases.size)]
  with_tables(Tables.for_ash(five_products, [AshField { ..north, schedule }], passes), () => {
    expect run_command(this_spring) == refused(mistake)
    expect read_file("out/ash/order.txt") is none
  })
}
