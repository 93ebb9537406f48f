// What a run does with rates that are under a product's minimum.
import server/scenarios { run_command }
import /src/main { printed, run_on, text_of, this_spring, with_tables }
import /src/tables { AshField, Tables, beans_and_manure, no_history }

const with_minimums = "product,for,bag_lb,N,P2O5,K2O,min_rate"

test "a small rate is raised or left out, and the order has the raised rates" with scenarios {
  csv = Tables.for_ash("{with_minimums}\nPotash,K2O,50,,,60,50", [
    AshField { name: "North", advised: [("K2O", 3)] },
    AshField { name: "Just under half", advised: [("K2O", 14.94)] },
    AshField { name: "Rounds to half", advised: [("K2O", 14.95)] },
    AshField { name: "Half", advised: [("K2O", 15)] },
    AshField { name: "Minimum", advised: [("K2O", 30)] },
    AshField { name: "Plenty", advised: [("K2O", 75)] },
  ])
  with_tables(csv, () => {
    expect run_command(this_spring) == printed("""
      Ash: 6 sheets
        North: K2O is 3 lb/acre short, because that is too little to spread.
        Just under half: K2O is 14.94 lb/acre short, because that is too little to spread.
      """)

    expect text_of("out/ash/order.txt").contains("2,750 lb / 50 lb a bag = 55 bags\n")
  })
}

test "a blend's other nutrient counts if it's raised, and not if it's left out" with scenarios {
  csv = Tables.for_ash("{with_minimums}\nDAP,P2O5,50,18,46,,100", [
    AshField { name: "Raised", advised: [("N", 50), ("P2O5", 30)] },
    AshField { name: "Above", advised: [("N", 50), ("P2O5", 60)] },
    AshField { name: "No need", advised: [("N", 50)] },
    AshField { name: "Left out", advised: [("N", 50), ("P2O5", 20)] },
  ])
  expect run_on(csv) == printed("""
    Ash: 4 sheets
      Raised: N is 32 lb/acre short, because no product is listed for it.
      Above: N is 26.42 lb/acre short, because no product is listed for it.
      No need: N is 50 lb/acre short, because no product is listed for it.
      Left out: N is 50 lb/acre short, because no product is listed for it.
      Left out: P2O5 is 20 lb/acre short, because that is too little to spread.
    """)
}

test "a product with no minimum covers for one that's left out" with scenarios {
  csv = Tables.for_ash("{with_minimums}\nPotash,K2O,50,,,60,50\nLiquid K,K2O,50,2,,10,", [
    AshField { name: "Small", advised: [("N", 10), ("K2O", 3)] },
    AshField { name: "Raised", advised: [("N", 10), ("K2O", 18)] },
  ])
  expect run_on(csv) == printed("""
    Ash: 2 sheets
      Small: N is 9.4 lb/acre short, because no product is listed for it.
      Raised: N is 10 lb/acre short, because no product is listed for it.
    """)
}

test "what a raised blend or a credit leaves can be too little to spread" with scenarios {
  products = "{with_minimums}\nDAP,P2O5,50,18,46,,120\nUrea,N,50,46,,,40"
  fields = [
    AshField { name: "Two left", advised: [("N", 23.6), ("P2O5", 30)] },
    AshField { name: "Covered", advised: [("N", 21.6), ("P2O5", 30)] },
    AshField { name: "Topped up", advised: [("N", 35), ("P2O5", 30)] },
    AshField { name: "Beans last", advised: [("N", 42)] },
    AshField { name: "Beans cover it", advised: [("N", 40)] },
  ]
  history = "{no_history}\nAsh,Beans last,2026,Beans,1\nAsh,Beans cover it,2026,Beans,1"
  csv = Tables.for_ash(products, fields, credits: beans_and_manure, history: history)
  expect run_on(csv) == printed("""
    Ash: 5 sheets
      Two left: N is 2 lb/acre short, because that is too little to spread.
      Beans last: N is 2 lb/acre short, because that is too little to spread.
    """)
}

test "a rate is raised to a minimum that isn't a whole step, and 0 is no minimum" with scenarios {
  products =
    "product,for,Min_Rate,bag_lb,N,P2O5,K2O\nDAP,P2O5,25.25,50,18,46,\nPotash,K2O,0,50,,,60"
  north = AshField { name: "North", advised: [("N", 10), ("P2O5", 9.2), ("K2O", 0.3)] }
  expect run_on(Tables.for_ash(products, [north])) == printed(
    "Ash: 1 sheet\n  North: N is 5.455 lb/acre short, because no product is listed for it."
  )
}

test "a cap or a limit cuts to a whole step, to the minimum or to nothing" with scenarios {
  products = "product,for,bag_lb,K2O,min_rate\nPotash,K2O,50,60,25.25"
  passes = "schedule,pass,products,limit_K2O\nTight,Planting,,15"
  fields = [
    AshField { name: "Whole step", advised: [("K2O", 90)], caps: [("K2O", 15.6)] },
    AshField { name: "Minimum", advised: [("K2O", 90)], caps: [("K2O", 15.59)] },
    AshField { name: "No room", advised: [("K2O", 90)], caps: [("K2O", 15.14)] },
    AshField { name: "No raise", advised: [("K2O", 9)], schedule: "Tight" },
  ]
  expect run_on(Tables.for_ash(products, fields, passes)) == printed("""
    Ash: 4 sheets
      Whole step: K2O is 74.4 lb/acre short, because of the cap on K2O.
      Minimum: K2O is 74.85 lb/acre short, because of the cap on K2O.
      No room: K2O is 90 lb/acre short, because of the cap on K2O.
      No raise: K2O is 9 lb/acre short, because of the Planting limit on K2O.
    """)
}

test "later passes try again for what's left out, and deliveries have the raised rates"
    with scenarios {
  products = "{with_minimums}\nDAP,P2O5,50,18,46,,100\nUAN,N,50,32,,,60\nFoliar,N,50,10,,,"
  passes = """
    schedule,pass,products
    Two,Planting,DAP
    Two,Sidedress,UAN
    Three,Planting,DAP
    Three,Sidedress,UAN
    Three,Late,Foliar
    """
  fields = [
    AshField { name: "North", advised: [("N", 30), ("P2O5", 60)], schedule: "Two" },
    AshField { name: "South", advised: [("N", 30), ("P2O5", 60)], schedule: "Three" },
    AshField { name: "Crumb", advised: [("N", 23.7), ("P2O5", 60)], schedule: "Three" },
    AshField { name: "Raised", advised: [("N", 30), ("P2O5", 30)], schedule: "Two" },
  ]
  csv = Tables.for_ash(products, fields, passes)
  with_tables(csv, () => {
    expect run_command(this_spring) == printed("""
      Ash: 4 sheets
        North: N is 6.42 lb/acre short, because that is too little to spread.
      """)

    order = text_of("out/ash/order.txt")
    expect order.contains("Sidedress\n  Product  lb needed\n  UAN            600\n")
    expect order.contains("Late\n  Product  lb needed\n  Foliar         654\n")
  })
}

test "too little to spread doesn't hide a cap that the minimum would break" with scenarios {
  products = "{with_minimums}\nPotash,K2O,50,,,60,50\nUrea,N,50,46,,,50"
  passes = "schedule,pass,products\nSplit,Planting,\nSplit,Sidedress,"
  fields = [
    AshField { name: "North", advised: [("N", 160)], caps: [("N", 150)], schedule: "Split" },
    AshField { name: "No cap", advised: [("K2O", 3)] },
    AshField { name: "Just fits", advised: [("K2O", 3)], caps: [("K2O", 30)] },
    AshField { name: "Just over", advised: [("K2O", 3)], caps: [("K2O", 29.99)] },
  ]
  expect run_on(Tables.for_ash(products, fields, passes)) == printed("""
    Ash: 4 sheets
      North: N is 10.04 lb/acre short, because that is too little to spread, and the minimum would break the cap on N.
      No cap: K2O is 3 lb/acre short, because that is too little to spread.
      Just fits: K2O is 3 lb/acre short, because that is too little to spread.
      Just over: K2O is 3 lb/acre short, because that is too little to spread, and the minimum would break the cap on K2O.
    """)
}

test "each left-out product's minimum is tried on the finished sheet, in its last pass"
    with scenarios {
  products =
    "{with_minimums}\nTriple super,P2O5,50,,46,,100\nDAP,P2O5,50,18,46,,100\nUrea,N,50,46,,,"
  passes = """
    schedule,pass,products,limit_P2O5
    Once,Planting,,40
    Split,Planting,,40
    Split,Sidedress,,
    """
  corn = AshField { name: "Corn", advised: [("N", 100), ("P2O5", 10)] }
  fields = [
    AshField { ..corn, name: "Later urea", caps: [("P2O5", 46), ("N", 110)] },
    AshField { ..corn, name: "Two caps", caps: [("P2O5", 40), ("N", 110)] },
    AshField { ..corn, name: "Cap and limit", caps: [("N", 110)], schedule: "Once" },
    AshField { ..corn, name: "Earlier limit", schedule: "Split" },
  ]
  expect run_on(Tables.for_ash(products, fields, passes)) == printed("""
    Ash: 4 sheets
      Later urea: P2O5 is 10 lb/acre short, because that is too little to spread, and the minimum would break the cap on N.
      Two caps: P2O5 is 10 lb/acre short, because that is too little to spread, and the minimum would break the cap on N and P2O5.
      Cap and limit: P2O5 is 10 lb/acre short, because that is too little to spread, and the minimum would break the cap on N and the Planting limit on P2O5.
      Earlier limit: P2O5 is 10 lb/acre short, because that is too little to spread.
    """)
}
