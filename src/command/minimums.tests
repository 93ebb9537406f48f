// What a run does with rates that are under a product's minimum.
import server/scenarios { CommandResult, write_file }
import /src/main { only_nitrogen, run_advised, run_on, text_of, with_example, with_minimums }
import /src/tables { no_history }

test "a small rate is raised or left out, and the order has the raised rates" with scenarios {
  fields: List<Text> = [
    "North,0,0,3,",
    "Just under half,0,0,14.94,",
    "Rounds to half,0,0,14.95,",
    "Half,0,0,15,",
    "Minimum,0,0,30,",
    "Plenty,0,0,75,",
  ]
  with_example(() => {
    expect run_advised("{with_minimums}\nPotash,K2O,50,,,60,50", fields) == CommandResult {
      stdout: """
        Ash: 6 sheets
          North: K2O is 3 lb/acre short, because that is too little to spread.
          Just under half: K2O is 14.94 lb/acre short, because that is too little to spread.

        """,
    }

    expect text_of("out/ash/order.txt").contains("2,750 lb / 50 lb a bag = 55 bags\n")
  })
}

test "a blend's other nutrient counts if it's raised, and not if it's left out" with scenarios {
  fields: List<Text> = ["Raised,50,30,0,", "Above,50,60,0,", "No need,50,0,0,", "Left out,50,20,0,"]
  with_example(() => {
    expect run_advised("{with_minimums}\nDAP,P2O5,50,18,46,,100", fields) == CommandResult {
      stdout: """
        Ash: 4 sheets
          Raised: N is 32 lb/acre short, because no product is listed for it.
          Above: N is 26.42 lb/acre short, because no product is listed for it.
          No need: N is 50 lb/acre short, because no product is listed for it.
          Left out: N is 50 lb/acre short, because no product is listed for it.
          Left out: P2O5 is 20 lb/acre short, because that is too little to spread.

        """,
    }
  })
}

test "a product with no minimum covers for one that's left out" with scenarios {
  products = "{with_minimums}\nPotash,K2O,50,,,60,50\nLiquid K,K2O,50,2,,10,"
  with_example(() => {
    expect run_advised(products, ["Small,10,0,3,", "Raised,10,0,18,"]) == CommandResult {
      stdout: """
        Ash: 2 sheets
          Small: N is 9.4 lb/acre short, because no product is listed for it.
          Raised: N is 10 lb/acre short, because no product is listed for it.

        """,
    }
  })
}

test "what a raised blend or a credit leaves can be too little to spread" with scenarios {
  products = "{with_minimums}\nDAP,P2O5,50,18,46,,120\nUrea,N,50,46,,,40"
  fields: List<Text> = [
    "Two left,23.6,30,0,",
    "Covered,21.6,30,0,",
    "Topped up,35,30,0,",
    "Beans last,42,0,0,",
    "Beans cover it,40,0,0,",
  ]
  history = "{no_history}\nAsh,Beans last,2026,Beans,1\nAsh,Beans cover it,2026,Beans,1"
  with_example(() => {
    expect run_advised(products, fields, history) == CommandResult {
      stdout: """
        Ash: 5 sheets
          Two left: N is 2 lb/acre short, because that is too little to spread.
          Beans last: N is 2 lb/acre short, because that is too little to spread.

        """,
    }
  })
}

test "a rate is raised to a minimum that isn't a whole step, and 0 is no minimum" with scenarios {
  products =
    "product,for,Min_Rate,bag_lb,N,P2O5,K2O\nDAP,P2O5,25.25,50,18,46,\nPotash,K2O,0,50,,,60"
  with_example(() => {
    expect run_advised(products, ["North,10,9.2,0.3,"]) == CommandResult {
      stdout: "Ash: 1 sheet\n  North: N is 5.455 lb/acre short, because no product is listed for it.\n",
    }
  })
}

test "later passes try again for what's left out, and deliveries have the raised rates"
    with scenarios {
  products = "{with_minimums}\nDAP,P2O5,50,18,46,,100\nUAN,N,50,32,,,60\nFoliar,N,50,10,,,"
  passes = """
    schedule,pass,products
    Two,Planting,DAP
    Two,Sidedress,UAN
    Three,Planting,DAP
    Three,Sidedress,UAN
    Three,Late,Foliar
    """
  fields: List<Text> = [
    "North,30,60,0,Two", "South,30,60,0,Three", "Crumb,23.7,60,0,Three", "Raised,30,30,0,Two",
  ]
  with_example(() => {
    write_file("in/passes.csv", passes)
    expect run_advised(products, fields) == CommandResult {
      stdout: """
        Ash: 4 sheets
          North: N is 6.42 lb/acre short, because that is too little to spread.

        """,
    }

    order = text_of("out/ash/order.txt")
    expect order.contains("Sidedress\n  Product  lb needed\n  UAN            600\n")
    expect order.contains("Late\n  Product  lb needed\n  Foliar         654\n")
  })
}

test "too little to spread doesn't hide a cap that the minimum would break" with scenarios {
  products = "{with_minimums}\nPotash,K2O,50,,,60,50\nUrea,N,50,46,,,50"
  advice = "{only_nitrogen}\nOats,N,,,0\nOats,P2O5,,,0\nOats,K2O,,,3"
  fields = """
    farm,field,acres,crop,test_date,schedule,cap_N,cap_K2O
    Ash,North,10,Corn,2026-10-12,Split,150,
    Ash,No cap,10,Oats,2026-10-12,,,
    Ash,Just fits,10,Oats,2026-10-12,,,30
    Ash,Just over,10,Oats,2026-10-12,,,29.99
    """
  with_example(() => {
    write_file("in/passes.csv", "schedule,pass,products\nSplit,Planting,\nSplit,Sidedress,")
    expect run_on(products, advice, fields) == CommandResult {
      stdout: """
        Ash: 4 sheets
          North: N is 10.04 lb/acre short, because that is too little to spread, and the minimum would break the cap on N.
          No cap: K2O is 3 lb/acre short, because that is too little to spread.
          Just fits: K2O is 3 lb/acre short, because that is too little to spread.
          Just over: K2O is 3 lb/acre short, because that is too little to spread, and the minimum would break the cap on K2O.

        """,
    }
  })
}

test "each left-out product's minimum is tried on the finished sheet, in its last pass"
    with scenarios {
  products =
    "{with_minimums}\nTriple super,P2O5,50,,46,,100\nDAP,P2O5,50,18,46,,100\nUrea,N,50,46,,,"
  passes = """
    schedule,pass,products,limit_P2O5
    Once,Planting,,40
    Split,Planting,,40
    Split,Sidedress,,
    """
  fields = """
    farm,field,acres,crop,test_date,schedule,cap_P2O5,cap_N
    Ash,Later urea,10,Corn,2026-10-12,,46,110
    Ash,Two caps,10,Corn,2026-10-12,,40,110
    Ash,Cap and limit,10,Corn,2026-10-12,Once,,110
    Ash,Earlier limit,10,Corn,2026-10-12,Split,,
    """
  with_example(() => {
    write_file("in/passes.csv", passes)
    expect run_on(products, "Corn,N,,,100\nCorn,P2O5,,,10\nCorn,K2O,,,0", fields) == CommandResult {
      stdout: """
        Ash: 4 sheets
          Later urea: P2O5 is 10 lb/acre short, because that is too little to spread, and the minimum would break the cap on N.
          Two caps: P2O5 is 10 lb/acre short, because that is too little to spread, and the minimum would break the cap on N and P2O5.
          Cap and limit: P2O5 is 10 lb/acre short, because that is too little to spread, and the minimum would break the cap on N and the Planting limit on P2O5.
          Earlier limit: P2O5 is 10 lb/acre short, because that is too little to spread.

        """,
    }
  })
}
