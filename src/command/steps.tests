// How a run rounds its rates.
import server/scenarios { run_command }
import /src/main { printed, run_on, text_of, this_spring, with_tables }
import /src/tables { AshField, Tables }

test "a small rate isn't rounded up to a whole pound" with scenarios {
  big = AshField { name: "Big", acres: 1000, advised: [("Zn", 0.75), ("S", 10)] }
  csv = Tables.for_ash("product,for,bag_lb,Zn,S\nZinc sulfate,Zn,50,35.5,17.5", [big])
  with_tables(csv, () => {
    expect run_command(this_spring) == printed(
      "Ash: 1 sheet\n  Big: S is 9.629 lb/acre short, because no product is listed for it."
    )

    expect text_of("out/ash/field-big.txt").contains("0.75 / 35.5% = 2.12 lb/acre, rounded up\n")
    expect text_of("out/ash/order.txt").contains("2,120 lb / 50 lb a bag = 43 bags, rounded up\n")
  })
}

test "a small rate isn't cut to a whole pound" with scenarios {
  csv = Tables.for_ash("product,for,bag_lb,B\nBorate,B,50,20", [
    AshField { name: "Even", acres: 40, advised: [("B", 0.5)], caps: [("B", 0.5)] },
    AshField { name: "Under", acres: 40, advised: [("B", 0.5)], caps: [("B", 0.45)] },
  ])
  with_tables(csv, () => {
    expect run_command(this_spring)
      == printed("Ash: 2 sheets\n  Under: B is 0.05 lb/acre short, because of the cap on B.")

    expect text_of("out/ash/field-even.txt").contains("Rate: 0.5 / 20% = 2.5 lb/acre\n")
    expect text_of("out/ash/field-under.txt").contains("Cut to: 0.45 / 20% = 2.25 lb/acre\n")
  })
}

test "a rate's step goes by the exact rate" with scenarios {
  csv = Tables.for_ash("product,for,bag_lb,N,S\nMix,N,50,40,10", [
    AshField { name: "A1", advised: [("N", 3.99), ("S", 20)] },
    AshField { name: "B1", advised: [("N", 4.01), ("S", 20)] },
    AshField { name: "C1", advised: [("N", 39.9), ("S", 20)] },
    AshField { name: "D1", advised: [("N", 39.99), ("S", 20)] },
    AshField { name: "E1", advised: [("N", 40.01), ("S", 20)] },
  ])
  expect run_on(csv) == printed("""
    Ash: 5 sheets
      A1: S is 19.002 lb/acre short, because no product is listed for it.
      B1: S is 18.99 lb/acre short, because no product is listed for it.
      C1: S is 10.02 lb/acre short, because no product is listed for it.
      D1: S is 10 lb/acre short, because no product is listed for it.
      E1: S is 9.9 lb/acre short, because no product is listed for it.
    """)
}

test "a rate that's cut keeps its step" with scenarios {
  csv = Tables.for_ash("product,for,bag_lb,N\nHalf,N,50,50", [
    AshField { name: "A1", advised: [("N", 50)], caps: [("N", 2.33)] },
    AshField { name: "B1", advised: [("N", 49.99)], caps: [("N", 2.33)] },
    AshField { name: "C1", advised: [("N", 5)], caps: [("N", 2.33)] },
    AshField { name: "D1", advised: [("N", 4.99)], caps: [("N", 2.33)] },
  ])
  expect run_on(csv) == printed("""
    Ash: 4 sheets
      A1: N is 48 lb/acre short, because of the cap on N.
      B1: N is 47.69 lb/acre short, because of the cap on N.
      C1: N is 2.7 lb/acre short, because of the cap on N.
      D1: N is 2.66 lb/acre short, because of the cap on N.
    """)
}

test "each product on a sheet has its own step" with scenarios {
  products = "product,for,bag_lb,N,P2O5,B\nDAP,P2O5,50,18,46,\nUrea,N,50,46,,\nBorate,B,50,,,14.3"
  creek = AshField {
    name: "Creek",
    acres: 22,
    advised: [("N", 158), ("P2O5", 90), ("B", 0.5)],
    caps: [("N", 20), ("B", 0.5)],
  }

  expect run_on(Tables.for_ash(products, [creek])) == printed("""
    Ash: 1 sheet
      Creek: N is 138.02 lb/acre short, because of the cap on N.
      Creek: P2O5 is 38.94 lb/acre short, because of the cap on N.
      Creek: B is 0.00093 lb/acre short, because of the cap on B.
    """)
}
