// How a run rounds its rates.
import server/scenarios { CommandResult }
import /src/main { run_on, text_of, with_example }

test "a small rate isn't rounded up to a whole pound" with scenarios {
  products = "product,for,bag_lb,Zn,S\nZinc sulfate,Zn,50,35.5,17.5"
  fields = "farm,field,acres,crop,test_date\nAsh,Big,1000,Corn,2026-10-12"
  with_example(() => {
    expect run_on(products, "Corn,Zn,,,0.75\nCorn,S,,,10", fields) == CommandResult {
      stdout: "Ash: 1 sheet\n  Big: S is 9.629 lb/acre short, because no product is listed for it.\n",
    }

    expect text_of("out/ash/field-big.txt").contains("0.75 / 35.5% = 2.12 lb/acre, rounded up\n")
    expect text_of("out/ash/order.txt").contains("2,120 lb / 50 lb a bag = 43 bags, rounded up\n")
  })
}

test "a small rate isn't cut to a whole pound" with scenarios {
  fields = """
    farm,field,acres,crop,test_date,cap_B
    Ash,Even,40,Alfalfa,2026-10-12,0.5
    Ash,Under,40,Alfalfa,2026-10-12,0.45
    """
  with_example(() => {
    expect run_on("product,for,bag_lb,B\nBorate,B,50,20", "Alfalfa,B,,,0.5", fields)
      == CommandResult {
        stdout: "Ash: 2 sheets\n  Under: B is 0.05 lb/acre short, because of the cap on B.\n",
      }

    expect text_of("out/ash/field-even.txt").contains("Rate: 0.5 / 20% = 2.5 lb/acre\n")
    expect text_of("out/ash/field-under.txt").contains("Cut to: 0.45 / 20% = 2.25 lb/acre\n")
  })
}

test "a rate's step goes by the exact rate" with scenarios {
  needs: List<(Text, Text)> = [
    ("A", "3.99"),
    ("B", "4.01"),
    ("C", "39.9"),
    ("D", "39.99"),
    ("E", "40.01"),
  ]
  advice = needs.map(((crop, need)) => "{crop},N,,,{need}\n{crop},S,,,20").join("\n")
  fields = needs.map(((crop, _)) => "\nAsh,{crop}1,10,{crop},2026-10-12").join("")
  with_example(() => {
    products = "product,for,bag_lb,N,S\nMix,N,50,40,10"
    expect run_on(products, advice, "farm,field,acres,crop,test_date{fields}") == CommandResult {
      stdout: """
        Ash: 5 sheets
          A1: S is 19.002 lb/acre short, because no product is listed for it.
          B1: S is 18.99 lb/acre short, because no product is listed for it.
          C1: S is 10.02 lb/acre short, because no product is listed for it.
          D1: S is 10 lb/acre short, because no product is listed for it.
          E1: S is 9.9 lb/acre short, because no product is listed for it.

        """,
    }
  })
}

test "a rate that's cut keeps its step" with scenarios {
  advice = "A,N,,,50\nB,N,,,49.99\nC,N,,,5\nD,N,,,4.99"
  fields = """
    farm,field,acres,crop,test_date,cap_N
    Ash,A1,10,A,2026-10-12,2.33
    Ash,B1,10,B,2026-10-12,2.33
    Ash,C1,10,C,2026-10-12,2.33
    Ash,D1,10,D,2026-10-12,2.33
    """
  with_example(() => {
    expect run_on("product,for,bag_lb,N\nHalf,N,50,50", advice, fields) == CommandResult {
      stdout: """
        Ash: 4 sheets
          A1: N is 48 lb/acre short, because of the cap on N.
          B1: N is 47.69 lb/acre short, because of the cap on N.
          C1: N is 2.7 lb/acre short, because of the cap on N.
          D1: N is 2.66 lb/acre short, because of the cap on N.

        """,
    }
  })
}

test "each product on a sheet has its own step" with scenarios {
  products = "product,for,bag_lb,N,P2O5,B\nDAP,P2O5,50,18,46,\nUrea,N,50,46,,\nBorate,B,50,,,14.3"
  fields = "farm,field,acres,crop,test_date,cap_N,cap_B\nAsh,Creek,22,Corn,2026-10-12,20,0.5"
  with_example(() => {
    expect run_on(products, "Corn,N,,,158\nCorn,P2O5,,,90\nCorn,B,,,0.5", fields) == CommandResult {
      stdout: """
        Ash: 1 sheet
          Creek: N is 138.02 lb/acre short, because of the cap on N.
          Creek: P2O5 is 38.94 lb/acre short, because of the cap on N.
          Creek: B is 0.00093 lb/acre short, because of the cap on B.

        """,
    }
  })
}
