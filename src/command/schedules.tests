// How a run splits a field's fertilizer into passes.
import server/scenarios { CommandResult, read_file, write_file }
import /src/main { run_on, text_of, with_example }
import /src/tables { no_history }

const five_products = """
  product,for,bag_lb,N,P2O5,K2O
  DAP,P2O5,50,18,46,
  Triple super,P2O5,50,,46,
  Potash,K2O,50,,,60
  Urea,N,50,46,,
  UAN,N,50,32,,
  """

const split_passes = """
  schedule,pass,products,limit_N
  Split,Planting,DAP;Potash;Urea,30
  Split,Sidedress,UAN,100
  """

const corn_needs = [160, 60, 75]

// Runs on Ash's fields of corn, which needs these pounds of N, P2O5 and K2O. Each of `fields` is a
// name, acres, a test date, caps on N and P2O5, and a schedule.
fn run_in_passes(
  passes: Str?,
  needs: [Int; 3],
  fields: [Text],
  history: Str = no_history,
) -> CommandResult {
  if passes is some(text) { write_file("in/passes.csv", text) }
  run_on(
    five_products,
    "Corn,N,,,{needs[0]}\nCorn,P2O5,,,{needs[1]}\nCorn,K2O,,,{needs[2]}",
    "farm,crop,field,acres,test_date,cap_N,cap_P2O5,schedule\n"
      + fields.map(field => "Ash,Corn,{field}").join("\n"),
    "source,unit,years_ago,N,P2O5,K2O\nBeans,crop,1,40,,",
    history,
  )
}

test "a field's schedule splits its fertilizer into passes" with scenarios {
  fields: List<Text> = [
    "North,40,2026-10-12,,,Split",
    "Beans last,20,2026-10-12,,,Split",
    "Plain,10,2026-10-12,,,",
    "Untested,10,,,,Split",
  ]
  history = "{no_history}\nAsh,Beans last,2026,Beans,1"
  with_example(() => {
    expect run_in_passes(split_passes, corn_needs, fields, history) == CommandResult {
      stdout: """
        Ash: 3 sheets, 1 soil test request
          North: N is 30.6 lb/acre short, because of the Sidedress limit on N.
          Untested: not in the order, because there is no soil test on file.

        """,
    }

    expect text_of("out/ash/order.txt")
      .contains("Sidedress\n  Product  lb needed\n  UAN         18,140\n")
  })
}

test "the cap is blamed when it allows the same steps as the limit" with scenarios {
  fields: List<Text> = [
    "Low,40,2026-10-12,120,,Split",
    "Tie,40,2026-10-12,129.56,,Split",
    "High,40,2026-10-12,130,,Split",
  ]
  with_example(() => {
    expect run_in_passes(split_passes, corn_needs, fields) == CommandResult {
      stdout: """
        Ash: 3 sheets
          Low: N is 40.2 lb/acre short, because of the cap on N.
          Tie: N is 30.6 lb/acre short, because of the cap on N.
          High: N is 30.6 lb/acre short, because of the Sidedress limit on N.

        """,
    }
  })
}

test "a limit on one nutrient can leave another short" with scenarios {
  passes = "schedule,pass,products,limit_N\nDAP only,Fall,DAP,9\nAny,Fall,,9"
  fields: List<Text> = [
    "One,40,2026-10-12,,,DAP only",
    "Two,40,2026-10-12,,,Any",
    "Three,40,2026-10-12,,60,Any",
  ]
  with_example(() => {
    expect run_in_passes(passes, [0, 90, 0], fields) == CommandResult {
      stdout: """
        Ash: 3 sheets
          One: P2O5 is 67 lb/acre short, because of the Fall limit on N.
          Three: P2O5 is 30.2 lb/acre short, because of the cap on P2O5 and the Fall limit on N.

        """,
    }
  })
}

test "a crumb is shown as a shortfall, and a little more gets its trip" with scenarios {
  passes =
    "schedule,pass,products,limit_N\nA,Early,UAN,99.2\nB,Early,UAN,99\nA,Late,Urea,\nB,Late,Urea,"
  fields: List<Text> = ["Crumb,40,2026-10-12,,,A", "Topped,40,2026-10-12,,,B"]
  with_example(() => {
    expect run_in_passes(passes, [100, 0, 0], fields) == CommandResult {
      stdout: "Ash: 2 sheets\n  Crumb: N is 0.8 lb/acre short, because of the Early limit on N.\n",
    }
  })
}

test "the sliver under a cap is left alone across passes, however they're typed" with scenarios {
  passes = "schedule,pass,products\nTwo trips,Early,urea\nTWO  TRIPS,Late, uan ; UREA"
  with_example(() => {
    expect run_in_passes(passes, [160, 0, 75], ["Sliver,40,2026-10-12,100.18,,two trips"])
      == CommandResult {
        stdout: """
          Ash: 1 sheet
            Sliver: N is 60.18 lb/acre short, because of the cap on N.
            Sliver: K2O is 75 lb/acre short, because its schedule has no product for it.

          """,
      }
  })
}

test "a mistake in a schedule writes nothing" with scenarios {
  cases: List<(Text?, Text, Text)> = [
    (
      none,
      "Split",
      `fields.csv, row 2: schedule is "Split", but should be a schedule in passes.csv`,
    ),
    (
      split_passes,
      "Spilt",
      `fields.csv, row 2: schedule is "Spilt", but should be a schedule in passes.csv`,
    ),
    (
      split_passes.replace("UAN", "Ammonia"),
      "",
      "passes.csv, row 3: products.csv has no product named Ammonia",
    ),
    (
      "{split_passes}\nSplit,planting,Urea,20",
      "Split",
      "passes.csv, row 4: Split has two passes named planting",
    ),
  ]
  (passes, schedule, mistake) = cases[each(0..cases.size)]
  with_example(() => {
    expect run_in_passes(passes, corn_needs, ["North,40,2026-10-12,,,{schedule}"])
      == CommandResult {
        exit_code: 1,
        stderr: "fertilizer-sheets: no sheets were written\n{mistake}\n",
      }

    expect read_file("out/ash/order.txt") is none
  })
}
