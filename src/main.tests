// These tests run the real main on a simulated machine, with the example's tables in the folder in.
import server/scenarios {
  CommandResult, check_all_or_nothing, check_concurrent, count_files_containing, move_clock,
  read_file, remove_file, run_command, write_file,
}
import sim
import ./model { World }

const example = embed "../example/"
const example_passes = embed "../example-passes/"

const this_spring = "in out --date 2027-03-15"
const much_later = "in out --date 2031-03-15"

fn with_example(scene: fn()) {
  scenarios.run(main, autostart: false, () => {
    for (name, bytes) in example { write_file("in/{name}", bytes) }
    scene()
  })
}

fn text_of(path: Str) -> Text { read_file(path) else panic("the file should be there") }

fn edit_table(name: Str, from: Str, to: Str) {
  write_file("in/{name}", text_of("in/{name}").replace(from, to))
}

test "the example gives a sheet for each field and an order for each farm" with scenarios {
  with_example(() => {
    expect run_command(this_spring) == CommandResult {
      stdout: """
        Alder Creek: 2 sheets, 1 soil test request
          Creek Bottom: N is 40.28 lb/acre short, because of the cap on N.
          Back Hill: not in the order, because the soil test of 2021-04-02 is over 36 months old.
        Novak Brothers: 1 sheet, 1 soil test request
          Rented East: not in the order, because there is no soil test on file.

        """,
    }

    expect text_of("out/alder-creek/field-north-40.txt")
      .contains("Less credits (2)   83.5     36    72")
    expect text_of("out/alder-creek/field-back-hill.txt").starts_with("SOIL TEST REQUEST")
    expect text_of("out/alder-creek/order.txt").contains("9,256.5 lb / 50 lb a bag = 186 bags")
    expect text_of("out/novak-brothers/order.txt").contains("7,686 lb / 50 lb a bag = 154 bags")
  })
}

test "the example of passes prints what README.md says" with scenarios {
  scenarios.run(main, autostart: false, () => {
    for (name, bytes) in example_passes { write_file("in/{name}", bytes) }
    expect run_command(this_spring) == CommandResult {
      stdout: "Ash: 3 sheets\n  North: N is 30.6 lb/acre short, because of the Sidedress limit on N.\n",
    }
  })
}

test "the files that a run saves match the model" (world: World) with scenarios {
  scenarios.run(main, autostart: false, () => {
    for name, text in world.tables().files() { write_file("in/{name}", text) }
    run = run_command("in out --date {world.date()}")
    expect (run.exit_code, run.stderr) == (0, "")
    world.check(run.stdout, path => text_of("out/{path}"))
  })
}

test "the county decides how long a soil test lasts" with scenarios {
  (months, field, title) = each(
    (5, "north-40", "SOIL TEST REQUEST"),
    (6, "north-40", "FERTILIZER SHEET"),
    (71, "back-hill", "SOIL TEST REQUEST"),
    (72, "back-hill", "FERTILIZER SHEET"),
  )
  with_example(() => {
    edit_table("county.csv", ",36,", ",{months},")
    expect run_command(this_spring).exit_code == 0
    expect text_of("out/alder-creek/field-{field}.txt").starts_with(title)
  })
}

// Returns the pounds of nitrogen that North 40 is credited with.
fn nitrogen_credit() -> Text {
  sheet = text_of("out/alder-creek/field-north-40.txt")
  sheet.cut_text("Less credits (2)").1?.words().first() else panic("the sheet has rates")
}

test "credits fade as the years pass" with scenarios {
  (date, credit) =
    each(("2027-12-31", "83.5"), ("2028-01-01", "22"), ("2029-03-15", "6"), ("2030-03-15", "0"))
  with_example(() => {
    edit_table("county.csv", ",36,", ",48,")
    expect run_command("in out --date {date}").exit_code == 0
    expect nitrogen_credit() == credit
  })
}

test "without a date, the sheets are for today" with scenarios {
  with_example(() => {
    move_clock(366 * 24h)  // From 2027-03-01.
    expect run_command("in out").exit_code == 0
    expect text_of("out/alder-creek/order.txt").contains("Prepared  2028-03-01,")
    expect nitrogen_credit() == "22"
  })
}

test "a date that doesn't exist is refused" with scenarios {
  with_example(() => {
    expect run_command("in out --date 2027-02-29").exit_code == 2
    expect read_file("out/alder-creek/order.txt") is none
  })
}

test "a second run leaves no sheet of the first" with scenarios {
  with_example(() => {
    expect run_command(this_spring).exit_code == 0
    write_file("out/alder-creek/.DS_Store", "")
    edit_table("fields.csv", "Creek Bottom", "Meadow")
    expect run_command(this_spring).exit_code == 0
    expect read_file("out/alder-creek/field-creek-bottom.txt") is none
    expect read_file("out/alder-creek/field-meadow.txt") is not none
  })
}

test "someone else's file is never replaced" with scenarios {
  name = each("letter.txt", "alder-creek/order.txt", "alder-creek/maps/soil.png")
  with_example(() => {
    expect run_command(this_spring).exit_code == 0
    write_file("out/{name}", "mine")
    expect run_command(much_later) == CommandResult {
      exit_code: 3,
      stderr: "fertilizer-sheets: the output folder holds {name}, which this program didn't write, or which has been edited. Move it, or name another folder.\n",
    }

    expect text_of("out/{name}") == "mine"
  })
}

test "a sheet that someone has copied or written on is kept" with scenarios {
  (name, note) = each(
    ("alder-creek/order for 2027.txt", ""),
    ("2027/alder-creek/order.txt", ""),
    ("alder-creek/order.txt", "Paid on April 2.\n"),
  )
  with_example(() => {
    expect run_command(this_spring).exit_code == 0
    kept = note + text_of("out/alder-creek/order.txt")
    write_file("out/{name}", kept)
    run = run_command(much_later)
    expect read_file("out/{name}") == kept and run.exit_code == 3
  })
}

test "a file that's saved while the new pages are being written is kept" with scenarios {
  name = each("alder-creek/letter.txt", "alder-creek/order.txt")
  is_same_size = each(false, true)
  operation = each(1..=80)
  with_example(() => {
    expect run_command(this_spring).exit_code == 0
    corrected = text_of("out/alder-creek/order.txt").replace("186 bags", "190 bags")
    mine = if is_same_size { corrected } else { Text("mine") }
    (run, was_writing) = sim.pause_at_file_operation(
      operation,
      1m,
      () => run_command(much_later),
      _ => {
        is_writing = count_files_containing("2031-03-15, from") < 7
        if is_writing { write_file("out/{name}", mine) }
        is_writing
      },
    )

    if operation == 80 { expect was_writing == false }  // So no operation was left out.
    if was_writing == true {
      expect run.exit_code == 3 and text_of("out/{name}") == mine
      expect count_files_containing("2031-03-15, from") == 0
    }
  })
}

test "the tables can't be the output" with scenarios {
  with_example(() => {
    expect run_command("in in --date 2027-03-15").exit_code == 3
    expect read_file("in/fields.csv") is not none
  })
}

test "a mistake in the tables writes nothing" with scenarios {
  with_example(() => {
    edit_table("fields.csv", "Soybeans", "Soy")
    expect run_command(this_spring) == CommandResult {
      exit_code: 1,
      stderr: """
        fertilizer-sheets: no sheets were written
        fields.csv, row 4: crop is "Soy", but should be a crop in advice.csv
        fields.csv, row 5: crop is "Soy", but should be a crop in advice.csv

        """,
    }

    expect read_file("out/alder-creek/order.txt") is none
  })
}

test "a missing history isn't taken for an empty one" with scenarios {
  with_example(() => {
    remove_file("in/history.csv")
    expect run_command(this_spring) == CommandResult {
      exit_code: 2,
      stderr: "fertilizer-sheets: in/history.csv: no such file or folder\n",
    }
  })
}

test "a passes.csv that can't be read isn't taken for a missing one" with scenarios {
  with_example(() => {
    write_file("in/passes.csv/inside", "")
    run = run_command(this_spring)
    expect run.exit_code == 2 and run.stderr.contains("in/passes.csv")
  })
}

test "whatever fails, the sheets are all old or all new" with scenarios {
  set_time_limit(120s)
  with_example(() => {
    expect run_command(this_spring).exit_code == 0
    check_all_or_nothing(much_later)
  })
}

test "two runs at once don't mix their sheets" with scenarios {
  with_example(() => {
    expect run_command("in out --date 2028-03-15").exit_code == 0

    // A run refuses to replace the folder while another is replacing it.
    check_concurrent(this_spring, much_later, busy: ["it's busy"])
  })
}

test "a stray space doesn't split a farm's order or lose a credit" with scenarios {
  (table, from, to) = each(
    ("fields.csv", "Alder Creek,Creek Bottom", "Alder  Creek,Creek Bottom"),
    ("fields.csv", "Alder Creek,Creek Bottom", "Alder\u{a0}Creek,Creek Bottom"),
    ("fields.csv", "Alder Creek,Creek Bottom", "Alder Creek\u{200b},Creek Bottom"),
    ("credits.csv", "Dairy manure,ton,2", "Dairy  manure,ton,2"),
  )
  with_example(() => {
    edit_table(table, from, to)
    expect run_command(this_spring).exit_code == 0
    expect text_of("out/alder-creek/order.txt").contains("Fields    3")
    expect nitrogen_credit() == "83.5"
  })
}

const no_credits = "source,unit,years_ago"
const no_history = "farm,field,year,source,amount"

// Runs this spring's command on these tables, in place of the example's.
fn run_on(
  products: Str,
  advice: Str,
  fields: Str,
  credits: Str = no_credits,
  history: Str = no_history,
) -> CommandResult {
  write_file("in/products.csv", products)
  write_file("in/advice.csv", "crop,nutrient,soil,from,rate\n{advice}")
  write_file("in/credits.csv", credits)
  write_file("in/fields.csv", fields)
  write_file("in/history.csv", history)
  run_command(this_spring)
}

const only_urea = "product,for,bag_lb,N\nUrea,N,50,46"

test "a curly apostrophe doesn't split a farm's order, but a missing one does" with scenarios {
  fields = """
    farm,field,acres,crop,test_date
    O'Brien,Home,10.1,Corn,2026-10-12
    O’Brien,East,10.1,Corn,2026-10-12
    O‘BRIEN,West,5,Corn,
    OBrien,Home,5,Corn,2026-10-12
    """
  with_example(() => {
    expect run_on(only_urea, "Corn,N,,,92", fields) == CommandResult {
      stdout: """
        O'Brien: 2 sheets, 1 soil test request
          West: not in the order, because there is no soil test on file.
        OBrien: 1 sheet

        """,
    }

    expect text_of("out/o-brien/order.txt").contains("4,040 lb / 50 lb a bag = 81 bags")
  })
}

test "a curly apostrophe or a long dash doesn't lose a credit" with scenarios {
  fields = "farm,field,acres,crop,test_date,cap_N\nAsh,North - low,10,Corn,2026-10-12,0"
  credits = "source,unit,years_ago,N\nAnn's manure,ton,0,3\nAnn’s manure,ton,1,1"
  history = """
    farm,field,year,source,amount
    Ash,North – low,2027,Ann's manure,10
    Ash,North — low,2026,Ann's manure,10
    """
  with_example(() => {
    expect run_on(only_urea, "Corn,N,,,160", fields, credits, history) == CommandResult {
      stdout: "Ash: 1 sheet\n  North - low: N is 120 lb/acre short, because of the cap on N.\n",
    }
  })
}

test "a field that's listed again with curly quotes is refused" with scenarios {
  fields = """
    farm,field,acres,crop,test_date
    Ash,"The ""Flat""\",10,Corn,2026-10-12
    Ash,The “Flat”,10,Corn,2026-10-12
    """
  with_example(() => {
    expect run_on(only_urea, "Corn,N,,,92", fields) == CommandResult {
      exit_code: 1,
      stderr: """
        fertilizer-sheets: no sheets were written
        fields.csv, row 3: Ash has two fields named The “Flat”

        """,
    }
  })
}

test "a small rate isn't rounded up to a whole pound" with scenarios {
  products = "product,for,bag_lb,Zn,S\nZinc sulfate,Zn,50,35.5,17.5"
  fields = "farm,field,acres,crop,test_date\nAsh,Big,1000,Corn,2026-10-12"
  with_example(() => {
    expect run_on(products, "Corn,Zn,,,0.75\nCorn,S,,,10", fields) == CommandResult {
      stdout: "Ash: 1 sheet\n  Big: S is 9.629 lb/acre short, because no product is listed for it.\n",
    }

    expect text_of("out/ash/field-big.txt").contains("0.75 / 35.5% = 2.12 lb/acre, rounded up\n")
    expect text_of("out/ash/order.txt").contains("2,120 lb / 50 lb a bag = 43 bags, rounded up\n")
  })
}

test "a small rate isn't cut to a whole pound" with scenarios {
  fields = """
    farm,field,acres,crop,test_date,cap_B
    Ash,Even,40,Alfalfa,2026-10-12,0.5
    Ash,Under,40,Alfalfa,2026-10-12,0.45
    """
  with_example(() => {
    expect run_on("product,for,bag_lb,B\nBorate,B,50,20", "Alfalfa,B,,,0.5", fields)
      == CommandResult {
        stdout: "Ash: 2 sheets\n  Under: B is 0.05 lb/acre short, because of the cap on B.\n",
      }

    expect text_of("out/ash/field-even.txt").contains("Rate: 0.5 / 20% = 2.5 lb/acre\n")
    expect text_of("out/ash/field-under.txt").contains("Cut to: 0.45 / 20% = 2.25 lb/acre\n")
  })
}

test "a rate's step goes by the exact rate" with scenarios {
  needs: List<(Text, Text)> = [
    ("A", "3.99"),
    ("B", "4.01"),
    ("C", "39.9"),
    ("D", "39.99"),
    ("E", "40.01"),
  ]
  advice = needs.map(((crop, need)) => "{crop},N,,,{need}\n{crop},S,,,20").join("\n")
  fields = needs.map(((crop, _)) => "\nAsh,{crop}1,10,{crop},2026-10-12").join("")
  with_example(() => {
    products = "product,for,bag_lb,N,S\nMix,N,50,40,10"
    expect run_on(products, advice, "farm,field,acres,crop,test_date{fields}") == CommandResult {
      stdout: """
        Ash: 5 sheets
          A1: S is 19.002 lb/acre short, because no product is listed for it.
          B1: S is 18.99 lb/acre short, because no product is listed for it.
          C1: S is 10.02 lb/acre short, because no product is listed for it.
          D1: S is 10 lb/acre short, because no product is listed for it.
          E1: S is 9.9 lb/acre short, because no product is listed for it.

        """,
    }
  })
}

test "a rate that's cut keeps its step" with scenarios {
  advice = "A,N,,,50\nB,N,,,49.99\nC,N,,,5\nD,N,,,4.99"
  fields = """
    farm,field,acres,crop,test_date,cap_N
    Ash,A1,10,A,2026-10-12,2.33
    Ash,B1,10,B,2026-10-12,2.33
    Ash,C1,10,C,2026-10-12,2.33
    Ash,D1,10,D,2026-10-12,2.33
    """
  with_example(() => {
    expect run_on("product,for,bag_lb,N\nHalf,N,50,50", advice, fields) == CommandResult {
      stdout: """
        Ash: 4 sheets
          A1: N is 48 lb/acre short, because of the cap on N.
          B1: N is 47.69 lb/acre short, because of the cap on N.
          C1: N is 2.7 lb/acre short, because of the cap on N.
          D1: N is 2.66 lb/acre short, because of the cap on N.

        """,
    }
  })
}

test "each product on a sheet has its own step" with scenarios {
  products = "product,for,bag_lb,N,P2O5,B\nDAP,P2O5,50,18,46,\nUrea,N,50,46,,\nBorate,B,50,,,14.3"
  fields = "farm,field,acres,crop,test_date,cap_N,cap_B\nAsh,Creek,22,Corn,2026-10-12,20,0.5"
  with_example(() => {
    expect run_on(products, "Corn,N,,,158\nCorn,P2O5,,,90\nCorn,B,,,0.5", fields) == CommandResult {
      stdout: """
        Ash: 1 sheet
          Creek: N is 138.02 lb/acre short, because of the cap on N.
          Creek: P2O5 is 38.94 lb/acre short, because of the cap on N.
          Creek: B is 0.00093 lb/acre short, because of the cap on B.

        """,
    }
  })
}

const five_products = """
  product,for,bag_lb,N,P2O5,K2O
  DAP,P2O5,50,18,46,
  Triple super,P2O5,50,,46,
  Potash,K2O,50,,,60
  Urea,N,50,46,,
  UAN,N,50,32,,
  """

const split_passes = """
  schedule,pass,products,limit_N
  Split,Planting,DAP;Potash;Urea,30
  Split,Sidedress,UAN,100
  """

const corn_needs = [160, 60, 75]

// Runs on Ash's fields of corn, which needs these pounds of N, P2O5 and K2O. Each of `fields` is a
// name, acres, a test date, caps on N and P2O5, and a schedule.
fn run_in_passes(
  passes: Str?,
  needs: [Int; 3],
  fields: [Text],
  history: Str = no_history,
) -> CommandResult {
  if passes is some(text) { write_file("in/passes.csv", text) }
  run_on(
    five_products,
    "Corn,N,,,{needs[0]}\nCorn,P2O5,,,{needs[1]}\nCorn,K2O,,,{needs[2]}",
    "farm,crop,field,acres,test_date,cap_N,cap_P2O5,schedule\n"
      + fields.map(field => "Ash,Corn,{field}").join("\n"),
    "source,unit,years_ago,N,P2O5,K2O\nBeans,crop,1,40,,",
    history,
  )
}

test "a field's schedule splits its fertilizer into passes" with scenarios {
  fields: List<Text> = [
    "North,40,2026-10-12,,,Split",
    "Beans last,20,2026-10-12,,,Split",
    "Plain,10,2026-10-12,,,",
    "Untested,10,,,,Split",
  ]
  history = "{no_history}\nAsh,Beans last,2026,Beans,1"
  with_example(() => {
    expect run_in_passes(split_passes, corn_needs, fields, history) == CommandResult {
      stdout: """
        Ash: 3 sheets, 1 soil test request
          North: N is 30.6 lb/acre short, because of the Sidedress limit on N.
          Untested: not in the order, because there is no soil test on file.

        """,
    }

    expect text_of("out/ash/order.txt")
      .contains("Sidedress\n  Product  lb needed\n  UAN         18,140\n")
  })
}

test "the cap is blamed when it allows the same steps as the limit" with scenarios {
  fields: List<Text> = [
    "Low,40,2026-10-12,120,,Split",
    "Tie,40,2026-10-12,129.56,,Split",
    "High,40,2026-10-12,130,,Split",
  ]
  with_example(() => {
    expect run_in_passes(split_passes, corn_needs, fields) == CommandResult {
      stdout: """
        Ash: 3 sheets
          Low: N is 40.2 lb/acre short, because of the cap on N.
          Tie: N is 30.6 lb/acre short, because of the cap on N.
          High: N is 30.6 lb/acre short, because of the Sidedress limit on N.

        """,
    }
  })
}

test "a limit on one nutrient can leave another short" with scenarios {
  passes = "schedule,pass,products,limit_N\nDAP only,Fall,DAP,9\nAny,Fall,,9"
  fields: List<Text> = [
    "One,40,2026-10-12,,,DAP only",
    "Two,40,2026-10-12,,,Any",
    "Three,40,2026-10-12,,60,Any",
  ]
  with_example(() => {
    expect run_in_passes(passes, [0, 90, 0], fields) == CommandResult {
      stdout: """
        Ash: 3 sheets
          One: P2O5 is 67 lb/acre short, because of the Fall limit on N.
          Three: P2O5 is 30.2 lb/acre short, because of the cap on P2O5 and the Fall limit on N.

        """,
    }
  })
}

test "a crumb is shown as a shortfall, and a little more gets its trip" with scenarios {
  passes =
    "schedule,pass,products,limit_N\nA,Early,UAN,99.2\nB,Early,UAN,99\nA,Late,Urea,\nB,Late,Urea,"
  fields: List<Text> = ["Crumb,40,2026-10-12,,,A", "Topped,40,2026-10-12,,,B"]
  with_example(() => {
    expect run_in_passes(passes, [100, 0, 0], fields) == CommandResult {
      stdout: "Ash: 2 sheets\n  Crumb: N is 0.8 lb/acre short, because of the Early limit on N.\n",
    }
  })
}

test "the sliver under a cap is left alone across passes, however they're typed" with scenarios {
  passes = "schedule,pass,products\nTwo trips,Early,urea\nTWO  TRIPS,Late, uan ; UREA"
  with_example(() => {
    expect run_in_passes(passes, [160, 0, 75], ["Sliver,40,2026-10-12,100.18,,two trips"])
      == CommandResult {
        stdout: """
          Ash: 1 sheet
            Sliver: N is 60.18 lb/acre short, because of the cap on N.
            Sliver: K2O is 75 lb/acre short, because its schedule has no product for it.

          """,
      }
  })
}

test "a mistake in a schedule writes nothing" with scenarios {
  cases: List<(Text?, Text, Text)> = [
    (
      none,
      "Split",
      `fields.csv, row 2: schedule is "Split", but should be a schedule in passes.csv`,
    ),
    (
      split_passes,
      "Spilt",
      `fields.csv, row 2: schedule is "Spilt", but should be a schedule in passes.csv`,
    ),
    (
      split_passes.replace("UAN", "Ammonia"),
      "",
      "passes.csv, row 3: products.csv has no product named Ammonia",
    ),
    (
      "{split_passes}\nSplit,planting,Urea,20",
      "Split",
      "passes.csv, row 4: Split has two passes named planting",
    ),
  ]
  (passes, schedule, mistake) = cases[each(0..cases.size)]
  with_example(() => {
    expect run_in_passes(passes, corn_needs, ["North,40,2026-10-12,,,{schedule}"])
      == CommandResult {
        exit_code: 1,
        stderr: "fertilizer-sheets: no sheets were written\n{mistake}\n",
      }

    expect read_file("out/ash/order.txt") is none
  })
}

const with_minimums = "product,for,bag_lb,N,P2O5,K2O,min_rate"

// Runs on Ash's fields of 10 acres. Each of `fields` is a name, the pounds of N, P2O5 and K2O that
// it's advised, and a schedule.
fn run_advised(products: Str, fields: [Text], history: Str = no_history) -> CommandResult {
  var advice = "", rows = "farm,field,acres,crop,test_date,schedule"
  for field in fields {
    [name, n, p, k, schedule] = field.split(',').list() else panic("a field has five cells")
    advice.add("{name},N,,,{n}\n{name},P2O5,,,{p}\n{name},K2O,,,{k}\n")
    rows.add("\nAsh,{name},10,{name},2026-10-12,{schedule}")
  }

  run_on(products, advice, rows, "source,unit,years_ago,N,P2O5,K2O\nBeans,crop,1,40,,", history)
}

test "a small rate is raised or left out, and the order has the raised rates" with scenarios {
  fields: List<Text> = [
    "North,0,0,3,",
    "Just under half,0,0,14.94,",
    "Rounds to half,0,0,14.95,",
    "Half,0,0,15,",
    "Minimum,0,0,30,",
    "Plenty,0,0,75,",
  ]
  with_example(() => {
    expect run_advised("{with_minimums}\nPotash,K2O,50,,,60,50", fields) == CommandResult {
      stdout: """
        Ash: 6 sheets
          North: K2O is 3 lb/acre short, because that is too little to spread.
          Just under half: K2O is 14.94 lb/acre short, because that is too little to spread.

        """,
    }

    expect text_of("out/ash/order.txt").contains("2,750 lb / 50 lb a bag = 55 bags\n")
  })
}

test "a blend's other nutrient counts if it's raised, and not if it's left out" with scenarios {
  fields: List<Text> = ["Raised,50,30,0,", "Above,50,60,0,", "No need,50,0,0,", "Left out,50,20,0,"]
  with_example(() => {
    expect run_advised("{with_minimums}\nDAP,P2O5,50,18,46,,100", fields) == CommandResult {
      stdout: """
        Ash: 4 sheets
          Raised: N is 32 lb/acre short, because no product is listed for it.
          Above: N is 26.42 lb/acre short, because no product is listed for it.
          No need: N is 50 lb/acre short, because no product is listed for it.
          Left out: N is 50 lb/acre short, because no product is listed for it.
          Left out: P2O5 is 20 lb/acre short, because that is too little to spread.

        """,
    }
  })
}

test "a product with no minimum covers for one that's left out" with scenarios {
  products = "{with_minimums}\nPotash,K2O,50,,,60,50\nLiquid K,K2O,50,2,,10,"
  with_example(() => {
    expect run_advised(products, ["Small,10,0,3,", "Raised,10,0,18,"]) == CommandResult {
      stdout: """
        Ash: 2 sheets
          Small: N is 9.4 lb/acre short, because no product is listed for it.
          Raised: N is 10 lb/acre short, because no product is listed for it.

        """,
    }
  })
}

test "what a raised blend or a credit leaves can be too little to spread" with scenarios {
  products = "{with_minimums}\nDAP,P2O5,50,18,46,,120\nUrea,N,50,46,,,40"
  fields: List<Text> = [
    "Two left,23.6,30,0,",
    "Covered,21.6,30,0,",
    "Topped up,35,30,0,",
    "Beans last,42,0,0,",
    "Beans cover it,40,0,0,",
  ]
  history = "{no_history}\nAsh,Beans last,2026,Beans,1\nAsh,Beans cover it,2026,Beans,1"
  with_example(() => {
    expect run_advised(products, fields, history) == CommandResult {
      stdout: """
        Ash: 5 sheets
          Two left: N is 2 lb/acre short, because that is too little to spread.
          Beans last: N is 2 lb/acre short, because that is too little to spread.

        """,
    }
  })
}

test "later passes try again for what's left out, and deliveries have the raised rates"
    with scenarios {
  products = "{with_minimums}\nDAP,P2O5,50,18,46,,100\nUAN,N,50,32,,,60\nFoliar,N,50,10,,,"
  passes = """
    schedule,pass,products
    Two,Planting,DAP
    Two,Sidedress,UAN
    Three,Planting,DAP
    Three,Sidedress,UAN
    Three,Late,Foliar
    """
  fields: List<Text> = [
    "North,30,60,0,Two", "South,30,60,0,Three", "Crumb,23.7,60,0,Three", "Raised,30,30,0,Two",
  ]
  with_example(() => {
    write_file("in/passes.csv", passes)
    expect run_advised(products, fields) == CommandResult {
      stdout: """
        Ash: 4 sheets
          North: N is 6.42 lb/acre short, because that is too little to spread.

        """,
    }

    order = text_of("out/ash/order.txt")
    expect order.contains("Sidedress\n  Product  lb needed\n  UAN            600\n")
    expect order.contains("Late\n  Product  lb needed\n  Foliar         654\n")
  })
}

test "a rate is raised to a minimum that isn't a whole step, and 0 is no minimum" with scenarios {
  products =
    "product,for,Min_Rate,bag_lb,N,P2O5,K2O\nDAP,P2O5,25.25,50,18,46,\nPotash,K2O,0,50,,,60"
  with_example(() => {
    expect run_advised(products, ["North,10,9.2,0.3,"]) == CommandResult {
      stdout: "Ash: 1 sheet\n  North: N is 5.455 lb/acre short, because no product is listed for it.\n",
    }
  })
}

test "a minimum has to be a number like the others" with scenarios {
  cell = each("-5", "50 lb", "0.001", "100000.01")
  with_example(() => {
    expect run_advised("{with_minimums}\nPotash,K2O,50,,,60,{cell}", ["North,0,0,75,"])
      == CommandResult {
        exit_code: 1,
        stderr: """
          fertilizer-sheets: no sheets were written
          products.csv, row 2: min_rate is "{cell}", but should be a number from 0 to 100000, with up to 2 decimals

          """,
      }
  })
}

const three_products = """
  product,for,bag_lb,N,P2O5,K2O
  DAP,P2O5,50,18,46,
  Potash,K2O,50,,,60
  Urea,N,50,46,,
  """

const only_nitrogen = "Corn,N,,,160\nCorn,P2O5,,,0\nCorn,K2O,,,0"
const only_north = "farm,field,acres,crop,test_date\nAsh,North,10,Corn,2026-10-12"

fn refused(mistake: Str) -> CommandResult {
  CommandResult { exit_code: 1, stderr: "fertilizer-sheets: no sheets were written\n{mistake}\n" }
}

test "a percent that's typed as a fraction is refused" with scenarios {
  products = three_products.replace("Urea,N,50,46", "Urea,N,50,0.46")
  with_example(() => {
    expect run_on(products, only_nitrogen, only_north) == refused(
      "products.csv, row 4: Urea is for N, but has only 0.46% in it. It needs at least 1%, and 46% is typed as 46"
    )
  })
}

const swallowed = "has a line break and a comma, so a stray quote may have swallowed a row"
const beans = "source,unit,years_ago,N,P2O5,K2O\nBeans,crop,1,40,,\nManure,ton,0,3,3,6"

test "ditto marks in the notes don't lose a field" with scenarios {
  fields = """
    farm,field,acres,crop,test_date,notes
    Ash,A,10,Corn,2026-10-12,wet
    Ash,B,10,Corn,2026-10-12,"
    Ash,C,10,Corn,2026-10-12,"
    """
  with_example(() => {
    expect run_on(three_products, only_nitrogen, fields)
      == refused("fields.csv, row 3: notes {swallowed}")
  })
}

test "ditto marks don't lose a credit, even from a row that holds nothing else" with scenarios {
  history = "{no_history},notes\n,,,,,\"\nAsh,North,2026,Beans,1,\"\n"
  with_example(() => {
    expect run_on(three_products, only_nitrogen, only_north, beans, history)
      == refused("history.csv, row 2: notes {swallowed}")
  })
}

test "ditto marks for the farm don't lose a field" with scenarios {
  fields = "{only_north}\n\",B,10,Corn,2026-10-12\n\",C,10,Corn,2026-10-12"
  with_example(() => {
    expect run_on(three_products, only_nitrogen, fields)
      == refused("fields.csv, row 3: farm {swallowed}")
  })
}

test "too little to spread doesn't hide a cap that the minimum would break" with scenarios {
  products = "{with_minimums}\nPotash,K2O,50,,,60,50\nUrea,N,50,46,,,50"
  advice = "{only_nitrogen}\nOats,N,,,0\nOats,P2O5,,,0\nOats,K2O,,,3"
  fields = """
    farm,field,acres,crop,test_date,schedule,cap_N,cap_K2O
    Ash,North,10,Corn,2026-10-12,Split,150,
    Ash,No cap,10,Oats,2026-10-12,,,
    Ash,Just fits,10,Oats,2026-10-12,,,30
    Ash,Just over,10,Oats,2026-10-12,,,29.99
    """
  with_example(() => {
    write_file("in/passes.csv", "schedule,pass,products\nSplit,Planting,\nSplit,Sidedress,")
    expect run_on(products, advice, fields) == CommandResult {
      stdout: """
        Ash: 4 sheets
          North: N is 10.04 lb/acre short, because that is too little to spread, and the minimum would break the cap on N.
          No cap: K2O is 3 lb/acre short, because that is too little to spread.
          Just fits: K2O is 3 lb/acre short, because that is too little to spread.
          Just over: K2O is 3 lb/acre short, because that is too little to spread, and the minimum would break the cap on K2O.

        """,
    }
  })
}

test "each left-out product's minimum is tried on the finished sheet, in its last pass"
    with scenarios {
  products =
    "{with_minimums}\nTriple super,P2O5,50,,46,,100\nDAP,P2O5,50,18,46,,100\nUrea,N,50,46,,,"
  passes = """
    schedule,pass,products,limit_P2O5
    Once,Planting,,40
    Split,Planting,,40
    Split,Sidedress,,
    """
  fields = """
    farm,field,acres,crop,test_date,schedule,cap_P2O5,cap_N
    Ash,Later urea,10,Corn,2026-10-12,,46,110
    Ash,Two caps,10,Corn,2026-10-12,,40,110
    Ash,Cap and limit,10,Corn,2026-10-12,Once,,110
    Ash,Earlier limit,10,Corn,2026-10-12,Split,,
    """
  with_example(() => {
    write_file("in/passes.csv", passes)
    expect run_on(products, "Corn,N,,,100\nCorn,P2O5,,,10\nCorn,K2O,,,0", fields) == CommandResult {
      stdout: """
        Ash: 4 sheets
          Later urea: P2O5 is 10 lb/acre short, because that is too little to spread, and the minimum would break the cap on N.
          Two caps: P2O5 is 10 lb/acre short, because that is too little to spread, and the minimum would break the cap on N and P2O5.
          Cap and limit: P2O5 is 10 lb/acre short, because that is too little to spread, and the minimum would break the cap on N and the Planting limit on P2O5.
          Earlier limit: P2O5 is 10 lb/acre short, because that is too little to spread.

        """,
    }
  })
}

test "a nutrient with no column in the credits is refused" with scenarios {
  advice = "Corn,N,,,160\nCorn,P2O5,,,0\nCorn,K2O,,,75"
  credits = "source,unit,years_ago,N,P2O5\nManure,ton,0,3,3"
  history = "{no_history}\nAsh,North,2027,Manure,12"
  with_example(() => {
    expect run_on(three_products, advice, only_north, credits, history)
      == refused(`credits.csv: there is no "K2O" column. It may be left blank, for no credit`)
  })
}

test "a history row that's pasted twice is refused" with scenarios {
  history = """
    farm,field,year,source,amount,notes
    Ash,North,2026,Beans,1,
    Ash,North,2027,Manure,12,
    ash,NORTH,2026,beans,1.00,pasted
    """
  with_example(() => {
    expect run_on(three_products, only_nitrogen, only_north, beans, history) == refused(
      "history.csv, row 4: this repeats row 2. Two equal spreadings go in one row, added up"
    )
  })
}

test "tables that only come near those mistakes are accepted" with scenarios {
  products = "product,for,bag_lb,N,P2O5,K2O,Cl\nCompost,N,50,1,0.46,,\nPotash,K2O,50,,,60,45"
  advice = "Corn,N,,,160\nCorn,P2O5,,,0\nCorn,K2O,,,75\nCorn,Cl,,,0"
  credits = "source,unit,years_ago,N,P2O5,K2O,Cl\nManure,ton,0,3,,,"
  fields = """
    farm,field,acres,crop,test_date,cap_N,notes
    Ash,North,10,Corn,2026-10-12,0,"wet, low"
    Ash,South,10,Corn,2026-10-12,0,"tiled in 2020
    rented"
    """
  history = """
    farm,field,year,source,amount
    Ash,North,2027,Manure,12
    Ash,North,2027,Manure,10
    Ash,South,2027,Manure,12
    """
  with_example(() => {
    expect run_on(products, advice, fields, credits, history) == CommandResult {
      stdout: """
        Ash: 2 sheets
          North: N is 94 lb/acre short, because of the cap on N.
          South: N is 124 lb/acre short, because of the cap on N.

        """,
    }
  })
}
