// Runs the real main on a simulated machine, with the tables in the folder in. The tests in
// command/ share these helpers, and have a file for each subject.
import server/scenarios {
  CommandResult, count_files_containing, move_clock, read_file, run_command, write_file,
}
import ./model { check_run }
import ./model/csv { tables_of }
import ./model/world { World }
import ./tables { Tables }

const example = embed "../example/"
const example_passes = embed "../example-passes/"
const readme: [u8] = embed "../README.md"

pub const this_spring = "in out --date 2027-03-15"

// The advice for corn goes by the soil's organic matter, and its bands are out of order.
const by_organic_matter = Tables {
  products: "product,for,bag_lb,N\nUrea,N,50,46",
  advice: "crop,nutrient,soil,from,rate\nCorn,N,OM,3,120\nCorn,N,OM,0,160",
  credits: "source,unit,years_ago,N\nManure,ton,0,3\nManure,ton,1,1.25\nBeans,crop,1,40",
  fields: "farm,field,acres,crop,test_date,soil_OM\nAsh,North,10,Corn,2026-10-12,2",
}

pub fn with_tables(csv: Tables, scene: fn()) {
  scenarios.run(main, autostart: false, () => {
    for name, text in csv.files() { write_file("in/{name}", text) }
    scene()
  })
}

fn tables_in(folder: [(Str, [u8])]) -> Tables {
  Tables.of_files(Map.of(folder, ((name, bytes)) => (Text(name), bytes.utf8_lossy())))
}

pub fn with_example(scene: fn()) { with_tables(tables_in(example), scene) }

// Runs this spring's command, for a test that doesn't look at the files.
pub fn run_on(csv: Tables) -> CommandResult {
  var run = CommandResult {}
  with_tables(csv, () => { run = run_command(this_spring) })
  run
}

// How a run ends when it prints this summary.
pub fn printed(summary: Str) -> CommandResult { CommandResult { stdout: "{summary}\n" } }

// How a run ends when it finds these mistakes in the tables.
pub fn refused(mistakes: Str) -> CommandResult {
  CommandResult { exit_code: 1, stderr: "fertilizer-sheets: no sheets were written\n{mistakes}\n" }
}

pub fn text_of(path: Str) -> Text { read_file(path) else panic("the file should be there") }

pub fn edit_table(name: Str, from: Str, to: Str) {
  write_file("in/{name}", text_of("in/{name}").replace(from, to))
}

// Returns the pounds of nitrogen that North 40 is credited with.
pub fn nitrogen_credit() -> Text {
  sheet = text_of("out/alder-creek/field-north-40.txt")
  sheet.cut_text("Less credits (2)").1?.words().first() else panic("the sheet has rates")
}

// README.md indents what it quotes by four spaces.
fn is_in_readme(text: Str) -> Bool {
  quoted = text.lines().map(line => Text("    {line}".trim_end())).join("\n")
  readme.contains("\n\n{quoted}\n\n")
}

test "the example gives a sheet for each field and an order for each farm" with scenarios {
  with_example(() => {
    expect run_command(this_spring) == printed("""
      Alder Creek: 2 sheets, 1 soil test request
        Creek Bottom: N is 40.28 lb/acre short, because of the cap on N.
        Back Hill: not in the order, because the soil test of 2021-04-02 is over 36 months old.
      Novak Brothers: 1 sheet, 1 soil test request
        Rented East: not in the order, because there is no soil test on file.
      """)

    expect text_of("out/alder-creek/field-north-40.txt")
      .contains("Less credits (2)   83.5     36    72")
    expect text_of("out/alder-creek/field-back-hill.txt").starts_with("SOIL TEST REQUEST")
    expect text_of("out/alder-creek/order.txt").contains("9,256.5 lb / 50 lb a bag = 186 bags")
    expect text_of("out/novak-brothers/order.txt").contains("7,686 lb / 50 lb a bag = 154 bags")
  })
}

test "the example's summary, sheet and bags are as README.md shows them" with scenarios {
  with_example(() => {
    expect is_in_readme(run_command(this_spring).stdout)

    sheet = text_of("out/alder-creek/field-creek-bottom.txt")
    expect is_in_readme(sheet.cut_text("\n\n-----").0)

    order = text_of("out/alder-creek/order.txt")
    bags = order.split_text("\n\n").get(1) else panic("the order has its bags after its heading")
    expect is_in_readme(bags)
  })
}

test "the example of passes prints what README.md says" with scenarios {
  expect run_on(tables_in(example_passes)) == printed(
    "Ash: 3 sheets\n  North: N is 30.6 lb/acre short, because of the Sidedress limit on N."
  )
}

test "the files that a run saves match the model" (world: World) with scenarios {
  with_tables(tables_of(world), () => {
    run = run_command("in out --date {world.date()}")
    expect (run.exit_code, run.stderr) == (0, "")
    check_run(world, run.stdout, path => text_of("out/{path}"))
  })
}

test "the county decides how long a soil test lasts" with scenarios {
  (months, field, title) = each(
    (5, "north-40", "SOIL TEST REQUEST"),
    (6, "north-40", "FERTILIZER SHEET"),
    (71, "back-hill", "SOIL TEST REQUEST"),
    (72, "back-hill", "FERTILIZER SHEET"),
  )
  with_example(() => {
    edit_table("county.csv", ",36,", ",{months},")
    expect run_command(this_spring).exit_code == 0
    expect text_of("out/alder-creek/field-{field}.txt").starts_with(title)
  })
}

test "a day later, one soil test has run out and another has become good" with scenarios {
  fields = """
    farm,field,acres,crop,test_date,soil_OM
    Ash,Last day,10,Corn,2024-03-15,2
    Ash,Day late,10,Corn,2024-03-14,2
    Ash,Today,10,Corn,2027-03-15,2
    Ash,Tomorrow,10,Corn,2027-03-16,2
    Ash,No date,10,Corn,,2
    Ash,No reading,10,Corn,2026-10-12,
    """
  with_tables(Tables { ..by_organic_matter, fields }, () => {
    expect run_command(this_spring) == printed("""
      Ash: 2 sheets, 4 soil test requests
        Day late: not in the order, because the soil test of 2024-03-14 is over 36 months old.
        Tomorrow: not in the order, because the soil test is dated 2027-03-16, which is after 2027-03-15.
        No date: not in the order, because the soil test has no date.
        No reading: not in the order, because the soil test has no reading for OM.
      """)
    expect run_command("in out --date 2027-03-16") == printed("""
      Ash: 2 sheets, 4 soil test requests
        Last day: not in the order, because the soil test of 2024-03-15 is over 36 months old.
        Day late: not in the order, because the soil test of 2024-03-14 is over 36 months old.
        No date: not in the order, because the soil test has no date.
        No reading: not in the order, because the soil test has no reading for OM.
      """)

    // All six sheets and the order are the second run's.
    expect count_files_containing("2027-03-16, from the tables") == 7
    expect count_files_containing("2027-03-15, from the tables") == 0
  })
}

test "a need is the advice for the soil's band, less the credits that haven't faded"
    with scenarios {
  // A cap of 0 turns each field's whole need into a shortfall, which the summary shows.
  fields = """
    farm,field,acres,crop,test_date,soil_OM,cap_N
    Ash,Under,10,Corn,2026-10-12,2.99,0
    Ash,On the edge,10,Corn,2026-10-12,3,0
    Ash,Fading,10,Corn,2026-10-12,2,0
    Ash,Covered,10,Corn,2026-10-12,3,0
    """
  history = """
    farm,field,year,source,amount
    Ash,Fading,2026,Manure,12.5
    Ash,Fading,2025,Manure,10
    Ash,Covered,2027,Manure,30
    Ash,Covered,2026,Beans,1
    """
  expect run_on(Tables { ..by_organic_matter, fields, history }) == printed("""
    Ash: 4 sheets
      Under: N is 160 lb/acre short, because of the cap on N.
      On the edge: N is 120 lb/acre short, because of the cap on N.
      Fading: N is 144.375 lb/acre short, because of the cap on N.
    """)
}

test "credits fade as the years pass" with scenarios {
  (date, credit) =
    each(("2027-12-31", "83.5"), ("2028-01-01", "22"), ("2029-03-15", "6"), ("2030-03-15", "0"))
  with_example(() => {
    edit_table("county.csv", ",36,", ",48,")
    expect run_command("in out --date {date}").exit_code == 0
    expect nitrogen_credit() == credit
  })
}

test "without a date, the sheets are for today" with scenarios {
  with_example(() => {
    move_clock(366 * 24h)  // From 2027-03-01.
    expect run_command("in out").exit_code == 0
    expect text_of("out/alder-creek/order.txt").contains("Prepared  2028-03-01,")
    expect nitrogen_credit() == "22"
  })
}

test "a date that doesn't exist is refused" with scenarios {
  with_example(() => {
    expect run_command("in out --date 2027-02-29").exit_code == 2
    expect read_file("out/alder-creek/order.txt") is none
  })
}
