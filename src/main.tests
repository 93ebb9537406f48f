// Runs the real main on a simulated machine, with the tables in the folder in. The tests in
// command/ share these helpers, and have a file for each subject.
import server/scenarios { CommandResult, move_clock, read_file, run_command, write_file }
import ./model { World }
import ./tables { Tables }

const example = embed "../example/"
const example_passes = embed "../example-passes/"

pub const this_spring = "in out --date 2027-03-15"

pub fn with_tables(csv: Tables, scene: fn()) {
  scenarios.run(main, autostart: false, () => {
    for name, text in csv.files() { write_file("in/{name}", text) }
    scene()
  })
}

fn tables_in(folder: [(Str, [u8])]) -> Tables {
  Tables.of_files(Map.of(folder, ((name, bytes)) => (Text(name), bytes.utf8_lossy())))
}

pub fn with_example(scene: fn()) { with_tables(tables_in(example), scene) }

// Runs this spring's command, for a test that doesn't look at the files.
pub fn run_on(csv: Tables) -> CommandResult {
  var run = CommandResult {}
  with_tables(csv, () => { run = run_command(this_spring) })
  run
}

// How a run ends when it prints this summary.
pub fn printed(summary: Str) -> CommandResult { CommandResult { stdout: "{summary}\n" } }

// How a run ends when it finds these mistakes in the tables.
pub fn refused(mistakes: Str) -> CommandResult {
  CommandResult { exit_code: 1, stderr: "fertilizer-sheets: no sheets were written\n{mistakes}\n" }
}

pub fn text_of(path: Str) -> Text { read_file(path) else panic("the file should be there") }

pub fn edit_table(name: Str, from: Str, to: Str) {
  write_file("in/{name}", text_of("in/{name}").replace(from, to))
}

// Returns the pounds of nitrogen that North 40 is credited with.
pub fn nitrogen_credit() -> Text {
  sheet = text_of("out/alder-creek/field-north-40.txt")
  sheet.cut_text("Less credits (2)").1?.words().first() else panic("the sheet has rates")
}

test "the example gives a sheet for each field and an order for each farm" with scenarios {
  with_example(() => {
    expect run_command(this_spring) == printed("""
      Alder Creek: 2 sheets, 1 soil test request
        Creek Bottom: N is 40.28 lb/acre short, because of the cap on N.
        Back Hill: not in the order, because the soil test of 2021-04-02 is over 36 months old.
      Novak Brothers: 1 sheet, 1 soil test request
        Rented East: not in the order, because there is no soil test on file.
      """)

    expect text_of("out/alder-creek/field-north-40.txt")
      .contains("Less credits (2)   83.5     36    72")
    expect text_of("out/alder-creek/field-back-hill.txt").starts_with("SOIL TEST REQUEST")
    expect text_of("out/alder-creek/order.txt").contains("9,256.5 lb / 50 lb a bag = 186 bags")
    expect text_of("out/novak-brothers/order.txt").contains("7,686 lb / 50 lb a bag = 154 bags")
  })
}

test "the example of passes prints what README.md says" with scenarios {
  expect run_on(tables_in(example_passes)) == printed(
    "Ash: 3 sheets\n  North: N is 30.6 lb/acre short, because of the Sidedress limit on N."
  )
}

test "the files that a run saves match the model" (world: World) with scenarios {
  with_tables(world.tables(), () => {
    run = run_command("in out --date {world.date()}")
    expect (run.exit_code, run.stderr) == (0, "")
    world.check(run.stdout, path => text_of("out/{path}"))
  })
}

test "the county decides how long a soil test lasts" with scenarios {
  (months, field, title) = each(
    (5, "north-40", "SOIL TEST REQUEST"),
    (6, "north-40", "FERTILIZER SHEET"),
    (71, "back-hill", "SOIL TEST REQUEST"),
    (72, "back-hill", "FERTILIZER SHEET"),
  )
  with_example(() => {
    edit_table("county.csv", ",36,", ",{months},")
    expect run_command(this_spring).exit_code == 0
    expect text_of("out/alder-creek/field-{field}.txt").starts_with(title)
  })
}

test "credits fade as the years pass" with scenarios {
  (date, credit) =
    each(("2027-12-31", "83.5"), ("2028-01-01", "22"), ("2029-03-15", "6"), ("2030-03-15", "0"))
  with_example(() => {
    edit_table("county.csv", ",36,", ",48,")
    expect run_command("in out --date {date}").exit_code == 0
    expect nitrogen_credit() == credit
  })
}

test "without a date, the sheets are for today" with scenarios {
  with_example(() => {
    move_clock(366 * 24h)  // From 2027-03-01.
    expect run_command("in out").exit_code == 0
    expect text_of("out/alder-creek/order.txt").contains("Prepared  2028-03-01,")
    expect nitrogen_credit() == "22"
  })
}

test "a date that doesn't exist is refused" with scenarios {
  with_example(() => {
    expect run_command("in out --date 2027-02-29").exit_code == 2
    expect read_file("out/alder-creek/order.txt") is none
  })
}
