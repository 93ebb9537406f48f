// Which tables a run accepts, and what it says of the others.
import server/scenarios { CommandResult, read_file, remove_file, run_command, write_file }
import /src/main {
  edit_table, nitrogen_credit, printed, refused, run_on, text_of, this_spring, with_example,
  with_tables,
}
import /src/tables { Tables, beans_and_manure, no_history }

const swallowed = "has a line break and a comma, so a stray quote may have swallowed a row"
const advice_headings = "crop,nutrient,soil,from,rate"

// These tests are about how the tables are typed, so most retype one or two of these.
const good = Tables {
  products: "product,for,bag_lb,N,P2O5,K2O\nDAP,P2O5,50,18,46,\nPotash,K2O,50,,,60\nUrea,N,50,46,,",
  advice: "{advice_headings}\nCorn,N,,,160\nCorn,P2O5,,,0\nCorn,K2O,,,0",
  credits: beans_and_manure,
  fields: "farm,field,acres,crop,test_date\nAsh,North,10,Corn,2026-10-12",
}

test "a mistake in the tables writes nothing" with scenarios {
  with_example(() => {
    edit_table("fields.csv", "Soybeans", "Soy")
    expect run_command(this_spring) == refused("""
      fields.csv, row 4: crop is "Soy", but should be a crop in advice.csv
      fields.csv, row 5: crop is "Soy", but should be a crop in advice.csv
      """)

    expect read_file("out/alder-creek/order.txt") is none
  })
}

test "a missing history isn't taken for an empty one" with scenarios {
  with_example(() => {
    remove_file("in/history.csv")
    expect run_command(this_spring) == CommandResult {
      exit_code: 2,
      stderr: "fertilizer-sheets: in/history.csv: no such file or folder\n",
    }
  })
}

test "a passes.csv that can't be read isn't taken for a missing one" with scenarios {
  with_example(() => {
    write_file("in/passes.csv/inside", "")
    run = run_command(this_spring)
    expect run.exit_code == 2 and run.stderr.contains("in/passes.csv")
  })
}

test "a stray space doesn't split a farm's order or lose a credit" with scenarios {
  (table, from, to) = each(
    ("fields.csv", "Alder Creek,Creek Bottom", "Alder  Creek,Creek Bottom"),
    ("fields.csv", "Alder Creek,Creek Bottom", "Alder\u{a0}Creek,Creek Bottom"),
    ("fields.csv", "Alder Creek,Creek Bottom", "Alder Creek\u{200b},Creek Bottom"),
    ("credits.csv", "Dairy manure,ton,2", "Dairy  manure,ton,2"),
  )
  with_example(() => {
    edit_table(table, from, to)
    expect run_command(this_spring).exit_code == 0
    expect text_of("out/alder-creek/order.txt").contains("Fields    3")
    expect nitrogen_credit() == "83.5"
  })
}

test "a curly apostrophe doesn't split a farm's order, but a missing one does" with scenarios {
  fields = """
    farm,field,acres,crop,test_date
    O'Brien,Home,10.1,Corn,2026-10-12
    O’Brien,East,10.1,Corn,2026-10-12
    O‘BRIEN,West,5,Corn,
    OBrien,Home,5,Corn,2026-10-12
    """
  csv = Tables { ..good, advice: good.advice.replace("160", "92"), fields }
  with_tables(csv, () => {
    expect run_command(this_spring) == printed("""
      O'Brien: 2 sheets, 1 soil test request
        West: not in the order, because there is no soil test on file.
      OBrien: 1 sheet
      """)

    expect text_of("out/o-brien/order.txt").contains("4,040 lb / 50 lb a bag = 81 bags")
  })
}

test "a curly apostrophe or a long dash doesn't lose a credit" with scenarios {
  fields = "farm,field,acres,crop,test_date,cap_N\nAsh,North - low,10,Corn,2026-10-12,0"
  credits = "source,unit,years_ago,N,P2O5,K2O\nAnn's manure,ton,0,3,,\nAnn’s manure,ton,1,1,,"
  history = """
    farm,field,year,source,amount
    Ash,North – low,2027,Ann's manure,10
    Ash,North — low,2026,Ann's manure,10
    """
  expect run_on(Tables { ..good, fields, credits, history })
    == printed("Ash: 1 sheet\n  North - low: N is 120 lb/acre short, because of the cap on N.")
}

test "a field that's listed again with curly quotes is refused" with scenarios {
  fields = """
    farm,field,acres,crop,test_date
    Ash,"The ""Flat""\",10,Corn,2026-10-12
    Ash,The “Flat”,10,Corn,2026-10-12
    """
  expect run_on(Tables { ..good, fields })
    == refused("fields.csv, row 3: Ash has two fields named The “Flat”")
}

test "a percent that's typed as a fraction is refused" with scenarios {
  products = good.products.replace("Urea,N,50,46", "Urea,N,50,0.46")
  expect run_on(Tables { ..good, products }) == refused(
    "products.csv, row 4: Urea is for N, but has only 0.46% in it. It needs at least 1%, and 46% is typed as 46"
  )
}

test "a minimum has to be a number like the others" with scenarios {
  cell = each("-5", "50 lb", "0.001", "100000.01")
  products = "product,for,bag_lb,N,P2O5,K2O,min_rate\nPotash,K2O,50,,,60,{cell}"
  expect run_on(Tables { ..good, products }) == refused(
    "products.csv, row 2: min_rate is \"{cell}\", but should be a number from 0 to 100000, with up to 2 decimals"
  )
}

test "ditto marks in the notes don't lose a field" with scenarios {
  fields = """
    farm,field,acres,crop,test_date,notes
    Ash,A,10,Corn,2026-10-12,wet
    Ash,B,10,Corn,2026-10-12,"
    Ash,C,10,Corn,2026-10-12,"
    """
  expect run_on(Tables { ..good, fields }) == refused("fields.csv, row 3: notes {swallowed}")
}

test "ditto marks don't lose a credit, even from a row that holds nothing else" with scenarios {
  history = "{no_history},notes\n,,,,,\"\nAsh,North,2026,Beans,1,\"\n"
  expect run_on(Tables { ..good, history }) == refused("history.csv, row 2: notes {swallowed}")
}

test "ditto marks for the farm don't lose a field" with scenarios {
  fields = "{good.fields}\n\",B,10,Corn,2026-10-12\n\",C,10,Corn,2026-10-12"
  expect run_on(Tables { ..good, fields }) == refused("fields.csv, row 3: farm {swallowed}")
}

test "a nutrient with no column in the credits is refused" with scenarios {
  advice = "{advice_headings}\nCorn,N,,,160\nCorn,P2O5,,,0\nCorn,K2O,,,75"
  credits = "source,unit,years_ago,N,P2O5\nManure,ton,0,3,3"
  history = "{no_history}\nAsh,North,2027,Manure,12"
  expect run_on(Tables { ..good, advice, credits, history })
    == refused(`credits.csv: there is no "K2O" column. It may be left blank, for no credit`)
}

test "a history row that's pasted twice is refused" with scenarios {
  history = """
    farm,field,year,source,amount,notes
    Ash,North,2026,Beans,1,
    Ash,North,2027,Manure,12,
    ash,NORTH,2026,beans,1.00,pasted
    """
  expect run_on(Tables { ..good, history }) == refused(
    "history.csv, row 4: this repeats row 2. Two equal spreadings go in one row, added up"
  )
}

test "tables that come close to being refused are accepted" with scenarios {
  // A product has just 1% of what it's for, and another adds up to over 100%. Credits are blank. A
  // note has a comma, and another a line break. History rows differ in just one cell.
  products = "product,for,bag_lb,N,P2O5,K2O,Cl\nCompost,N,50,1,0.46,,\nPotash,K2O,50,,,60,45"
  advice = "{advice_headings}\nCorn,N,,,160\nCorn,P2O5,,,0\nCorn,K2O,,,75\nCorn,Cl,,,0"
  credits = "source,unit,years_ago,N,P2O5,K2O,Cl\nManure,ton,0,3,,,"
  fields = """
    farm,field,acres,crop,test_date,cap_N,notes
    Ash,North,10,Corn,2026-10-12,0,"wet, low"
    Ash,South,10,Corn,2026-10-12,0,"tiled in 2020
    rented"
    """
  history = """
    farm,field,year,source,amount
    Ash,North,2027,Manure,12
    Ash,North,2027,Manure,10
    Ash,South,2027,Manure,12
    """
  expect run_on(Tables { products, advice, credits, fields, history }) == printed("""
    Ash: 2 sheets
      North: N is 94 lb/acre short, because of the cap on N.
      South: N is 124 lb/acre short, because of the cap on N.
    """)
}
