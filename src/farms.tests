const headings = "farm,field,acres,crop,test_date,soil_P,cap_N"
const hill = "Ash,Hill,10,Corn,2026-10-01,12,"

fn pine_county() -> County {
  county.read(
    "county,test_valid_months\nPine,36",
    "product,for,bag_lb,N\nUrea,N,50,46",
    "crop,nutrient,soil,from,rate\nCorn,N,P,0,160",
    "source,unit,years_ago,N\nManure,ton,0,3\nBeans,crop,1,40",
  )
}

fn read_rows(fields: Str, history: Str = "", columns: Str = headings) -> List<Farm> {
  read("{columns}\n{fields}", "farm,field,year,source,amount\n{history}", pine_county(), 2027)
}

fn mistakes(fields: Str, history: Str = "", columns: Str = headings) -> Text {
  _ = read_rows(fields, history, columns) catch e { return e.messages.join("\n") }
  ""
}

test "fields are grouped by farm, wherever their rows are" {
  farms = read_rows("{hill}\nOak,Hill,5,corn,,,\nASH,Low,2,Corn,,,")
  expect farms.map(farm => (farm.name, farm.fields.keys().join(" ")))
    == [("Ash", "hill low"), ("Oak", "hill")]
}

test "a farm is shown as it's first spelled" {
  (first, later) = each(("O’Brien", "O'Brien"), ("O'Brien", "O’Brien"))
  expect read_rows("{first},A,1,Corn,,,\n{later},B,1,Corn,,,").map(farm => farm.name) == [first]
}

test "a blank cap or reading isn't a 0" {
  fields = read_rows("Ash,A,1,Corn,,,\nAsh,B,1,Corn,,0,0")[0].fields
  expect fields["a"].caps.is_empty() and fields["a"].soil.readings.is_empty()
  expect fields["b"].caps["N"] == 0 and fields["b"].soil.readings["P"] == 0
}

test "history goes to its own farm's field, and may have two entries in a year" {
  farms = read_rows("{hill}\nOak,Hill,5,Corn,,,", "oak,HILL,2027,manure,2\nOak,Hill,2027,Manure,5")
  expect farms[0].fields["hill"].credits.is_empty()
  expect credits.credited(farms[1].fields["hill"].credits, "N") == 21
}

// Each part of an entry is one of two, so that rows often agree in all of them, or in all but one.
type Pick = Int where 0 <= it <= 1
data Picks { farm: Pick, field: Pick, year: Pick, source: Pick, amount: Pick }

fn Picks.row(self, is_retyped: Bool) -> Text {
  place = "{["Ash", "O'Brien"][@farm]},{["Hill", "Low end"][@field]}"
  row = "{place},{2025 + @year},{["Manure", "Beans"][@source]},{["1", "1.5"][@amount]}"
  if not is_retyped { return "{row}," }
  zeros = [".00", "0"][@amount]
  "{row.upper_ascii().replace("'", "’").replace(" ", "  ")}{zeros},pasted"
}

test "every entry of a history counts once, and just its repeats are refused" (
  typed: List<(Picks, Bool)>,
) {
  fields = ["Ash,Hill", "Ash,Low end", "O'Brien,Hill", "O'Brien,Low end"]
    .map(place => "\n{place},1,Corn,,,")
    .join("")
  var history = "farm,field,year,source,amount,notes", repeats = List<Text>()
  for at, (entry, is_retyped) in typed {
    history.add("\n{entry.row(is_retyped)}")
    if typed[..at].find_where(earlier => earlier.0 == entry) is some(first) {
      repeats.push(
        "history.csv, row {at + 2}: this repeats row {first + 2}. Two equal spreadings go in one row, added up"
      )
    }
  }

  farms = read(headings + fields, history, pine_county(), 2027) catch e {
    expect e.messages == repeats
    return
  }

  expect repeats.is_empty()
  expect farms.sum(farm => farm.fields.values().sum(field => field.credits.size)) == typed.size
}

test "a misspelled cap is refused and not skipped" {
  expect mistakes(hill, columns: "farm,field,acres,crop,test_date,soil_P,cap N")
    .starts_with(`fields.csv: the column "cap N" isn't one of`)
}

test "mistakes in the fields" {
  expect mistakes("") == "fields.csv: there are no fields"
  expect mistakes("{hill}\nash,hill,1,Corn,,,\nAsh,B,1,Rye,,,\nAsh,C,1,Corn,3/4/26,,").lines() == [
    "fields.csv, row 3: ash has two fields named hill",
    `fields.csv, row 4: crop is "Rye", but should be a crop in advice.csv`,
    `fields.csv, row 5: test_date is "3/4/26", but should be a date such as 2026-10-31`,
  ]
}

test "a history row is never dropped" {
  (row, message) = each(
    ("Elm,Hill,2026,Beans,1", "fields.csv has no farm named Elm"),
    ("Ash,Hil,2026,Beans,1", "Ash has no field named Hil in fields.csv"),
    ("Ash,Hill,26,Beans,1", `year is "26", but should be a whole number from 1000 to 9999`),
    ("Ash,Hill,2028,Beans,1", "2028 is after the crop year, 2027"),
    ("Ash,Hill,2026,Peas,1", `source is "Peas", but should be a source in credits.csv`),
    ("Ash,Hill,2027,Beans,1", "credits.csv has no row for Beans with years_ago 0"),
    ("Ash,Hill,2027,Manure,", "amount is blank"),
    (
      "Ash,Hill,2027,Manure,40000",
      "the credit is over 100000 lb/acre. Is the amount counted by the ton?",
    ),
  )
  expect mistakes(hill, row) == "history.csv, row 2: {message}"
}

test "every nutrient can have a cap, however many there are" {
  names: List<Text> = ["N", "P", "K", "S", "Mg", "Zn", "B"]
  tables = county.read(
    "county,test_valid_months\nPine,36",
    "product,for,bag_lb,{names.join(",")}",
    "crop,nutrient,soil,from,rate\n" + names.map(name => "Corn,{name},,,5").join("\n"),
    "source,unit,years_ago",
  )
  fields = """
    farm,field,acres,crop,test_date,cap_b,CAP_ZN,cap_Mg,cap_S,cap_K,cap_P,cap_N
    Ash,Hill,1,Corn,,0.01,6,,4,3,2,100000
    """
  caps = read(fields, "farm,field,year,source,amount", tables, 2027)[0].fields["hill"].caps
  expect caps.map((name, cap) => "{name} {cap}").join(", ")
    == "N 100000.00, P 2.00, K 3.00, S 4.00, Zn 6.00, B 0.01"
}

test "a cap that can't be read is refused and not skipped" {
  cap = each("none", "-5", "50 lb", "50.125")
  expect mistakes(hill + cap).starts_with("fields.csv, row 2: cap_N is \"{cap}\", but should be")
}

test "a cap can't be given twice, or for a nutrient that the county doesn't plan" {
  expect mistakes("{hill}5,9", columns: "{headings}, CAP_n")
    == "fields.csv, line 1: two columns have the same name"
  expect mistakes("{hill}5,9", columns: "{headings},cap_S")
    .starts_with(`fields.csv: the column "cap_S" isn't one of`)
}

test "a field that's listed twice is refused, however it's spaced" {
  expect mistakes("Ash,Top 40,1,Corn,,,\nAsh,Top  40,1,Corn,,,")
    == "fields.csv, row 3: Ash has two fields named Top  40"
}

test "a crop or a source isn't taken for one whose name begins the same" {
  tables = county.read(
    "county,test_valid_months\nPine,36",
    "product,for,bag_lb,N\nUrea,N,50,46",
    "crop,nutrient,soil,from,rate\nCorn silage,N,,,1\nCorn,N,,,2\nCorn sweet,N,,,3",
    "source,unit,years_ago,N\nManure dry,ton,0,1\nManure,ton,0,2\nManure wet,ton,0,3",
  )
  (crop, source) = each(("Corn", "Manure"), ("Corn sweet", "Manure wet"))
  fields = "farm,field,acres,crop,test_date\nAsh,Hill,1,{crop},"
  history = "farm,field,year,source,amount\nAsh,Hill,2027,{source},1"
  field = read(fields, history, tables, 2027)[0].fields["hill"]
  expect field.crop.name == crop and field.credits[0].source == source
}
