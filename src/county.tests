import ./spreadsheet { Mistakes }

const settings_csv = "county,test_valid_months\nPine,36\n"
const products_csv = "product,for,bag_lb,N,P\nDAP,p,50,18,46\nUrea,N,50,46,\n"

const advice_csv =
  "crop,nutrient,soil,from,rate\nCorn,n,,,160\nCorn,P,Bray,16,0\ncorn,P,BRAY,0,90\n"

const credits_csv = "source,unit,years_ago,n,P\nManure,ton,0,3,\nmanure,Ton,1,1.25,\n"

// Returns the mistakes in the county's tables, after a row is added to some of them.
fn mistakes(setting: Str = "", product: Str = "", band: Str = "", credit: Str = "") -> Text {
  _ = read(
    settings_csv + setting,
    products_csv + product,
    advice_csv + band,
    credits_csv + credit,
  ) catch e {
    return e.messages.join("\n")
  }

  ""
}

test "names match whatever their case" {
  county = read(settings_csv, products_csv, advice_csv, credits_csv)
  expect (county.name, county.test_valid_months) == ("Pine", 36)
  expect county.nutrients == ["N", "P"] and county.readings == ["Bray"]
  expect county.products.map(product => "{product.name} {product.target}") == ["DAP P", "Urea N"]
  expect county.crops["corn"].advice == [
    Advice { nutrient: "N", rule: :flat(160) },
    Advice {
      nutrient: "P",
      rule: :by_soil("Bray", [Band { from: 16, rate: 0 }, Band { from: 0, rate: 90 }]),
    },
  ]
  expect county.sources["manure"].by_years_ago[1]["N"] == 1.25
}

test "the county has one row of settings" {
  expect mistakes(setting: "Oak,12") == "county.csv: there should be one row below the headings"
  expect mistakes(setting: "Oak,0")
    == `county.csv, row 3: test_valid_months is "0", but should be a whole number from 1 to 1200`
}

test "a product has to be usable" {
  expect mistakes(product: "urea,N,50,46,") == "products.csv, row 4: urea is listed twice"
  expect mistakes(product: "Sand,N,50,0,")
    == "products.csv, row 4: Sand is for N, but has none in it. It needs at least 1%, and 46% is typed as 46"
  expect mistakes(product: "Potash,K,50,,")
    == `products.csv, row 4: for is "K", but should be a nutrient in products.csv (N, P)`
  expect mistakes(product: "X,N,50,101,")
    .contains(`N is "101", but should be a number from 0 to 100,`)
  expect mistakes(product: "X,N,0,10,").contains(`bag_lb is "0", but should be a number from 0.01`)
}

type Trace = Percent where it <= 2

test "a label is refused just when it has under 1% of what it's for" (
  wanted: Trace,
  other: Percent,
) {
  row = each("X,N,50,{wanted},{other}", "X,P,50,{other},{wanted}")
  found = mistakes(product: row)
  if wanted < 1 {
    expect found.starts_with("products.csv, row 4: ") and found.ends_with("46% is typed as 46")
  } else {
    expect found == ""
  }
}

test "advice can't be ambiguous" {
  expect mistakes(band: "Corn,P,Bray,16,40")
    == "advice.csv, row 5: an earlier row already gives this rate of P on Corn"
  expect mistakes(band: "Corn,N,,,150")
    == "advice.csv, row 5: an earlier row already gives this rate of N on Corn"
  expect mistakes(band: "Corn,P,Olsen,30,0")
    == "advice.csv, row 5: soil differs from an earlier row for P on Corn"
  expect mistakes(band: "Oats,P,,30,0") == "advice.csv, row 5: soil is blank"
}

test "advice can't have a gap" {
  expect mistakes(band: "Oats,P,Bray,5,40").lines() == [
    "advice.csv: Oats has no row for N. If it needs none, give it a rate of 0",
    "advice.csv: Oats needs a row for P that starts from 0",
  ]
}

test "credits can't be ambiguous" {
  expect mistakes(credit: "Manure,ton,1,2,")
    == "credits.csv, row 4: Manure already has a row with years_ago 1"
  expect mistakes(credit: "Manure,gallon,2,2,")
    == "credits.csv, row 4: unit differs from an earlier row for Manure"
}

test "a trace of a second nutrient is kept" {
  products = "product,for,bag_lb,N,P\nUrea,N,50,46,0.01"
  contents = read(settings_csv, products, advice_csv, credits_csv).products[0].contents
  expect contents["N"] == 46 and contents["P"] == 0.01
}

test "a minimum isn't a nutrient, and is 0 if it's blank" {
  (nutrients, products) =
    read_products("product,for,Min_Rate,bag_lb,N\nA,N,125.25,50,46\nB,N,,50,32\nC,N,0,50,10")
  expect nutrients == ["N"]
  expect products.map(product => product.min_rate.units) == [12_525, 0, 0]
}

test "the products' headings have to name the nutrients" {
  expect read_products("product,for,bag_lb") fails Mistakes {
    messages: ["products.csv: add a column for each nutrient, such as N"],
  }

  expect read_products("product,for,bag_lb,\"N\nP\"") fails Mistakes {
    messages: ["products.csv: a heading has a line break or a control character"],
  }
}

test "a misspelled nutrient in the credits is refused and not skipped" {
  expect read(
    settings_csv,
    products_csv,
    advice_csv,
    "source,unit,years_ago,N,P,Nit\nManure,ton,0,,,3",
  ) fails Mistakes { .. }
}

type Column = missing | blank | filled

test "credits that have a row need a column for every nutrient, which may be blank" (
  columns: [Column; 3],
  has_row: Bool,
) {
  nutrients: List<Text> = ["N", "P", "Zn"]
  var headings = "source,unit,years_ago", row = "Manure,ton,0", missing = List<Text>()
  for at, column in columns {
    if column is :missing {
      missing.push(
        "credits.csv: there is no \"{nutrients[at]}\" column. It may be left blank, for no credit"
      )
    } else {
      headings.add(",{nutrients[at].lower_ascii()}")
      row.add(if column is :filled { ",3" } else { "," })
    }
  }

  sources = read_credits(if has_row { "{headings}\n{row}" } else { headings }, nutrients) catch e {
    expect has_row and e.messages == missing
    return
  }

  if not has_row { return }
  expect missing.is_empty()
  for at, column in columns {
    expect sources["manure"].by_years_ago[0].has(nutrients[at]) == (column is :filled)
  }
}

fn schedules_in(passes_csv: Str) -> Map<Text, Schedule> {
  read(settings_csv, products_csv, advice_csv, credits_csv, passes_csv.bytes).schedules
}

fn pass_mistakes(rows: Str, headings: Str = "schedule,pass,products,limit_N") -> List<Text> {
  _ = schedules_in("{headings}\n{rows}") catch e { return e.messages }
  []
}

test "a schedule's passes go in the order of their rows, wherever those are" {
  schedules = schedules_in("schedule,pass,products\nSplit,Late,\nOnce,LATE,\nSPLIT,Early,")
  expect schedules.map((_, each) => "{each.name}: {each.passes.map(pass => pass.name).join(" ")}")
    == ["Split: Late Early", "Once: LATE"]
}

test "a pass allows the products that it lists, or all if it lists none" {
  (cell, allows_dap, allows_urea) = each(
    ("", true, true),
    ("dap", true, false),
    ("Urea; ; UREA;", false, true),
    (" urea ;DAP", true, true),
  )
  pass = schedules_in("schedule,pass,products\nA,Early,{cell}")["a"].passes[0]
  expect (pass.allows("DAP"), pass.allows("Urea")) == (allows_dap, allows_urea)
}

test "a blank limit isn't a 0" {
  limits = schedules_in("schedule,pass,products,LIMIT_p,limit_N\nA,Early,,0,")["a"].passes[0].limits
  expect limits.size == 1 and limits["P"] == 0
}

test "every mistake in the passes is listed by row" {
  rows = "A,One,Urea; Ammonia,\n,Two,,\nA,,,\na,ONE,,\nA,Three,;,\nA,Four,,30 lb\nB,One,,"
  expect pass_mistakes(rows) == [
    "passes.csv, row 2: products.csv has no product named Ammonia",
    "passes.csv, row 3: schedule is blank",
    "passes.csv, row 4: pass is blank",
    "passes.csv, row 5: a has two passes named ONE",
    `passes.csv, row 6: products is ";", but should name a product or be blank`,
    `passes.csv, row 7: limit_N is "30 lb", but should be a number from 0 to 100000, with up to 2 decimals`,
  ]
}

test "a misspelled limit is refused and not skipped" {
  expect pass_mistakes("A,One,,30", "schedule,pass,products,limit N") == [
    `passes.csv: the column "limit N" isn't one of schedule, pass, products, limit_N, limit_P, notes`,
  ]
}
