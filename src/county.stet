// Reads the county's own tables: its settings, products, advice, credits and schedules.
import unicode
import ./advice { Advice, Band, Bands, Crop, Rule }
import ./credits { Source }
import ./names { name_key }
import ./passes { Pass, Schedule }
import ./products { Product, Products }
import ./soil { Months }
import ./spreadsheet { Invalid, Row, Table, find_name, is_one_line, prefixed }
import ./units { Figure, Percent, show }

// Every nutrient and reading is spelled one way throughout, however the tables spell it.
pub data County {
  name: Text,
  test_valid_months: Months,
  nutrients: List<Text>,
  readings: List<Text>,            // The soil readings that the advice depends on.
  products: Products,              // In the adviser's order of preference.
  crops: Map<Text, Crop>,          // By `name_key`.
  sources: Map<Text, Source>,      // By `name_key`.
  schedules: Map<Text, Schedule>,  // By `name_key`.
}

// It takes no more than 100 lb of the product to give a pound of what it's for, so it has at least
// 1%. That's stricter than Product's own rule, to catch 46% that's typed as 0.46.
spec fn is_strong_enough(product: Product) -> Bool { product.supplies(product.target, 100) >= 1 }

// `passes` is none if the county has no such file.
pub fn read(
  settings: [u8],
  products: [u8],
  advice: [u8],
  credits: [u8],
  passes: [u8]? = none,
) -> County {
  claim if succeeds {
    every product in result.products { is_strong_enough(product) }
  }

  (name, test_valid_months) = read_settings(settings)
  (nutrients, preferred) = read_products(products)
  (readings, crops) = read_advice(advice, nutrients)
  sources = read_credits(credits, nutrients)
  schedules = if passes is some(bytes) {
    read_schedules(bytes, nutrients, preferred)
  } else {
    Map()
  }

  County {
    name,
    test_valid_months,
    nutrients,
    readings,
    products: preferred,
    crops,
    sources,
    schedules,
  }
}

fn read_settings(bytes: [u8]) -> (Text, Months) {
  columns: List<Text> = ["county", "test_valid_months"]
  table = Table.parse("county.csv", bytes, columns)
  table.allow_only(columns)

  var rows = List<(Text, Months)>()
  table.each_row(row => {
    rows.push((row.text("county"), row.whole_number("test_valid_months", 1, 1200)))
  })

  if rows.size != 1 { table.refuse(["there should be one row below the headings"]) }
  rows[0]
}

// The columns of products.csv, apart from the fixed ones and min_rate, name the county's nutrients.
fn read_products(bytes: [u8]) -> (List<Text>, List<Product>) {
  claim if succeeds {
    every product in result.1 { is_strong_enough(product) }
  }

  fixed: List<Text> = ["product", "for", "bag_lb"]
  table = Table.parse("products.csv", bytes, fixed)
  others = fixed + ["min_rate"]
  nutrients = table.columns.filter(column => find_name(others, column) is none)
  if nutrients.is_empty() { table.refuse(["add a column for each nutrient, such as N"]) }
  if not nutrients.all(nutrient => is_one_line(nutrient)) {
    table.refuse(["a heading has a line break or a control character"])
  }

  var products = List<Product>(), seen = Set<Text>()
  table.each_row(row => {
    product = read_product(row, nutrients)
    if not seen.add(name_key(product.name)) {
      fail Invalid { message: "{product.name} is listed twice" }
    }

    products.push(product)
  })

  (nutrients, products)
}

fn read_product(row: Row, nutrients: [Text]) -> Product {
  // Every nutrient on the label is kept, however little there is, so that it counts against a cap.
  claim if succeeds {
    every nutrient in nutrients { row.says(nutrient, result.contents.get(nutrient)) }
  }

  claim if succeeds { is_strong_enough(result) }
  claim if succeeds { row.says("bag_lb", result.bag_pounds) }
  claim if succeeds {
    if row.cell("min_rate") is none {
      result.min_rate == 0
    } else {
      row.says("min_rate", result.min_rate)
    }
  }

  name = row.text("product")
  target = read_nutrient(row, "for", nutrients)
  var contents = Map<Text, Percent>()
  for nutrient in nutrients {
    if row.has(nutrient) { contents[nutrient] = row.percent(nutrient) }
  }

  percent = contents.get(target) else 0
  if percent < 1 {
    share = if percent == 0 { "none" } else { "only {show(percent)}%" }
    fail Invalid {
      message: "{name} is for {target}, but has {share} in it. It needs at least 1%, and 46% is typed as 46",
    }
  }

  bag_pounds = row.positive_figure("bag_lb")
  min_rate: Figure = if row.has("min_rate") { row.figure("min_rate") } else { 0 }
  Product { name, target, contents, bag_pounds, min_rate }
}

fn read_nutrient(row: Row, column: Str, nutrients: [Text]) -> Text {
  expected = "a nutrient in products.csv ({nutrients.join(", ")})"
  row.value(column, expected, cell => find_name(nutrients, cell))
}

// The rows of advice.csv for one crop and nutrient. A flat rate has no reading, and one band.
data AdviceRows { reading: Text?, bands: List<Band> }
data CropRows { name: Text, by_nutrient: Map<Text, AdviceRows> }

fn read_advice(bytes: [u8], nutrients: [Text]) -> (List<Text>, Map<Text, Crop>) {
  columns: List<Text> = ["crop", "nutrient", "soil", "from", "rate"]
  table = Table.parse("advice.csv", bytes, columns)
  table.allow_only(columns)

  var readings = List<Text>(), by_crop = Map<Text, CropRows>()
  table.each_row(row => {
    name = row.text("crop")
    nutrient = read_nutrient(row, "nutrient", nutrients)
    (reading, band) = read_band(row, edit readings)
    edit crop = by_crop.get_or_insert(name_key(name), CropRows { name, by_nutrient: Map() })
    edit rows = crop.by_nutrient.get_or_insert(nutrient, AdviceRows { reading, bands: [] })
    if rows.reading != reading {
      fail Invalid { message: "soil differs from an earlier row for {nutrient} on {name}" }
    }

    if rows.bands.any(earlier => earlier.from == band.from) {
      fail Invalid { message: "an earlier row already gives this rate of {nutrient} on {name}" }
    }

    rows.bands.push(band)
  })

  var crops = Map<Text, Crop>(), gaps = List<Text>()
  for key, crop in by_crop {
    var advice = List<Advice>()
    for nutrient in nutrients {
      rule = crop.rule_for(nutrient) catch e {
        gaps.push(e.message)
        continue
      }

      advice.push(Advice { nutrient, rule })
    }

    crops[key] = Crop { name: crop.name, advice }
  }

  table.refuse(gaps)
  (readings, crops)
}

// Adds the row's reading to `readings` if it's new.
fn read_band(row: Row, edit readings: List<Text>) -> (Text?, Band) {
  rate = row.figure("rate")
  if not row.has("soil") and not row.has("from") { return (none, Band { from: 0, rate }) }

  typed = row.text("soil")
  reading = find_name(readings, typed) else typed
  _ = readings.push_unique(reading)
  (reading, Band { from: row.figure("from"), rate })
}

// A gap in the advice is refused, since taking it as 0 would be a guess.
fn CropRows.rule_for(self, nutrient: Str) -> Rule {
  rows = @by_nutrient.get(nutrient) else fail Invalid {
    message: "{@name} has no row for {nutrient}. If it needs none, give it a rate of 0",
  }

  bands = Bands.of(rows.bands)
    else fail Invalid { message: "{@name} needs a row for {nutrient} that starts from 0" }
  if rows.reading is some(reading) { :by_soil(reading, bands) } else { :flat(bands[0].rate) }
}

fn read_credits(bytes: [u8], nutrients: [Text]) -> Map<Text, Source> {
  fixed: List<Text> = ["source", "unit", "years_ago"]
  table = Table.parse("credits.csv", bytes, fixed)
  table.allow_only(fixed + nutrients)
  if table.has_rows() {
    table.refuse(
      table.absent(nutrients)
        .map(name => "there is no \"{name}\" column. It may be left blank, for no credit")
    )
  }

  var sources = Map<Text, Source>()
  table.each_row(row => {
    name = row.text("source")
    unit = row.text("unit")
    years_ago = row.whole_number("years_ago", 0, 9999)
    edit source = sources.get_or_insert(name_key(name), Source { name, unit, by_years_ago: Map() })
    if name_key(source.unit) != name_key(unit) {
      fail Invalid { message: "unit differs from an earlier row for {name}" }
    }

    if source.by_years_ago.has(years_ago) {
      fail Invalid { message: "{name} already has a row with years_ago {years_ago}" }
    }

    source.by_years_ago[years_ago] = row.figures("", nutrients)
  })

  sources
}

fn read_schedules(bytes: [u8], nutrients: [Text], products: [Product]) -> Map<Text, Schedule> {
  fixed: List<Text> = ["schedule", "pass", "products"]
  table = Table.parse("passes.csv", bytes, fixed)
  table.allow_only(fixed + nutrients.map(nutrient => "limit_{nutrient}"))

  product_names = products.map(product => product.name)
  var schedules = Map<Text, Schedule>(), seen = Set<(Text, Text)>()
  table.each_row(row => {
    name = row.text("schedule")
    pass_name = row.text("pass")
    if not seen.add((name_key(name), name_key(pass_name))) {
      fail Invalid { message: "{name} has two passes named {pass_name}" }
    }

    pass = read_pass(row, nutrients, product_names)
    schedules.get_or_insert(name_key(name), Schedule { name, passes: [] }).passes.push(pass)
  })

  schedules
}

fn read_pass(row: Row, nutrients: [Text], products: [Text]) -> Pass {
  // No limit is dropped, and none is made up for a blank cell.
  claim if succeeds {
    every nutrient in nutrients {
      row.says(prefixed("limit_", nutrient), result.limits.get(nutrient))
    }
  }

  claim if succeeds {
    if row.cell("products") is some(cell) {
      result.products is some(allowed) and are_typed(allowed, names_in(cell), products)
    } else {
      result.products is none
    }
  }

  Pass {
    name: row.text("pass"),
    products: if row.has("products") { read_allowed(row.text("products"), products) } else { none },
    limits: row.figures("limit_", nutrients),
  }
}

// The products are just those that were typed.
spec fn are_typed(allowed: Set<Text>, typed: [Text], products: [Text]) -> Bool {
  (every name in allowed {
    any each in typed { find_name(products, each) == name }
  })
    and every each in typed {
      find_name(products, each) is some(name) and allowed.has(name)
    }
}

// Returns what's between a cell's semicolons, apart from blanks.
fn names_in(cell: Str) -> List<Text> {
  cell.split(';')
    .map(part => Text(unicode.trim(part)))
    .filter(name => not name_key(name).is_empty())
}

// Returns the products that a cell lists, as products.csv spells them.
fn read_allowed(cell: Str, products: [Text]) -> Set<Text> {
  claim if succeeds { are_typed(result, names_in(cell), products) }

  typed = names_in(cell)
  var allowed = Set<Text>()
  for each in typed {
    name = find_name(products, each)
      else fail Invalid { message: "products.csv has no product named {each}" }
    _ = allowed.add(name)
  }

  // Taking this as "all" or as "none" would be a guess.
  if allowed.is_empty() {
    fail Invalid { message: "products is \"{cell}\", but should name a product or be blank" }
  }

  allowed
}
