// A run's tables as CSV, for the tests that start from what an adviser types.
import ./county
import ./farms
import ./report { Report }
import ./samples { day }
import ./units { Figure }

pub const no_credits = "source,unit,years_ago"
pub const no_history = "farm,field,year,source,amount"

pub const beans_and_manure =
  "source,unit,years_ago,N,P2O5,K2O\nBeans,crop,1,40,,\nManure,ton,0,3,3,6"

// Each field is the text of the file with its name.
pub data Tables {
  county: Text = "county,test_valid_months\nPine,36",
  products: Text,
  advice: Text,
  credits: Text = no_credits,
  passes: Text? = none,
  fields: Text,
  history: Text = no_history,
}

// One field of the farm Ash. `advised` and `caps` are in pounds per acre, by nutrient. A nutrient
// that isn't listed is advised 0, and has no cap.
pub data AshField {
  name: Text,
  acres: Figure = 10,
  test_date: Text = "2026-10-12",
  advised: List<(Text, Figure)>,
  caps: List<(Text, Figure)> = [],
  schedule: Text = "",
}

// Writes fields.csv, and an advice.csv that gives each field a crop of its own.
pub fn Tables.for_ash(
  products: Str,
  ash_fields: [AshField],
  passes: Str? = none,
  credits: Str = no_credits,
  history: Str = no_history,
) -> Tables {
  nutrients = products.lines()[0]
    .split(',')
    .filter(heading => heading.lower_ascii() is not "product" | "for" | "bag_lb" | "min_rate")
  var advice = "crop,nutrient,soil,from,rate", fields = "farm,field,acres,crop,test_date,schedule"

  // The caps' columns go backwards, since their order shouldn't show on any page.
  for nutrient in reverse nutrients { fields.add(",cap_{nutrient}") }
  for at, field in ash_fields {
    (advised, caps) = (Map.of_pairs(field.advised), Map.of_pairs(field.caps))
    expect (advised.keys() + caps.keys()).all(nutrient => nutrients.has(nutrient))
    fields.add("\nAsh,{field.name},{field.acres},Crop {at},{field.test_date},{field.schedule}")
    for nutrient in reverse nutrients {
      fields.add(",{caps.get(nutrient).map(cap => "{cap}") else ""}")
      advice.add("\nCrop {at},{nutrient},,,{advised.get(nutrient) else 0}")
    }
  }

  Tables { products, advice, credits, passes, fields, history }
}

pub fn Tables.of_files(files: Map<Text, Text>) -> Tables {
  Tables {
    county: files["county.csv"],
    products: files["products.csv"],
    advice: files["advice.csv"],
    credits: files["credits.csv"],
    passes: files.get("passes.csv"),
    fields: files["fields.csv"],
    history: files["history.csv"],
  }
}

// Returns each table by its file's name.
pub fn Tables.files(self) -> Map<Text, Text> {
  var files: Map<Text, Text> = Map.of_pairs([
    ("county.csv", @county),
    ("products.csv", @products),
    ("advice.csv", @advice),
    ("credits.csv", @credits),
    ("fields.csv", @fields),
    ("history.csv", @history),
  ])
  if @passes is some(passes) { files["passes.csv"] = passes }
  files
}

// Reads the tables and builds their report as main does, but with no disk.
pub fn Tables.report(self, date: Str = "2027-03-15") -> Report {
  known = county.read(@county, @products, @advice, @credits, @passes?.bytes)
  report.build(known, farms.read(@fields, @history, known, day(date).year), day(date))
}

// Returns each page by its path in the output folder.
pub fn pages_by_path(built: Report) -> Map<Text, Text> {
  var pages = Map<Text, Text>()
  for folder in built.folders {
    for file in folder.files {
      path = "{folder.name}/{file.name}"
      expect not pages.has(path)
      pages[path] = file.text
    }
  }

  pages
}
