// A run's tables as CSV, for the tests that start from what an adviser types.
import ./county
import ./farms
import ./report { Report }
import ./samples { day }

pub const no_credits = "source,unit,years_ago"
pub const no_history = "farm,field,year,source,amount"

// Each field is the text of the file with its name.
pub data Tables {
  county: Text = "county,test_valid_months\nPine,36",
  products: Text,
  advice: Text,
  credits: Text = no_credits,
  passes: Text? = none,
  fields: Text,
  history: Text = no_history,
}

pub fn Tables.of_files(files: Map<Text, Text>) -> Tables {
  Tables {
    county: files["county.csv"],
    products: files["products.csv"],
    advice: files["advice.csv"],
    credits: files["credits.csv"],
    passes: files.get("passes.csv"),
    fields: files["fields.csv"],
    history: files["history.csv"],
  }
}

// Returns each table by its file's name.
pub fn Tables.files(self) -> Map<Text, Text> {
  var files: Map<Text, Text> = Map.of_pairs([
    ("county.csv", @county),
    ("products.csv", @products),
    ("advice.csv", @advice),
    ("credits.csv", @credits),
    ("fields.csv", @fields),
    ("history.csv", @history),
  ])
  if @passes is some(passes) { files["passes.csv"] = passes }
  files
}

// Reads the tables and builds their report as main does, but with no disk.
pub fn Tables.report(self, date: Str = "2027-03-15") -> Report {
  known = county.read(@county, @products, @advice, @credits, @passes?.bytes)
  report.build(known, farms.read(@fields, @history, known, day(date).year), day(date))
}

// Returns each page by its path in the output folder.
pub fn pages_by_path(built: Report) -> Map<Text, Text> {
  var pages = Map<Text, Text>()
  for folder in built.folders {
    for file in folder.files {
      path = "{folder.name}/{file.name}"
      expect not pages.has(path)
      pages[path] = file.text
    }
  }

  pages
}
