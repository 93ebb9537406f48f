// Plans every farm, and names the files that its pages go in.
import time { Date }
import unicode
import ./county { County }
import ./farms { Farm }
import ./names { name_key }
import ./plan { Plan, Season }
import ./sheet
import ./shopping_list

// Leaves room for a prefix and a suffix within the 255 bytes that disks allow.
const max_stem_bytes = 100

pub data File { name: Text, text: Text }
pub data Folder { name: Text, files: List<File> }

// `summary` tells the adviser which fields need attention.
pub data Report { folders: List<Folder>, summary: Text }

spec fn is_season_of(season: Season, county: County, date: Date) -> Bool {
  season.date == date
    and season.test_valid_months == county.test_valid_months
    and identical(season.products, county.products)
}

// There is a plan for each of the farm's fields, as it was read, and no other.
spec fn are_plans_of(plans: [Plan], farm: Farm) -> Bool {
  plans.size == farm.fields.size
    and every at, entry in farm.fields.entry_list() { identical(plans[at].field, entry.value) }
}

pub fn build(county: County, farms: [Farm], date: Date) -> Report {
  claim before write_pages(plans, name, _, season) {
    is_season_of(season, county, date)
      and any farm in farms { farm.name == name and are_plans_of(plans, farm) }
  }

  claim never uses sheet.write except [write_pages]
  claim never uses shopping_list.write except [write_pages]
  claim if succeeds {
    result.folders.size == farms.size
      and every at, farm in farms { result.folders[at].files.size == farm.fields.size + 1 }
  }

  season = Season { date, test_valid_months: county.test_valid_months, products: county.products }
  var folders = List<Folder>(), summary = "", stems = Set<Text>()
  for farm in farms {
    plans = farm.fields.map((_, field) => Plan(field, season))
    files = write_pages(plans, farm.name, county.name, season)
    folders.push(Folder { name: unique_stem(farm.name, edit stems), files })
    summary.add(summarize(plans, farm.name, season))
  }

  Report { folders, summary }
}

fn write_pages(plans: [Plan], farm: Str, county: Str, season: Season) -> List<File> {
  proved require every plan in plans { identical(plan.season, season) }
  claim if succeeds {
    result.size == plans.size + 1
      and (every at, plan in plans { result[at].text == sheet.write(plan, farm, county, season) })
      and result[plans.size].text == shopping_list.write(plans, farm, county, season)
  }

  var files = List<File>(), stems = Set<Text>()
  for plan in plans {
    name = "field-{unique_stem(plan.field.name, edit stems)}.txt"
    files.push(File { name, text: sheet.write(plan, farm, county, season) })
  }

  files.push(File { name: "order.txt", text: shopping_list.write(plans, farm, county, season) })
  files
}

fn summarize(plans: [Plan], farm: Str, season: Season) -> Text {
  requests = plans.count(plan => plan.outcome is :needs_test(_))
  var summary = "{farm}: {(plans.size - requests).with_noun("sheet", "sheets")}"
  if requests > 0 {
    summary.add(", {requests.with_noun("soil test request", "soil test requests")}")
  }

  summary.add("\n")
  for warning in shopping_list.warnings(plans, season) { summary.add("  {warning}\n") }
  summary
}

// Turns a name into one that's safe for a file, and that isn't among those `taken`.
fn unique_stem(name: Str, edit taken: Set<Text>) -> Text {
  claim not (old taken).has(result) and taken.has(result) and taken.has_all(old taken)

  stem = file_stem(name)
  var candidate = copy stem, number = 1
  while taken.has(candidate) {
    number += 1
    candidate = "{stem}-{number}"
  }

  _ = taken.add(candidate)
  candidate
}

fn file_stem(name: Str) -> Text {
  var spaced = ""
  for c in name_key(name).chars {
    if unicode.is_letter(c) or c.is_digit() { spaced.push_char(c) } else { spaced.push(' ') }
  }

  stem = spaced.first_bytes(max_stem_bytes).words().list().join("-")
  if stem.is_empty() { "unnamed" } else { stem }
}

test "a file's name is safe, and is never shared" {
  var taken = Set<Text>()
  names: List<Text> = [
    "North 40",
    "north/40",
    "North 40 2",
    "../..",
    "?",
    "Côte d'Or",
    "x".repeat(300),
  ]
  expect names.map(name => unique_stem(name, edit taken)) == [
    "north-40",
    "north-40-2",
    "north-40-2-2",
    "unnamed",
    "unnamed-2",
    "côte-d-or",
    "x".repeat(100),
  ]
}
