// Reads the farms' fields and their histories.
import time { Date }
import ./county { County }
import ./credits { Credit, Year }
import ./names { name_key }
import ./plan { Field }
import ./soil { SoilTest }
import ./spreadsheet { Invalid, Row, Table, prefixed }
import ./units { Figure, Need }

// `fields` is by `name_key`, in the order of fields.csv.
pub data Farm { name: Text, fields: Map<Text, Field> }

pub fn read(fields: [u8], history: [u8], county: County, crop_year: Year) -> List<Farm> {
  claim before read_credit(_, _, counted_to) { counted_to == crop_year }

  var farms = read_fields(fields, county)
  add_history(edit farms, history, county, crop_year)
  farms.values()
}

fn read_fields(bytes: [u8], county: County) -> Map<Text, Farm> {
  fixed: List<Text> = ["farm", "field", "acres", "crop", "test_date"]
  required = fixed + county.readings.map(reading => "soil_{reading}")
  table = Table.parse("fields.csv", bytes, required)
  table.allow_only(required + ["schedule"] + county.nutrients.map(nutrient => "cap_{nutrient}"))

  var farms = Map<Text, Farm>()
  table.each_row(row => {
    name = row.text("farm")
    field = read_field(row, county)
    edit farm = farms.get_or_insert(name_key(name), Farm { name, fields: Map() })
    key = name_key(field.name)
    if farm.fields.has(key) {
      fail Invalid { message: "{name} has two fields named {field.name}" }
    }

    farm.fields[key] = field
  })

  if farms.is_empty() { table.refuse(["there are no fields"]) }
  farms
}

fn read_field(row: Row, county: County) -> Field {
  // No cap or reading is dropped, and none is made up for a blank cell.
  claim if succeeds {
    every nutrient in county.nutrients {
      row.says(prefixed("cap_", nutrient), result.caps.get(nutrient))
    }
  }

  claim if succeeds {
    every reading in county.readings {
      row.says(prefixed("soil_", reading), result.soil.readings.get(reading))
    }
  }

  claim if succeeds { row.says("acres", result.acres) }
  claim if succeeds {
    row.cell("crop") is some(crop) and identical(county.crops.get(name_key(crop)), result.crop)
  }

  claim if succeeds {
    if row.cell("test_date") is some(date) {
      result.soil.sampled is not none and result.soil.sampled == Date.parse(date)
    } else {
      result.soil.sampled is none
    }
  }

  claim if succeeds {
    if row.cell("schedule") is some(name) {
      result.schedule is not none
        and identical(county.schedules.get(name_key(name)), result.schedule)
    } else {
      result.schedule is none
    }
  }

  Field {
    name: row.text("field"),
    acres: row.positive_figure("acres"),
    crop: row.value("crop", "a crop in advice.csv", cell => county.crops.get(name_key(cell))),
    soil: SoilTest {
      sampled: if row.has("test_date") { row.date("test_date") } else { none },
      readings: row.figures("soil_", county.readings),
    },
    caps: row.figures("cap_", county.nutrients),
    credits: [],
    schedule: if row.has("schedule") {
      row.value(
        "schedule",
        "a schedule in passes.csv",
        cell => county.schedules.get(name_key(cell)),
      )
    } else {
      none
    },
  }
}

// What tells one row of history.csv from another, with each name as it's first spelled.
data Entry { farm: Text, field: Text, year: Int, source: Text, amount: Figure }

fn add_history(edit farms: Map<Text, Farm>, bytes: [u8], county: County, crop_year: Year) {
  columns: List<Text> = ["farm", "field", "year", "source", "amount"]
  table = Table.parse("history.csv", bytes, columns)
  table.allow_only(columns)

  var first_rows = Map<Entry, Int>()
  table.each_row(row => {
    farm_name = row.text("farm")
    field_name = row.text("field")
    edit farm = farms.get(name_key(farm_name))
      else fail Invalid { message: "fields.csv has no farm named {farm_name}" }
    edit field = farm.fields.get(name_key(field_name))
      else fail Invalid { message: "{farm_name} has no field named {field_name} in fields.csv" }
    credit = read_credit(row, county, crop_year)
    entry = Entry {
      farm: farm.name,
      field: field.name,
      year: credit.year,
      source: credit.source,
      amount: credit.amount,
    }

    if first_rows.get(entry) is some(first) {
      fail Invalid {
        message: "this repeats row {first}. Two equal spreadings go in one row, added up",
      }
    }

    first_rows[entry] = row.number
    field.credits.push(credit)
  })
}

fn read_credit(row: Row, county: County, crop_year: Year) -> Credit {
  claim if succeeds { row.says("amount", result.amount) }
  claim if succeeds {
    row.cell("year") is some(year) and year.to_int() == result.year
  }

  claim if succeeds {
    row.cell("source") is some(name)
      and county.sources.get(name_key(name)) is some(source)
      and source.name == result.source
      and identical(result.per_unit, source.by_years_ago.get(crop_year - result.year))
  }

  // A year such as 26 would otherwise pass as a credit that faded out long ago.
  year = row.whole_number("year", 1000, 9999)
  if year > crop_year {
    fail Invalid { message: "{year} is after the crop year, {crop_year}" }
  }

  source =
    row.value("source", "a source in credits.csv", cell => county.sources.get(name_key(cell)))
  credit = source.credit(year, row.figure("amount"), crop_year) else fail Invalid {
    message: "credits.csv has no row for {source.name} with years_ago {crop_year - year}",
  }

  if county.nutrients.any(nutrient => Need.of(credit.supplies(nutrient)) is none) {
    fail Invalid {
      message: "the credit is over 100000 lb/acre. Is the amount counted by the {source.unit}?",
    }
  }

  credit
}
