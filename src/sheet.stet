// Writes one field's sheet: first what to do, and then the arithmetic behind it.
import ./advice { Lookup }
import ./credits { Credit }
import ./mix { Bound, Dose, supplied, supplied_in }
import ./page { Page }
import ./plan { Balance, Field, Plan, Season }
import ./shortfalls
import ./soil { SoilTest, TestProblem }
import ./units { Pounds, Rate, pounds, show }

pub fn write(plan: Plan, farm: Str, county: Str, season: Season) -> Text {
  proved require identical(plan.season, season)

  field = plan.field
  title = if plan.outcome is :needs_test(_) { "SOIL TEST REQUEST" } else { "FERTILIZER SHEET" }
  var sheet = Page("{title}: {field.name}", [
    ["Farm", farm],
    ["Acres", show(field.acres)],
    ["Crop", "{field.crop.name}, {season.date.year}"],
    ["Soil test", describe_test(field.soil)],
    ["Prepared", "{season.date}, from the tables of {county}"],
  ])

  match plan.outcome {
    :needs_test(problem) => add_request(edit sheet, field, problem, season)
    :rates(balances, doses) => {
      add_rates(edit sheet, field, doses)
      add_shortfalls(edit sheet, plan)
      add_balances(edit sheet, field, balances)
      add_advice(edit sheet, balances)
      add_credits(edit sheet, field.credits, balances)
      add_doses(edit sheet, field, doses)
    }
  }

  sheet.finish()
}

fn describe_test(test: SoilTest) -> Text {
  readings = test.readings.map((name, level) => "{name} {show(level)}").join(", ")
  date = test.sampled.map(sampled => "{sampled}")
    else if readings.is_empty() { "none" } else { "no date" }
  if readings.is_empty() { date } else { "{date} ({readings})" }
}

pub fn describe_problem(problem: TestProblem, season: Season) -> Text {
  match problem {
    :missing => "there is no soil test on file"
    :undated => "the soil test has no date"
    :future(sampled) => "the soil test is dated {sampled}, which is after {season.date}"
    :outdated(sampled) => {
      "the soil test of {sampled} is over {season.test_valid_months.with_noun("month", "months")} old"
    }
    :incomplete(lacks) => "the soil test has no reading for {lacks.join(", ")}"
  }
}

fn add_request(edit sheet: Page, field: Field, problem: TestProblem, season: Season) {
  sheet.heading("PLEASE HAVE THIS FIELD'S SOIL TESTED")
  sheet.say("No rate is given, because {describe_problem(problem, season)}.")
  readings = field.crop.readings()
  if not readings.is_empty() { sheet.say("Ask the lab for: {readings.join(", ")}.") }
  sheet.say("Send the results to your adviser. Until then, this field isn't in the farm's order.")
}

fn add_rates(edit sheet: Page, field: Field, doses: [Dose]) {
  sheet.heading("WHAT TO SPREAD")
  var rows: List<List<Text>> = [["Product", "lb/acre", "lb for the field"]]
  for dose in doses {
    if dose.rate > 0 {
      rows.push([dose.product.name, show(dose.rate), show(field.pounds_of(dose))])
    }
  }

  if rows.size > 1 { sheet.table(rows) } else { sheet.say("Nothing.") }
}

fn add_shortfalls(edit sheet: Page, plan: Plan) {
  found = shortfalls.of(plan)
  if not found.is_empty() { sheet.heading("SHORTFALL") }
  for shortfall in found { sheet.say("{shortfall.describe()}.") }
}

fn add_balances(edit sheet: Page, field: Field, balances: [Balance]) {
  sheet.heading("NUTRIENTS, IN LB/ACRE")
  sheet.table([
    row("", balances, balance => balance.nutrient),
    row("County advice (1)", balances, balance => show(balance.advice.rate)),
    row("Less credits (2)", balances, balance => show(balance.credit)),
    row("Need", balances, balance => show(balance.need)),
    row("Cap on fertilizer", balances, balance => {
      field.caps.get(balance.nutrient).map(cap => show(cap)) else "none"
    }),
    row("Supplied (3)", balances, balance => show(balance.supplied)),
    row("Shortfall", balances, balance => show(balance.shortfall)),
    row("Above the need", balances, balance => show(max(balance.supplied - balance.need, 0))),
  ])
}

fn row(label: Str, balances: [Balance], cell: fn(Balance) -> Text) -> List<Text> {
  var cells: List<Text> = [label]
  cells.append(balances.map(cell))
  cells
}

fn add_advice(edit sheet: Page, balances: [Balance]) {
  sheet.heading("1. COUNTY ADVICE")
  for balance in balances {
    sheet.say(
      "{balance.nutrient}: {show(balance.advice.rate)} lb/acre {describe_band(balance.advice)}"
    )
  }
}

fn describe_band(lookup: Lookup) -> Text {
  band = lookup.soil else return "on any soil"
  upper = if band.below is some(below) { "to under {show(below)}" } else { "and up" }
  "for soil {band.reading} of {show(band.level)}, in the band {show(band.from)} {upper}"
}

fn add_credits(edit sheet: Page, history: [Credit], balances: [Balance]) {
  sheet.heading("2. CREDITS")
  if history.is_empty() { sheet.say("None on file.") }
  for credit in history {
    faded = if credit.per_unit is none { ", faded out" } else { "" }
    sheet.say("{credit.source}, {credit.year}{faded}")
    for balance in balances {
      nutrient = balance.nutrient
      if credit.per_unit_of(nutrient) == 0 { continue }
      factors = "{show(credit.amount)} {credit.unit} x {show(credit.per_unit_of(nutrient))} lb"
      sheet.say("{nutrient}: {factors} = {show(credit.supplies(nutrient))} lb/acre", indent: 4)
    }
  }
}

fn add_doses(edit sheet: Page, field: Field, doses: [Dose]) {
  sheet.heading("3. PRODUCTS")
  if doses.is_empty() { sheet.say("None chosen.") }
  for at, dose in doses {
    product = dose.product
    sheet.say(
      "{product.name}, for the {show(dose.lacking)} lb/acre of {product.target} still needed"
    )
    sheet.say("Rate: {division(dose.lacking, dose, product.target, dose.full_rate)}", indent: 4)
    if dose.cut_by is some(bound) { add_cut(edit sheet, field, dose, bound, doses[..at]) }

    for nutrient, percent in product.contents {
      if dose.supplies(nutrient) == 0 { continue }
      factors = "{show(dose.rate)} x {show(percent)}%"
      sheet.say(
        "Supplies {nutrient}: {factors} = {show(dose.supplies(nutrient))} lb/acre",
        indent: 4,
      )
    }
  }
}

fn add_cut(edit sheet: Page, field: Field, dose: Dose, bound: Bound, earlier: [Dose]) {
  nutrient = bound.nutrient
  (kind, most, used) = if bound.pass is some(at) {
    ("limit", field.passes()[at].limits[nutrient], supplied_in(earlier, at, nutrient))
  } else {
    ("cap", field.caps[nutrient], supplied(earlier, nutrient))
  }

  room = pounds(most) - used
  sheet.say(
    "Room under the {nutrient} {kind}: {show(most)} - {show(used)} already supplied = {show(room)} lb/acre",
    indent: 4,
  )
  if dose.rate == 0 {
    sheet.say("That's too little, so this product isn't used.", indent: 4)
  } else {
    sheet.say("Cut to: {division(room, dose, nutrient, dose.rate)}", indent: 4)
  }
}

// Shows how an amount of a nutrient became a rate of the dose's product.
fn division(amount: Pounds, dose: Dose, nutrient: Str, rate: Rate) -> Text {
  given = dose.product.supplies(nutrient, rate)
  rounding = if given > amount {
    ", rounded up"
  } else if given < amount {
    ", rounded down"
  } else {
    ""
  }

  "{show(amount)} / {show(dose.product.contents[nutrient])}% = {show(rate)} lb/acre{rounding}"
}
