// Writes one field's sheet: first what to do, and then the arithmetic behind it.
import ./advice { Lookup }
import ./bounds { Bound }
import ./credits { Credit }
import ./doses { Dose, supplied_in }
import ./mix { crumb_left }
import ./page { Page }
import ./plan { Balance, Field, Plan, Season }
import ./products { Product }
import ./shortfalls
import ./soil { SoilTest, TestProblem }
import ./units { Figure, Pounds, Rate, pounds, show }

pub fn write(plan: Plan, farm: Str, county: Str, season: Season) -> Text {
  proved require identical(plan.season, season)

  field = plan.field
  title = if plan.outcome is :needs_test(_) { "SOIL TEST REQUEST" } else { "FERTILIZER SHEET" }
  var facts: List<List<Text>> = [
    ["Farm", farm],
    ["Acres", show(field.acres)],
    ["Crop", "{field.crop.name}, {season.date.year}"],
  ]
  if plan.shows_schedule() and field.schedule is some(schedule) {
    facts.push(["Schedule", schedule.name])
  }

  facts.push(["Soil test", describe_test(field.soil)])
  facts.push(["Prepared", "{season.date}, from the tables of {county}"])

  var sheet = Page("{title}: {field.name}", facts)
  match plan.outcome {
    :needs_test(problem) => add_request(edit sheet, field, problem, season)
    :rates(balances, doses) => {
      for pass in 0..field.passes().size { add_rates(edit sheet, field, pass, doses) }
      add_shortfalls(edit sheet, plan)
      add_balances(edit sheet, field, balances)
      add_passes(edit sheet, field, balances, doses)
      add_advice(edit sheet, balances)
      add_credits(edit sheet, field.credits, balances)
      for pass in 0..field.passes().size {
        sheet.heading(for_pass("3. PRODUCTS", field, pass))
        add_skips(edit sheet, field, pass, balances, doses, season.products)
        add_doses(edit sheet, pass, doses)
      }
    }
  }

  sheet.finish()
}

fn describe_test(test: SoilTest) -> Text {
  readings = test.readings.map((name, level) => "{name} {show(level)}").join(", ")
  date = test.sampled.map(sampled => "{sampled}")
    else if readings.is_empty() { "none" } else { "no date" }
  if readings.is_empty() { date } else { "{date} ({readings})" }
}

pub fn describe_problem(problem: TestProblem, season: Season) -> Text {
  match problem {
    :missing => "there is no soil test on file"
    :undated => "the soil test has no date"
    :future(sampled) => "the soil test is dated {sampled}, which is after {season.date}"
    :outdated(sampled) => {
      "the soil test of {sampled} is over {season.test_valid_months.with_noun("month", "months")} old"
    }
    :incomplete(lacks) => "the soil test has no reading for {lacks.join(", ")}"
  }
}

fn add_request(edit sheet: Page, field: Field, problem: TestProblem, season: Season) {
  sheet.heading("PLEASE HAVE THIS FIELD'S SOIL TESTED")
  sheet.say("No rate is given, because {describe_problem(problem, season)}.")
  readings = field.crop.readings()
  if not readings.is_empty() { sheet.say("Ask the lab for: {readings.join(", ")}.") }
  sheet.say("Send the results to your adviser. Until then, this field isn't in the farm's order.")
}

// A field that has a schedule gets the heading once for each pass.
fn for_pass(heading: Str, field: Field, pass: Size) -> Text {
  schedule = field.schedule else return heading
  "{heading}, PASS {pass + 1}: {schedule.passes[pass].name}"
}

fn add_rates(edit sheet: Page, field: Field, pass: Size, doses: [Dose]) {
  sheet.heading(for_pass("WHAT TO SPREAD", field, pass))
  var rows: List<List<Text>> = [["Product", "lb/acre", "lb for the field"]]
  for dose in doses {
    if dose.pass == pass and dose.rate > 0 {
      rows.push([dose.product.name, show(dose.rate), show(field.pounds_of(dose))])
    }
  }

  if rows.size > 1 { sheet.table(rows) } else { sheet.say("Nothing.") }
}

fn add_shortfalls(edit sheet: Page, plan: Plan) {
  found = shortfalls.of(plan)
  if not found.is_empty() { sheet.heading("SHORTFALL") }
  for shortfall in found { sheet.say("{shortfall.describe()}.") }
}

fn add_balances(edit sheet: Page, field: Field, balances: [Balance]) {
  sheet.heading("NUTRIENTS, IN LB/ACRE")
  sheet.table([
    row("", balances, balance => balance.nutrient),
    row("County advice (1)", balances, balance => show(balance.advice.rate)),
    row("Less credits (2)", balances, balance => show(balance.credit)),
    row("Need", balances, balance => show(balance.need)),
    row("Cap on fertilizer", balances, balance => show_most(field.caps, balance.nutrient)),
    row("Supplied (3)", balances, balance => show(balance.supplied)),
    row("Shortfall", balances, balance => show(balance.shortfall)),
    row("Above the need", balances, balance => show(max(balance.supplied - balance.need, 0))),
  ])
}

fn add_passes(edit sheet: Page, field: Field, balances: [Balance], doses: [Dose]) {
  schedule = field.schedule else return
  var rows: List<List<Text>> = [row("", balances, balance => balance.nutrient)]
  for at, pass in schedule.passes {
    rows.push(
      row("{pass.name} limit", balances, balance => show_most(pass.limits, balance.nutrient))
    )
    rows.push(
      row(
        "{pass.name} supplies",
        balances,
        balance => show(supplied_in(doses, at, balance.nutrient)),
      )
    )
  }

  sheet.heading("EACH PASS, IN LB/ACRE")
  sheet.table(rows)
}

fn show_most(bounds: Map<Text, Figure>, nutrient: Str) -> Text {
  bounds.get(nutrient).map(most => show(most)) else "none"
}

fn row(label: Str, balances: [Balance], cell: fn(Balance) -> Text) -> List<Text> {
  var cells: List<Text> = [label]
  cells.append(balances.map(cell))
  cells
}

fn add_advice(edit sheet: Page, balances: [Balance]) {
  sheet.heading("1. COUNTY ADVICE")
  for balance in balances {
    sheet.say(
      "{balance.nutrient}: {show(balance.advice.rate)} lb/acre {describe_band(balance.advice)}"
    )
  }
}

fn describe_band(lookup: Lookup) -> Text {
  band = lookup.soil else return "on any soil"
  upper = if band.below is some(below) { "to under {show(below)}" } else { "and up" }
  "for soil {band.reading} of {show(band.level)}, in the band {show(band.from)} {upper}"
}

fn add_credits(edit sheet: Page, history: [Credit], balances: [Balance]) {
  sheet.heading("2. CREDITS")
  if history.is_empty() { sheet.say("None on file.") }
  for credit in history {
    faded = if credit.per_unit is none { ", faded out" } else { "" }
    sheet.say("{credit.source}, {credit.year}{faded}")
    for balance in balances {
      nutrient = balance.nutrient
      if credit.per_unit_of(nutrient) == 0 { continue }
      factors = "{show(credit.amount)} {credit.unit} x {show(credit.per_unit_of(nutrient))} lb"
      sheet.say("{nutrient}: {factors} = {show(credit.supplies(nutrient))} lb/acre", indent: 4)
    }
  }
}

fn add_skips(
  edit sheet: Page,
  field: Field,
  pass: Size,
  balances: [Balance],
  doses: [Dose],
  products: [Product],
) {
  for balance in balances {
    (nutrient, need) = (balance.nutrient, balance.need)
    left = crumb_left(nutrient, need, pass, doses) else continue
    if products.any(
      product => product.target == nutrient and field.passes()[pass].allows(product.name)
    ) {
      sheet.say("Products for {nutrient} are skipped, because one was cut in an earlier pass")
      sheet.say(
        "Left: {show(need)} - {show(need - left)} already supplied = {show(left)} lb/acre",
        indent: 4,
      )
      sheet.say("That's under 1% of {show(need)}, which is too little for a trip.", indent: 4)
    }
  }
}

fn add_doses(edit sheet: Page, pass: Size, doses: [Dose]) {
  if not doses.any(dose => dose.pass == pass) { sheet.say("None chosen.") }
  for at, dose in doses {
    if dose.pass != pass { continue }
    product = dose.product
    sheet.say(
      "{product.name}, for the {show(dose.lacking)} lb/acre of {product.target} still needed"
    )
    sheet.say("Rate: {division(dose.lacking, dose, product.target, dose.full_rate)}", indent: 4)
    if product.min_rate > 0 { add_minimum(edit sheet, dose) }
    if dose.cut_by is some(bound) { add_cut(edit sheet, dose, bound, doses[..at]) }

    for nutrient, _ in product.contents {
      if dose.supplies(nutrient) == 0 { continue }
      sheet.say("Supplies {nutrient}: {multiplication(product, nutrient, dose.rate)}", indent: 4)
    }
  }
}

fn add_minimum(edit sheet: Page, dose: Dose) {
  sheet.say("Minimum: {show(dose.product.min_rate)} lb/acre", indent: 4)
  rounded = show(dose.full_rate)
  wanted = dose.product.spreadable(dose.full_rate)
  if wanted == 0 {
    sheet.say("{rounded} is under half of that, so this product is left out.", indent: 4)
  } else if wanted > dose.full_rate {
    raised = if dose.cut_by is none { "it's raised" } else { "it would be raised" }
    sheet.say(
      "{rounded} is at least half of that, so {raised} to {show(wanted)} lb/acre.",
      indent: 4,
    )
  }
}

fn add_cut(edit sheet: Page, dose: Dose, bound: Bound, earlier: [Dose]) {
  (nutrient, room) = (bound.nutrient, bound.room_after(earlier))
  used = pounds(bound.most) - room
  sheet.say(
    "Room under the {nutrient} {bound.kind.word()}: {show(bound.most)} - {show(used)} already supplied = {show(room)} lb/acre",
    indent: 4,
  )
  product = dose.product
  if product.supplies(nutrient, product.min_rate) > room {
    takes = multiplication(product, nutrient, product.min_rate)
    sheet.say("The minimum takes {takes}, so this product isn't used.", indent: 4)
  } else if dose.rate == 0 {
    sheet.say("That's too little, so this product isn't used.", indent: 4)
  } else if dose.rate == product.min_rate {
    takes = multiplication(product, nutrient, dose.rate)
    sheet.say("Cut to the minimum, which takes {takes}", indent: 4)
  } else {
    sheet.say("Cut to: {division(room, dose, nutrient, dose.rate)}", indent: 4)
  }
}

// Shows what a rate of the product gives of one of its nutrients.
fn multiplication(product: Product, nutrient: Str, rate: Rate) -> Text {
  factors = "{show(rate)} x {show(product.contents[nutrient])}%"
  "{factors} = {show(product.supplies(nutrient, rate))} lb/acre"
}

// Shows how an amount of a nutrient became a rate of the dose's product.
fn division(amount: Pounds, dose: Dose, nutrient: Str, rate: Rate) -> Text {
  given = dose.product.supplies(nutrient, rate)
  rounding = if given > amount {
    ", rounded up"
  } else if given < amount {
    ", rounded down"
  } else {
    ""
  }

  "{show(amount)} / {show(dose.product.contents[nutrient])}% = {show(rate)} lb/acre{rounding}"
}
