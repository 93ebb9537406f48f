// Writes a farm's order: first the bags to buy, and then how they add up from its fields.
import ./deliveries { Delivery }
import ./order { Line }
import ./page { Page }
import ./plan { Plan, Season }
import ./sheet
import ./shortfalls { Shortfall }
import ./soil { TestProblem }
import ./units { show }

pub fn write(plans: [Plan], farm: Str, county: Str, season: Season) -> Text {
  proved require every plan in plans { identical(plan.season, season) }

  lines = order.combine(plans, season.products)
  var list = Page("FERTILIZER ORDER: {farm}", [
    ["Fields", plans.size.with_commas()],
    ["Prepared", "{season.date}, from the tables of {county}"],
  ])

  add_bags(edit list, lines)
  notes = warnings(plans, season)
  if not notes.is_empty() { list.heading("PLEASE NOTE") }
  for note in notes { list.say(note) }
  for delivery in deliveries.of(plans) { add_delivery(edit list, delivery, lines) }
  for line in lines { add_shares(edit list, line, plans) }

  list.finish()
}

// Returns a sentence for each field that needs a soil test, and for each shortfall.
pub fn warnings(plans: [Plan], season: Season) -> List<Text> {
  claim every plan in plans {
    if plan.outcome is :needs_test(problem) {
      result.has(needs_test_warning(plan, problem, season))
    }
  }

  claim every plan in plans {
    every shortfall in shortfalls.of(plan) { result.has(shortfall_warning(plan, shortfall)) }
  }

  var sentences = List<Text>()
  for plan in plans {
    if plan.outcome is :needs_test(problem) {
      sentences.push(needs_test_warning(plan, problem, season))
    }

    for shortfall in shortfalls.of(plan) { sentences.push(shortfall_warning(plan, shortfall)) }
  }

  sentences
}

fn needs_test_warning(plan: Plan, problem: TestProblem, season: Season) -> Text {
  "{plan.field.name}: not in the order, because {sheet.describe_problem(problem, season)}."
}

fn shortfall_warning(plan: Plan, shortfall: Shortfall) -> Text {
  "{plan.field.name}: {shortfall.describe()}."
}

fn add_bags(edit list: Page, lines: [Line]) {
  list.heading("WHAT TO BUY")
  if lines.is_empty() {
    list.say("Nothing.")
    return
  }

  var rows: List<List<Text>> = [["Product", "Bags", "lb a bag", "lb needed", "lb left over"]]
  for line in lines {
    rows.push([
      line.product.name,
      line.bags.with_commas(),
      show(line.product.bag_pounds),
      line.pounds.show(),
      show(line.left_over()),
    ])
  }

  list.table(rows)
  list.say("Spread only the rates on each field's sheet, and keep what is left over.")
}

fn add_delivery(edit list: Page, delivery: Delivery, lines: [Line]) {
  var rows: List<List<Text>> = [["Product", "lb needed"]]
  for line in lines {
    name = line.product.name
    if delivery.pounds.get(name) is some(pounds) { rows.push([name, pounds.show()]) }
  }

  list.heading("TO DELIVER: {delivery.pass}")
  if rows.size > 1 { list.table(rows) } else { list.say("Nothing.") }
}

fn add_shares(edit list: Page, line: Line, plans: [Plan]) {
  product = line.product.name
  var rows: List<List<Text>> = [["Field", "Acres", "x lb/acre", "= lb"]]
  for plan in plans {
    rate = plan.rate_of(product)
    if rate == 0 { continue }
    rows.push([plan.field.name, show(plan.field.acres), show(rate), show(plan.pounds_of(product))])
  }

  rows.push(["Total", "", "", line.pounds.show()])

  list.heading("{product}, by field")
  list.table(rows)
  rounding = if line.left_over() > 0 { ", rounded up" } else { "" }
  bags = "{line.bags.with_commas()} {if line.bags == 1 { "bag" } else { "bags" }}"
  list.say("{line.pounds.show()} lb / {show(line.product.bag_pounds)} lb a bag = {bags}{rounding}")
}
