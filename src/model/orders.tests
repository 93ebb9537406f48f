// Checks a farm's order against what the model gives its fields. It counts up to each number of
// bags.
import ./rules { count_up }
import ./words { section, shown }
import ./world { Bag, Hundredths, Listing, hundredth, unit }

// What one field takes of a product in one pass.
pub data Portion { bag: Bag, field: Int, pass: Text, acres: Hundredths, rate: Int }

fn Portion.pounds(self) -> Int { @acres * @rate * 100 }

pub fn check_order(order: Str, products: [Listing], portions: [Portion]) {
  var rows = List<Text>()
  for product in products {
    bag = product.bag
    taken = portions.filter(portion => portion.bag == bag)
    working = section(order, "{bag.name}, by field")
    if taken.is_empty() {
      expect working == ""
      continue
    }

    needed = taken.sum(portion => portion.pounds())
    bags = count_up(bags => (bags - 1) * bag.pounds * unit < needed)
    left = bags * bag.pounds * unit - needed
    size = bag.pounds.with_commas()
    rows.push("{bag.name} {bags.with_commas()} {size} {shown(needed)} {shown(left)}")

    fields = Set.of(taken.map(portion => portion.field)).map(field => {
      own = taken.filter(portion => portion.field == field)
      (rate, pounds) = (own.sum(portion => portion.rate), own.sum(portion => portion.pounds()))
      "f{field} {shown(own[0].acres * hundredth)} {shown(rate * hundredth)} {shown(pounds)}"
    })

    expect working
      == "Field Acres x lb/acre = lb {fields.join(" ")} Total {shown(needed)} "
        + "{shown(needed)} lb / {size} lb a bag = {bags.with_noun("bag", "bags")}"
        + if left == 0 { "" } else { ", rounded up" }
  }

  expect section(order, "WHAT TO BUY").cut_text(" Spread only").0
    == if rows.is_empty() {
      "Nothing."
    } else {
      "Product Bags lb a bag lb needed lb left over {rows.join(" ")}"
    }
}

// `passes` has the names of those on the farm's sheets.
pub fn check_deliveries(order: Str, products: [Listing], portions: [Portion], passes: Set<Text>) {
  is_split = passes.any(name => name != "Any time")
  expect order.lines().filter_map(line => Text(try line.strip_prefix("TO DELIVER: ")))
    == passes.keys().filter(_ => is_split)
  if not is_split { return }

  for pass in passes {
    var rows = List<Text>()
    for product in products {
      taken = portions.filter(portion => portion.bag == product.bag and portion.pass == pass)
      if not taken.is_empty() {
        rows.push("{product.bag.name} {shown(taken.sum(portion => portion.pounds()))}")
      }
    }

    expect section(order, "TO DELIVER: {pass}")
      == if rows.is_empty() { "Nothing." } else { "Product lb needed {rows.join(" ")}" }
  }
}
