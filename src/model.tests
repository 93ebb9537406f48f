// Generates tables as CSV, and checks the printed pages against a slow model of the rules. The
// model counts up a pound or a bag at a time, in ten-thousandths of a pound, and calls none of the
// code.
import ./county
import ./farms
import ./report
import ./samples { day }

const nutrients: List<Text> = ["N", "P", "K"]
const unit = 10_000

// `percents` and `target` follow the order of `nutrients`.
table Bag | target: Int | percents: [Int; 3] | pounds: Int {
  urea    | 0           | [46, 0, 0]         | 50
  nitrate | 0           | [13, 0, 44]        | 55
  dap     | 1           | [18, 46, 0]        | 50
  map     | 1           | [11, 52, 0]        | 40
  tsp     | 1           | [0, 45, 0]         | 50
  starter | 2           | [6, 24, 24]        | 25
  potash  | 2           | [0, 0, 60]         | 2000
}

table Test  | date: Str    | is_usable: Bool {
  recent    | "2026-10-01" | true
  today     | "2027-03-15" | true
  last_day  | "2024-03-15" | true
  last_year | "2025-12-31" | true
  day_late  | "2024-03-14" | false
  tomorrow  | "2027-03-16" | false
  undated   | ""           | false
}

type Age = Int where 0 <= it <= 3
type Hundredths = Int where 1 <= it <= 4000
type Level = Int where 0 <= it <= 40
type Cap = Int where 0 <= it <= 170
data Spreading { years_ago: Age, tons: Hundredths }
type History = List<Spreading> where it.size <= 3
data Plot { acres: Hundredths, test: Test, level: Level, caps: [Cap?; 3], history: History }
type Plots = List<Plot> where 1 <= it.size <= 4

const advice_csv = """
  crop,nutrient,soil,from,rate
  Corn,N,,,160
  Corn,P,P,16,45
  Corn,P,P,0,90
  Corn,P,P,31,0
  Corn,K,,,70
  """

const credits_csv =
  "source,unit,years_ago,N,P,K\nManure,ton,0,3,2,4\nManure,ton,1,1.25,0.5,\nManure,ton,2,0.33,,"

fn needs_of(plot: Plot) -> List<Int> {
  advice = [160, if plot.level < 16 { 90 } else if plot.level < 31 { 45 } else { 0 }, 70]
  per_ton = [[300, 200, 400], [125, 50, 0], [33, 0, 0], [0, 0, 0]]
  List.filled_by(3, n => {
    max(advice[n] * unit - plot.history.sum(past => past.tons * per_ton[past.years_ago][n]), 0)
  })
}

fn supply(rates: Map<Bag, Int>, n: Int) -> Int {
  rates.map((bag, rate) => rate * bag.percents[n] * 100).sum()
}

fn fits_caps(rates: Map<Bag, Int>, plot: Plot) -> Bool {
  [0, 1, 2].all(n => plot.caps[n].map(cap => supply(rates, n) <= cap * unit) else true)
}

fn waits_for_blends(bags: [Bag], at: Int) -> Bool {
  bags[..at + 1].any(bag => bag.target == bags[at].target and bag is :urea | :tsp | :potash)
}

fn rates_for(plot: Plot, bags: [Bag]) -> Map<Bag, Int> {
  needs = needs_of(plot)
  var rates = Map<Bag, Int>()
  for is_second_pass in [false, true] {
    for at, bag in bags {
      if waits_for_blends(bags, at) != is_second_pass { continue }
      is_fallback = rates.any((other, rate) => other.target == bag.target and rate > 0)
      rates[bag] = 0
      while supply(rates, bag.target) < needs[bag.target] {
        rates[bag] += 1
        if fits_caps(rates, plot) { continue }
        rates[bag] -= 1
        if is_fallback and rates[bag] * bag.percents[bag.target] < 100 { rates[bag] = 0 }
        break
      }
    }
  }

  rates.retain((_, rate) => rate > 0)
  rates
}

fn hundredths(n: Int) -> Text { "{n / 100}.{(n % 100).zero_pad(2)}" }

// Returns the field's sheets in order, and then the farm's order.
fn pages_for(plots: [Plot], bags: [Bag]) -> List<Text> {
  var products = "product,for,bag_lb,N,P,K"
  for bag in bags {
    percents = bag.percents.map(percent => "{percent}").join(",")
    products.add("\n{bag.name},{nutrients[bag.target]},{bag.pounds},{percents}")
  }

  var fields = "farm,field,acres,crop,test_date,soil_P,cap_N,cap_P,cap_K"
  var history = "farm,field,year,source,amount"
  for at, plot in plots {
    caps = plot.caps.map(cap => cap.map(pounds => "{pounds}") else "").join(",")
    fields.add("\nAsh,F{at},{hundredths(plot.acres)},Corn,{plot.test.date},{plot.level},{caps}")
    for past in plot.history {
      history.add("\nAsh,F{at},{2027 - past.years_ago},Manure,{hundredths(past.tons)}")
    }
  }

  tables = county.read("county,test_valid_months\nPine,36", products, advice_csv, credits_csv)
  built = report.build(tables, farms.read(fields, history, tables, 2027), day("2027-03-15"))
  built.folders[0].files.map(file => file.text)
}

// Returns the lines between a heading and the next blank line.
fn section(page: Str, heading: Str) -> List<Str> {
  (_, some(rest)) = page.cut_text("\n{heading}\n") else return []
  rest.cut_text("\n\n").0.lines()
}

fn word(line: Str, at: Int) -> Str { line.words().get(at) else panic("the line is too short") }

// Reads the first number beside each product in a page's table.
fn printed_amounts(page: Str, heading: Str) -> Map<Bag, Int> {
  Map.of_pairs(section(page, heading).filter_map(line => {
    (try Bag.from_name(word(line, 0)), try word(line, 1).replace(",", "").to_int())
  }))
}

fn printed_shortfall(sheet: Str, nutrient: Str) -> Int {
  line = section(sheet, "SHORTFALL").first_where(line => word(line, 0) == nutrient) else return 0
  (whole, fraction) = word(line, 2).cut('.')
  "{whole}{(fraction else "").pad_end(4, '0')}".to_int() else panic("that isn't a number")
}

test "the printed rates, shortfalls and bags match the model" (plots: Plots, listed: List<Bag>) {
  bags = Set.of(listed).keys()
  pages = pages_for(plots, bags)

  var farm_hundredths = Map<Bag, Int>()
  for at, plot in plots {
    sheet = pages[at]
    if not plot.test.is_usable {
      expect sheet.starts_with("SOIL TEST REQUEST") and not sheet.contains("lb")
      continue
    }

    rates = printed_amounts(sheet, "WHAT TO SPREAD")
    expect fits_caps(rates, plot)
    expect rates == rates_for(plot, bags)
    for n, need in needs_of(plot) {
      expect printed_shortfall(sheet, nutrients[n]) == max(need - supply(rates, n), 0)
    }

    for bag, rate in rates { farm_hundredths.get_or_insert(bag, 0) += rate * plot.acres }
  }

  var expected = Map<Bag, Int>()
  for bag, needed in farm_hundredths {
    expected[bag] = 0
    while expected[bag] * bag.pounds * 100 < needed { expected[bag] += 1 }
  }

  expect printed_amounts(pages[plots.size], "WHAT TO BUY") == expected
}
