// Generates tables as CSV, and checks the printed pages against a slow model of the rules. The
// model counts up to each rate and number of bags, and calls none of the code. It counts a rate in
// hundredths of a pound, and other pounds in millionths.
import ./tables { Tables, pages_by_path }

const unit = 1_000_000
const hundredth = 10_000

// `top_advice` is corn's, in hundredths of a pound. Each array of five is in this order.
table Nutrient | symbol: Str | top_advice: Int {
  nitrogen     | "N"         | 16_000
  phosphate    | "P"         | 9000
  potash       | "K"         | 7000
  sulfur       | "S"         | 1200
  zinc         | "Zn"        | 75
}

table Bag | target: Nutrient | percents: [Int; 5] | pounds: Int {
  urea    | :nitrogen        | [46, 0, 0, 0, 0]   | 50
  nitrate | :nitrogen        | [13, 0, 44, 0, 0]  | 55
  dap     | :phosphate       | [18, 46, 0, 0, 0]  | 50
  map     | :phosphate       | [11, 52, 0, 0, 0]  | 40
  tsp     | :phosphate       | [0, 45, 0, 0, 0]   | 50
  starter | :potash          | [6, 24, 24, 0, 0]  | 25
  potash  | :potash          | [0, 0, 60, 0, 0]   | 2000
  ams     | :sulfur          | [21, 0, 0, 24, 0]  | 51
  gypsum  | :sulfur          | [0, 0, 0, 17, 0]   | 40
  zinc    | :zinc            | [0, 0, 0, 1, 35]   | 10
}

// A test was taken so many halves of the county's limit ago, and then so many days later.
table Test   | halves: Int | days: Int | is_usable: Bool {
  recent     | 0           | -1        | true
  today      | 0           | 0         | true
  halfway    | 1           | 0         | true
  last_day   | 2           | 0         | true
  day_early  | 2           | 1         | true
  day_late   | 2           | -1        | false
  tomorrow   | 0           | 1         | false
  undated    | 0           | 0         | false
  incomplete | 0           | 0         | false
}

type Share = Int where 1 <= it <= 10_000
type Age = Int where 0 <= it <= 3
type Hundredths = Int where 1 <= it <= 4000
type Level = Int where 0 <= it <= 40
type Cap = Int where 0 <= it <= 170
type Fraction = Int where 0 <= it <= 99

// A minimum that's `near` is so many thousandths under the rate that gives corn's top advice, so
// that a `near` limit may have just room for it.
type Minimum = plain(Cap, Fraction) | small(Hundredths) | near(Level)

// `change` gives one of the bag's nutrients any other share, in hundredths of a percent. The one
// that it's for keeps at least 1%, since less is refused.
data Listing { bag: Bag, change: (Nutrient, Share)?, minimum: Minimum? }
data Spreading { years_ago: Age, tons: Hundredths }
type History = List<Spreading> where it.size <= 3
type Owner = ash | oak

// A limit that's `near` is so many thousandths under corn's top advice, to leave crumbs and
// slivers.
type Limit = plain(Cap, Fraction) | near(Level)

// A trip allows every product if `barred` has all of the county's, or none of them.
type Stage = fall | planting | sidedress | late
data Trip { stage: Stage, barred: List<Bag>, limits: [Limit?; 5] }
type Trips = List<Trip> where 1 <= it.size <= 6
type Pick = Int where 0 <= it <= 1

data Plot {
  owner: Owner,
  acres: Hundredths,
  is_oats: Bool,
  test: Test,
  level: Level,
  caps: [(Cap, Fraction)?; 5],
  history: History,
  beans_years_ago: Age,  // 0 if there were no beans.
  schedule: Pick?,
}

type Plots = List<Plot> where 1 <= it.size <= 4
type Year = Int where 2020 <= it <= 2040
type Month = Int where 1 <= it <= 12
type Day = Int where 2 <= it <= 27  // So that a day either side is in the same month.
type Months = Int where 1 <= it <= 120

pub data World {
  plots: Plots,
  listed: List<Listing>,
  schedules: [Trips; 2],
  year: Year,
  month: Month,
  day: Day,
  months: Months,
}

const advice_csv = """
  crop,nutrient,soil,from,rate
  Corn,N,,,160
  Corn,P,P,16,45
  Oats,N,P,0,60.5
  Corn,P,P,0,90
  Corn,P,P,31,0
  Corn,K,,,70
  Corn,S,,,12
  Corn,Zn,,,0.75
  Oats,N,P,20.5,40
  Oats,P,,,30
  Oats,K,,,0
  Oats,S,,,0
  Oats,Zn,,,0
  """

const credits_csv = """
  source,unit,years_ago,N,P,K,Zn,S
  Manure,ton,0,3,2,4,0.01,0.2
  Manure,ton,1,1.25,0.5,,,
  Manure,ton,2,0.33,,,,
  Beans,crop,2,10,,,,
  Beans,crop,1,40,,,,
  """

// These are by years ago. Manure's are in hundredths of a pound, by nutrient.
const beans_nitrogen = [0, 40, 10, 0]

const manure_per_ton = [
  [300, 200, 400, 20, 1],
  [125, 50, 0, 0, 0],
  [33, 0, 0, 0, 0],
  [0, 0, 0, 0, 0],
]

fn Listing.share(self, n: Nutrient) -> Int {
  share = if @change is some((changed, to)) and changed == n {
    to
  } else {
    @bag.percents[Int(n)] * 100
  }

  if n == @bag.target { max(share, 100) } else { share }
}

fn Listing.least(self) -> Int {
  minimum = @minimum else return 0
  match minimum {
    :plain(whole, part) => whole * 100 + part
    :small(rate) => rate
    :near(under) => @bag.target.top_advice * (1000 - under) / (10 * @bag.percents[Int(@bag.target)])
  }
}

fn World.products(self) -> List<Listing> { Map.of(@listed, each => (each.bag, each)).values() }

fn World.trips(self, schedule: Int) -> List<Trip> {
  Map.of(@schedules[schedule], trip => (trip.stage, trip)).values()
}

// A field with no schedule gets everything in one trip.
fn World.trips_for(self, plot: Plot) -> List<Trip> {
  schedule = plot.schedule else return [Trip { stage: :fall, barred: [], limits: [none; 5] }]
  @trips(schedule)
}

fn Trip.products(self, listed: [Listing]) -> List<Listing> {
  allowed = listed.filter(product => not @barred.has(product.bag))
  if allowed.is_empty() { copy listed } else { allowed }
}

fn Trip.limit(self, n: Nutrient) -> Int? {
  match try @limits[Int(n)] {
    :plain(whole, part) => whole * unit + part * hundredth
    :near(under) => n.top_advice * (1000 - under) / 1000 * hundredth
  }
}

fn Plot.advice(self, n: Nutrient) -> Int {
  if @is_oats {
    return [if @level <= 20 { 6050 * hundredth } else { 40 * unit }, 30 * unit, 0, 0, 0][Int(n)]
  }

  phosphate = if @level < 16 { 90 } else if @level < 31 { 45 } else { 0 }
  [160 * unit, phosphate * unit, 70 * unit, 12 * unit, 75 * hundredth][Int(n)]
}

// A row that repeats another is refused, so each spreading is listed once.
fn Plot.spreadings(self) -> List<Spreading> { Set.of(@history).keys() }

fn Plot.credit(self, n: Nutrient) -> Int {
  beans = if n is :nitrogen { beans_nitrogen[@beans_years_ago] } else { 0 }
  beans * unit + @spreadings().sum(past => past.tons * manure_per_ton[past.years_ago][Int(n)] * 100)
}

fn Plot.need(self, n: Nutrient) -> Int { max(@advice(n) - @credit(n), 0) }

fn Plot.cap(self, n: Nutrient) -> Int? {
  @caps[Int(n)].map(((whole, part)) => whole * unit + part * hundredth)
}

// Returns the largest number that passes, of those that pass up to a point.
fn count_up(passes: fn(Int) -> Bool) -> Int {
  var count = 0
  for stride in [1_000_000, 100_000, 10_000, 1000, 100, 10, 1] {
    while passes(count + stride) { count += stride }
  }

  count
}

// The step goes by how many digits the exact rate has before its point.
fn step_for(lacking: Int, share: Int) -> Int {
  whole_pounds = count_up(pounds => pounds * 100 * share <= lacking)
  match "{whole_pounds}".size {
    1 => 1
    2 => 10
    else => 100
  }
}

type Stop = cap(Nutrient) | limit(Nutrient, pass: Int)

// `rounded` is the rate that covers `lacking`, before any raise or cut. If the rate is cut,
// `stopped_by` is the first cap that's broken by the next rate above the most that fits, or else
// the first such limit.
data Turn { product: Listing, pass: Int, lacking: Int, rounded: Int, rate: Int, stopped_by: Stop? }

fn supply(turns: [Turn], n: Nutrient) -> Int {
  turns.sum(turn => turn.rate * turn.product.share(n))
}

fn in_pass(turns: [Turn], pass: Int) -> List<Turn> { turns.filter(turn => turn.pass == pass) }

fn broken(plot: Plot, trip: Trip, pass: Int, turns: [Turn], product: Listing, rate: Int) -> Stop? {
  for n in Nutrient.all {
    if plot.cap(n) is some(cap) and supply(turns, n) + rate * product.share(n) > cap {
      return :cap(n)
    }
  }

  this_pass = in_pass(turns, pass)
  for n in Nutrient.all {
    if trip.limit(n) is some(limit) and supply(this_pass, n) + rate * product.share(n) > limit {
      return :limit(n, pass)
    }
  }

  none
}

// Returns the nutrients whose products a pass skips, after these turns.
fn crumbs(plot: Plot, earlier: [Turn]) -> List<Nutrient> {
  Nutrient.all.filter(n => {
    left = plot.need(n) - supply(earlier, n)
    earlier.any(turn => turn.product.bag.target == n and turn.stopped_by is not none)
      and 0 < left < plot.need(n).ceil_div(100)
  })
}

fn waits_for_blends(products: [Listing], at: Int) -> Bool {
  products[..at + 1].any(product => {
    product.bag.target == products[at].bag.target
      and Nutrient.all.count(n => product.share(n) > 0) == 1
  })
}

fn turns_for(plot: Plot, listed: [Listing], trips: [Trip]) -> List<Turn> {
  var turns = List<Turn>()
  for pass, trip in trips {
    products = trip.products(listed)
    skipped = crumbs(plot, turns)
    for is_topping_up in [false, true] {
      for at, product in products {
        target = product.bag.target
        if waits_for_blends(products, at) == is_topping_up
            and plot.need(target) > supply(turns, target)
            and not skipped.has(target) {
          turns.push(turn_of(product, plot, trip, pass, turns))
        }
      }
    }
  }

  turns
}

fn turn_of(product: Listing, plot: Plot, trip: Trip, pass: Int, turns: [Turn]) -> Turn {
  target = product.bag.target
  lacking = plot.need(target) - supply(turns, target)
  step = step_for(lacking, product.share(target))
  least = product.least()
  rounded = step * count_up(steps => (steps - 1) * step * product.share(target) < lacking)
  if rounded < least.ceil_div(2) {
    return Turn { product, pass, lacking, rounded, rate: 0, stopped_by: none }
  }

  wanted = if rounded < least { least } else { rounded }
  if broken(plot, trip, pass, turns, product, wanted) is none {
    return Turn { product, pass, lacking, rounded, rate: wanted, stopped_by: none }
  }

  // A cut stops at a whole step or at the minimum.
  whole = step * count_up(steps => broken(plot, trip, pass, turns, product, steps * step) is none)
  has_room = broken(plot, trip, pass, turns, product, least) is none
  var rate = if has_room { max(whole, least) } else { 0 }
  next = if has_room { whole + step } else { min(whole + step, least) }
  stopped_by = broken(plot, trip, pass, turns, product, next)
  is_fallback = turns.any(
    turn => turn.product.bag.target == target and turn.rate > 0 and turn.stopped_by == stopped_by
  )
  if is_fallback and rate * product.share(target) < unit { rate = 0 }
  Turn { product, pass, lacking, rounded, rate, stopped_by }
}

fn hundredths(n: Int) -> Text { "{n / 100}.{(n % 100).zero_pad(2)}" }

// Writes millionths as a page does.
fn shown(n: Int) -> Text {
  var fraction = ".{(n % unit).zero_pad(6)}"
  while fraction.ends_with("0") or fraction == "." { _ = fraction.pop() }
  "{(n / unit).with_commas()}{fraction}"
}

fn World.date_of(self, months_ago: Int, days_later: Int) -> Text {
  month = @year * 12 + @month - 1 - months_ago
  "{month / 12}-{(month % 12 + 1).zero_pad(2)}-{(@day + days_later).zero_pad(2)}"
}

pub fn World.date(self) -> Text { @date_of(0, 0) }

fn World.sampled(self, test: Test) -> Text {
  if test is :undated { "" } else { @date_of(@months * test.halves / 2, test.days) }
}

fn cells(most: fn(Nutrient) -> Int?) -> Text {
  Nutrient.all.map(n => most(n).map(pounds => hundredths(pounds / hundredth)) else "").join(",")
}

pub fn World.tables(self) -> Tables {
  var products = "product,for,bag_lb,N,P,K,S,Zn,min_rate"
  for product in @products() {
    bag = product.bag
    percents = Nutrient.all.map(n => hundredths(product.share(n))).join(",")
    products.add("\n{bag.name},{bag.target.symbol},{bag.pounds},{percents},")
    if product.minimum is not none { products.add(hundredths(product.least())) }
  }

  // The schedules' rows alternate, and a cell lists its products backwards.
  var passes = "schedule,pass,products,limit_N,limit_P,limit_K,limit_S,limit_Zn"
  for at in 0..Stage.all.size {
    for schedule in 0..2 {
      trips = @trips(schedule)
      trip = trips.get(at) else continue
      allowed = trip.products(@products()).reversed().map(product => Text(product.bag.name))
      cell = if trip.barred.is_empty() { "" } else { allowed.join(";") }
      passes.add("\ns{schedule},{trip.stage.name},{cell},{cells(n => trip.limit(n))}")
    }
  }

  var fields = "farm,field,acres,crop,test_date,soil_P,cap_N,cap_P,cap_K,cap_S,cap_Zn,schedule"
  var history = "farm,field,year,source,amount"
  for at, plot in @plots {
    name = "{plot.owner.name},f{at}"
    crop = if plot.is_oats { "Oats" } else { "Corn" }
    level = if plot.test is :incomplete { "" } else { "{plot.level}" }
    caps = cells(n => plot.cap(n))
    fields.add("\n{name},{hundredths(plot.acres)},{crop},{@sampled(plot.test)},{level},{caps},")
    if plot.schedule is some(schedule) { fields.add("s{schedule}") }
    if plot.beans_years_ago > 0 {
      history.add("\n{name},{@year - plot.beans_years_ago},Beans,1")
    }

    for past in plot.spreadings() {
      history.add("\n{name},{@year - past.years_ago},Manure,{hundredths(past.tons)}")
    }
  }

  county = "county,test_valid_months\nPine,{@months}"
  Tables { county, products, advice: advice_csv, credits: credits_csv, passes, fields, history }
}

fn World.excuse(self, test: Test) -> Text {
  match test {
    :undated => "the soil test has no date"
    :incomplete => "the soil test has no reading for P"
    :tomorrow => "the soil test is dated {@sampled(test)}, which is after {@date()}"
    else => "the soil test of {@sampled(test)} is over {@months.with_noun("month", "months")} old"
  }
}

// Any limits are those of the trip.
fn stops_in_words(stops: [Stop], trip: Trip) -> Text {
  var caps = List<Text>(), limits = List<Text>()
  for stop in stops {
    match stop {
      :cap(n) => caps.push(n.symbol)
      :limit(n, _) => limits.push(n.symbol)
    }
  }

  on_caps = "the cap on {caps.join(" and ")}"
  on_limits = "the {trip.stage.name} limit on {limits.join(" and ")}"
  if limits.is_empty() { return on_caps }
  if caps.is_empty() { on_limits } else { "{on_caps} and {on_limits}" }
}

// Pens each product in at its minimum, one at a time, and returns all that any of them breaks.
fn broken_by_pen(plot: Plot, trips: [Trip], turns: [Turn], left_out: [Turn]) -> List<Stop> {
  var stops = List<Stop>()
  for n in Nutrient.all {
    for turn in left_out {
      penned = turns + [Turn { ..turn, rate: turn.product.least() }]
      if plot.cap(n) is some(cap) and supply(penned, n) > cap { _ = stops.push_unique(:cap(n)) }

      if trips[turn.pass].limit(n) is some(limit)
          and supply(in_pass(penned, turn.pass), n) > limit {
        _ = stops.push_unique(:limit(n, turn.pass))
      }
    }
  }

  stops
}

fn cause_of(n: Nutrient, plot: Plot, trips: [Trip], turns: [Turn]) -> Text {
  tried = turns.filter(turn => turn.product.bag.target == n)
  last = tried.last()
    else return if plot.schedule is none {
      "no product is listed for it"
    } else {
      "its schedule has no product for it"
    }

  stops = Set.of(in_pass(tried, last.pass).filter_map(turn => turn.stopped_by)).keys()
  if not stops.is_empty() { return "of {stops_in_words(stops, trips[last.pass])}" }
  hidden = broken_by_pen(plot, trips, turns, in_pass(tried, last.pass))
  if hidden.is_empty() { return "that is too little to spread" }
  "that is too little to spread, and the minimum would break {stops_in_words(hidden, trips[last.pass])}"
}

fn shortfalls_of(plot: Plot, trips: [Trip], turns: [Turn]) -> List<Text> {
  Nutrient.all.filter(n => plot.need(n) > supply(turns, n)).map(n => {
    cause = cause_of(n, plot, trips, turns)
    "{n.symbol} is {shown(plot.need(n) - supply(turns, n))} lb/acre short, because {cause}."
  })
}

// Returns the words between a heading and the next blank line, however they're laid out.
fn section(page: Str, heading: Str) -> Text {
  (_, some(rest)) = page.cut_text("\n{heading}\n") else return ""
  rest.cut_text("\n\n").0.words().list().join(" ")
}

fn nutrient_headings() -> Text { Nutrient.all.map(n => Text(n.symbol)).join(" ") }

fn by_nutrient(label: Str, amount: fn(Nutrient) -> Int?) -> Text {
  "{label} {Nutrient.all.map(n => amount(n).map(pounds => shown(pounds)) else "none").join(" ")}"
}

fn rates_table(plot: Plot, turns: [Turn]) -> Text {
  rows = turns.filter(turn => turn.rate > 0).map(turn => {
    "{turn.product.bag.name} {shown(turn.rate * hundredth)} {shown(turn.rate * plot.acres * 100)}"
  })

  if rows.is_empty() { "Nothing." } else { "Product lb/acre lb for the field {rows.join(" ")}" }
}

fn check_passes(sheet: Str, plot: Plot, listed: [Listing], trips: [Trip], turns: [Turn]) {
  var table = nutrient_headings()
  for pass, trip in trips {
    (name, own) = (trip.stage.name, in_pass(turns, pass))
    expect Nutrient.all.all(n => trip.limit(n).map(limit => supply(own, n) <= limit) else true)
    expect section(sheet, "WHAT TO SPREAD, PASS {pass + 1}: {name}") == rates_table(plot, own)
    expect section(sheet, "3. PRODUCTS, PASS {pass + 1}: {name}")
      == skips_working(plot, trip.products(listed), turns.filter(turn => turn.pass < pass))
        + products_working(plot, trips, turns, pass)
    table.add(" {by_nutrient("{name} limit", n => trip.limit(n))}")
    table.add(" {by_nutrient("{name} supplies", n => supply(own, n))}")
  }

  expect section(sheet, "EACH PASS, IN LB/ACRE") == table
  expect sheet.count("WHAT TO SPREAD") == trips.size
}

fn check_sheet(sheet: Str, plot: Plot, listed: [Listing], trips: [Trip], turns: [Turn]) {
  expect Nutrient.all.all(n => plot.cap(n).map(cap => supply(turns, n) <= cap) else true)
  expect turns.all(turn => turn.rate == 0 or turn.rate >= turn.product.least())

  if plot.schedule is some(schedule) {
    expect sheet.contains("\nSchedule   s{schedule}\n")
    check_passes(sheet, plot, listed, trips, turns)
  } else {
    expect not sheet.contains("Schedule") and not sheet.contains("PASS")
    expect section(sheet, "WHAT TO SPREAD") == rates_table(plot, turns)
    expect section(sheet, "3. PRODUCTS") == products_working(plot, trips, turns, 0)
  }

  expect section(sheet, "SHORTFALL") == shortfalls_of(plot, trips, turns).join(" ")
  expect section(sheet, "NUTRIENTS, IN LB/ACRE")
    == [
      nutrient_headings(),
      by_nutrient("County advice (1)", n => plot.advice(n)),
      by_nutrient("Less credits (2)", n => plot.credit(n)),
      by_nutrient("Need", n => plot.need(n)),
      by_nutrient("Cap on fertilizer", n => plot.cap(n)),
      by_nutrient("Supplied (3)", n => supply(turns, n)),
      by_nutrient("Shortfall", n => max(plot.need(n) - supply(turns, n), 0)),
      by_nutrient("Above the need", n => max(supply(turns, n) - plot.need(n), 0)),
    ].join(" ")
}

fn advice_working(plot: Plot) -> Text {
  level = plot.level
  band = if plot.is_oats {
    if level <= 20 { "0 to under 20.5" } else { "20.5 and up" }
  } else {
    if level < 16 { "0 to under 16" } else if level < 31 { "16 to under 31" } else { "31 and up" }
  }

  by_soil: Nutrient = if plot.is_oats { :nitrogen } else { :phosphate }
  Nutrient.all
    .map(n => {
      soil = if n == by_soil { "for soil P of {level}, in the band {band}" } else { "on any soil" }
      "{n.symbol}: {shown(plot.advice(n))} lb/acre {soil}"
    })
    .join(" ")
}

fn credits_working(plot: Plot, year: Int) -> Text {
  var lines = List<Text>()
  if plot.beans_years_ago > 0 {
    pounds = beans_nitrogen[plot.beans_years_ago]
    working = if pounds == 0 {
      ", faded out"
    } else {
      " N: 1 crop x {pounds} lb = {pounds} lb/acre"
    }

    lines.push("Beans, {year - plot.beans_years_ago}{working}")
  }

  for past in plot.spreadings() {
    lines.push(
      "Manure, {year - past.years_ago}{if past.years_ago == 3 { ", faded out" } else { "" }}"
    )
    for n in Nutrient.all {
      per_ton = manure_per_ton[past.years_ago][Int(n)]
      factors = "{shown(past.tons * hundredth)} ton x {shown(per_ton * hundredth)} lb"
      if per_ton > 0 {
        lines.push("{n.symbol}: {factors} = {shown(past.tons * per_ton * 100)} lb/acre")
      }
    }
  }

  if lines.is_empty() { "None on file." } else { lines.join(" ") }
}

fn division(amount: Int, share: Int, rate: Int, rounding: Str) -> Text {
  "{shown(amount)} / {shown(share * hundredth)}% = {shown(rate * hundredth)} lb/acre"
    + if rate * share == amount { "" } else { ", rounded {rounding}" }
}

fn skips_working(plot: Plot, products: [Listing], earlier: [Turn]) -> Text {
  var working = ""
  for n in crumbs(plot, earlier) {
    if not products.any(product => product.bag.target == n) { continue }
    (need, used) = (plot.need(n), supply(earlier, n))
    working.add("Products for {n.symbol} are skipped, because one was cut in an earlier pass ")
    working.add(
      "Left: {shown(need)} - {shown(used)} already supplied = {shown(need - used)} lb/acre "
    )
    working.add("That's under 1% of {shown(need)}, which is too little for a trip. ")
  }

  working
}

fn minimum_working(turn: Turn) -> Text {
  (rounded, least) = (turn.rounded, turn.product.least())
  (from, to) = (shown(rounded * hundredth), shown(least * hundredth))
  outcome = if rounded >= least {
    ""
  } else if turn.rate > 0 {
    " {from} is at least half of that, so it's raised to {to} lb/acre."
  } else if turn.stopped_by is not none {
    " {from} is at least half of that, so it would be raised to {to} lb/acre."
  } else {
    " {from} is under half of that, so this product is left out."
  }

  "Minimum: {to} lb/acre{outcome}"
}

fn cut_working(turn: Turn, n: Nutrient, room: Int) -> Text {
  (least, share) = (turn.product.least(), turn.product.share(n))
  takes =
    "{shown(least * hundredth)} x {shown(share * hundredth)}% = {shown(least * share)} lb/acre"
  if turn.rate > least { return "Cut to: {division(room, share, turn.rate, "down")}" }
  if turn.rate > 0 { return "Cut to the minimum, which takes {takes}" }
  reason = if least * share > room { "The minimum takes {takes}" } else { "That's too little" }
  "{reason}, so this product isn't used."
}

fn products_working(plot: Plot, trips: [Trip], turns: [Turn], pass: Int) -> Text {
  var lines = List<Text>()
  for at, turn in turns {
    if turn.pass != pass { continue }
    (product, lacking) = (turn.product, turn.lacking)
    target = product.bag.target
    lines.push(
      "{product.bag.name}, for the {shown(lacking)} lb/acre of {target.symbol} still needed"
    )
    lines.push("Rate: {division(lacking, product.share(target), turn.rounded, "up")}")
    if product.least() > 0 { lines.push(minimum_working(turn)) }
    if turn.stopped_by is some(stop) {
      (n, kind, bound, used) = match stop {
        :cap(capped) => (capped, "cap", plot.cap(capped), supply(turns[..at], capped))
        :limit(limited, _) => (
          limited,
          "limit",
          trips[pass].limit(limited),
          supply(in_pass(turns[..at], pass), limited),
        )
      }

      most = bound else panic("it stopped the product")
      lines.push("Room under the {n.symbol} {kind}: {shown(most)} - {shown(used)} already supplied")
      lines.push("= {shown(most - used)} lb/acre")
      lines.push(cut_working(turn, n, most - used))
    }

    for n in Nutrient.all {
      factors = "{shown(turn.rate * hundredth)} x {shown(product.share(n) * hundredth)}%"
      given = turn.rate * product.share(n)
      if given > 0 {
        lines.push("Supplies {n.symbol}: {factors} = {shown(given)} lb/acre")
      }
    }
  }

  if lines.is_empty() { "None chosen." } else { lines.join(" ") }
}

// What one field takes of a product in one pass.
data Portion { bag: Bag, field: Int, pass: Text, acres: Hundredths, rate: Int }

fn Portion.pounds(self) -> Int { @acres * @rate * 100 }

fn check_order(order: Str, products: [Listing], portions: [Portion]) {
  var rows = List<Text>()
  for product in products {
    bag = product.bag
    taken = portions.filter(portion => portion.bag == bag)
    working = section(order, "{bag.name}, by field")
    if taken.is_empty() {
      expect working == ""
      continue
    }

    needed = taken.sum(portion => portion.pounds())
    bags = count_up(bags => (bags - 1) * bag.pounds * unit < needed)
    left = bags * bag.pounds * unit - needed
    size = bag.pounds.with_commas()
    rows.push("{bag.name} {bags.with_commas()} {size} {shown(needed)} {shown(left)}")

    fields = Set.of(taken.map(portion => portion.field)).map(field => {
      own = taken.filter(portion => portion.field == field)
      (rate, pounds) = (own.sum(portion => portion.rate), own.sum(portion => portion.pounds()))
      "f{field} {shown(own[0].acres * hundredth)} {shown(rate * hundredth)} {shown(pounds)}"
    })

    expect working
      == "Field Acres x lb/acre = lb {fields.join(" ")} Total {shown(needed)} "
        + "{shown(needed)} lb / {size} lb a bag = {bags.with_noun("bag", "bags")}"
        + if left == 0 { "" } else { ", rounded up" }
  }

  expect section(order, "WHAT TO BUY").cut_text(" Spread only").0
    == if rows.is_empty() {
      "Nothing."
    } else {
      "Product Bags lb a bag lb needed lb left over {rows.join(" ")}"
    }
}

// `passes` has the names of those on the farm's sheets.
fn check_deliveries(order: Str, products: [Listing], portions: [Portion], passes: Set<Text>) {
  is_split = passes.any(name => name != "Any time")
  expect order.lines().filter_map(line => Text(try line.strip_prefix("TO DELIVER: ")))
    == passes.keys().filter(_ => is_split)
  if not is_split { return }

  for pass in passes {
    var rows = List<Text>()
    for product in products {
      taken = portions.filter(portion => portion.bag == product.bag and portion.pass == pass)
      if not taken.is_empty() {
        rows.push("{product.bag.name} {shown(taken.sum(portion => portion.pounds()))}")
      }
    }

    expect section(order, "TO DELIVER: {pass}")
      == if rows.is_empty() { "Nothing." } else { "Product lb needed {rows.join(" ")}" }
  }
}

// Checks all of a run's pages, which `page` finds by their paths, and its summary.
pub fn World.check(self, summary: Str, page: fn(Str) -> Text) {
  var expected_summary = ""
  for owner in Set.of(@plots.map(plot => plot.owner)) {
    var portions = List<Portion>(), notes = List<Text>(), sheets = 0, requests = 0
    var passes = Set<Text>()
    for at, plot in @plots {
      if plot.owner != owner { continue }
      sheet = page("{owner.name}/field-f{at}.txt")
      if not plot.test.is_usable {
        expect sheet.starts_with("SOIL TEST REQUEST") and not sheet.contains("lb")
        notes.push("f{at}: not in the order, because {@excuse(plot.test)}.")
        requests += 1
        continue
      }

      trips = @trips_for(plot)
      turns = turns_for(plot, @products(), trips)
      pass_names: List<Text> = if plot.schedule is none {
        ["Any time"]
      } else {
        trips.map(trip => Text(trip.stage.name))
      }

      passes.extend(pass_names)
      check_sheet(sheet, plot, @products(), trips, turns)
      expect section(sheet, "1. COUNTY ADVICE") == advice_working(plot)
      expect section(sheet, "2. CREDITS") == credits_working(plot, @year)
      for shortfall in shortfalls_of(plot, trips, turns) { notes.push("f{at}: {shortfall}") }
      for turn in turns.filter(turn => turn.rate > 0) {
        portions.push(Portion {
          bag: turn.product.bag,
          field: at,
          pass: pass_names[turn.pass],
          acres: plot.acres,
          rate: turn.rate,
        })
      }

      sheets += 1
    }

    order = page("{owner.name}/order.txt")
    check_order(order, @products(), portions)
    check_deliveries(order, @products(), portions, passes)
    expect section(order, "PLEASE NOTE") == notes.join(" ")

    asked = if requests == 0 {
      ""
    } else {
      ", {requests.with_noun("soil test request", "soil test requests")}"
    }

    expected_summary.add("{owner.name}: {sheets.with_noun("sheet", "sheets")}{asked}\n")
    for note in notes { expected_summary.add("  {note}\n") }
  }

  expect summary == expected_summary
}

fn check_in_memory(world: World) {
  built = world.tables().report(world.date())
  pages = pages_by_path(built)
  expect pages.size == world.plots.size + Set.of(world.plots.map(plot => plot.owner)).size
  world.check(built.summary, path => pages[path])
}

test "the printed sheets, orders and summary match the model" (world: World) {
  check_in_memory(world)
}

// Crumbs and slivers take several products, and a full need that a `near` limit almost meets, which
// few worlds have by chance.
fn crowded(world: World, minimum: fn(Bag) -> Minimum?) -> World {
  plots = world.plots.map(plot => Plot {
    ..plot,
    is_oats: false,
    test: :recent,
    level: plot.level % 16,
    history: [],
    beans_years_ago: 0,
    schedule: plot.schedule else 0,
  })

  listed = world.listed + Bag.all.map(bag => Listing { bag, change: none, minimum: none })
  World {
    ..world,
    plots,
    listed: listed.map(each => Listing { ..each, minimum: minimum(each.bag) }),
  }
}

test "the pages match the model when every field is in passes, with every product" (world: World) {
  check_in_memory(crowded(world, _ => none))
}

test "the pages match the model when every product has a minimum" (
  world: World,
  minimums: [Minimum; 10],
) {
  check_in_memory(crowded(world, bag => minimums[Int(bag)]))
}
