// The counties and farms that the model's tests draw. A rate is counted in hundredths of a pound,
// and other pounds in millionths.

pub const unit = 1_000_000
pub const hundredth = 10_000

// `top_advice` is corn's, in hundredths of a pound. Each array of five is in this order.
pub table Nutrient | symbol: Str | top_advice: Int {
  nitrogen         | "N"         | 16_000
  phosphate        | "P"         | 9000
  potash           | "K"         | 7000
  sulfur           | "S"         | 1200
  zinc             | "Zn"        | 75
}

pub table Bag | target: Nutrient | percents: [Int; 5] | pounds: Int {
  urea        | :nitrogen        | [46, 0, 0, 0, 0]   | 50
  nitrate     | :nitrogen        | [13, 0, 44, 0, 0]  | 55
  dap         | :phosphate       | [18, 46, 0, 0, 0]  | 50
  map         | :phosphate       | [11, 52, 0, 0, 0]  | 40
  tsp         | :phosphate       | [0, 45, 0, 0, 0]   | 50
  starter     | :potash          | [6, 24, 24, 0, 0]  | 25
  potash      | :potash          | [0, 0, 60, 0, 0]   | 2000
  ams         | :sulfur          | [21, 0, 0, 24, 0]  | 51
  gypsum      | :sulfur          | [0, 0, 0, 17, 0]   | 40
  zinc        | :zinc            | [0, 0, 0, 1, 35]   | 10
}

// A test was taken so many halves of the county's limit ago, and then so many days later.
pub table Test | halves: Int | days: Int | is_usable: Bool {
  recent       | 0           | -1        | true
  today        | 0           | 0         | true
  halfway      | 1           | 0         | true
  last_day     | 2           | 0         | true
  day_early    | 2           | 1         | true
  day_late     | 2           | -1        | false
  tomorrow     | 0           | 1         | false
  undated      | 0           | 0         | false
  incomplete   | 0           | 0         | false
}

type Share = Int where 1 <= it <= 10_000
type Age = Int where 0 <= it <= 3
pub type Hundredths = Int where 1 <= it <= 4000
type Level = Int where 0 <= it <= 40
type Cap = Int where 0 <= it <= 170
type Fraction = Int where 0 <= it <= 99

// A minimum that's `near` is so many thousandths under the rate that gives corn's top advice, so
// that a `near` limit may have just room for it.
pub type Minimum = plain(Cap, Fraction) | small(Hundredths) | near(Level)

// `change` gives one of the bag's nutrients any other share, in hundredths of a percent. The one
// that it's for keeps at least 1%, since less is refused.
pub data Listing { bag: Bag, change: (Nutrient, Share)?, minimum: Minimum? }
pub data Spreading { years_ago: Age, tons: Hundredths }
type History = List<Spreading> where it.size <= 3
pub type Owner = ash | oak

// A limit that's `near` is so many thousandths under corn's top advice, to leave crumbs and
// slivers.
pub type Limit = plain(Cap, Fraction) | near(Level)

// A trip allows every product if `barred` has all of the county's, or none of them.
pub type Stage = fall | planting | sidedress | late
pub data Trip { stage: Stage, barred: List<Bag>, limits: [Limit?; 5] }
type Trips = List<Trip> where 1 <= it.size <= 6
type Pick = Int where 0 <= it <= 1

pub data Plot {
  owner: Owner,
  acres: Hundredths,
  is_oats: Bool,
  test: Test,
  level: Level,
  caps: [(Cap, Fraction)?; 5],
  history: History,
  beans_years_ago: Age,  // 0 if there were no beans.
  schedule: Pick?,
}

type Plots = List<Plot> where 1 <= it.size <= 4
type Year = Int where 2020 <= it <= 2040
type Month = Int where 1 <= it <= 12
type Day = Int where 2 <= it <= 27  // So that a day either side is in the same month.
type Months = Int where 1 <= it <= 120

pub data World {
  plots: Plots,
  listed: List<Listing>,
  schedules: [Trips; 2],
  year: Year,
  month: Month,
  day: Day,
  months: Months,
}

pub fn Listing.share(self, n: Nutrient) -> Int {
  share = if @change is some((changed, to)) and changed == n {
    to
  } else {
    @bag.percents[Int(n)] * 100
  }

  if n == @bag.target { max(share, 100) } else { share }
}

pub fn Listing.least(self) -> Int {
  minimum = @minimum else return 0
  match minimum {
    :plain(whole, part) => whole * 100 + part
    :small(rate) => rate
    :near(under) => @bag.target.top_advice * (1000 - under) / (10 * @bag.percents[Int(@bag.target)])
  }
}

pub fn World.products(self) -> List<Listing> { Map.of(@listed, each => (each.bag, each)).values() }

pub fn World.trips(self, schedule: Int) -> List<Trip> {
  Map.of(@schedules[schedule], trip => (trip.stage, trip)).values()
}

// A field with no schedule gets everything in one trip.
pub fn World.trips_for(self, plot: Plot) -> List<Trip> {
  schedule = plot.schedule else return [Trip { stage: :fall, barred: [], limits: [none; 5] }]
  @trips(schedule)
}

pub fn Trip.products(self, listed: [Listing]) -> List<Listing> {
  allowed = listed.filter(product => not @barred.has(product.bag))
  if allowed.is_empty() { copy listed } else { allowed }
}

pub fn Trip.limit(self, n: Nutrient) -> Int? {
  match try @limits[Int(n)] {
    :plain(whole, part) => whole * unit + part * hundredth
    :near(under) => n.top_advice * (1000 - under) / 1000 * hundredth
  }
}

// A row that repeats another is refused, so each spreading is listed once.
pub fn Plot.spreadings(self) -> List<Spreading> { Set.of(@history).keys() }

pub fn Plot.cap(self, n: Nutrient) -> Int? {
  @caps[Int(n)].map(((whole, part)) => whole * unit + part * hundredth)
}

fn World.date_of(self, months_ago: Int, days_later: Int) -> Text {
  month = @year * 12 + @month - 1 - months_ago
  "{month / 12}-{(month % 12 + 1).zero_pad(2)}-{(@day + days_later).zero_pad(2)}"
}

pub fn World.date(self) -> Text { @date_of(0, 0) }

pub fn World.sampled(self, test: Test) -> Text {
  if test is :undated { "" } else { @date_of(@months * test.halves / 2, test.days) }
}

// Crumbs and slivers take several products, and a full need that a `near` limit almost meets, which
// few worlds have by chance.
pub fn crowded(world: World, minimum: fn(Bag) -> Minimum?) -> World {
  plots = world.plots.map(plot => Plot {
    ..plot,
    is_oats: false,
    test: :recent,
    level: plot.level % 16,
    history: [],
    beans_years_ago: 0,
    schedule: plot.schedule else 0,
  })

  listed = world.listed + Bag.all.map(bag => Listing { bag, change: none, minimum: none })
  World {
    ..world,
    plots,
    listed: listed.map(each => Listing { ..each, minimum: minimum(each.bag) }),
  }
}
