// The slow model of the rules. It counts up to each rate, and calls none of the program's code. Its
// advice and credits are those that csv.tests types.
import ./world { Listing, Nutrient, Plot, Trip, hundredth, unit }

// These are by years ago. Manure's are in hundredths of a pound, by nutrient.
pub const beans_nitrogen = [0, 40, 10, 0]

pub const manure_per_ton = [
  [300, 200, 400, 20, 1],
  [125, 50, 0, 0, 0],
  [33, 0, 0, 0, 0],
  [0, 0, 0, 0, 0],
]

pub type Stop = cap(Nutrient) | limit(Nutrient, pass: Int)

// `rounded` is the rate that covers `lacking`, before any raise or cut. If the rate is cut,
// `stopped_by` is the first cap that's broken by the next rate above the most that fits, or else
// the first such limit.
pub data Turn {
  product: Listing,
  pass: Int,
  lacking: Int,
  rounded: Int,
  rate: Int,
  stopped_by: Stop?,
}

pub fn advice_of(plot: Plot, n: Nutrient) -> Int {
  if plot.is_oats {
    return [if plot.level <= 20 { 6050 * hundredth } else { 40 * unit }, 30 * unit, 0, 0, 0][Int(n)]
  }

  phosphate = if plot.level < 16 { 90 } else if plot.level < 31 { 45 } else { 0 }
  [160 * unit, phosphate * unit, 70 * unit, 12 * unit, 75 * hundredth][Int(n)]
}

pub fn credit_of(plot: Plot, n: Nutrient) -> Int {
  beans = if n is :nitrogen { beans_nitrogen[plot.beans_years_ago] } else { 0 }
  beans * unit
    + plot.spreadings().sum(past => past.tons * manure_per_ton[past.years_ago][Int(n)] * 100)
}

pub fn need_of(plot: Plot, n: Nutrient) -> Int { max(advice_of(plot, n) - credit_of(plot, n), 0) }

pub fn turns_for(plot: Plot, listed: [Listing], trips: [Trip]) -> List<Turn> {
  var turns = List<Turn>()
  for pass, trip in trips {
    products = trip.products(listed)
    skipped = crumbs(plot, turns)
    for is_topping_up in [false, true] {
      for at, product in products {
        target = product.bag.target
        if waits_for_blends(products, at) == is_topping_up
            and need_of(plot, target) > supply(turns, target)
            and not skipped.has(target) {
          turns.push(turn_of(product, plot, trip, pass, turns))
        }
      }
    }
  }

  turns
}

fn turn_of(product: Listing, plot: Plot, trip: Trip, pass: Int, turns: [Turn]) -> Turn {
  target = product.bag.target
  lacking = need_of(plot, target) - supply(turns, target)
  step = step_for(lacking, product.share(target))
  least = product.least()
  rounded = step * count_up(steps => (steps - 1) * step * product.share(target) < lacking)
  if rounded < least.ceil_div(2) {
    return Turn { product, pass, lacking, rounded, rate: 0, stopped_by: none }
  }

  wanted = if rounded < least { least } else { rounded }
  if broken(plot, trip, pass, turns, product, wanted) is none {
    return Turn { product, pass, lacking, rounded, rate: wanted, stopped_by: none }
  }

  // A cut stops at a whole step or at the minimum.
  whole = step * count_up(steps => broken(plot, trip, pass, turns, product, steps * step) is none)
  has_room = broken(plot, trip, pass, turns, product, least) is none
  var rate = if has_room { max(whole, least) } else { 0 }
  next = if has_room { whole + step } else { min(whole + step, least) }
  stopped_by = broken(plot, trip, pass, turns, product, next)
  is_fallback = turns.any(
    turn => turn.product.bag.target == target and turn.rate > 0 and turn.stopped_by == stopped_by
  )
  if is_fallback and rate * product.share(target) < unit { rate = 0 }
  Turn { product, pass, lacking, rounded, rate, stopped_by }
}

fn waits_for_blends(products: [Listing], at: Int) -> Bool {
  products[..at + 1].any(product => {
    product.bag.target == products[at].bag.target
      and Nutrient.all.count(n => product.share(n) > 0) == 1
  })
}

// Returns the nutrients whose products a pass skips, after these turns.
pub fn crumbs(plot: Plot, earlier: [Turn]) -> List<Nutrient> {
  Nutrient.all.filter(n => {
    left = need_of(plot, n) - supply(earlier, n)
    earlier.any(turn => turn.product.bag.target == n and turn.stopped_by is not none)
      and 0 < left < need_of(plot, n).ceil_div(100)
  })
}

// The step goes by how many digits the exact rate has before its point.
fn step_for(lacking: Int, share: Int) -> Int {
  whole_pounds = count_up(pounds => pounds * 100 * share <= lacking)
  match "{whole_pounds}".size {
    1 => 1
    2 => 10
    else => 100
  }
}

fn broken(plot: Plot, trip: Trip, pass: Int, turns: [Turn], product: Listing, rate: Int) -> Stop? {
  for n in Nutrient.all {
    if plot.cap(n) is some(cap) and supply(turns, n) + rate * product.share(n) > cap {
      return :cap(n)
    }
  }

  this_pass = in_pass(turns, pass)
  for n in Nutrient.all {
    if trip.limit(n) is some(limit) and supply(this_pass, n) + rate * product.share(n) > limit {
      return :limit(n, pass)
    }
  }

  none
}

// Pens each product in at its minimum, one at a time, and returns all that any of them breaks.
pub fn broken_by_pen(plot: Plot, trips: [Trip], turns: [Turn], left_out: [Turn]) -> List<Stop> {
  var stops = List<Stop>()
  for n in Nutrient.all {
    for turn in left_out {
      penned = turns + [Turn { ..turn, rate: turn.product.least() }]
      if plot.cap(n) is some(cap) and supply(penned, n) > cap { _ = stops.push_unique(:cap(n)) }

      if trips[turn.pass].limit(n) is some(limit)
          and supply(in_pass(penned, turn.pass), n) > limit {
        _ = stops.push_unique(:limit(n, turn.pass))
      }
    }
  }

  stops
}

pub fn supply(turns: [Turn], n: Nutrient) -> Int {
  turns.sum(turn => turn.rate * turn.product.share(n))
}

pub fn in_pass(turns: [Turn], pass: Int) -> List<Turn> { turns.filter(turn => turn.pass == pass) }

// Returns the largest number that passes, of those that pass up to a point.
pub fn count_up(passes: fn(Int) -> Bool) -> Int {
  var count = 0
  for stride in [1_000_000, 100_000, 10_000, 1000, 100, 10, 1] {
    while passes(count + stride) { count += stride }
  }

  count
}
