// Reads a page's sections, and words its figures and warnings as the program should.
import ./rules { Stop, Turn, broken_by_pen, in_pass, need_of, supply }
import ./world { Nutrient, Plot, Test, Trip, World, unit }

// Returns the words between a heading and the next blank line, however they're laid out.
pub fn section(page: Str, heading: Str) -> Text {
  (_, some(rest)) = page.cut_text("\n{heading}\n") else return ""
  rest.cut_text("\n\n").0.words().list().join(" ")
}

// Writes millionths as a page does.
pub fn shown(n: Int) -> Text {
  var fraction = ".{(n % unit).zero_pad(6)}"
  while fraction.ends_with("0") or fraction == "." { _ = fraction.pop() }
  "{(n / unit).with_commas()}{fraction}"
}

pub fn excuse(world: World, test: Test) -> Text {
  match test {
    :undated => "the soil test has no date"
    :incomplete => "the soil test has no reading for P"
    :tomorrow => "the soil test is dated {world.sampled(test)}, which is after {world.date()}"
    else => "the soil test of {world.sampled(test)} is over {world.months.with_noun("month", "months")} old"
  }
}

pub fn shortfalls_of(plot: Plot, trips: [Trip], turns: [Turn]) -> List<Text> {
  Nutrient.all.filter(n => need_of(plot, n) > supply(turns, n)).map(n => {
    cause = cause_of(n, plot, trips, turns)
    "{n.symbol} is {shown(need_of(plot, n) - supply(turns, n))} lb/acre short, because {cause}."
  })
}

fn cause_of(n: Nutrient, plot: Plot, trips: [Trip], turns: [Turn]) -> Text {
  tried = turns.filter(turn => turn.product.bag.target == n)
  last = tried.last()
    else return if plot.schedule is none {
      "no product is listed for it"
    } else {
      "its schedule has no product for it"
    }

  stops = Set.of(in_pass(tried, last.pass).filter_map(turn => turn.stopped_by)).keys()
  if not stops.is_empty() { return "of {stops_in_words(stops, trips[last.pass])}" }
  hidden = broken_by_pen(plot, trips, turns, in_pass(tried, last.pass))
  if hidden.is_empty() { return "that is too little to spread" }
  "that is too little to spread, and the minimum would break {stops_in_words(hidden, trips[last.pass])}"
}

// Any limits are those of the trip.
fn stops_in_words(stops: [Stop], trip: Trip) -> Text {
  var caps = List<Text>(), limits = List<Text>()
  for stop in stops {
    match stop {
      :cap(n) => caps.push(n.symbol)
      :limit(n, _) => limits.push(n.symbol)
    }
  }

  on_caps = "the cap on {caps.join(" and ")}"
  on_limits = "the {trip.stage.name} limit on {limits.join(" and ")}"
  if limits.is_empty() { return on_caps }
  if caps.is_empty() { on_limits } else { "{on_caps} and {on_limits}" }
}
