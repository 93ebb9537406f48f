// Checks each line of a field's sheet against the model.
import ./rules {
  Turn, advice_of, beans_nitrogen, credit_of, crumbs, in_pass, manure_per_ton, need_of, supply,
}
import ./words { section, shortfalls_of, shown }
import ./world { Listing, Nutrient, Plot, Trip, World, hundredth }

pub fn check_sheet(sheet: Str, world: World, plot: Plot, turns: [Turn]) {
  trips = world.trips_for(plot)
  expect Nutrient.all.all(n => plot.cap(n).map(cap => supply(turns, n) <= cap) else true)
  expect turns.all(turn => turn.rate == 0 or turn.rate >= turn.product.least())

  if plot.schedule is some(schedule) {
    expect sheet.contains("\nSchedule   s{schedule}\n")
    check_passes(sheet, plot, world.products(), trips, turns)
  } else {
    expect not sheet.contains("Schedule") and not sheet.contains("PASS")
    expect section(sheet, "WHAT TO SPREAD") == rates_table(plot, turns)
    expect section(sheet, "3. PRODUCTS") == products_working(plot, trips, turns, 0)
  }

  expect section(sheet, "SHORTFALL") == shortfalls_of(plot, trips, turns).join(" ")
  expect section(sheet, "NUTRIENTS, IN LB/ACRE")
    == [
      nutrient_headings(),
      by_nutrient("County advice (1)", n => advice_of(plot, n)),
      by_nutrient("Less credits (2)", n => credit_of(plot, n)),
      by_nutrient("Need", n => need_of(plot, n)),
      by_nutrient("Cap on fertilizer", n => plot.cap(n)),
      by_nutrient("Supplied (3)", n => supply(turns, n)),
      by_nutrient("Shortfall", n => max(need_of(plot, n) - supply(turns, n), 0)),
      by_nutrient("Above the need", n => max(supply(turns, n) - need_of(plot, n), 0)),
    ].join(" ")
  expect section(sheet, "1. COUNTY ADVICE") == advice_working(plot)
  expect section(sheet, "2. CREDITS") == credits_working(plot, world.year)
}

fn check_passes(sheet: Str, plot: Plot, listed: [Listing], trips: [Trip], turns: [Turn]) {
  var table = nutrient_headings()
  for pass, trip in trips {
    (name, own) = (trip.stage.name, in_pass(turns, pass))
    expect Nutrient.all.all(n => trip.limit(n).map(limit => supply(own, n) <= limit) else true)
    expect section(sheet, "WHAT TO SPREAD, PASS {pass + 1}: {name}") == rates_table(plot, own)
    expect section(sheet, "3. PRODUCTS, PASS {pass + 1}: {name}")
      == skips_working(plot, trip.products(listed), turns.filter(turn => turn.pass < pass))
        + products_working(plot, trips, turns, pass)
    table.add(" {by_nutrient("{name} limit", n => trip.limit(n))}")
    table.add(" {by_nutrient("{name} supplies", n => supply(own, n))}")
  }

  expect section(sheet, "EACH PASS, IN LB/ACRE") == table
  expect sheet.count("WHAT TO SPREAD") == trips.size
}

fn nutrient_headings() -> Text { Nutrient.all.map(n => Text(n.symbol)).join(" ") }

fn by_nutrient(label: Str, amount: fn(Nutrient) -> Int?) -> Text {
  "{label} {Nutrient.all.map(n => amount(n).map(pounds => shown(pounds)) else "none").join(" ")}"
}

fn rates_table(plot: Plot, turns: [Turn]) -> Text {
  rows = turns.filter(turn => turn.rate > 0).map(turn => {
    "{turn.product.bag.name} {shown(turn.rate * hundredth)} {shown(turn.rate * plot.acres * 100)}"
  })

  if rows.is_empty() { "Nothing." } else { "Product lb/acre lb for the field {rows.join(" ")}" }
}

fn advice_working(plot: Plot) -> Text {
  level = plot.level
  band = if plot.is_oats {
    if level <= 20 { "0 to under 20.5" } else { "20.5 and up" }
  } else {
    if level < 16 { "0 to under 16" } else if level < 31 { "16 to under 31" } else { "31 and up" }
  }

  by_soil: Nutrient = if plot.is_oats { :nitrogen } else { :phosphate }
  Nutrient.all
    .map(n => {
      soil = if n == by_soil { "for soil P of {level}, in the band {band}" } else { "on any soil" }
      "{n.symbol}: {shown(advice_of(plot, n))} lb/acre {soil}"
    })
    .join(" ")
}

fn credits_working(plot: Plot, year: Int) -> Text {
  var lines = List<Text>()
  if plot.beans_years_ago > 0 {
    pounds = beans_nitrogen[plot.beans_years_ago]
    working = if pounds == 0 {
      ", faded out"
    } else {
      " N: 1 crop x {pounds} lb = {pounds} lb/acre"
    }

    lines.push("Beans, {year - plot.beans_years_ago}{working}")
  }

  for past in plot.spreadings() {
    lines.push(
      "Manure, {year - past.years_ago}{if past.years_ago == 3 { ", faded out" } else { "" }}"
    )
    for n in Nutrient.all {
      per_ton = manure_per_ton[past.years_ago][Int(n)]
      factors = "{shown(past.tons * hundredth)} ton x {shown(per_ton * hundredth)} lb"
      if per_ton > 0 {
        lines.push("{n.symbol}: {factors} = {shown(past.tons * per_ton * 100)} lb/acre")
      }
    }
  }

  if lines.is_empty() { "None on file." } else { lines.join(" ") }
}

fn skips_working(plot: Plot, products: [Listing], earlier: [Turn]) -> Text {
  var working = ""
  for n in crumbs(plot, earlier) {
    if not products.any(product => product.bag.target == n) { continue }
    (need, used) = (need_of(plot, n), supply(earlier, n))
    working.add("Products for {n.symbol} are skipped, because one was cut in an earlier pass ")
    working.add(
      "Left: {shown(need)} - {shown(used)} already supplied = {shown(need - used)} lb/acre "
    )
    working.add("That's under 1% of {shown(need)}, which is too little for a trip. ")
  }

  working
}

fn products_working(plot: Plot, trips: [Trip], turns: [Turn], pass: Int) -> Text {
  var lines = List<Text>()
  for at, turn in turns {
    if turn.pass != pass { continue }
    (product, lacking) = (turn.product, turn.lacking)
    target = product.bag.target
    lines.push(
      "{product.bag.name}, for the {shown(lacking)} lb/acre of {target.symbol} still needed"
    )
    lines.push("Rate: {division(lacking, product.share(target), turn.rounded, "up")}")
    if product.least() > 0 { lines.push(minimum_working(turn)) }
    if turn.stopped_by is some(stop) {
      (n, kind, bound, used) = match stop {
        :cap(capped) => (capped, "cap", plot.cap(capped), supply(turns[..at], capped))
        :limit(limited, _) => (
          limited,
          "limit",
          trips[pass].limit(limited),
          supply(in_pass(turns[..at], pass), limited),
        )
      }

      most = bound else panic("it stopped the product")
      lines.push("Room under the {n.symbol} {kind}: {shown(most)} - {shown(used)} already supplied")
      lines.push("= {shown(most - used)} lb/acre")
      lines.push(cut_working(turn, n, most - used))
    }

    for n in Nutrient.all {
      factors = "{shown(turn.rate * hundredth)} x {shown(product.share(n) * hundredth)}%"
      given = turn.rate * product.share(n)
      if given > 0 {
        lines.push("Supplies {n.symbol}: {factors} = {shown(given)} lb/acre")
      }
    }
  }

  if lines.is_empty() { "None chosen." } else { lines.join(" ") }
}

fn minimum_working(turn: Turn) -> Text {
  (rounded, least) = (turn.rounded, turn.product.least())
  (from, to) = (shown(rounded * hundredth), shown(least * hundredth))
  outcome = if rounded >= least {
    ""
  } else if turn.rate > 0 {
    " {from} is at least half of that, so it's raised to {to} lb/acre."
  } else if turn.stopped_by is not none {
    " {from} is at least half of that, so it would be raised to {to} lb/acre."
  } else {
    " {from} is under half of that, so this product is left out."
  }

  "Minimum: {to} lb/acre{outcome}"
}

fn cut_working(turn: Turn, n: Nutrient, room: Int) -> Text {
  (least, share) = (turn.product.least(), turn.product.share(n))
  takes =
    "{shown(least * hundredth)} x {shown(share * hundredth)}% = {shown(least * share)} lb/acre"
  if turn.rate > least { return "Cut to: {division(room, share, turn.rate, "down")}" }
  if turn.rate > 0 { return "Cut to the minimum, which takes {takes}" }
  reason = if least * share > room { "The minimum takes {takes}" } else { "That's too little" }
  "{reason}, so this product isn't used."
}

fn division(amount: Int, share: Int, rate: Int, rounding: Str) -> Text {
  "{shown(amount)} / {shown(share * hundredth)}% = {shown(rate * hundredth)} lb/acre"
    + if rate * share == amount { "" } else { ", rounded {rounding}" }
}
