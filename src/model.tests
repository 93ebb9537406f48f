// Draws a world, runs the program on its tables, and checks the pages against a slow model of the
// rules. model/ has a file for each of those jobs.
import ./model/csv { tables_of }
import ./model/orders { Portion, check_deliveries, check_order }
import ./model/rules { turns_for }
import ./model/sheets { check_sheet }
import ./model/words { excuse, section, shortfalls_of }
import ./model/world { Minimum, Owner, World, crowded }
import ./tables { pages_by_path }

// Checks all of a run's pages, which `page` finds by their paths, and its summary.
pub fn check_run(world: World, summary: Str, page: fn(Str) -> Text) {
  owners = Set.of(world.plots.map(plot => plot.owner))
  expect summary == owners.map(owner => check_farm(world, owner, page)).join("")
}

// Returns the farm's part of the summary.
fn check_farm(world: World, owner: Owner, page: fn(Str) -> Text) -> Text {
  var portions = List<Portion>(), notes = List<Text>(), sheets = 0, requests = 0
  var passes = Set<Text>()
  for at, plot in world.plots {
    if plot.owner != owner { continue }
    sheet = page("{owner.name}/field-f{at}.txt")
    if not plot.test.is_usable {
      expect sheet.starts_with("SOIL TEST REQUEST") and not sheet.contains("lb")
      notes.push("f{at}: not in the order, because {excuse(world, plot.test)}.")
      requests += 1
      continue
    }

    trips = world.trips_for(plot)
    turns = turns_for(plot, world.products(), trips)
    check_sheet(sheet, world, plot, turns)
    for shortfall in shortfalls_of(plot, trips, turns) { notes.push("f{at}: {shortfall}") }

    pass_names: List<Text> = if plot.schedule is none {
      ["Any time"]
    } else {
      trips.map(trip => Text(trip.stage.name))
    }

    passes.extend(pass_names)
    for turn in turns.filter(turn => turn.rate > 0) {
      portions.push(Portion {
        bag: turn.product.bag,
        field: at,
        pass: pass_names[turn.pass],
        acres: plot.acres,
        rate: turn.rate,
      })
    }

    sheets += 1
  }

  order = page("{owner.name}/order.txt")
  check_order(order, world.products(), portions)
  check_deliveries(order, world.products(), portions, passes)
  expect section(order, "PLEASE NOTE") == notes.join(" ")

  var summary = "{owner.name}: {sheets.with_noun("sheet", "sheets")}"
  if requests > 0 {
    summary.add(", {requests.with_noun("soil test request", "soil test requests")}")
  }

  summary.add("\n")
  for note in notes { summary.add("  {note}\n") }
  summary
}

fn check_in_memory(world: World) {
  built = tables_of(world).report(world.date())
  pages = pages_by_path(built)
  expect pages.size == world.plots.size + Set.of(world.plots.map(plot => plot.owner)).size
  check_run(world, built.summary, path => pages[path])
}

test "the printed sheets, orders and summary match the model" (world: World) {
  check_in_memory(world)
}

test "the pages match the model when every field is in passes, with every product" (world: World) {
  check_in_memory(crowded(world, _ => none))
}

test "the pages match the model when every product has a minimum" (
  world: World,
  minimums: [Minimum; 10],
) {
  check_in_memory(crowded(world, bag => minimums[Int(bag)]))
}
