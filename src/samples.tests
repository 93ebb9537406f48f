// Values that the tests of several modules share.
import time { Date }
import ./advice { Advice, Band, Crop }
import ./credits { Source }
import ./passes { Pass, Schedule }
import ./plan { Field, Season }
import ./products { Product }
import ./soil { SoilTest }
import ./units { Figure, Percent }

// The first of `contents` is the nutrient that the product is for.
pub fn product(name: Str, contents: [(Text, Percent)]) -> Product {
  Product { name, target: contents[0].0, contents: Map.of_pairs(contents), bag_pounds: 50 }
}

pub fn urea() -> Product { product("Urea", [("N", 46)]) }
pub fn dap() -> Product { product("DAP", [("P", 46), ("N", 18)]) }
pub fn tsp() -> Product { product("TSP", [("P", 45)]) }
pub fn potash() -> Product { product("Potash", [("K", 60)]) }

pub fn at_least(min_rate: Figure, plain: Product) -> Product { Product { ..plain, min_rate } }

pub fn day(text: Str) -> Date { Date.parse(text) else panic("that isn't a date") }

// The bands are out of order on purpose.
pub fn corn() -> Crop {
  bands: List<Band> = [
    Band { from: 31, rate: 0 },
    Band { from: 0, rate: 92 },
    Band { from: 16, rate: 46 },
  ]
  Crop {
    name: "Corn",
    advice: [
      Advice { nutrient: "N", rule: :flat(160) },
      Advice { nutrient: "P", rule: :by_soil("P", bands) },
    ],
  }
}

fn nitrogen(pounds: Figure) -> Map<Text, Figure> { Map.of_pairs([("N", pounds)]) }

pub fn manure() -> Source {
  by_years_ago = Map.of_pairs([(0, nitrogen(3)), (1, nitrogen(1.25))])
  Source { name: "Manure", unit: "ton", by_years_ago }
}

pub fn soybeans() -> Source {
  Source { name: "Soybeans", unit: "crop", by_years_ago: Map.of_pairs([(1, nitrogen(40))]) }
}

pub fn spring() -> Season {
  Season { date: day("2027-03-15"), test_valid_months: 36, products: [dap(), urea()] }
}

// Ten acres of corn that are advised 160 lb of N and 46 lb of P.
pub fn north() -> Field {
  soil = SoilTest { sampled: day("2026-10-01"), readings: Map.of_pairs([("P", 20)]) }
  Field { name: "North", acres: 10, crop: corn(), soil, caps: Map(), credits: [], schedule: none }
}

// A pass that lists no products may use them all.
pub fn pass(name: Str, products: [Text] = [], limits: [(Text, Figure)] = []) -> Pass {
  allowed: Set<Text>? = if products.is_empty() { none } else { Set.of(products) }
  Pass { name, products: allowed, limits: Map.of_pairs(limits) }
}

// The north field, on a schedule of these passes.
pub fn split(passes: List<Pass>, caps: [(Text, Figure)] = []) -> Field {
  Field { ..north(), caps: Map.of_pairs(caps), schedule: Schedule { name: "Split", passes } }
}
