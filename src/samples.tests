// Values that the tests of several modules share.
import time { Date }
import ./advice { Advice, Band, Crop }
import ./mix { Product }
import ./units { Percent }

// The first of `contents` is the nutrient that the product is for.
pub fn product(name: Str, contents: [(Text, Percent)]) -> Product {
  Product { name, target: contents[0].0, contents: Map.of_pairs(contents), bag_pounds: 50 }
}

pub fn urea() -> Product { product("Urea", [("N", 46)]) }
pub fn dap() -> Product { product("DAP", [("P", 46), ("N", 18)]) }
pub fn tsp() -> Product { product("TSP", [("P", 45)]) }
pub fn potash() -> Product { product("Potash", [("K", 60)]) }

pub fn day(text: Str) -> Date { Date.parse(text) else panic("that isn't a date") }

// The bands are out of order on purpose.
pub fn corn() -> Crop {
  bands: List<Band> = [
    Band { from: 31, rate: 0 },
    Band { from: 0, rate: 92 },
    Band { from: 16, rate: 46 },
  ]
  Crop {
    name: "Corn",
    advice: [
      Advice { nutrient: "N", rule: :flat(160) },
      Advice { nutrient: "P", rule: :by_soil("P", bands) },
    ],
  }
}
