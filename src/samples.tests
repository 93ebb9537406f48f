// Values that the tests of several modules share.
import ./mix { Product }
import ./units { Percent }

// The first of `contents` is the nutrient that the product is for.
pub fn product(name: Str, contents: [(Text, Percent)]) -> Product {
  Product { name, target: contents[0].0, contents: Map.of_pairs(contents), bag_pounds: 50 }
}

pub fn urea() -> Product { product("Urea", [("N", 46)]) }
pub fn dap() -> Product { product("DAP", [("P", 46), ("N", 18)]) }
pub fn tsp() -> Product { product("TSP", [("P", 45)]) }
pub fn potash() -> Product { product("Potash", [("K", 60)]) }
