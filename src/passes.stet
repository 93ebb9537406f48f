// Schedules, which split a field's fertilizer into passes.
import ./units { Figure }

// One trip over a field.
pub data Pass {
  name: Text,
  products: Set<Text>?,       // The names of those that it may use, or none if it may use all.
  limits: Map<Text, Figure>,  // The most that it may spread, in pounds of each nutrient per acre.
}

pub data Schedule { name: Text, passes: List<Pass> }

// A field with no schedule gets everything in this one pass.
pub const any_time: List<Pass> = [Pass { name: "Any time", products: none, limits: Map() }]

pub fn Pass.allows(self, product: Str) -> Bool {
  claim result == (@products is none or (@products is some(listed) and listed.has(product)))

  if @products is some(names) { names.has(product) } else { true }
}
