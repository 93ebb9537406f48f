// Caps and limits. Each is a bound on how much of one nutrient a field's doses may supply.
import ./doses { Dose, spread, spread_in, supplied, supplied_in }
import ./passes { Pass }
import ./products { Product, label_units }
import ./units { Figure, Pounds, millionths, pounds }

// A cap counts all of a field's passes, and a limit just the one at this position.
pub type BoundKind = cap | limit(pass: Size)

// `most` is in pounds of the nutrient per acre.
pub data Bound { kind: BoundKind, nutrient: Text, most: Figure }

// Returns the field's caps, and then the pass's limits. Each kind is in the order that it was read,
// which is that of products.csv's columns.
pub fn bounds_for(pass: Size, passes: [Pass], caps: Map<Text, Figure>) -> List<Bound> {
  require pass < passes.size
  claim every bound: Bound { result.has(bound) == is_in_force(bound, pass, passes, caps) }
  claim are_caps_first(result)

  caps.map((nutrient, most) => Bound { kind: :cap, nutrient, most })
    + passes[pass].limits.map((nutrient, most) => Bound { kind: :limit(pass), nutrient, most })
}

pub fn BoundKind.word(self) -> Str {
  match self {
    :cap => "cap"
    :limit(_) => "limit"
  }
}

// Returns how much more of its nutrient the bound allows, once the doses are spread.
pub fn Bound.room_after(self, doses: [Dose]) -> Pounds {
  claim result.units == room_under(self, doses)

  used = match @kind {
    :cap => supplied(doses, @nutrient)
    :limit(pass) => supplied_in(doses, pass, @nutrient)
  }

  pounds(@most) - used
}

// The bound is one of the field's caps, or one of this pass's limits.
pub spec fn is_in_force(bound: Bound, pass: Int, passes: [Pass], caps: Map<Text, Figure>) -> Bool {
  match bound.kind {
    :cap => caps.get(bound.nutrient) == bound.most
    :limit(at) =>
      at == pass and at < passes.size and passes[at].limits.get(bound.nutrient) == bound.most
  }
}

pub spec fn are_caps_first(bounds: [Bound]) -> Bool {
  every at, bound in bounds {
    every earlier in bounds[..at] { bound.kind is :limit(_) or earlier.kind is :cap }
  }
}

// What the doses leave under the bound, in millionths of a pound.
pub spec fn room_under(bound: Bound, doses: [Dose]) -> Int {
  match bound.kind {
    :cap => millionths(bound.most) - spread(doses, bound.nutrient)
    :limit(pass) => millionths(bound.most) - spread_in(doses, pass, bound.nutrient)
  }
}

// After these doses, the bound has room for a rate of the product, in hundredths of a pound.
pub spec fn has_room_for(bound: Bound, rate: Int, product: Product, doses: [Dose]) -> Bool {
  rate * label_units(product, bound.nutrient) <= room_under(bound, doses)
}

pub spec fn is_within_caps(doses: [Dose], caps: Map<Text, Figure>) -> Bool {
  every nutrient, cap in caps { spread(doses, nutrient) <= millionths(cap) }
}

pub spec fn is_within_limits(doses: [Dose], passes: [Pass]) -> Bool {
  every at, pass in passes {
    every nutrient, limit in pass.limits { spread_in(doses, at, nutrient) <= millionths(limit) }
  }
}
