// The county's advice tables: how much of each nutrient a crop should get.
import ./units { Figure }

// A crop has one Advice for each of the county's nutrients.
pub data Crop { name: Text, advice: List<Advice> }
  where every at, each in advice {
    every earlier in advice[..at] { earlier.nutrient != each.nutrient }
  }

pub data Advice { nutrient: Text, rule: Rule }

// A rate is either the same on every soil, or depends on one reading of the soil test.
pub type Rule = flat(rate: Figure) | by_soil(reading: Text, bands: Bands)

// A band runs from its own `from` up to the next one's, so a table can have no gap or overlap.
pub data Band { from: Figure, rate: Figure }
pub type Bands = List<Band> where it.any(band => band.from == 0)

// A rate from the tables, with the place where it was found. `below` is none in the top band.
pub data Lookup { rate: Figure, soil: SoilBand? }
pub data SoilBand { reading: Text, level: Figure, from: Figure, below: Figure? }

// Returns the band that a soil level is in. The bands may be in any order.
pub fn band_for(bands: Bands, level: Figure) -> Band {
  claim bands.has(result) and is_band_of(level, result, bands)

  bands.filter(band => band.from <= level).max_by(band => band.from)
    else panic("a band starts at 0")
}

// The rate is the flat one, or else that of the highest band that the soil's level reaches.
pub spec fn is_advised(rule: Rule, readings: Map<Text, Figure>, rate: Figure) -> Bool {
  match rule {
    :flat(flat) => rate == flat
    :by_soil(reading, bands) => readings.get(reading) is some(level)
      and any band in bands { band.rate == rate and is_band_of(level, band, bands) }
  }
}

spec fn is_band_of(level: Figure, band: Band, bands: [Band]) -> Bool {
  band.from <= level and every other in bands { other.from <= band.from or other.from > level }
}

pub fn Rule.look_up(self, readings: Map<Text, Figure>) -> Lookup {
  require if self is :by_soil(reading, _) { readings.has(reading) }
  claim is_advised(self, readings, result.rate)

  match self {
    :flat(rate) => Lookup { rate, soil: none }
    :by_soil(reading, bands) => {
      level = readings[reading]
      band = band_for(bands, level)
      below = bands.map(other => other.from).filter(from => from > level).min()
      Lookup { rate: band.rate, soil: SoilBand { reading, level, from: band.from, below } }
    }
  }
}

// Returns the soil readings that the crop's tables use, once each.
pub fn Crop.readings(self) -> List<Text> {
  claim every advice in @advice {
    if advice.rule is :by_soil(reading, _) { result.has(reading) }
  }

  claim every name in result {
    any advice in @advice { advice.rule is :by_soil(reading, _) and reading == name }
  }

  var readings = List<Text>()
  for advice in @advice {
    if advice.rule is :by_soil(reading, _) { _ = readings.push_unique(reading) }
  }

  readings
}
