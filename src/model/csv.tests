// Writes a world as the tables that an adviser would type.
import /src/tables { Tables, no_history }
import ./world { Nutrient, Stage, World, hundredth }

const advice_csv = """
  crop,nutrient,soil,from,rate
  Corn,N,,,160
  Corn,P,P,16,45
  Oats,N,P,0,60.5
  Corn,P,P,0,90
  Corn,P,P,31,0
  Corn,K,,,70
  Corn,S,,,12
  Corn,Zn,,,0.75
  Oats,N,P,20.5,40
  Oats,P,,,30
  Oats,K,,,0
  Oats,S,,,0
  Oats,Zn,,,0
  """

const credits_csv = """
  source,unit,years_ago,N,P,K,Zn,S
  Manure,ton,0,3,2,4,0.01,0.2
  Manure,ton,1,1.25,0.5,,,
  Manure,ton,2,0.33,,,,
  Beans,crop,2,10,,,,
  Beans,crop,1,40,,,,
  """

pub fn tables_of(world: World) -> Tables {
  Tables {
    county: "county,test_valid_months\nPine,{world.months}",
    products: products_csv(world),
    advice: advice_csv,
    credits: credits_csv,
    passes: passes_csv(world),
    fields: fields_csv(world),
    history: history_csv(world),
  }
}

fn products_csv(world: World) -> Text {
  var text = "product,for,bag_lb,N,P,K,S,Zn,min_rate"
  for product in world.products() {
    bag = product.bag
    percents = Nutrient.all.map(n => hundredths(product.share(n))).join(",")
    text.add("\n{bag.name},{bag.target.symbol},{bag.pounds},{percents},")
    if product.minimum is not none { text.add(hundredths(product.least())) }
  }

  text
}

// The schedules' rows alternate, and a cell lists its products backwards.
fn passes_csv(world: World) -> Text {
  var text = "schedule,pass,products,limit_N,limit_P,limit_K,limit_S,limit_Zn"
  for at in 0..Stage.all.size {
    for schedule in 0..2 {
      trips = world.trips(schedule)
      trip = trips.get(at) else continue
      allowed = trip.products(world.products()).reversed().map(product => Text(product.bag.name))
      cell = if trip.barred.is_empty() { "" } else { allowed.join(";") }
      text.add("\ns{schedule},{trip.stage.name},{cell},{cells(n => trip.limit(n))}")
    }
  }

  text
}

fn fields_csv(world: World) -> Text {
  var text = "farm,field,acres,crop,test_date,soil_P,cap_N,cap_P,cap_K,cap_S,cap_Zn,schedule"
  for at, plot in world.plots {
    name = "{plot.owner.name},f{at}"
    crop = if plot.is_oats { "Oats" } else { "Corn" }
    level = if plot.test is :incomplete { "" } else { "{plot.level}" }
    caps = cells(n => plot.cap(n))
    text.add("\n{name},{hundredths(plot.acres)},{crop},{world.sampled(plot.test)},{level},{caps},")
    if plot.schedule is some(schedule) { text.add("s{schedule}") }
  }

  text
}

fn history_csv(world: World) -> Text {
  var text = Text(no_history)
  for at, plot in world.plots {
    name = "{plot.owner.name},f{at}"
    if plot.beans_years_ago > 0 {
      text.add("\n{name},{world.year - plot.beans_years_ago},Beans,1")
    }

    for past in plot.spreadings() {
      text.add("\n{name},{world.year - past.years_ago},Manure,{hundredths(past.tons)}")
    }
  }

  text
}

fn hundredths(n: Int) -> Text { "{n / 100}.{(n % 100).zero_pad(2)}" }

fn cells(most: fn(Nutrient) -> Int?) -> Text {
  Nutrient.all.map(n => most(n).map(pounds => hundredths(pounds / hundredth)) else "").join(",")
}
