// The model's tables are short, so these tests have long ones, where a row could be lost.
import ./tables { Tables, no_history }

fn rows(top: Str, count: Size, row: fn(Int) -> Text) -> Text {
  "{top}\n{List.filled_by(count, n => row(n)).join("\n")}"
}

// Each table has 60 rows. At a soil level of n, corn is advised 1,000 + n lb of N. A ton of manure
// gives 60 - n lb after n years. Product n is n + 1 percent N, and only the last has no P.
fn long_tables(fields: Str, history: Str = no_history) -> Tables {
  Tables {
    products: rows("product,for,bag_lb,N,P", 60, n => {
      "Mix {n},N,55.12,{n + 1},{if n < 59 { 1 } else { 0 }}"
    }),
    advice: rows("crop,nutrient,soil,from,rate\nCorn,P,,,0", 60, n => "Corn,N,OM,{n},{1000 + n}"),
    credits: rows("source,unit,years_ago,N,P", 60, n => "Manure,ton,{n},{60 - n},"),
    fields,
    history,
  }
}

const headings = "farm,field,acres,crop,test_date,soil_OM,cap_N,cap_P"

test "every band, product, year of credit and row of history counts" {
  history = rows(no_history, 60, n => "Ash,Hill,{2027 - n},Manure,0.5")
  built = long_tables("{headings}\nAsh,Hill,1,Corn,2027-01-01,57.5,,0", history).report()
  files = built.folders[0].files
  expect files[0].text.contains("N: 1,057 lb/acre for soil OM of 57.5, in the band 57 to under 58")

  // The credits come to (60 + 59 + ... + 1) / 2 = 915 lb.
  expect files[0].text.contains("Mix 59, for the 142 lb/acre of N still needed")
  expect files[1].text.contains("237 lb / 55.12 lb a bag = 5 bags, rounded up")
}

test "each field of a large farm keeps its own cap, and has its shortfall noted" {
  built = long_tables(rows(headings, 60, n => "Ash,F{n},1,Corn,2027-01-01,{n},{n + 1},")).report()
  files = built.folders[0].files
  for n in 0..60 {
    shortfall = "N is 999 lb/acre short, because of the cap on N."
    expect files[n].name == "field-f{n}.txt" and files[n].text.contains(shortfall)
    expect files[60].text.contains(" F{n}: {shortfall}")
      and built.summary.contains(" F{n}: {shortfall}")
  }
}

test "farms and fields with names that are alike never share a file" {
  long = "x".repeat(120)
  names: List<Text> = ["A 1", "A-1", "A 1 2", "Order", "{long}a", "{long}b"]
  fields = rows(headings, 36, n => "{names[n / 6]},{names[n % 6]},1,Corn,,,,")
  built = long_tables(fields).report()
  expect Set.of(built.folders.map(folder => folder.name)).size == 6
  for at, folder in built.folders {
    expect Set.of(folder.files.map(file => file.name)).size == 7
    expect folder.files[6].text.starts_with("FERTILIZER ORDER: {names[at]}\n")
  }
}
