import ./advice { Advice, Band, Crop }
import ./samples { at_least, dap, day, manure, north, pass, split, spring, urea }

fn sheet_for(field: Field, season: Season = spring()) -> Text {
  write(Plan(field, season), "Ash Farm", "Pine County", season)
}

test "a sheet shows all of its arithmetic" {
  history = [manure().credit(2026, 12.5, 2027), manure().credit(2020, 9, 2027)]
  field = Field {
    ..north(),
    caps: Map.of_pairs([("N", 100)]),
    credits: history.filter_map(credit => credit),
  }

  expect sheet_for(field) == """
    FERTILIZER SHEET: North
    ============================================================================
    Farm       Ash Farm
    Acres      10
    Crop       Corn, 2027
    Soil test  2026-10-01 (P 20)
    Prepared   2027-03-15, from the tables of Pine County

    WHAT TO SPREAD
      Product  lb/acre  lb for the field
      DAP          100             1,000
      Urea         178             1,780

    SHORTFALL
      N is 44.495 lb/acre short, because of the cap on N.

    NUTRIENTS, IN LB/ACRE
                               N     P
      County advice (1)      160    46
      Less credits (2)    15.625     0
      Need               144.375    46
      Cap on fertilizer      100  none
      Supplied (3)         99.88    46
      Shortfall           44.495     0
      Above the need           0     0

    1. COUNTY ADVICE
      N: 160 lb/acre on any soil
      P: 46 lb/acre for soil P of 20, in the band 16 to under 31

    2. CREDITS
      Manure, 2026
        N: 12.5 ton x 1.25 lb = 15.625 lb/acre
      Manure, 2020, faded out

    3. PRODUCTS
      DAP, for the 46 lb/acre of P still needed
        Rate: 46 / 46% = 100 lb/acre
        Supplies P: 100 x 46% = 46 lb/acre
        Supplies N: 100 x 18% = 18 lb/acre
      Urea, for the 126.375 lb/acre of N still needed
        Rate: 126.375 / 46% = 275 lb/acre, rounded up
        Room under the N cap: 100 - 18 already supplied = 82 lb/acre
        Cut to: 82 / 46% = 178 lb/acre, rounded down
        Supplies N: 178 x 46% = 81.88 lb/acre

    ----------------------------------------------------------------------------
    Written by fertilizer-sheets. The next run replaces this file.

    """
}

test "a request for a soil test has no rate" {
  expect sheet_for(north(), Season { ..spring(), date: day("2030-01-01") }) == """
    SOIL TEST REQUEST: North
    ============================================================================
    Farm       Ash Farm
    Acres      10
    Crop       Corn, 2030
    Soil test  2026-10-01 (P 20)
    Prepared   2030-01-01, from the tables of Pine County

    PLEASE HAVE THIS FIELD'S SOIL TESTED
      No rate is given, because the soil test of 2026-10-01 is over 36 months
      old.
      Ask the lab for: P.
      Send the results to your adviser. Until then, this field isn't in the
      farm's order.

    ----------------------------------------------------------------------------
    Written by fertilizer-sheets. The next run replaces this file.

    """
}

test "a shortfall names its cause" {
  no_nitrogen = sheet_for(Field { ..north(), caps: Map.of_pairs([("N", 0)]) })
  expect no_nitrogen.contains("WHAT TO SPREAD\n  Nothing.\n")
  expect no_nitrogen.contains("P is 46 lb/acre short, because of the cap on N.")
  expect no_nitrogen.contains("That's too little, so this product isn't used.")
  expect sheet_for(north(), Season { ..spring(), products: [urea()] })
    .contains("P is 46 lb/acre short, because no product is listed for it.")
  expect not sheet_for(north()).contains("SHORTFALL")
}

test "a request names each reading that's lacking, and all that the lab should measure" {
  names: List<Text> = ["OM", "P", "K", "S"]
  advice =
    names.map(name => Advice { nutrient: name, rule: :by_soil(name, [Band { from: 0, rate: 9 }]) })
  request = sheet_for(Field { ..north(), crop: Crop { name: "Corn", advice } })
  expect request.contains("because the soil test has no reading for OM, K, S.\n")
  expect request.contains("Ask the lab for: OM, P, K, S.\n")
}

test "a sheet with a schedule shows each pass, and each cut and skip" {
  passes = [
    pass("Planting", [], [("N", 30)]),
    pass("Sidedress", ["Urea"], [("N", 130), ("P", 0)]),
    pass("Late", ["Urea"]),
  ]
  expect sheet_for(split(passes)) == """
    FERTILIZER SHEET: North
    ============================================================================
    Farm       Ash Farm
    Acres      10
    Crop       Corn, 2027
    Schedule   Split
    Soil test  2026-10-01 (P 20)
    Prepared   2027-03-15, from the tables of Pine County

    WHAT TO SPREAD, PASS 1: Planting
      Product  lb/acre  lb for the field
      DAP          100             1,000
      Urea          26               260

    WHAT TO SPREAD, PASS 2: Sidedress
      Product  lb/acre  lb for the field
      Urea         282             2,820

    WHAT TO SPREAD, PASS 3: Late
      Nothing.

    SHORTFALL
      N is 0.32 lb/acre short, because of the Sidedress limit on N.

    NUTRIENTS, IN LB/ACRE
                              N     P
      County advice (1)     160    46
      Less credits (2)        0     0
      Need                  160    46
      Cap on fertilizer    none  none
      Supplied (3)       159.68    46
      Shortfall            0.32     0
      Above the need          0     0

    EACH PASS, IN LB/ACRE
                               N     P
      Planting limit          30  none
      Planting supplies    29.96    46
      Sidedress limit        130     0
      Sidedress supplies  129.72     0
      Late limit            none  none
      Late supplies            0     0

    1. COUNTY ADVICE
      N: 160 lb/acre on any soil
      P: 46 lb/acre for soil P of 20, in the band 16 to under 31

    2. CREDITS
      None on file.

    3. PRODUCTS, PASS 1: Planting
      DAP, for the 46 lb/acre of P still needed
        Rate: 46 / 46% = 100 lb/acre
        Supplies P: 100 x 46% = 46 lb/acre
        Supplies N: 100 x 18% = 18 lb/acre
      Urea, for the 142 lb/acre of N still needed
        Rate: 142 / 46% = 309 lb/acre, rounded up
        Room under the N limit: 30 - 18 already supplied = 12 lb/acre
        Cut to: 12 / 46% = 26 lb/acre, rounded down
        Supplies N: 26 x 46% = 11.96 lb/acre

    3. PRODUCTS, PASS 2: Sidedress
      Urea, for the 130.04 lb/acre of N still needed
        Rate: 130.04 / 46% = 283 lb/acre, rounded up
        Room under the N limit: 130 - 0 already supplied = 130 lb/acre
        Cut to: 130 / 46% = 282 lb/acre, rounded down
        Supplies N: 282 x 46% = 129.72 lb/acre

    3. PRODUCTS, PASS 3: Late
      Products for N are skipped, because one was cut in an earlier pass
        Left: 160 - 159.68 already supplied = 0.32 lb/acre
        That's under 1% of 160, which is too little for a trip.
      None chosen.

    ----------------------------------------------------------------------------
    Written by fertilizer-sheets. The next run replaces this file.

    """
}

test "a pass with no product for a crumb has nothing to skip" {
  sheet = sheet_for(split([pass("Planting", [], [("N", 160)]), pass("Late", ["DAP"])]))
  expect sheet.contains("3. PRODUCTS, PASS 2: Late\n  None chosen.\n")
}

test "a schedule doesn't change a request for a soil test" {
  season = Season { ..spring(), date: day("2030-01-01") }
  expect sheet_for(split([pass("Planting")]), season) == sheet_for(north(), season)
}

// Returns the lines that follow the rounding, for urea that would be spread at 348 lb/acre.
fn working(min_rate: Figure, caps: [(Text, Figure)] = []) -> List<Text> {
  field = Field { ..north(), caps: Map.of_pairs(caps) }
  sheet = sheet_for(field, Season { ..spring(), products: [at_least(min_rate, urea())] })
  (_, some(rest)) = sheet.cut_text("Rate: 160 / 46% = 348 lb/acre, rounded up\n")
    else panic("the minimum doesn't change the rounding")
  rest.cut_text("\n\n").0.lines().map(line => Text(line.trim()))
}

test "a sheet shows the minimum, and the raise or the leaving out, after the rounding" {
  expect working(348) == ["Minimum: 348 lb/acre", "Supplies N: 348 x 46% = 160.08 lb/acre"]
  expect working(696) == [
    "Minimum: 696 lb/acre",
    "348 is at least half of that, so it's raised to 696 lb/acre.",
    "Supplies N: 696 x 46% = 320.16 lb/acre",
  ]
  expect working(696.01)
    == ["Minimum: 696.01 lb/acre", "348 is under half of that, so this product is left out."]
}

test "a sheet shows whether a cap has room for the minimum" {
  expect working(400, [("N", 170)]) == [
    "Minimum: 400 lb/acre",
    "348 is at least half of that, so it would be raised to 400 lb/acre.",
    "Room under the N cap: 170 - 0 already supplied = 170 lb/acre",
    "The minimum takes 400 x 46% = 184 lb/acre, so this product isn't used.",
  ]
  expect working(50.5, [("N", 23.3)]) == [
    "Minimum: 50.5 lb/acre",
    "Room under the N cap: 23.3 - 0 already supplied = 23.3 lb/acre",
    "Cut to the minimum, which takes 50.5 x 46% = 23.23 lb/acre",
    "Supplies N: 50.5 x 46% = 23.23 lb/acre",
  ]
}

test "what a raise adds is shown as above the need" {
  expect sheet_for(north(), Season { ..spring(), products: [at_least(150, dap())] })
    .contains("  Above the need        0    23\n")
}
