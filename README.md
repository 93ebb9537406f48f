# Field Fertilizer Sheets

This is a command for county crop advisers, who write hundreds of nearly identical fertilizer recommendations every spring. It reads each field's soil test and the county's own advice tables. It then writes a plain-text sheet for each field, which says what to spread and shows all of the arithmetic, and one order of whole bags for each farm.

A field may have a **cap** on a nutrient, which is the most pounds per acre of that nutrient that all of its fertilizer together may supply. A sheet never goes over a cap. If the crop then gets less than it needs, the sheet shows the difference as a **shortfall**. A field whose soil test is missing or outdated gets a request for a new one, and no rates.

Those rules are proved for the figures that the program works out. Printing the figures is only tested, and so is part of reading the tables. [What's proved and what's tested](#whats-proved-and-whats-tested) has the full list.

## An example
From the top of this project, build the program and run it on the tables in `example/`:

    stet release -o out/fertilizer-sheets
    out/fertilizer-sheets example sheets --date 2027-03-15

It writes a folder for each farm in `sheets/`, and prints what needs attention:

    Alder Creek: 2 sheets, 1 soil test request
      Creek Bottom: N is 40.28 lb/acre short, because of the cap on N.
      Back Hill: not in the order, because the soil test of 2021-04-02 is over 36 months old.
    Novak Brothers: 1 sheet, 1 soil test request
      Rented East: not in the order, because there is no soil test on file.

Creek Bottom's corn needs 160 lb of nitrogen (N) an acre, but the field has a cap of 120. This is its sheet, `sheets/alder-creek/field-creek-bottom.txt`, without the footer:

    FERTILIZER SHEET: Creek Bottom
    ============================================================================
    Farm       Alder Creek
    Acres      22
    Crop       Corn, 2027
    Soil test  2026-10-12 (OM 2.4, P 20, K 95)
    Prepared   2027-03-15, from the tables of Example County

    WHAT TO SPREAD
      Product        lb/acre  lb for the field
      DAP 18-46-0        131             2,882
      Potash 0-0-60      200             4,400
      Urea 46-0-0        209             4,598

    SHORTFALL
      N is 40.28 lb/acre short, because of the cap on N.

    NUTRIENTS, IN LB/ACRE
                              N   P2O5   K2O
      County advice (1)     160     60   120
      Less credits (2)        0      0     0
      Need                  160     60   120
      Cap on fertilizer     120   none  none
      Supplied (3)       119.72  60.26   120
      Shortfall           40.28      0     0
      Above the need          0   0.26     0

    1. COUNTY ADVICE
      N: 160 lb/acre for soil OM of 2.4, in the band 2 to under 10
      P2O5: 60 lb/acre for soil P of 20, in the band 16 to under 31
      K2O: 120 lb/acre for soil K of 95, in the band 0 to under 101

    2. CREDITS
      None on file.

    3. PRODUCTS
      DAP 18-46-0, for the 60 lb/acre of P2O5 still needed
        Rate: 60 / 46% = 131 lb/acre, rounded up
        Supplies N: 131 x 18% = 23.58 lb/acre
        Supplies P2O5: 131 x 46% = 60.26 lb/acre
      Potash 0-0-60, for the 120 lb/acre of K2O still needed
        Rate: 120 / 60% = 200 lb/acre
        Supplies K2O: 200 x 60% = 120 lb/acre
      Urea 46-0-0, for the 136.42 lb/acre of N still needed
        Rate: 136.42 / 46% = 297 lb/acre, rounded up
        Room under the N cap: 120 - 23.58 already supplied = 96.42 lb/acre
        Cut to: 96.42 / 46% = 209 lb/acre, rounded down
        Supplies N: 209 x 46% = 96.14 lb/acre

The farm's order, `sheets/alder-creek/order.txt`, lists the bags for all of its fields, and goes on to show how they add up:

    WHAT TO BUY
      Product        Bags  lb a bag  lb needed  lb left over
      DAP 18-46-0     149        50      7,425            25
      Potash 0-0-60    92        50    4,592.5           7.5
      Urea 46-0-0     186        50    9,256.5          43.5
      Spread only the rates on each field's sheet, and keep what is left over.

`--date` is the day to plan for, and is today if you don't give it. Its year is the crop year, so to work ahead in the fall, give next spring's date. Each run replaces the whole [output folder](#the-output-folder), so keep your own files elsewhere.

## The tables
Copy `example/`, **whose figures are made up**, and edit its six files in a spreadsheet. Save them as CSV UTF-8. A seventh, passes.csv, is optional. Any file may also have a `notes` column. A note may hold commas or line breaks, but one with both is refused, since two stray quotes, such as ditto marks, make one note of the rows between them. Nutrient amounts are in pounds per acre.

A table can't be a link to a file outside its folder, and is refused with exit code 2 if it is. Copy a shared table in, or link to the whole folder.

| File | Columns | Rows |
|-|-|-|
| county.csv | `county`, `test_valid_months` | Just one. |
| products.csv | `product`, `for`, `bag_lb`, the percent of each nutrient, and optionally `min_rate` | In your order of preference. `for` is the nutrient that you'd choose the product for. Add a column, such as `S`, to plan another nutrient. For `min_rate`, see [Minimum rates](#minimum-rates). |
| advice.csv | `crop`, `nutrient`, `soil`, `from`, `rate` | One for each band of the soil reading that `soil` names. A band runs up to the next `from`, and the lowest starts at 0. Leave both blank for a flat rate. Each crop needs a rate for every nutrient, even if it's 0. |
| credits.csv | `source`, `unit`, `years_ago`, and the pounds of each nutrient per unit | One for each year that a manure or a bean crop still counts. It has faded out after its last row. If there are any rows, every nutrient needs a column, and a blank cell means no credit. |
| fields.csv | `farm`, `field`, `acres`, `crop`, `test_date`, `soil_P` and so on for each reading, and optionally `schedule`, and `cap_N` and so on | One for each field. A blank cap means no cap, and a blank schedule means everything at once. |
| history.csv | `farm`, `field`, `year`, `source`, `amount` | `amount` is units per acre, so 1 for a bean crop. `year` is a crop year, so manure from fall 2026 for the 2027 crop is 2027. A row with the same five cells as an earlier one is refused, so put two equal spreadings in one row, added up. |
| passes.csv | `schedule`, `pass`, `products`, and optionally `limit_N` and so on | One for each trip over a field. See [Schedules](#schedules). |

Type 46% as `46`. A product that has under 1% of its `for` nutrient is refused, though its other nutrients may be under 1. **No other slip in a label is caught,** such as 4.6 for 46, so long as each percent is from 0 to 100. A label may add up to over 100, as potash does with its chloride.

List a phosphate blend, such as DAP, ahead of a blend that's chosen for N, such as ammonium sulfate. An earlier blend doesn't make room for a later one, so the other way round it can fill the N cap and leave the field with no phosphate.

Names and headings match whatever their case, their spacing, or the style of their quotes and dashes. **Any other misspelling makes a new farm, source or schedule.** If a row of fields.csv has OBrien for O'Brien, that field gets an order of its own, so check the farms in the summary. If a row of credits.csv misspells its source, that year is missing from the real one, and may read as faded out. If a row of passes.csv misspells its schedule, that pass is missing from the real one.

## How a sheet is worked out
1. A soil test that's missing, undated, too old, dated in the future or without a reading that the crop needs gets a request for a new one, and no rates, not even flat ones.
2. The need is the county's advice less the credits, and never below 0.
3. Products are taken in your order, each at the rate that covers what's still needed of its nutrient, rounded up to its step. The step is 1 lb if the exact rate is 100 lb/acre or more, 0.1 lb from 10 to under 100, and 0.01 lb under 10. A rate that's then under the product's [minimum](#minimum-rates) is raised, or the product is left out. Everything else in a product counts too. Products with one nutrient, such as urea, are sized last, so that they only top up the blends.
4. If that rate would break any cap, it's cut to the most of those steps that fit, and the next product for that nutrient is tried. What remains is shown as a shortfall. A cap limits the fertilizer alone, and credits don't count against it.
5. The farm's pounds of each product are added up exactly, and then rounded up to whole bags.

## Minimum rates
`min_rate` in products.csv is the least lb/acre of a product that can be spread in one pass. It's pounds of the product, and not of a nutrient. Blank or 0 means no minimum.

    product,for,bag_lb,N,P2O5,K2O,min_rate
    Potash,K2O,50,,,60,50

A product is spread at its minimum or more, or not at all. When its rate, once rounded up, is under its minimum:
- **At half the minimum or more, it's raised** to exactly the minimum, even if that isn't a whole step. A need of 15 lb of K2O takes 25 lb of this potash, so the sheet says 50, and shows the extra K2O as "Above the need". Later products, the order and the deliveries all go by the raised rate.
- **Under half, it's left out,** and the next product for that nutrient is tried. That isn't a cut, so later passes try again.

If that's all there is to blame in the last pass that tried, the shortfall reads:

    North: K2O is 3 lb/acre short, because that is too little to spread.

It goes on to name each cap, and each limit of that pass, that you'd break by adding the minimum of any one of the products that it left out to the finished sheet. Reaching one exactly doesn't break it. With a cap of 29 lb of K2O:

    North: K2O is 3 lb/acre short, because that is too little to spread, and the minimum would break the cap on K2O.

**Caps and limits come first.** If one has no room for the minimum, the product is cut to 0, and a shortfall blames that cap or limit. So with a cap of 20 lb of K2O, a field gets none of this potash. If the minimum fits but no whole step above it does, a cut stops at the minimum.

## Schedules
A schedule splits a field's fertilizer into passes, each of which is one trip over the field. This passes.csv says "up to 30 lb of N at planting, and up to 100 more as sidedress":

    schedule,pass,products,limit_N
    Split,Planting,DAP;Potash;Urea,30
    Split,Sidedress,UAN,100

A schedule's passes go in the order of their rows. `products` lists those that the pass may use, between semicolons, and blank means all. A limit is the most lb/acre of that nutrient from all of the pass's products together, and blank means no limit. Credits don't count against it. For "the rest as sidedress", leave the last limit blank.

To use a schedule, put its name in the field's `schedule` column. `example-passes/` does that for two of its three fields:

    out/fertilizer-sheets example-passes sheets --date 2027-03-15

That prints:

    Ash: 3 sheets
      North: N is 30.6 lb/acre short, because of the Sidedress limit on N.

North's sheet says what to spread in each pass, and shows each pass's limits, what it supplies and its arithmetic. The order still rounds each product to bags once. It also has the exact pounds to deliver for each pass name, with the fields that have no schedule under "Any time".

1. Passes are sized in turn, each for what the earlier ones left, by steps 3 and 4 above, as if products.csv held only its products. **An earlier pass doesn't make room for a later one,** so early urea can fill the N cap and keep out a later DAP.
2. A cap covers all passes together. A limit cuts a rate as a cap does, and if both allow the same steps, the cap is blamed.
3. A second product for a nutrient isn't used if what cut the first cuts it to under 1 lb/acre of that nutrient. That holds for a limit within its pass, and for a cap across passes, even for the same product.
4. Nobody makes a trip for a crumb. A pass skips the products for a nutrient if one was cut in an earlier pass, and under 1% of that need is left. That's shown as a shortfall.
5. A shortfall blames what cut its products in the last pass that tried any, or their minimums if nothing did.

## The output folder
Each run replaces the whole output folder, and refuses one that holds anyone else's files, or a sheet that's been edited, copied or renamed. **Keep your own files elsewhere,** since one that's saved there in a run's last moment is lost.

A run makes its files and farm folders afresh, so **it may reset permissions that you set on them,** and a private sheet may become readable again. It may also refuse an output folder that's shared, such as one that belongs to another user or group. Give each adviser an output folder of their own.

## When a run fails
The program exits with 1 for mistakes in the tables, which it lists by row. It exits with 2 for a wrong option or a file that can't be read, and with 3 if the output can't be written.

## What's proved and what's tested
The proofs are about the figures that the program works out, in runs that finish. **Putting those figures on the pages and in the summary is only tested,** and so is [part of reading the tables](#reading-and-saving).

### Each field's plan
These are proved. A field with no schedule counts as one pass, with every product and no limits.

What a field gets:
- It never gets more of a nutrient than its cap, from all products and passes together.
- No pass supplies more of a nutrient than its limit, or has a product that it doesn't allow.
- No product is spread at less than its minimum, in any pass.
- It gets rates exactly when its soil test is current and has the readings that the crop needs. The reason that a request gives is only tested.
- Each need is the table's rate for the soil's band, less the field's credits, and never below 0.
- Each shortfall is exactly what the products leave of the need, including whatever a left-out product leaves.
- It's left short only if every pass either skipped that nutrient, or cut or left out each product that it allows for it.

Which products it gets:
- Each is one of yours, is used at most once in a pass, and is for a need that's still open.
- Passes go in order. Within a pass, products go in your order, with the one-nutrient ones last.
- A product is used only if each one that you prefer for its nutrient was cut or left out in that pass, or isn't allowed in it.
- A pass skips a nutrient that's still needed exactly when a product for it was cut in an earlier pass, and under 1% of the need is left as the pass starts.

At what rates:
- A rate starts as the fewest whole steps that cover what's still needed. That rounding adds less than 1%, or less than 0.01 lb/acre.
- If that's under half the product's minimum, the product is left out, which isn't a cut. From half up to the minimum, it's raised to exactly the minimum.
- The rate is then cut only if it would break a cap or a limit, and to the most whole steps that fit. If those are under the minimum, it's cut to the minimum if that fits, and otherwise to 0.
- A second product for a nutrient may also be cut to 0, if the cap or limit that cut the first keeps it from giving 1 lb/acre. That this always happens is only tested.
- A cap or a limit is blamed for a cut only if it has no room for one more step, or for the product's minimum. For a second product that's cut to 0, the step may be the first product's.
- A limit is blamed only if the caps had room for a higher rate. If several caps and limits have no room for a minimum, blaming the tightest is only tested.

### Each farm's order and warnings
These are proved too.
- The order has every product that the farm's plans spread, and no other, in the fewest whole bags that hold the total. What's left over is exact. The pounds to deliver for each pass are only tested.
- There's a warning for every shortfall, however small, and for every field that needs a soil test.
- A shortfall blames just the caps and limits that cut its products in the last pass that tried any. It's "too little to spread" only if that pass left them all out. It then names just the caps, and that pass's limits, that adding any one of those products at its minimum would break. Their order is only tested.
- A shortfall is blamed on having no product only if you list none for it, or the field's schedule allows none.

### Reading and saving
These are proved:
- In a row that's accepted, these are just what their cells say: acres, caps, limits, soil readings, test date, percents, bag weight, minimum rate, and a history entry's year and amount. None is dropped, and none is made up for a blank cell.
- Each product that's accepted has at least 1% of the nutrient that it's chosen for.
- A row gets the crop, schedule, credit source or products that it names.
- The plans use the products and `test_valid_months` that were read, and the day that you gave. Each credit comes from its source's row for that many years before the crop year.
- Only the save changes any file, and only after its check of the output folder has passed.

These jobs are only tested:
- Reading county.csv, advice.csv and credits.csv, and each product's `for`. So the advice and credits that a need starts from aren't proved to be the ones that you typed.
- Splitting a file into rows and cells, splitting a cell at its semicolons, matching names and headings, and refusing a misspelled column, a missing column of credits, a repeated row of history or a cell that may have swallowed a row.
- Accepting every good row, and putting it with the right farm, field or schedule.
- Finding today's date, and naming the files.
- Which files make the save refuse a folder, and that it replaces all of the sheets or none.

That no two products share a name, and that no crop has two rules for a nutrient, is checked on every run.

### The tests
- A slow model checks each line of arithmetic, the warnings and the summary on generated farms, schedules and minimums, both in memory and through the command. Other tests have long tables.
- Names are tested in generated mixes of case, spacing, quotes and dashes.
- Reading is tested with generated labels, notes, columns of credits and histories, and with two stray quotes in any cells.
- Saving is tested with generated copies and edits of the sheets, simulated crashes, disk failures, two runs at once, and a file that's saved in the output folder while the pages are being written. One that's saved there in the last moment, as the new pages are flushed to the disk, is lost.
- `test/run.sh` runs the built program on 5,000 fields, with passes and without, and with a minimum. `test/too_large.sh` runs it on an order that's too large to add up.

## Finding your way in the code
Run `stet test` as you work. A change is finished when `stet prove --thorough` and `stet test --thorough --scripts` pass. NOTES.md has the rules that must always hold, and the small ones that this page doesn't give.

The code is in `src/`, and main.stet takes a run through these stages:
1. county.stet and farms.stet read the tables, with the help of spreadsheet.stet.
2. plan.stet works out each field's needs, and mix.stet chooses its products and rates. The code calls a cap or a limit a bound, and one product in one pass a dose. To see what's promised of the figures, read plan_promises.stet and mix_promises.stet.
3. report.stet gathers the pages that sheet.stet and shopping_list.stet write.
4. output.stet saves them.

Each module's tests are beside it. The tests of the whole command are in main.tests and `command/`, and the slow model is in `model/`.
