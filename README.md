# Field Fertilizer Sheets

Turns soil tests and a county's own advice tables into a plain-text sheet for each field, with all of its arithmetic, and one order of whole bags for each farm.

    stet release -o out/fertilizer-sheets
    out/fertilizer-sheets example sheets --date 2027-03-15

That reads the tables in `example/`, writes `sheets/FARM/field-NAME.txt` and `sheets/FARM/order.txt`, and prints what needs attention:

    Alder Creek: 2 sheets, 1 soil test request
      Creek Bottom: N is 40.28 lb/acre short, because of the cap on N.
      Back Hill: not in the order, because the soil test of 2021-04-02 is over 36 months old.
    Novak Brothers: 1 sheet, 1 soil test request
      Rented East: not in the order, because there is no soil test on file.

`--date` is the day to plan for, and is today if you leave it out. Its year is the crop year, so to work ahead in the fall, give next spring's date.

Each run replaces the whole output folder, and refuses one that holds anyone else's files. It exits with 1 for mistakes in the tables, which it lists by row, with 2 for a wrong option or a file that can't be read, and with 3 if the output can't be written.

## The tables
Copy `example/`, **whose figures are made up**, and edit its six files in a spreadsheet. Save them as CSV UTF-8. Any file may also have a `notes` column. Nutrient amounts are in pounds per acre.

| File | Columns | Rows |
|-|-|-|
| county.csv | `county`, `test_valid_months` | Just one. |
| products.csv | `product`, `for`, `bag_lb`, and the percent of each nutrient | In your order of preference. `for` is the nutrient that you'd choose the product for. Add a column, such as `S`, to plan another nutrient. |
| advice.csv | `crop`, `nutrient`, `soil`, `from`, `rate` | One for each band of the soil reading that `soil` names. A band runs up to the next `from`, and the lowest starts at 0. Leave both blank for a flat rate. Each crop needs a rate for every nutrient, even if it's 0. |
| credits.csv | `source`, `unit`, `years_ago`, and the pounds of each nutrient per unit | One for each year that a manure or a bean crop still counts. It has faded out after its last row. |
| fields.csv | `farm`, `field`, `acres`, `crop`, `test_date`, `soil_P` and so on for each reading, and optionally `cap_N` and so on | One for each field. A blank cap means no cap. |
| history.csv | `farm`, `field`, `year`, `source`, `amount` | `amount` is units per acre, so 1 for a bean crop. `year` is a crop year, so manure from fall 2026 for the 2027 crop is 2027. |

## How a sheet is worked out
1. A soil test that's missing, undated, too old, dated in the future or without a reading that the crop needs gets a request for a new one, and no rates.
2. The need is the county's advice less the credits, and never below 0.
3. Products are taken in your order, each at the rate that covers what's still needed of its nutrient, rounded up to a whole pound per acre. Everything else in it counts too. Products with one nutrient, such as urea, are sized last, so that they only top up the blends.
4. If that rate would break any cap, it's cut and rounded down, and the next product for that nutrient is tried. What remains is shown as a shortfall. A cap limits the fertilizer alone, and credits don't count against it.
5. The farm's pounds of each product are added up exactly, and then rounded up to whole bags.

## What's proved and what's tested
These are proved of the calculation, for every input:
- A field's products together never supply more of a nutrient than its cap.
- A field gets rates exactly when its soil test is current and has the readings that its crop needs.
- Each need is the table's rate for the soil's band, less the field's credits and never below 0. Each shortfall is exactly what the products leave of it.
- Given the needs, a product is chosen only for one that's still open at its turn, at no more than the whole pounds that cover it. It's cut only if its full rate would break a cap, and a need stays open only if every product for it was cut. Handing over the needs, and following the order of preference, are only tested.
- A farm's order has each product that its fields take, in the fewest whole bags that hold their total.

Reading the tables and printing the numbers are only tested, by examples and against a slow model on generated farms. So is saving, with simulated crashes, disk failures and two runs at once. `test/run.sh` runs the built program on 5,000 fields.
