# Field Fertilizer Sheets

Turns soil tests and a county's own advice tables into a plain-text sheet for each field, with all of its arithmetic, and one order of whole bags for each farm.

    stet release -o out/fertilizer-sheets
    out/fertilizer-sheets example sheets --date 2027-03-15

That reads the tables in `example/`, writes `sheets/FARM/field-NAME.txt` and `sheets/FARM/order.txt`, and prints what needs attention:

    Alder Creek: 2 sheets, 1 soil test request
      Creek Bottom: N is 40.28 lb/acre short, because of the cap on N.
      Back Hill: not in the order, because the soil test of 2021-04-02 is over 36 months old.
    Novak Brothers: 1 sheet, 1 soil test request
      Rented East: not in the order, because there is no soil test on file.

`--date` is the day to plan for, and is today if you leave it out. Its year is the crop year, so to work ahead in the fall, give next spring's date.

Each run replaces the whole output folder, and refuses one that holds anyone else's files, or a sheet that's been edited, copied or renamed. **Keep your own files elsewhere,** since one that's saved there in a run's last moment is lost. It exits with 1 for mistakes in the tables, which it lists by row, with 2 for a wrong option or a file that can't be read, and with 3 if the output can't be written.

## The tables
Copy `example/`, **whose figures are made up**, and edit its six files in a spreadsheet. Save them as CSV UTF-8. Any file may also have a `notes` column. Nutrient amounts are in pounds per acre.

| File | Columns | Rows |
|-|-|-|
| county.csv | `county`, `test_valid_months` | Just one. |
| products.csv | `product`, `for`, `bag_lb`, and the percent of each nutrient | In your order of preference. `for` is the nutrient that you'd choose the product for. Add a column, such as `S`, to plan another nutrient. |
| advice.csv | `crop`, `nutrient`, `soil`, `from`, `rate` | One for each band of the soil reading that `soil` names. A band runs up to the next `from`, and the lowest starts at 0. Leave both blank for a flat rate. Each crop needs a rate for every nutrient, even if it's 0. |
| credits.csv | `source`, `unit`, `years_ago`, and the pounds of each nutrient per unit | One for each year that a manure or a bean crop still counts. It has faded out after its last row. |
| fields.csv | `farm`, `field`, `acres`, `crop`, `test_date`, `soil_P` and so on for each reading, and optionally `cap_N` and so on | One for each field. A blank cap means no cap. |
| history.csv | `farm`, `field`, `year`, `source`, `amount` | `amount` is units per acre, so 1 for a bean crop. `year` is a crop year, so manure from fall 2026 for the 2027 crop is 2027. |

List a phosphate blend, such as DAP, ahead of a blend that's chosen for N, such as ammonium sulfate. An earlier blend doesn't make room for a later one, so the other way round it can fill the N cap and leave the field with no phosphate.

Names and headings match whatever their case, their spacing, or the style of their quotes and dashes. **Any other misspelling makes a new farm or source.** If a row of fields.csv has OBrien for O'Brien, that field gets an order of its own, so check the farms in the summary. If a row of credits.csv misspells its source, that year is missing from the real one, and may read as faded out.

## How a sheet is worked out
1. A soil test that's missing, undated, too old, dated in the future or without a reading that the crop needs gets a request for a new one, and no rates.
2. The need is the county's advice less the credits, and never below 0.
3. Products are taken in your order, each at the rate that covers what's still needed of its nutrient, rounded up to its step. The step is 1 lb if the exact rate is 100 lb/acre or more, 0.1 lb from 10 to under 100, and 0.01 lb under 10. Everything else in it counts too. Products with one nutrient, such as urea, are sized last, so that they only top up the blends.
4. If that rate would break any cap, it's cut to the most of those steps that fit, and the next product for that nutrient is tried. What remains is shown as a shortfall. A cap limits the fertilizer alone, and credits don't count against it.
5. The farm's pounds of each product are added up exactly, and then rounded up to whole bags.

## What's proved and what's tested
These are proved of every field's plan, which is what its sheet and the order are written from:
- Its products together never supply more of a nutrient than the field's cap.
- It has rates exactly when the soil test is current and has the readings that the crop needs. The reason that a request gives is only tested.
- Each need is the table's rate for the soil's band, less the field's credits and never below 0.
- Each product is one of yours, is used once, and is for a need that the products before it left open. Its rate is a whole number of steps, and is the fewest that cover that need, unless a cap cuts it.
- Rounding up adds less than 1% to a rate, or less than 0.01 lb/acre.
- Products take their turns in your order, with the one-nutrient ones last as above. One is used only if a cap cut each that you prefer for its nutrient.
- A rate is cut only if it would break a cap, and then to the most whole steps that fit. The one exception is that a second product for a nutrient may be left out if the cap that cut the first keeps it from giving 1 lb/acre. That it always is left out then is only tested.
- A cap that's blamed for a cut is full. It has no room for one more step of that product, or of one that's being spread for the same nutrient.
- Each shortfall is exactly what the products leave of the need, and there is one only if a cap cut every product for that nutrient.

These are proved of the rest of a run:
- A farm's order has every product that its plans say to spread, and no other, in the fewest whole bags that hold their total. What's left over is exact.
- Every shortfall, however small, and every field that's left out, is in the list of warnings. A shortfall is blamed on just the caps that cut its products, or on having no product only if you list none. Putting them on the pages and in the summary is only tested.
- The plans use the county's products and `test_valid_months`, and the day that you gave. Credits come from their source's row for that day's year. Finding today's date is only tested.
- In a row that's accepted, the acres, caps, soil readings, test date, percents, bag weight, and a history entry's year and amount are what its cells say. None is dropped, and none is made up for a blank cell. The crop and the source are the ones that it names. Splitting a file into rows and cells, deciding which names and headings are the same, accepting every good row, gathering the rows into farms and tables, and reading the other columns are only tested.
- Only the save changes any file, and it changes nothing until its check of that same output folder has passed. What that check refuses is only tested.

The proofs are about runs that finish. That no two products share a name, and that no crop has two rules for a nutrient, is checked on every run.

The wording and numbers on the pages, and the files' names, are only tested. A slow model checks each line of arithmetic, the warnings and the summary on generated farms, both in memory and through the command, and other tests have long tables. Names are tested in generated mixes of case, spacing, quotes and dashes. Saving is tested with generated copies and edits of the sheets, simulated crashes, disk failures, two runs at once, and a file that's saved in the output folder while the pages are being written. One that's saved there in the last moment, as the new pages are flushed to the disk, is lost. `test/run.sh` runs the built program on 5,000 fields.
