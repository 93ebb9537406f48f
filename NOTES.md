# Notes

## Rules that must always hold
1. No sheet tells me to spread more of a nutrient than my field's cap in all my passes together, or than a pass's limit in that pass, counting every product that contains it.
2. No pass tells me to spread a product that it doesn't allow, or at less than that product's minimum.
3. If my crop gets less than it needs from all my passes, even because a product was left out, the sheet says how much less. If it says "too little to spread", it names every cap and limit that spreading the minimum would break.
4. If my soil test is missing or outdated, I'm asked for a new one, and get no rate and no order for that field.
5. My need is the county's advice less my manure and bean credits, and I'm not told to buy for a need that is already met.
6. No credit is lost because credits.csv has no column for its nutrient, and none counts twice because its history row was pasted twice.
7. Rounding up adds less than one step to a rate. A raise to the product's minimum isn't rounding.
8. No sheet uses a product that has under 1% of the nutrient that it's for.
9. My farm's order covers what its sheets add up to, over every pass, with less than one bag of each product left over.
10. No row of my tables vanishes into a note or any other cell. A cell outside the notes is refused as having swallowed a row if it has a line break, even at its start or end, and as many commas as a row of its table.
11. The style of a quote or a dash never makes another name, in any table.
12. A run never leaves me a mix of old and new sheets, and never deletes a file that it didn't write or that I've edited, apart from a Mac's .DS_Store, empty folders, and a file that's saved in the output folder in the run's last moment, after its last look there.
13. The program can change only its output folder, and gets no access to the folder that holds it, where the tables often are.

## Other rules that a user would notice
- The county states how long a soil test is good, with no default. A test is good through the same day of the month, `test_valid_months` later, or that month's last day if it's shorter.
- "Rounded up once" means that a farm's order adds up the exact pounds on its sheets, and then rounds to bags.
- A product that's under half its minimum is left out, and not cut, even if a cap or a limit has no room for it.
- If several caps and limits have no room for a minimum, the one that allows the fewest steps is blamed, as for any cut.
- A sheet's arithmetic shows the minimum of each product that has one, even where it changes nothing.
- Figures on the sheets, the orders and the summary are exact, with as many decimals as they take and no trailing zeros. A sheet says "rounded up" or "rounded down" only where it was.
- Rounding down can leave a shortfall of less than one step gives, even when the cap equals the need. It's shown like any other.
- A blend that's listed after a one-nutrient product for the same nutrient is sized after that product.
- An earlier blend isn't cut back when a later one supplies its nutrient too. The sheet shows the excess as "Above the need".
- A product is only chosen for its `for` nutrient. A need that no product is for becomes a shortfall, less what blends happen to supply.
- A pass skips a crumb even if it makes the trip anyway for another nutrient. What its other products supply of the skipped nutrient still counts.
- For a shortfall's blame, a pass that left a product out tried it, but a pass that skipped a crumb didn't. If no pass has a product for the nutrient, the schedule is blamed, even if products.csv has none either.
- A shortfall names caps before limits. After "too little to spread", their nutrients go in the order of products.csv's columns.
- An order shows pounds by pass name if any of the farm's sheets has a schedule. A soil test request isn't a sheet, and shows no schedule. Passes of different schedules whose names match are added together, as is a pass named "Any time" with the fields that have no schedule. The names are spelled and ordered as they first come on the farm's sheets.
- In passes.csv, an unknown product, a blank schedule or pass, and a pass that's repeated within a schedule are mistakes, even if no field has that schedule. In `products`, a spare semicolon or a repeated product is harmless, but semicolons alone are a mistake. A product whose name has a semicolon can't be listed there.
- Any mistake in the tables stops the whole run, and the earlier sheets stay. A run lists the mistakes of the first file that has any.
- An unknown column, crop, source, schedule, farm or field is a mistake, and is never skipped. So is history after the crop year, or in a year that its source's table skips.
- credits.csv and history.csv may have only their headings.
- Two history rows for the same field, year and source both count if their amounts differ. If not, the later is refused whatever its note, and even if its credit is 0 or has faded out. An amount of 1 is the same as 1.00.
- Invisible characters don't count in a name or a heading. ‘ and ’ match ', “ and ” match ", and – and — match a hyphen. Only those six marks do, so „ or the minus sign − makes another name. The spelling that's shown is the first one listed.
- Dates are written as 2026-10-31.
- Numbers in the tables have up to two decimals and are at most 100,000, and so is one history row's credit in lb/acre. They're refused, and never rounded. `test_valid_months` is from 1 to 1,200.
- File names keep a name's letters and the digits 0 to 9, in lower case, up to 100 bytes. If two come out the same, the later gets `-2`, and so on.
- Each file ends with a check code of its text and its place in the output folder, which is how a later run knows its own files. The whole folder may be moved or copied.
- The output folder's parent has to exist, and the folder can't be a link or `.`. If two runs write it at once, one may refuse as busy.
