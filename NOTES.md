# Notes

## Open questions about the spec
- **Do credits count against a cap?** Here a cap limits the fertilizer that a sheet prescribes, and credits aren't counted against it. Where a permit limits manure and fertilizer together, the adviser has to enter what is left of it.
- **When is a soil test outdated?** The spec gives no age, so the county states one, in months, and there is no default.
- **What does "preferred order" decide?** Here it decides which product is used for each nutrient. A product with one nutrient is sized after the blends wherever it's listed, or else the nitrogen in a phosphate blend would land on top of a full rate of urea.

## Rules that must always hold
1. No sheet tells me to spread more of a nutrient than my field's cap, counting every product that contains it.
2. If my crop gets less than it needs, the sheet says how much less.
3. If my soil test is missing or outdated, I'm asked for a new one, and get no rate and no order for that field.
4. My need is the county's advice less my manure and bean credits, and I'm not told to buy for a need that is already met.
5. My farm's order covers what its sheets add up to, with less than one bag of each product left over.
6. A run never leaves me a mix of old and new sheets, and never deletes a file that it didn't write.
