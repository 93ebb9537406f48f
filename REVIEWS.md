# Reviews

## 2027-01-07, at dd5deda (minimum rates)
**No bug was found.**

### What I tried, on the built program
- **The arithmetic.** A separate model in exact fractions, with the rules in README.md and NOTES.md, agreed on 20,000 random fields with blends, credits, caps, passes, limits and minimums. It checked the rates, the shortfalls and their causes, the bags and the deliveries. The fields had about 33,000 cuts, 3,000 raises and 9,000 products left out.
- **Odd tables.** Repeated and blank headings, short and long rows, stray quotes, line endings and encodings, odd numbers, a soil test's first and last good day, and names that are alike, very long, invisible or in other scripts. Each was read as written, or refused with its reason.
- **The output folder.** Edited and shortened sheets, hidden files, links, a pipe, names that aren't UTF-8, one output inside another, and the tables' own folder were all refused. Of six runs at once, five refused as busy. After each of 20 runs that were killed at different moments, the folder held one whole run.
- **Size.** 50,000 fields on one farm took 1.5 s. 100,000 history rows, 365 passes and the largest figures each took under a second. An order that's too large to add up is refused.

### For the owner to decide
Each of these keeps to the rules as they're written, but could hurt someone. The worst is first.

1. **"Too little to spread" can hide a full cap.** Take urea (46% N, `min_rate` 50), a need of 160 lb of N, `cap_N` 150, and two passes with no limits. The first pass is cut to the cap, and the second leaves urea out. The sheet and the summary say "N is 10.04 lb/acre short, because that is too little to spread." The same field with no schedule says "because of the cap on N". The ticket blames the last pass, so this follows it. But an adviser who reads it may pen in the 50 lb minimum, which makes 172.96 lb of N under a cap of 150. Should the cap be named when it has no room either?
2. **A file that's saved in the output folder in a run's last moment is deleted,** and the run exits with 0. With 5,000 fields, a run took 0.35 s, and 8 of 60 files saved at even steps through it and just after were lost, so that moment is about 0.05 s. A slower disk would lengthen it. README.md warns of this. Is the warning enough?
3. **A misspelled name is taken as a new one, with no warning.** README.md warns of all three cases.
   - With rows `Beans,crop,1,40` and `Bean,crop,2,10` in credits.csv, beans from two years ago read as "faded out". The field gets 10 lb/acre too much N, and the summary says nothing. This one is the hardest to notice.
   - With `Split,Plant` (limit 30) and `Splt,Side` in passes.csv, a field that needs 160 lb of N is 130.1 short, "because of the Plant limit on N".
   - O'Brien and OBrien get an order each.
4. **A percent that can't be right is accepted.** Urea typed as `0.46` for 46% gives a sheet for 34,783 lb/acre, which is 100 times too much and which no cap would stop, with no warning. A label of 90-90-90 is accepted too. Should a label over 100% in all, or a huge rate, be questioned?
5. **A history row that's pasted twice counts twice,** as NOTES.md says. One bean crop then gives a credit of 80 lb of N and not 40. The sheet lists both rows, but the summary says nothing.
6. **A cap or a limit with no room for the minimum gives the field none of the product.** With potash (60%, `min_rate` 50), a need of 15 and a cap or a limit of 20, all 15 lb are short. It's shown. This is the first open question in NOTES.md.
7. **A table that's a link to a file outside the tables' folder is refused,** with exit code 2 and a message about package.stet. An adviser who shares one advice.csv among folders would meet this, and README.md doesn't mention it. A link to the whole folder works.

## 2027-01-07, at 4b2a486 (where the review above didn't look)
**No bug was found.**

### What I tried, on the built program
- **The pages as a farmer reads them.** A separate script read back 10,799 random sheets, with their orders and summaries. All of their 149,000 lines of arithmetic are true. The tables on each sheet agree with its rates, the orders and deliveries add up from the sheets, and every shortfall is in all three places.
- **"The same pages as today."** On 100 random counties with no minimums, the pages and the summary match c81b3ef's byte for byte, and each version replaces the other's output. Shuffling columns, or the rows of advice.csv and credits.csv, changed no figure.
- **The command.** The README's commands on a fresh clone, the 23 given cases, 12 settings of `TZ` with no `--date`, odd dates, and odd spellings of both folders, such as an output inside the tables' folder.
- **Failed writes.** A limit on file size and too few file handles each left the earlier sheets whole, and nothing beside them. A summary that can't be printed is reported, with exit code 3.
- **Cells.** 6,000 runs of the released program with extreme values in one or two cells gave no panic. Fields named `order`, `#1` or `NE¼` each got their own sheet.
- **Wide tables.** With 15 nutrients, 60 products, 4 passes and 2,000 fields, a run took 4.5 s. With 200 products, 6 passes, 90,000 rows of advice and 500 fields, it took 16 s.

### For the owner to decide
These are in addition to the seven above. The worst is first.

1. **Two stray quotes in a `notes` column swallow the rows between them, with no warning.** In a text editor, type `"` as a ditto mark for the notes of fields B and C, in rows that follow each other. C gets no sheet and isn't in the order, and the run exits with 0. In history.csv, the same lost a bean credit of 40 lb of N. This is valid CSV for a note of two lines, and a spreadsheet wouldn't save a ditto mark that way. Should a note that holds what looks like a whole row be questioned?
2. **A nutrient with no column in credits.csv gets no credit, with no warning.** With K2O in products.csv and only N in credits.csv, 12 tons of manure count for no K2O, and the sheet calls for all 75 lb. An adviser who adds a nutrient is made to add its advice, but not its credits, and neither README.md nor NOTES.md says so. Should the column be required, even if it's blank?
3. **An early pass can cost a field all of its phosphate.** Take needs of 160 lb of N and 60 of P2O5, `cap_N` 150, and a pass of urea before a pass of DAP. The field gets no DAP, and is short 10.04 of N and all 60 of P2O5. With no schedule, it's short only 10.38 of N. It's shown, and README.md warns of it. With no cap, the same schedule gives 23.66 lb of N above the need, which the sheet shows but the summary doesn't.
4. **Raises can add up to over three times a need, and the summary says nothing.** Take needs of 12 lb of N and 23 of P2O5, and a pass of urea (`min_rate` 50) before a pass of DAP (`min_rate` 100). Both are raised, so the field gets 41 lb of N, though the DAP alone would cover the 12. The sheet shows it as "Above the need". Should the summary mention a large excess?
5. **A run makes a private farm folder readable again.** After `chmod 700` on a farm's folder and `chmod 600` on its sheets, the next run left them at 755 and 644. The output folder's own 700 is kept. NOTES.md says that permissions may be lost, but README.md doesn't.
6. **An output folder that's set up for sharing may be refused,** with exit code 3 and no loss. One that another user owns is refused even if it's empty and anyone may write to it, so two advisers can't take turns. After `chgrp` and `chmod 775` on it, the message is just "access is denied". I could try that only as root, with a group that root isn't in. Neither README.md nor NOTES.md mentions these refusals.
