# Reviews

## 2027-01-08, of commit 31307f9

One small bug. No lost data, panic or slow run was found.

### What was tried
- 6,000 updates of 200 drawn farms, most with `--variety`, against a model written for this review. They agreed on every refusal, day's stems, warning and cut-back day. The README's example prints what it shows.
- Sheets with stray quotes, a byte-order mark, tabs, CR endings, Amharic names, odd numbers, repeated rows or a last row cut short, and the program's own output as a sheet.
- A saved farm that's empty, cut short or behind a link, a full or closed output, 8 timed kills of an update, 30 updates at once, time zones, and the years 1900 and 2999.
- Ten years of 60 greenhouses and 120 varieties, with a billion stems a row for one of them. No command took 5 s.

Every case below starts from this farm, on 2027-01-08. It has Athena at 650, GH1 at 9 to 27 °C on each day since 2026-11-01, and a cut-back of 1,100 stems on 2026-11-22. So it expects about 122 stems a day, from 8 to 16 January.

### Bugs
1. **The case of an order's name decides which shipment goes short.** Minor: the total shortfall is right, and is reported.

       order,variety,ships,stems
       de Ruiter,Athena,2027-01-09,200
       Oslo,Athena,2027-01-09,200

   Oslo should be 156 short. NOTES.md says that shipments on the same day go by name, and that names match whatever their case. The program covers Oslo, and says that de Ruiter is 156 short. With the same order typed as `De Ruiter`, it says Oslo.

### For the owner to decide
These follow the written rules, or a gap that README.md or NOTES.md names, but each could hurt. Each was seen.

An order can look covered when it isn't:
1. **Two equal lines of an order count as one.** `Oslo,Athena,2027-01-11,400` twice in one sheet, with `50cm` and `60cm` in an ignored column, promises 800 where there are 488. It prints "Threatened orders: none" and "1 new, 0 corrected, 1 unchanged". Unequal lines are refused, and so are two equal cuts. Should these be?
2. **Stems that shipped with no harvest entered are offered again.** A ships 120 on 8 January, and B wants 1,100 on the 16th. A is listed as "missed, or harvests not entered" for a week. On the 16th no order is threatened, though only 980 stems are left.
3. **A cut-back leaves the shoots that it destroys in the outlook.** After a cut-back of 1,100 today, 400 stems for 14 January are still covered. Nothing asks for the bud count that would put it right.
4. **A corrected cut can count twice, with no query.** The 1,100 entered again under 2026-11-23 raise the week from 854 stems to 1,624. A harvest of 100 with a blank batch, entered again as 101 with its batch, starts 201 shoots.
5. **An early count removes the whole allowance.** With a loss of 30, a count of 1,100 on the day after the cut raises the week from 598 stems to 854.

A warning can be late or missing:

6. **`update --variety` is silent about the others,** as NOTES.md's open question says. A short Athena shipment passed its date unmentioned while the updates showed another variety. The next plain update had it as NEW.
7. **A distant order is NEW just once.** One for 2027-04-01 stays "known" before and after the last day on which a cut could cover it.
8. **A cut-back day can rest on old temperatures, unmarked.** With the batch counted to 0 and no more readings, 2027-10-20 advises a cut "in 9 days" for a peak on 18 December. No missing days are listed, as nothing is growing. Seasons aren't foreseen either.
9. **Some slips in a date get no remark.** A holiday on 2026-02-07, meant for 2027, is saved and never shown. 0 stems for a shipment that isn't saved is "unchanged". A shipment of 300 that's moved from yesterday to today without its 0 isn't queried, and the old date keeps the stems.

One slip or odd batch can move a variety's figures a long way. These cases have one finished batch, so more would soften them:

10. **No harvest is too late to learn from.** Add a year of readings, and a batch of 2025-11-22 that gave 850 of 1,000. Entering today's 150 stems under it, for 2026-11-22, takes Athena from 650 to 1,292. The cut-back for 8 March moves from "in 9 days" to "passed", with no remark.
11. **An early harvest can close a batch before it's ready.** 550 stems under the batch on 2026-12-24 close it today, its other 550 are lost, and Athena goes to 452 with a loss of 46%.
12. **Losses.** A partial cut-back of 500, with its count, teaches a loss of 42%. A batch that really lost 600 teaches none.
13. **A cuts sheet with a `loss` column and no `batch` column is read as losses.** `date,greenhouse,variety,stems,loss` with `2027-01-08,GH1,Athena,500,40` saves no cut, sets Athena's loss to 40%, and says "1 new". README.md rules that column out, but this sheet isn't refused.

## 2027-01-08, a second review, of commit 326b92d

No new bug was found. The code hasn't changed since the review above, so its bug and its gaps are still open.

### What was tried
- 300 drawn farms, each saved by builds of three earlier commits (layouts 1, 2 and 3) and then opened by this one. Every figure was right, and so was every NEW, WORSE and known. Those builds refuse today's farm.
- The same farms entered in another order over three updates, with other records added and then removed. The outlook and both lists were the same.
- 6,000 drawn sheets with commas, semicolons or tabs, shuffled and extra columns, awkward names and temperatures below zero, each saved and read back. None was misread. 23 with semicolons or tabs were refused for their header, and each of the 16 that I looked at had an ignored heading with four commas in it.
- Sheets from a pipe, joined end to end, or not in UTF-8. A save that runs out of room, a farm inside a farm, and a farm.json that's from a later version, has a record twice or is a link out of its folder. Each worked, or was refused with the farm left as it was.
- An update that's held up by a slow reader. Another update waits its turn, but a backup that's copied in meanwhile is saved over.
- Seven simulated years of daily updates, comparing each forecast with what was then harvested. The loss was learned to within a point, and the warmth to within 3%. But see gap 19.
- 3,000 varieties with 300,000 cuts and 200,000 shipments, a reading a century too early in each of 500 greenhouses, and sheets of 16,000 columns or a million empty rows. No command took 10 s.

### For the owner to decide
These follow the written rules, but each could hurt. Each was seen, and all but gap 19 start from the first review's farm.

An order can look covered when it isn't:

14. **A shipment with last year's date can be saved and never shown.** Add a year of readings, and a harvest of 1,000 on 2026-01-11 that no order took. `Oslo,Athena,2026-01-11,900`, meant for 2027, is covered by those stems, so it prints "Threatened orders: none". With the right year it's 412 short. No command lists the covered shipments, so nothing shows the slip.
15. **A mistyped greenhouse starts a new one.** With 480 promised for 11 January, correct 6 to 8 January to `2,14` under `GH 1`. It says "3 new" and "Threatened orders: none", and `GH 1` isn't printed anywhere. Under `GH1` the order is 228 short.
16. **Ditto marks in an ignored column hide a row.** In this sheet, CSV takes all that's between the two marks for one cell. So Riga isn't saved, and it prints "2 new" and "Threatened orders: none", though 750 are promised where there are 488. Under the same header, `Oslo,Athena,2027-01-11,1,500` is saved as 1 stem.

        order,variety,ships,stems,notes
        Oslo,Athena,2027-01-11,400,50cm
        Dubai,Athena,2027-01-11,50,"
        Riga,Athena,2027-01-11,300,"

17. **A warning clears itself while nothing is harvested.** 1,100 for 16 January are 610 short today. With daily readings and no harvest, the batch's stems crowd into its last ready days, and on the 13th no order is threatened. By the 16th, all 1,100 are expected on one day. If the stems were cut on time and not yet entered, most are too old to ship. Unlike gap 2, this needs no earlier shipment.
18. **An update in the wrong folder starts a second farm, if it has the varieties sheet.** That sheet and the temperatures print "Threatened orders: none" and "70 new", while the real farm has a short order. Nothing says that a farm was started.

A figure or a warning can mislead:

19. **The nearest days are forecast too low.** A simulated greenhouse cut about 200 stems a day, lost none, and had shoots that ripened evenly from 90% to 110% of 650, just as the program assumes. Every record was entered on its day. Over 150 days, tomorrow's figure was 23% under the harvest, the coming week's 9% under, and the week after's within 1%, on each of three runs. So a tight order could be called short just before it ships. With shoots that ripened from 80% to 120%, and 15% lost, tomorrow's figure was 11% over.
20. **An update with a later `--today` uses up a warning.** 480 for 11 January are covered. `update --today 2027-02-08` has them as missed, and saves that. If the next real update has the cold days of gap 15, the order is "known" and the heading says "0 new", where it would have been NEW. `outlook` is the safe way to look ahead.
21. **A cut-back that was made on time is shown as passed.** For a peak on 2027-02-27, the advice is TODAY. Enter that cut-back, and tomorrow it says "passed; a cut today peaks on 2027-02-28", just as it says of one that was missed. Someone could cut the plants again.
22. **Names that look the same can be two orders.** 400 for `Oslo 7`, corrected to 900 under `Oslo 7` with a no-break space, are saved as two shipments with no query. The order is shown as 812 short, and not 412.
