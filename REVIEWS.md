# Reviews

## 2027-01-08, of commit 31307f9

One small bug. No lost data, panic or slow run was found.

### What was tried
- 6,000 updates of 200 drawn farms, most with `--variety`, against a model written for this review. They agreed on every refusal, day's stems, warning and cut-back day. The README's example prints what it shows.
- Sheets with stray quotes, a byte-order mark, tabs, CR endings, Amharic names, odd numbers, repeated rows or a last row cut short, and the program's own output as a sheet.
- A saved farm that's empty, cut short or behind a link, a full or closed output, 8 timed kills of an update, 30 updates at once, time zones, and the years 1900 and 2999.
- Ten years of 60 greenhouses and 120 varieties, with a billion stems a row for one of them. No command took 5 s.

Every case below starts from this farm, on 2027-01-08. It has Athena at 650, GH1 at 9 to 27 °C on each day since 2026-11-01, and a cut-back of 1,100 stems on 2026-11-22. So it expects about 122 stems a day, from 8 to 16 January.

### Bugs
1. **The case of an order's name decides which shipment goes short.** Minor: the total shortfall is right, and is reported.

       order,variety,ships,stems
       de Ruiter,Athena,2027-01-09,200
       Oslo,Athena,2027-01-09,200

   Oslo should be 156 short. NOTES.md says that shipments on the same day go by name, and that names match whatever their case. The program covers Oslo, and says that de Ruiter is 156 short. With the same order typed as `De Ruiter`, it says Oslo.

### For the owner to decide
These follow the written rules, or a gap that README.md or NOTES.md names, but each could hurt. Each was seen.

An order can look covered when it isn't:
1. **Two equal lines of an order count as one.** `Oslo,Athena,2027-01-11,400` twice in one sheet, with `50cm` and `60cm` in an ignored column, promises 800 where there are 488. It prints "Threatened orders: none" and "1 new, 0 corrected, 1 unchanged". Unequal lines are refused, and so are two equal cuts. Should these be?
2. **Stems that shipped with no harvest entered are offered again.** A ships 120 on 8 January, and B wants 1,100 on the 16th. A is listed as "missed, or harvests not entered" for a week. On the 16th no order is threatened, though only 980 stems are left.
3. **A cut-back leaves the shoots that it destroys in the outlook.** After a cut-back of 1,100 today, 400 stems for 14 January are still covered. Nothing asks for the bud count that would put it right.
4. **A corrected cut can count twice, with no query.** The 1,100 entered again under 2026-11-23 raise the week from 854 stems to 1,624. A harvest of 100 with a blank batch, entered again as 101 with its batch, starts 201 shoots.
5. **An early count removes the whole allowance.** With a loss of 30, a count of 1,100 on the day after the cut raises the week from 598 stems to 854.

A warning can be late or missing:

6. **`update --variety` is silent about the others,** as NOTES.md's open question says. A short Athena shipment passed its date unmentioned while the updates showed another variety. The next plain update had it as NEW.
7. **A distant order is NEW just once.** One for 2027-04-01 stays "known" before and after the last day on which a cut could cover it.
8. **A cut-back day can rest on old temperatures, unmarked.** With the batch counted to 0 and no more readings, 2027-10-20 advises a cut "in 9 days" for a peak on 18 December. No missing days are listed, as nothing is growing. Seasons aren't foreseen either.
9. **Some slips in a date get no remark.** A holiday on 2026-02-07, meant for 2027, is saved and never shown. 0 stems for a shipment that isn't saved is "unchanged". A shipment of 300 that's moved from yesterday to today without its 0 isn't queried, and the old date keeps the stems.

One slip or odd batch can move a variety's figures a long way. These cases have one finished batch, so more would soften them:

10. **No harvest is too late to learn from.** Add a year of readings, and a batch of 2025-11-22 that gave 850 of 1,000. Entering today's 150 stems under it, for 2026-11-22, takes Athena from 650 to 1,292. The cut-back for 8 March moves from "in 9 days" to "passed", with no remark.
11. **An early harvest can close a batch before it's ready.** 550 stems under the batch on 2026-12-24 close it today, its other 550 are lost, and Athena goes to 452 with a loss of 46%.
12. **Losses.** A partial cut-back of 500, with its count, teaches a loss of 42%. A batch that really lost 600 teaches none.
13. **A cuts sheet with a `loss` column and no `batch` column is read as losses.** `date,greenhouse,variety,stems,loss` with `2027-01-08,GH1,Athena,500,40` saves no cut, sets Athena's loss to 40%, and says "1 new". README.md rules that column out, but this sheet isn't refused.
