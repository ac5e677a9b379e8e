# Rose Harvest Outlook

`roses` carries batches of rose shoots forward by greenhouse warmth. It prints the stems to expect each day, the orders that have fallen out of reach, and when to cut back for a holiday. Finished harvests refine the warmth that each variety needs, and the share of its shoots that it loses.

## Try it

    stet build -o tmp/roses
    tmp/roses --farm tmp/demo --today 2026-12-10 update example/*.csv
    tmp/roses --farm tmp/demo --today 2026-12-13 update example/later/cold-spell.csv --weeks 1

The second run adds three cold days, and prints:

    Rose harvest outlook for 2026-12-13

    Expected stems per day
      Variety    Dec 13  Dec 14  Dec 15  Dec 16  Dec 17  Dec 18  Dec 19  Total
      Athena        359     359     359     359     359     359     359  2,513
      Red Naomi       0       0       0       0     361     361     361  1,083

    Threatened orders: 1 (1 new)
           Ships       Order   Variety    Promised  Covered  Short
      NEW  2026-12-18  Oslo 7  Red Naomi     1,500      722    778

    When to cut back for Valentine's Day, to peak on 2027-02-07
      GH1  Athena     2026-12-12  passed; a cut today peaks on 2027-02-08
      GH2  Red Naomi  2026-12-09  passed; a cut today peaks on 2027-02-10

    Days with no temperatures, whose warmth is estimated
      GH2  2026-11-20 to 2026-11-22

    Records saved: 6 new, 0 corrected, 0 unchanged.

## Commands

| Command | What it does |
|-|-|
| `update [SHEET...] [--weeks N] [--variety NAME]` | Saves the sheets and prints the outlook. Run it each day. |
| `outlook [--weeks N] [--variety NAME]` | Prints the outlook, and saves nothing. |
| `batches [--all] [--variety NAME]` | Lists the growing batches with their likely stems, or all of them. |
| `varieties` | Lists the warmth that each variety needs, then its loss, and what each was learned from. Then it names every batch that was harvested too early to learn from. |

The records are kept in the folder `farm`, or the one after `--farm`. A farm's first update has to include a variety. `--today DATE` replaces the machine's date. The exit code is 0 even if orders are threatened, 1 for refused records, an unknown variety or a failed read or write, and 2 for a wrong command line.

## One variety at a time

With `--variety NAME`, the outlook and the list of batches have just that variety's lines, and the same figures. The outlook's first line then ends as in `, Athena only`, its "Threatened orders" heading counts the lines that are shown, and its days with no temperatures are just those that the variety's growing batches have been through.

NAME is one variety, whatever its case, and may be one that the run's sheets add. If it isn't known once they've been entered, the run prints only an error, and saves nothing.

`update` still saves every row, of whatever variety, and its "Records saved" lines cover them all. It says nothing of another variety's threatened orders. Those stay NEW or WORSE until an update shows them, so keep running one without the option.

## Sheets

A sheet is a CSV file in UTF-8, whose header says what it holds. Other columns are ignored, unless they make it fit two kinds of sheet, which is refused. So `warmth` and `loss` need a sheet each, and a sheet of cuts, buds or orders can't have either column. Dates are Gregorian, as in 2027-02-14. A **batch** is the shoots that one day's cuts started, in one greenhouse and of one variety, and it goes by that day's date.

| Header | Meaning |
|-|-|
| **variety**,warmth | Your first guess at the degree-days from cut to harvest. A day gives its mean temperature less 5 °C, so 50 days at 18 °C are 650. |
| **variety**,loss | Your first guess at the share of a known variety's shoots that never give a stem, as a whole percent from 0 to 90. With none, the guess is 0. |
| **date,greenhouse**,min,max | A day's temperatures in °C. |
| **date,greenhouse,variety,batch**,stems | A day's total of cut stems, each of which starts a new shoot. For a harvest, `batch` is the one they came from. For a cut-back, leave it blank. |
| **date,greenhouse,variety,batch**,buds | The shoots still growing after that day's harvest. The rest are lost. A count of 0 finishes the batch, so that its variety can learn from it. |
| **order,variety,ships**,stems | A **shipment**: the stems that are promised for one date. An order may have many, and each is served and warned about on its own. Every row needs a date and stems, and 0 stems removes that shipment alone. |
| **holiday**,peak | The day on which the harvest should peak, so allow for shipping. |

The bold columns identify a record. Entering it again changes nothing, entering it with other values **replaces** it, and entering it with all of its values blank removes it (a shipment takes 0 stems instead). If any row is refused, nothing is saved.

A run that lists a cut or a shipment twice is refused, even with equal stems or in different sheets, so add them up in one row. Two rows of 0 stems are accepted.

CSV takes all that's between two ditto marks (`"`) for one cell. So a sheet is refused if a cell, even in its header, runs over several lines and holds at least as many of the sheet's separators as a row needs: four commas, for five columns. That refuses a real note with so many, too. A cell with fewer is read as a note, so a swallowed line that was short of cells isn't noticed.

To move a shipment, enter 0 stems for the old date and the stems for the new one. In case you forget the 0, a row that adds a shipment gets the query `also ships on DATE` if its order and variety has a saved shipment, dated today or later, that no row of the run names. DATE is the nearest of those, and the earlier on a tie.

A shipment with last year's date can be covered by last year's stems, and so never be shown. So a row that adds one dated over 30 days before today gets the query `this date is over 30 days ago` instead. A row that repeats, corrects or removes a saved shipment isn't queried.

To correct a cut's `batch`, enter 0 stems under the old one too, or its new shoots are counted twice. A row that adds a cut gets the query `the same cut is saved under BATCH` if a saved cut that no row of the run names has the same date, greenhouse, variety and stems. BATCH is the blank one, or else the earliest. A saved cut with any other number of stems isn't noticed.

Queries are printed under "Records saved", among the replacements and in row order. A queried row is still saved, and isn't counted as corrected.

## Shoots that never flower

A batch with no bud count has an **allowance**: its variety's loss times the shoots that it started with, rounded down. A batch with a count has none. Its **likely** stems are its growing shoots less the allowance, and never under 0. The outlook expects those, and its overdue and too-cold lists count them and skip a batch that has none. The allowance doesn't change Growing or Lost, so you can still harvest more than was likely.

A batch with growing shoots **closes** when it has no more growing than harvested, and its last harvest or count was 14 or more days ago. Those shoots are then lost, and it's finished, so its variety can learn from it. `batches --all` says `closed`. Closing is worked out afresh on each run, so after a later harvest or count it's as if the batch had never closed.

A variety's loss is learned from its last 20 finished batches, leaving out those that were harvested too early or lost over half of their shoots. Exactly half does teach, and estimated days don't matter. It's their lost shoots over all their shoots, with your guess counted as 100 more shoots, rounded up to a whole percent. So a guess of 10, and 61 lost of 205, give 71 of 305, or 24%. A batch that lost over half can still teach warmth.

This has limits:
- A count of young shoots is trusted, though some may yet go blind.
- A bad spell that takes over half of a batch isn't learned.
- A partial cut-back, or harvests that you haven't entered, can raise the loss.

## Harvests that haven't been entered

A batch's likely stems are spread over the ready days that it has left. So **a warning can clear just because your harvests aren't entered**: stems that were cut days ago, and will be too old to ship, are taken to be still growing. The program can't know that, so it keeps the figures and prints this before the overdue list:

    Still expected, but no harvest or count for 3 days
      GH1  Athena  700 shoots in 1 batch

It counts the likely stems of each batch that has some, is neither overdue nor too cold, reached 90% of its warmth 3 or more days ago, and has no harvest or count dated today or in the 2 days before. These batches need their harvests or a bud count before you trust an order that they cover.

## Harvests that come too early

A finished batch whose stems had, on average, under half of its variety's guess was probably named by mistake. It teaches nothing, though its harvests still count as stems. Exactly half does teach. That's the only check, so smaller slips are still learned from, and a guess that's over twice the truth has to be corrected by hand.

## What's proved, and what's tested

These rules are proved for every run that doesn't crash or refuse its records. They're about how the figures are worked out. Reading your sheets and printing those figures are only tested.
- **Records.** Entering a record replaces its value and leaves the others alone, so a repeat changes nothing, and one shipment never replaces or removes another. An update saves at most once, and only after it has printed.
- **Shoots.** Every shoot in a batch is growing, harvested or lost. Each saved cut is in its own day's batch once, and each saved harvest is taken once from the batch that it names. Until a batch closes, what's growing is the latest bud count less the later harvests, and with no count nothing is lost. A batch closes just when the rule above says so, and loses just what was growing. It has room for a harvest or a count just when it has that many unharvested shoots, even if they were taken for lost.
- **Warmth.** Each day adds its warmth to a shoot exactly once. A day with temperatures gives their warmth to their own greenhouse, and just the days without are marked as estimated. The list of days with no temperatures has just those, before today, that a growing batch of a shown variety has been through.
- **Learning.** A batch is too early just when it's finished and its stems had, on average, under half of the guess. A variety's warmth is what it would be without those batches, and is never under half of its guess. What it learns from the other batches is only tested.
- **Losses.** A batch's likely stems are what's growing less its allowance, never under 0, and a counted batch has no allowance. A variety's loss is worked out as above, from up to 20 of its own finished batches that weren't too early and lost at most half. It uses 20 if it has them, but that they're the last 20 is only tested. The loss is never over 50%, or over your guess if that's higher.
- **Ready days.** A batch is ready from 90% to 110% of its variety's warmth, or until 3 days after a bud count if that's later. Its likely stems are spread evenly over the ready days that are left. It's too cold just when it won't reach 110% within a year of its cut, and otherwise overdue just when no ready day is left. The check behind the still-expected list passes just when a batch reached 90% of its warmth 3 or more days ago, and has no harvest or count dated today or in the 2 days before. Making the list from that check is only tested.
- **Stems.** A variety's stems on a day are those that its batches gave or are expected to give. From today on, they add up to no more than its likely stems and today's harvest.
- **Orders.** Each saved shipment, past or to come, is served once, from fresh stems of its own variety. No stem in an outlook is counted toward two shipments, and a shipment is short only if all the stems that it could ship are taken. None goes short while one that ships later, or on the same day under a later name, has a stem that it could ship. Names are compared whatever their case. That rule is proved of how one variety's stems are shared out, and the order in which the outlook lists shipments is only tested. Stems that shipped without their harvest being entered still count as growing, so they can be promised again.
- **Warnings.** A shipment is NEW just when it's short and had no saved shortfall, and WORSE just when it's short by more than that. Each short shipment of a shown variety is among the warnings once, until 7 days after its date, and after that only if it's NEW or WORSE. Nothing else is among them. An update saves the shortfalls of the varieties that it shows. It can lower or clear a hidden variety's, but never adds or raises one, so hidden news stays news. Without `--variety`, no variety is hidden.
- **Cut-backs.** The day that's given is the last one that gives a shoot its warmth by the peak. If that day has passed, it comes with the first day that a cut today would peak on. The answer is "too cold" just when no day in the year before the peak would do, or the day has passed and a cut today wouldn't ripen within a year.

Checked on every run: records that conflict aren't saved, and numbers are in range.

These are only tested too:
- Matching names whatever their case, including the one after `--variety`, and that no shortfall in a whole farm depends on the case of any name.
- Refusing two values for a record in one run, or a cut or a shipment that's listed twice.
- That an update enters every row, loses no row's stems to another, and keeps the records that were saved before.
- That ditto marks can't swallow a whole row.
- That records which can all be true are accepted, and that a loss for an unknown variety isn't.
- The "Records saved" lines, and which rows they query.
- How much warmth a missing or future day is given.
- That the outlook prints the warnings and the days with no temperatures, and compares each shipment with what the last update saved.
- That `--variety` prints all of that variety's lines and no others, with the same figures as without it.
- Which greenhouses, varieties and holidays get a cut-back day, and that each day is worked out from the right ones.
- The still-expected, overdue and too-cold counts, and the lists that `batches` and `varieties` print.
- Reading back the saved farm, even from an earlier version, and saving under crashes, power cuts and simultaneous runs.

One test takes drawn farms through twenty updates each, with late, corrected, removed and impossible records. A slow model that shares no code with the program says which updates must be refused, and what the outlook and the lists of batches, losses and early harvests must say after the others. A second does the same with `--variety` on most updates. Another checks the receipts of drawn cuts and shipments, and another enters each drawn farm twice, with its names in different cases.

The program isn't proved never to crash. The growth model hasn't been compared with a real farm's harvests; NOTES.md has its rules.
