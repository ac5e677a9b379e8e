# Rose Harvest Outlook

`roses` tells a rose grower how many stems to expect each day, which promised shipments have fallen out of reach, and when to cut plants back for a holiday. Cutting a stem starts a new shoot, which ripens by the warmth of its greenhouse. The program adds up that warmth, and learns from your harvests how much each variety needs and how many of its shoots it loses.

This page uses three words throughout:
- A **sheet** is a CSV file of one kind of record, such as temperatures, cuts or orders.
- A **batch** is the shoots that one day's cuts started, in one greenhouse and of one variety. It goes by that day's date.
- A **shipment** is the stems of one variety that an order is promised on one date. An order may have many, and each is served and warned about on its own.

## The daily update

Each day, run `roses update` with your new sheets. It prints the outlook, and saves the sheets' rows with the earlier ones. If any row is refused, nothing is saved. A farm's first update has to include a variety.

To try it, run these commands in this folder. They build the program, start a farm from the sheets in example/, and then add three cold days.

    stet build -o tmp/roses
    tmp/roses --farm tmp/demo --today 2026-12-10 update example/*.csv
    tmp/roses --farm tmp/demo --today 2026-12-13 update example/later/cold-spell.csv --weeks 1

The last one prints:

    Rose harvest outlook for 2026-12-13

    Expected stems per day
      Variety    Dec 13  Dec 14  Dec 15  Dec 16  Dec 17  Dec 18  Dec 19  Total
      Athena        359     359     359     359     359     359     359  2,513
      Red Naomi       0       0       0       0     361     361     361  1,083

    Threatened orders: 1 (1 new)
           Ships       Order   Variety    Promised  Covered  Short
      NEW  2026-12-18  Oslo 7  Red Naomi     1,500      722    778

    When to cut back for Valentine's Day, to peak on 2027-02-07
      GH1  Athena     2026-12-12  passed; a cut today peaks on 2027-02-08
      GH2  Red Naomi  2026-12-09  passed; a cut today peaks on 2027-02-10

    Days with no temperatures, whose warmth is estimated
      GH2  2026-11-20 to 2026-11-22

    Records saved: 6 new, 0 corrected, 0 unchanged.

On your own farm, you can leave out the options. The records are then kept in the folder `farm`, today is the machine's date, and the outlook covers two weeks.

## Reading the outlook

**Expected stems per day** counts the stems that are likely to be ready, and today's column includes today's harvest. A batch is **ready** from 90% to 110% of its variety's warmth, or until 3 days after a bud count if that's later. Its likely stems are spread evenly over the ready days that it has left.

**Threatened orders** lists the shipments that are short. A stem can be shipped on the day that it's cut or in the next 3 days, and when two shipments want the same stems, the later one goes short.
- **NEW** means that the shipment wasn't short at the last update.
- **WORSE** means that it's short by more than it was then.
- **known** means that it's still short, but by no more than you were told.

Once its date has passed, a short shipment is marked "missed, or harvests not entered". It stays listed until 7 days after that date, and after that only if it's NEW or WORSE.

**When to cut back** gives the last day on which a cut still gives a shoot its warmth by the holiday's peak. If that day has passed, it also says when a cut today would peak. It says "too cold" if no day in the year before the peak would do, or if the day has passed and a cut today wouldn't ripen within a year.

Four more lists appear when they have something to show:
- **Still expected** has the batches that are in the figures, but reached 90% of their warmth 3 or more days ago and have no harvest or count dated today or in the 2 days before. Stems that were cut and not entered are taken to be still growing, so **a warning can clear just because your harvests aren't entered**. Enter these batches' harvests or a bud count before you trust a shipment that they cover.
- **Overdue** has the batches with no ready day left. They cover no shipment until you count their buds.
- **Too cold** has the batches that won't reach 110% of their warmth within a year of their cut. They cover no shipment either.
- **Days with no temperatures** has the days before today that a growing batch has been through with no reading. Their warmth is estimated.

**Records saved** counts the rows. Below it, in row order, come the values that were replaced or removed, and a query for each row that may be a slip.

## Sheets

A sheet is in UTF-8, and its header says what it holds. Dates are Gregorian, as in 2027-02-14.

| Header | Meaning |
|-|-|
| **variety**,warmth | Your first guess at the degree-days from cut to harvest. A day gives its mean temperature less 5 °C, so 50 days at 18 °C are 650. |
| **variety**,loss | Your first guess at the share of a known variety's shoots that never give a stem, as a whole percent from 0 to 90. With none, the guess is 0. |
| **date,greenhouse**,min,max | A day's temperatures in °C. |
| **date,greenhouse,variety,batch**,stems | A day's total of cut stems, each of which starts a new shoot. For a harvest, `batch` is the one they came from. For a cut-back, leave it blank. |
| **date,greenhouse,variety,batch**,buds | The shoots still growing after that day's harvest. The rest are lost. A count of 0 finishes the batch, so that its variety can learn from it. |
| **order,variety,ships**,stems | The stems that are promised for one shipment. Every row needs a date and stems, and 0 stems removes that shipment alone. |
| **holiday**,peak | The day on which the harvest should peak, so allow for shipping. |

Other columns are ignored, unless they make the sheet fit two kinds, which is refused. So `warmth` and `loss` need a sheet each, and a sheet of cuts, buds or orders can't have either column.

CSV takes all that's between two ditto marks (`"`) for one cell, which can swallow a row. So a sheet is refused if a cell, even in its header, runs over several lines and holds at least as many of the sheet's separators as a row needs. For five columns, that's four commas, even in a real note.

### Correcting a record

The bold columns identify a record. Entering it again changes nothing, entering it with other values **replaces** it, and entering it with all of its values blank removes it. A shipment is removed by 0 stems instead, and a cut can be too.

One run can't give a record two values. Nor can it list a cut or a shipment twice, even with equal stems or in different sheets, so add them up in one row. Two rows of 0 stems are accepted.

To move a shipment, or to correct a cut's `batch`, enter 0 stems for the old record as well as the new one. Otherwise both count. A row that adds a record is queried in these three cases. It's still saved, and isn't counted as corrected.
- `this date is over 30 days ago` marks a shipment that may have last year's date. Last year's stems could cover it, and it would then never be shown.
- `also ships on DATE` marks any other shipment whose order and variety has a saved one, dated today or later, that no row of the run names. DATE is the nearest of those, and the earlier on a tie.
- `the same cut is saved under BATCH` marks a cut with the same date, greenhouse, variety and stems as a saved one that no row of the run names. BATCH is the blank one, or else the earliest. A saved cut with any other number of stems isn't noticed.

## Commands

| Command | What it does |
|-|-|
| `update [SHEET...] [--weeks N] [--variety NAME]` | Prints the outlook, and saves the sheets. |
| `outlook [--weeks N] [--variety NAME]` | Prints the outlook, and saves nothing. |
| `batches [--all] [--variety NAME]` | Lists the growing batches with their likely stems, or all of them. |
| `varieties` | Lists the warmth that each variety needs, then its loss, and what each was learned from. Then it names every batch that was harvested too early to learn from. |

Every command takes `--farm FOLDER` and `--today DATE`. The exit code is 0 even if shipments are threatened, 1 for refused records, an unknown variety or a failed read or write, and 2 for a wrong command line.

### One variety at a time

With `--variety NAME`, the outlook and the list of batches have just that variety's lines, and the same figures. The outlook's first line then ends as in `, Athena only`, its "Threatened orders" heading counts the lines that are shown, and its days with no temperatures are just those that the variety's growing batches have been through.

NAME is one variety, whatever its case, and may be one that the run's sheets add. If it isn't known once they've been entered, the run prints only an error, and saves nothing.

`update` still saves every row, of whatever variety, and its "Records saved" lines cover them all. It says nothing of another variety's threatened shipments. Those stay NEW or WORSE until an update shows them, so keep running one without the option.

## Losses, and what the program learns

Some shoots never flower, so a batch with no bud count has an **allowance**: its variety's loss times the shoots that it started with, rounded down. A batch with a count has none. Its **likely** stems are its growing shoots less the allowance, and never under 0. The still-expected, overdue and too-cold lists count those too, and skip a batch that has none. The allowance doesn't change Growing or Lost, so you can still harvest more than was likely.

A batch is **finished** when it has no shoots growing, and its variety can then learn from it. A batch with growing shoots **closes** when it has no more growing than harvested, and its last harvest or count was 14 or more days ago. Those shoots are then lost, which finishes it, and `batches --all` says `closed`. After a later harvest or count, it's as if the batch had never closed.

A finished batch whose stems had, on average, under half of its variety's guess was **harvested too early**, and probably named by mistake. It teaches nothing, though its harvests still count as stems. Exactly half does teach.

A variety's loss is learned from its last 20 finished batches, leaving out those that were harvested too early or lost over half of their shoots. Exactly half does teach, and estimated days don't matter. It's their lost shoots over all their shoots, with your guess counted as 100 more shoots, rounded up to a whole percent. So a guess of 10, and 61 lost of 205, give 71 of 305, or 24%. A batch that lost over half can still teach warmth.

NOTES.md has the finer rules, including how warmth is learned.

## Limits

These affect how you work:
- A cut-back doesn't take away the shoots that it destroys. Enter a bud count for their batches, or they're still expected.
- Use `outlook` to look ahead. An update with a later `--today` uses up warnings, so a shipment that then really falls short can be shown as known.
- A cut-back day is shown as passed even if you made the cut-back, so check before you cut again.
- A mistyped greenhouse name in the temperatures starts a new greenhouse, and a mistyped order name starts a new order. Neither is queried.
- A row that ditto marks swallow isn't noticed if it was short of cells, and two equal bud counts in a run are taken as one.
- Stems that shipped without their harvest being entered still count as growing, so they can be promised again.
- A batch that's first cut late is on the still-expected list until then.

These affect how far to trust the figures:
- The nearest days' figures are the least sure. Seasons aren't foreseen, since each day to come is taken to be like the latest readings.
- A count of young shoots is trusted, though some may yet go blind.
- A bad spell that takes over half of a batch isn't learned, while a partial cut-back, or harvests that you haven't entered, can raise the loss.
- Being too early is the only check on a harvest's timing. Smaller slips are learned from, and a guess that's over twice the truth has to be corrected by hand.
- The growth model hasn't been compared with a real farm's harvests.

## What's proved, and what's only tested

These rules are proved of how the figures are worked out, for every run that doesn't crash or refuse its records. The program isn't proved never to crash.
- **Records.** Entering a record replaces its value and leaves the others alone. An update saves at most once, and only after it has printed.
- **Shoots.** Every shoot is growing, harvested or lost, and each saved cut and harvest counts once. Bud counts, allowances and closings follow the rules above.
- **Warmth.** Each day adds its warmth to a shoot once, and just the days with no temperatures are marked as estimated.
- **Learning.** A batch that was harvested too early changes neither its variety's warmth nor its loss. The warmth is never under half of the guess. The loss is worked out as above from up to 20 batches, but that they're the last 20 is only tested.
- **Stems.** A batch's ready days, and whether it's overdue, too cold or due for the still-expected list, are as defined above. A variety is never expected to give more than its likely stems and today's harvest.
- **Shipments.** No stem is counted toward two, and one is short only if every stem that it could ship is taken. When a variety's stems are shared out, none goes short for the sake of a later one.
- **Warnings.** Given the saved shortfalls, the right shipments are picked out, and marked NEW, WORSE or known. An update that hides a variety doesn't use up its news.
- **Cut-backs.** For a given greenhouse, variety and peak, the advice is as defined above.

Every run checks that numbers are in range, and that the records don't conflict, before it saves them.

Everything else is only tested. That includes:
- Reading the sheets, matching names whatever their case, and deciding which rows are refused or queried.
- Printing the outlook and the lists, picking their lines, and handing each proved rule the right figures.
- The warmth that a missing or future day is given, and just how much warmth a variety learns from the batches that teach it.
- Reading back a saved farm of any version, and saving under crashes, power cuts and simultaneous runs.

To check both, run `stet prove --thorough` and then `stet test --thorough --scripts`. Each proved rule is a claim in the code. The tests in src/main.tests and src/end_to_end/ run the whole program, with a file for each subject. One of those, seasons.tests, takes drawn farms through twenty updates each, and compares the answers with a slow model that shares no code with the program.
