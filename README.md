# Rose Harvest Outlook

`roses` carries batches of rose shoots forward by greenhouse warmth. It prints the stems to expect each day, the orders that have fallen out of reach, and when to cut back for a holiday. Finished harvests refine the warmth that each variety needs.

## Try it

    stet build -o tmp/roses
    tmp/roses --farm tmp/demo --today 2026-12-10 update example/*.csv
    tmp/roses --farm tmp/demo --today 2026-12-13 update example/later/cold-spell.csv --weeks 1

The second run adds three cold days, and prints:

    Rose harvest outlook for 2026-12-13

    Expected stems per day
      Variety    Dec 13  Dec 14  Dec 15  Dec 16  Dec 17  Dec 18  Dec 19  Total
      Athena        359     359     359     359     359     359     359  2,513
      Red Naomi       0       0       0       0     361     361     361  1,083

    Threatened orders: 1 (1 new)
           Ships       Order   Variety    Promised  Covered  Short
      NEW  2026-12-18  Oslo 7  Red Naomi     1,500      722    778

    When to cut back for Valentine's Day, to peak on 2027-02-07
      GH1  Athena     2026-12-12  passed; a cut today peaks on 2027-02-08
      GH2  Red Naomi  2026-12-09  passed; a cut today peaks on 2027-02-10

    Days with no temperatures, whose warmth is estimated
      GH2  2026-11-20 to 2026-11-22

    Records saved: 6 new, 0 corrected, 0 unchanged.

## Commands

| Command | What it does |
|-|-|
| `update [SHEET...] [--weeks N]` | Saves the sheets and prints the outlook. Run it each day. |
| `outlook [--weeks N]` | Prints the outlook, and saves nothing. |
| `batches [--all]` | Lists the growing batches, or all of them. |
| `varieties` | Lists the warmth that each variety needs, and what that was learned from. |

The records are kept in the folder `farm`, or the one after `--farm`. `--today DATE` replaces the machine's date. The exit code is 0 even if orders are threatened, 1 for refused records or a failed read or write, and 2 for a wrong command line.

## Sheets

A sheet is a CSV file in UTF-8, whose header says what it holds. Other columns are ignored. Dates are Gregorian, as in 2027-02-14. A **batch** is the shoots that one day's cuts started, in one greenhouse and of one variety, and it goes by that day's date.

| Header | Meaning |
|-|-|
| **variety**,warmth | Your first guess at the degree-days from cut to harvest. A day gives its mean temperature less 5 °C, so 50 days at 18 °C are 650. |
| **date,greenhouse**,min,max | A day's temperatures in °C. |
| **date,greenhouse,variety,batch**,stems | A day's total of cut stems, each of which starts a new shoot. For a harvest, `batch` is the one they came from. For a cut-back, leave it blank. |
| **date,greenhouse,variety,batch**,buds | The shoots still growing after that day's harvest. The rest are lost. A count of 0 finishes the batch, so that its variety can learn from it. |
| **order,variety**,ships,stems | Stems that are promised for a shipping date. |
| **holiday**,peak | The day on which the harvest should peak, so allow for shipping. |

The bold columns identify a record. Entering it again changes nothing, entering it with other values **replaces** it, and entering it with blank values removes it. If any row is refused, nothing is saved.

## What's proved, and what's tested

Proved for all inputs:
- Every shoot in a batch is growing, harvested or lost, and a batch turns down a harvest or a count exactly when it hasn't that many shoots left.
- Each day adds its warmth to a shoot exactly once. A day with temperatures gives their warmth, and just the days without are flagged as estimated.
- A batch that is expected has exactly its growing shoots spread over its days, and none before 90% of its warmth. A variety's harvested and expected stems never exceed its shoots that weren't lost.
- When a variety's stems are shared out, its orders together get no more of a day's stems than there are. An order gets only fresh stems, and is short only if all of those are taken.
- Every order that was found short is put among the warnings, unless it's past and was reported before. An update prints before it saves.
- An advised cut-back day is the last one that gives a shoot its warmth by the peak.

Checked on every run: records that conflict aren't saved, and numbers are in range.

Only tested: reading the sheets, replaying them into batches, the size of an estimate, learning, matching each variety with its orders, which order goes first, remembering warnings between runs, the printed text, and saving under crashes, power cuts and simultaneous runs. The program isn't proved never to crash. The growth model hasn't been compared with a real farm's harvests; NOTES.md has its assumptions.
