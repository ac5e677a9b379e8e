// These tests run the real main on a simulated machine.
import server/scenarios {
  CommandResult, check_all_or_nothing, check_concurrent, read_file, run_command, write_file,
}
import ./end_to_end/grower {
  enter, has_row, hasty_harvests, on, roses, steady_days, week_with, with_farm, with_quick_farm,
  with_ripe_batch,
}
import ./sample_sheets { buds, cuts, holidays, losses, orders, temperatures, varieties }

// Gives `scene` a simulated machine, on which each command that it runs is the real main.
pub fn with_no_farm(scene: fn()) { scenarios.run(main, autostart: false, scene) }

test "each run adds to the saved batches, and a repeat changes nothing" with scenarios {
  with_farm(() => {
    expect roses(4, "update cuts.csv buds.csv").ends_with("2 new, 0 corrected, 0 unchanged.\n")
    expect roses(4, "update buds.csv cuts.csv").ends_with("0 new, 0 corrected, 2 unchanged.\n")
    expect roses(4, "batches").lines() == [
      "Greenhouse  Variety  Batch       Shoots  Growing  Harvested  Lost  Likely  Ready                     Warmth",
      "GH1         Athena   2027-01-01     100       70          0    30      70  2027-01-19 to 2027-01-23   20.00  1 day estimated",
      "GH1         Athena   2027-01-03      40       40          0     0      40  2027-01-21 to 2027-01-25    0.00",
    ]
  })
}

test "a run with a bad row, a conflict or a missing sheet saves nothing" with scenarios {
  with_farm(() => {
    before = read_file("farm/farm.json")
    write_file("row.csv", cuts + "2027-01-04,GH1,Athena,,many")
    write_file("name.csv", cuts + "2027-01-04,GH7,Athena,,5")
    for (sheet, message) in [
      ("row.csv", `row.csv:2: stems must be a whole number, not "many"`),
      ("name.csv", "the Athena batch of 2027-01-04 in GH7: GH7 has no temperatures"),
      ("gone.csv", `"gone.csv": no such file or folder`),
    ] {
      expect run_command(on(4, "update cuts.csv {sheet}"))
        == CommandResult { exit_code: 1, stderr: "roses: {message}\n" }
      expect read_file("farm/farm.json") == before
    }
  })
}

test "a damaged farm isn't saved over, and a missing one isn't shown as empty" with scenarios {
  with_farm(() => {
    write_file("farm/farm.json", `{"records":`)
    expect run_command(on(4, "update cuts.csv")).stderr.starts_with("roses: farm.json is damaged")
    expect read_file("farm/farm.json") == `{"records":`
    for command in ["batches", "varieties", "outlook", "update"] {
      expect run_command("--farm other {command}").stderr
        .starts_with("roses: no farm is saved here")
    }
  })
}

test "the day's temperatures don't start a second farm in the wrong folder" with scenarios {
  with_farm(() => {
    _ = enter(2, orders + "A,Athena,2027-01-10,30")
    write_file("today.csv", temperatures + "2027-01-03,GH1,10,20")
    result = run_command(on(3, "--farm fram update today.csv"))
    expect (result.exit_code, result.stdout) == (1, "")
    expect result.stderr.starts_with("roses: no farm is saved here")
    expect read_file("fram/farm.json") is none
  })
}

test "whatever fails, an update saves all of its sheets or none" with scenarios {
  with_farm(() => check_all_or_nothing(on(4, "update cuts.csv buds.csv"), reads: [
    on(4, "batches"),
  ]))
}

test "two commands at once act as if one ran after the other" with scenarios {
  other = each("update buds.csv", "batches")
  with_farm(() => check_concurrent(on(4, "update cuts.csv"), on(4, other), reads: [
    on(4, "batches"),
  ]))
}

test "the outlook gives stems per day, and marks the estimated days" with scenarios {
  with_farm(() => {
    _ = enter(18, temperatures + "2027-01-04,GH1,10,20")
    _ = roses(18, "update cuts.csv")
    expect roses(18, "outlook --weeks 1").lines() == [
      "Rose harvest outlook for 2027-01-18",
      "",
      "Expected stems per day",
      "  Variety  Jan 18  Jan 19  Jan 20  Jan 21  Jan 22  Jan 23  Jan 24  Total",
      "  Athena        0      20      20      28      28      28       8    132",
      "",
      "Threatened orders: none",
      "",
      "Days with no temperatures, whose warmth is estimated",
      "  GH1  2027-01-03, 2027-01-05 to 2027-01-17",
    ]
  })
}

test "today's harvest takes the place of today's estimate" with scenarios {
  with_farm(() => {
    printed = enter(19, cuts + "2027-01-19,GH1,Athena,2027-01-01,60")
    expect has_row(printed, "Athena 60 10 10 10 10 0 0 100")
  })
}

test "overdue and stalled shoots are named, and not expected" with scenarios {
  with_farm(() => {
    _ = enter(24, temperatures + "2027-01-02,Shed,2,8")
    printed = enter(24, cuts + "2027-01-01,Shed,Athena,,7")
    expect printed.contains("buds are counted\n  GH1  Athena  100 shoots in 1 batch\n")
    expect printed.contains("a year, and left out\n  Shed  Athena  7 shoots in 1 batch\n")
    expect has_row(roses(24, "outlook --weeks 1"), "Athena 0 0 0 0 0 0 0 0")
  })
}

const unvisited = "Still expected, but no harvest or count for 3 days"

test "a ready batch with no harvest or count is listed, just before the overdue ones"
    with scenarios {
  with_farm(() => {
    _ = enter(22, varieties + "Rhodos,100")
    _ = enter(22, losses + "Athena,10")
    _ = enter(22, cuts + "2027-01-01,GH1,Rhodos,,7\n2027-01-02,GH1,Athena,,40")
    expect roses(22, "outlook")
      .contains("{unvisited}\n  GH1  Athena  90 shoots in 1 batch\n\nOverdue")
    expect roses(23, "outlook --variety Athena")
      .contains("{unvisited}\n  GH1  Athena  126 shoots in 2 batches\n")
    expect not roses(23, "outlook --variety Rhodos").contains(unvisited)
    expect roses(24, "outlook").contains("{unvisited}\n  GH1  Athena  36 shoots in 1 batch\n")
    expect not roses(25, "outlook").contains(unvisited)
  })
}

test "each greenhouse gets its own cut-back day, until the holiday is over" with scenarios {
  with_farm(() => {
    _ = enter(2, temperatures + "2027-01-02,GH2,20,30")
    _ = enter(2, cuts + "2027-01-01,GH2,Athena,,5")
    _ = enter(2, holidays + "Valentine's Day,2027-02-08\nGenna,2027-01-07")
    expect roses(20, "outlook").contains(
      [
        "When to cut back for Valentine's Day, to peak on 2027-02-08",
        "  GH1  Athena  2027-01-19  passed; a cut today peaks on 2027-02-09",
        "  GH2  Athena  2027-01-29  in 9 days\n",
      ].join("\n")
    )
    expect has_row(roses(19, "outlook"), "GH1 Athena 2027-01-19 TODAY")
    expect roses(7, "outlook").contains("Genna") and not roses(8, "outlook").contains("Genna")
  })
}

test "the outlook is for two weeks, and a wrong command line saves nothing" with scenarios {
  with_farm(() => {
    expect roses(4, "outlook") == roses(4, "outlook --weeks 2")
    before = read_file("farm/farm.json")
    expect run_command(on(4, "update cuts.csv --weeks {each(0, 53)}")).exit_code == 2
    expect read_file("farm/farm.json") == before
  })
}

const oslo = orders + "Oslo,Athena,2027-01-14,700\n"

const late_harvests =
  cuts + "2027-01-08,GH1,Athena,2026-12-12,100\n2027-01-09,GH1,Athena,2026-12-12,100\n"

const week_after_late_harvests: List<Text> = [
  "Rose harvest outlook for 2027-01-11",
  "",
  "Expected stems per day",
  "  Variety  Jan 11  Jan 12  Jan 13  Jan 14  Jan 15  Jan 16  Jan 17  Total",
  "  Athena      125     125     125     125       0       0       0    500",
  "",
]

test "when a warning clears for want of harvests, the batch is listed until they're entered"
    with scenarios {
  with_ripe_batch(10, oslo, printed => {
    expect printed == [
      "Rose harvest outlook for 2027-01-10",
      "",
      "Expected stems per day",
      "  Variety  Jan 10  Jan 11  Jan 12  Jan 13  Jan 14  Jan 15  Jan 16  Total",
      "  Athena      140     140     140     140     140       0       0    700",
      "",
      "Threatened orders: 1 (1 new)",
      "       Ships       Order  Variety  Promised  Covered  Short",
      "  NEW  2027-01-14  Oslo   Athena        700      560    140",
      "",
      "Records saved: 33 new, 0 corrected, 0 unchanged.",
    ]

    expect week_with(11, [("temps.csv", steady_days(11, 11))]) == [
      "Rose harvest outlook for 2027-01-11",
      "",
      "Expected stems per day",
      "  Variety  Jan 11  Jan 12  Jan 13  Jan 14  Jan 15  Jan 16  Jan 17  Total",
      "  Athena      175     175     175     175       0       0       0    700",
      "",
      "Threatened orders: none",
      "",
      "Still expected, but no harvest or count for 3 days",
      "  GH1  Athena  700 shoots in 1 batch",
      "",
      "Records saved: 1 new, 0 corrected, 0 unchanged.",
    ]

    expect week_with(11, [("cuts.csv", late_harvests)])
      == week_after_late_harvests + [
        "Threatened orders: 1 (1 new)",
        "       Ships       Order  Variety  Promised  Covered  Short",
        "  NEW  2027-01-14  Oslo   Athena        700      500    200",
        "",
        "Records saved: 2 new, 0 corrected, 0 unchanged.",
      ]
  })
}

test "a run in which one row would lose another's stems saves nothing" with scenarios {
  (rows, message) = each(
    (
      "Riga,Athena,2027-01-11,200,50cm\nriga,Athena,2027-01-11,200,60cm\n",
      "orders.csv:2 has this record too; make them one row",
    ),
    (
      "Bern,Athena,2027-01-11,200,50cm\nDubai,Athena,2027-01-11,50,\"\nRiga,Athena,2027-01-11,300,\"\n",
      "a quote may have swallowed a row; check for ditto marks",
    ),
  )

  with_ripe_batch(10, oslo, _ => {
    before = read_file("farm/farm.json")
    write_file("orders.csv", "order,variety,ships,stems,notes\n{rows}")
    expect run_command(on(11, "update orders.csv --weeks 1"))
      == CommandResult { exit_code: 1, stderr: "roses: orders.csv:3: {message}\n" }
    expect read_file("farm/farm.json") == before
  })
}

test "a shipment that last year's stems cover is queried, but only when it's added" with scenarios {
  with_ripe_batch(10, oslo, _ => {
    _ = enter(11, steady_days(11, 11))
    _ = enter(11, late_harvests)
    slips = "Oslo,Athena,2026-01-15,900\nDubai,Athena,2026-12-12,10\nRiga,Athena,2026-12-11,20\n"
    printed = week_with(11, [
      ("cuts.csv", cuts + "2025-12-15,GH1,Athena,,900\n2026-01-14,GH1,Athena,2025-12-15,900\n"),
      ("buds.csv", buds + "2026-03-01,GH1,Athena,2026-01-14,0\n"),
      ("orders.csv", orders + slips),
    ])

    expect printed
      == week_after_late_harvests + [
        "Threatened orders: 3 (2 new)",
        "         Ships       Order  Variety  Promised  Covered  Short",
        "  NEW    2026-12-11  Riga   Athena         20        0     20  missed, or harvests not entered",
        "  NEW    2026-12-12  Dubai  Athena         10        0     10  missed, or harvests not entered",
        "  known  2027-01-14  Oslo   Athena        700      500    200",
        "",
        "Records saved: 6 new, 0 corrected, 0 unchanged.",
        "  orders.csv:2: this date is over 30 days ago; if it's a slip, enter 0 stems for it",
        "  orders.csv:4: this date is over 30 days ago; if it's a slip, enter 0 stems for it",
      ]

    again = "Oslo,Athena,2026-01-15,900\n" + "Riga,Athena,2026-12-11,0\n".repeat(2)
    expect week_with(11, [("orders.csv", orders + again)])
      == week_after_late_harvests + [
        "Threatened orders: 1 (0 new)",
        "         Ships       Order  Variety  Promised  Covered  Short",
        "  known  2027-01-14  Oslo   Athena        700      500    200",
        "",
        "Records saved: 0 new, 1 corrected, 2 unchanged.",
        "  orders.csv:3: removed 20",
      ]
  })
}

test "a harvest that's entered again with its batch filled in is saved and queried" with scenarios {
  with_quick_farm(hasty_harvests, "", _ => {
    expect week_with(11, [("again.csv", cuts + "2027-01-11,GH1,Athena,2027-01-03,60\n")]) == [
      "Rose harvest outlook for 2027-01-11",
      "",
      "Expected stems per day",
      "  Variety  Jan 11  Jan 12  Jan 13  Jan 14  Jan 15  Jan 16  Jan 17  Total",
      "  Athena    1,060      40       0       0       0       0       0  1,100",
      "",
      "Threatened orders: none",
      "",
      "Records saved: 1 new, 0 corrected, 0 unchanged.",
      "  again.csv:2: the same cut is saved under a blank batch; if this corrects it, enter 0 stems for that one",
    ]
  })
}
