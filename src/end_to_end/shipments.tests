// How stems are shared among shipments, and how an order's shipments are entered.
import server/scenarios { CommandResult, run_command, write_file }
import /src/sample_sheets { cuts, orders, varieties }
import ./grower {
  enter, has_row, on, roses, week_with, with_farm, with_quick_farm, with_ripe_batch,
}

test "orders share a variety's stems, and a canceled one frees its own" with scenarios {
  with_farm(() => {
    _ = enter(2, varieties + "Rhodos,200")
    printed =
      enter(2, orders + "B,Athena,2027-01-23,60\nA,Athena,2027-01-22,60\nA,Rhodos,2027-01-20,5")
    expect has_row(printed, "NEW 2027-01-23 B Athena 60 40 20")
    expect has_row(printed, "NEW 2027-01-20 A Rhodos 5 0 5")
    expect has_row(printed, "Threatened orders: 2 (2 new)")
    expect has_row(enter(2, orders + "a,Athena,2027-01-22,0"), "Threatened orders: 1 (0 new)")
  })
}

test "stems that have shipped aren't offered to the next order" with scenarios {
  with_farm(() => {
    _ = enter(2, orders + "A,Athena,2027-01-20,70\nB,Athena,2027-01-22,50")
    _ = enter(21, cuts + "2027-01-20,GH1,Athena,2027-01-01,100")
    expect has_row(roses(21, "outlook"), "known 2027-01-22 B Athena 50 30 20")
  })
}

test "a day's shipments go as if in lower case, and a note may run over two lines" with scenarios {
  rows = [
    "order,variety,ships,stems,notes",
    "Zug,Athena,2027-01-09,30,",
    `Oslo,Athena,2027-01-09,150,"50cm, sleeved,`,
    `boxes of 50, dry"`,
    "de Ruiter,Athena,2027-01-09,150,",
    "van Dam,Athena,2027-01-09,40,",
  ]

  with_ripe_batch(8, rows.join("\n"), printed => {
    expect printed == [
      "Rose harvest outlook for 2027-01-08",
      "",
      "Expected stems per day",
      "  Variety  Jan 08  Jan 09  Jan 10  Jan 11  Jan 12  Jan 13  Jan 14  Total",
      "  Athena      100     100     100     100     100     100     100    700",
      "",
      "Threatened orders: 3 (3 new)",
      "       Ships       Order    Variety  Promised  Covered  Short",
      "  NEW  2027-01-09  Oslo     Athena        150       50    100",
      "  NEW  2027-01-09  van Dam  Athena         40        0     40",
      "  NEW  2027-01-09  Zug      Athena         30        0     30",
      "",
      "Records saved: 34 new, 0 corrected, 0 unchanged.",
    ]
  })
}

const shipped_harvest: List<Text> = [
  "2027-01-01,GH1,Athena,,100",
  "2027-01-11,GH1,Athena,2027-01-01,100",
]

const empty_week: List<Text> = [
  "Rose harvest outlook for 2027-01-12",
  "",
  "Expected stems per day",
  "  Variety  Jan 12  Jan 13  Jan 14  Jan 15  Jan 16  Jan 17  Jan 18  Total",
  "  Athena        0       0       0       0       0       0       0      0",
  "",
]

test "a standing order isn't promised the stems that it has just shipped" with scenarios {
  with_quick_farm(shipped_harvest, "o.csv", printed => {
    expect printed.lines() == [
      "Rose harvest outlook for 2027-01-11",
      "",
      "Expected stems per day",
      "  Variety  Jan 11  Jan 12  Jan 13  Jan 14  Jan 15  Jan 16  Jan 17  Total",
      "  Athena      100       0       0       0       0       0       0    100",
      "",
      "Threatened orders: none",
      "",
      "Records saved: 15 new, 0 corrected, 0 unchanged.",
    ]

    expect week_with(12, [("next.csv", orders + "Oslo,Athena,2027-01-14,100\n")])
      == empty_week + [
        "Threatened orders: 1 (1 new)",
        "       Ships       Order  Variety  Promised  Covered  Short",
        "  NEW  2027-01-14  Oslo   Athena        100        0    100",
        "",
        "Records saved: 1 new, 0 corrected, 0 unchanged.",
      ]
  })
}

test "an order's dates are listed, moved and queried one by one" with scenarios {
  with_quick_farm(shipped_harvest, "o.csv", _ => {
    _ = enter(12, orders + "Oslo,Athena,2027-01-14,100")
    weekly = "Oslo,Athena,2027-01-22,100\noslo,Athena,2027-01-29,100\n"
    expect week_with(12, [("weekly.csv", orders + weekly)])
      == empty_week + [
        "Threatened orders: 2 (1 new)",
        "         Ships       Order  Variety  Promised  Covered  Short",
        "  known  2027-01-14  Oslo   Athena        100        0    100",
        "  NEW    2027-01-29  Oslo   Athena        100        0    100",
        "",
        "Records saved: 2 new, 0 corrected, 0 unchanged.",
        "  weekly.csv:2: also ships on 2027-01-14; if it has moved, enter 0 stems for that date",
        "  weekly.csv:3: also ships on 2027-01-14; if it has moved, enter 0 stems for that date",
      ]

    moved = [
      "Oslo,Athena,2027-01-23,40",
      "Oslo,Athena,2027-01-14,0",
      "Oslo,Athena,2027-01-22,70",
      "Oslo,Athena,2027-01-29,100",
    ]

    expect week_with(12, [("moved.csv", orders + moved.join("\n"))])
      == empty_week + [
        "Threatened orders: 2 (1 new)",
        "         Ships       Order  Variety  Promised  Covered  Short",
        "  NEW    2027-01-23  Oslo   Athena         40       30     10",
        "  known  2027-01-29  Oslo   Athena        100        0    100",
        "",
        "Records saved: 1 new, 2 corrected, 1 unchanged.",
        "  moved.csv:3: removed 100",
        "  moved.csv:4: replaced 100 with 70",
      ]

    write_file("blank.csv", orders + "Oslo,Athena,,\n")
    refused = run_command(on(12, "update blank.csv --weeks 1"))
    expect (refused.exit_code, refused.stdout) == (1, "")
    expect refused.stderr.starts_with("roses: blank.csv:2: ")
  })
}

test "an order for an unknown variety is refused" with scenarios {
  with_farm(() => {
    write_file("orders.csv", orders + "A,Atena,2027-01-10,30")
    expect run_command(on(2, "update orders.csv"))
      == CommandResult { exit_code: 1, stderr: "roses: order A: Atena isn't among the varieties\n" }
  })
}

test "an order's row without its date or stems is refused, and cancels nothing" with scenarios {
  with_farm(() => {
    _ = enter(2, orders + "A,Athena,2027-01-10,30")
    write_file(
      "orders.csv",
      orders + each(
        "A,Athena,2027-01-10,",
        "A,Athena,2027-01-12,",
        "A,Athena,30,",
        "B,Athena,2027-01-12,",
        "A,Athena,,",
        "A,Athena,,0",
      ),
    )
    result = run_command(on(2, "update orders.csv"))
    expect result.exit_code == 1 and result.stderr.starts_with("roses: orders.csv:2: ")
    expect has_row(roses(2, "outlook"), "known 2027-01-10 A Athena 30 0 30")
  })
}
