// Rows that are saved, but queried because they may be slips.
import server/scenarios
import /src/sample_sheets { buds, cuts, orders }
import ./grower {
  enter, hasty_harvests, late_harvests, oslo, steady_days, week_after_late_harvests, week_with,
  with_quick_farm, with_ripe_batch,
}

test "a harvest that's entered again with its batch filled in is saved and queried" with scenarios {
  with_quick_farm(hasty_harvests, "", _ => {
    expect week_with(11, [("again.csv", cuts + "2027-01-11,GH1,Athena,2027-01-03,60\n")]) == [
      "Rose harvest outlook for 2027-01-11",
      "",
      "Expected stems per day",
      "  Variety  Jan 11  Jan 12  Jan 13  Jan 14  Jan 15  Jan 16  Jan 17  Total",
      "  Athena    1,060      40       0       0       0       0       0  1,100",
      "",
      "Threatened orders: none",
      "",
      "Records saved: 1 new, 0 corrected, 0 unchanged.",
      "  again.csv:2: the same cut is saved under a blank batch; if this corrects it, enter 0 stems for that one",
    ]
  })
}

test "a shipment that last year's stems cover is queried, but only when it's added" with scenarios {
  with_ripe_batch(10, oslo, _ => {
    _ = enter(11, steady_days(11, 11))
    _ = enter(11, late_harvests)
    slips = "Oslo,Athena,2026-01-15,900\nDubai,Athena,2026-12-12,10\nRiga,Athena,2026-12-11,20\n"
    printed = week_with(11, [
      ("cuts.csv", cuts + "2025-12-15,GH1,Athena,,900\n2026-01-14,GH1,Athena,2025-12-15,900\n"),
      ("buds.csv", buds + "2026-03-01,GH1,Athena,2026-01-14,0\n"),
      ("orders.csv", orders + slips),
    ])

    expect printed
      == week_after_late_harvests + [
        "Threatened orders: 3 (2 new)",
        "         Ships       Order  Variety  Promised  Covered  Short",
        "  NEW    2026-12-11  Riga   Athena         20        0     20  missed, or harvests not entered",
        "  NEW    2026-12-12  Dubai  Athena         10        0     10  missed, or harvests not entered",
        "  known  2027-01-14  Oslo   Athena        700      500    200",
        "",
        "Records saved: 6 new, 0 corrected, 0 unchanged.",
        "  orders.csv:2: this date is over 30 days ago; if it's a slip, enter 0 stems for it",
        "  orders.csv:4: this date is over 30 days ago; if it's a slip, enter 0 stems for it",
      ]

    again = "Oslo,Athena,2026-01-15,900\n" + "Riga,Athena,2026-12-11,0\n".repeat(2)
    expect week_with(11, [("orders.csv", orders + again)])
      == week_after_late_harvests + [
        "Threatened orders: 1 (0 new)",
        "         Ships       Order  Variety  Promised  Covered  Short",
        "  known  2027-01-14  Oslo   Athena        700      500    200",
        "",
        "Records saved: 0 new, 1 corrected, 2 unchanged.",
        "  orders.csv:3: removed 20",
      ]
  })
}
