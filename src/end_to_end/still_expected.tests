// The list of batches that are still expected, but have had no harvest or count for 3 days.
import server/scenarios
import /src/sample_sheets { cuts, losses, varieties }
import ./grower {
  enter, late_harvests, oslo, roses, steady_days, week_after_late_harvests, week_with, with_farm,
  with_ripe_batch,
}

const unvisited = "Still expected, but no harvest or count for 3 days"

test "a ready batch with no harvest or count is listed, just before the overdue ones"
    with scenarios {
  with_farm(() => {
    _ = enter(22, varieties + "Rhodos,100")
    _ = enter(22, losses + "Athena,10")
    _ = enter(22, cuts + "2027-01-01,GH1,Rhodos,,7\n2027-01-02,GH1,Athena,,40")
    expect roses(22, "outlook")
      .contains("{unvisited}\n  GH1  Athena  90 shoots in 1 batch\n\nOverdue")
    expect roses(23, "outlook --variety Athena")
      .contains("{unvisited}\n  GH1  Athena  126 shoots in 2 batches\n")
    expect not roses(23, "outlook --variety Rhodos").contains(unvisited)
    expect roses(24, "outlook").contains("{unvisited}\n  GH1  Athena  36 shoots in 1 batch\n")
    expect not roses(25, "outlook").contains(unvisited)
  })
}

test "when a warning clears for want of harvests, the batch is listed until they're entered"
    with scenarios {
  with_ripe_batch(10, oslo, printed => {
    expect printed == [
      "Rose harvest outlook for 2027-01-10",
      "",
      "Expected stems per day",
      "  Variety  Jan 10  Jan 11  Jan 12  Jan 13  Jan 14  Jan 15  Jan 16  Total",
      "  Athena      140     140     140     140     140       0       0    700",
      "",
      "Threatened orders: 1 (1 new)",
      "       Ships       Order  Variety  Promised  Covered  Short",
      "  NEW  2027-01-14  Oslo   Athena        700      560    140",
      "",
      "Records saved: 33 new, 0 corrected, 0 unchanged.",
    ]

    expect week_with(11, [("temps.csv", steady_days(11, 11))]) == [
      "Rose harvest outlook for 2027-01-11",
      "",
      "Expected stems per day",
      "  Variety  Jan 11  Jan 12  Jan 13  Jan 14  Jan 15  Jan 16  Jan 17  Total",
      "  Athena      175     175     175     175       0       0       0    700",
      "",
      "Threatened orders: none",
      "",
      "Still expected, but no harvest or count for 3 days",
      "  GH1  Athena  700 shoots in 1 batch",
      "",
      "Records saved: 1 new, 0 corrected, 0 unchanged.",
    ]

    expect week_with(11, [("cuts.csv", late_harvests)])
      == week_after_late_harvests + [
        "Threatened orders: 1 (1 new)",
        "       Ships       Order  Variety  Promised  Covered  Short",
        "  NEW  2027-01-14  Oslo   Athena        700      500    200",
        "",
        "Records saved: 2 new, 0 corrected, 0 unchanged.",
      ]
  })
}
