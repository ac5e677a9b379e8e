// Follows one farm in which many rules meet, and checks all that each run prints.
import server/scenarios { run_command, write_file }
import /src/main { with_no_farm }
import /src/sample_sheets { buds, cuts, holidays, orders, varieties }
import ./grower { on, roses, steady_days, week_with }

// Starts a farm on 15 January. GH1 has overdue Athena, and Rhodos for an order that's just covered.
// The shed is too cold. The temperatures are as a spreadsheet exports them.
fn with_mixed_farm(scene: fn([Text])) {
  readings = ["Greenhouse;Date;Max;Min;Note"]
    + List.filled_by(15, at => "GH1;2027-01-{(at + 1).zero_pad(2)};20;10;")
    + ["Shed;2027-01-14;8;2;frost", "Shed;2027-01-15;8;2;"]
  started = ["2027-01-01,GH1,Athena,,90", "2027-01-01,GH1,Rhodos,,500", "2027-01-13,Shed,Athena,,7"]

  with_no_farm(() => scene(week_with(15, [
    ("v.csv", varieties + "Athena,100\nRhodos,200\n"),
    ("t.csv", readings.join("\r\n") + "\r\n"),
    ("c.csv", cuts + started.join("\n")),
    ("o.csv", orders + "Oslo,Rhodos,2027-01-21,300\n"),
    ("h.csv", holidays + "Open Day,2027-01-25\n"),
  ])))
}

// Counts the overdue Athena, and raises the order for Rhodos while that variety is hidden.
fn count_athena() -> Text {
  write_file("b.csv", buds + "2027-01-15,GH1,Athena,2027-01-01,50\n")
  write_file("o.csv", orders + "Oslo,Rhodos,2027-01-21,340\n")
  roses(15, "update b.csv o.csv --variety Athena --weeks 1")
}

fn remove_holiday() -> List<Text> { week_with(15, [("h.csv", holidays + "open day,\n")]) }

test "a count brings back overdue shoots, while a hidden order falls short" with scenarios {
  with_mixed_farm(printed => {
    expect printed == [
      "Rose harvest outlook for 2027-01-15",
      "",
      "Expected stems per day",
      "  Variety  Jan 15  Jan 16  Jan 17  Jan 18  Jan 19  Jan 20  Jan 21  Total",
      "  Athena        0       0       0       0       0       0       0      0",
      "  Rhodos        0       0       0       0     100     100     100    300",
      "",
      "Threatened orders: none",
      "",
      "When to cut back for Open Day, to peak on 2027-01-25",
      "  GH1   Athena  2027-01-15  TODAY",
      "  GH1   Rhodos  2027-01-05  passed; a cut today peaks on 2027-02-04",
      "  Shed  Athena  none        too cold to ripen within a year",
      "",
      "Overdue, and left out until their buds are counted",
      "  GH1  Athena  90 shoots in 1 batch",
      "",
      "Too cold to ripen within a year, and left out",
      "  Shed  Athena  7 shoots in 1 batch",
      "",
      "Records saved: 24 new, 0 corrected, 0 unchanged.",
    ]

    expect count_athena().lines() == [
      "Rose harvest outlook for 2027-01-15, Athena only",
      "",
      "Expected stems per day",
      "  Variety  Jan 15  Jan 16  Jan 17  Jan 18  Jan 19  Jan 20  Jan 21  Total",
      "  Athena        0      16      17      17       0       0       0     50",
      "",
      "Threatened orders: none",
      "",
      "When to cut back for Open Day, to peak on 2027-01-25",
      "  GH1   Athena  2027-01-15  TODAY",
      "  Shed  Athena  none        too cold to ripen within a year",
      "",
      "Too cold to ripen within a year, and left out",
      "  Shed  Athena  7 shoots in 1 batch",
      "",
      "Records saved: 1 new, 1 corrected, 0 unchanged.",
      "  o.csv:2: replaced 300 with 340",
    ]
  })
}

test "a look ahead has every section in its place, and uses up no warning" with scenarios {
  with_mixed_farm(_ => {
    _ = count_athena()
    expect roses(22, "outlook --weeks 1").lines() == [
      "Rose harvest outlook for 2027-01-22",
      "",
      "Expected stems per day",
      "  Variety  Jan 22  Jan 23  Jan 24  Jan 25  Jan 26  Jan 27  Jan 28  Total",
      "  Athena        0       0       0       0       0       0       0      0",
      "  Rhodos      250     250       0       0       0       0       0    500",
      "",
      "Threatened orders: 1 (1 new)",
      "       Ships       Order  Variety  Promised  Covered  Short",
      "  NEW  2027-01-21  Oslo   Rhodos        340        0    340  missed, or harvests not entered",
      "",
      "When to cut back for Open Day, to peak on 2027-01-25",
      "  GH1   Athena  2027-01-15  passed; a cut today peaks on 2027-02-01",
      "  GH1   Rhodos  2027-01-05  passed; a cut today peaks on 2027-02-11",
      "  Shed  Athena  none        too cold to ripen within a year",
      "",
      "Still expected, but no harvest or count for 3 days",
      "  GH1  Rhodos  500 shoots in 1 batch",
      "",
      "Overdue, and left out until their buds are counted",
      "  GH1  Athena  50 shoots in 1 batch",
      "",
      "Too cold to ripen within a year, and left out",
      "  Shed  Athena  7 shoots in 1 batch",
      "",
      "Days with no temperatures, whose warmth is estimated",
      "  GH1   2027-01-16 to 2027-01-21",
      "  Shed  2027-01-16 to 2027-01-21",
    ]

    expect remove_holiday() == [
      "Rose harvest outlook for 2027-01-15",
      "",
      "Expected stems per day",
      "  Variety  Jan 15  Jan 16  Jan 17  Jan 18  Jan 19  Jan 20  Jan 21  Total",
      "  Athena        0      16      17      17       0       0       0     50",
      "  Rhodos        0       0       0       0     100     100     100    300",
      "",
      "Threatened orders: 1 (1 new)",
      "       Ships       Order  Variety  Promised  Covered  Short",
      "  NEW  2027-01-21  Oslo   Rhodos        340      300     40",
      "",
      "Too cold to ripen within a year, and left out",
      "  Shed  Athena  7 shoots in 1 batch",
      "",
      "Records saved: 0 new, 1 corrected, 0 unchanged.",
      "  h.csv:2: removed 2027-01-25",
    ]
  })
}

test "a harvest can be more than was counted, but not more than the batch had" with scenarios {
  with_mixed_farm(_ => {
    _ = count_athena()
    _ = remove_holiday()
    write_file("t.csv", steady_days(16, 16))
    write_file("c.csv", cuts + "2027-01-16,GH1,Athena,2027-01-01,91\n")
    refused = run_command(on(16, "update t.csv c.csv --weeks 1"))
    expect (refused.exit_code, refused.stdout) == (1, "")
    expect refused.stderr.contains("90 shoots left")

    mistyped = run_command(on(16, "update t.csv --weeks 53"))
    expect (mistyped.exit_code, mistyped.stdout) == (2, "")
    expect mistyped.stderr.contains("weeks")

    write_file("c.csv", cuts + "2027-01-16,GH1,Athena,2027-01-01,70\n")
    expect roses(16, "update t.csv c.csv --weeks 1").lines() == [
      "Rose harvest outlook for 2027-01-16",
      "",
      "Expected stems per day",
      "  Variety  Jan 16  Jan 17  Jan 18  Jan 19  Jan 20  Jan 21  Jan 22  Total",
      "  Athena       70       0       0       0       0       0       0     70",
      "  Rhodos        0       0       0     100     100     100     100    400",
      "",
      "Threatened orders: 1 (0 new)",
      "         Ships       Order  Variety  Promised  Covered  Short",
      "  known  2027-01-21  Oslo   Rhodos        340      300     40",
      "",
      "Too cold to ripen within a year, and left out",
      "  Shed  Athena  7 shoots in 1 batch",
      "",
      "Records saved: 2 new, 0 corrected, 0 unchanged.",
    ]

    expect roses(16, "batches --all").lines() == [
      "Greenhouse  Variety  Batch       Shoots  Growing  Harvested  Lost  Likely  Ready                     Warmth",
      "GH1         Athena   2027-01-01      90        0         70    20       0",
      "GH1         Athena   2027-01-16      70       70          0     0      63  2027-01-27 to 2027-01-30    0.00",
      "GH1         Rhodos   2027-01-01     500      500          0     0     500  2027-01-19 to 2027-01-23  150.00",
      "Shed        Athena   2027-01-13       7        7          0     0       7  too cold                    0.00",
    ]
  })
}
