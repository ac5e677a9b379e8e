// How shoots that never flower are allowed for, and how a variety learns its loss.
import server/scenarios { run_command, write_file }
import /src/main { with_no_farm }
import /src/sample_sheets { buds, cuts, losses, orders, temperatures, varieties }
import ./grower { enter, has_row, on, roses, steady_days, week_with, with_farm }

test "a higher loss threatens an order, until the batch is counted" with scenarios {
  with_farm(() => {
    expect has_row(enter(2, orders + "A,Athena,2027-01-22,70"), "Threatened orders: none")
    expect has_row(enter(2, losses + "Athena,25"), "NEW 2027-01-22 A Athena 70 60 10")
    expect has_row(
      enter(2, buds + "2027-01-02,GH1,Athena,2027-01-01,90"),
      "Threatened orders: none",
    )
  })
}

test "the overdue and too-cold lists count likely stems, and skip a batch with none"
    with scenarios {
  with_farm(() => {
    _ = enter(24, losses + "Athena,30")
    _ = enter(24, temperatures + "2027-01-02,Shed,2,8")
    printed = enter(24, cuts + "2027-01-01,Shed,Athena,,7")
    expect printed.contains("buds are counted\n  GH1  Athena  70 shoots in 1 batch\n")
    expect printed.contains("a year, and left out\n  Shed  Athena  5 shoots in 1 batch\n")
    expect not enter(24, cuts + "2027-01-22,GH1,Athena,2027-01-01,80").contains("Overdue")
  })
}

// Three batches start with a guessed loss of 10%, and the second is counted.
fn plant_three_batches() -> List<Text> {
  started = [
    "2027-01-01,GH1,Athena,,205", "2027-01-02,GH1,Athena,,100", "2027-01-03,GH1,Athena,,100",
  ]
  week_with(8, [
    ("v.csv", varieties + "Athena,100\n"),
    ("loss.csv", losses + "Athena,10\n"),
    ("t.csv", steady_days(1, 8)),
    ("c.csv", cuts + started.join("\n")),
    ("b.csv", buds + "2027-01-06,GH1,Athena,2027-01-02,90\n"),
    ("o.csv", orders + "Oslo,Athena,2027-01-13,350\n"),
  ])
}

fn harvest_three_batches() -> List<Text> {
  harvests = [
    "2027-01-11,GH1,Athena,2027-01-01,144",
    "2027-01-12,GH1,Athena,2027-01-02,40",
    "2027-01-13,GH1,Athena,2027-01-03,95",
  ]

  week_with(24, [
    ("t.csv", steady_days(9, 24)),
    ("c.csv", cuts + harvests.join("\n")),
    ("o.csv", orders + "Oslo,Athena,2027-01-13,279\n"),
  ])
}

test "a guessed loss is allowed for, and then learned from a batch that closes" with scenarios {
  with_no_farm(() => {
    expect plant_three_batches() == [
      "Rose harvest outlook for 2027-01-08",
      "",
      "Expected stems per day",
      "  Variety  Jan 08  Jan 09  Jan 10  Jan 11  Jan 12  Jan 13  Jan 14  Total",
      "  Athena        0       0      61      92     122      60      30    365",
      "",
      "Threatened orders: 1 (1 new)",
      "       Ships       Order  Variety  Promised  Covered  Short",
      "  NEW  2027-01-13  Oslo   Athena        350      335     15",
      "",
      "Records saved: 15 new, 0 corrected, 0 unchanged.",
    ]

    expect harvest_three_batches() == [
      "Rose harvest outlook for 2027-01-24",
      "",
      "Expected stems per day",
      "  Variety  Jan 24  Jan 25  Jan 26  Jan 27  Jan 28  Jan 29  Jan 30  Total",
      "  Athena       86       0       0       0       0       0       0     86",
      "",
      "Threatened orders: none",
      "",
      "Overdue, and left out until their buds are counted",
      "  GH1  Athena  257 shoots in 4 batches",
      "",
      "Records saved: 19 new, 1 corrected, 0 unchanged.",
      "  o.csv:2: replaced 350 with 279",
    ]

    expect roses(25, "batches --all").lines() == [
      "Greenhouse  Variety  Batch       Shoots  Growing  Harvested  Lost  Likely  Ready    Warmth",
      "GH1         Athena   2027-01-01     205        0        144    61       0  closed",
      "GH1         Athena   2027-01-02     100       50         40    10      50  overdue  220.00",
      "GH1         Athena   2027-01-03     100        5         95     0       0  overdue  210.00",
      "GH1         Athena   2027-01-11     144      144          0     0     110  overdue  130.00",
      "GH1         Athena   2027-01-12      40       40          0     0      31  overdue  120.00",
      "GH1         Athena   2027-01-13      95       95          0     0      73  overdue  110.00",
    ]

    expect roses(25, "varieties").lines() == [
      "Variety   Guess   Needs  Learned from",
      "Athena   100.00  100.00  1 batch, 144 stems",
      "",
      "Variety  Guess  Loses  Learned from",
      "Athena     10%    24%  1 batch, 205 shoots",
    ]
  })
}

test "a late harvest reopens a batch, and one that lost over half teaches only warmth"
    with scenarios {
  with_no_farm(() => {
    _ = plant_three_batches()
    _ = harvest_three_batches()
    printed = week_with(27, [
      ("loss.csv", losses + "athena,20\n"),
      ("t.csv", steady_days(25, 27)),
      ("c.csv", cuts + "2027-01-20,GH1,Athena,,1000\n2027-01-26,GH1,Athena,2027-01-01,1\n"),
      ("b.csv", buds + "2027-01-26,GH1,Athena,2027-01-02,0\n"),
    ])

    expect printed == [
      "Rose harvest outlook for 2027-01-27",
      "",
      "Expected stems per day",
      "  Variety  Jan 27  Jan 28  Jan 29  Jan 30  Jan 31  Feb 01  Feb 02  Total",
      "  Athena        0       0     290     290     290       0       0    870",
      "",
      "Threatened orders: none",
      "",
      "Overdue, and left out until their buds are counted",
      "  GH1  Athena  278 shoots in 4 batches",
      "",
      "Records saved: 6 new, 1 corrected, 0 unchanged.",
      "  loss.csv:2: replaced 10 with 20",
    ]

    expect roses(27, "varieties").lines() == [
      "Variety   Guess   Needs  Learned from",
      "Athena   100.00  100.00  2 batches, 135 stems",
      "",
      "Variety  Guess  Loses  Learned from",
      "Athena     20%    13%  1 batch, 100 shoots",
    ]

    write_file("loss.csv", losses + "Athena,91\n")
    refused = run_command(on(27, "update loss.csv --weeks 1"))
    expect (refused.exit_code, refused.stdout) == (1, "")
    expect refused.stderr.starts_with("roses: loss.csv:2: ")
  })
}

test "with no guess, a batch that closes having lost exactly half teaches its loss" with scenarios {
  with_no_farm(() => {
    rows = [
      "2027-01-01,GH1,Athena,,100",
      "2027-01-11,GH1,Athena,2027-01-01,50",
      "2027-01-18,GH1,Athena,,400",
    ]

    printed = week_with(25, [
      ("v.csv", varieties + "Athena,100\n"),
      ("t.csv", steady_days(1, 25)),
      ("c.csv", cuts + rows.join("\n")),
    ])

    expect printed == [
      "Rose harvest outlook for 2027-01-25",
      "",
      "Expected stems per day",
      "  Variety  Jan 25  Jan 26  Jan 27  Jan 28  Jan 29  Jan 30  Jan 31  Total",
      "  Athena        0       0     100     100     100       0       0    300",
      "",
      "Threatened orders: none",
      "",
      "Overdue, and left out until their buds are counted",
      "  GH1  Athena  38 shoots in 1 batch",
      "",
      "Records saved: 29 new, 0 corrected, 0 unchanged.",
    ]
  })
}

test "on a tie for the last 20 batches, greenhouses go as if in lower case" with scenarios {
  east = each("east", "East")
  with_no_farm(() => {
    houses = [east, "West"] + List.filled_by(19, at => "Zone {at}")
    readings = houses.map(house => "2027-01-01,{house},10,20\n")
    rows = houses.map(house => {
      picked = if house == "West" { 50 } else { 100 }
      "2027-01-01,{house},Athena,,100\n2027-01-11,{house},Athena,2027-01-01,{picked}\n"
    })

    _ = enter(11, varieties + "Athena,100")
    _ = enter(11, temperatures + readings.join(""))
    _ = enter(11, cuts + rows.join(""))
    expect has_row(roses(25, "varieties"), "Athena 0% 3% 20 batches, 2,000 shoots")
  })
}
