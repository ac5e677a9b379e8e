// What `--variety` shows, hides and saves.
import server/scenarios {
  CommandResult, check_all_or_nothing, check_concurrent, read_file, run_command, write_file,
}
import /src/main { with_no_farm }
import /src/sample_sheets { buds, cuts, holidays, orders, temperatures, varieties }
import ./grower { enter, has_row, on, roses, week_with, with_farm }

// Starts a farm on 11 January. Athena grows in GH1 and GH2, and Red Naomi in GH2, which has no
// temperatures for two days. Each variety has an order that's short.
fn with_two_varieties(scene: fn([Text])) {
  days = ["2026-12-29", "2026-12-30", "2026-12-31"]
    + List.filled_by(11, at => "2027-01-{(at + 1).zero_pad(2)}")
  readings = days.map(day => "{day},GH1,10,20")
    + days.filter(day => day != "2027-01-04" and day != "2027-01-05").map(day => "{day},GH2,10,20")
  started = [
    "2027-01-03,GH1,Athena,,300",
    "2026-12-29,GH2,Red Naomi,,50",
    "2027-01-02,GH2,Red Naomi,,600",
    "2027-01-06,GH2,Athena,,30",
  ]

  with_no_farm(() => scene(week_with(11, [
    ("v.csv", varieties + "Athena,100\nRed Naomi,100\n"),
    ("t.csv", temperatures + readings.join("\n")),
    ("c.csv", cuts + started.join("\n")),
    ("o.csv", orders + "Oslo,Athena,2027-01-13,250\nBergen,Red Naomi,2027-01-12,500\n"),
    ("h.csv", holidays + "Valentine's Day,2027-02-07\n"),
  ])))
}

test "one variety's batches are listed alone, whatever the case of its name" with scenarios {
  with_two_varieties(_ => {
    _ = enter(11, cuts + "2027-01-11,GH1,Athena,,40\n2027-01-06,GH2,Athena,,60")
    expect roses(11, "batches --variety Athena").lines() == [
      "Greenhouse  Variety  Batch       Shoots  Growing  Harvested  Lost  Likely  Ready                     Warmth",
      "GH1         Athena   2027-01-03     300      300          0     0     300  2027-01-12 to 2027-01-14   80.00",
      "GH1         Athena   2027-01-11      40       40          0     0      40  2027-01-20 to 2027-01-22    0.00",
      "GH2         Athena   2027-01-06      60       60          0     0      60  2027-01-15 to 2027-01-17   50.00",
    ]

    _ = enter(11, buds + "2027-01-11,GH2,Red Naomi,2026-12-29,0")
    expect not roses(11, "batches --variety 'red naomi'").contains("2026-12-29")
    expect roses(11, "batches --all --variety 'red naomi'").lines() == [
      "Greenhouse  Variety    Batch       Shoots  Growing  Harvested  Lost  Likely  Ready                     Warmth",
      "GH2         Red Naomi  2026-12-29      50        0          0    50       0",
      "GH2         Red Naomi  2027-01-02     600      600          0     0     600  2027-01-11 to 2027-01-13   90.00  2 days estimated",
    ]
  })
}

test "the outlook shows every variety, or just the one that's named" with scenarios {
  with_two_varieties(printed => {
    expect printed == [
      "Rose harvest outlook for 2027-01-11",
      "",
      "Expected stems per day",
      "  Variety    Jan 11  Jan 12  Jan 13  Jan 14  Jan 15  Jan 16  Jan 17  Total",
      "  Athena          0     100     100     100      10      10      10    330",
      "  Red Naomi     200     200     200       0       0       0       0    600",
      "",
      "Threatened orders: 2 (2 new)",
      "       Ships       Order   Variety    Promised  Covered  Short",
      "  NEW  2027-01-12  Bergen  Red Naomi       500      400    100",
      "  NEW  2027-01-13  Oslo    Athena          250      200     50",
      "",
      "When to cut back for Valentine's Day, to peak on 2027-02-07",
      "  GH1  Athena     2027-01-28  in 17 days",
      "  GH2  Athena     2027-01-28  in 17 days",
      "  GH2  Red Naomi  2027-01-28  in 17 days",
      "",
      "Overdue, and left out until their buds are counted",
      "  GH2  Red Naomi  50 shoots in 1 batch",
      "",
      "Days with no temperatures, whose warmth is estimated",
      "  GH2  2027-01-04 to 2027-01-05",
      "",
      "Records saved: 35 new, 0 corrected, 0 unchanged.",
    ]

    expect roses(11, "outlook --variety athena --weeks 1").lines() == [
      "Rose harvest outlook for 2027-01-11, Athena only",
      "",
      "Expected stems per day",
      "  Variety  Jan 11  Jan 12  Jan 13  Jan 14  Jan 15  Jan 16  Jan 17  Total",
      "  Athena        0     100     100     100      10      10      10    330",
      "",
      "Threatened orders: 1 (0 new)",
      "         Ships       Order  Variety  Promised  Covered  Short",
      "  known  2027-01-13  Oslo   Athena        250      200     50",
      "",
      "When to cut back for Valentine's Day, to peak on 2027-02-07",
      "  GH1  Athena  2027-01-28  in 17 days",
      "  GH2  Athena  2027-01-28  in 17 days",
    ]
  })
}

test "an update that shows one variety saves every row, and may add that variety" with scenarios {
  with_two_varieties(_ => {
    write_file("c.csv", cuts + "2027-01-11,GH1,Athena,,40\n2027-01-06,GH2,Athena,,60\n")
    write_file("o.csv", orders + "Bergen,Red Naomi,2027-01-12,550\n")
    expect roses(11, "update c.csv o.csv --variety 'Red Naomi' --weeks 1").lines() == [
      "Rose harvest outlook for 2027-01-11, Red Naomi only",
      "",
      "Expected stems per day",
      "  Variety    Jan 11  Jan 12  Jan 13  Jan 14  Jan 15  Jan 16  Jan 17  Total",
      "  Red Naomi     200     200     200       0       0       0       0    600",
      "",
      "Threatened orders: 1 (0 new)",
      "         Ships       Order   Variety    Promised  Covered  Short",
      "  WORSE  2027-01-12  Bergen  Red Naomi       550      400    150",
      "",
      "When to cut back for Valentine's Day, to peak on 2027-02-07",
      "  GH2  Red Naomi  2027-01-28  in 17 days",
      "",
      "Overdue, and left out until their buds are counted",
      "  GH2  Red Naomi  50 shoots in 1 batch",
      "",
      "Days with no temperatures, whose warmth is estimated",
      "  GH2  2027-01-04 to 2027-01-05",
      "",
      "Records saved: 1 new, 2 corrected, 0 unchanged.",
      "  c.csv:3: replaced 30 with 60",
      "  o.csv:2: replaced 500 with 550",
    ]

    write_file("v.csv", varieties + "Avalanche,120\n")
    write_file("b.csv", buds + "2027-01-11,GH2,Red Naomi,2026-12-29,0\n")
    expect roses(11, "update v.csv b.csv --variety AVALANCHE --weeks 1").lines() == [
      "Rose harvest outlook for 2027-01-11, Avalanche only",
      "",
      "Expected stems per day",
      "  Variety    Jan 11  Jan 12  Jan 13  Jan 14  Jan 15  Jan 16  Jan 17  Total",
      "  Avalanche       0       0       0       0       0       0       0      0",
      "",
      "Threatened orders: none",
      "",
      "When to cut back for Valentine's Day, to peak on 2027-02-07",
      "  No cuts in the past year show what is planted where.",
      "",
      "Records saved: 2 new, 0 corrected, 0 unchanged.",
    ]

    expect roses(11, "update c.csv o.csv v.csv b.csv").ends_with("0 corrected, 5 unchanged.\n")
  })
}

test "an update that hides a shipment leaves its news for one that shows it" with scenarios {
  with_two_varieties(_ => {
    write_file("o.csv", orders + "Bergen,Red Naomi,2027-01-12,550\nRiga,Red Naomi,2027-01-02,5")
    expect not roses(11, "update o.csv --variety Athena").contains("Red Naomi")
    _ = roses(11, "update --variety Athena")
    printed = roses(11, "update")
    expect has_row(printed, "NEW 2027-01-02 Riga Red Naomi 5 0 5 missed, or harvests not entered")
    expect has_row(printed, "WORSE 2027-01-12 Bergen Red Naomi 550 400 150")
    expect has_row(printed, "known 2027-01-13 Oslo Athena 250 200 50")
  })
}

test "a shipment that gains ground while it's hidden is news just when it falls back"
    with scenarios {
  (hidden_stems, status) = each((400, "NEW"), (450, "WORSE"), (500, "known"), (550, "known"))
  with_two_varieties(_ => {
    write_file("o.csv", orders + "Bergen,Red Naomi,2027-01-12,{hidden_stems}")
    _ = roses(11, "update o.csv --variety Athena")
    printed = enter(11, orders + "Bergen,Red Naomi,2027-01-12,500")
    expect has_row(printed, "{status} 2027-01-12 Bergen Red Naomi 500 400 100")
  })
}

test "whatever fails, an update that shows one variety saves all of its rows or none"
    with scenarios {
  with_farm(() => {
    write_file("v.csv", varieties + "Rhodos,300")
    check_all_or_nothing(on(4, "update v.csv cuts.csv buds.csv --variety Rhodos"), reads: [
      on(4, "batches"),
      on(4, "varieties"),
    ])
  })
}

test "two updates at once that show different varieties act as if they took turns" with scenarios {
  with_farm(() => {
    _ = enter(2, varieties + "Rhodos,300")
    write_file("a.csv", orders + "A,Athena,2027-01-10,30")
    write_file("r.csv", orders + "R,Rhodos,2027-01-10,30")
    check_concurrent(
      on(4, "update a.csv --variety Rhodos"),
      on(4, "update r.csv --variety Athena"),
      reads: [on(4, "outlook")],
    )
  })
}

test "a name that isn't a variety is refused, and nothing else is printed or saved" with scenarios {
  with_two_varieties(_ => {
    before = read_file("farm/farm.json")
    write_file("c.csv", cuts + "2027-01-10,GH1,Athena,,70")
    for command in ["batches", "outlook", "update c.csv --weeks 1"] {
      for name in ["Athna", "Tacazzi", "GH1", "Oslo"] {
        expect run_command(on(11, "{command} --variety {name}")) == CommandResult {
          exit_code: 1,
          stderr: "roses: --variety: {name} isn't among the varieties\n",
        }
      }
    }

    expect read_file("farm/farm.json") == before

    expect run_command(on(11, "varieties --variety Athena")).exit_code == 2
  })
}

test "an update is refused if it removes the variety that it's to show" with scenarios {
  with_farm(() => {
    _ = enter(2, varieties + "Rhodos,300")
    write_file("v.csv", varieties + "Rhodos,")
    expect run_command(on(2, "update v.csv --variety Rhodos")).exit_code == 1
    expect has_row(roses(2, "varieties"), "Rhodos 300.00 300.00 0 batches, 0 stems")
  })
}

test "with no farm, the error still names the variety that was asked for" with scenarios {
  with_farm(() => {
    write_file("today.csv", temperatures + "2027-01-03,GH1,10,20")
    for command in ["batches", "outlook", "update", "update today.csv"] {
      result = run_command(on(3, "--farm other {command} --variety Athena"))
      expect (result.exit_code, result.stdout) == (1, "")
      expect result.stderr.starts_with("roses: no farm is saved here, so Athena isn't known; ")
    }

    expect read_file("other/farm.json") is none
  })
}
