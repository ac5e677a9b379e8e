// The outlook's expected stems, cut-back days, and lists of the shoots that it leaves out.
import server/scenarios
import /src/sample_sheets { cuts, holidays, temperatures }
import ./grower { enter, has_row, roses, with_farm }

test "the outlook gives stems per day, and marks the estimated days" with scenarios {
  with_farm(() => {
    _ = enter(18, temperatures + "2027-01-04,GH1,10,20")
    _ = roses(18, "update cuts.csv")
    expect roses(18, "outlook --weeks 1").lines() == [
      "Rose harvest outlook for 2027-01-18",
      "",
      "Expected stems per day",
      "  Variety  Jan 18  Jan 19  Jan 20  Jan 21  Jan 22  Jan 23  Jan 24  Total",
      "  Athena        0      20      20      28      28      28       8    132",
      "",
      "Threatened orders: none",
      "",
      "Days with no temperatures, whose warmth is estimated",
      "  GH1  2027-01-03, 2027-01-05 to 2027-01-17",
    ]
  })
}

test "today's harvest takes the place of today's estimate" with scenarios {
  with_farm(() => {
    printed = enter(19, cuts + "2027-01-19,GH1,Athena,2027-01-01,60")
    expect has_row(printed, "Athena 60 10 10 10 10 0 0 100")
  })
}

test "overdue and too-cold shoots are named, and not expected" with scenarios {
  with_farm(() => {
    _ = enter(24, temperatures + "2027-01-02,Shed,2,8")
    printed = enter(24, cuts + "2027-01-01,Shed,Athena,,7")
    expect printed.contains("buds are counted\n  GH1  Athena  100 shoots in 1 batch\n")
    expect printed.contains("a year, and left out\n  Shed  Athena  7 shoots in 1 batch\n")
    expect has_row(roses(24, "outlook --weeks 1"), "Athena 0 0 0 0 0 0 0 0")
  })
}

test "each greenhouse gets its own cut-back day, until the holiday is over" with scenarios {
  with_farm(() => {
    _ = enter(2, temperatures + "2027-01-02,GH2,20,30")
    _ = enter(2, cuts + "2027-01-01,GH2,Athena,,5")
    _ = enter(2, holidays + "Valentine's Day,2027-02-08\nGenna,2027-01-07")
    expect roses(20, "outlook").contains(
      [
        "When to cut back for Valentine's Day, to peak on 2027-02-08",
        "  GH1  Athena  2027-01-19  passed; a cut today peaks on 2027-02-09",
        "  GH2  Athena  2027-01-29  in 9 days\n",
      ].join("\n")
    )
    expect has_row(roses(19, "outlook"), "GH1 Athena 2027-01-19 TODAY")
    expect roses(7, "outlook").contains("Genna") and not roses(8, "outlook").contains("Genna")
  })
}
