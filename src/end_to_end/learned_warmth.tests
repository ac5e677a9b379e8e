// How a variety learns its warmth, and which harvests come too early to teach it.
import server/scenarios
import /src/sample_sheets { cuts, temperatures, varieties }
import ./grower { enter, has_row, hasty_harvests, roses, with_farm, with_quick_farm }

test "a finished harvest refines only its own variety, and removing it undoes that" with scenarios {
  with_farm(() => {
    _ = enter(2, varieties + "Rhodos,300")
    for day in 3..=17 {
      _ = enter(day, temperatures + "2027-01-{day.zero_pad(2)},GH1,10,20")
    }

    _ = enter(17, cuts + "2027-01-17,GH1,Athena,2027-01-01,100")
    expect has_row(roses(17, "varieties"), "Athena 200.00 180.00 1 batch, 100 stems")
    expect has_row(roses(17, "varieties"), "Rhodos 300.00 300.00 0 batches, 0 stems")
    _ = enter(17, cuts + "2027-01-17,GH1,Athena,2027-01-01,")
    expect has_row(roses(17, "varieties"), "Athena 200.00 200.00 0 batches, 0 stems")
  })
}

test "a harvest under a batch that's two days old leaves its variety's warmth alone"
    with scenarios {
  with_farm(() => {
    _ = enter(4, temperatures + "2027-01-03,GH1,10,20\n2027-01-04,GH1,10,20")
    _ = enter(4, cuts + "2027-01-02,GH1,Athena,,900\n2027-01-04,GH1,Athena,2027-01-02,900")
    expect has_row(roses(4, "varieties"), "Athena 200.00 200.00 0 batches, 0 stems")
    expect has_row(roses(4, "outlook"), "Athena 900 0 0 0 0 0 0 900")
  })
}

test "a batch that had under half of the guess gives stems and is named, and half teaches"
    with scenarios {
  with_quick_farm(hasty_harvests, "", printed => {
    expect printed.lines() == [
      "Rose harvest outlook for 2027-01-11",
      "",
      "Expected stems per day",
      "  Variety  Jan 11  Jan 12  Jan 13  Jan 14  Jan 15  Jan 16  Jan 17  Total",
      "  Athena    1,050      50       0       0       0       0       0  1,100",
      "",
      "Threatened orders: none",
      "",
      "Records saved: 18 new, 0 corrected, 0 unchanged.",
    ]

    expect roses(11, "varieties").lines() == [
      "Variety   Guess  Needs  Learned from",
      "Athena   100.00  75.00  1 batch, 100 stems",
      "",
      "Variety  Guess  Loses  Learned from",
      "Athena      0%     0%  1 batch, 100 shoots",
      "",
      "Harvested too early to learn from; check the batch or the guess",
      "  GH1  Athena  2027-01-07",
    ]

    // A lower guess makes it believable.
    _ = enter(11, varieties + "Athena,80")
    expect roses(11, "varieties").lines() == [
      "Variety  Guess  Needs  Learned from",
      "Athena   80.00  44.54  2 batches, 1,000 stems",
      "",
      "Variety  Guess  Loses  Learned from",
      "Athena      0%     0%  2 batches, 1,000 shoots",
    ]
  })
}

test "a batch that was harvested too early is named though its days are estimated" with scenarios {
  with_farm(() => {
    _ = enter(6, cuts + "2027-01-06,GH1,Athena,2027-01-01,100")
    expect roses(6, "varieties").ends_with("or the guess\n  GH1  Athena  2027-01-01\n")
  })
}
