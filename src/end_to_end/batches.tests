// How `batches` lists a batch as it gathers warmth, finishes or closes.
import server/scenarios
import /src/sample_sheets { cuts, temperatures }
import ./grower { enter, has_row, roses, steady_days, with_farm }

test "a late reading takes the place of its estimate, however often it's entered" with scenarios {
  with_farm(() => {
    for _ in 0..2 {
      _ = enter(4, temperatures + "2027-01-03,gh1,10,25")
      expect has_row(
        roses(4, "batches"),
        "GH1 Athena 2027-01-01 100 100 0 0 100 2027-01-17 to 2027-01-21 22.50",
      )
    }
  })
}

test "finished batches are listed only when asked for" with scenarios {
  with_farm(() => {
    _ = enter(21, cuts + "2027-01-21,GH1,Athena,2027-01-01,100")
    expect not roses(21, "batches").contains("2027-01-01")
    expect has_row(roses(21, "batches --all"), "GH1 Athena 2027-01-01 100 0 100 0 0")
  })
}

test "a batch that has closed is listed as finished, and teaches its warmth" with scenarios {
  with_farm(() => {
    _ = enter(17, steady_days(3, 17))
    _ = enter(17, cuts + "2027-01-17,GH1,Athena,2027-01-01,60")
    expect has_row(roses(30, "outlook"), "GH1 Athena 40 shoots in 1 batch")
    expect has_row(roses(30, "varieties"), "Athena 200.00 200.00 0 batches, 0 stems")
    expect not roses(31, "outlook").contains("Overdue")
    expect has_row(roses(31, "varieties"), "Athena 200.00 185.00 1 batch, 60 stems")
    expect not roses(31, "batches").contains("2027-01-01")
    expect has_row(roses(31, "batches --all"), "GH1 Athena 2027-01-01 100 0 60 40 0 closed")
  })
}
