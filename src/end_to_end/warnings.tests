// When a short shipment is listed, and whether it's NEW, WORSE or known.
import server/scenarios { start_command, write_file }
import /src/sample_sheets { orders, temperatures }
import ./grower { enter, has_row, on, roses, with_farm }

test "a cold spell threatens an order, which is news once, and again after it recovers"
    with scenarios {
  with_farm(() => {
    cold = temperatures + "2027-01-03,GH1,8,18"
    expect has_row(enter(2, orders + "AMS-1,Athena,2027-01-22,70"), "Threatened orders: none")
    expect has_row(enter(3, cold), "NEW 2027-01-22 AMS-1 Athena 70 32 38")
    expect has_row(roses(3, "update"), "known 2027-01-22 AMS-1 Athena 70 32 38")
    expect has_row(
      enter(3, temperatures + "2027-01-03,GH1,5,15"),
      "WORSE 2027-01-22 AMS-1 Athena 70 0 70",
    )
    expect has_row(enter(3, temperatures + "2027-01-03,GH1,10,20"), "Threatened orders: none")
    expect has_row(enter(3, cold), "NEW 2027-01-22 AMS-1 Athena 70 32 38")
  })
}

test "an order that went short between runs is reported, and looking doesn't use that up"
    with scenarios {
  with_farm(() => {
    _ = enter(2, orders + "A,Athena,2027-01-20,30")
    row = "2027-01-20 A Athena 30 0 30 missed, or harvests not entered"
    expect has_row(roses(28, "outlook"), "NEW {row}")
    expect has_row(roses(28, "update"), "NEW {row}")
    expect has_row(roses(27, "outlook"), "known {row}")
    expect has_row(roses(28, "update"), "Threatened orders: none")
  })
}

test "an order that's short for a new date is news, though it was short before" with scenarios {
  with_farm(() => {
    _ = enter(2, orders + "A,Athena,2027-01-05,50")
    expect has_row(roses(15, "update"), "Threatened orders: none")
    expect has_row(enter(16, orders + "A,Athena,2027-01-30,40"), "NEW 2027-01-30 A Athena 40 0 40")
    expect has_row(roses(16, "update"), "known 2027-01-30 A Athena 40 0 40")
    expect has_row(enter(16, orders + "A,Athena,2026-01-21,40"), "Threatened orders: 2 (1 new)")
  })
}

test "a warning that couldn't be printed is still news next time" with scenarios {
  with_farm(() => {
    write_file("orders.csv", orders + "A,Athena,2027-01-10,30")
    process = start_command(on(2, "update orders.csv"))
    process.close_output()
    expect process.wait_for_exit(1m) == 1
    expect has_row(roses(2, "update orders.csv"), "NEW 2027-01-10 A Athena 30 0 30")
  })
}
