import ./helpers { climate_of, new_batch, steady_climate }

fn on(today: Day, batch: Batch) -> Prospect { prospect(batch, steady_climate(), 50_000, today) }

fn ready(first: Day, last: Day, is_unvisited: Bool = false) -> Prospect {
  :ready(Window { first, last }, is_unvisited)
}

test "a batch is ready from 90% to 110% of its warmth, and then overdue" {
  batch = new_batch(0, 100)
  expect on(0, batch) == ready(45, 55)
  expect on(55, batch) == ready(55, 55, is_unvisited: true)
  expect on(56, batch) == :overdue
}

test "a cooler greenhouse delays a batch, or is too cold for it" {
  expect prospect(new_batch(0, 100), climate_of([(0, 10)]), 50_000, 0) == ready(90, 110)
  expect prospect(new_batch(0, 100), climate_of([(0, 5)]), 50_000, 0) == :too_cold
}

test "after today's harvest or count, the rest are expected from tomorrow" {
  var batch = new_batch(0, 100)
  expect if each(true, false) { batch.harvest(47, 10) } else { batch.count_buds(47, 90) }
  expect on(47, batch) == ready(48, 55)
  expect on(48, batch) == ready(48, 55)
}

test "a bud count brings an overdue batch back for three days" {
  var batch = new_batch(0, 100)
  expect batch.count_buds(60, 30)
  expect on(60, batch) == ready(61, 63)
  expect on(64, batch) == :overdue
}

test "a batch is unvisited from 3 days after it's ready, and after its last harvest or count" {
  var batch = new_batch(0, 100)
  expect not on(each(0, 47), batch).is_unvisited()
  expect on(48, batch).is_unvisited()
  expect if each(true, false) { batch.harvest(48, 10) } else { batch.count_buds(48, 90) }
  expect not on(each(48, 49, 50), batch).is_unvisited()
  expect on(51, batch).is_unvisited()
}

test "odd stems are expected late" {
  lots = expected_lots(11, Window { first: 4, last: 6 })
  expect lots == [Lot { day: 4, stems: 3 }, Lot { day: 5, stems: 4 }, Lot { day: 6, stems: 4 }]
}
