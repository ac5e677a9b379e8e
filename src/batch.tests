import ./helpers { new_batch }

fn Batch.tally(self) -> (Int, Int, Int) { (@growing, @harvested, @lost) }

test "counts and harvests move shoots until the batch is finished" {
  var batch = new_batch(0, 100)
  expect batch.count_buds(30, 90) and batch.tally() == (90, 0, 10)
  expect batch.harvest(50, 85) and batch.tally() == (5, 85, 10)
  expect not batch.is_finished()
  expect batch.count_buds(60, 0) and batch.tally() == (0, 85, 15)
  expect batch.is_finished()
}

test "a count that was too low is put right by a later count or harvest" {
  var batch = new_batch(0, 100)
  expect batch.count_buds(20, 70)
  expect batch.count_buds(30, 80) and batch.tally() == (80, 0, 20)
  expect batch.harvest(50, 95) and batch.tally() == (0, 95, 5)
}

test "a batch can't give more shoots than it started with" {
  var batch = new_batch(0, 100)
  expect batch.harvest(50, 60)
  expect not batch.harvest(51, 41)
  expect not batch.count_buds(51, 41)
  expect batch.tally() == (40, 60, 0)
}

test "a batch's last visit is its latest harvest or count" {
  var batch = new_batch(0, 100)
  expect batch.last_visit() is none
  expect batch.count_buds(30, 90) and batch.last_visit() == 30
  expect batch.harvest(50, 10) and batch.last_visit() == 50
  expect batch.count_buds(55, 70) and batch.last_visit() == 55
}

test "a batch closes 14 days after its last harvest or count, whichever is later" {
  (counted, last_visit) = each((40, 50), (55, 55))
  var batch = new_batch(0, 100)
  expect batch.harvest(30, 10)
  if counted < 50 { expect batch.count_buds(counted, 80) }
  expect batch.harvest(50, 50)
  if counted > 50 { expect batch.count_buds(counted, 30) }
  batch.close_if_due(last_visit + 13)
  expect batch.tally() == (30, 60, 10) and not batch.is_closed()
  batch.close_if_due(last_visit + 14)
  expect batch.tally() == (0, 60, 40) and batch.is_closed() and batch.is_finished()
}

test "a batch closes only if it has some shoots growing, and no more than it has harvested" {
  (stems, closes) = each((0, false), (49, false), (50, true), (99, true), (100, false))
  var batch = new_batch(0, 100)
  if stems > 0 { expect batch.harvest(50, stems) }
  batch.close_if_due(900)
  expect batch.is_closed() == closes
  expect batch.lost == if closes { 100 - stems } else { 0 }
}

test "an uncounted batch's allowance is a share of the shoots that it started with" {
  var batch = new_batch(0, 205)
  expect (batch.likely(0), batch.likely(10), batch.likely(90)) == (205, 185, 21)
  expect batch.harvest(50, 100) and batch.likely(10) == 85
  expect batch.harvest(51, 100) and batch.likely(10) == 0
  expect batch.tally() == (5, 200, 0)
}

test "a batch that has been counted gets no allowance, even if the count lost nothing" {
  var batch = new_batch(0, 100)
  expect batch.count_buds(5, 100) and batch.likely(90) == 100
  expect batch.harvest(50, 30) and batch.likely(90) == 70
}
