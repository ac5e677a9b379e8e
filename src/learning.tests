import ./helpers { climate_of, new_batch, steady_climate }

test "a batch teaches the average warmth of its stems, once it's finished" {
  var batch = new_batch(10, 500)
  expect batch.harvest(60, 300) and batch.harvest(64, 100)
  expect lesson_from(batch, steady_climate()) is none
  expect batch.count_buds(70, 0)
  expect lesson_from(batch, steady_climate())
    == Lesson { last_harvest: 64, stems: 400, warmth: 51_000 }
}

test "a batch that was all lost teaches nothing" {
  var batch = new_batch(10, 500)
  expect batch.count_buds(30, 0)
  expect lesson_from(batch, steady_climate()) is none
}

test "a batch with over a quarter of its days estimated teaches nothing" {
  var batch = new_batch(0, 5)
  expect batch.harvest(40, 5)
  expect lesson_from(batch, climate_of(List.filled_by(30, i => (i + 1, 15)))) is not none
  expect lesson_from(batch, climate_of(List.filled_by(29, i => (i + 1, 15)))) is none
}

test "a batch is too early once it's finished, if its stems' average is under half of the guess" {
  var batch = new_batch(0, 10)
  expect batch.harvest(2, 3) and batch.harvest(14, 1)
  expect not is_too_early(batch, steady_climate(), 10_100)
  expect batch.count_buds(15, 0)
  expect is_too_early(batch, steady_climate(), 10_100)
  expect not is_too_early(batch, steady_climate(), 10_000)
}

test "the guess gives way as more stems are harvested" {
  expect refine(60_000, []).warmth == 60_000
  expect refine(60_000, [Lesson { last_harvest: 0, stems: 1, warmth: 50_000 }]).warmth == 59_900
  expect refine(60_000, [Lesson { last_harvest: 0, stems: 900, warmth: 50_000 }]).warmth == 51_000
}

test "only the latest 20 batches count" {
  recent = List.filled(20, Lesson { last_harvest: 9, stems: 5, warmth: 50_000 })
  expect refine(60_000, recent + [Lesson { last_harvest: 8, stems: 999, warmth: 1 }]).warmth
    == 55_000
}

test "the figure stays between the lowest and highest evidence" (
  guess: u32,
  drawn: List<(u32, u32)>,
) {
  lessons = drawn.map(((stems, amount)) => Lesson { last_harvest: 0, stems, warmth: amount })
  evidence = [Int(guess)] + lessons.map(lesson => lesson.warmth)
  learned = refine(guess, lessons).warmth
  expect evidence.any(amount => amount <= learned) and evidence.any(amount => amount >= learned)
}
