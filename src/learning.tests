import ./helpers { climate_of, new_batch, steady_climate }

test "a batch teaches the average warmth of its stems, once it's finished" {
  var batch = new_batch(10, 500)
  expect batch.harvest(60, 300) and batch.harvest(64, 100)
  expect lesson_from(batch, steady_climate()) is none
  expect batch.count_buds(70, 0)
  expect lesson_from(batch, steady_climate())
    == Lesson { last_harvest: 64, greenhouse: "GH1", stems: 400, warmth: 51_000 }
}

test "a batch that was all lost teaches nothing" {
  var batch = new_batch(10, 500)
  expect batch.count_buds(30, 0)
  expect lesson_from(batch, steady_climate()) is none
}

test "a batch with over a quarter of its days estimated teaches nothing" {
  var batch = new_batch(0, 5)
  expect batch.harvest(40, 5)
  expect lesson_from(batch, climate_of(List.filled_by(30, i => (i + 1, 15)))) is not none
  expect lesson_from(batch, climate_of(List.filled_by(29, i => (i + 1, 15)))) is none
}

test "a batch is too early once it's finished, if its stems' average is under half of the guess" {
  var batch = new_batch(0, 10)
  expect batch.harvest(2, 3) and batch.harvest(14, 1)
  expect not is_too_early(batch, steady_climate(), 10_100)
  expect batch.count_buds(15, 0)
  expect is_too_early(batch, steady_climate(), 10_100)
  expect not is_too_early(batch, steady_climate(), 10_000)
}

test "the guess gives way as more stems are harvested" {
  expect refine(60_000, []).warmth == 60_000
  expect refine(60_000, [
    Lesson { last_harvest: 0, greenhouse: "GH1", stems: 1, warmth: 50_000 },
  ]).warmth == 59_900
  expect refine(60_000, [
    Lesson { last_harvest: 0, greenhouse: "GH1", stems: 900, warmth: 50_000 },
  ]).warmth == 51_000
}

test "only the latest 20 batches count" {
  recent = List.filled(20, Lesson { last_harvest: 9, greenhouse: "GH1", stems: 5, warmth: 50_000 })
  expect refine(
    60_000,
    recent + [Lesson { last_harvest: 8, greenhouse: "GH1", stems: 999, warmth: 1 }],
  ).warmth == 55_000
}

test "the figure stays between the lowest and highest evidence" (
  guess: u32,
  drawn: List<(u32, u32)>,
) {
  lessons = drawn.map(((stems, amount)) => Lesson {
    last_harvest: 0,
    greenhouse: "GH1",
    stems,
    warmth: amount,
  })

  evidence = [Int(guess)] + lessons.map(lesson => lesson.warmth)
  learned = refine(guess, lessons).warmth
  expect evidence.any(amount => amount <= learned) and evidence.any(amount => amount >= learned)
}

test "a batch teaches its loss once it's finished, unless it lost over half" {
  var batch = new_batch(10, 100)
  expect batch.harvest(60, 49) and loss_lesson_from(batch) is none
  expect batch.count_buds(61, 0) and loss_lesson_from(batch) is none
  expect batch.harvest(62, 1)
  expect loss_lesson_from(batch)
    == LossLesson { last_harvest: 62, greenhouse: "GH1", shoots: 100, lost: 50 }
}

test "the guessed loss counts as 100 shoots, and the share is rounded up" {
  expect refine_loss(0, []).percent == 0 and refine_loss(90, []).percent == 90
  expect refine_loss(10, [
    LossLesson { last_harvest: 0, greenhouse: "GH1", shoots: 205, lost: 61 },
  ]).percent == 24
  expect refine_loss(10, [
    LossLesson { last_harvest: 0, greenhouse: "GH1", shoots: 100, lost: 30 },
  ]).percent == 20
  expect refine_loss(0, [
    LossLesson { last_harvest: 0, greenhouse: "GH1", shoots: 9000, lost: 1 },
  ]).percent == 1
}
