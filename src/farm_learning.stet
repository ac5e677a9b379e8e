// Works out each variety's warmth and loss, from its guesses and its finished batches.
part of farm

// What one variety's batches teach.
type Lessons { warmth: List<Lesson> = [], loss: List<LossLesson> = [] }

// Returns each variety's lessons, and the batches that were harvested too early to give any.
fn gather_lessons(
  records: Records,
  batches: [Batch],
  climates: Map<Text, Climate>,
) -> (Map<Text, Lessons>, List<BatchId>) {
  claim has_the_sound_lessons(result.0, records, batches, climates)
  claim teaches_half_of_each_guess(result.0, records)

  var lessons = Map.of(records.varieties.keys(), variety => (variety, Lessons {}))
  var too_early = List<BatchId>()
  for at, batch in batches {
    invariant has_the_sound_lessons(lessons, records, batches[..at], climates)
    invariant teaches_half_of_each_guess(lessons, records)

    climate = climates[batch.id.greenhouse]
    guess = warmth.from_degree_days(records.varieties[batch.id.variety])
    if learning.is_too_early(batch, climate, guess) {
      too_early.push(batch.id)
      continue
    }

    edit own = lessons[batch.id.variety]
    if learning.lesson_from(batch, climate) is some(lesson) { own.warmth.push(lesson) }
    if learning.loss_lesson_from(batch) is some(lesson) { own.loss.push(lesson) }
  }

  (lessons, too_early)
}

spec fn has_the_sound_lessons(
  lessons: Map<Text, Lessons>,
  records: Records,
  batches: [Batch],
  climates: Map<Text, Climate>,
) -> Bool {
  every variety, degree_days in records.varieties {
    lessons.get(variety) is some(own)
      and identical(own.warmth, sound_lessons(batches, climates, variety, degree_days))
      and identical(own.loss, sound_loss_lessons(batches, climates, variety, degree_days))
  }
}

spec fn teaches_half_of_each_guess(lessons: Map<Text, Lessons>, records: Records) -> Bool {
  every variety, degree_days in records.varieties {
    lessons.get(variety) is some(own)
      and every lesson in own.warmth { lesson.warmth >= in_hundredths(degree_days) / 2 }
  }
}

fn learn_needs(records: Records, lessons: Map<Text, Lessons>) -> Map<Text, Need> {
  proved require teaches_half_of_each_guess(lessons, records)
  claim needs_half_of_each_guess(result, records)
  claim every variety, degree_days in records.varieties {
    result.get(variety) == learning.refine(in_hundredths(degree_days), lessons[variety].warmth)
  }

  Map.of_pairs(records.varieties.map((variety, degree_days) => {
    guess = warmth.from_degree_days(degree_days)
    need = learning.refine(guess, lessons[variety].warmth)
    prove need.warmth >= guess / 2
    (variety, need)
  }))
}

fn learn_losses(records: Records, lessons: Map<Text, Lessons>) -> Map<Text, Loss> {
  proved require every variety, _ in records.varieties { lessons.has(variety) }
  claim every variety, _ in records.varieties {
    result.get(variety)
      == learning.refine_loss(records.losses.get(variety) else 0, lessons[variety].loss)
  }

  Map.of(records.varieties.keys(), variety => {
    (variety, learning.refine_loss(records.losses.get(variety) else 0, lessons[variety].loss))
  })
}
