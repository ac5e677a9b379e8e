// Refines the warmth that a variety needs and the share that it loses, from its finished batches.
import unicode
import ./batch { Batch }
import ./calendar { Day }
import ./records { LossPercent }
import ./warmth { Climate, Warmth }

// The grower's guess weighs as much as this many stems or shoots, so a few odd ones can't overturn
// it.
const guess_weight = 100

// Only this many of the latest batches count, so that the figure follows the season.
const lessons_kept = 20

// Which batches are the latest mustn't depend on the case of a greenhouse's name.
fn recency(last_harvest: Day, greenhouse: Str) -> (Day, Text) {
  (last_harvest, unicode.name_key(greenhouse))
}

// What one finished batch showed: its stems had this much warmth at harvest, on average.
pub data Lesson { last_harvest: Day, greenhouse: Text, stems: Size, warmth: Warmth }

// The forecast's claims are about a warmth that isn't negative.
pub data Need { guess: Warmth, warmth: Warmth, lessons: List<Lesson> } where warmth >= 0

// An unfinished batch has given only its quickest stems, and one with more than a quarter of its
// days estimated would teach us our own estimates. Neither has a lesson.
pub fn lesson_from(batch: Batch, climate: Climate) -> Lesson? {
  claim if batch.growing > 0 { result is none }

  if not batch.is_finished() or batch.harvested == 0 { return none }
  started = batch.id.started
  last_harvest = batch.last_harvest() else panic("stems were harvested")
  if climate.estimated_days(started, last_harvest) * 4 > last_harvest - started { return none }
  Lesson {
    last_harvest,
    greenhouse: batch.id.greenhouse,
    stems: batch.harvested,
    warmth: warmth_at_harvest(batch, climate),
  }
}

// All the warmth that the batch's stems had when they were harvested.
spec fn harvested_warmth(batch: Batch, climate: Climate) -> Int {
  batch.harvests.sum(lot => lot.stems * climate.gathered(batch.id.started, lot.day))
}

pub spec fn had_under_half(batch: Batch, climate: Climate, guess: Int) -> Bool {
  2 * harvested_warmth(batch, climate) < guess * batch.harvested
}

// A finished batch whose stems had under half of the guess was probably named by mistake, however
// many of its days are estimated. The guess is the measure, since no harvest can move it.
pub fn is_too_early(batch: Batch, climate: Climate, guess: Warmth) -> Bool {
  // A guess is in whole degree-days, so rounding the average changes nothing.
  claim if guess > 0 and guess % 2 == 0 {
    result == (batch.growing == 0 and had_under_half(batch, climate, guess))
  }

  batch.is_finished() and batch.harvested > 0 and warmth_at_harvest(batch, climate) * 2 < guess
}

// The average of the batch's harvested stems.
fn warmth_at_harvest(batch: Batch, climate: Climate) -> Warmth {
  require batch.harvested > 0
  claim result == harvested_warmth(batch, climate) / batch.harvested

  total = batch.harvests.sum(lot => i128(lot.stems) * climate.gathered(batch.id.started, lot.day))
  Int(total / batch.harvested)
}

pub fn refine(guess: Warmth, all: [Lesson]) -> Need {
  // What's learned is never below all of the evidence.
  claim every low: Int {
    if 0 <= low <= guess and every lesson in all { lesson.warmth >= low } { result.warmth >= low }
  }

  by_date = all.sorted_by(lesson => recency(lesson.last_harvest, lesson.greenhouse))
  lessons = by_date.last_items(lessons_kept)
  total = i128(guess) * guess_weight + lessons.sum(lesson => i128(lesson.stems) * lesson.warmth)
  weight = guess_weight + lessons.sum(lesson => lesson.stems)
  prove every low: Int {
    if 0 <= low <= guess and every lesson in all { lesson.warmth >= low } { total >= low * weight }
  } by {
    sum_le(lessons, lesson => low * lesson.stems, lesson => lesson.stems * lesson.warmth)
  }

  Need { guess, warmth: Int(total / weight), lessons }
}

// What one finished batch showed of its variety's loss.
pub data LossLesson { last_harvest: Day, greenhouse: Text, shoots: Size, lost: Size }
  where lost * 2 <= shoots

pub data Loss { guess: LossPercent, percent: LossPercent, lessons: List<LossLesson> }

// A batch that lost over half was probably cut back or diseased, which says nothing of the next.
pub fn loss_lesson_from(batch: Batch) -> LossLesson? {
  claim (result is not none)
    == (batch.growing == 0 and batch.lost <= batch.harvested and not batch.harvests.is_empty())
  claim if result is some(lesson) {
    lesson.shoots == batch.shoots and lesson.lost == batch.shoots - batch.harvested
  }

  if not batch.is_finished() or batch.lost * 2 > batch.shoots { return none }
  LossLesson {
    last_harvest: try batch.last_harvest(),
    greenhouse: batch.id.greenhouse,
    shoots: batch.shoots,
    lost: batch.lost,
  }
}

pub fn refine_loss(guess: LossPercent, all: [LossLesson]) -> Loss {
  // It's the share that the kept lessons lost, with the guess as 100 more shoots, rounded up.
  claim result.guess == guess and result.lessons.size == min(all.size, 20)
  claim every lesson in result.lessons { result.lessons.count_of(lesson) <= all.count_of(lesson) }
  claim (result.percent - 1) * (100 + result.lessons.sum(lesson => lesson.shoots))
    < 100 * (guess + result.lessons.sum(lesson => lesson.lost))
    <= result.percent * (100 + result.lessons.sum(lesson => lesson.shoots))

  // No run of bad batches can write off more than half of a variety, unless the guess does.
  claim result.percent <= max(guess, 50)

  by_date = all.sorted_by(lesson => recency(lesson.last_harvest, lesson.greenhouse))
  lessons = by_date.last_items(lessons_kept)
  total = guess * guess_weight + 100 * lessons.sum(lesson => lesson.lost)
  weight = guess_weight + lessons.sum(lesson => lesson.shoots)
  Loss { guess, percent: total.ceil_div(weight), lessons }
}
