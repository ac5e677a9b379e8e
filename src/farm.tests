import random
import ./helpers { date }
import ./records { CountKey, CutKey, Entry, ReadingKey }

fn january(day: Int) -> Date { date("2027-01-{day.zero_pad(2)}") }

fn cut(day: Int, stems: Stems, from: Int? = none) -> Entry {
  batch = from.map(started => january(started))
  :cut(CutKey { date: january(day), greenhouse: "GH1", variety: "Athena", batch }, stems)
}

fn count(day: Int, buds: Stems, from: Int) -> Entry {
  batch = january(from)
  :bud_count(CountKey { date: january(day), greenhouse: "GH1", variety: "Athena", batch }, buds)
}

fn temperature(day: Int) -> Entry {
  :reading(ReadingKey { date: january(day), greenhouse: "GH1" }, Reading { min: 10, max: 20 })
}

fn farm_of(entries: [Entry]) -> Farm {
  var all = Records {}
  for entry in [Entry.variety("Athena", 100), temperature(1)] + entries { _ = all.enter(entry) }
  Farm.new(all, january(20))
}

fn tallies(entries: [Entry]) -> List<(Int, Int, Int)> {
  farm_of(entries).batches.map(batch => (Int(batch.growing), Int(batch.harvested), Int(batch.lost)))
}

fn conflict(entries: [Entry]) -> Text {
  _ = farm_of(entries) catch e { return e.message }
  "no conflict"
}

test "a harvest starts new shoots, in one batch with that day's cut-back" {
  expect tallies([cut(1, 100), cut(11, 60, from: 1), cut(11, 5)]) == [(40, 60, 0), (65, 0, 0)]
}

test "records apply by date, with a day's count after its harvest, however they arrive" (
  seed: u32,
) {
  var entries: List<Entry> = [
    cut(1, 100),
    count(5, 90, from: 1),
    cut(11, 60, from: 1),
    count(11, 25, from: 1),
    cut(12, 20, from: 1),
  ]

  var rng = random.new(seed)
  rng.shuffle(edit entries)
  expect tallies(entries) == [(5, 80, 15), (60, 0, 0), (20, 0, 0)]
}

test "a later harvest or count finds a batch as if it had never closed" {
  quiet = [cut(1, 100), cut(6, 60, from: 1)]
  expect tallies(quiet)[0] == (0, 60, 40)
  expect tallies(quiet + [cut(20, 1, from: 1)])[0] == (39, 61, 0)
  expect tallies(quiet + [cut(20, 40, from: 1)])[0] == (0, 100, 0)
  expect tallies(quiet + [count(20, 40, from: 1)])[0] == (40, 60, 0)
}

test "records that can't all be true are refused" {
  first = "the Athena batch of 2027-01-01 in GH1"
  expect conflict([cut(1, 10), cut(11, 6, from: 1), cut(12, 5, from: 1)])
    == "the harvest of 2027-01-12 for {first}: 5 is more than the 4 shoots left"
  expect conflict([cut(1, 10), count(2, 11, from: 1)])
    == "the bud count of 2027-01-02 for {first}: 11 is more than the 10 shoots left"
  expect conflict([cut(11, 6, from: 1)])
    == "the harvest of 2027-01-11 for {first}: no cuts started that batch"
  expect conflict([cut(1, 6, from: 1)]).ends_with("must come after the day that the batch started")
  expect conflict([cut(1, 6), :variety("Athena", none)])
    == "{first}: Athena isn't among the varieties"
  expect conflict([cut(1, 6), temperature(1).removal()]) == "{first}: GH1 has no temperatures"
}

test "a loss needs a known variety, for as long as it's saved" {
  expect conflict([:loss("Athena", 0)]) == "no conflict"
  expect conflict([:loss("Atena", 0)]) == "the loss of Atena: Atena isn't among the varieties"
  expect conflict([:loss("Athena", 10), :variety("Athena", none)]).starts_with("the loss of Athena")
}

test "a record may be dated today, but no later" {
  expect conflict([cut(1, 9), cut(20, 1), count(20, 9, from: 1), temperature(20)]) == "no conflict"
  expect conflict([cut(1, 9), each(cut(21, 1), count(21, 9, from: 1), temperature(21))])
    .ends_with("of 2027-01-21 in GH1 is dated after today, 2027-01-20")
}

test "a batch that was harvested too early takes no place among the last 20" {
  var all = Records {}
  _ = all.enter(:variety("Athena", 20))
  for day in 1..=31 { _ = all.enter(temperature(day)) }
  for day in 1..=20 {
    _ = all.enter(cut(day, 5))
    _ = all.enter(cut(day + 3, 5, from: day))
    _ = all.enter(count(day + 3, 0, from: day))
  }

  before = Farm.new(all, january(31)).needs["Athena"]
  expect (before.lessons.size, before.warmth) == (20, 2500)
  frost = ReadingKey { date: january(31), greenhouse: "GH1" }
  _ = all.enter(:reading(frost, Reading { min: 0, max: 10 }))
  for entry in [cut(30, 900), cut(31, 900, from: 30)] { _ = all.enter(entry) }
  expect Farm.new(all, january(31)).needs["Athena"] == before
}

test "the loss is learned from the 20 sound batches that were harvested last" {
  var all = Records {}
  _ = all.enter(:variety("Athena", 20))
  for day in 1..=31 { _ = all.enter(temperature(day)) }

  // Each starts with 100 shoots, and loses as many as the day that it started on.
  for day in 1..=22 {
    last = if day == 1 { 30 } else { 26 }
    _ = all.enter(cut(day, 100))
    _ = all.enter(cut(last, 100 - day, from: day))
    _ = all.enter(count(if day == 2 { 31 } else { last }, 0, from: day))
  }

  // The first was harvested last, and the others tie. A later count makes no batch newer.
  before = Farm.new(all, january(31)).losses["Athena"]
  expect before.lessons.map(lesson => Int(lesson.lost)) == List.filled_by(19, at => at + 4) + [1]
  expect before.percent == 12

  // One batch loses over half, and one is harvested too early.
  frost = ReadingKey { date: january(31), greenhouse: "GH1" }
  _ = all.enter(:reading(frost, Reading { min: 0, max: 10 }))
  for entry in [cut(24, 99), cut(31, 49, from: 24), count(31, 0, from: 24), cut(31, 99, from: 30)] {
    _ = all.enter(entry)
  }

  expect Farm.new(all, january(31)).losses["Athena"] == before
}

test "a planting is known for a year after its last cut" {
  var all = Records {}
  for entry in [Entry.variety("Athena", 100), temperature(1), cut(1, 9)] { _ = all.enter(entry) }
  expect Farm.new(all, date("2028-01-01")).plantings().keys() == [("GH1", "Athena")]
  expect Farm.new(all, date("2028-01-02")).plantings().is_empty()
}

test "the holidays to come are in date order" {
  state =
    farm_of([:holiday("A", january(31)), :holiday("B", january(19)), :holiday("C", january(20))])
  expect state.holidays.map(holiday => holiday.name) == ["C", "A"]
}
