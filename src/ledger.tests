// A grower's own book of the farm, and a drawn grower who keeps it. It imports none of the
// program's modules, so that a slip in one of them can't be in both.
import random { Rng }
import time
import ./sample_sheets { buds, cuts, holidays, losses, orders, temperatures }

pub const greenhouses: List<Text> = ["GH1", "GH2"]
pub const varieties: List<Text> = ["Athena", "Rhodos"]

pub data Id { greenhouse: Text, variety: Text, started: Int }
pub Id is Ordered

// Days count from 15 December 2027, so a season crosses a new year and a leap day.
pub fn date_of(day: Int) -> time.Date {
  time.Date.of(2027, 12, 15)?.plus_days(day) else panic("that's a date")
}

pub type Subject =
  | guess(variety: Text)
  | loss(variety: Text)
  | mean(greenhouse: Text, day: Int)
  | cut_back(starts: Id)
  | harvest(from: Id, day: Int)
  | count(of: Id, day: Int)
  | shipment(name: Text, variety: Text, day: Int)
  | holiday(name: Text)

// Only a holiday uses `due`.
pub data Value { amount: Int, due: Int = 0 }

// One update's rows. A row with no value removes its record.
pub type Rows = Map<Subject, Value?>

pub data Ledger { today: Int = 0, records: Map<Subject, Value> = Map() }

pub fn Ledger.after(self, rows: Rows) -> Ledger {
  var next = copy self
  for subject, value in rows {
    if value is some(now) { next.records[subject] = now } else { next.records.swap_remove(subject) }
  }

  next
}

pub fn Ledger.amount(self, subject: Subject) -> Int? { @records.get(subject)?.amount }

// The batch whose shoots a record starts.
fn started_by(subject: Subject) -> Id? {
  match subject {
    :cut_back(id) => id
    :harvest(from, day) => Id { ..from, started: day }
    else => none
  }
}

pub fn Ledger.batches(self) -> List<Id> {
  Set.of(@records.filter_map((subject, _) => started_by(subject))).keys().sorted()
}

pub fn Ledger.shoots(self, id: Id) -> Int {
  @records.map((subject, value) => if started_by(subject) == id { value.amount } else { 0 }).sum()
}

pub fn Ledger.harvested(self, id: Id, through: Int) -> Int {
  var stems = 0
  for day in id.started..=through { stems += @amount(:harvest(id, day)) else 0 }
  stems
}

pub fn Ledger.last_counted(self, id: Id) -> Int? {
  @records
    .filter_map((subject, _) => if subject is :count(of, day) and of == id { day } else { none })
    .max()
}

// What the latest count found, less what has been harvested since.
fn Ledger.left_standing(self, id: Id) -> Int {
  harvested = @harvested(id, @today)
  day = @last_counted(id) else return @shoots(id) - harvested
  max(@records[:count(id, day)].amount - (harvested - @harvested(id, day)), 0)
}

// Some shoots are left, but no more than were harvested, and nobody has been by for two weeks.
pub fn Ledger.has_closed(self, id: Id) -> Bool {
  for day in @today - 13..=@today {
    if @records.has(:harvest(id, day)) or @records.has(:count(id, day)) { return false }
  }

  0 < @left_standing(id) <= @harvested(id, @today)
}

pub fn Ledger.growing(self, id: Id) -> Int {
  if @has_closed(id) { 0 } else { @left_standing(id) }
}

pub fn Ledger.can_be_true(self) -> Bool {
  batches = @batches()
  @records.all((subject, value) => match subject {
    :guess(_) | :holiday(_) => true
    :loss(variety) => value.amount <= 90 and @records.has(:guess(variety))
    :mean(_, day) => day <= @today
    :cut_back(id) => id.started <= @today
      and @records.has(:guess(id.variety))
      and @records.any((other, _) => other is :mean(greenhouse, _) and greenhouse == id.greenhouse)
    :harvest(id, day) => id.started < day <= @today and @harvested(id, day) <= @shoots(id)
    :count(id, day) => id.started < day <= @today
      and batches.has(id)
      and @harvested(id, day) + value.amount <= @shoots(id)
    :shipment(_, variety, _) => @records.has(:guess(variety))
  })
}

// A sheet that holds just this row.
pub fn sheet_of(subject: Subject, value: Value?) -> Text {
  amount = value.map(given => "{given.amount}") else ""
  due = value.map(given => "{date_of(given.due)}") else ""
  match subject {
    :guess(variety) => sample_sheets.varieties + "{variety},{amount}"
    :loss(variety) => losses + "{variety},{amount}"
    :mean(greenhouse, day) => {
      range = value.map(given => "{given.amount - 4},{given.amount + 4}") else ","
      temperatures + "{date_of(day)},{greenhouse},{range}"
    }
    :cut_back(id) => cuts + "{date_of(id.started)},{id.greenhouse},{id.variety},,{amount}"
    :harvest(id, day) => cuts + "{date_of(day)},{cells_of(id)},{amount}"
    :count(id, day) => buds + "{date_of(day)},{cells_of(id)},{amount}"
    :shipment(name, variety, day) => {
      orders + "{name},{variety},{date_of(day)},{value?.amount else 0}"
    }
    :holiday(name) => holidays + "{name},{due}"
  }
}

fn cells_of(id: Id) -> Text { "{id.greenhouse},{id.variety},{date_of(id.started)}" }

fn between(edit rng: Rng, low: Int, high: Int) -> Int { low + rng.below(high - low + 1) }

fn one_of(edit rng: Rng, names: [Text]) -> Text { rng.choice(names) else panic("there are names") }

// Varieties that ripen in one to three weeks. Now and then, a greenhouse is too cold for them.
pub fn draw_first_rows(edit rng: Rng) -> Rows {
  var rows: Rows = Map()
  for variety in varieties {
    rows[:guess(variety)] = Value { amount: between(edit rng, 80, 180) }
  }

  rows[:mean("GH1", 0)] = Value { amount: 17 }
  rows[:mean("GH2", -3)] = Value { amount: if rng.below(4) == 0 { 3 } else { 14 } }
  rows
}

// Most of the last few days' temperatures, and some other rows. A few of those can't be true.
pub fn draw_rows(ledger: Ledger, edit rng: Rng) -> Rows {
  var rows: Rows = Map()
  for greenhouse in greenhouses {
    usual = if greenhouse == "GH1" { 17 } else { ledger.amount(:mean("GH2", -3)) else 14 }
    for day in ledger.today - 5..=ledger.today {
      if ledger.records.has(:mean(greenhouse, day)) or rng.below(4) == 0 { continue }
      rows[:mean(greenhouse, day)] = Value { amount: usual + between(edit rng, -5, 2) }
    }
  }

  for _ in 0..rng.below(8) {
    (subject, value) = draw_row(ledger, edit rng) else continue
    rows[subject] = value
  }

  rows
}

fn draw_row(ledger: Ledger, edit rng: Rng) -> (Subject, Value?)? {
  // Half of the rows are late, and the odd one is dated tomorrow.
  late = if rng.below(60) == 0 { -1 } else { max(between(edit rng, -6, 6), 0) }
  day = ledger.today - late
  variety = one_of(edit rng, varieties)
  stems = between(edit rng, 1, 40)
  match rng.below(15) {
    0..=2 => {
      id = Id { greenhouse: one_of(edit rng, greenhouses), variety, started: day }
      (:cut_back(id), Value { amount: stems })
    }
    3..=5 => {
      id = try rng.choice(ledger.batches().filter(batch => batch.started < day))
      left = ledger.shoots(id) - ledger.harvested(id, ledger.today)
      if left == 0 { return none }
      (:harvest(id, day), Value { amount: min(stems, left) })
    }
    6 | 7 => {
      id = try rng.choice(ledger.batches().filter(batch => batch.started < day))
      left = ledger.shoots(id) - ledger.harvested(id, day)
      (:count(id, day), Value { amount: max(between(edit rng, -left / 3, left), 0) })
    }
    8..=10 => {
      name = one_of(edit rng, ["Bern", "de Ruiter", "Lyon", "oslo", "Riga"])
      (:shipment(name, variety, day + rng.below(14)), Value { amount: stems })
    }
    11 => (:holiday("Genna"), Value { amount: 0, due: day + rng.below(25) })
    12 => (:loss(variety), Value { amount: rng.below(if late == 0 { 30 } else { 95 }) })
    else => draw_change(ledger, edit rng)
  }
}

// Repeats, corrects or removes a saved record. Temperatures would crowd out the other kinds.
fn draw_change(ledger: Ledger, edit rng: Rng) -> (Subject, Value?)? {
  wants_mean = rng.below(4) == 0
  subject =
    try rng.choice(ledger.records.keys().filter(each => (each is :mean(_, _)) == wants_mean))
  if rng.below(3) == 0 { return (subject, none) }
  was = ledger.records[subject]
  (subject, Value { ..was, amount: max(was.amount + between(edit rng, -3, 3), 1) })
}
