// The farm as it stands today. It's replayed from the records in date order on every run, so late
// and corrected records give the same batches as if they had been right from the start.
import ./allocation { Order, stems_of_day }
import ./batch { Batch, BatchId }
import ./calendar { Date, Day, date_text }
import ./forecast { Prospect }
import ./learning { Lesson, Need }
import ./records { CountKey, CutKey, Records, Stems }
import ./warmth { Climate, Credit, Reading, degree_day, horizon }

pub type Farm {
  pub readonly today: Day,
  pub readonly batches: List<Batch>,    // In order of greenhouse, variety and start.
  pub readonly needs: Map<Text, Need>,  // By variety.
  pub readonly orders: List<Order>,
  pub readonly holidays: List<Holiday>,  // Those still to come, in date order.
  climates: Map<Text, Climate>,
}
  // Nothing in it is dated after today, and every name in it is known.
  claim every batch in @batches { is_up_to(batch, @today) }
  claim every batch in @batches {
    @climates.has(batch.id.greenhouse) and @needs.has(batch.id.variety)
  }
  claim every order in @orders { @needs.has(order.variety) }
  claim @orders.all_distinct(order => (order.name, order.variety))

spec fn is_up_to(batch: Batch, today: Day) -> Bool {
  batch.id.started <= today and every lot in batch.harvests { batch.id.started < lot.day <= today }
}

pub data Holiday { name: Text, peak: Day }

// Records that can't all be true.
pub data Conflict { message: Text }

// Each saved reading is credited to its own greenhouse and day, and every other day is estimated.
spec fn has_just_the_readings(climates: Map<Text, Climate>, records: Records) -> Bool {
  (every key, reading in records.readings {
    climates.get(key.greenhouse) is some(climate)
      and climate.on(key.date.day_number())
        == Credit { warmth: reading.warmth(), is_estimated: false }
  })
    and every greenhouse, climate in climates {
      every day: Day {
        climate.on(day).is_estimated or has_reading(records, greenhouse, day)
      }
    }
}

spec fn has_reading(records: Records, greenhouse: Str, day: Day) -> Bool {
  any key, _ in records.readings {
    key.greenhouse == greenhouse and key.date.day_number() == day
  }
}

spec fn is_batch(id: BatchId, greenhouse: Str, variety: Str, started: Date) -> Bool {
  id.greenhouse == greenhouse and id.variety == variety and id.started == started.day_number()
}

spec fn starts(cut: CutKey, id: BatchId) -> Bool {
  is_batch(id, cut.greenhouse, cut.variety, cut.date)
}

spec fn is_harvest_of(cut: CutKey, id: BatchId) -> Bool {
  cut.batch is some(started) and is_batch(id, cut.greenhouse, cut.variety, started)
}

spec fn shoots_in(cuts: [MapEntry<CutKey, Stems>], id: BatchId) -> Int {
  cuts.sum(cut => if starts(cut.key, id) { Int(cut.value) } else { 0 })
}

spec fn harvest_in(cuts: [MapEntry<CutKey, Stems>], id: BatchId, day: Day) -> Int {
  cuts.sum(cut => {
    if is_harvest_of(cut.key, id) and cut.key.date.day_number() == day { Int(cut.value) } else { 0 }
  })
}

spec fn has_a_batch_for_each_record(batches: [Batch], records: Records) -> Bool {
  batches.all_distinct(batch => batch.id)
    and every cut, _ in records.cuts {
      (any batch in batches { starts(cut, batch.id) })
        and (cut.batch is none or any batch in batches { is_harvest_of(cut, batch.id) })
    }
    and every count, _ in records.bud_counts {
      any batch in batches { is_count_of(count, batch.id) }
    }
}

spec fn holds_its_cuts(batch: Batch, records: Records) -> Bool {
  batch.shoots == shoots_in(records.cuts.entry_list(), batch.id) and every day: Day {
    stems_of_day(batch.harvests, day) == harvest_in(records.cuts.entry_list(), batch.id, day)
  }
}

spec fn is_count_of(count: CountKey, id: BatchId) -> Bool {
  is_batch(id, count.greenhouse, count.variety, count.batch)
}

spec fn is_left_from(batch: Batch, counted: Day, buds: Int) -> Bool {
  batch.growing
    == max(buds - batch.harvests.sum(lot => if lot.day > counted { lot.stems } else { 0 }), 0)
}

// What's growing is the latest bud count, less the later harvests. With no count, nothing is lost.
spec fn follows_its_counts(batch: Batch, records: Records) -> Bool {
  (every count, _ in records.bud_counts {
    if is_count_of(count, batch.id) {
      batch.last_counted is some(day) and count.date.day_number() <= day
    }
  })
    and if batch.last_counted is some(day) {
      any count, buds in records.bud_counts {
        is_count_of(count, batch.id)
          and count.date.day_number() == day
          and is_left_from(batch, day, buds)
      }
    } else {
      batch.lost == 0
    }
}

spec fn has_just_the_orders(orders: [Order], records: Records) -> Bool {
  orders.size == records.orders.size and every at, saved in records.orders.entry_list() {
    orders[at].name == saved.key.name
      and orders[at].variety == saved.key.variety
      and orders[at].ships == saved.value.ships.day_number()
      and orders[at].stems == saved.value.stems
  }
}

pub fn Farm.new(records: Records, today: Date) -> Farm {
  claim if succeeds {
    result.today == today.day_number() and has_just_the_orders(result.orders, records)
  }

  claim if succeeds { has_just_the_readings(result.climates, records) }

  // Every saved cut starts shoots in one batch, and every saved harvest is taken from one, once.
  claim if succeeds { has_a_batch_for_each_record(result.batches, records) }
  claim if succeeds {
    every batch in result.batches { holds_its_cuts(batch, records) }
  }

  claim if succeeds {
    every batch in result.batches { follows_its_counts(batch, records) }
  }

  climates = climates_of(records, today)
  batches = batches_of(records, climates, today)
  needs = learn_needs(records, batches, climates)
  Farm {
    today: today.day_number(),
    batches,
    needs,
    orders: orders_of(records),
    holidays: coming_holidays(records, today),
    climates,
  }
}

pub fn Farm.climate(self, greenhouse: Str) -> read Climate {
  claim @climates.get(greenhouse) == result

  @climates.get(greenhouse) else panic("a greenhouse with batches has temperatures")
}

pub fn Farm.prospect(self, batch: Batch) -> Prospect {
  // A batch ripens by its own greenhouse's warmth and its own variety's need.
  claim @climates.get(batch.id.greenhouse) is some(climate)
    and @needs.get(batch.id.variety) is some(need)
    and result == forecast.prospect(batch, climate, need.warmth, @today)

  forecast.prospect(batch, @climate(batch.id.greenhouse), @needs[batch.id.variety].warmth, @today)
}

// The greenhouses and varieties that have been cut in the past year.
pub fn Farm.plantings(self) -> Set<(Text, Text)> {
  var plantings = Set<(Text, Text)>()
  for batch in @batches {
    if @today - batch.id.started <= horizon {
      plantings.add((batch.id.greenhouse, batch.id.variety))
    }
  }

  plantings
}

fn check_not_future(day: Day, today: Date, title: Str, greenhouse: Str) {
  if day > today.day_number() {
    date = date_text(day)
    fail Conflict { message: "the {title} of {date} in {greenhouse} is dated after today, {today}" }
  }
}

fn climates_of(records: Records, today: Date) -> Map<Text, Climate> {
  claim if succeeds { has_just_the_readings(result, records) }

  by_greenhouse = readings_by_greenhouse(records, today)
  var climates = Map<Text, Climate>()
  for greenhouse, readings in by_greenhouse {
    invariant every name, _ in by_greenhouse { _rest.has(name) or climates.has(name) }
    invariant every name, climate in climates {
      by_greenhouse.get(name) is some(own) and warmth.is_made_from(climate, own)
    }

    climates[greenhouse] = Climate.new(readings)
  }

  climates
}

fn readings_by_greenhouse(records: Records, today: Date) -> Map<Text, Map<Day, Reading>> {
  claim if succeeds {
    every key, reading in records.readings {
      result.get(key.greenhouse) is some(days) and days.get(key.date.day_number()) == reading
    }
  }

  claim if succeeds {
    every greenhouse, days in result {
      every day, _ in days { has_reading(records, greenhouse, day) }
    }
  }

  var by_greenhouse = Map<Text, Map<Day, Reading>>()
  for key, reading in records.readings {
    invariant every other, entered in records.readings {
      _rest.has(other)
        or (by_greenhouse.get(other.greenhouse) is some(days)
          and days.get(other.date.day_number()) == entered)
    }

    prove every other, _ in records.readings {
      if other.date.day_number() == key.date.day_number() { other.date == key.date }
    } by {
      calendar.each_date_has_its_own_day(other.date, key.date)
    }

    check_not_future(key.date.day_number(), today, "temperature", key.greenhouse)
    by_greenhouse.get_or_insert(key.greenhouse, Map())[key.date.day_number()] = reading
  }

  by_greenhouse
}

spec fn is_known(id: BatchId, records: Records, climates: Map<Text, Climate>) -> Bool {
  records.varieties.has(id.variety) and climates.has(id.greenhouse)
}

fn batches_of(records: Records, climates: Map<Text, Climate>, today: Date) -> List<Batch> {
  claim if succeeds { has_a_batch_for_each_record(result, records) }
  claim if succeeds {
    every batch in result { holds_its_cuts(batch, records) }
  }

  claim if succeeds {
    every batch in result { follows_its_counts(batch, records) }
  }

  var batches = start_batches(records, climates, today)
  replay(edit batches, events_in_order(records), today)
  prove every _, batch in batches { holds_its_cuts(batch, records) }
  prove every _, batch in batches { follows_its_counts(batch, records) }
  batches.values().sorted_by(batch => batch.id)
}

fn start_batches(
  records: Records,
  climates: Map<Text, Climate>,
  today: Date,
) -> Map<BatchId, Batch> {
  claim if succeeds {
    every cut, _ in records.cuts { result.has(batch_id(cut.greenhouse, cut.variety, cut.date)) }
  }

  claim if succeeds {
    every id, batch in result {
      batch.id == id
        and batch.shoots == shoots_in(records.cuts.entry_list(), id)
        and is_untouched(batch)
    }
  }

  claim if succeeds {
    every id, _ in result {
      id.started <= today.day_number() and is_known(id, records, climates)
    }
  }

  var batches = Map<BatchId, Batch>()
  for id, shoots in count_shoots(records, climates, today) { batches[id] = Batch.new(id, shoots) }
  batches
}

// Every cut stem starts one shoot, whether it was harvested or cut back.
fn count_shoots(records: Records, climates: Map<Text, Climate>, today: Date) -> Map<BatchId, Int> {
  claim if succeeds {
    every cut, _ in records.cuts { result.has(batch_id(cut.greenhouse, cut.variety, cut.date)) }
  }

  claim if succeeds {
    every id: BatchId {
      (result.get(id) else 0) == shoots_in(records.cuts.entry_list(), id)
    }
  }

  claim if succeeds {
    every id, _ in result {
      id.started <= today.day_number() and is_known(id, records, climates)
    }
  }

  var shoots = Map<BatchId, Int>()
  for key, stems in records.cuts {
    invariant every id: BatchId {
      (shoots.get(id) else 0) + shoots_in(_rest.entry_list(), id)
        == shoots_in(records.cuts.entry_list(), id)
    }

    check_not_future(key.date.day_number(), today, "cut", key.greenhouse)
    id = batch_id(key.greenhouse, key.variety, key.date)
    if not records.varieties.has(key.variety) {
      fail Conflict { message: "{id}: {key.variety} isn't among the varieties" }
    }

    if not climates.has(key.greenhouse) {
      fail Conflict { message: "{id}: {key.greenhouse} has no temperatures" }
    }

    shoots.get_or_insert(id, 0) += stems
  }

  shoots
}

fn learn_needs(
  records: Records,
  batches: [Batch],
  climates: Map<Text, Climate>,
) -> Map<Text, Need> {
  claim every variety, _ in records.varieties { result.has(variety) }

  var lessons = Map.of(records.varieties.keys(), variety => (variety, List<Lesson>()))
  for batch in batches {
    lesson = learning.lesson_from(batch, climates[batch.id.greenhouse]) else continue
    lessons[batch.id.variety].push(lesson)
  }

  Map.of_pairs(records.varieties.map((variety, guess) => {
    (variety, learning.refine(guess * degree_day, lessons[variety]))
  }))
}

fn orders_of(records: Records) -> List<Order> {
  claim if succeeds { has_just_the_orders(result, records) }
  claim if succeeds { result.all_distinct(order => (order.name, order.variety)) }
  claim if succeeds {
    every order in result { records.varieties.has(order.variety) }
  }

  records.orders.map((key, promise) => {
    if not records.varieties.has(key.variety) {
      fail Conflict { message: "order {key.name}: {key.variety} isn't among the varieties" }
    }

    Order {
      name: key.name,
      variety: key.variety,
      ships: promise.ships.day_number(),
      stems: promise.stems,
    }
  })
}

fn coming_holidays(records: Records, today: Date) -> List<Holiday> {
  all = records.holidays.map((name, peak) => Holiday { name, peak: peak.day_number() })
  all.filter(holiday => holiday.peak >= today.day_number()).sorted_by(holiday => holiday.peak)
}

fn batch_id(greenhouse: Str, variety: Str, started: Date) -> BatchId {
  BatchId { greenhouse, variety, started: started.day_number() }
}

// A day's events apply in this order, so a bud count is of what that day's harvest left.
table EventKind | title: Str {
  harvest       | "harvest"
  bud_count     | "bud count"
}

type Event { day: Day, kind: EventKind, batch: BatchId, amount: Stems }

spec fn harvest_among(events: [Event], id: BatchId, day: Day) -> Int {
  events.sum(event => {
    if event.kind is :harvest and event.batch == id and event.day == day {
      Int(event.amount)
    } else {
      0
    }
  })
}

spec fn is_in_order(events: [Event]) -> Bool {
  every later in 0..events.size {
    every earlier in 0..later {
      events[earlier].day < events[later].day
        or (events[earlier].day == events[later].day
          and (events[earlier].kind is :harvest or events[later].kind is :bud_count))
    }
  }
}

spec fn is_event_for(event: Event, count: CountKey, buds: Stems) -> Bool {
  event.kind is :bud_count
    and is_count_of(count, event.batch)
    and event.day == count.date.day_number()
    and event.amount == buds
}

fn events_in_order(records: Records) -> List<Event> {
  claim is_in_order(result)
  claim every count, buds in records.bud_counts {
    any event in result { is_event_for(event, count, buds) }
  }

  claim every event in result {
    event.kind is :harvest
      or any count, buds in records.bud_counts { is_event_for(event, count, buds) }
  }

  claim every id: BatchId {
    every day: Day {
      harvest_among(result, id, day) == harvest_in(records.cuts.entry_list(), id, day)
    }
  }

  claim every cut, _ in records.cuts {
    cut.batch is none or any event in result { is_harvest_of(cut, event.batch) }
  }

  var events = List<Event>()
  for key, stems in records.cuts {
    invariant every id: BatchId {
      every day: Day {
        harvest_among(events, id, day) + harvest_in(_rest.entry_list(), id, day)
          == harvest_in(records.cuts.entry_list(), id, day)
      }
    }

    batch = batch_id(key.greenhouse, key.variety, key.batch else continue)
    events.push(Event { day: key.date.day_number(), kind: :harvest, batch, amount: stems })
  }

  for key, buds in records.bud_counts {
    invariant every id: BatchId {
      every day: Day {
        harvest_among(events, id, day) == harvest_in(records.cuts.entry_list(), id, day)
      }
    }

    batch = batch_id(key.greenhouse, key.variety, key.batch)
    events.push(Event { day: key.date.day_number(), kind: :bud_count, batch, amount: buds })
  }

  events.sort_by(event => (event.day, Int(event.kind)))
  events
}

spec fn is_untouched(batch: Batch) -> Bool {
  batch.harvests.is_empty() and batch.last_counted is none and batch.lost == 0
}

// The rule of follows_its_counts, for the first `done` events.
spec fn follows_events(batch: Batch, events: [Event], done: Int) -> Bool {
  (every at, event in events {
    if at < done and event.kind is :bud_count and event.batch == batch.id {
      batch.last_counted is some(day) and event.day <= day
    }
  })
    and if batch.last_counted is some(day) {
      any at, event in events {
        at < done
          and event.kind is :bud_count
          and event.batch == batch.id
          and event.day == day
          and is_left_from(batch, day, event.amount)
      }
    } else {
      batch.lost == 0
    }
}

fn replay(edit batches: Map<BatchId, Batch>, events: [Event], today: Date) {
  proved require every id, batch in batches { batch.id == id and is_untouched(batch) }
  proved require is_in_order(events)
  claim every id, batch in batches {
    every lot in batch.harvests { id.started < lot.day <= today.day_number() }
  }

  claim if succeeds {
    every _, batch in batches { follows_events(batch, events, events.size) }
  }

  claim every id, _ in old batches { batches.has(id) }
  claim every id, batch in batches {
    batch.id == id and (old batches).get(id)?.shoots == batch.shoots
  }

  claim if succeeds {
    every event in events { batches.has(event.batch) }
  }

  claim if succeeds {
    every id, batch in batches {
      every day: Day {
        stems_of_day(batch.harvests, day) == harvest_among(events, id, day)
      }
    }
  }

  for at, event in events {
    invariant every _, batch in batches { follows_events(batch, events, at) }
    invariant every _, batch in batches {
      every lot in batch.harvests { at > 0 and lot.day <= events[at - 1].day }
    }

    invariant every id, batch in batches {
      every day: Day {
        stems_of_day(batch.harvests, day) == harvest_among(events[..at], id, day)
      }
    }

    check_not_future(event.day, today, event.kind.title, event.batch.greenhouse)
    edit batch = batches.get(event.batch) else fail event.conflict("no cuts started that batch")
    event.apply(edit batch)
  }
}

fn Event.apply(self, edit batch: Batch) {
  if @day <= batch.id.started {
    fail @conflict("it must come after the day that the batch started")
  }

  fits = match @kind {
    :harvest => batch.harvest(@day, @amount)
    :bud_count => batch.count_buds(@day, @amount)
  }

  if not fits {
    fail @conflict("{@amount} is more than the {batch.unharvested().with_noun("shoot")} left")
  }
}

fn Event.conflict(self, reason: Str) -> Conflict {
  Conflict { message: "the {@kind.title} of {date_text(@day)} for {@batch}: {reason}" }
}
