// Starts a batch for each day's cuts, and then applies the harvests and bud counts in date order.
// Batches close only after that, so a closing can't get in the way of a record.
part of farm

spec fn is_known(id: BatchId, records: Records, climates: Map<Text, Climate>) -> Bool {
  records.varieties.has(id.variety) and climates.has(id.greenhouse)
}

fn batches_of(records: Records, climates: Map<Text, Climate>, today: Date) -> List<Batch> {
  claim if succeeds { has_a_batch_for_each_record(result, records) }
  claim if succeeds {
    every batch in result { holds_its_cuts(batch, records) }
  }

  claim if succeeds {
    every batch in result { follows_its_counts(batch, records) }
  }

  claim if succeeds {
    every batch in result {
      batch.lost_at_closing == 0 and is_known(batch.id, records, climates)
    }
  }

  var batches = start_batches(records, climates, today)
  replay(edit batches, events_in_order(records), today)
  prove every _, batch in batches { holds_its_cuts(batch, records) }
  prove every _, batch in batches { follows_its_counts(batch, records) }
  batches.values().sorted_by(batch => batch.id)
}

fn close_due_batches(edit batches: List<Batch>, today: Day) {
  proved require every batch in batches { batch.lost_at_closing == 0 }
  claim batches.size == (old batches).size
  claim every at, batch in batches { is_same_until_closing(batch, (old batches)[at]) }
  claim every batch in batches { closes_when_due(batch, today) }

  for edit batch in batches { batch.close_if_due(today) }
}

spec fn is_same_until_closing(batch: Batch, open: Batch) -> Bool {
  batch.id == open.id
    and batch.shoots == open.shoots
    and batch.harvests == open.harvests
    and batch.last_counted == open.last_counted
    and batch.growing + batch.lost_at_closing == open.growing
    and batch.lost - batch.lost_at_closing == open.lost
}

fn start_batches(
  records: Records,
  climates: Map<Text, Climate>,
  today: Date,
) -> Map<BatchId, Batch> {
  claim if succeeds {
    every cut, _ in records.cuts { result.has(batch_id(cut.greenhouse, cut.variety, cut.date)) }
  }

  claim if succeeds {
    every id, batch in result {
      batch.id == id
        and batch.shoots == shoots_in(records.cuts.entry_list(), id)
        and is_untouched(batch)
    }
  }

  claim if succeeds {
    every id, _ in result {
      id.started <= today.day_number() and is_known(id, records, climates)
    }
  }

  var batches = Map<BatchId, Batch>()
  for id, shoots in count_shoots(records, climates, today) { batches[id] = Batch.new(id, shoots) }
  batches
}

// Every cut stem starts one shoot, whether it was harvested or cut back.
fn count_shoots(records: Records, climates: Map<Text, Climate>, today: Date) -> Map<BatchId, Int> {
  claim if succeeds {
    every cut, _ in records.cuts { result.has(batch_id(cut.greenhouse, cut.variety, cut.date)) }
  }

  claim if succeeds {
    every id: BatchId {
      (result.get(id) else 0) == shoots_in(records.cuts.entry_list(), id)
    }
  }

  claim if succeeds {
    every id, _ in result {
      id.started <= today.day_number() and is_known(id, records, climates)
    }
  }

  var shoots = Map<BatchId, Int>()
  for key, stems in records.cuts {
    invariant every id: BatchId {
      (shoots.get(id) else 0) + shoots_in(_rest.entry_list(), id)
        == shoots_in(records.cuts.entry_list(), id)
    }

    check_not_future(key.date.day_number(), today, "cut", key.greenhouse)
    id = batch_id(key.greenhouse, key.variety, key.date)
    if not records.varieties.has(key.variety) {
      fail Conflict { message: "{id}: {key.variety} isn't among the varieties" }
    }

    if not climates.has(key.greenhouse) {
      fail Conflict { message: "{id}: {key.greenhouse} has no temperatures" }
    }

    shoots.get_or_insert(id, 0) += stems
  }

  shoots
}

fn batch_id(greenhouse: Str, variety: Str, started: Date) -> BatchId {
  BatchId { greenhouse, variety, started: started.day_number() }
}

// A day's events apply in this order, so a bud count is of what that day's harvest left.
table EventKind | title: Str {
  harvest       | "harvest"
  bud_count     | "bud count"
}

type Event { day: Day, kind: EventKind, batch: BatchId, amount: Stems }

spec fn harvest_among(events: [Event], id: BatchId, day: Day) -> Int {
  events.sum(event => {
    if event.kind is :harvest and event.batch == id and event.day == day {
      Int(event.amount)
    } else {
      0
    }
  })
}

spec fn is_in_order(events: [Event]) -> Bool {
  every later in 0..events.size {
    every earlier in 0..later {
      events[earlier].day < events[later].day
        or (events[earlier].day == events[later].day
          and (events[earlier].kind is :harvest or events[later].kind is :bud_count))
    }
  }
}

spec fn is_event_for(event: Event, count: CountKey, buds: Stems) -> Bool {
  event.kind is :bud_count
    and is_count_of(count, event.batch)
    and event.day == count.date.day_number()
    and event.amount == buds
}

fn events_in_order(records: Records) -> List<Event> {
  claim is_in_order(result)
  claim every count, buds in records.bud_counts {
    any event in result { is_event_for(event, count, buds) }
  }

  claim every event in result {
    event.kind is :harvest
      or any count, buds in records.bud_counts { is_event_for(event, count, buds) }
  }

  claim every id: BatchId {
    every day: Day {
      harvest_among(result, id, day) == harvest_in(records.cuts.entry_list(), id, day)
    }
  }

  claim every cut, _ in records.cuts {
    cut.batch is none or any event in result { is_harvest_of(cut, event.batch) }
  }

  var events = List<Event>()
  for key, stems in records.cuts {
    invariant every id: BatchId {
      every day: Day {
        harvest_among(events, id, day) + harvest_in(_rest.entry_list(), id, day)
          == harvest_in(records.cuts.entry_list(), id, day)
      }
    }

    batch = batch_id(key.greenhouse, key.variety, key.batch else continue)
    events.push(Event { day: key.date.day_number(), kind: :harvest, batch, amount: stems })
  }

  for key, buds in records.bud_counts {
    invariant every id: BatchId {
      every day: Day {
        harvest_among(events, id, day) == harvest_in(records.cuts.entry_list(), id, day)
      }
    }

    batch = batch_id(key.greenhouse, key.variety, key.batch)
    events.push(Event { day: key.date.day_number(), kind: :bud_count, batch, amount: buds })
  }

  events.sort_by(event => (event.day, Int(event.kind)))
  events
}

spec fn is_untouched(batch: Batch) -> Bool {
  batch.harvests.is_empty()
    and batch.last_counted is none
    and batch.lost == 0
    and batch.lost_at_closing == 0
}

// The rule of follows_its_counts, for the first `done` events. No batch has closed yet.
spec fn follows_events(batch: Batch, events: [Event], done: Int) -> Bool {
  (every at, event in events {
    if at < done and event.kind is :bud_count and event.batch == batch.id {
      batch.last_counted is some(day) and event.day <= day
    }
  })
    and batch.lost_at_closing == 0
    and if batch.last_counted is some(day) {
      any at, event in events {
        at < done
          and event.kind is :bud_count
          and event.batch == batch.id
          and event.day == day
          and is_left_from(batch, day, event.amount)
      }
    } else {
      batch.lost == 0
    }
}

fn replay(edit batches: Map<BatchId, Batch>, events: [Event], today: Date) {
  proved require every id, batch in batches { batch.id == id and is_untouched(batch) }
  proved require is_in_order(events)
  claim every id, batch in batches {
    every lot in batch.harvests { id.started < lot.day <= today.day_number() }
  }

  claim if succeeds {
    every _, batch in batches { follows_events(batch, events, events.size) }
  }

  claim every id, _ in old batches { batches.has(id) }
  claim every id, batch in batches {
    batch.id == id and (old batches).get(id)?.shoots == batch.shoots
  }

  claim if succeeds {
    every event in events { batches.has(event.batch) }
  }

  claim if succeeds {
    every id, batch in batches {
      every day: Day {
        stems_of_day(batch.harvests, day) == harvest_among(events, id, day)
      }
    }
  }

  for at, event in events {
    invariant every _, batch in batches { follows_events(batch, events, at) }
    invariant every _, batch in batches {
      every lot in batch.harvests { at > 0 and lot.day <= events[at - 1].day }
    }

    invariant every id, batch in batches {
      every day: Day {
        stems_of_day(batch.harvests, day) == harvest_among(events[..at], id, day)
      }
    }

    check_not_future(event.day, today, event.kind.title, event.batch.greenhouse)
    edit batch = batches.get(event.batch) else fail event.conflict("no cuts started that batch")
    event.apply(edit batch)
  }
}

fn Event.apply(self, edit batch: Batch) {
  if @day <= batch.id.started {
    fail @conflict("it must come after the day that the batch started")
  }

  fits = match @kind {
    :harvest => batch.harvest(@day, @amount)
    :bud_count => batch.count_buds(@day, @amount)
  }

  if not fits {
    fail @conflict("{@amount} is more than the {batch.unharvested().with_noun("shoot")} left")
  }
}

fn Event.conflict(self, reason: Str) -> Conflict {
  Conflict { message: "the {@kind.title} of {date_text(@day)} for {@batch}: {reason}" }
}
