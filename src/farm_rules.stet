// What it means for a farm to agree with its records. Only claims use these, and they share no
// helper with the code that builds the farm.
part of farm

spec fn is_up_to(batch: Batch, today: Day) -> Bool {
  batch.id.started <= today and every lot in batch.harvests { batch.id.started < lot.day <= today }
}

// Each saved reading is credited to its own greenhouse and day, and every other day is estimated.
spec fn has_just_the_readings(climates: Map<Text, Climate>, records: Records) -> Bool {
  (every key, reading in records.readings {
    climates.get(key.greenhouse) is some(climate)
      and climate.on(key.date.day_number())
        == Credit { warmth: reading.warmth(), is_estimated: false }
  })
    and every greenhouse, climate in climates {
      every day: Day {
        climate.on(day).is_estimated or has_reading(records, greenhouse, day)
      }
    }
}

spec fn has_reading(records: Records, greenhouse: Str, day: Day) -> Bool {
  any key, _ in records.readings {
    key.greenhouse == greenhouse and key.date.day_number() == day
  }
}

spec fn is_batch(id: BatchId, greenhouse: Str, variety: Str, started: Date) -> Bool {
  id.greenhouse == greenhouse and id.variety == variety and id.started == started.day_number()
}

spec fn starts(cut: CutKey, id: BatchId) -> Bool {
  is_batch(id, cut.greenhouse, cut.variety, cut.date)
}

spec fn is_harvest_of(cut: CutKey, id: BatchId) -> Bool {
  cut.batch is some(started) and is_batch(id, cut.greenhouse, cut.variety, started)
}

spec fn shoots_in(cuts: [MapEntry<CutKey, Stems>], id: BatchId) -> Int {
  cuts.sum(cut => if starts(cut.key, id) { Int(cut.value) } else { 0 })
}

spec fn harvest_in(cuts: [MapEntry<CutKey, Stems>], id: BatchId, day: Day) -> Int {
  cuts.sum(cut => {
    if is_harvest_of(cut.key, id) and cut.key.date.day_number() == day { Int(cut.value) } else { 0 }
  })
}

spec fn has_a_batch_for_each_record(batches: [Batch], records: Records) -> Bool {
  batches.all_distinct(batch => batch.id)
    and every cut, _ in records.cuts {
      (any batch in batches { starts(cut, batch.id) })
        and (cut.batch is none or any batch in batches { is_harvest_of(cut, batch.id) })
    }
    and every count, _ in records.bud_counts {
      any batch in batches { is_count_of(count, batch.id) }
    }
}

spec fn holds_its_cuts(batch: Batch, records: Records) -> Bool {
  batch.shoots == shoots_in(records.cuts.entry_list(), batch.id) and every day: Day {
    stems_of_day(batch.harvests, day) == harvest_in(records.cuts.entry_list(), batch.id, day)
  }
}

spec fn is_count_of(count: CountKey, id: BatchId) -> Bool {
  is_batch(id, count.greenhouse, count.variety, count.batch)
}

spec fn is_left_from(batch: Batch, counted: Day, buds: Int) -> Bool {
  batch.growing + batch.lost_at_closing
    == max(buds - batch.harvests.sum(lot => if lot.day > counted { lot.stems } else { 0 }), 0)
}

// Until a batch closes, what's growing is the latest bud count, less the later harvests. With no
// count, only a closing loses shoots.
spec fn follows_its_counts(batch: Batch, records: Records) -> Bool {
  (every count, _ in records.bud_counts {
    if is_count_of(count, batch.id) {
      batch.last_counted is some(day) and count.date.day_number() <= day
    }
  })
    and if batch.last_counted is some(day) {
      any count, buds in records.bud_counts {
        is_count_of(count, batch.id)
          and count.date.day_number() == day
          and is_left_from(batch, day, buds)
      }
    } else {
      batch.lost == batch.lost_at_closing
    }
}

// A batch has closed just when it was due to, and then nothing is growing.
spec fn closes_when_due(batch: Batch, today: Day) -> Bool {
  if is_due_to_close(batch, batch.growing + batch.lost_at_closing, today) {
    batch.growing == 0
  } else {
    batch.lost_at_closing == 0
  }
}

// A guess is saved in whole degree-days, and all other warmth is in hundredths of one.
spec fn in_hundredths(degree_days: Int) -> Int { degree_days * 100 }

// The lessons of a variety's batches, apart from those that had under half of its guess.
spec fn sound_lessons(
  batches: [Batch],
  climates: Map<Text, Climate>,
  variety: Str,
  degree_days: Int,
) -> [Lesson] {
  batches.filter_map(batch => {
    if batch.id.variety == variety
        and climates.get(batch.id.greenhouse) is some(climate)
        and not had_under_half(batch, climate, in_hundredths(degree_days)) {
      learning.lesson_from(batch, climate)
    } else {
      none
    }
  })
}

// The same, for what they show of its loss.
spec fn sound_loss_lessons(
  batches: [Batch],
  climates: Map<Text, Climate>,
  variety: Str,
  degree_days: Int,
) -> [LossLesson] {
  batches.filter_map(batch => {
    if batch.id.variety == variety
        and climates.get(batch.id.greenhouse) is some(climate)
        and not had_under_half(batch, climate, in_hundredths(degree_days)) {
      learning.loss_lesson_from(batch)
    } else {
      none
    }
  })
}

spec fn needs_half_of_each_guess(needs: Map<Text, Need>, records: Records) -> Bool {
  every variety, degree_days in records.varieties {
    needs.get(variety) is some(need) and 2 * need.warmth >= in_hundredths(degree_days)
  }
}

spec fn has_just_the_shipments(promises: [Promise], records: Records) -> Bool {
  promises.size == records.shipments.size and every at, saved in records.shipments.entry_list() {
    promises[at].shipment.order == saved.key.order
      and promises[at].shipment.variety == saved.key.variety
      and promises[at].shipment.ships == saved.key.ships.day_number()
      and promises[at].stems == saved.value
  }
}
