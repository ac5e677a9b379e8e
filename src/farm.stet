// The farm as it stands today. It's replayed from the records in date order on every run, so late
// and corrected records give the same batches as if they had been right from the start.
part farm_rules, farm_replay, farm_learning

import ./allocation { stems_of_day }
import ./batch { Batch, BatchId, is_due_to_close }
import ./calendar { Date, Day, date_text }
import ./forecast { Prospect }
import ./learning { Lesson, Loss, LossLesson, Need, had_under_half }
import ./records { CountKey, CutKey, Records, Stems }
import ./shipment { Promise, Shipment }
import ./warmth { Climate, Credit, Reading, horizon }

pub type Farm {
  pub readonly today: Day,
  pub readonly batches: List<Batch>,      // In order of greenhouse, variety and start.
  pub readonly needs: Map<Text, Need>,    // By variety.
  pub readonly losses: Map<Text, Loss>,   // By variety.
  pub readonly too_early: List<BatchId>,  // The batches that were harvested too early to teach.
  pub readonly promises: List<Promise>,
  pub readonly holidays: List<Holiday>,  // Those still to come, in date order.
  climates: Map<Text, Climate>,
}
  // Nothing in it is dated after today, and every name in it is known.
  claim every batch in @batches { is_up_to(batch, @today) }
  claim every batch in @batches {
    @climates.has(batch.id.greenhouse)
      and @needs.has(batch.id.variety)
      and @losses.has(batch.id.variety)
  }
  claim every promise in @promises { @needs.has(promise.shipment.variety) }
  claim @promises.all_distinct(promise => promise.shipment)

pub data Holiday { name: Text, peak: Day }

// Records that can't all be true.
pub data Conflict { message: Text }

pub fn Farm.new(records: Records, today: Date) -> Farm {
  claim if succeeds {
    result.today == today.day_number() and has_just_the_shipments(result.promises, records)
  }

  claim if succeeds { has_just_the_readings(result.climates, records) }

  // Every saved cut starts shoots in one batch, and every saved harvest is taken from one, once.
  claim if succeeds { has_a_batch_for_each_record(result.batches, records) }
  claim if succeeds {
    every batch in result.batches { holds_its_cuts(batch, records) }
  }

  claim if succeeds {
    every batch in result.batches { follows_its_counts(batch, records) }
  }

  claim if succeeds {
    every batch in result.batches { closes_when_due(batch, result.today) }
  }

  // A variety needs what it would if its batches that had under half of the guess weren't there.
  claim if succeeds {
    every variety, degree_days in records.varieties {
      result.needs.get(variety) == learning.refine(
        in_hundredths(degree_days),
        sound_lessons(result.batches, result.climates, variety, degree_days),
      )
    }
  }

  // Whatever is entered, no variety is expected to ripen on under half of its guess.
  claim if succeeds { needs_half_of_each_guess(result.needs, records) }

  // A variety's loss comes from its own guess and batches, apart from those harvested too early.
  claim if succeeds {
    every variety, degree_days in records.varieties {
      result.losses.get(variety) == learning.refine_loss(
        records.losses.get(variety) else 0,
        sound_loss_lessons(result.batches, result.climates, variety, degree_days),
      )
    }
  }

  climates = climates_of(records, today)
  var batches = batches_of(records, climates, today)
  close_due_batches(edit batches, today.day_number())
  prove every batch in batches { is_known(batch.id, records, climates) }
  check_losses_name_known_varieties(records)
  (lessons, too_early) = gather_lessons(records, batches, climates)
  Farm {
    today: today.day_number(),
    batches,
    needs: learn_needs(records, lessons),
    losses: learn_losses(records, lessons),
    too_early,
    promises: promises_of(records),
    holidays: coming_holidays(records, today),
    climates,
  }
}

pub fn Farm.climate(self, greenhouse: Str) -> read Climate {
  claim @climates.get(greenhouse) == result

  @climates.get(greenhouse) else panic("a greenhouse with batches has temperatures")
}

pub fn Farm.prospect(self, batch: Batch) -> Prospect {
  // A batch ripens by its own greenhouse's warmth and its own variety's need.
  claim @climates.get(batch.id.greenhouse) is some(climate)
    and @needs.get(batch.id.variety) is some(need)
    and result == forecast.prospect(batch, climate, need.warmth, @today)

  forecast.prospect(batch, @climate(batch.id.greenhouse), @needs[batch.id.variety].warmth, @today)
}

pub fn Farm.likely(self, batch: Batch) -> Size { batch.likely(@losses[batch.id.variety].percent) }

// The greenhouses and varieties that have been cut in the past year.
pub fn Farm.plantings(self) -> Set<(Text, Text)> {
  var plantings = Set<(Text, Text)>()
  for batch in @batches {
    if @today - batch.id.started <= horizon {
      plantings.add((batch.id.greenhouse, batch.id.variety))
    }
  }

  plantings
}

fn check_not_future(day: Day, today: Date, title: Str, greenhouse: Str) {
  if day > today.day_number() {
    date = date_text(day)
    fail Conflict { message: "the {title} of {date} in {greenhouse} is dated after today, {today}" }
  }
}

fn climates_of(records: Records, today: Date) -> Map<Text, Climate> {
  claim if succeeds { has_just_the_readings(result, records) }

  by_greenhouse = readings_by_greenhouse(records, today)
  var climates = Map<Text, Climate>()
  for greenhouse, readings in by_greenhouse {
    invariant every name, _ in by_greenhouse { _rest.has(name) or climates.has(name) }
    invariant every name, climate in climates {
      by_greenhouse.get(name) is some(own) and warmth.is_made_from(climate, own)
    }

    climates[greenhouse] = Climate.new(readings)
  }

  climates
}

fn readings_by_greenhouse(records: Records, today: Date) -> Map<Text, Map<Day, Reading>> {
  claim if succeeds {
    every key, reading in records.readings {
      result.get(key.greenhouse) is some(days) and days.get(key.date.day_number()) == reading
    }
  }

  claim if succeeds {
    every greenhouse, days in result {
      every day, _ in days { has_reading(records, greenhouse, day) }
    }
  }

  var by_greenhouse = Map<Text, Map<Day, Reading>>()
  for key, reading in records.readings {
    invariant every other, entered in records.readings {
      _rest.has(other)
        or (by_greenhouse.get(other.greenhouse) is some(days)
          and days.get(other.date.day_number()) == entered)
    }

    prove every other, _ in records.readings {
      if other.date.day_number() == key.date.day_number() { other.date == key.date }
    } by {
      calendar.each_date_has_its_own_day(other.date, key.date)
    }

    check_not_future(key.date.day_number(), today, "temperature", key.greenhouse)
    by_greenhouse.get_or_insert(key.greenhouse, Map())[key.date.day_number()] = reading
  }

  by_greenhouse
}

fn check_losses_name_known_varieties(records: Records) {
  for variety, _ in records.losses {
    if not records.varieties.has(variety) {
      fail Conflict { message: "the loss of {variety}: {variety} isn't among the varieties" }
    }
  }
}

fn promises_of(records: Records) -> List<Promise> {
  claim if succeeds { has_just_the_shipments(result, records) }
  claim if succeeds { result.all_distinct(promise => promise.shipment) }
  claim if succeeds {
    every promise in result { records.varieties.has(promise.shipment.variety) }
  }

  records.shipments.map((key, stems) => {
    if not records.varieties.has(key.variety) {
      fail Conflict { message: "order {key.order}: {key.variety} isn't among the varieties" }
    }

    shipment = Shipment { order: key.order, variety: key.variety, ships: key.ships.day_number() }
    Promise { shipment, stems }
  })
}

fn coming_holidays(records: Records, today: Date) -> List<Holiday> {
  all = records.holidays.map((name, peak) => Holiday { name, peak: peak.day_number() })
  all.filter(holiday => holiday.peak >= today.day_number()).sorted_by(holiday => holiday.peak)
}
