// What the farm can look forward to, as numbers. The report module puts it into words.
import ./allocation { Cover, adds_up, counted, is_fresh, promise_of, stems_of_day }
import ./batch { Batch, Lot, likely_stems }
import ./calendar { Day }
import ./farm { Farm }
import ./forecast { Prospect }
import ./scope { Scope }
import ./shipment { Promise }
import ./warmth { is_in_gap }
import ./warnings

// One variety's stems on each day: those that were harvested, and those that are expected.
pub type Supply = Map<Day, Size>

pub data Outlook {
  supplies: Map<Text, Supply>,  // By variety.
  covers: List<Cover>,          // In the order that they're served.
}

// The stems of one variety and day that are counted toward any shipment.
spec fn allotted(covers: [Cover], variety: Str, day: Day) -> Int {
  covers.sum(cover => if cover.shipment.variety == variety {
    stems_of_day(cover.lots, day)
  } else {
    0
  })
}

spec fn stock(supplies: Map<Text, Supply>, variety: Str, day: Day) -> Int {
  if supplies.get(variety) is some(supply) { supply.get(day) else 0 } else { 0 }
}

// No stem goes to two shipments, or to one of another variety.
spec fn counts_no_stem_twice(covers: [Cover], supplies: Map<Text, Supply>) -> Bool {
  every variety: Text {
    every day: Day {
      allotted(covers, variety, day) <= stock(supplies, variety, day)
    }
  }
}

// A shipment is short only if every fresh stem of its variety is spoken for.
spec fn leaves_no_stem_idle(covers: [Cover], supplies: Map<Text, Supply>) -> Bool {
  every cover in covers {
    every day: Day {
      if cover.short > 0 and is_fresh(day, cover.shipment) {
        allotted(covers, cover.shipment.variety, day)
          == stock(supplies, cover.shipment.variety, day)
      }
    }
  }
}

spec fn supply_from(supply: Supply, first: Day) -> Int {
  supply.entry_list().sum(entry => if entry.key >= first { Int(entry.value) } else { 0 })
}

spec fn stems_from(lots: [Lot], first: Day) -> Int {
  lots.sum(lot => if lot.day >= first { Int(lot.stems) } else { 0 })
}

spec fn likely_on(state: Farm, batch: Batch) -> Int {
  if state.losses.get(batch.id.variety) is some(loss) {
    likely_stems(batch, loss.percent)
  } else {
    0
  }
}

// From today on, there are no more stems than are likely or were harvested today.
spec fn expects_no_more_than_is_likely(
  supply: Supply,
  state: Farm,
  batches: [Batch],
  variety: Str,
) -> Bool {
  supply_from(supply, state.today) <= batches.sum(batch => if batch.id.variety == variety {
    likely_on(state, batch) + stems_of_day(batch.harvests, state.today)
  } else {
    0
  })
}

pub fn Outlook.new(state: Farm) -> Outlook {
  // Each shipment is served once, and is short by just what its fresh stems don't cover.
  claim is_permutation(result.covers.map(cover => promise_of(cover)), state.promises)
  claim warnings.has_each_shipment_once(result.covers)
  claim every cover in result.covers { adds_up(cover) }
  claim counts_no_stem_twice(result.covers, result.supplies)
  claim leaves_no_stem_idle(result.covers, result.supplies)

  // Those stems are just the ones that the variety's batches have given, or are expected to.
  claim every batch in state.batches { result.supplies.has(batch.id.variety) }
  claim every variety, supply in result.supplies {
    expects_no_more_than_is_likely(supply, state, state.batches, variety)
  }

  claim if every batch in state.batches { expected(state, batch) returns _ } {
    every variety, supply in result.supplies {
      every day: Day {
        (supply.get(day) else 0) == state.batches.sum(batch => if batch.id.variety == variety {
          stems_of_day(batch.harvests, day) + stems_of_day(expected(state, batch), day)
        } else {
          0
        })
      }
    }
  }

  supplies = Map.of(state.needs.keys().sorted(), variety => (variety, supply_of(state, variety)))

  // Past shipments take their share too, or stems that have shipped would be offered again.
  var covers = serve_each_variety(supplies, state.promises)
  covers.sort_by(cover => cover.shipment.turn())
  Outlook { supplies, covers }
}

fn serve_each_variety(supplies: Map<Text, Supply>, promises: [Promise]) -> List<Cover> {
  proved require every promise in promises { supplies.has(promise.shipment.variety) }
  claim is_permutation(result.map(cover => promise_of(cover)), promises)
  claim every cover in result { adds_up(cover) }
  claim counts_no_stem_twice(result, supplies)
  claim leaves_no_stem_idle(result, supplies)

  var covers = List<Cover>()
  for variety, supply in supplies {
    invariant every promise: Promise {
      covers.map(cover => promise_of(cover)).count_of(promise)
        == if _rest.has(promise.shipment.variety) { 0 } else { promises.count_of(promise) }
    }

    invariant every cover in covers { adds_up(cover) and not _rest.has(cover.shipment.variety) }

    own = promises.filter(promise => promise.shipment.variety == variety)
    served = allocation.allocate(supply, own)
    prove every cover in served { cover.shipment.variety == variety }
    prove every day: Day { allotted(covers, variety, day) == 0 }
    prove every other: Text {
      every day: Day {
        allotted(served, other, day) == if other == variety { counted(served, day) } else { 0 }
      }
    }

    covers.append(served)
  }

  covers
}

fn supply_of(state: Farm, variety: Str) -> Supply {
  // The supply never has more stems than the variety's shoots that weren't lost.
  claim result.values().sum() <= state.batches.sum(batch => if batch.id.variety == variety {
    batch.shoots - batch.lost
  } else {
    0
  })

  claim expects_no_more_than_is_likely(result, state, state.batches, variety)
  claim if every batch in state.batches { expected(state, batch) returns _ } {
    every day: Day {
      (result.get(day) else 0) == state.batches.sum(batch => if batch.id.variety == variety {
        stems_of_day(batch.harvests, day) + stems_of_day(expected(state, batch), day)
      } else {
        0
      })
    }
  }

  var supply: Supply = Map()
  for at, batch in state.batches {
    invariant expects_no_more_than_is_likely(supply, state, state.batches[..at], variety)

    if batch.id.variety != variety { continue }
    prove stems_from(batch.harvests, state.today) == stems_of_day(batch.harvests, state.today)
    add_lots(edit supply, batch.harvests)
    add_lots(edit supply, expected(state, batch))
  }

  supply
}

// A batch that's overdue or too cold covers no shipment.
fn expected(state: Farm, batch: Batch) -> List<Lot> {
  claim result.sum(lot => lot.stems) <= likely_on(state, batch) <= batch.growing
  claim every lot in result { lot.day >= state.today }
  claim if state.prospect(batch) is :ready(window, _) {
    result == forecast.expected_lots(likely_on(state, batch), window)
  } else {
    result.is_empty()
  }

  :ready(window, _) = state.prospect(batch) else return []
  forecast.expected_lots(state.likely(batch), window)
}

fn add_lots(edit supply: Supply, lots: [Lot]) {
  claim supply.values().sum() == (old supply).values().sum() + lots.sum(lot => lot.stems)
  claim every day: Day {
    (supply.get(day) else 0) == ((old supply).get(day) else 0) + stems_of_day(lots, day)
  }

  claim every day: Day {
    supply_from(supply, day) == supply_from(old supply, day) + stems_from(lots, day)
  }

  for lot in lots { supply.get_or_insert(lot.day, 0) += lot.stems }
}

spec fn is_shown_growing(batch: Batch, scope: Scope) -> Bool {
  batch.growing > 0 and scope.shows(batch.id.variety)
}

spec fn is_growing_on(batch: Batch, scope: Scope, greenhouse: Str, day: Int) -> Bool {
  is_shown_growing(batch, scope) and batch.id.greenhouse == greenhouse and batch.id.started < day
}

// The runs of days with no temperatures that a growing batch has been credited with, by greenhouse.
// Only the batches that are shown count.
pub fn missing_days(state: Farm, scope: Scope) -> Map<Text, List<(Day, Day)>> {
  claim every batch in state.batches {
    if is_shown_growing(batch, scope) { result.has(batch.id.greenhouse) }
  }

  claim every greenhouse, gaps in result {
    every day: Day {
      is_in_gap(gaps, day)
        == (day < state.today
          and state.climate(greenhouse).on(day).is_estimated
          and any batch in state.batches { is_growing_on(batch, scope, greenhouse, day) })
    }
  }

  var missing = Map<Text, List<(Day, Day)>>()
  for greenhouse, started in oldest_growing(state.batches, scope) {
    missing[greenhouse] = state.climate(greenhouse).gaps(started + 1, state.today)
  }

  missing
}

// The day on which each greenhouse's oldest growing batch started, of those that are shown.
fn oldest_growing(batches: [Batch], scope: Scope) -> Map<Text, Day> {
  claim every batch in batches {
    if is_shown_growing(batch, scope) {
      result.get(batch.id.greenhouse) is some(day) and day <= batch.id.started
    }
  }

  claim every greenhouse, day in result {
    any batch in batches { is_growing_on(batch, scope, greenhouse, day + 1) }
  }

  var oldest = Map<Text, Day>()
  for batch in batches {
    if batch.is_finished() or not scope.shows(batch.id.variety) { continue }
    edit started = oldest.get_or_insert(batch.id.greenhouse, batch.id.started)
    started = min(started, batch.id.started)
  }

  oldest
}
