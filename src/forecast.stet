// Estimates when a batch's growing shoots will be ready.
import ./batch { Batch, Lot, has_no_visit_from }
import ./calendar { Day }
import ./warmth { Climate, Warmth, ripens }

// A batch's quickest and slowest shoots are this far from their variety's warmth.
const spread_percent = 10

// Buds that were counted on a late batch are expected within this many days of the count.
const days_after_count = 3

// A batch that's being cut should have a harvest or a count within this many days.
const days_between_visits = 3

pub data Window { first: Day, last: Day } where first <= last

// A ready batch is unvisited if it has gone some days with no harvest or count. Its stems may have
// been cut and not entered, and so be older than they seem.
pub type Prospect =
  | ready(days: Window, is_unvisited: Bool)
  | overdue   // Its time has passed, so the shoots may be gone. Nothing is expected of it.
  | too_cold  // It won't have its warmth within a year.

pub fn Prospect.is_unvisited(self) -> Bool { self is :ready(_, is_unvisited) and is_unvisited }

// A day is over for a batch that has been harvested or counted on it.
spec fn is_to_come(batch: Batch, today: Day, day: Day) -> Bool {
  day >= today and has_no_visit_from(batch, day)
}

// A batch is ready from the day that it has 90% of its warmth, through the day that it has 110%, or
// the third day after a bud count.
spec fn is_ready_on(batch: Batch, climate: Climate, need: Warmth, day: Day) -> Bool {
  cut = batch.id.started
  day > cut
    and climate.gathered(cut, day) * 10 >= need * 9
    and (day == cut + 1
      or climate.gathered(cut, day - 1) < need * 11 / 10
      or (batch.last_counted is some(counted) and day <= counted + 3))
}

pub fn prospect(batch: Batch, climate: Climate, need: Warmth, today: Day) -> Prospect {
  claim if result is :ready(window, _) { window.first >= today }

  // No stem is expected before it has nine tenths of its warmth.
  claim if result is :ready(window, _) and need >= 0 {
    any day in batch.id.started + 1..window.first + 1 {
      climate.gathered(batch.id.started, day) * 10 >= need * 9
    }
  }

  claim if need >= 0 {
    (result is :too_cold) == not ripens(climate, batch.id.started, need * 11 / 10)
  }

  // The window has all of the ready days that are to come, so a batch is overdue only if none is.
  claim if need >= 0 and result is not :too_cold {
    every day: Day {
      (result is :ready(window, _) and window.first <= day <= window.last)
        == (is_to_come(batch, today, day) and is_ready_on(batch, climate, need, day))
    }
  }

  // It's unvisited just when it had 90% of its warmth 3 or more days ago, and has no harvest or
  // count dated today or in the 2 days before.
  claim if need >= 0 and result is :ready(_, is_unvisited) {
    is_unvisited
      == (has_no_visit_from(batch, today - 2) and any day in batch.id.started + 1..today - 2 {
        climate.gathered(batch.id.started, day) * 10 >= need * 9
      })
  }

  margin = need * spread_percent / 100
  opens = climate.day_reaching(batch.id.started, need - margin) else return :too_cold
  closes = climate.day_reaching(batch.id.started, need + margin) else return :too_cold
  prove every day: Day {
    if day >= opens { climate.gathered(batch.id.started, day) >= need - margin }
  } by {
    warmth.warmth_never_falls(climate, batch.id.started, opens, day)
  }

  prove every day: Day {
    if day > closes { climate.gathered(batch.id.started, day - 1) >= need + margin }
  } by {
    warmth.warmth_never_falls(climate, batch.id.started, closes, day - 1)
  }

  last_visit = batch.last_visit() else batch.id.started
  first = max(opens, max(today, last_visit + 1))
  last = if batch.last_counted is some(counted) {
    max(closes, counted + days_after_count)
  } else {
    closes
  }

  if first > last { return :overdue }
  is_unvisited = today - max(opens, last_visit) >= days_between_visits
  :ready(Window { first, last }, is_unvisited)
}

// Shares a batch's likely stems evenly among the window's days.
pub fn expected_lots(likely: Size, window: Window) -> List<Lot> {
  claim result.sum(lot => lot.stems) == likely
  claim every lot in result { window.first <= lot.day <= window.last }

  // Each day has one lot, which is within a stem of an even share.
  claim result.size == window.last - window.first + 1
  claim every at, lot in result {
    lot.day == window.first + at and 0 <= lot.stems - likely / result.size <= 1
  }

  var lots = List<Lot>(), left = likely
  spec share = likely / (window.last - window.first + 1)
  for day in window.first..window.last {
    invariant lots.size == day - window.first
    invariant every at, lot in lots { lot.day == window.first + at and 0 <= lot.stems - share <= 1 }
    invariant share * (window.last - day + 1) <= left <= (share + 1) * (window.last - day + 1)

    // Rounding down leaves the odd stems for the later days, so that none is promised early.
    stems = left / (window.last - day + 1)
    lots.push(Lot { day, stems })
    left -= stems
  }

  lots.push(Lot { day: window.last, stems: left })
  lots
}
