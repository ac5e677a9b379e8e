// Estimates when a batch's growing shoots will be ready.
import ./batch { Batch, Lot }
import ./calendar { Day }
import ./warmth { Climate, Warmth }

// A batch's quickest and slowest shoots are this far from their variety's warmth.
const spread_percent = 10

// Buds that were counted on a late batch are expected within this many days of the count.
const days_after_count = 3

pub data Window { first: Day, last: Day } where first <= last

pub type Prospect =
  | ready(Window)
  | overdue  // Its time has passed, so the shoots may be gone. Nothing is expected of it.
  | stalled  // It won't have its warmth within a year.

pub fn prospect(batch: Batch, climate: Climate, need: Warmth, today: Day) -> Prospect {
  claim if result is :ready(window) { window.first >= today }

  // No stem is expected before it has nine tenths of its warmth.
  claim if result is :ready(window) and need >= 0 {
    any day in batch.id.started + 1..window.first + 1 {
      climate.gathered(batch.id.started, day) * 10 >= need * 9
    }
  }

  margin = need * spread_percent / 100
  opens = climate.day_reaching(batch.id.started, need - margin) else return :stalled
  closes = climate.day_reaching(batch.id.started, need + margin) else return :stalled
  is_done_today = batch.last_counted == today or batch.harvests.any(lot => lot.day == today)
  first = max(opens, if is_done_today { today + 1 } else { today })
  last = if batch.last_counted is some(counted) {
    max(closes, counted + days_after_count)
  } else {
    closes
  }

  if first <= last { :ready(Window { first, last }) } else { :overdue }
}

// Shares a batch's growing shoots evenly among the window's days.
pub fn expected_lots(batch: Batch, window: Window) -> List<Lot> {
  claim result.sum(lot => lot.stems) == batch.growing
  claim every lot in result { window.first <= lot.day <= window.last }

  var lots = List<Lot>(), left = batch.growing
  for day in window.first..window.last {
    // Rounding down leaves the odd stems for the later days, so that none is promised early.
    stems = left / (window.last - day + 1)
    lots.push(Lot { day, stems })
    left -= stems
  }

  lots.push(Lot { day: window.last, stems: left })
  lots
}
