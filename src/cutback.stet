// Works back from a holiday's peak to the day on which to cut plants back.
import ./calendar { Day }
import ./warmth { Climate, Warmth, horizon, ripens }

pub type Advice = cut_on(Day) | passed(cut: Day, peak_if_cut_today: Day) | too_cold

// Whether a cut on this day or a later one gives a shoot its warmth by the peak.
spec fn makes_peak(climate: Climate, need: Warmth, from: Int, peak: Day) -> Bool {
  any cut: Day { from <= cut < peak and climate.gathered(cut, peak) >= need }
}

pub fn advise(climate: Climate, need: Warmth, peak: Day, today: Day) -> Advice {
  // The advised day hasn't passed, and is the last from which a shoot has its warmth by the peak.
  claim if result is :cut_on(cut) {
    today <= cut < peak
      and climate.gathered(cut, peak) >= need
      and every later in cut + 1..peak { climate.gathered(later, peak) < need }
  }

  // So is a day that has passed, and the peak that's offered is the first that a cut today makes.
  claim if result is :passed(cut, _) {
    cut < min(today, peak)
      and climate.gathered(cut, peak) >= need
      and every later in cut + 1..peak { climate.gathered(later, peak) < need }
  }

  claim if result is :passed(_, late) {
    late > today
      and climate.gathered(today, late) >= need
      and every sooner in today + 1..late { climate.gathered(today, sooner) < need }
  }

  // A day is advised whenever one is left, in the year before the peak.
  claim (result is :cut_on(_)) == makes_peak(climate, need, max(today, peak - 365), peak)

  // If none is, it's too cold only when no day of that year would have done, or today's wouldn't
  // ripen.
  claim (result is :too_cold)
    == (result is not :cut_on(_)
      and not (makes_peak(climate, need, peak - 365, peak) and ripens(climate, today, need)))

  day = last_day_to_cut(climate, need, peak) else return :too_cold
  if day >= today { return :cut_on(day) }
  :passed(day, climate.day_reaching(today, need) else return :too_cold)
}

fn last_day_to_cut(climate: Climate, need: Warmth, peak: Day) -> Day? {
  for day in reverse peak - horizon..peak {
    if climate.gathered(day, peak) >= need { return day }
  }

  none
}
