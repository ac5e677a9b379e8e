// Works back from a holiday's peak to the day on which to cut plants back.
import ./calendar { Day }
import ./warmth { Climate, Warmth, horizon }

pub type Advice = cut_on(Day) | passed(cut: Day, peak_if_cut_today: Day) | too_cold

pub fn advise(climate: Climate, need: Warmth, peak: Day, today: Day) -> Advice {
  // The advised day hasn't passed, and is the last from which a shoot has its warmth by the peak.
  claim if result is :cut_on(cut) {
    today <= cut < peak
      and climate.gathered(cut, peak) >= need
      and every later in cut + 1..peak { climate.gathered(later, peak) < need }
  }

  day = last_day_to_cut(climate, need, peak) else return :too_cold
  if day >= today { return :cut_on(day) }
  :passed(day, climate.day_reaching(today, need) else return :too_cold)
}

fn last_day_to_cut(climate: Climate, need: Warmth, peak: Day) -> Day? {
  for day in reverse peak - horizon..peak {
    if climate.gathered(day, peak) >= need { return day }
  }

  none
}
