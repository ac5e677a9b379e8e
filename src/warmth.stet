// The warmth of one greenhouse, day by day.
//
// Nothing here is ever added to a saved total. A Climate is worked out afresh from at most one
// reading a day, so a late reading replaces its estimate and a repeated one changes nothing.
import json { Json }
import ./calendar { Day }

pub type Degrees = Decimal(2)

// The range catches the values such as -999 that a logger writes for a broken sensor.
pub type Celsius = Degrees where -50 <= it <= 70

// In hundredths of a degree-day.
pub type Warmth = Int
pub type DayWarmth = Int where 0 <= it <= 6500

pub fn from_degree_days(degree_days: Int) -> Warmth { degree_days * 100 }

// Rose shoots don't develop below this temperature.
const base: Degrees = 5

// A day with no reading is estimated from this many readings.
const readings_per_estimate = 14

// Searches for a day stop this many days away, since a cold greenhouse may never get there.
pub const horizon = 365

pub data Reading { min: Celsius, max: Celsius } where min <= max, "min is above max"
pub Reading is Json

pub Reading is Shown {
  fn text(self) -> Text {
    "{@min.text().without_trailing_zeros()} to {@max.text().without_trailing_zeros()} °C"
  }
}

pub fn Reading.warmth(self) -> DayWarmth {
  claim result == max((@min.units + @max.units).floor_div(2) - 500, 0)

  max((@min.units + @max.units) / 2 - base.units, 0)
}

pub data Credit { warmth: DayWarmth, is_estimated: Bool }

pub type Climate {
  first: Day,
  credits: List<Credit>,  // One for each day from the first reading to the last.
  totals: List<Warmth>,
  earlier: DayWarmth,  // The estimate for each day before the first reading.
  later: DayWarmth,    // The estimate for each day after the last, which includes the future.
}
  claim @totals.size == @credits.size + 1 and @totals[0] == 0
  claim every i in 0..@credits.size { @totals[i + 1] == @totals[i] + @credits[i].warmth }
  claim every i, total in @totals { 0 <= total <= i * 6500 }

fn average(days: [DayWarmth]) -> DayWarmth {
  require not days.is_empty()

  days.sum(warmth => Int(warmth)) / days.size
}

pub spec fn is_made_from(climate: Climate, readings: Map<Day, Reading>) -> Bool {
  (every day: Day { climate.on(day).is_estimated == not readings.has(day) })
    and every day, reading in readings { climate.on(day).warmth == reading.warmth() }
}

pub fn Climate.new(readings: Map<Day, Reading>) -> Climate {
  require not readings.is_empty()
  claim is_made_from(result, readings)

  days = readings.keys()
  first = days.min() else panic("there is a reading")
  last = days.max() else panic("there is a reading")
  var measured = List<DayWarmth>(), credits = List<Credit>()
  for day in first..last + 1 {
    invariant credits.size == day - first

    if readings.get(day) is some(reading) {
      measured.push(reading.warmth())
      credits.push(Credit { warmth: reading.warmth(), is_estimated: false })
    } else {
      estimate = average(measured.last_items(readings_per_estimate))
      credits.push(Credit { warmth: estimate, is_estimated: true })
    }
  }

  Climate {
    first,
    totals: running_totals(credits),
    credits,
    earlier: average(measured.first_items(readings_per_estimate)),
    later: average(measured.last_items(readings_per_estimate)),
  }
}

fn running_totals(credits: [Credit]) -> List<Warmth> {
  claim result.size == credits.size + 1 and result[0] == 0
  claim every i in 0..credits.size { result[i + 1] == result[i] + credits[i].warmth }
  claim every i, total in result { 0 <= total <= i * 6500 }

  var totals: List<Warmth> = [0]
  for at, credit in credits { totals.push(totals[at] + credit.warmth) }
  totals
}

pub fn Climate.on(self, day: Day) -> Credit {
  @credits.get(day - @first)
    else Credit { warmth: if day < @first { @earlier } else { @later }, is_estimated: true }
}

// Counts from the start of the first reading's day, so it's negative before that.
fn Climate.total_through(self, day: Day) -> Warmth {
  days = day + 1 - @first
  if days < 0 { return days * @earlier }
  if days <= @credits.size { return @totals[days] }
  @totals[@credits.size] + (days - @credits.size) * @later
}

// The warmth that a shoot has by the end of `through`. The day of its cut doesn't count.
pub fn Climate.gathered(self, cut: Day, through: Day) -> Warmth {
  claim never panics

  @total_through(through) - @total_through(cut)
}

// A shoot starts with no warmth, and each day adds exactly that day's.
pub proof fn each_day_is_credited_once(climate: Climate, cut: Day, day: Day) {
  require day > cut
  claim climate.gathered(cut, cut) == 0
  claim climate.gathered(cut, day) == climate.gathered(cut, day - 1) + climate.on(day).warmth
}

// A shoot never loses warmth, however cold a day is.
pub proof fn warmth_never_falls(climate: Climate, cut: Day, earlier: Day, later: Day) {
  require earlier <= later
  claim climate.gathered(cut, earlier) <= climate.gathered(cut, later)
  decreases later - earlier

  if earlier < later { warmth_never_falls(climate, cut, earlier, later - 1) }
}

// How many of the days that `gathered` counts are estimated.
pub fn Climate.estimated_days(self, cut: Day, through: Day) -> Int {
  claim result == range_list(cut + 1, through + 1).count(day => @on(day).is_estimated)
  claim (result == 0) == every day in cut + 1..through + 1 { not @on(day).is_estimated }

  var count = 0
  for day in cut + 1..through + 1 {
    if @on(day).is_estimated { count += 1 }
  }

  count
}

pub spec fn is_in_gap(gaps: [(Day, Day)], day: Int) -> Bool {
  any gap in gaps { gap.0 <= day <= gap.1 }
}

// The first and last day of each run of estimated days in `from..until`.
pub fn Climate.gaps(self, from: Day, until: Day) -> List<(Day, Day)> {
  claim every day: Day {
    is_in_gap(result, day) == (from <= day < until and @on(day).is_estimated)
  }

  // The runs are in order and apart, so no day is listed twice.
  claim every gap in result { gap.0 <= gap.1 }
  claim every i in 1..result.size { result[i - 1].1 + 1 < result[i].0 }

  var gaps = List<(Day, Day)>()
  for day in from..until {
    if not @on(day).is_estimated { continue }
    if edit gaps.last() is some(gap) and gap.1 == day - 1 {
      gap.1 = day
    } else {
      gaps.push((day, day))
    }
  }

  gaps
}

// Today's temperatures aren't missing until the day is over, so they count only if they're in.
pub fn Climate.last_credited_day(self, today: Day) -> Day {
  if @on(today).is_estimated { today - 1 } else { today }
}

// Whether a shoot has this much warmth within a year of its cut.
pub spec fn ripens(climate: Climate, cut: Day, warmth: Int) -> Bool {
  any day: Day {
    cut < day <= cut + 365 and climate.gathered(cut, day) >= warmth
  }
}

// The first day by whose end a shoot has this much warmth, if that's within a year of its cut.
pub fn Climate.day_reaching(self, cut: Day, warmth: Warmth) -> Day? {
  claim if result is some(ready) { cut < ready <= cut + 365 and @gathered(cut, ready) >= warmth }
  claim every day in cut + 1..(result else cut + 366) { @gathered(cut, day) < warmth }

  for day in cut + 1..cut + horizon + 1 {
    if @gathered(cut, day) >= warmth { return day }
  }

  none
}
