import ./helpers { climate_of, steady_climate }

expect Reading { min: 11.5, max: 27 }.warmth() == 1425
expect Reading { min: -4, max: 8 }.warmth() == 0

test "a missing day is estimated from the days before it, and marked" {
  climate = climate_of([(1, 15), (2, 17), (4, 30)])
  expect climate.on(2) == Credit { warmth: 1200, is_estimated: false }
  expect climate.on(3) == Credit { warmth: 1100, is_estimated: true }
  expect climate.gathered(1, 4) == 1200 + 1100 + 2500
  expect climate.estimated_days(1, 4) == 1
}

test "the future follows the last 14 readings, and the far past the first 14" {
  climate = climate_of([(0, 33)] + List.filled_by(14, i => (i + 1, 19)))
  expect climate.on(500).warmth == 1400
  expect climate.on(-500).warmth == 1500
}

test "today is credited only once it has a reading" {
  expect steady_climate().last_credited_day(999) == 999
  expect steady_climate().last_credited_day(1000) == 999
}

test "a shoot is ready on the first day that it has enough warmth, within a year" {
  expect steady_climate().day_reaching(10, 50_000) == 60
  expect steady_climate().day_reaching(10, 50_001) == 61
  expect steady_climate().day_reaching(10, 365_000) == 375
  expect steady_climate().day_reaching(10, 365_001) is none
  expect climate_of([(0, 4)]).day_reaching(0, 1) is none
}

type NearDay = Int where -5 <= it <= 40
type Mean = Int where 0 <= it <= 35

// The rule for one day, worked out from the readings alone.
fn plain_warmth(means: Map<Int, Int>, day: Int) -> Int {
  days = means.keys().sorted()
  before = days.filter(other => other < day)
  sources: List<Int> = if means.has(day) {
    [day]
  } else if before.is_empty() {
    days.first_items(14)
  } else {
    before.last_items(14)
  }

  sources.sum(source => max(means[source] - 5, 0) * 100) / sources.size
}

test "a span's warmth is the sum of its days, whatever order the readings come in" (
  drawn: List<(NearDay, Mean)>,
  cut: NearDay,
) {
  means = [(7, 18)] + drawn.map(((day, mean)) => (Int(day), Int(mean)))
  climate = climate_of(means)
  var total = 0
  for day in cut + 1..50 {
    total += plain_warmth(Map.of_pairs(means), day)
    expect climate.gathered(cut, day) == total
  }
}
