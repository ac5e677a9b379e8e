import ./forecast
import ./helpers { climate_of, new_batch, steady_climate }

test "the day to cut is advised up to that day, and then said to have passed" {
  expect advise(steady_climate(), 50_000, 100, each(0, 50)) == :cut_on(50)
  expect advise(steady_climate(), 50_001, 100, 0) == :cut_on(49)
  expect advise(steady_climate(), 50_000, 100, 51) == :passed(50, 101)
}

test "a peak far in the future has a day, and a cold greenhouse has none" {
  expect advise(steady_climate(), 50_000, 370_000, 0) == :cut_on(369_950)
  expect advise(climate_of([(0, 5)]), 50_000, 100, 0) == :too_cold
}

test "a day that has passed is too cold if a cut today would never ripen" {
  climate = climate_of(List.filled_by(64, day => (Int(day), if day < 50 { 25 } else { 5 })))
  expect advise(climate, 50_000, 70, 24) == :cut_on(24)
  expect advise(climate, 50_000, 70, 64) == :too_cold
}

type Mean = Int where 10 <= it <= 30

test "a batch that's cut as advised is ready across the peak" (means: List<Mean>) {
  climate = climate_of([(0, 18)] + List.filled_by(means.size, i => (i * 3 + 1, Int(means[i]))))
  :cut_on(cut) = advise(climate, 50_000, 100, 0) else panic("100 days are enough at 10 °C")
  expect forecast.prospect(new_batch(cut, 10), climate, 50_000, cut) is :ready(window, _)
    and window.first <= 100 <= window.last
}
