import time
import ./batch { Batch, BatchId }
import ./calendar { Date, Day }
import ./warmth { Climate, Degrees, Reading }

// A greenhouse with these days and mean temperatures.
pub fn climate_of(means: [(Int, Int)]) -> Climate {
  Climate.new(Map.of(means, ((day, mean)) => {
    (Day(day), Reading { min: Degrees(mean - 5), max: Degrees(mean + 5) })
  }))
}

// A greenhouse that measures 10 degree-days on each of the days from 0 to 999.
pub fn steady_climate() -> Climate { climate_of(List.filled_by(1000, day => (Int(day), 15))) }

pub fn new_batch(started: Day, shoots: Size) -> Batch {
  Batch.new(BatchId { greenhouse: "GH1", variety: "Athena", started }, shoots)
}

pub fn date(text: Str) -> Date { time.Date.parse(text) else panic("that's a date") }
