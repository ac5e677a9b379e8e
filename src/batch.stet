// The shoots that one day's cuts started, in one greenhouse and of one variety.
import ./calendar { Day, date_text }

pub data BatchId { greenhouse: Text, variety: Text, started: Day }
pub BatchId is Ordered

pub BatchId is Shown {
  fn text(self) -> Text {
    "the {@variety} batch of {date_text(@started)} in {@greenhouse}"
  }
}

// Stems that were harvested on one day, or are expected on it.
pub data Lot { day: Day, stems: Size }

pub type Batch {
  pub readonly id: BatchId,
  pub readonly shoots: Size,
  pub readonly growing: Size,
  pub readonly harvested: Size = 0,
  pub readonly lost: Size = 0,
  pub readonly harvests: List<Lot> = [],
  pub readonly last_counted: Day? = none,
}
  // Every shoot is growing, harvested or lost.
  claim @shoots == @growing + @harvested + @lost
  claim @harvested == @harvests.sum(lot => lot.stems)
  claim every method { @shoots == old @shoots }

pub fn Batch.new(take id: BatchId, shoots: Size) -> Batch {
  claim result.shoots == shoots and result.growing == shoots

  Batch { id, shoots, growing: shoots }
}

pub fn Batch.unharvested(self) -> Size { @shoots - @harvested }

pub fn Batch.is_finished(self) -> Bool { @growing == 0 }

// Returns false if the batch hasn't that many shoots left. Stems in hand outweigh a bud count that
// was too low, so any beyond those growing come back from the lost.
pub fn Batch.harvest(edit self, day: Day, stems: Size) -> Bool {
  claim result == (old @harvested + stems <= @shoots)
  claim if result {
    @harvested == old @harvested + stems and @growing == max(old @growing - stems, 0)
  } else {
    self == old self
  }

  if stems > @unharvested() { return false }
  from_growing = min(stems, @growing)
  @growing -= from_growing
  @lost -= stems - from_growing
  @harvested += stems
  @harvests.push(Lot { day, stems })
  true
}

// Records how many shoots are still growing, so the rest of the unharvested ones are lost. Returns
// false if the batch hasn't that many left.
pub fn Batch.count_buds(edit self, day: Day, buds: Size) -> Bool {
  claim result == (@harvested + buds <= @shoots)
  claim if result { @growing == buds and @harvested == old @harvested } else { self == old self }

  left = @unharvested()
  if buds > left { return false }
  @growing = buds
  @lost = left - buds
  @last_counted = day
  true
}
