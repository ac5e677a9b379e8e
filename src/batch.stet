// The shoots that one day's cuts started, in one greenhouse and of one variety.
import ./calendar { Day, date_text }
import ./records { LossPercent }

// A batch that's mostly harvested closes once it has had no harvest or count for this many days.
const days_until_closing = 14

pub data BatchId { greenhouse: Text, variety: Text, started: Day }
pub BatchId is Ordered

pub BatchId is Shown {
  fn text(self) -> Text {
    "the {@variety} batch of {date_text(@started)} in {@greenhouse}"
  }
}

// Stems that were harvested on one day, or are expected on it.
pub data Lot { day: Day, stems: Size }

pub type Batch {
  pub readonly id: BatchId,
  pub readonly shoots: Size,
  pub readonly growing: Size,
  pub readonly harvested: Size = 0,
  pub readonly lost: Size = 0,
  pub readonly harvests: List<Lot> = [],
  pub readonly last_counted: Day? = none,
  pub readonly lost_at_closing: Size = 0,  // These are among the lost.
}
  // Every shoot is growing, harvested or lost.
  claim @shoots == @growing + @harvested + @lost
  claim @harvested == @harvests.sum(lot => lot.stems)
  claim every method { @shoots == old @shoots }

pub fn Batch.new(take id: BatchId, shoots: Size) -> Batch {
  claim result.shoots == shoots and result.growing == shoots

  Batch { id, shoots, growing: shoots }
}

pub fn Batch.unharvested(self) -> Size { @shoots - @harvested }

pub fn Batch.is_finished(self) -> Bool { @growing == 0 }

pub fn Batch.is_closed(self) -> Bool { @lost_at_closing > 0 }

pub fn Batch.last_harvest(self) -> Day? { @harvests.max_by(lot => lot.day)?.day }

// A visit is a harvest or a bud count.
pub spec fn has_no_visit_from(batch: Batch, first: Int) -> Bool {
  (every lot in batch.harvests { lot.day < first })
    and (if batch.last_counted is some(day) { day < first })
}

// The day of the latest harvest or count.
pub fn Batch.last_visit(self) -> Day? {
  claim every first: Int {
    has_no_visit_from(self, first) == (if result is some(day) { day < first })
  }

  harvested = @last_harvest() else return @last_counted
  max(harvested, @last_counted else harvested)
}

pub spec fn likely_stems(batch: Batch, loss: Int) -> Int {
  if batch.last_counted is not none { return batch.growing }
  max(batch.growing - batch.shoots * loss / 100, 0)
}

// The stems that are still to be expected, at its variety's loss. A bud count has taken the loss
// off already.
pub fn Batch.likely(self, loss: LossPercent) -> Size {
  claim result == likely_stems(self, loss)
  claim result <= @growing

  // No loss is taken off twice.
  claim if @last_counted is not none { result == @growing }

  allowance = if @last_counted is none { @shoots * loss / 100 } else { 0 }
  max(@growing - allowance, 0)
}

// Returns false if the batch hasn't that many shoots left. Stems in hand outweigh a bud count that
// was too low, so any beyond those growing come back from the lost.
pub fn Batch.harvest(edit self, day: Day, stems: Size) -> Bool {
  claim result == (old @harvested + stems <= @shoots)
  claim if result {
    @harvested == old @harvested + stems and @growing == max(old @growing - stems, 0)
  } else {
    self == old self
  }

  if stems > @unharvested() { return false }
  from_growing = min(stems, @growing)
  @growing -= from_growing
  @lost -= stems - from_growing
  @harvested += stems
  @harvests.push(Lot { day, stems })
  true
}

// Records how many shoots are still growing, so the rest of the unharvested ones are lost. Returns
// false if the batch hasn't that many left.
pub fn Batch.count_buds(edit self, day: Day, buds: Size) -> Bool {
  claim result == (@harvested + buds <= @shoots)
  claim if result { @growing == buds and @harvested == old @harvested } else { self == old self }

  left = @unharvested()
  if buds > left { return false }
  @growing = buds
  @lost = left - buds
  @last_counted = day
  true
}

// Whether a batch with this many shoots growing has to close.
pub spec fn is_due_to_close(batch: Batch, growing: Int, today: Day) -> Bool {
  0 < growing <= batch.harvested
    and (every lot in batch.harvests { lot.day + 14 <= today })
    and (if batch.last_counted is some(day) { day + 14 <= today })
}

// Call this after all of the batch's harvests and counts, so that a late one undoes a closing.
pub fn Batch.close_if_due(edit self, today: Day) {
  claim if is_due_to_close(old self, old @growing, today) {
    @growing == 0 and @lost_at_closing == old @growing
  } else {
    self == old self
  }

  claim @id == old @id and @harvests == old @harvests and @last_counted == old @last_counted

  if @is_finished() or @growing > @harvested { return }
  last_visit = @last_visit() else panic("stems were harvested")
  if today - last_visit < days_until_closing { return }
  @lost_at_closing = @growing
  @lost += @growing
  @growing = 0
}
