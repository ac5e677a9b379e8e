// Queries a new record that may have a mistyped date, or have been meant to take the place of a
// saved one. It could be true, so it's kept.
import ./calendar { Date }
import ./records { CutKey, Entry, Records, ShipmentKey, Stems }

// A new shipment that's older than this may have the wrong year, and old stems could cover it.
const days_until_old = 30

// The saved records that a row may have been meant to correct.
pub type Queries {
  today: Date,
  ship_dates: Map<(Text, Text), List<Date>>,  // By order and variety, in date order.
  batches: Map<Cut, Date?>,                   // The blank one, or else the earliest.
}

// All that a cut's row says, apart from its batch.
type Cut { date: Date, greenhouse: Text, variety: Text, stems: Stems }

fn Cut.new(key: CutKey, stems: Stems) -> Cut {
  Cut { date: key.date, greenhouse: key.greenhouse, variety: key.variety, stems }
}

// A record that a row of this run names has been seen to, so it's left out.
pub fn Queries.new(saved: Records, today: Date, is_named: fn(Entry) -> Bool) -> Queries {
  var ship_dates = Map<(Text, Text), List<Date>>()
  for key, _ in saved.shipments {
    if key.ships < today or is_named(:shipment(key, none)) { continue }
    ship_dates.get_or_insert((key.order, key.variety), []).push(key.ships)
  }

  for _, edit dates in ship_dates { dates.sort() }

  var batches = Map<Cut, Date?>()
  for key, stems in saved.cuts {
    if is_named(:cut(key, none)) { continue }
    edit first = batches.get_or_insert(Cut(key, stems), key.batch)
    if first is some(earliest) { first = key.batch.map(batch => min(batch, earliest)) }
  }

  Queries { today, ship_dates, batches }
}

pub fn Queries.about(self, added: Entry) -> Text? {
  match added {
    :shipment(key, _) => @about_shipment(key)
    :cut(key, some(stems)) => @about_cut(Cut(key, stems))
    else => none
  }
}

fn Queries.about_cut(self, cut: Cut) -> Text? {
  batch = try @batches.get(cut)
  name = batch.map(date => "{date}") else "a blank batch"
  "the same cut is saved under {name}; if this corrects it, enter 0 stems for that one"
}

fn Queries.about_shipment(self, key: ShipmentKey) -> Text? {
  if @today.day_number() - key.ships.day_number() > days_until_old {
    return "this date is over {days_until_old} days ago; if it's a slip, enter 0 stems for it"
  }

  other = try nearest(try @ship_dates.get((key.order, key.variety)), key.ships)
  "also ships on {other}; if it has moved, enter 0 stems for that date"
}

// The dates are in order, so the earlier one wins a tie.
fn nearest(dates: [Date], wanted: Date) -> Date? {
  next = dates.partition_point(date => date < wanted)
  neighbors = dates[..next].last_items(1) + dates[next..].first_items(1)
  neighbors.min_by(date => (date.day_number() - wanted.day_number()).abs())
}
