// What the farm has written down. Each record has a key, so entering it again can't count twice.
import json { Json }
import ./calendar { Date }
import ./warmth { Reading }

pub type Stems = Int where 0 <= it <= 1_000_000_000

// No greenhouse gathers more than this within the year that the forecast looks ahead.
pub type DegreeDays = Int where 1 <= it <= 25_000

// The share of a variety's shoots that never give a stem.
pub type LossPercent = Int where 0 <= it <= 90

pub data ReadingKey { date: Date, greenhouse: Text }

// `batch` is the day that the harvested batch started, or none if plants were cut back.
pub data CutKey { date: Date, greenhouse: Text, variety: Text, batch: Date? }
pub data CountKey { date: Date, greenhouse: Text, variety: Text, batch: Date }

// A Shipment as it's written down, with a date in place of a day's number. Saved farms have both.
pub data ShipmentKey { order: Text, variety: Text, ships: Date }
pub ShipmentKey is Json { order as "name" }

pub data Records {
  varieties: Map<Text, DegreeDays> = Map(),  // A first guess at the warmth from cut to harvest.
  readings: Map<ReadingKey, Reading> = Map(),
  cuts: Map<CutKey, Stems> = Map(),
  bud_counts: Map<CountKey, Stems> = Map(),
  shipments: Map<ShipmentKey, Stems> = Map(),
  holidays: Map<Text, Date> = Map(),       // The day on which the harvest should peak.
  losses: Map<Text, LossPercent> = Map(),  // A first guess, by variety.
}

pub Records is Json { shipments as "orders" }

// A key and its new value. With no value, it removes the record.
pub type Entry =
  | variety(Text, DegreeDays?)
  | reading(ReadingKey, Reading?)
  | cut(CutKey, Stems?)
  | bud_count(CountKey, Stems?)
  | shipment(ShipmentKey, Stems?)
  | holiday(Text, Date?)
  | loss(Text, LossPercent?)

// Two entries are about the same record if their removals are equal.
pub fn Entry.removal(self) -> Entry {
  match self {
    :variety(name, _) => :variety(name, none)
    :reading(key, _) => :reading(key, none)
    :cut(key, _) => :cut(key, none)
    :bud_count(key, _) => :bud_count(key, none)
    :shipment(key, _) => :shipment(key, none)
    :holiday(name, _) => :holiday(name, none)
    :loss(variety, _) => :loss(variety, none)
  }
}

pub type Change = added | unchanged | corrected(was: Text, now: Text) | removed(was: Text)

spec fn holds(records: Records, entry: Entry) -> Bool {
  match entry {
    :variety(name, warmth) => records.varieties.get(name) == warmth
    :reading(key, reading) => records.readings.get(key) == reading
    :cut(key, stems) => records.cuts.get(key) == stems
    :bud_count(key, buds) => records.bud_counts.get(key) == buds
    :shipment(key, stems) => records.shipments.get(key) == stems
    :holiday(name, peak) => records.holidays.get(name) == peak
    :loss(variety, percent) => records.losses.get(variety) == percent
  }
}

pub fn Records.enter(edit self, entry: Entry) -> Change {
  // The record has the new value and not a sum, and every other record is left alone.
  claim holds(self, entry)
  claim every other: Entry {
    other.removal() == entry.removal() or holds(self, other) == holds(old self, other)
  }

  // Entering a shipment never replaces or removes one for another day, order or variety.
  claim if entry is :shipment(key, _) {
    every other, stems in (old self).shipments {
      if other.ships != key.ships or other.order != key.order or other.variety != key.variety {
        @shipments.get(other) == stems
      }
    }
  }

  // A repeat changes nothing.
  claim (result is :unchanged) == holds(old self, entry)
  claim if result is :unchanged { self == old self }

  match entry {
    :variety(name, warmth) => set(edit @varieties, name, warmth)
    :reading(key, reading) => set(edit @readings, key, reading)
    :cut(key, stems) => set(edit @cuts, key, stems)
    :bud_count(key, buds) => set(edit @bud_counts, key, buds)
    :shipment(key, stems) => set(edit @shipments, key, stems)
    :holiday(name, peak) => set(edit @holidays, name, peak)
    :loss(variety, percent) => set(edit @losses, variety, percent)
  }
}

fn set<K: Key + Copy + Owned, V: Equal + Copy + Owned + Shown>(
  edit map: Map<K, V>,
  key: K,
  value: V?,
) -> Change {
  claim map.get(key) == value
  claim every other: K { other == key or map.get(other) == (old map).get(other) }
  claim (result is :unchanged) == ((old map).get(key) == value)
  claim if result is :unchanged { map == old map }

  now = value else {
    was = map.swap_remove(key) else return :unchanged
    return :removed("{was}")
  }

  change: Change = match map.get(key) {
    none => :added
    some(was) => if was == now { :unchanged } else { :corrected("{was}", "{now}") }
  }

  map[key] = now
  change
}

// Every name that the records introduce.
pub fn Records.names(self) -> Set<Text> {
  greenhouses = @readings.map((key, _) => key.greenhouse)
  Set.of(@varieties.keys() + @holidays.keys() + greenhouses + @shipments.map((key, _) => key.order))
}
