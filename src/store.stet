// The file that carries a farm from one run to the next.
import io
import json { Json }
import ./calendar { Date }
import ./records { CountKey, CutKey, DegreeDays, ReadingKey, Records, ShipmentKey, Stems }
import ./shipment { Shipment }
import ./warmth { Reading }
import ./warnings { Warned }

pub data Saved { records: Records, warned: Warned = Map() }

pub Saved is Json {
  is_saved = true
  version = 3

  // Each order becomes one shipment.
  fn upgrade(take old: SavedV2) -> Saved {
    RecordsV1 { varieties, readings, cuts, bud_counts, orders: promises, holidays } =
      take old.records
    shipments = Map.of_pairs(promises.map((key, promise) => {
      (ShipmentKey { order: key.name, variety: key.variety, ships: promise.ships }, promise.stems)
    }))

    Saved {
      records: Records { varieties, readings, cuts, bud_counts, shipments, holidays },
      warned: old.warned,
    }
  }
}

data SavedV2 { records: RecordsV1, warned: Warned = Map() }

pub SavedV2 is Json {
  version = 2

  // Each shortfall was saved along with its order, which has the shipping date.
  fn upgrade(take old: SavedV1) -> SavedV2 {
    shortfalls = old.warned.filter_map((key, short) => {
      promise = try old.records.orders.get(key)
      ships = promise.ships.day_number()
      (Shipment { order: key.name, variety: key.variety, ships }, short)
    })

    SavedV2 { records: old.records, warned: Map.of_pairs(shortfalls) }
  }
}

data SavedV1 { records: RecordsV1, warned: Map<OrderKeyV1, Size> = Map() }
pub SavedV1 is Json

// In versions 1 and 2, an order had just one shipping date for each variety.
data OrderKeyV1 { name: Text, variety: Text }
data PromiseV1 { ships: Date, stems: Stems }

data RecordsV1 {
  varieties: Map<Text, DegreeDays> = Map(),
  readings: Map<ReadingKey, Reading> = Map(),
  cuts: Map<CutKey, Stems> = Map(),
  bud_counts: Map<CountKey, Stems> = Map(),
  orders: Map<OrderKeyV1, PromiseV1> = Map(),
  holidays: Map<Text, Date> = Map(),
}

pub data Damaged { message: Text }

fn file_in(folder: Path) -> Path { "{folder}/farm.json" }

pub fn exists(folder: Path) -> Bool { io.exists(file_in(folder)) }

// Returns none if nothing has been saved yet. A damaged file fails, so that it's never saved over.
pub fn load(folder: Path) -> Saved? {
  contents = io.read(file_in(folder)) catch io.Error { reason: :missing, .. } { return none }
  json.decode_saved<Saved>(contents) catch e {
    fail Damaged { message: "farm.json is damaged: {e}" }
  }
}

pub fn save(folder: Path, saved: Saved) { io.save(file_in(folder), json.encode(saved)) }

// Keeps other updates waiting until the result is dropped.
pub fn lock(folder: Path) -> io.Lock {
  io.make_folders(folder)
  io.lock("{folder}/")
}
