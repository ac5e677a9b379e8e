// The file that carries a farm from one run to the next.
import io
import json { Json }
import ./records { OrderKey, Records }
import ./warnings { Shipment, Warned }

pub data Saved { records: Records, warned: Warned = Map() }

pub Saved is Json {
  is_saved = true
  version = 2

  // Each shortfall was saved along with its order, which has the shipping date.
  fn upgrade(take old: SavedV1) -> Saved {
    shortfalls = old.warned.filter_map((key, short) => {
      promise = try old.records.orders.get(key)
      (Shipment { name: key.name, variety: key.variety, ships: promise.ships.day_number() }, short)
    })

    Saved { records: old.records, warned: Map.of_pairs(shortfalls) }
  }
}

data SavedV1 { records: Records, warned: Map<OrderKey, Size> = Map() }
pub SavedV1 is Json

pub data Damaged { message: Text }

fn file_in(folder: Path) -> Path { "{folder}/farm.json" }

pub fn exists(folder: Path) -> Bool { io.exists(file_in(folder)) }

// Returns none if nothing has been saved yet. A damaged file fails, so that it's never saved over.
pub fn load(folder: Path) -> Saved? {
  contents = io.read(file_in(folder)) catch io.Error { reason: :missing, .. } { return none }
  json.decode_saved<Saved>(contents) catch e {
    fail Damaged { message: "farm.json is damaged: {e}" }
  }
}

pub fn save(folder: Path, saved: Saved) { io.save(file_in(folder), json.encode(saved)) }

// Keeps other updates waiting until the result is dropped.
pub fn lock(folder: Path) -> io.Lock {
  io.make_folders(folder)
  io.lock("{folder}/")
}
