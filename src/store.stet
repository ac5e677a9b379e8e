// The file that carries a farm from one run to the next.
import io
import json { Json }
import ./records { Records }
import ./warnings { Warned }

pub data Saved { records: Records, warned: Warned = Map() }
pub Saved is Json { is_saved = true }

pub data Damaged { message: Text }

fn file_in(folder: Path) -> Path { "{folder}/farm.json" }

pub fn exists(folder: Path) -> Bool { io.exists(file_in(folder)) }

// Returns none if nothing has been saved yet. A damaged file fails, so that it's never saved over.
pub fn load(folder: Path) -> Saved? {
  contents = io.read(file_in(folder)) catch io.Error { reason: :missing, .. } { return none }
  json.decode_saved<Saved>(contents) catch e {
    fail Damaged { message: "farm.json is damaged: {e}" }
  }
}

pub fn save(folder: Path, saved: Saved) { io.save(file_in(folder), json.encode(saved)) }

// Keeps other updates waiting until the result is dropped.
pub fn lock(folder: Path) -> io.Lock {
  io.make_folders(folder)
  io.lock("{folder}/")
}
