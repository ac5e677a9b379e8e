// Which varieties a run shows. The whole farm is worked out and saved, whatever is shown.
import unicode
import ./records { Records }

pub type Scope = whole_farm | only(variety: Text)

pub data UnknownVariety { name: Text }

// The variety with this name, spelled as it's saved, or the whole farm if no name is given.
pub fn Scope.named(name: Text?, records: Records) -> Scope {
  claim if succeeds { (result is :whole_farm) == (name is none) }
  claim if succeeds and result is :only(variety) { records.varieties.has(variety) }

  wanted = name else return :whole_farm
  key = unicode.name_key(wanted)
  for variety, _ in records.varieties {
    if unicode.name_key(variety) == key { return :only(variety) }
  }

  fail UnknownVariety { name: wanted }
}

pub fn Scope.shows(self, variety: Str) -> Bool {
  claim result == not (self is :only(other) and other != variety)

  match self {
    :whole_farm => true
    :only(shown) => variety == shown
  }
}
