// Enters one run's sheets into the records.
import ./records { Change, Entry, Records }
import ./sheets { Spellings }

pub data Sheet { name: Text, text: Text }
pub data Refusal { place: Text, reason: Text }

// What a run changed. Each saved value that it replaced gets a line, since that may be a slip.
pub data Receipt { added: Int = 0, unchanged: Int = 0, replacements: List<Text> = [] }

// If this fails, the records are partly changed and mustn't be saved.
pub fn enter_sheets(edit saved: Records, given: [Sheet]) -> Receipt {
  var spellings = Spellings.new(saved.names().keys())
  var seen = Map<Entry, (Entry, Text)>(), receipt = Receipt {}
  for sheet in given {
    lines = sheets.parse(sheet.text, edit spellings) catch mistake {
      fail Refusal { place: "{sheet.name}:{mistake.line}", reason: mistake.message }
    }

    for line in lines {
      place = "{sheet.name}:{line.number}"
      subject = line.entry.removal()
      if seen.get(subject) is some((earlier, earlier_place)) and clashes(earlier, line.entry) {
        fail Refusal { place, reason: "{earlier_place} has this record too; make them one row" }
      }

      receipt.note(saved.enter(line.entry), place)
      seen[subject] = (line.entry, place)
    }
  }

  receipt
}

// Two equal cuts may be a morning's and an afternoon's, so keeping just one could lose stems.
fn clashes(earlier: Entry, later: Entry) -> Bool { earlier != later or later is :cut(_, some(_)) }

fn Receipt.note(edit self, change: Change, place: Str) {
  match change {
    :added => @added += 1
    :unchanged => @unchanged += 1
    :corrected(was, now) => @replacements.push("{place}: replaced {was} with {now}")
    :removed(was) => @replacements.push("{place}: removed {was}")
  }
}

pub Receipt is Shown {
  fn text(self) -> Text {
    counts = "{@added} new, {@replacements.size} corrected, {@unchanged} unchanged"
    (["Records saved: {counts}."] + @replacements).join("\n  ")
  }
}
