// Enters one run's sheets into the records.
import ./calendar { Date }
import ./queries { Queries }
import ./records { Change, Entry, Records }
import ./sheets { Spellings }

pub data Sheet { name: Text, text: Text }
pub data Refusal { place: Text, reason: Text }

// What a run changed. Each row that may be a slip gets a remark, in row order: one that replaced a
// saved value, or one that's queried.
pub data Receipt {
  added: Int = 0,
  corrected: Int = 0,
  unchanged: Int = 0,
  remarks: List<Text> = [],
}

type Entered { place: Text, entry: Entry, change: Change }

// If this fails, the records are partly changed and mustn't be saved.
pub fn enter_sheets(edit saved: Records, given: [Sheet], today: Date) -> Receipt {
  var spellings = Spellings.new(saved.names().keys())
  var rows = List<Entered>()
  var seen = Map<Entry, Int>()  // The position of each record's latest row.
  for sheet in given {
    lines = sheets.parse(sheet.text, edit spellings) catch mistake {
      fail Refusal { place: "{sheet.name}:{mistake.line}", reason: mistake.message }
    }

    for line in lines {
      place = "{sheet.name}:{line.number}"
      subject = line.entry.removal()
      if seen.get(subject) is some(at) and clashes(rows[at].entry, line.entry) {
        fail Refusal { place, reason: "{rows[at].place} has this record too; make them one row" }
      }

      seen[subject] = rows.size
      rows.push(Entered { place, entry: line.entry, change: saved.enter(line.entry) })
    }
  }

  // A later row can answer a query, so none is made until all have been entered.
  doubts = Queries.new(saved, today, subject => seen.has(subject))
  var receipt = Receipt {}
  for row in rows {
    receipt.count(row.change)
    remark: Text = match row.change {
      :added => doubts.about(row.entry) else continue
      :unchanged => continue
      :corrected(was, now) => "replaced {was} with {now}"
      :removed(was) => "removed {was}"
    }

    receipt.remarks.push("{row.place}: {remark}")
  }

  receipt
}

// Two equal cuts may be a morning's and an afternoon's, and two equal lines of an order may be for
// two lengths, so keeping just one could lose stems.
fn clashes(earlier: Entry, later: Entry) -> Bool {
  earlier != later or later is :cut(_, some(_)) | :shipment(_, some(_))
}

fn Receipt.count(edit self, change: Change) {
  match change {
    :added => @added += 1
    :unchanged => @unchanged += 1
    :corrected(_, _) | :removed(_) => @corrected += 1
  }
}

pub Receipt is Shown {
  fn text(self) -> Text {
    counts = "{@added} new, {@corrected} corrected, {@unchanged} unchanged"
    (["Records saved: {counts}."] + @remarks).join("\n  ")
  }
}
