// Compares whole receipts with a slow model of README.md's words. The rows are drawn from so few
// names and days that ties and near misses are common.
import random { Rng }
import ./intake { Sheet }
import ./ledger { Id, Ledger, Rows, Subject, Value, date_of }

const today = 3

fn draw_subject(edit rng: Rng) -> Subject {
  variety = ledger.varieties[rng.below(2)]
  is_rare = rng.below(4) == 0
  if rng.below(2) == 0 {
    day = if rng.below(4) == 0 { today - 29 - rng.below(4) } else { rng.below(10) }
    return :shipment(if is_rare { "Bern" } else { "Oslo" }, variety, day)
  }

  id = Id { greenhouse: if is_rare { "GH2" } else { "GH1" }, variety, started: rng.below(2) }
  age = rng.below(4)
  if age == 0 {
    :cut_back(id)
  } else {
    :harvest(Id { ..id, started: id.started - age }, id.started)
  }
}

fn draw_rows(edit rng: Rng) -> Rows {
  var rows: Rows = Map()
  for _ in 0..rng.below(48) {
    stems = rng.below(3)
    rows[draw_subject(edit rng)] = if stems == 0 { none } else { Value { amount: stems } }
  }

  rows
}

fn other_date(unnamed: Ledger, name: Str, variety: Str, day: Int) -> Text? {
  for distance in 1..50 {
    for other in [day - distance, day + distance] {
      if other >= today and unnamed.records.has(:shipment(name, variety, other)) {
        return "also ships on {date_of(other)}; if it has moved, enter 0 stems for that date"
      }
    }
  }

  none
}

fn same_cut(unnamed: Ledger, starts: Id, stems: Int) -> Text? {
  var batches = List<Text>()
  if unnamed.amount(:cut_back(starts)) == stems { batches.push("a blank batch") }
  for started in starts.started - 3..starts.started {
    if unnamed.amount(:harvest(Id { ..starts, started }, starts.started)) == stems {
      batches.push("{date_of(started)}")
    }
  }

  batch = try batches.first()
  "the same cut is saved under {batch}; if this corrects it, enter 0 stems for that one"
}

fn expected_query(book: Ledger, rows: Rows, added: Subject) -> Text? {
  stems = try rows[added]?.amount
  var unnamed = copy book
  unnamed.records.retain((subject, _) => not rows.has(subject))
  match added {
    :shipment(_, _, day) if day + 30 < today => {
      "this date is over 30 days ago; if it's a slip, enter 0 stems for it"
    }
    :shipment(name, variety, day) => other_date(unnamed, name, variety, day)
    :cut_back(id) => same_cut(unnamed, id, stems)
    :harvest(id, day) => same_cut(unnamed, Id { ..id, started: day }, stems)
    else => none
  }
}

fn expected_receipt(book: Ledger, rows: Rows) -> List<Text> {
  var added = 0, corrected = 0, remarks = List<Text>()
  for at, row in rows.entry_list() {
    (saved, given) = (book.amount(row.key), row.value?.amount)
    if saved == given { continue }
    if saved is some(was) {
      corrected += 1
      remark = if given is some(now) { "replaced {was} with {now}" } else { "removed {was}" }
      remarks.push("  {at}:2: {remark}")
    } else {
      added += 1
      if expected_query(book, rows, row.key) is some(query) { remarks.push("  {at}:2: {query}") }
    }
  }

  unchanged = rows.size - added - corrected
  ["Records saved: {added} new, {corrected} corrected, {unchanged} unchanged."] + remarks
}

// Checks three drawn runs, and returns their receipts.
fn check_receipts(seed: u32) -> Text {
  var rng = random.new(seed), book = Ledger {}, saved = Records {}, printed = ""
  for _ in 0..3 {
    rows = draw_rows(edit rng)
    var given = List<Sheet>()
    for subject, value in rows {
      given.push(Sheet { name: "{given.size}", text: ledger.sheet_of(subject, value) })
    }

    receipt = intake.enter_sheets(edit saved, given, date_of(today)).text()
    expect receipt == expected_receipt(book, rows).join("\n")
    book = book.after(rows)
    printed.add(receipt)
  }

  printed
}

test "a receipt has just the replacements and queries that are due, in row order" (seed: u32) {
  _ = check_receipts(seed)
}

test "the drawn runs reach each kind of remark" {
  printed = List.filled_by(20, seed => check_receipts(u32(seed))).join("")
  wanted: List<Text> = [
    "replaced", "removed", "also ships", "under a blank", "under 2027", "days ago",
  ]
  expect wanted.filter(words => not printed.contains(words)) == []
}
