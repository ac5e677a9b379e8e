// Compares whole receipts with a slow model of README.md's words. The rows are drawn from so few
// names and days that ties and near misses are common.
import random { Rng }
import ./intake { Sheet }
import ./ledger { Ledger, Rows, Subject, Value, date_of }

const today = 3

fn draw_subject(edit rng: Rng) -> Subject {
  variety = ledger.varieties[rng.below(2)]
  :shipment(if rng.below(4) == 0 { "Bern" } else { "Oslo" }, variety, rng.below(10))
}

fn draw_rows(edit rng: Rng) -> Rows {
  var rows: Rows = Map()
  for _ in 0..rng.below(24) {
    stems = rng.below(3)
    rows[draw_subject(edit rng)] = if stems == 0 { none } else { Value { amount: stems } }
  }

  rows
}

fn expected_query(book: Ledger, rows: Rows, added: Subject) -> Text? {
  unnamed = book.records.keys().filter(subject => not rows.has(subject))
  :shipment(name, variety, day) = added else return none
  for distance in 1..10 {
    for other in [day - distance, day + distance] {
      if other >= today and unnamed.has(:shipment(name, variety, other)) {
        return "also ships on {date_of(other)}; if it has moved, enter 0 stems for that date"
      }
    }
  }

  none
}

fn expected_receipt(book: Ledger, rows: Rows) -> List<Text> {
  var added = 0, corrected = 0, remarks = List<Text>()
  for at, row in rows.entry_list() {
    (saved, given) = (book.amount(row.key), row.value?.amount)
    if saved == given { continue }
    if saved is some(was) {
      corrected += 1
      remark = if given is some(now) { "replaced {was} with {now}" } else { "removed {was}" }
      remarks.push("  {at}:2: {remark}")
    } else {
      added += 1
      if expected_query(book, rows, row.key) is some(query) { remarks.push("  {at}:2: {query}") }
    }
  }

  unchanged = rows.size - added - corrected
  ["Records saved: {added} new, {corrected} corrected, {unchanged} unchanged."] + remarks
}

// Checks three drawn runs, and returns their receipts.
fn check_receipts(seed: u32) -> Text {
  var rng = random.new(seed), book = Ledger {}, saved = Records {}, printed = ""
  for _ in 0..3 {
    rows = draw_rows(edit rng)
    var given = List<Sheet>()
    for subject, value in rows {
      given.push(Sheet { name: "{given.size}", text: ledger.sheet_of(subject, value) })
    }

    receipt = intake.enter_sheets(edit saved, given, date_of(today)).text()
    expect receipt == expected_receipt(book, rows).join("\n")
    book = book.after(rows)
    printed.add(receipt)
  }

  printed
}

test "a receipt has just the replacements and queries that are due, in row order" (seed: u32) {
  _ = check_receipts(seed)
}

test "the drawn runs reach each kind of remark" {
  printed = List.filled_by(20, seed => check_receipts(u32(seed))).join("")
  wanted: List<Text> = ["replaced", "removed", "also ships"]
  expect wanted.filter(words => not printed.contains(words)) == []
}
