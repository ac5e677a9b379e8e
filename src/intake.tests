import ./helpers { date }
import ./sample_sheets { Sample, cuts, orders, samples, temperatures, varieties }

fn enter(edit saved: Records, given: [Sheet]) -> Receipt {
  enter_sheets(edit saved, given, date("2027-01-12"))
}

fn guesses(name: Str, rows: Str) -> Sheet { Sheet { name, text: varieties + rows } }

test "the receipt shows each value that was replaced, whatever the name's case" {
  var saved = Records {}
  _ = enter(edit saved, [guesses("a", "Athena,600\nRhodos,700\nUpper Class,650")])
  receipt = enter(edit saved, [guesses("b", "ATHENA,610\nRhodos,\nUpper Class,650\nAqua,5")])
  expect receipt.text().lines() == [
    "Records saved: 1 new, 2 corrected, 1 unchanged.",
    "  b:2: replaced 600 with 610",
    "  b:3: removed 700",
  ]
}

test "one run may repeat a record, but not give it two values" {
  var saved = Records {}
  expect enter(edit saved, [guesses("a", "Athena,600\nAthena,600")])
    == Receipt { added: 1, unchanged: 1 }
  expect enter(edit saved, [guesses("a", "Athena,600"), guesses("b", "Athena,610")]) fails Refusal {
    place: "b:2",
    reason: "a:2 has this record too; make them one row",
  }
}

test "two equal cuts in one run are refused" {
  var saved = Records {}
  text = cuts + "2027-01-02,GH1,Athena,,50\n".repeat(2)
  expect enter(edit saved, [Sheet { name: "a", text }]) fails Refusal { place: "a:3", .. }
}

test "two equal lines of a shipment in one run are refused, even from different sheets" {
  var saved = Records {}
  header = "order,variety,ships,stems,length\n"
  (short, long) = ("Riga,Athena,2027-01-14,200,50cm\n", "riga,Athena,2027-01-14,200,60cm\n")
  expect enter(edit saved, [Sheet { name: "a", text: header + short + long }]) fails Refusal {
    place: "a:3",
    reason: "a:2 has this record too; make them one row",
  }

  saved = Records {}
  apart = [Sheet { name: "a", text: header + short }, Sheet { name: "b", text: header + long }]
  expect enter(edit saved, apart) fails Refusal { place: "b:2", .. }
}

type Few = Int where 0 <= it <= 2

data DrawnRow { day: Few, stems: Few, is_shouted: Bool, starts_sheet: Bool }

// Sheets of shipments or of cuts, whose rows are for the same record if they have the same day.
fn sheets_of(rows: [DrawnRow], is_order: Bool) -> List<Sheet> {
  header = if is_order { orders } else { cuts }
  var given = List<Sheet>()
  for row in rows {
    if row.starts_sheet or given.is_empty() { given.push(Sheet { name: "a", text: header }) }
    day = "2027-01-1{row.day}"
    key = if is_order { "Riga,Athena,{day}" } else { "{day},GH1,Athena," }
    spelled = if row.is_shouted { key.upper_ascii() } else { key }
    given[given.size - 1].text.add("{spelled},{row.stems}\n")
  }

  given
}

test "a run saves the stems of every row, or is refused for naming a record twice" (
  earlier: Few,
  drawn: List<DrawnRow>,
) {
  is_order = each(true, false)
  rows = drawn.first_items(each(2, 3, 5))
  var saved = Records {}
  reading = Sheet { name: "t", text: temperatures + "2027-01-02,GH1,10,20" }
  _ = enter(edit saved, [guesses("v", "Athena,600"), reading])
  first = DrawnRow { day: 0, stems: earlier, is_shouted: false, starts_sheet: true }
  _ = enter(edit saved, sheets_of([first], is_order))
  _ = enter(edit saved, sheets_of(rows, is_order)) catch _ {
    expect rows.any(row => row.stems > 0 and rows.count(other => other.day == row.day) > 1)
    return
  }

  untouched = if rows.any(row => row.day == 0) { 0 } else { earlier }
  kept = saved.shipments.values() + saved.cuts.values()
  expect kept.sum(stems => Int(stems)) == untouched + rows.sum(row => Int(row.stems))
}

test "a shipment is replaced or removed alone" {
  var saved = Records {}
  weekly = "Oslo,Athena,2027-01-14,100\nOslo,Athena,2027-01-21,100\nOslo,Athena,2027-01-28,100"
  expect enter(edit saved, [Sheet { name: "a", text: orders + weekly }]).added == 3
  changes = "Oslo,Athena,2027-01-14,0\nOslo,Athena,2027-01-21,70"
  expect enter(edit saved, [Sheet { name: "b", text: orders + changes }]).text().lines() == [
    "Records saved: 0 new, 2 corrected, 0 unchanged.",
    "  b:2: removed 100",
    "  b:3: replaced 100 with 70",
  ]

  expect saved.shipments.map((key, stems) => "{key.ships} {stems}").sorted()
    == ["2027-01-21 70", "2027-01-28 100"]
}

test "any kind of record is corrected by a later run, but not within one" {
  Sample { header, row, correction, .. } = samples[each(0..samples.size)]
  var saved = Records {}
  both = Sheet { name: "a", text: "{header}\n{row}\n{correction}" }
  expect enter(edit saved, [both]) fails Refusal { place: "a:3", .. }

  saved = Records {}
  firsts = samples.map(sample => Sheet { name: "b", text: "{sample.header}\n{sample.row}" })
  _ = enter(edit saved, firsts)
  receipt = enter(edit saved, [Sheet { name: "c", text: "{header}\n{correction}" }])
  expect (receipt.added, receipt.corrected, receipt.remarks.size) == (0, 1, 1)
}

test "a new shipment is queried with the nearest date to come, and the earlier on a tie" {
  (day, nearest) = each((2, 12), (16, 12), (17, 20), (31, 20))
  var saved = Records {}
  dates = "A,Athena,2027-01-20,5\nA,Athena,2027-01-11,5\nA,Athena,2027-01-12,5"
  _ = enter(edit saved, [guesses("v", "Athena,600"), Sheet { name: "a", text: orders + dates }])
  row = "a,athena,2027-01-{day.zero_pad(2)},5"
  expect enter(edit saved, [Sheet { name: "b", text: orders + row }]).remarks
    == ["b:2: also ships on 2027-01-{nearest}; if it has moved, enter 0 stems for that date"]
}

test "a new shipment over 30 days old is saved, and queried for that alone" {
  (ships, query) = each(
    ("2026-12-13", "also ships on 2027-01-20; if it has moved, enter 0 stems for that date"),
    ("2026-12-12", "this date is over 30 days ago; if it's a slip, enter 0 stems for it"),
    ("1900-01-01", "this date is over 30 days ago; if it's a slip, enter 0 stems for it"),
  )

  var saved = Records {}
  _ = enter(edit saved, [Sheet { name: "a", text: orders + "A,Athena,2027-01-20,5" }])
  expect enter(edit saved, [Sheet { name: "b", text: orders + "A,Athena,{ships},7" }])
    == Receipt { added: 1, remarks: ["b:2: {query}"] }
  expect saved.shipments.values() == [5, 7]
}
