import ./helpers { date }
import ./sample_sheets { Sample, buds, cuts, losses, samples, temperatures, varieties }

fn entries(text: Str) -> List<Entry> {
  var spellings = Spellings.new(["GH1"])
  parse(text, edit spellings).map(line => line.entry)
}

fn mistake(text: Str) -> Text {
  _ = entries(text) catch e { return "{e.line}: {e.message}" }
  "no mistake"
}

test "a sheet is read as a spreadsheet exports it, and a name keeps its first spelling" {
  key = ReadingKey { date: date("2027-01-02"), greenhouse: "GH1" }
  expect entries(
    "\u{feff}Max; MIN ;Note;Date;Greenhouse\r\n26.5; 9 ;fog;2027-01-02;gh1\r\n;;;;\r\n"
  ) == [:reading(key, Reading { min: 9, max: 26.5 })]
  expect entries(varieties + "ጽጌረዳ,600") == [:variety("ጽጌረዳ", 600)]
}

test "a logger's sheet may have a unit column after each temperature" {
  expect entries("date,greenhouse,min,unit,max,unit\n2027-01-02,GH1,10,C,20,C")
    == entries(temperatures + "2027-01-02,GH1,10,20")
}

test "a cut of no stems is a removal, but a count of no buds is a count" {
  expect entries(cuts + "2027-01-02,GH1,Athena,,0") is [:cut(_, none)]
  expect entries(temperatures + "2027-01-02,GH1,,") is [:reading(_, none)]
  expect entries(buds + "2027-01-02,GH1,Athena,2026-12-01,0") is [:bud_count(_, some(0))]
}

test "a loss is a whole percent from 0 to 90, on a sheet of its own" {
  expect entries(losses + "Athena,0\nRhodos,90") == [:loss("Athena", 0), :loss("Rhodos", 90)]
  for cell in ["-1", "91"] {
    expect mistake(losses + "Athena,{cell}") == "2: loss must be from 0 to 90, not \"{cell}\""
  }

  expect mistake(losses + "Athena,7.5") == `2: loss must be a whole number, not "7.5"`
  expect mistake("variety,warmth,loss\nAthena,600,10").starts_with("1: the header must fit")
}

test "a mistake gives its line and what was expected" {
  expect mistake("").starts_with("1: the header must fit just one kind of sheet: varieties (")
  expect mistake("date,greenhouse,variety,batch,stems,buds").starts_with("1: the header must fit")
  expect mistake(varieties + "Athena,0") == `2: warmth must be from 1 to 25,000, not "0"`
  expect mistake(varieties + "\n ,5") == `3: variety must be a name on one line, not ""`
  expect mistake(varieties + "\"Athena,5") == "2: a quote isn't closed"
  expect mistake(temperatures + "2027-02-30,GH1,9,20")
    == `2: date must be a date such as 2027-02-14, not "2027-02-30"`
  expect mistake(temperatures + "0227-01-02,GH1,9,20")
    == `2: date must be in the years 1900 to 2999, not "0227-01-02"`
  expect mistake(temperatures + "2027-01-02,GH1,-999,20")
    == `2: min must be from -50 to 70 °C, not "-999"`
  expect mistake(temperatures + "2027-01-02,GH1,21,20") == `2: min must be at most max, not "21"`
  expect mistake(temperatures + "2027-01-02,GH1,9,")
    == `2: max must be a number with at most two decimal places, not ""`
  expect mistake(cuts + "2027-01-02,GH1,Athena,,2.5")
    == `2: stems must be a whole number, not "2.5"`
  expect mistake(cuts + "2027-01-02,GH1,Athena,,-1")
    == `2: stems must be from 0 to a billion, not "-1"`
}

const swallowed = "a quote may have swallowed a row; check for ditto marks"

test "ditto marks on two lines are refused at the first" {
  rows = [
    "order,variety,ships,stems,notes",
    "Bern,Athena,2027-01-11,200,50cm",
    `Dubai,Athena,2027-01-11,50,"`,
    `Riga,Athena,2027-01-11,300,"`,
  ]

  expect mistake(rows.join("\n")) == "3: {swallowed}"
}

test "a damaged sheet is read or refused without a panic" (position: u8, byte: u8, is_cuts: Bool) {
  sheet = if is_cuts {
    cuts + "2027-01-02,GH1,\"Athena\",2026-11-10,250\n"
  } else {
    temperatures + "2027-01-02,GH1,-1.5,20\n"
  }

  var damaged = copy sheet.bytes
  damaged[Int(position) % sheet.size] = byte
  _ = mistake(damaged.utf8_lossy())
}

// Each kind of sheet, under each separator and line ending, with a column of notes in each place.
// `scene` gets its header and three rows, the notes' column, and the separator and ending.
fn with_each_sheet(scene: fn(List<List<Text>>, Int, Str, Str)) {
  Sample { header, row, .. } = samples[each(0..samples.size)]
  var lines = [header, row, row, row].map(line => line.split(',').map(cell => "{cell}"))
  notes = each(0..=lines[0].size)
  for edit cells in lines { cells.insert(notes, "note") }
  scene(lines, notes, each(",", ";", "\t", "|"), each("\n", "\r\n"))
}

fn sheet_of(lines: [List<Text>], separator: Str, ending: Str) -> Text {
  lines.map(cells => cells.join(separator)).join(ending)
}

test "wherever two lone quotes stand, the sheet is refused" (drawn: [(u8, u8); 2]) {
  set_time_limit(120s)
  with_each_sheet((lines, _, separator, ending) => {
    var marked = copy lines
    for (line, column) in drawn {
      marked[Int(line) % lines.size][Int(column) % lines[0].size] = `"`
    }

    expect entries(sheet_of(marked, separator, ending)) fails Mistake { .. }
  })
}

test "a note on several lines is refused just when it has a row's separators" {
  with_each_sheet((lines, notes, separator, ending) => {
    at = each(0, 2)
    needed = lines[0].size - 1
    other = if separator == "," { ";" } else { "," }
    var noted = copy lines
    for note in [
      "a{separator.repeat(needed - 1)}{ending}b",
      "a{separator.repeat(needed)}b",
      "a{other.repeat(needed)}{ending}b",
    ] {
      noted[at][notes] = "\"{note}\""
      expect entries(sheet_of(noted, separator, ending)) == entries(sheet_of(lines, ",", "\n"))
    }

    for line_break in [ending, "\r"] {
      noted[at][notes] = "\"a{separator}{line_break}b{separator.repeat(needed - 1)}\""
      expect mistake(sheet_of(noted, separator, ending)) == "{at + 1}: {swallowed}"
    }
  })
}

test "a row removes its record only by 0 stems or, unless it's a shipment, by blank values" {
  Sample { header, row, value_count, .. } = samples[each(0..samples.size)]
  columns = header.split(',').list()
  good = row.split(',').list()
  var cells = List<Text>(), blanks = 0, is_unreadable = false, has_no_stems = false
  for at, cell in good {
    if at < good.size - value_count {
      cells.push(cell)
      continue
    }

    written = each(cell, "", "soon", if columns[at] == "stems" { "0" } else { cell })
    if written == "" { blanks += 1 }
    if written == "soon" { is_unreadable = true }
    if written == "0" { has_no_stems = true }
    cells.push(written)
  }

  sheet = "{header}\n{cells.join(",")}"
  may_be_blank = columns[0] != "order" and blanks == value_count
  if is_unreadable or (blanks > 0 and not may_be_blank) {
    expect entries(sheet) fails Mistake { line: 2, .. }
  } else {
    whole = entries("{header}\n{row}")[0]
    expect whole != whole.removal()
    expect entries(sheet) == [if blanks > 0 or has_no_stems { whole.removal() } else { whole }]
  }
}

test "other columns change nothing, whatever they're called" (extras: List<(u8, u8)>) {
  Sample { header, row, .. } = samples[each(0..samples.size)]
  names: List<Text> = ["note", "Note", " note", "unit", "", " "]
  var columns = header.split(',').map(name => "{name}")
  var cells = row.split(',').map(cell => "{cell}")
  for (place, name) in extras {
    at = Int(place) % (columns.size + 1)
    columns.insert(at, names[Int(name) % names.size])
    cells.insert(at, "7")
  }

  expect entries("{columns.join(",")}\n{cells.join(",")}") == entries("{header}\n{row}")
}

test "a sheet is refused if it's unclear which cell holds a value" {
  Sample { header, row, .. } = samples[each(0..samples.size)]
  columns = header.split(',').list()
  again = columns[each(0..columns.size)].upper_ascii()
  expect entries("{header},{again}\n{row},7") fails Mistake { line: 1, .. }

  // A number such as 1,200 would be read as 1.
  expect entries("{header}\n{row},200") fails Mistake { line: 2, .. }
  expect entries("note,{header}\n{row}") fails Mistake { line: 2, .. }
}
