// Reads the farm's CSV sheets. A sheet's header says which kind of record it holds.
import csv
import time
import unicode
import ./calendar { Date }
import ./records {
  CountKey, CutKey, DegreeDays, Entry, LossPercent, ReadingKey, ShipmentKey, Stems,
}
import ./warmth { Celsius, Degrees, Reading }

table Kind     | columns: Str {
  varieties    | "variety,warmth"
  temperatures | "date,greenhouse,min,max"
  cuts         | "date,greenhouse,variety,batch,stems"
  buds         | "date,greenhouse,variety,batch,buds"
  orders       | "order,variety,ships,stems"
  holidays     | "holiday,peak"
  losses       | "variety,loss"
}

pub data Line { number: Int, entry: Entry }
pub data Mistake { line: Int, message: Text }

// The first spelling of each name, so that "gh1" doesn't become a second greenhouse beside "GH1".
pub type Spellings { by_key: Map<Text, Text> }

pub fn Spellings.new(names: [Text]) -> Spellings {
  Spellings { by_key: Map.of(names, name => (unicode.name_key(name), name)) }
}

fn Spellings.usual(edit self, name: Str) -> Text {
  @by_key.get_or_insert(unicode.name_key(name), name)
}

pub fn parse(text: Str, edit spellings: Spellings) -> List<Line> {
  parse_rows(text, edit spellings) catch csv.ParseError(e) {
    fail Mistake { line: e.line, message: "{e.kind.message()}" }
  }
}

fn parse_rows(text: Str, edit spellings: Spellings) -> List<Line> {
  separator = csv.guess_separator(text)
  var reader = csv.reader(text, separator)
  _ = reader.next()
  check_no_row_swallowed(reader, separator, reader.row.size)
  header = reader.row.map(name => name.trim().lower_ascii())
  kind = kind_of(header, reader.line)
  var lines = List<Line>()
  while reader.next() {
    check_no_row_swallowed(reader, separator, header.size)
    if reader.row.size != header.size {
      fail csv.ParseError { line: reader.line, kind: :wrong_cell_count }
    }

    if reader.row.all(cell => cell.is_blank()) { continue }
    row = Row { line: reader.line, header, cells: reader.row }
    lines.push(Line { number: row.line, entry: row.entry(kind, edit spellings) })
  }

  lines
}

// CSV takes all that's between two ditto marks for one cell, even if that's a row.
fn check_no_row_swallowed(reader: csv.Reader, separator: csv.Separator, columns: Size) {
  for cell in reader.row {
    if (cell.has('\n') or cell.has('\r'))
        and cell.bytes.count(byte => byte == separator) >= columns - 1 {
      message = "a quote may have swallowed a row; check for ditto marks"
      fail Mistake { line: reader.line, message }
    }
  }
}

// Only the kind's own columns are read, so the others may share a name.
fn kind_of(header: [Text], line: Int) -> Kind {
  kinds = Kind.all.filter(kind => kind.columns.split(',').all(column => header.has(column)))
  [only] = kinds else {
    choices = Kind.all.map(kind => "{kind.name} ({kind.columns})").join(", ")
    fail Mistake { line, message: "the header must fit just one kind of sheet: {choices}" }
  }

  for column in only.columns.split(',') {
    if header.count(name => name == column) > 1 {
      fail Mistake { line, message: "two columns are called {column}" }
    }
  }

  only
}

type Row { line: Int, header: [Text], cells: [Text] }

fn Row.entry(self, kind: Kind, edit spellings: Spellings) -> Entry {
  match kind {
    :varieties => :variety(spellings.usual(@name("variety")), @degree_days("warmth"))
    :temperatures => {
      key = ReadingKey { date: @date("date"), greenhouse: spellings.usual(@name("greenhouse")) }
      :reading(key, @reading())
    }
    :cuts => {
      key = CutKey {
        date: @date("date"),
        greenhouse: spellings.usual(@name("greenhouse")),
        variety: spellings.usual(@name("variety")),
        batch: @optional_date("batch"),
      }

      :cut(key, @stems())
    }
    :buds => {
      key = CountKey {
        date: @date("date"),
        greenhouse: spellings.usual(@name("greenhouse")),
        variety: spellings.usual(@name("variety")),
        batch: @date("batch"),
      }

      :bud_count(key, @count("buds"))
    }
    :orders => {
      key = ShipmentKey {
        order: spellings.usual(@name("order")),
        variety: spellings.usual(@name("variety")),
        ships: @date("ships"),
      }

      :shipment(key, @promised_stems())
    }
    :holidays => :holiday(spellings.usual(@name("holiday")), @optional_date("peak"))
    :losses => :loss(spellings.usual(@name("variety")), @loss_percent("loss"))
  }
}

fn Row.cell(self, column: Str) -> Str {
  at = @header.find_where(name => name == column) else panic("the header has its kind's columns")
  unicode.trim(@cells[at])
}

fn Row.expected(self, column: Str, wanted: Str) -> Mistake {
  Mistake { line: @line, message: "{column} must be {wanted}, not \"{@cell(column)}\"" }
}

fn Row.name(self, column: Str) -> Str {
  name = @cell(column)
  if name.is_empty() or name.char_list().any(letter => letter.is_unsafe_to_print()) {
    fail @expected(column, "a name on one line")
  }

  name
}

fn Row.date(self, column: Str) -> Date {
  date = time.Date.parse(@cell(column)) else fail @expected(column, "a date such as 2027-02-14")
  Date.of(date) else fail @expected(column, "in the years 1900 to 2999")
}

fn Row.optional_date(self, column: Str) -> Date? {
  if @cell(column).is_empty() { none } else { @date(column) }
}

fn Row.whole_number(self, column: Str) -> Int? {
  if @cell(column).is_empty() { return none }
  number = @cell(column).to_int() else fail @expected(column, "a whole number")
  number
}

fn Row.degree_days(self, column: Str) -> DegreeDays? {
  DegreeDays.of(try @whole_number(column)) else fail @expected(column, "from 1 to 25,000")
}

fn Row.loss_percent(self, column: Str) -> LossPercent? {
  LossPercent.of(try @whole_number(column)) else fail @expected(column, "from 0 to 90")
}

fn Row.count(self, column: Str) -> Stems? {
  Stems.of(try @whole_number(column)) else fail @expected(column, "from 0 to a billion")
}

// No stems is the same as no record.
fn Row.stems(self) -> Stems? {
  stems = try @count("stems")
  if stems == 0 { none } else { stems }
}

// A row that's only half filled in mustn't cancel a shipment.
fn Row.promised_stems(self) -> Stems? {
  if @cell("stems").is_empty() {
    fail @expected("stems", "a whole number, or 0 to cancel the shipment")
  }

  @stems()
}

fn Row.celsius(self, column: Str) -> Celsius {
  degrees = Degrees.read(@cell(column))
    else fail @expected(column, "a number with at most two decimal places")
  Celsius.of(degrees) else fail @expected(column, "from -50 to 70 °C")
}

fn Row.reading(self) -> Reading? {
  if @cell("min").is_empty() and @cell("max").is_empty() { return none }
  low = @celsius("min")
  high = @celsius("max")
  if low > high { fail @expected("min", "at most max") }
  Reading { min: low, max: high }
}
