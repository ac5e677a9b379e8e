// Takes drawn farms through a season of updates, and compares each answer with the slow model's.
import random { Rng }
import server/scenarios { CommandResult, read_file, run_command, write_file }
import /src/ledger { Ledger, Rows, date_of }
import /src/main { with_no_farm }
import /src/model { Model, Shortfalls }
import ./grower { rows_of }

// Runs a command on the ledger's day.
fn run_on(book: Ledger, command: Str) -> CommandResult {
  run_command("--today {date_of(book.today)} {command}")
}

// Writes a sheet for each row, and returns the command that enters them in a drawn order.
fn update_with(rows: Rows, edit rng: Rng) -> Text {
  var sheets = rows.map((subject, value) => ledger.sheet_of(subject, value))
  rng.shuffle(edit sheets)
  var command = "update --weeks 4"
  for at, sheet in sheets {
    write_file("{at}.csv", sheet)
    command.add(" {at}.csv")
  }

  command
}

// Every cut stem is one shoot of its day's batch, which is growing, harvested or lost.
fn check_batches(book: Ledger, plain: Model, printed: Str) {
  expect rows_of(printed)[1..] == plain.shown_batches().map(id => {
    (shoots, growing) = (book.shoots(id), book.growing(id))
    harvested = book.harvested(id, book.today)
    counts = "{shoots} {growing} {harvested} {shoots - growing - harvested} {plain.likely(id)}"
    "{id.greenhouse} {id.variety} {date_of(id.started)} {counts}{plain.progress(id)}"
  })
}

// The weeks' totals never come to more than is likely, or was harvested today.
fn check_expected_stems(book: Ledger, plain: Model, printed: Str) {
  for variety in ledger.varieties {
    weeks = rows_of(printed).filter(row => row.starts_with("{variety} "))
    promised = weeks.sum(row => row.words().last()?.to_int() else panic("it ends with a total"))
    own = book.batches().filter(id => id.variety == variety)
    expect promised
      <= own.sum(id => plain.likely(id) + (book.amount(:harvest(id, book.today)) else 0))
  }
}

// The rows of an update's outlook, without the dates above each week.
fn outlook_rows(printed: Str) -> List<Text> {
  rows_of(printed.cut_text("Records saved").0).filter(row => not row.starts_with("Variety "))
}

// Checks each of twenty drawn updates, and returns all that they printed. Each shows one variety
// with this chance in four.
fn check_season(seed: u32, chance_of_one: Int = 0) -> Text {
  var view_rng = random.new(~seed)
  var rng = random.new(seed), book = Ledger {}, warned: Shortfalls = Map(), printed = ""
  farm_file = "farm/farm.json"
  for turn in 0..20 {
    book.today += rng.below(7)
    rows = if turn == 0 {
      ledger.draw_first_rows(edit rng)
    } else {
      ledger.draw_rows(book, edit rng)
    }

    only: Text? = if view_rng.below(4) < chance_of_one {
      view_rng.choice(ledger.varieties)
    } else {
      none
    }

    option = only.map(name => " --variety {name.upper_ascii()}") else ""
    command = update_with(rows, edit rng) + option
    before = read_file(farm_file)
    result = run_on(book, command)
    printed.add(result.stdout + result.stderr)
    is_unknown = only is some(name) and not book.after(rows).records.has(:guess(name))
    if is_unknown or not book.after(rows).can_be_true() {
      expect (result.exit_code, result.stdout) == (1, "")
      expect read_file(farm_file) == before
      continue
    }

    expect (result.exit_code, result.stderr) == (0, "")
    book = book.after(rows)
    plain = Model.new(book, only)
    check_expected_stems(book, plain, result.stdout)
    expect outlook_rows(result.stdout) == plain.outlook(warned)
    warned = plain.remembered(warned)
    if rng.below(4) == 0 {
      saved = read_file(farm_file)
      expect run_on(book, command).stdout.ends_with("0 new, 0 corrected, {rows.size} unchanged.\n")
      expect read_file(farm_file) == saved
    }

    batches = run_on(book, "batches --all{option}").stdout
    check_batches(book, plain, batches)
    listed = run_on(book, "varieties").stdout
    expect rows_of(listed.cut_text("\n\n").1 else "") == plain.losses_and_early_batches()
    printed.add(batches + listed)
  }

  printed
}

test "a drawn farm keeps the rules through late, corrected and removed records" (seed: u32)
    with scenarios {
  set_time_limit(120s)
  with_no_farm(() => { _ = check_season(seed) })
}

test "a drawn farm keeps the rules when most of its updates show one variety" (seed: u32)
    with scenarios {
  set_time_limit(120s)
  with_no_farm(() => { _ = check_season(seed, 3) })
}

// Without this, a change to the draws could leave the tests above passing on empty farms.
test "the drawn farms reach each kind of warning, advice, correction and refusal" with scenarios {
  set_time_limit(120s)
  var printed = ""
  for seed in 0..8 { with_no_farm(() => printed.add(check_season(u32(seed)))) }

  wanted: List<Text> = [
    "NEW", "WORSE", "known", "missed", "TODAY", "passed", "too cold", "Overdue", "Too cold",
    "is estimated", ": replaced", ": removed", "shoots left", "no cuts started", "after today",
    "too early", "closed", "Still expected",
  ]

  expect wanted.filter(words => not printed.contains(words)) == []
}
