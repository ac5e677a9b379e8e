// What the tests that run main share: the commands that a grower types, ways to read what they
// print, and the farms that tests of several rules start from.
import server/scenarios { run_command, write_file }
import /src/main { with_no_farm }
import /src/sample_sheets { buds, cuts, orders, temperatures, varieties }

pub fn on(day: Int, command: Str) -> Text { "--today 2027-01-{day.zero_pad(2)} {command}" }

// Runs a command that should succeed on this day of January, and returns what it printed.
pub fn roses(day: Int, command: Str) -> Text {
  result = run_command(on(day, command))
  expect (result.exit_code, result.stderr) == (0, "")
  result.stdout
}

pub fn enter(day: Int, sheet: Str) -> Text {
  write_file("new.csv", sheet)
  roses(day, "update new.csv")
}

// The lines that an update of these named sheets prints for one week.
pub fn week_with(day: Int, sheets: [(Text, Text)]) -> List<Text> {
  for (name, sheet) in sheets { write_file(name, sheet) }
  names = sheets.map(((name, _)) => name).join(" ")
  roses(day, "update {names} --weeks 1").lines().map(line => "{line}")
}

// The lines that aren't blank, without the padding between their columns.
pub fn rows_of(output: Str) -> List<Text> {
  output.lines().map(line => line.words().list().join(" ")).filter(row => not row.is_empty())
}

pub fn has_row(output: Str, row: Str) -> Bool { rows_of(output).has(row) }

// A sheet in which GH1 gets 10 degree-days on each of these days of January.
pub fn steady_days(first: Int, last: Int) -> Text {
  days = List.filled_by(last + 1 - first, at => "2027-01-{(first + at).zero_pad(2)},GH1,10,20\n")
  temperatures + days.join("")
}

// 100 shoots start on 1 January. They need 200 degree-days, and get 10 a day.
pub fn with_farm(scene: fn()) {
  with_no_farm(() => {
    _ = enter(2, varieties + "Athena,200")
    _ = enter(2, temperatures + "2027-01-02,GH1,10,20")
    _ = enter(2, cuts + "2027-01-01,GH1,Athena,,100")
    write_file("cuts.csv", cuts + "2027-01-03,GH1,Athena,,40")
    write_file("buds.csv", buds + "2027-01-04,GH1,Athena,2027-01-01,70")
    scene()
  })
}

// Starts a farm on 11 January from these cuts. They need 100 degree-days, and have had 10 a day.
pub fn with_quick_farm(cut_rows: [Text], other_sheets: Str, scene: fn(Text)) {
  with_no_farm(() => {
    write_file("v.csv", varieties + "Athena,100\n")
    write_file("t.csv", steady_days(1, 11))
    write_file("c.csv", cuts + cut_rows.join("\n"))
    write_file("o.csv", orders + "Oslo,Athena,2027-01-11,100\n")
    scene(roses(11, "update v.csv t.csv c.csv {other_sheets} --weeks 1"))
  })
}

// One batch is harvested at exactly half of the guess, one at less, and one row has no batch.
pub const hasty_harvests: List<Text> = [
  "2027-01-03,GH1,Athena,,100",
  "2027-01-06,GH1,Athena,,100",
  "2027-01-07,GH1,Athena,,900",
  "2027-01-11,GH1,Athena,2027-01-06,100",
  "2027-01-11,GH1,Athena,2027-01-07,900",
  "2027-01-11,GH1,Athena,,60",
]

// Starts a farm on this day with these orders, and 700 shoots that are ready from 8 to 14 January.
pub fn with_ripe_batch(day: Int, promised: Str, scene: fn([Text])) {
  december = List.filled_by(20, at => "2026-12-{at + 12},GH1,10,20\n")
  with_no_farm(() => scene(week_with(day, [
    ("varieties.csv", varieties + "Athena,300\n"),
    ("cuts.csv", cuts + "2026-12-12,GH1,Athena,,700\n"),
    ("temps.csv", steady_days(1, day) + december.join("")),
    ("orders.csv", promised),
  ])))
}

// An order for all of that batch.
pub const oslo = orders + "Oslo,Athena,2027-01-14,700\n"

// Its first two harvests, which are entered on 11 January.
pub const late_harvests =
  cuts + "2027-01-08,GH1,Athena,2026-12-12,100\n2027-01-09,GH1,Athena,2026-12-12,100\n"

// How the outlook then begins.
pub const week_after_late_harvests: List<Text> = [
  "Rose harvest outlook for 2027-01-11",
  "",
  "Expected stems per day",
  "  Variety  Jan 11  Jan 12  Jan 13  Jan 14  Jan 15  Jan 16  Jan 17  Total",
  "  Athena      125     125     125     125       0       0       0    500",
  "",
]
