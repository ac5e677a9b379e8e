// The outlook, worked out slowly from a ledger by the rules in README.md and NOTES.md. It counts
// warmth a day at a time and hands out stems one by one, and imports none of the program's modules.
import ./ledger { Id, Ledger, date_of }

// Every day that a search of a year, from any day of a drawn season, can reach.
const first_day = -400
const last_day = 600

// How short each shipment was, by its day, name and variety.
pub type Shortfalls = Map<(Int, Text, Text), Int>

pub type Model {
  book: Ledger,
  warmth: Map<Text, List<Int>>,  // By greenhouse, for each day from first_day.
  needs: Map<Text, Int> = Map(),
  losses: Map<Text, Int> = Map(),
  only: Text? = none,  // The one variety that's shown.
}

pub fn Model.new(book: Ledger, only: Text?) -> Model {
  warmth = Map.of(ledger.greenhouses, greenhouse => (greenhouse, daily_warmth(book, greenhouse)))
  model = Model { book, warmth, only }
  needs = Map.of(ledger.varieties.filter(variety => book.records.has(:guess(variety))), variety => {
    (variety, model.learned_need(variety))
  })

  losses = Map.of(needs.keys(), variety => (variety, model.learned_loss(variety)))
  Model { ..model, needs, losses }
}

fn Model.hides(self, variety: Str) -> Bool { @only is some(name) and name != variety }

pub fn Model.shown_batches(self) -> List<Id> {
  @book.batches().filter(id => not @hides(id.variety))
}

fn daily_warmth(book: Ledger, greenhouse: Str) -> List<Int> {
  var measured = Map<Int, Int>()
  for day in -20..=book.today {
    if book.amount(:mean(greenhouse, day)) is some(mean) { measured[day] = max(mean - 5, 0) * 100 }
  }

  if measured.is_empty() { return [] }
  all = measured.values()
  var days = List<Int>(), passed = 0
  for day in first_day..last_day {
    sources = if passed == 0 { all.first_items(14) } else { all[..passed].last_items(14) }
    days.push(measured.get(day) else (sources.sum() / sources.size))
    if measured.has(day) { passed += 1 }
  }

  days
}

fn Model.gathered(self, id: Id, through: Int) -> Int {
  @warmth[id.greenhouse][id.started + 1 - first_day..through + 1 - first_day].sum()
}

fn Model.day_reaching(self, id: Id, warmth: Int) -> Int? {
  var total = 0
  for day in id.started + 1..=id.started + 365 {
    total += @warmth[id.greenhouse][day - first_day]
    if total >= warmth { return day }
  }

  none
}

fn Model.is_missing(self, greenhouse: Str, day: Int) -> Bool {
  not @book.records.has(:mean(greenhouse, day))
}

// The day of each stem that was harvested.
fn Model.picked(self, id: Id) -> List<Int> {
  var days = List<Int>()
  for day in id.started..=@book.today { days.grow_by(@book.amount(:harvest(id, day)) else 0, day) }
  days
}

// Finished, with under half of the guess for each stem that was harvested.
fn Model.is_too_early(self, id: Id) -> Bool {
  half = @book.records[:guess(id.variety)].amount * 50
  @book.growing(id) == 0 and @picked(id).sum(day => @gathered(id, day) - half) < 0
}

fn Model.learned_need(self, variety: Str) -> Int {
  var finished = List<(Int, Id)>()
  for id in @book.batches() {
    if id.variety != variety or @book.growing(id) > 0 { continue }
    last = @picked(id).max() else continue
    missing = span(id.started + 1, last).count(day => @is_missing(id.greenhouse, day))
    if missing * 4 <= last - id.started and not @is_too_early(id) { finished.push((last, id)) }
  }

  var evidence = List.filled(100, @book.records[:guess(variety)].amount * 100)
  finished.sort()
  for (_, id) in finished.last_items(20) {
    stems = @picked(id).map(day => @gathered(id, day))
    evidence.grow_by(stems.size, stems.sum() / stems.size)
  }

  evidence.sum() / evidence.size
}

fn Model.loss_teachers(self, variety: Str) -> List<Id> {
  finished = @book.batches().filter(id => id.variety == variety and @book.growing(id) == 0)
  sound = finished.filter(id => not @is_too_early(id) and @picked(id).size * 2 >= @book.shoots(id))
  sound.sorted_by(id => (@picked(id).max() else panic("half were picked"), id)).last_items(20)
}

// The lowest whole percent that allows for all that were lost.
fn Model.learned_loss(self, variety: Str) -> Int {
  var shoots = 100, lost = @book.amount(:loss(variety)) else 0, percent = 0
  for id in @loss_teachers(variety) {
    shoots += @book.shoots(id)
    lost += @book.shoots(id) - @picked(id).size
  }

  while percent * shoots < lost * 100 { percent += 1 }
  percent
}

pub fn Model.likely(self, id: Id) -> Int {
  if @book.last_counted(id) is not none { return @book.growing(id) }
  loss = @losses[id.variety]
  span(1, @book.growing(id)).count(shoot => shoot * 100 > loss * @book.shoots(id))
}

fn span(first: Int, last: Int) -> List<Int> {
  List.filled_by(max(last + 1 - first, 0), at => first + at)
}

// What's left of a batch's ready days, or none if it's too cold.
fn Model.ready_days(self, id: Id) -> List<Int>? {
  need = @needs[id.variety]
  opens = try @day_reaching(id, (need * 9).ceil_div(10))
  var closes = try @day_reaching(id, need * 11 / 10)
  if @book.last_counted(id) is some(day) { closes = max(closes, day + 3) }
  today = @book.today
  was_visited = @book.records.has(:harvest(id, today)) or @book.records.has(:count(id, today))
  span(opens, closes).filter(day => day > today or (day == today and not was_visited))
}

// The day of each stem that was harvested or is expected. Shoots are dealt from the last day back.
fn Model.stems(self, variety: Str) -> List<Int> {
  var stems = List<Int>()
  for id in @book.batches() {
    if id.variety != variety { continue }
    stems.append(@picked(id))
    days = (@ready_days(id) else continue).reversed()
    if days.is_empty() { continue }
    for shoot in 0..@likely(id) { stems.push(days[shoot % days.size]) }
  }

  stems.sorted()
}

// Each shipment's day, name, variety and stems, in the order that they're served.
fn Model.shipments(self) -> List<(Int, Text, Text, Int)> {
  var shipments = List<(Int, Text, Text, Int)>()
  for subject, value in @book.records {
    if subject is :shipment(name, variety, day) {
      shipments.push((day, name, variety, value.amount))
    }
  }

  shipments.sorted_by(((day, name, variety, _)) => (day, name.lower_ascii(), variety[..]))
}

fn Model.shortfalls(self) -> Shortfalls {
  var left = Map.of(@needs.keys(), variety => (variety, @stems(variety))), short: Shortfalls = Map()
  for (ships, name, variety, stems) in @shipments() {
    for _ in 0..stems {
      if left[variety].find_where(day => day <= ships <= day + 3) is some(oldest) {
        _ = left[variety].remove(oldest)
      } else {
        short.increment((ships, name, variety))
      }
    }
  }

  short
}

// What the next update goes by. This one counts, unless it hid a shipment that had gained no
// ground.
pub fn Model.remembered(self, warned: Shortfalls) -> Shortfalls {
  Map.of_pairs(@shortfalls().filter_map((key, short) => {
    if not @hides(key.2) { return (key, short) }
    was = try warned.get(key)
    (key, if short < was { short } else { was })
  }))
}

// The words of each line of a four-week outlook, apart from the dates that head its tables.
pub fn Model.outlook(self, warned: Shortfalls) -> List<Text> {
  ending = @only.map(name => ", {name} only") else ""
  sections: List<List<Text>> = [
    ["Rose harvest outlook for {date_of(@book.today)}{ending}", "Expected stems per day"],
    @weeks(),
    @threats(warned),
    @cutbacks(),
    titled("Still expected, but no harvest or count for 3 days", @unvisited()),
    titled("Overdue, and left out until their buds are counted", @left_out(List<Int>())),
    titled("Too cold to ripen within a year, and left out", @left_out(none)),
    titled("Days with no temperatures, whose warmth is estimated", @missing_days()),
  ]

  sections.flat_map(rows => rows)
}

fn titled(title: Str, rows: [Text]) -> List<Text> {
  if rows.is_empty() { [] } else { [title] + rows }
}

fn Model.weeks(self) -> List<Text> {
  supplies =
    @needs.keys().filter(variety => not @hides(variety)).map(variety => (variety, @stems(variety)))
  span(0, 3).flat_map(week => supplies.map(((variety, stems)) => {
    start = @book.today + week * 7
    counts = span(start, start + 6).map(day => stems.count(each => each == day))
    "{variety} {counts.map(count => "{count}").join(" ")} {counts.sum()}"
  }))
}

fn Model.threats(self, warned: Shortfalls) -> List<Text> {
  shortfalls = @shortfalls()
  var rows = List<Text>()
  for (ships, name, variety, stems) in @shipments() {
    if @hides(variety) { continue }
    short = shortfalls.get((ships, name, variety)) else continue
    was = warned.get((ships, name, variety)) else 0
    if short <= was and @book.today > ships + 7 { continue }
    status = if was == 0 { "NEW" } else if short > was { "WORSE" } else { "known" }
    remark = if ships < @book.today { " missed, or harvests not entered" } else { "" }
    rows.push("{status} {date_of(ships)} {name} {variety} {stems} {stems - short} {short}{remark}")
  }

  if rows.is_empty() { return ["Threatened orders: none"] }
  title = "Threatened orders: {rows.size} ({rows.count(row => row.starts_with("NEW"))} new)"
  titled(title, titled("Ships Order Variety Promised Covered Short", rows))
}

// One batch, started today, for each greenhouse and variety that has been cut.
fn Model.plantings(self) -> List<Id> {
  Set.of(@shown_batches().map(id => Id { ..id, started: @book.today })).keys()
}

fn Model.cutbacks(self) -> List<Text> {
  peak = @book.records.get(:holiday("Genna"))?.due else return []
  if peak < @book.today { return [] }
  var rows = @plantings().map(id => "{id.greenhouse} {id.variety} {@advice(id, peak)}")
  if rows.is_empty() {
    rows.push("No cuts in the past year show what is planted where.")
  }

  titled("When to cut back for Genna, to peak on {date_of(peak)}", rows)
}

fn Model.advice(self, cut_today: Id, peak: Int) -> Text {
  too_cold = "none too cold to ripen within a year"
  need = @needs[cut_today.variety]
  var cut = peak, total = 0
  while total < need {
    if cut == peak - 365 { return too_cold }
    total += @warmth[cut_today.greenhouse][cut - first_day]
    cut -= 1
  }

  if cut == @book.today { return "{date_of(cut)} TODAY" }
  if cut > @book.today {
    return "{date_of(cut)} in {(cut - @book.today).with_noun("day")}"
  }

  late = @day_reaching(cut_today, need) else return too_cold
  "{date_of(cut)} passed; a cut today peaks on {date_of(late)}"
}

fn Model.growing_batches(self) -> List<Id> { @shown_batches().filter(id => @book.growing(id) > 0) }

fn Model.left_out(self, days: List<Int>?) -> List<Text> {
  @likely_shoots(@growing_batches().filter(id => @likely(id) > 0 and @ready_days(id) == days))
}

fn Model.unvisited(self) -> List<Text> {
  @likely_shoots(@growing_batches().filter(id => {
    if @likely(id) == 0 or @ready_days(id) is none | some([]) { return false }
    opened = @day_reaching(id, (@needs[id.variety] * 9).ceil_div(10)) else panic("it ripens")
    @book.today - opened >= 3 and span(@book.today - 2, @book.today).all(day => {
      not @book.records.has(:harvest(id, day)) and not @book.records.has(:count(id, day))
    })
  }))
}

fn Model.likely_shoots(self, batches: [Id]) -> List<Text> {
  batches.group_by(id => "{id.greenhouse} {id.variety}").map((planting, ids) => {
    shoots = ids.sum(id => @likely(id))
    "{planting} {shoots.with_noun("shoot")} in {ids.size.with_noun("batch", "batches")}"
  })
}

fn Model.missing_days(self) -> List<Text> {
  @growing_batches().group_by(id => id.greenhouse).filter_map((greenhouse, ids) => {
    days = span(-20, @book.today - 1).filter(day => {
      @is_missing(greenhouse, day) and ids.any(id => id.started < day)
    })

    var text = ""
    for day in days {
      if not days.has(day - 1) {
        text.add("{if text.is_empty() { "" } else { "," }} {date_of(day)}")
      } else if not days.has(day + 1) {
        text.add(" to {date_of(day)}")
      }
    }

    if days.is_empty() { none } else { "{greenhouse}{text}" }
  })
}

// The Ready and Warmth columns of a batch's line.
pub fn Model.progress(self, id: Id) -> Text {
  if @book.has_closed(id) { return " closed" }
  if @book.growing(id) == 0 { return "" }
  ready: Text = match @ready_days(id) {
    none => "too cold"
    some([]) => "overdue"
    some([only]) => "{date_of(only)}"
    some(days) => "{date_of(days[0])} to {date_of(days[days.size - 1])}"
  }

  days = span(id.started + 1, @book.today)
    .filter(day => { day < @book.today or not @is_missing(id.greenhouse, day) })

  warmth = @gathered(id, id.started + days.size)
  missing = days.count(day => @is_missing(id.greenhouse, day))
  remark = if missing == 0 { "" } else { " {missing.with_noun("day")} estimated" }
  " {ready} {warmth / 100}.{(warmth % 100).zero_pad(2)}{remark}"
}

// The words of the lines that follow the table of each variety's warmth.
pub fn Model.losses_and_early_batches(self) -> List<Text> {
  rows = @losses.map((variety, percent) => {
    ids = @loss_teachers(variety)
    shoots = ids.sum(id => @book.shoots(id))
    evidence = "{ids.size.with_noun("batch", "batches")}, {shoots.with_noun("shoot")}"
    "{variety} {@book.amount(:loss(variety)) else 0}% {percent}% {evidence}"
  })

  ["Variety Guess Loses Learned from"] + rows + @early_batches()
}

fn Model.early_batches(self) -> List<Text> {
  early = @book.batches().filter(id => @is_too_early(id))
  rows = early.map(id => "{id.greenhouse} {id.variety} {date_of(id.started)}")
  titled("Harvested too early to learn from; check the batch or the guess", rows)
}
