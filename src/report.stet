// Puts the outlook into words and tables.
import unicode
import ./allocation { Cover }
import ./batch { BatchId }
import ./calendar { Day, date_text, short_text, span_text }
import ./cutback { Advice }
import ./farm { Farm, Holiday }
import ./forecast { Prospect }
import ./outlook { Outlook }
import ./scope { Scope }
import ./warnings { Status, Warned, Warning }

pub fn text(state: Farm, ahead: Outlook, warned: Warned, weeks: Int, scope: Scope) -> Text {
  ending: Text = if scope is :only(variety) { ", {variety} only" } else { "" }
  awaited = awaited_batches(state, scope)
  sections: List<Text> = [
    "Rose harvest outlook for {date_text(state.today)}{ending}\n",
    expected_stems(ahead, state.today, weeks, scope),
    threatened_orders(warnings.to_give(ahead.covers, warned, state.today, scope), state.today),
    state.holidays.map(holiday => cutbacks(state, holiday, scope)).join("\n"),
    section(
      "Still expected, but no harvest or count for 3 days",
      likely_shoots(awaited, prospect => prospect.is_unvisited()),
    ),
    section(
      "Overdue, and left out until their buds are counted",
      likely_shoots(awaited, prospect => prospect is :overdue),
    ),
    section(
      "Too cold to ripen within a year, and left out",
      likely_shoots(awaited, prospect => prospect is :too_cold),
    ),
    estimated_days(state, scope),
  ]

  sections.filter(section => not section.is_empty()).join("\n")
}

// A section with no rows is left out.
pub fn section(title: Str, rows: [List<Text>], alignments: [unicode.Align] = []) -> Text {
  if rows.is_empty() { "" } else { "{title}\n{indented(rows, alignments)}" }
}

fn indented(rows: [List<Text>], alignments: [unicode.Align]) -> Text {
  table = unicode.format_table(rows, alignments)
  table.lines().map(line => "  {line}\n").join("")
}

// Each week is a table of its own, so the width doesn't grow with the farm.
fn expected_stems(ahead: Outlook, today: Day, weeks: Int, scope: Scope) -> Text {
  tables = List.filled_by(weeks, week => {
    days = List.filled_by(7, weekday => Day(today + week * 7 + weekday))
    var rows: List<List<Text>> = [["Variety"] + days.map(day => short_text(day)) + ["Total"]]
    for variety, supply in ahead.supplies {
      if not scope.shows(variety) { continue }
      stems = days.map(day => Int(supply.get(day) else 0))
      rows.push([variety] + (stems + [stems.sum()]).map(count => count.with_commas()))
    }

    indented(rows, [unicode.Align.left] + List.filled(8, unicode.Align.right))
  })

  "Expected stems per day\n" + tables.join("\n")
}

table status_text(status: Status) -> Str {
  :new   => "NEW"
  :worse => "WORSE"
  :known => "known"
}

fn threatened_orders(listed: [Warning], today: Day) -> Text {
  if listed.is_empty() { return "Threatened orders: none\n" }
  var rows: List<List<Text>> = [["", "Ships", "Order", "Variety", "Promised", "Covered", "Short"]]
  for warning in listed {
    Cover { shipment, promised, short, .. } = warning.cover
    rows.push([
      status_text(warning.status),
      date_text(shipment.ships),
      shipment.order,
      shipment.variety,
      promised.with_commas(),
      (promised - short).with_commas(),
      short.with_commas(),
      if shipment.ships < today { "missed, or harvests not entered" } else { "" },
    ])
  }

  title = "Threatened orders: {listed.size} ({listed.count(warning => warning.status is :new)} new)"
  section(title, rows, [:left, :left, :left, :left, :right, :right, :right])
}

fn cutbacks(state: Farm, holiday: Holiday, scope: Scope) -> Text {
  var rows = List<List<Text>>()
  for (greenhouse, variety) in state.plantings() {
    if not scope.shows(variety) { continue }
    need = state.needs[variety].warmth
    advice = cutback.advise(state.climate(greenhouse), need, holiday.peak, state.today)
    rows.push([greenhouse, variety] + advice_cells(advice, state.today))
  }

  if rows.is_empty() {
    rows.push(["No cuts in the past year show what is planted where."])
  }

  section("When to cut back for {holiday.name}, to peak on {date_text(holiday.peak)}", rows)
}

fn advice_cells(advice: Advice, today: Day) -> List<Text> {
  match advice {
    :cut_on(day) if day == today => [date_text(day), "TODAY"]
    :cut_on(day) => [date_text(day), "in {(day - today).with_noun("day")}"]
    :passed(day, peak) => [date_text(day), "passed; a cut today peaks on {date_text(peak)}"]
    :too_cold => ["none", "too cold to ripen within a year"]
  }
}

// A batch that's shown and has likely stems.
type Awaited { id: BatchId, likely: Size, prospect: Prospect }

fn awaited_batches(state: Farm, scope: Scope) -> List<Awaited> {
  state.batches.filter_map(batch => {
    if not scope.shows(batch.id.variety) { return none }
    likely = state.likely(batch)
    if likely == 0 { return none }
    Awaited { id: batch.id, likely, prospect: state.prospect(batch) }
  })
}

// A row for each greenhouse and variety, which counts the batches that are listed.
fn likely_shoots(awaited: [Awaited], is_listed: fn(Prospect) -> Bool) -> List<List<Text>> {
  var shoots = Map<(Text, Text), List<Int>>()
  for batch in awaited {
    if not is_listed(batch.prospect) { continue }
    shoots.get_or_insert((batch.id.greenhouse, batch.id.variety), []).push(batch.likely)
  }

  var rows = List<List<Text>>()
  for (greenhouse, variety), counts in shoots {
    batches = counts.size.with_noun("batch", "batches")
    rows.push([greenhouse, variety, "{counts.sum().with_noun("shoot")} in {batches}"])
  }

  rows
}

fn estimated_days(state: Farm, scope: Scope) -> Text {
  var rows = List<List<Text>>()
  for greenhouse, gaps in outlook.missing_days(state, scope) {
    if gaps.is_empty() { continue }
    rows.push([greenhouse, gaps.map(((first, last)) => span_text(first, last)).join(", ")])
  }

  section("Days with no temperatures, whose warmth is estimated", rows)
}
