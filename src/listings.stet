// The tables that show what the outlook is worked out from.
import unicode
import ./calendar { date_text, span_text }
import ./farm { Farm }
import ./forecast { Prospect }
import ./report
import ./scope { Scope }
import ./warmth { Degrees, Warmth }

fn degree_days(amount: Warmth) -> Text { Degrees.units(amount).text() }

pub fn batches(state: Farm, with_finished: Bool, scope: Scope) -> Text {
  var rows: List<List<Text>> = [
    [
      "Greenhouse", "Variety", "Batch", "Shoots", "Growing", "Harvested", "Lost", "Likely", "Ready",
      "Warmth",
    ],
  ]

  for batch in state.batches {
    if not scope.shows(batch.id.variety) { continue }
    if batch.is_finished() and not with_finished { continue }
    var row: List<Text> = [batch.id.greenhouse, batch.id.variety, date_text(batch.id.started)]
    for count in [batch.shoots, batch.growing, batch.harvested, batch.lost, state.likely(batch)] {
      row.push(count.with_commas())
    }

    if batch.is_closed() {
      row.push("closed")
    } else if not batch.is_finished() {
      climate = state.climate(batch.id.greenhouse)
      through = max(climate.last_credited_day(state.today), batch.id.started)
      estimated = climate.estimated_days(batch.id.started, through)
      row.push(prospect_text(state.prospect(batch)))
      row.push(degree_days(climate.gathered(batch.id.started, through)))
      if estimated > 0 { row.push("{estimated.with_noun("day")} estimated") }
    }

    rows.push(row)
  }

  unicode.format_table(rows, [
    :left,
    :left,
    :left,
    :right,
    :right,
    :right,
    :right,
    :right,
    :left,
    :right,
  ])
}

fn prospect_text(prospect: Prospect) -> Text {
  match prospect {
    :ready(window, _) => span_text(window.first, window.last)
    :overdue => "overdue"
    :too_cold => "too cold"
  }
}

pub fn varieties(state: Farm) -> Text {
  sections: List<Text> = [needs(state), losses(state), early_batches(state)]
  sections.filter(section => not section.is_empty()).join("\n")
}

fn needs(state: Farm) -> Text {
  var rows: List<List<Text>> = [["Variety", "Guess", "Needs", "Learned from"]]
  for variety in state.needs.keys().sorted() {
    need = state.needs[variety]
    stems = need.lessons.sum(lesson => lesson.stems)
    evidence = "{need.lessons.size.with_noun("batch", "batches")}, {stems.with_noun("stem")}"
    rows.push([variety, degree_days(need.guess), degree_days(need.warmth), evidence])
  }

  unicode.format_table(rows, [:left, :right, :right])
}

fn losses(state: Farm) -> Text {
  var rows: List<List<Text>> = [["Variety", "Guess", "Loses", "Learned from"]]
  for variety in state.losses.keys().sorted() {
    loss = state.losses[variety]
    shoots = loss.lessons.sum(lesson => lesson.shoots)
    evidence = "{loss.lessons.size.with_noun("batch", "batches")}, {shoots.with_noun("shoot")}"
    rows.push([variety, "{loss.guess}%", "{loss.percent}%", evidence])
  }

  unicode.format_table(rows, [:left, :right, :right])
}

fn early_batches(state: Farm) -> Text {
  rows: List<List<Text>> =
    state.too_early.map(id => [id.greenhouse, id.variety, date_text(id.started)])
  report.section("Harvested too early to learn from; check the batch or the guess", rows)
}
