// Enters each drawn farm twice, with its names in different cases. The farms are crowded, so that
// shipments tie for stems and batches tie for a place among the last 20.
import random { Rng }
import unicode
import ./farm { Farm }
import ./helpers { date }
import ./intake { Sheet }
import ./outlook { Outlook }
import ./records { Records }
import ./sample_sheets
import ./shipment { Shipment }

// In the order that they're served. In capitals, ß is SS.
const customers: List<Text> = ["a_b", "ab", "de ruiter", "straße", "strauss", "zug", "åre", "ørje"]

fn spelled(name: Str, edit rng: Rng) -> Text {
  if rng.below(2) == 0 { unicode.upper(name) } else { name }
}

// Each shipment's day, name, variety and shortfall, as they're listed.
fn shortfalls(farm_seed: u32, case_seed: u32) -> List<(Int, Text, Text, Int)> {
  var rng = random.new(farm_seed), cases = random.new(case_seed)
  var guesses: Text = sample_sheets.varieties, readings: Text = sample_sheets.temperatures
  var cuts: Text = sample_sheets.cuts, orders: Text = sample_sheets.orders
  for at in 0..24 {
    house = spelled("house {at}", edit cases)
    for day in 1..=12 { readings.add("2027-01-{day.zero_pad(2)},{house},10,20\n") }
    cuts.add("2027-01-01,{house},athena,,100\n2027-01-16,{house},athena,,100\n")
    cuts.add("2027-01-{11 + rng.below(2)},{house},athena,2027-01-01,{50 + rng.below(51)}\n")
  }

  for variety in ["athena", "rhodos"] {
    guesses.add("{spelled(variety, edit cases)},100\n")
    for name in customers {
      stems = 1 + rng.below(600)
      orders.add("{spelled(name, edit cases)},{variety},2027-01-{26 + rng.below(2)},{stems}\n")
    }
  }

  var saved = Records {}
  today = date("2027-01-26")
  given = [guesses, readings, cuts, orders].map(text => Sheet { name: "a", text })
  _ = intake.enter_sheets(edit saved, given, today)
  Outlook.new(Farm.new(saved, today)).covers.map(cover => {
    Shipment { order, variety, ships } = cover.shipment
    name = customers.first_where(name => name == order or unicode.upper(name) == order)
      else panic("a name keeps its spelling")
    (Int(ships), name, unicode.lower(variety), Int(cover.short))
  })
}

test "no shortfall depends on the case of any name" (farm_seed: u32, case_seed: u32) {
  expect shortfalls(farm_seed, case_seed).sorted() == shortfalls(farm_seed, ~case_seed).sorted()
}

test "a day's shipments are listed as if in lower case" (farm_seed: u32, case_seed: u32) {
  listed = shortfalls(farm_seed, case_seed)
  expect listed.map(((ships, name, _, _)) => (ships, customers.find(name) else -1)).is_sorted()
}
