fn promise(order: Str, ships: Day, stems: Size) -> Promise {
  Promise { shipment: Shipment { order, variety: "Athena", ships }, stems }
}

fn shortfalls(supply: [(Day, Size)], promises: [Promise]) -> Text {
  allocate(Map.of_pairs(supply), promises)
    .map(cover => "{cover.shipment.order} {cover.short}")
    .join(", ")
}

test "stems go to the shipment that ships first, and on a tie to the first name" {
  expect shortfalls([(10, 100)], [promise("a", 11, 70), promise("b", 10, 70)]) == "b 0, a 40"
  expect shortfalls([(10, 100)], [promise("b", 10, 70), promise("a", 10, 70)]) == "a 0, b 40"
}

test "on a tie, names go as if they were in lower case" {
  name = each("de Ruiter", "De Ruiter")
  expect shortfalls([(10, 200)], [promise("Oslo", 10, 150), promise(name, 10, 150)])
    == "{name} 0, Oslo 100"
}

test "stems that are too old or not yet ready don't count" {
  expect shortfalls([(6, 50), (7, 1), (10, 2), (11, 50)], [promise("a", 10, 10)]) == "a 7"
  expect shortfalls([], [promise("a", 300_000, 10)]) == "a 10"
}

test "the oldest stems ship first, so that a later shipment isn't left short" {
  expect shortfalls([(7, 5), (10, 5)], [promise("a", 10, 5), promise("b", 13, 5)]) == "a 0, b 0"
}

type Small = Int where 0 <= it <= 8

test "matches handing out single stems day by day" (
  cut_days: List<Small>,
  drawn: List<(Small, Small)>,
) {
  promises = drawn.map(((ships, stems)) => promise("a", ships, stems))
  var cold_store = List<Int>(), expected = List<Int>()
  for today in 0..=8 {
    cold_store.retain(cut => today - cut < 4)
    for cut in cut_days {
      if cut == today { cold_store.push(cut) }
    }

    for due in promises.filter(each => each.shipment.ships == today) {
      var missing = 0
      for _ in 0..due.stems {
        if cold_store.is_empty() { missing += 1 } else { _ = cold_store.remove(0) }
      }

      expected.push(missing)
    }
  }

  var supply = Map<Day, Size>()
  for cut in cut_days { supply.get_or_insert(cut, 0) += 1 }
  expect allocate(supply, promises).map(cover => Int(cover.short)) == expected
}
