// Farms that earlier versions saved still open, oldest first.
import server/scenarios { read_file, write_file }
import /src/main { with_no_farm }
import /src/sample_sheets { buds, holidays, orders }
import ./grower { enter, has_row, roses, with_farm }

test "a farm that was saved without its warnings' dates keeps those warnings" with scenarios {
  with_no_farm(() => {
    key = `{"name":"A","variety":"Athena"}`
    records =
      `{"varieties":{"Athena":200},"orders":[[` + key + `,{"ships":"2027-01-10","stems":30}]]}`
    write_file("farm/farm.json", `{"records":` + records + `,"warned":[[` + key + `,30]]}`)
    for command in ["outlook", "update", "update"] {
      expect has_row(roses(2, command), "known 2027-01-10 A Athena 30 0 30")
    }
  })
}

// As the last build with one date for each order saved it.
const farm_of_version_2: List<Text> = [
  `{"stet_version":2,"records":{"varieties":{"Athena":200},`,
  `"readings":[[{"date":"2027-01-02","greenhouse":"GH1"},{"min":10.00,"max":20.00}]],`,
  `"cuts":[[{"date":"2027-01-01","greenhouse":"GH1","variety":"Athena"},100]],`,
  `"bud_counts":[[{"date":"2027-01-02","greenhouse":"GH1","variety":"Athena",`,
  `"batch":"2027-01-01"},70]],`,
  `"orders":[[{"name":"A","variety":"Athena"},{"ships":"2027-01-10","stems":30}],`,
  `[{"name":"B","variety":"Athena"},{"ships":"2027-01-22","stems":10}]],`,
  `"holidays":{"Genna":"2027-01-30"}},`,
  `"warned":[[{"name":"A","variety":"Athena","ships":20828},30]]}`,
]

test "a farm that was saved with one date for each order keeps its records and warnings"
    with scenarios {
  with_farm(() => {
    _ = enter(2, buds + "2027-01-02,GH1,Athena,2027-01-01,70")
    _ = enter(2, orders + "A,Athena,2027-01-10,30\nB,Athena,2027-01-22,10")
    _ = enter(2, holidays + "Genna,2027-01-30")
    entered_afresh = read_file("farm/farm.json")
    write_file("farm/farm.json", farm_of_version_2.join(""))
    expect has_row(roses(2, "update"), "known 2027-01-10 A Athena 30 0 30")
    expect read_file("farm/farm.json") == entered_afresh
  })
}

// As the last build with no losses saved it. One batch was left with 20 of its 100 shoots.
const farm_without_losses: List<Text> = [
  `{"stet_version":3,"records":{"varieties":{"Athena":100},`,
  `"readings":[[{"date":"2027-01-02","greenhouse":"GH1"},{"min":10.00,"max":20.00}]],`,
  `"cuts":[[{"date":"2027-01-01","greenhouse":"GH1","variety":"Athena"},100],`,
  `[{"date":"2027-01-11","greenhouse":"GH1","variety":"Athena","batch":"2027-01-01"},80]],`,
  `"bud_counts":[],"orders":[],"holidays":{}},"warned":[]}`,
]

test "a farm that was saved before losses learns one from its batches, though days are estimated"
    with scenarios {
  with_no_farm(() => {
    write_file("farm/farm.json", farm_without_losses.join(""))
    expect has_row(roses(25, "varieties"), "Athena 100.00 100.00 0 batches, 0 stems")
    expect has_row(roses(25, "varieties"), "Athena 0% 10% 1 batch, 100 shoots")
    expect has_row(roses(25, "update"), "GH1 Athena 72 shoots in 1 batch")
  })
}

// As this version saves it. A shipment has a date among the records, and a day's number among the
// warnings.
const farm_with_losses: List<Text> = [
  `{"stet_version":3,"records":{"varieties":{"Athena":200},"readings":[],"cuts":[],`,
  `"bud_counts":[],"orders":[[{"name":"A","variety":"Athena","ships":"2027-01-10"},30]],`,
  `"holidays":{},"losses":{"Athena":10}},`,
  `"warned":[[{"name":"A","variety":"Athena","ships":20828},30]]}`,
]

test "a farm that was saved with losses keeps its warnings, and is saved just as it was"
    with scenarios {
  with_no_farm(() => {
    write_file("farm/farm.json", farm_with_losses.join(""))
    expect has_row(roses(2, "update"), "known 2027-01-10 A Athena 30 0 30")
    expect read_file("farm/farm.json") == farm_with_losses.join("")
  })
}
