import ./helpers { date }

test "a record is added, repeated, corrected and removed" {
  var records = Records {}
  key = ReadingKey { date: date("2027-01-02"), greenhouse: "GH1" }
  expect records.enter(:reading(key, Reading { min: 10, max: 20 })) == :added
  expect records.enter(:reading(key, Reading { min: 10, max: 20 })) == :unchanged
  expect records.enter(:reading(key, Reading { min: 10, max: 26.5 }))
    == :corrected("10 to 20 °C", "10 to 26.5 °C")
  expect records.enter(:reading(key, none)) == :removed("10 to 26.5 °C")
  expect records.enter(:reading(key, none)) == :unchanged
  expect records == Records {}
}

test "a cut-back and a harvest on the same day are separate records" {
  var records = Records {}
  key = CutKey { date: date("2027-01-02"), greenhouse: "GH1", variety: "Athena", batch: none }
  expect records.enter(:cut(key, 5)) == :added
  expect records.enter(:cut(CutKey { ..key, batch: date("2026-11-10") }, 5)) == :added
}
