fn varieties(name: Str, rows: Str) -> Sheet { Sheet { name, text: "variety,warmth\n{rows}" } }

test "the receipt shows each value that was replaced, whatever the name's case" {
  var saved = Records {}
  _ = enter_sheets(edit saved, [varieties("a", "Athena,600\nRhodos,700\nUpper Class,650")])
  receipt =
    enter_sheets(edit saved, [varieties("b", "ATHENA,610\nRhodos,\nUpper Class,650\nAqua,5")])
  expect receipt.text().lines() == [
    "Records saved: 1 new, 2 corrected, 1 unchanged.",
    "  b:2: replaced 600 with 610",
    "  b:3: removed 700",
  ]
}

test "one run may repeat a record, but not give it two values" {
  var saved = Records {}
  expect enter_sheets(edit saved, [varieties("a", "Athena,600\nAthena,600")])
    == Receipt { added: 1, unchanged: 1 }
  expect enter_sheets(edit saved, [
    varieties("a", "Athena,600"),
    varieties("b", "Athena,610"),
  ]) fails Refusal { place: "b:2", reason: "a:2 has this record too; make them one row" }
}

test "two equal cuts in one run are refused" {
  var saved = Records {}
  text = "date,greenhouse,variety,batch,stems\n" + "2027-01-02,GH1,Athena,,50\n".repeat(2)
  expect enter_sheets(edit saved, [Sheet { name: "a", text }]) fails Refusal { place: "a:3", .. }
}
