// The header of each kind of sheet, and a sample of its rows. They're typed here and not taken from
// sheets.stet, so that a slip there fails a test.
pub const varieties = "variety,warmth\n"
pub const losses = "variety,loss\n"
pub const temperatures = "date,greenhouse,min,max\n"
pub const cuts = "date,greenhouse,variety,batch,stems\n"
pub const buds = "date,greenhouse,variety,batch,buds\n"
pub const orders = "order,variety,ships,stems\n"
pub const holidays = "holiday,peak\n"

pub data Sample {
  header: Text,  // Without its line break.
  row: Text,
  correction: Text,  // A new value for the row's record, with its names in another case.
  value_count: Int,  // How many of the last cells are values. A shipment's date counts as one.
}

fn sample(header: Str, row: Str, correction: Str, value_count: Int = 1) -> Sample {
  Sample { header: header.trim(), row, correction, value_count }
}

pub const samples: List<Sample> = [
  sample(varieties, "Athena,600", "ATHENA,610"),
  sample(losses, "Athena,10", "athena,20"),
  sample(temperatures, "2027-01-02,GH1,10,20", "2027-01-02,gh1,10,21", value_count: 2),
  sample(cuts, "2027-01-02,GH1,Athena,,5", "2027-01-02,gh1,athena,,6"),
  sample(cuts, "2027-01-02,GH1,Athena,2026-12-01,5", "2027-01-02,gh1,athena,2026-12-01,6"),
  sample(buds, "2027-01-02,GH1,Athena,2026-12-01,5", "2027-01-02,gh1,athena,2026-12-01,3"),
  sample(orders, "Oslo,Athena,2027-02-01,5", "oslo,athena,2027-02-01,6", value_count: 2),
  sample(holidays, "Genna,2027-01-07", "GENNA,2028-01-08"),
]
