// What a run saves, and when it saves nothing. The tests of the farm's own rules that run main are
// in end_to_end/, in a file for each subject.
import server/scenarios {
  CommandResult, check_all_or_nothing, check_concurrent, read_file, run_command, write_file,
}
import ./end_to_end/grower { enter, on, oslo, roses, with_farm, with_ripe_batch }
import ./sample_sheets { cuts, orders, temperatures }

// Gives `scene` a simulated machine, on which each command that it runs is the real main.
pub fn with_no_farm(scene: fn()) { scenarios.run(main, autostart: false, scene) }

test "each run adds to the saved batches, and a repeat changes nothing" with scenarios {
  with_farm(() => {
    expect roses(4, "update cuts.csv buds.csv").ends_with("2 new, 0 corrected, 0 unchanged.\n")
    expect roses(4, "update buds.csv cuts.csv").ends_with("0 new, 0 corrected, 2 unchanged.\n")
    expect roses(4, "batches").lines() == [
      "Greenhouse  Variety  Batch       Shoots  Growing  Harvested  Lost  Likely  Ready                     Warmth",
      "GH1         Athena   2027-01-01     100       70          0    30      70  2027-01-19 to 2027-01-23   20.00  1 day estimated",
      "GH1         Athena   2027-01-03      40       40          0     0      40  2027-01-21 to 2027-01-25    0.00",
    ]
  })
}

test "a run with a bad row, a conflict or a missing sheet saves nothing" with scenarios {
  with_farm(() => {
    before = read_file("farm/farm.json")
    write_file("row.csv", cuts + "2027-01-04,GH1,Athena,,many")
    write_file("name.csv", cuts + "2027-01-04,GH7,Athena,,5")
    for (sheet, message) in [
      ("row.csv", `row.csv:2: stems must be a whole number, not "many"`),
      ("name.csv", "the Athena batch of 2027-01-04 in GH7: GH7 has no temperatures"),
      ("gone.csv", `"gone.csv": no such file or folder`),
    ] {
      expect run_command(on(4, "update cuts.csv {sheet}"))
        == CommandResult { exit_code: 1, stderr: "roses: {message}\n" }
      expect read_file("farm/farm.json") == before
    }
  })
}

test "a run in which one row would lose another's stems saves nothing" with scenarios {
  (rows, message) = each(
    (
      "Riga,Athena,2027-01-11,200,50cm\nriga,Athena,2027-01-11,200,60cm\n",
      "orders.csv:2 has this record too; make them one row",
    ),
    (
      "Bern,Athena,2027-01-11,200,50cm\nDubai,Athena,2027-01-11,50,\"\nRiga,Athena,2027-01-11,300,\"\n",
      "a quote may have swallowed a row; check for ditto marks",
    ),
  )

  with_ripe_batch(10, oslo, _ => {
    before = read_file("farm/farm.json")
    write_file("orders.csv", "order,variety,ships,stems,notes\n{rows}")
    expect run_command(on(11, "update orders.csv --weeks 1"))
      == CommandResult { exit_code: 1, stderr: "roses: orders.csv:3: {message}\n" }
    expect read_file("farm/farm.json") == before
  })
}

test "a damaged farm isn't saved over, and a missing one isn't shown as empty" with scenarios {
  with_farm(() => {
    write_file("farm/farm.json", `{"records":`)
    expect run_command(on(4, "update cuts.csv")).stderr.starts_with("roses: farm.json is damaged")
    expect read_file("farm/farm.json") == `{"records":`
    for command in ["batches", "varieties", "outlook", "update"] {
      expect run_command("--farm other {command}").stderr
        .starts_with("roses: no farm is saved here")
    }
  })
}

test "the day's temperatures don't start a second farm in the wrong folder" with scenarios {
  with_farm(() => {
    _ = enter(2, orders + "A,Athena,2027-01-10,30")
    write_file("today.csv", temperatures + "2027-01-03,GH1,10,20")
    result = run_command(on(3, "--farm fram update today.csv"))
    expect (result.exit_code, result.stdout) == (1, "")
    expect result.stderr.starts_with("roses: no farm is saved here")
    expect read_file("fram/farm.json") is none
  })
}

test "whatever fails, an update saves all of its sheets or none" with scenarios {
  with_farm(() => check_all_or_nothing(on(4, "update cuts.csv buds.csv"), reads: [
    on(4, "batches"),
  ]))
}

test "two commands at once act as if one ran after the other" with scenarios {
  other = each("update buds.csv", "batches")
  with_farm(() => check_concurrent(on(4, "update cuts.csv"), on(4, other), reads: [
    on(4, "batches"),
  ]))
}

test "the outlook is for two weeks, and a wrong command line saves nothing" with scenarios {
  with_farm(() => {
    expect roses(4, "outlook") == roses(4, "outlook --weeks 2")
    before = read_file("farm/farm.json")
    expect run_command(on(4, "update cuts.csv --weeks {each(0, 53)}")).exit_code == 2
    expect read_file("farm/farm.json") == before
  })
}
