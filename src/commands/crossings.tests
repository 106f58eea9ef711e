// What `crossings` prints.
import server/scenarios { CommandResult, run_command, write_file }
import ../main { inputs, one_day }
import ../samples { chart_json, rectangle }
import ./cases { Boat, Case }
import ./sample_files { with_sample_files }

test "crossings say where outer waters begin and end" with scenarios {
  stdout = """
    Terna, 2027-01-04 to 2027-01-04 UTC
    Top speed 32.4 knots. Insured for Coast.

    From   To     When
    Vik    Coast  between 2027-01-04 06:01 and 06:07
    Coast  Bank   between 2027-01-04 06:19 and 06:25  into outer waters
    Bank   Coast  between 2027-01-04 07:05 and 07:30  out of outer waters
    Coast  Nes    between 2027-01-04 07:40 and 07:49

    """
  with_sample_files(() => {
    expect run_command("crossings {one_day} --boat Terna") == CommandResult { stdout }
    expect run_command("crossings {inputs} --from 2027-01-03 --to 2027-01-03 --boat Terna").stdout
      .ends_with("\n\nNo crossings.\n")
  })
}

test "a boat that's charged for outer waters has crossed into them" with scenarios {
  // The boat sails over a bay in Coast, along the line between Bank and the open sea.
  with_bay = chart_json.replace(
    "[20000, 500000], [-500000",
    "[20000, 0], [90000, 0], [90000, 9000], [20000, 9000], [20000, 29000], [90000, 29000], [90000, 500000], [-500000",
  )
  reports =
    "boat,time,x,y\nTerna,2027-01-04T06:00:00Z,60000,7500\nTerna,2027-01-04T06:30:00Z,60000,30500\n"
  with_sample_files(() => {
    write_file("chart.json", with_bay)
    write_file("reports.csv", reports)
    expect run_command("statement {one_day} --boat Terna").stdout.contains("0:12       600.00 / h")
    stdout = run_command("crossings {one_day} --boat Terna").stdout
    expect stdout.contains(
      "\nCoast         Outer waters  between 2027-01-04 06:01 and 06:09  into outer waters"
    )
    expect stdout.contains(
      "\nOuter waters  Coast         between 2027-01-04 06:21 and 06:29  out of outer waters"
    )
  })
}

test "a crossing between two harbors, or between two outer waters, has no note" with scenarios {
  boats: List<Boat> = [
    Boat("Måken", "04T00:00Z,0,0 04T08:00Z,500,0 04T16:00Z,1000,0"),
    Boat("Terna", "04T06:00:00Z,-10200,0 04T10:20:00Z,-80600,0"),
  ]
  next_door = """
    From  To   When
    Vik   Nes  between 2027-01-04 07:59 and 08:01
    """
  far_out = """
    From   To        When
    Coast  Bank      between 2027-01-04 06:35 and 06:42  into outer waters
    Bank   Open sea  between 2027-01-04 09:35 and 09:42
    """
  case = Case { boats, nes: rectangle(500, -500, 1500, 500) }
  expect case.run("crossings") == case.success([next_door, far_out])
}
