// What `voyages` prints.
import server/scenarios { CommandResult, run_command }
import ../main { inputs, one_day }
import ./cases { Boat, Case }
import ./sample_files { with_sample_files }

test "a voyage is listed in the periods that it could reach into" with scenarios {
  stdout = """
    Terna, 2027-01-04 to 2027-01-04 UTC
    Top speed 32.4 knots. Insured for Coast.

    Left Vik      between 2027-01-04 06:01 and 06:07
    Reached Nes   between 2027-01-04 07:40 and 07:49
    At sea        1:33 certain, 1:48 possible
    Outer waters  0:40 certain, 1:11 possible

    """
  with_sample_files(() => {
    expect run_command("voyages {one_day} --boat Terna") == CommandResult { stdout }
    expect run_command("voyages {inputs} --from 2027-01-05 --to 2027-01-09 --boat Terna").stdout
      .ends_with("\n\nNo voyages.\n")
  })
}

test "a voyage may lack its departure or its arrival, and has just the period's hours"
    with scenarios {
  reports = "03T23:30:00Z,-31000,0 04T02:00:00Z,100,0 04T21:00:00Z,100,0 04T23:30:00Z,-31000,0"
  listed = """
    Left          before its first report
    Reached Vik   between 2027-01-04 01:19 and 01:59
    At sea        1:19 certain, 1:59 possible
    Outer waters  0:09 certain, 0:48 possible

    Left Vik      between 2027-01-04 21:01 and 21:41
    Not back      by its last report
    At sea        2:19 certain, 2:59 possible
    Outer waters  1:09 certain, 1:48 possible
    """
  case = Case { boats: [Boat("Måken", reports)], has_duty: true, least_voyage_minutes: 480 }
  expect case.run("voyages") == case.success([listed])
}
