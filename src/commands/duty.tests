// The duty to report: what `silences` lists, and what a statement charges for it.
import random
import server/scenarios { run_command, write_file }
import ../main { inputs, one_day, refusal }
import ../samples { chart_json, with_duty }
import ./cases { Boat, Case }
import ./printout { Printout, first_row }
import ./sample_files {
  CommandName, random_excuses, random_reports, sample_chart_with_duty, with_sample_files,
}

const late_trip = """
  03T22:00:00Z,0,0 04T05:00:00Z,0,0 04T06:00:00Z,-12000,0 04T10:00:00Z,-15000,3000
  04T12:00:00Z,-11000,0 04T14:20:00Z,0,0 05T02:00:00Z,0,0
  """

const punctual_trip = """
  03T22:00:00Z,0,0 04T05:00:00Z,0,0 04T06:00:00Z,-12000,0 04T08:00:00Z,-15000,3000
  04T10:00:00Z,-15000,3000 04T12:00:00Z,-11000,0 04T14:00:00Z,0,0 05T02:00:00Z,0,0
  """

test "silences lists each one with an overdue minute, and that's no error" with scenarios {
  late = """
    Last report          From   Next report          Overdue  Charged  Possibly outer  Note
    2027-01-04 06:00:00  Coast  2027-01-04 10:00:00     2:00     2:00            1:43
    2027-01-04 12:00:00  Coast  2027-01-04 14:20:00     0:20     0:20            0:00
    """
  case = Case { boats: [Boat("Måken", late_trip), Boat("Terna", punctual_trip)], has_duty: true }
  expect case.run("silences") == case.success([late, "No overdue reports."])
}

test "a boat that leaves harbor is overdue only if it must have left too long ago" with scenarios {
  boats: List<Boat> = [
    Boat("Måken", "01T12:00:00Z,0,0 04T09:00:00Z,-60000,0 04T11:00:00Z,-30000,0 04T13:00:00Z,0,0"),
    Boat("Terna", "04T01:00:00Z,0,0 04T20:00:00Z,0,90000"),
    Boat("Skarven", "01T12:00:00Z,0,0 04T15:00:00Z,200,100"),
    Boat("Lunden", "01T12:00:00Z,0,0 04T15:00:00Z,-8000,0 04T16:00:00Z,0,0"),
  ]
  far_out = """
    Last report          From  Next report          Overdue  Charged  Possibly outer  Note
    2027-01-01 12:00:00  Vik   2027-01-04 09:00:00     1:34     1:34            1:34
    """
  to_nes = """
    Last report          From  Next report          Overdue  Charged  Possibly outer  Note
    2027-01-04 01:00:00  Vik   2027-01-04 20:00:00     3:22     3:22            2:11
    """
  case = Case { boats, has_duty: true }
  expect case.run("silences")
    == case.success([far_out, to_nes, "No overdue reports.", "No overdue reports."])
}

test "a silence in which reports were set aside is in doubt, and they're listed" with scenarios {
  reports = """
    04T04:00:00Z,8000,0 04T07:00:00Z,9000,0 04T09:00:00Z,9000,0 04T09:01:00Z,9000,40000
    04T11:30:00Z,8000,0 04T13:00:00Z,0,0
    """
  listed = """
    Last report          From   Next report          Overdue  Charged  Possibly outer  Note
    2027-01-04 04:00:00  Coast  2027-01-04 11:30:00     5:30     0:00            3:50  in doubt

    Reports set aside, since the boat can't have sailed between them:
    2027-01-04 07:00:00  [9000, 0]  2027-01-04 09:01:00  [9000, 40000]
    2027-01-04 09:00:00  [9000, 0]  2027-01-04 09:01:00  [9000, 40000]
    """
  case = Case { boats: [Boat("Måken", reports)], has_duty: true }
  outcome = case.run("silences")
  expect (outcome.exit_code, outcome.stdout) == (1, case.printed([listed]))
}

test "missing seconds shorten a silence, and may put it in doubt" with scenarios {
  barely_late = """
    04T04:00Z,8000,0 04T06:02Z,9000,0 04T08:05Z,8000,0 04T10:05:30Z,9000,0 04T12:06:40Z,8000,0
    04T14:08:00Z,0,0
    """
  charged = """
    Last report          From   Next report          Overdue  Charged  Possibly outer  Note
    2027-01-04 06:02:00  Coast  2027-01-04 08:05:00     0:01     0:01            0:00
    2027-01-04 12:06:40  Coast  2027-01-04 14:08:00     0:01     0:01            0:00
    """
  doubted = """
    Last report          From   Next report          Overdue  Charged  Possibly outer  Note
    2027-01-04 14:00:00  Coast  2027-01-04 22:00:00     5:58     0:00            4:49  in doubt
    """

  // From the west, Terna's report from harbor is the nearer of the two.
  (x, ternas) = each((8000, "No overdue reports."), (-8000, doubted))
  coming_in = "04T13:00Z,{x},0 04T14:00Z,520,0 04T14:00Z,400,0 04T22:00Z,0,0"
  case = Case { boats: [Boat("Måken", barely_late), Boat("Terna", coming_in)], has_duty: true }
  expect case.run("silences") == case.success([charged, ternas])
}

test "a silence is in doubt if other reports that are written the same would be in time"
    with scenarios {
  reports = """
    04T06:00Z,-9100,0 04T06:00:00Z,-9000,0 04T08:01:00Z,-9000,0 04T08:01Z,-9100,0 04T09:00:00Z,100,0
    """
  doubted = """
    Last report          From   Next report          Overdue  Charged  Possibly outer  Note
    2027-01-04 06:00:00  Coast  2027-01-04 08:01:00     0:01     0:00            0:00  in doubt
    """
  charged = """
    Last report          From   Next report          Overdue  Charged  Possibly outer  Note
    2027-01-04 06:00:00  Coast  2027-01-04 08:03:00     0:03     0:03            0:00
    """
  case = Case {
    boats: [Boat("Måken", reports), Boat("Terna", reports.replace("08:01", "08:03"))],
    has_duty: true,
  }

  expect case.run("silences") == case.success([doubted, charged])
}

test "a statement charges for overdue reports, and has that line even at 0:00" with scenarios {
  late = """
    Time          Hours
    In harbor     14:42
    At sea         4:20
    Unknown        4:58
    Whole period  24:00

    Waters            Cover    Certain  Possible
    Coast             insured     2:47      9:18
    Bank              outer       0:00      5:03
    Open sea          outer       0:00      0:00
    All outer waters              0:00      5:03

    Charges           Hours           Rate     NOK
    At sea             4:20  480.00 / 24 h   86.66
    All outer waters   0:00     150.00 / h    0.00
    Overdue reports    2:20     100.00 / h  233.33
    Total                                   319.99
    """
  punctual = """
    Time          Hours
    In harbor     15:02
    At sea         6:04
    Unknown        2:54
    Whole period  24:00

    Waters            Cover    Certain  Possible
    Coast             insured     3:21      8:58
    Bank              outer       0:00      4:09
    Open sea          outer       0:00      0:00
    All outer waters              0:00      4:09

    Charges           Hours           Rate     NOK
    At sea             6:04  480.00 / 24 h  121.33
    All outer waters   0:00     150.00 / h    0.00
    Overdue reports    0:00     100.00 / h    0.00
    Total                                   121.33
    """
  case = Case { boats: [Boat("Måken", late_trip), Boat("Terna", punctual_trip)], has_duty: true }
  expect case.run("statement") == case.success([late, punctual])
}

test "the limit counts the overdue minutes of earlier periods" with scenarios {
  bill = """
    Time          Hours
    In harbor      0:00
    At sea         0:00
    Unknown       24:00
    Whole period  24:00

    Waters            Cover    Certain  Possible
    Coast             insured     0:00     24:00
    Bank              outer       0:00     24:00
    Open sea          outer       0:00     24:00
    All outer waters              0:00     24:00

    Charges           Hours           Rate     NOK
    At sea             0:00  480.00 / 24 h    0.00
    All outer waters   0:00     150.00 / h    0.00
    Overdue reports    6:00     100.00 / h  600.00
    Total                                   600.00
    """
  case = Case { boats: [Boat("Måken", "03T14:00:00Z,0,0 03T16:00:00Z,8000,0")], has_duty: true }
  expect case.run("statement") == case.success([bill])
}

test "the overdue charge is rounded down once, and not for each silence" with scenarios {
  reports = "04T00:00:00Z,8000,0 04T02:01:00Z,8000,0 04T04:02:00Z,8000,0 04T06:03:00Z,0,0"
  case = Case { boats: [Boat("Måken", reports)], has_duty: true }
  expect case.run("statement").stdout.contains("\nOverdue reports    0:03     100.00 / h   5.00\n")
}

test "a duty is stated in each command's heading" with scenarios {
  heading = """
    Terna, 2027-01-04 to 2027-01-04 UTC
    Top speed 32.4 knots. Insured for Coast.
    A report is due every 1:30 at sea. Up to 10:00 overdue is charged for each silence.
    """
  command = each(CommandName.all)
  with_sample_files(() => {
    write_file("chart.json", with_duty(chart_json, 90, 600))
    expect run_command("{command.name} {one_day}").stdout.starts_with("{heading}\n\n")
  })
}

test "silences needs a duty" with scenarios {
  with_sample_files(() => {
    expect run_command("silences {one_day}")
      == refusal("chart.json: it has no duty, so no report can be overdue")
  })
}

// Returns Terna's charged overdue minutes, as her statement has them and as `silences` adds up.
fn overdue_minutes(first_day: Int, last_day: Int) -> (Int, Int) {
  options = "{inputs} --excuses excuses.csv --boat Terna --from 2027-01-0{first_day} --to 2027-01-0{last_day}"
  charges = Printout(run_command("statement {options}")).charges
  silences = Printout(run_command("silences {options}")).silences
  (first_row(charges, "Overdue reports").minutes()[0], silences.sum(row => row.minutes()[1]))
}

test "the listed minutes add up to the statement's, however the period is split" (seed: Int)
    with scenarios {
  var rng = random.new(seed)
  (reports, excuses) = (random_reports(edit rng), random_excuses(edit rng))
  with_sample_files(() => {
    write_file("chart.json", sample_chart_with_duty)
    write_file("reports.csv", reports)
    write_file("excuses.csv", excuses)
    (first, second, both) = (overdue_minutes(3, 4), overdue_minutes(5, 6), overdue_minutes(3, 6))
    expect [first, second, both].all(((billed, listed)) => billed == listed)
    expect first.0 + second.0 == both.0
  })
}
