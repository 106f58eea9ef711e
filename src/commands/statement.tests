// What `statement` prints.
import server/scenarios { CommandResult, run_command, write_file }
import ../main { inputs, one_day }
import ./cases { Boat, Case }
import ./printout { Printout }
import ./sample_files { reports_csv, with_sample_files }

test "a statement shows time, waters and charges" with scenarios {
  stdout = """
    Terna, 2027-01-04 to 2027-01-04 UTC
    Top speed 32.4 knots. Insured for Coast.

    Time          Hours
    In harbor      0:04
    At sea         1:33
    Unknown       22:23
    Whole period  24:00

    Waters            Cover    Certain  Possible
    Coast             insured     0:22     23:16
    Bank              outer       0:40     22:43
    Open sea          outer       0:00     20:12
    All outer waters              0:40     22:43

    Charges           Hours             Rate     NOK
    At sea             1:33  1,440.00 / 24 h   93.00
    Bank               0:40        60.00 / h   40.00
    All outer waters   0:40       600.00 / h  400.00
    Total                                     533.00

    """
  with_sample_files(() => {
    expect run_command("statement {one_day} --boat Terna") == CommandResult { stdout }
  })
}

test "every boat gets a statement, even one that never reported" with scenarios {
  with_sample_files(() => {
    stdout = run_command("statement {one_day}").stdout
    expect stdout.starts_with("Terna, ") and stdout.contains("\n\n\nMåken, ")
    expect stdout.contains("Unknown       24:00")
  })
}

// Returns all the hours on Terna's statement, in minutes and in the order that it has them.
fn all_minutes(first_day: Str, last_day: Str) -> List<Int> {
  bill = Printout(run_command("statement {inputs} --from {first_day} --to {last_day} --boat Terna"))
  (bill.time + bill.waters + bill.charges).flat_map(row => row.minutes())
}

test "a trip over midnight is split between two days' statements" with scenarios {
  // With these offsets, midnight falls in the harbor, on the way out, in Bank and on the way in.
  offset = each("+06:00", "+06:10", "+06:45", "+07:35")
  with_sample_files(() => {
    write_file("reports.csv", reports_csv.replace("Z,", "{offset},"))
    first = all_minutes("2027-01-03", "2027-01-03")
    second = all_minutes("2027-01-04", "2027-01-04")
    both = all_minutes("2027-01-03", "2027-01-04")
    expect both == List.filled_by(first.size, at => first[at] + second[at])
    expect both[..3].sum() == 2 * 1440 and both.last_items(3) == [93, 40, 40]
  })
}

test "a zone's rate is charged whether or not the boat is insured for it" with scenarios {
  // The first of each boat's reports by radio is one that it has already sent, in UTC.
  reports = "04T12:00:00Z,100,0 04T07:30:00Z,-35000,0 04T05:00:00Z,100,0"
  radio = """
    boat,time,x,y
    Måken,2027-01-04T08:30:00+01:00,-35000,0
    Måken,2027-01-04T10:00:00+01:00,-41000,0
    Terna,2027-01-04T08:30:00+01:00,-35000,0
    Terna,2027-01-04T10:00:00+01:00,-41000,0
    """
  outer = """
    Time          Hours
    In harbor      0:04
    At sea         5:59
    Unknown       17:57
    Whole period  24:00

    Waters            Cover    Certain  Possible
    Coast             insured     1:23     20:18
    Bank              outer       3:38     19:12
    Open sea          outer       0:00      8:36
    All outer waters              3:38     19:12

    Charges           Hours           Rate     NOK
    At sea             5:59  480.00 / 24 h  119.66
    Bank               3:38      25.50 / h   92.65
    All outer waters   3:38     150.00 / h  545.00
    Total                                   757.31
    """
  insured = """
    Time          Hours
    In harbor      0:04
    At sea         5:59
    Unknown       17:57
    Whole period  24:00

    Waters            Cover    Certain  Possible
    Coast             insured     1:23     20:18
    Bank              insured     3:38     19:12
    Open sea          outer       0:00      8:36
    All outer waters              0:00      8:36

    Charges           Hours           Rate     NOK
    At sea             5:59  480.00 / 24 h  119.66
    Bank               3:38      25.50 / h   92.65
    All outer waters   0:00     150.00 / h    0.00
    Total                                   212.31
    """
  case = Case {
    boats: [Boat("Måken", reports), Boat("Terna", reports, insured_zones: "Coast;Bank")],
    bank_hour_rate: 25.5,
    other_files: [("radio.csv", radio)],
  }

  (boat, bill) = each((case.boats[0], outer), (case.boats[1], insured))
  expect case.run("statement radio.csv --boat {boat.name}")
    == Case { ..case, boats: [boat] }.success([bill])
}

test "without trust, a moored boat's day is nearly as unknown as one with no reports"
    with scenarios {
  reports = "04T00:00:00Z,100,0 04T12:00:00Z,100,0 05T00:00:00Z,100,0"
  moored = """
    Time          Hours
    In harbor      0:04
    At sea         0:00
    Unknown       23:56
    Whole period  24:00

    Waters            Cover    Certain  Possible
    Coast             insured     0:00     23:56
    Bank              outer       0:00     19:12
    Open sea          outer       0:00      7:12
    All outer waters              0:00     19:12

    Charges           Hours           Rate   NOK
    At sea             0:00  480.00 / 24 h  0.00
    All outer waters   0:00     150.00 / h  0.00
    Total                                   0.00
    """
  unheard = """
    Time          Hours
    In harbor      0:00
    At sea         0:00
    Unknown       24:00
    Whole period  24:00

    Waters            Cover    Certain  Possible
    Coast             insured     0:00     24:00
    Bank              outer       0:00     24:00
    Open sea          outer       0:00     24:00
    All outer waters              0:00     24:00

    Charges           Hours           Rate   NOK
    At sea             0:00  480.00 / 24 h  0.00
    All outer waters   0:00     150.00 / h  0.00
    Total                                   0.00
    """
  case = Case { boats: [Boat("Måken", reports), Boat("Terna", "")], is_trusting: false }
  expect case.run("statement") == case.success([moored, unheard])
}
