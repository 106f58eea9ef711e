// What an excuse takes off the charge for overdue reports.
import server/scenarios { run_command, write_file }
import ../main { one_day, refusal }
import ./cases { Boat, Case }
import ./sample_files { excuses_csv, with_sample_files }

const long_silence = "04T02:00:00Z,8000,0 04T20:00:00Z,0,0"

test "excused minutes are free, and count toward the limit" with scenarios {
  excuses = """
    boat,from,to
    Måken,2027-01-04T03:00Z,2027-01-04T05:00Z
    Måken,2027-01-04T04:30Z,2027-01-04T06:00:10Z
    """
  excused = """
    Last report          From   Next report          Overdue  Charged  Possibly outer  Note
    2027-01-04 02:00:00  Coast  2027-01-04 20:00:00    16:00     9:59           14:49  excused, over the limit
    """
  never_back = """
    Last report          From   Next report  Overdue  Charged  Possibly outer  Note
    2027-01-03 16:00:00  Coast  none           24:00     6:00           24:00  over the limit
    """
  case = Case {
    boats: [Boat("Måken", long_silence), Boat("Terna", "03T16:00:00Z,8000,0")],
    has_duty: true,
    other_files: [("excuses.csv", excuses)],
  }

  expect case.run("silences --excuses excuses.csv") == case.success([excused, never_back])
  expect case.run("statement --excuses excuses.csv --boat Måken").stdout
    .contains("\nOverdue reports    9:59     100.00 / h    998.33\n")
}

test "a note fits the overdue minutes in the period, and in doubt stands alone" with scenarios {
  (reports, from, to, ending) = each(
    (long_silence, "04T02:00", "04T04:00", "12:00 14:49 over the limit"),
    (long_silence, "04T19:59", "04T23:00", "12:00 14:49 excused, over the limit"),
    ("04T20:00:00Z,8000,0", "04T23:00", "05T23:00", "1:00 2:00 excused"),
    ("04T20:00:00Z,8000,0", "05T00:00", "05T23:00", "2:00 2:00"),
    ("04T02:00Z,400,0 04T02:00Z,520,0", "04T05:00", "04T06:00", "0:00 19:59 in doubt"),
  )
  case = Case {
    boats: [Boat("Måken", reports)],
    has_duty: true,
    other_files: [("excuses.csv", "boat,from,to\nMåken,2027-01-{from}Z,2027-01-{to}Z\n")],
  }

  stdout = case.run("silences --excuses excuses.csv").stdout
  expect stdout.words().list().join(" ").ends_with(" {ending}")
}

test "every excuses file is read, checked and used" with scenarios {
  bill = """
    Time          Hours
    In harbor      0:00
    At sea         1:42
    Unknown       22:18
    Whole period  24:00

    Waters            Cover    Certain  Possible
    Coast             insured     1:07     24:00
    Bank              outer       0:00     19:14
    Open sea          outer       0:00      8:24
    All outer waters              0:00     19:14

    Charges           Hours           Rate     NOK
    At sea             1:42  480.00 / 24 h   34.00
    All outer waters   0:00     150.00 / h    0.00
    Overdue reports    0:59     100.00 / h   98.33
    Total                                   132.33
    """
  case = Case {
    boats: [Boat("Måken", "04T06:00Z,0,0 04T07:00Z,-15000,0 04T21:00Z,0,0")],
    has_duty: true,
    other_files: [
      ("excuses.csv", "boat,from,to\nMåken,2027-01-04T08:00Z,2027-01-04T19:00Z\n"),
      ("more.csv", "boat,from,to\nMåken,2027-01-04T18:30Z,2027-01-04T20:00Z\n"),
    ],
  }

  expect case.run("statement --excuses excuses.csv --excuses more.csv") == case.success([bill])
  expect case.run("statement --excuses gone.csv --excuses more.csv")
    == refusal("gone.csv: no such file or folder")
}

test "every command checks the excuses, and without a duty they change nothing" with scenarios {
  command = each("statement", "voyages", "crossings")
  with_sample_files(() => {
    write_file("excuses.csv", excuses_csv)
    expect run_command("{command} {one_day} --excuses excuses.csv")
      == run_command("{command} {one_day}")
    write_file("excuses.csv", excuses_csv.replace("Terna", "Alka"))
    expect run_command("{command} {one_day} --excuses excuses.csv --boat Terna")
      == refusal(`excuses.csv: "Alka" isn't in the list of boats, on line 2`)
  })
}
