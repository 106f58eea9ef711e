// How a statement tops voyages up to the chart's least time.
import random
import server/scenarios { run_command, write_file }
import ../chart
import ../main { one_day, refusal }
import ../samples { chart_json, with_least_voyage }
import ./cases { Boat, Case }
import ./printout { Printout, figures }
import ./sample_files { CommandName, random_reports, sample_chart_with_duty, with_sample_files }

const inshore_trip = """
  04T04:00Z,0,0 04T06:00Z,-8000,0 04T08:00Z,-8000,0 04T10:00Z,-8000,0 04T12:00Z,-8000,0
  04T14:00Z,-8000,0 04T16:00Z,0,0
  """

test "a short voyage is topped up to the chart's least time" with scenarios {
  bill = """
    Time          Hours
    In harbor      0:00
    At sea         4:10
    Unknown       19:50
    Whole period  24:00

    Waters            Cover    Certain  Possible
    Coast             insured     4:10     24:00
    Bank              outer       0:00     12:20
    Open sea          outer       0:00      3:50
    All outer waters              0:00     12:20

    Charges                  Hours           Rate     NOK
    At sea                    4:10  480.00 / 24 h   83.33
    Top-up to 8:00 a voyage   3:50  480.00 / 24 h   76.66
    All outer waters          0:00     150.00 / h    0.00
    Total                                          159.99
    """
  case = Case { boats: [Boat("Terna", inshore_trip)], least_voyage_minutes: 480 }
  expect case.run("statement") == case.success([bill])
  expect Case { ..case, least_voyage_minutes: 0 }.run("statement")
    == refusal(`chart.json: "least_voyage_minutes": must be at least 1`)
}

// Returns the hours and kroner at sea, the same for the top-up, and the total.
fn charges_for(least: Int, reports: Str) -> Text {
  outcome = Case { boats: [Boat("Terna", reports)], least_voyage_minutes: least }.run("statement")
  expect outcome.exit_code == 0
  top_up = "Top-up to {least / 60}:{(least % 60).zero_pad(2)} a voyage"
  figures(Printout(outcome).charges, ["At sea", top_up, "Total"]).replace(" 480.00 / 24 h", "")
}

// The boat reports from Vik at the first and last of these times, and from 4 km out at the others.
fn short_trip(times: Str) -> Text {
  all = times.words().list()
  List
    .filled_by(all.size, at => {
      "04T{all[at]}:00Z,{if 0 < at < all.size - 1 { -4000 } else { 0 }},0 "
    })
    .join("")
}

test "a long voyage doesn't make up for short ones, whose top-ups are rounded once" with scenarios {
  short = short_trip("02:00 02:20 02:39 02:59") + short_trip("05:00 05:20 05:40 06:00 06:01 06:21")
  times = List.filled_by(21, at => "{(9 + at / 3).zero_pad(2)}:{(at % 3 * 20).zero_pad(2)}")
  expect charges_for(120, short + short_trip(times.join(" "))) == "8:12 164.00, 2:12 44.00, 208.00"
}

test "only a voyage that's under the least time is topped up" with scenarios {
  (ending, charges) = each(
    ("07:52 08:12", "1:56 38.66, 0:01 0.33, 38.99"),
    ("07:53 08:13", "1:57 39.00, 0:00 0.00, 39.00"),
    ("07:54 08:14", "1:58 39.33, 0:00 0.00, 39.33"),
  )
  expect charges_for(117, short_trip("06:00 06:20 06:40 07:00 07:20 07:40 {ending}")) == charges
}

test "a top-up needs a departure, an arrival and a certain minute at sea" with scenarios {
  (free, one_way) = ("0:00 0.00, 0:00 0.00, 0.00", "1:08 22.66, 0:00 0.00, 22.66")
  (reports, charges) = each(
    ("04T06:00:00Z,0,0 04T06:30:00Z,300,200 04T22:00:00Z,-100,0", free),
    ("04T06:00:00Z,450,0 04T06:10:00Z,520,0 04T06:20:00Z,450,0", free),
    ("04T22:00:00Z,0,0 04T22:40:00Z,-10000,0", one_way),
    ("04T01:00:00Z,-10000,0 04T01:40:00Z,0,0", one_way),
  )
  expect charges_for(480, reports) == charges
}

test "a move to another harbor is topped up, and the day before's voyage isn't" with scenarios {
  reports = """
    03T06:00:00Z,0,0 03T06:20:00Z,-4000,0 03T06:40:00Z,0,0 04T06:00:00Z,0,0 04T12:00:00Z,0,90000
    """
  expect charges_for(480, reports) == "4:44 94.66, 3:16 65.33, 159.99"
}

test "overdue time and excuses make no difference to a top-up, nor it to them" with scenarios {
  reports = "04T05:00:00Z,0,0 04T07:00:00Z,-30000,0 04T11:00:00Z,-30000,0 04T13:00:00Z,0,0"
  charges = """
    Charges                   Hours           Rate     NOK
    At sea                     7:04  480.00 / 24 h  141.33
    Top-up to 10:00 a voyage   2:56  480.00 / 24 h   58.66
    All outer waters           2:20     150.00 / h  350.00
    Overdue reports            1:30     100.00 / h  150.00
    Total                                           699.99
    """
  listed = """
    Last report          From  Next report          Overdue  Charged  Possibly outer  Note
    2027-01-04 07:00:00  Bank  2027-01-04 11:00:00     2:00     2:00            2:00
    """
  case = Case {
    boats: [Boat("Terna", reports)],
    has_duty: true,
    least_voyage_minutes: 600,
    other_files: [("excuses.csv", "boat,from,to\nTerna,2027-01-04T09:00Z,2027-01-04T09:30Z\n")],
  }

  expect case.run("statement --excuses excuses.csv").stdout.ends_with("\n\n{charges}\n")
  expect case.run("silences") == case.success([listed])
}

test "the longest least time that can be written is charged exactly" with scenarios {
  reports = short_trip("02:00 02:20 02:40") + short_trip("05:00 05:20 05:40")
  expect charges_for(Int.max_value(), reports)
    == "0:48 16.00, 307445734561825859:26 6,148,914,691,236,517,188.66, 6,148,914,691,236,517,204.66"
}

fn other_lines(stdout: Str) -> List<Text> {
  stdout.lines()
    .filter(line => not line.starts_with("Top-up") and not line.starts_with("Total"))
    .map(line => line.words().list().join(" "))
}

test "a least time adds its line to the total, and changes nothing else in any command" (
  seed: Int,
  command: CommandName,
  least: chart.VoyageMinutes,
) with scenarios {
  var rng = random.new(seed)
  reports = random_reports(edit rng)
  waters: Text = if command == :silences or each(false, true) {
    sample_chart_with_duty
  } else {
    chart_json
  }

  with_sample_files(() => {
    write_file("reports.csv", reports)
    write_file("chart.json", waters)
    before = run_command("{command.name} {one_day}")
    write_file("chart.json", with_least_voyage(waters, least))
    after = run_command("{command.name} {one_day}")
    expect (after.exit_code, after.stderr) == (before.exit_code, before.stderr)
    expect other_lines(after.stdout) == other_lines(before.stdout)

    added = Printout(after).ore("Total") - Printout(before).ore("Total")
    expect added >= 0 and added == Printout(after).ore("Top-up")
  })
}

test "a voyage over midnight is topped up on the day that it ends" with scenarios {
  boats: List<Boat> = [
    Boat("Måken", "03T23:00:00Z,100,0 04T00:00:00Z,-15000,0 04T01:00:00Z,100,0"),
    Boat("Terna", "04T23:00:00Z,100,0 05T00:00:00Z,-15000,0 05T01:00:00Z,100,0"),
  ]
  ending = """
    Time          Hours
    In harbor      0:02
    At sea         0:52
    Unknown       23:06
    Whole period  24:00

    Waters            Cover    Certain  Possible
    Coast             insured     0:52     23:58
    Bank              outer       0:00     21:48
    Open sea          outer       0:00     18:48
    All outer waters              0:00     21:48

    Charges                  Hours           Rate     NOK
    At sea                    0:52  480.00 / 24 h   17.33
    Top-up to 8:00 a voyage   6:16  480.00 / 24 h  125.33
    All outer waters          0:00     150.00 / h    0.00
    Total                                          142.66
    """
  starting = """
    Time          Hours
    In harbor      0:02
    At sea         0:52
    Unknown       23:06
    Whole period  24:00

    Waters            Cover    Certain  Possible
    Coast             insured     0:52     23:58
    Bank              outer       0:00     21:48
    Open sea          outer       0:00     18:48
    All outer waters              0:00     21:48

    Charges                  Hours           Rate    NOK
    At sea                    0:52  480.00 / 24 h  17.33
    Top-up to 8:00 a voyage   0:00  480.00 / 24 h   0.00
    All outer waters          0:00     150.00 / h   0.00
    Total                                          17.33
    """
  case = Case { boats, least_voyage_minutes: 480 }
  expect case.run("statement") == case.success([ending, starting])
}
