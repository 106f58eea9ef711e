// What the commands print for reports that clash.
import server/scenarios { run_command, write_file }
import ../main { inputs, one_day }
import ./cases { summary_from_vik }
import ./printout { Summary }
import ./sample_files { CommandName, with_sample_files, write_chart_for }

test "a moored boat pays nothing for a stuck receiver" with scenarios {
  reports = """
    03T18:00:00Z,0,0 04T06:00:00Z,0,0 04T06:01:00Z,-150000,0 04T06:02:00Z,-150000,0
    04T18:00:00Z,0,0 05T02:00:00Z,0,0
    """
  expect summary_from_vik(reports) == Summary {
    time: "6:01, 0:00",
    waters: "0:00 17:59, 0:00 16:49, 0:00 13:49",
    total: "0.00",
    set_aside: ["06:00:00 [0, 0] 06:01:00 [-150000, 0]", "06:00:00 [0, 0] 06:02:00 [-150000, 0]"],
  }
}

test "each report that's set aside is paired with the nearest that it clashes with" with scenarios {
  reports = """
    03T20:00:00Z,0,0 04T07:00:00Z,0,0 04T08:00:00Z,0,0 04T09:00:00Z,0,0
    04T09:30:00Z,-30000,0 04T10:00:00Z,-30000,0 04T10:30:00Z,-30000,0
    04T11:00:00Z,0,0 04T12:00:00Z,0,0 04T13:00:00Z,0,0 04T20:00:00Z,0,0 05T02:00:00Z,0,0
    """
  expect summary_from_vik(reports) == Summary {
    time: "18:02, 0:00",
    waters: "0:00 5:58, 0:00 3:38, 0:00 0:00",
    total: "0.00",
    set_aside: [
      "08:00:00 [0, 0] 09:30:00 [-30000, 0]",
      "09:00:00 [0, 0] 09:30:00 [-30000, 0]",
      "09:00:00 [0, 0] 10:00:00 [-30000, 0]",
      "10:30:00 [-30000, 0] 11:00:00 [0, 0]",
      "10:30:00 [-30000, 0] 12:00:00 [0, 0]",
    ],
  }
}

test "a lone stray takes just its two neighbors with it" with scenarios {
  reports = """
    03T20:00:00Z,0,0 04T05:00:00Z,0,0 04T06:00:00Z,-14100,0 04T07:00:00Z,-28100,0
    04T08:00:00Z,-36100,0 04T09:00:00Z,-36100,-7000000 04T10:00:00Z,-36100,0
    04T11:00:00Z,-28100,0 04T12:00:00Z,-14100,0 04T13:00:00Z,0,0 04T20:00:00Z,0,0 05T02:00:00Z,0,0
    """
  expect summary_from_vik(reports) == Summary {
    time: "16:02, 6:54",
    waters: "2:18 6:02, 1:56 5:18, 0:00 0:00",
    total: "428.00",
    set_aside: [
      "08:00:00 [-36100, 0] 09:00:00 [-36100, -7000000]",
      "09:00:00 [-36100, -7000000] 10:00:00 [-36100, 0]",
    ],
  }
}

test "reports that contradict each other are listed, and the exit code says so" with scenarios {
  with_sample_files(() => {
    write_file("more.csv", "boat,time,x,y\nTerna,2027-01-04T06:41:30Z,900000,0\n")
    outcome = run_command("statement more.csv {one_day} --boat Terna")
    expect outcome.exit_code == 1
    expect outcome.stderr
      == "covered-waters: 3 reports were set aside, and are listed under their boats\n"
    expect outcome.stdout.ends_with(
      "2027-01-04 06:40:00  [35500, 0]   2027-01-04 06:41:30  [900000, 0]\n"
        + "2027-01-04 06:41:30  [900000, 0]  2027-01-04 06:50:00  [35500, 0]\n"
    )
    expect run_command("statement more.csv {inputs} --from 2027-01-05 --to 2027-01-05").exit_code
      == 0
  })
}

test "each command lists every pair that was set aside, under its own boat" with scenarios {
  // Måken's pair is on the next day, but in a silence that reaches into this one. Terna's last
  // report has none after it, so it's no lone stray, and clashes with her first.
  wrong = """
    boat,time,x,y
    Terna,2027-01-04T06:41:00Z,900000,0
    Terna,2027-01-04T07:51:00Z,0,-900000
    Måken,2027-01-05T12:00:00Z,0,0
    Måken,2027-01-05T12:00:00Z,0,900
    """
  ternas = """
    Reports set aside, since the boat can't have sailed between them:
    2027-01-04 06:00:00  [0, 0]       2027-01-04 07:51:00  [0, -900000]
    2027-01-04 06:40:00  [35500, 0]   2027-01-04 06:41:00  [900000, 0]
    2027-01-04 06:41:00  [900000, 0]  2027-01-04 06:50:00  [35500, 0]
    2027-01-04 07:50:00  [0, 40000]   2027-01-04 07:51:00  [0, -900000]
    """
  command = each(CommandName.all)
  with_sample_files(() => {
    write_chart_for(command)
    write_file("wrong.csv", wrong)
    outcome = run_command("{command.name} wrong.csv {one_day}")
    expect outcome.exit_code == 1 and outcome.stderr.contains(": 8 reports were set aside")
    expect outcome.stdout.contains("\n\n{ternas}\n\n\nMåken, ")
    expect outcome.stdout.ends_with("2027-01-05 12:00:00  [0, 0]  2027-01-05 12:00:00  [0, 900]\n")
  })
}
