// How the commands take times with and without seconds.
import server/scenarios { run_command, write_file }
import ../main { one_day, refusal }
import ./cases { Boat, Case, summary_from_vik }
import ./printout { Summary }
import ./sample_files { with_sample_files }

test "a boat on a border isn't charged for the seconds that her times leave out" with scenarios {
  reports = """
    03T20:00:00Z,0,0 04T05:00:00Z,0,0 04TFIRSTZ,-21000,0 04TSECONDZ,-21000,16650
    04T12:00:00Z,0,0 04T20:00:00Z,0,0 05T02:00:00Z,0,0
    """
  (first, second, time, waters, total) = each(
    ("08:00", "09:00", "17:02, 3:44", "0:00 6:48, 0:10 4:38, 0:00 0:00", "99.66"),
    ("08:00:00", "09:00:50", "17:02, 3:47", "0:00 6:36, 0:22 4:38, 0:00 0:00", "130.66"),
    ("08:00:00", "09:00:00", "17:02, 3:46", "0:00 5:52, 1:06 4:38, 0:00 0:00", "240.33"),
  )
  expect summary_from_vik(reports.replace("FIRST", first).replace("SECOND", second))
    == Summary { time, waters, total }
}

test "true reports without seconds aren't set aside near the top speed" with scenarios {
  reports = """
    03T20:00Z,0,0 04T05:00Z,0,0 04T05:10Z,-2882,0 04T05:20Z,-5247,0 04T05:30Z,-8129,0
    04T05:40Z,-10495,0 04T07:00Z,0,0 04T18:00Z,0,0 05T02:00Z,0,0
    """
  expect summary_from_vik(reports)
    == Summary { time: "22:00, 1:11", waters: "1:11 2:00, 0:00 0:00, 0:00 0:00", total: "23.66" }
}

// Puts the reports in the middle of a day's trip from Vik.
fn trip_with(reports: Str) -> Text {
  "03T20:00Z,0,0 04T05:00Z,0,0 {reports} 04T12:00Z,0,0 04T20:00Z,0,0 05T02:00Z,0,0"
}

test "each time without seconds allows one more minute, and no more" with scenarios {
  (first, farthest, waters) = each(
    ("08:00", 3335, "1:17 7:00, 0:00 3:22, 0:00 0:00"),
    ("08:00:00", 3057, "1:18 7:00, 0:00 3:21, 0:00 0:00"),
  )
  expect summary_from_vik(trip_with("04T{first}Z,-10100,0 04T08:10Z,-10100,{farthest}"))
    == Summary { time: "17:00, 1:18", waters, total: "26.00" }
  expect summary_from_vik(trip_with("04T{first}Z,-10100,0 04T08:10Z,-10100,{farthest + 1}"))
    == Summary {
      time: "17:00, 0:00",
      waters: "0:00 7:00, 0:00 4:40, 0:00 0:00",
      total: "0.00",
      set_aside: ["08:00:00 [-10100, 0] 08:10:00 [-10100, {farthest + 1}]"],
    }
}

test "those minutes don't add up along a track" with scenarios {
  reports = "04T08:00Z,-10100,0 04T08:05Z,-10100,1600 04T08:10Z,-10100,3200 04T08:15Z,-10100,4800"
  expect summary_from_vik(trip_with(reports)) == Summary {
    time: "17:00, 1:12",
    waters: "1:12 7:00, 0:00 3:27, 0:00 0:00",
    total: "24.00",
    set_aside: ["08:00:00 [-10100, 0] 08:15:00 [-10100, 4800]"],
  }
}

test "the written times decide whether a silence is short enough to trust" with scenarios {
  expect summary_from_vik("04T00:00Z,0,0 04T12:00Z,0,0").time == "12:00, 0:00"
  expect summary_from_vik("04T00:00Z,0,0 04T12:01Z,0,0").time == "0:00, 0:00"
}

test "a time with an hour but no minutes is refused" with scenarios {
  expect Case { boats: [Boat("Måken", "04T06Z,0,0")], nes: none }.run("statement")
    == refusal("reports.csv: time: must be like 2027-01-04T06:30Z, with an offset, on line 2")
}

test "a fraction of a second can make insured waters possible" with scenarios {
  // The boat is 500 m outside Coast, and near its top speed. With the fraction, it could have been
  // inside from 6.4 to 53.6 minutes past.
  reports = """
    boat,time,x,y
    Terna,2027-01-04T06:00:00Z,20500,0
    Terna,2027-01-04T07:00:00.9Z,20500,60004
    """
  with_sample_files(() => {
    for (fraction, certain) in [(".9", "0:12"), ("", "1:00")] {
      write_file("reports.csv", reports.replace(".9", fraction))
      expect run_command("statement {one_day} --boat Terna").stdout
        .contains("\nAll outer waters              {certain} ")
    }
  })
}

test "a fraction of a second counts in the speed check, and is listed" with scenarios {
  start = "boat,time,x,y\nMåken,2027-01-04T06:00:00Z,0,0\n"
  with_sample_files(() => {
    write_file("reports.csv", "{start}Måken,2027-01-04T06:00:01.9Z,10,0\n")
    expect run_command("statement {one_day}").exit_code == 0
    write_file("reports.csv", "{start}Måken,2027-01-04T06:00:01.9Z,11,0\n")
    expect run_command("statement {one_day}").stdout
      .ends_with("2027-01-04 06:00:00  [0, 0]  2027-01-04 06:00:01.900  [11, 0]\n")
  })
}
