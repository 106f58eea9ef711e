// What the commands print for reports that clash.
import server/scenarios
import ./cases { summary_from_vik }
import ./printout { Summary }

test "a moored boat pays nothing for a stuck receiver" with scenarios {
  reports = """
    03T18:00:00Z,0,0 04T06:00:00Z,0,0 04T06:01:00Z,-150000,0 04T06:02:00Z,-150000,0
    04T18:00:00Z,0,0 05T02:00:00Z,0,0
    """
  expect summary_from_vik(reports) == Summary {
    time: "6:01, 0:00",
    waters: "0:00 17:59, 0:00 16:49, 0:00 13:49",
    total: "0.00",
    set_aside: ["06:00:00 [0, 0] 06:01:00 [-150000, 0]", "06:00:00 [0, 0] 06:02:00 [-150000, 0]"],
  }
}

test "each report that's set aside is paired with the nearest that it clashes with" with scenarios {
  reports = """
    03T20:00:00Z,0,0 04T07:00:00Z,0,0 04T08:00:00Z,0,0 04T09:00:00Z,0,0
    04T09:30:00Z,-30000,0 04T10:00:00Z,-30000,0 04T10:30:00Z,-30000,0
    04T11:00:00Z,0,0 04T12:00:00Z,0,0 04T13:00:00Z,0,0 04T20:00:00Z,0,0 05T02:00:00Z,0,0
    """
  expect summary_from_vik(reports) == Summary {
    time: "18:02, 0:00",
    waters: "0:00 5:58, 0:00 3:38, 0:00 0:00",
    total: "0.00",
    set_aside: [
      "08:00:00 [0, 0] 09:30:00 [-30000, 0]",
      "09:00:00 [0, 0] 09:30:00 [-30000, 0]",
      "09:00:00 [0, 0] 10:00:00 [-30000, 0]",
      "10:30:00 [-30000, 0] 11:00:00 [0, 0]",
      "10:30:00 [-30000, 0] 12:00:00 [0, 0]",
    ],
  }
}

test "a lone stray takes just its two neighbors with it" with scenarios {
  reports = """
    03T20:00:00Z,0,0 04T05:00:00Z,0,0 04T06:00:00Z,-14100,0 04T07:00:00Z,-28100,0
    04T08:00:00Z,-36100,0 04T09:00:00Z,-36100,-7000000 04T10:00:00Z,-36100,0
    04T11:00:00Z,-28100,0 04T12:00:00Z,-14100,0 04T13:00:00Z,0,0 04T20:00:00Z,0,0 05T02:00:00Z,0,0
    """
  expect summary_from_vik(reports) == Summary {
    time: "16:02, 6:54",
    waters: "2:18 6:02, 1:56 5:18, 0:00 0:00",
    total: "428.00",
    set_aside: [
      "08:00:00 [-36100, 0] 09:00:00 [-36100, -7000000]",
      "09:00:00 [-36100, -7000000] 10:00:00 [-36100, 0]",
    ],
  }
}
