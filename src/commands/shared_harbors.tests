// Reports from an outline that two harbors share.
import server/scenarios
import ../samples { rectangle }
import ./cases { Boat, Case }
import ./printout { Printout }

// With this outline, Nes shares the edge at x = 500 with Vik.
const beside_vik: Text = rectangle(500, -500, 1500, 500)

test "a berth on the edge between two harbors is in both" with scenarios {
  boats: List<Boat> = [
    Boat("Måken", "04T00:00Z,1000,0 04T08:00Z,500,0 04T16:00Z,1000,0 05T00:00Z,1000,0"),
    Boat("Terna", "04T00:00Z,0,0 04T08:00Z,500,500 04T16:00Z,1000,0 05T00:00Z,1000,0"),
  ]
  bill = """
    Time          Hours
    In harbor     24:00
    At sea         0:00
    Unknown        0:00
    Whole period  24:00

    Waters            Cover    Certain  Possible
    Coast             insured     0:00      0:00
    Bank              outer       0:00      0:00
    Open sea          outer       0:00      0:00
    All outer waters              0:00      0:00

    Charges                  Hours           Rate   NOK
    At sea                    0:00  480.00 / 24 h  0.00
    Top-up to 8:00 a voyage   0:00  480.00 / 24 h  0.00
    All outer waters          0:00     150.00 / h  0.00
    Overdue reports           0:00     100.00 / h  0.00
    Total                                          0.00
    """
  case = Case { boats, nes: beside_vik }
  expect case.run("voyages") == case.success(["No voyages.", "No voyages."])

  strict = Case { ..case, has_duty: true, least_voyage_minutes: 480 }
  expect strict.run("statement") == strict.success([bill, bill])
}

test "a quick move from that edge across a bent harbor is free" with scenarios {
  bent = """
    [[500, -500], [800, -500], [800, 1500], [2500, 1500], [2500, -500], [2800, -500], [2800, 1800],
     [500, 1800]]
    """
  reports = "04T08:00:00Z,500,0 04T08:10:00Z,2650,0"
  case = Case { boats: [Boat("Måken", reports)], nes: bent, least_voyage_minutes: 480 }
  outcome = case.run("statement")
  expect (outcome.exit_code, Printout(outcome).ore("Total")) == (0, 0)
}

// Returns what's under the heading, with single spaces.
fn words_from_the_edge(command: Str, reports: Str) -> Text {
  case = Case { boats: [Boat("Måken", reports)], nes: beside_vik, has_duty: true }
  case.run(command).stdout.lines()[5..].join(" ").words().list().join(" ")
}

test "a crossing by way of that edge is listed once, with names that are true" with scenarios {
  (first, last, listed) = each(
    (0, 1000, "Vik Nes between 2027-01-04 07:59 and 08:01"),
    (1000, 0, "Nes Vik between 2027-01-04 07:59 and 08:01"),
    (1000, 1600, "Vik Coast between 2027-01-04 07:59 and 16:01"),
  )
  reports = "04T00:00Z,{first},0 04T08:00Z,500,0 04T16:00Z,{last},0"
  expect words_from_the_edge("crossings", reports) == "From To When {listed}"
}

test "from that edge, a boat hasn't departed while she's in either harbor" with scenarios {
  // At top speed, she's out of Nes at 06:03:36, and her next report is within two hours of that.
  reports = "04T06:00:00Z,500,0 04T08:03:00Z,34669,0 04T10:03:00Z,1400,0"
  expect words_from_the_edge("voyages", reports)
    .starts_with("Left Vik between 2027-01-04 06:00 and 06:04 ")
  expect words_from_the_edge("silences", reports) == "No overdue reports."
}
