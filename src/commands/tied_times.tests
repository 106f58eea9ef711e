// Reports with the same written time.
import server/scenarios
import ./cases { Boat, Case }

const coming_home = """
  04T10:00Z,0,0 04T12:00Z,15000,0 04T14:00Z,550,0 04T14:00Z,390,0 07T08:00Z,15000,0 07T10:00Z,0,0
  """

const going_out = "03T18:00Z,0,0 04T06:00Z,-450,0 04T06:00Z,-540,0 04T09:00Z,-40000,0 04T15:00Z,0,0"

test "two reports in one minute on the way in don't put the next departure early" with scenarios {
  listed = """
    Left Vik      between 2027-01-04 09:59 and 11:09
    Reached Vik   between 2027-01-04 13:59 and 14:01
    At sea        1:42 certain, 4:02 possible
    Outer waters  0:00 certain, 0:00 possible

    Left Vik      between 2027-01-04 13:59 and 2027-01-07 07:09
    Reached Vik   between 2027-01-07 08:51 and 10:01
    At sea        1:42 certain, 68:02 possible
    Outer waters  0:00 certain, 62:44 possible
    """
  case = Case { boats: [Boat("Måken", coming_home)], days: (4, 7) }
  expect case.run("voyages") == case.success([listed])
}

test "two on the way out don't make a voyage of the night at the berth" with scenarios {
  listed = """
    Left Vik      between 2027-01-04 05:59 and 06:01
    Reached Vik   between 2027-01-04 11:21 and 15:01
    At sea        4:42 certain, 9:01 possible
    Outer waters  2:20 certain, 6:41 possible
    """
  case = Case { boats: [Boat("Måken", going_out)], days: (3, 4) }
  expect case.run("voyages") == case.success([listed])
}

test "crossings take such reports in the same order, whatever the order of the rows"
    with scenarios {
  home = """
    From   To     When
    Vik    Coast  between 2027-01-04 09:59 and 11:09
    Coast  Vik    between 2027-01-04 13:59 and 14:01
    Vik    Coast  between 2027-01-04 13:59 and 2027-01-07 07:09
    Coast  Vik    between 2027-01-07 08:51 and 10:01
    """
  out = """
    From   To     When
    Vik    Coast  between 2027-01-04 05:59 and 06:01
    Coast  Bank   between 2027-01-04 07:09 and 07:50  into outer waters
    Bank   Vik    between 2027-01-04 10:10 and 15:01  out of outer waters
    """
  boats: List<Boat> = [
    Boat("Måken", coming_home.words().list().reversed().join(" ")),
    Boat("Terna", going_out.words().list().reversed().join(" ")),
  ]
  case = Case { boats, days: (3, 7) }
  expect case.run("crossings") == case.success([home, out])
}
