// What `statement` prints.
import server/scenarios { CommandResult, run_command, write_file }
import ../main { inputs, one_day }
import ./printout { Printout }
import ./sample_files { reports_csv, with_sample_files }

test "a statement shows time, waters and charges" with scenarios {
  stdout = """
    Terna, 2027-01-04 to 2027-01-04 UTC
    Top speed 32.4 knots. Insured for Coast.

    Time          Hours
    In harbor      0:04
    At sea         1:33
    Unknown       22:23
    Whole period  24:00

    Waters            Cover    Certain  Possible
    Coast             insured     0:22     23:16
    Bank              outer       0:40     22:43
    Open sea          outer       0:00     20:12
    All outer waters              0:40     22:43

    Charges           Hours             Rate     NOK
    At sea             1:33  1,440.00 / 24 h   93.00
    Bank               0:40        60.00 / h   40.00
    All outer waters   0:40       600.00 / h  400.00
    Total                                     533.00

    """
  with_sample_files(() => {
    expect run_command("statement {one_day} --boat Terna") == CommandResult { stdout }
  })
}

test "every boat gets a statement, even one that never reported" with scenarios {
  with_sample_files(() => {
    stdout = run_command("statement {one_day}").stdout
    expect stdout.starts_with("Terna, ") and stdout.contains("\n\n\nMåken, ")
    expect stdout.contains("Unknown       24:00")
  })
}

// Returns all the hours on Terna's statement, in minutes and in the order that it has them.
fn all_minutes(first_day: Str, last_day: Str) -> List<Int> {
  bill = Printout(run_command("statement {inputs} --from {first_day} --to {last_day} --boat Terna"))
  (bill.time + bill.waters + bill.charges).flat_map(row => row.minutes())
}

test "a trip over midnight is split between two days' statements" with scenarios {
  // With these offsets, midnight falls in the harbor, on the way out, in Bank and on the way in.
  offset = each("+06:00", "+06:10", "+06:45", "+07:35")
  with_sample_files(() => {
    write_file("reports.csv", reports_csv.replace("Z,", "{offset},"))
    first = all_minutes("2027-01-03", "2027-01-03")
    second = all_minutes("2027-01-04", "2027-01-04")
    both = all_minutes("2027-01-03", "2027-01-04")
    expect both == List.filled_by(first.size, at => first[at] + second[at])
    expect both[..3].sum() == 2 * 1440 and both.last_items(3) == [93, 40, 40]
  })
}
