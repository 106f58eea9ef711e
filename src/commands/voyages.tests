// What `voyages` prints.
import server/scenarios { CommandResult, run_command }
import ../main { inputs, one_day }
import ./sample_files { with_sample_files }

test "a voyage is listed in the periods that it could reach into" with scenarios {
  stdout = """
    Terna, 2027-01-04 to 2027-01-04 UTC
    Top speed 32.4 knots. Insured for Coast.

    Left Vik      between 2027-01-04 06:01 and 06:07
    Reached Nes   between 2027-01-04 07:40 and 07:49
    At sea        1:33 certain, 1:48 possible
    Outer waters  0:40 certain, 1:11 possible

    """
  with_sample_files(() => {
    expect run_command("voyages {one_day} --boat Terna") == CommandResult { stdout }
    expect run_command("voyages {inputs} --from 2027-01-05 --to 2027-01-09 --boat Terna").stdout
      .ends_with("\n\nNo voyages.\n")
  })
}
