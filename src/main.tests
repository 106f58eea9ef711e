// These tests run the real main on a simulated machine.
import random
import server/scenarios { CommandResult, run_command, start_command, write_file }
import ./commands/printout { Printout, first_row }
import ./commands/sample_files {
  CommandName, boats_csv, excuses_csv, random_excuses, random_reports, reports_csv,
  sample_chart_with_duty, with_sample_files, write_chart_for,
}
import ./samples { chart_json, with_duty, with_least_voyage }

pub const inputs = "reports.csv --chart chart.json --boats boats.csv"
pub const one_day = "{inputs} --from 2027-01-04 --to 2027-01-04"

// Runs the scene on a machine that has the program, and files with these names and contents.
pub fn with_files(files: [(Text, Text)], scene: fn()) {
  scenarios.run(main, autostart: false, files: files.map(file => (file.0[..], file.1.bytes)), scene)
}

pub fn refusal(message: Str) -> CommandResult {
  CommandResult { exit_code: 2, stderr: "covered-waters: {message}\n" }
}

test "reports that contradict each other are listed, and the exit code says so" with scenarios {
  with_sample_files(() => {
    write_file("more.csv", "boat,time,x,y\nTerna,2027-01-04T06:41:30Z,900000,0\n")
    outcome = run_command("statement more.csv {one_day} --boat Terna")
    expect outcome.exit_code == 1
    expect outcome.stderr
      == "covered-waters: 3 reports were set aside, and are listed under their boats\n"
    expect outcome.stdout.ends_with(
      "2027-01-04 06:40:00  [35500, 0]   2027-01-04 06:41:30  [900000, 0]\n"
        + "2027-01-04 06:41:30  [900000, 0]  2027-01-04 06:50:00  [35500, 0]\n"
    )
    expect run_command("statement more.csv {inputs} --from 2027-01-05 --to 2027-01-05").exit_code
      == 0
  })
}

test "each command lists every pair that was set aside, under its own boat" with scenarios {
  // Måken's pair is on the next day, but in a silence that reaches into this one. Terna's last
  // report has none after it, so it's no lone stray, and clashes with her first.
  wrong = """
    boat,time,x,y
    Terna,2027-01-04T06:41:00Z,900000,0
    Terna,2027-01-04T07:51:00Z,0,-900000
    Måken,2027-01-05T12:00:00Z,0,0
    Måken,2027-01-05T12:00:00Z,0,900
    """
  ternas = """
    Reports set aside, since the boat can't have sailed between them:
    2027-01-04 06:00:00  [0, 0]       2027-01-04 07:51:00  [0, -900000]
    2027-01-04 06:40:00  [35500, 0]   2027-01-04 06:41:00  [900000, 0]
    2027-01-04 06:41:00  [900000, 0]  2027-01-04 06:50:00  [35500, 0]
    2027-01-04 07:50:00  [0, 40000]   2027-01-04 07:51:00  [0, -900000]
    """
  command = each(CommandName.all)
  with_sample_files(() => {
    write_chart_for(command)
    write_file("wrong.csv", wrong)
    outcome = run_command("{command.name} wrong.csv {one_day}")
    expect outcome.exit_code == 1 and outcome.stderr.contains(": 8 reports were set aside")
    expect outcome.stdout.contains("\n\n{ternas}\n\n\nMåken, ")
    expect outcome.stdout.ends_with("2027-01-05 12:00:00  [0, 0]  2027-01-05 12:00:00  [0, 900]\n")
  })
}

test "a fraction of a second can make insured waters possible" with scenarios {
  // The boat is 500 m outside Coast, and near its top speed. With the fraction, it could have been
  // inside from 6.4 to 53.6 minutes past.
  reports = """
    boat,time,x,y
    Terna,2027-01-04T06:00:00Z,20500,0
    Terna,2027-01-04T07:00:00.9Z,20500,60004
    """
  with_sample_files(() => {
    for (fraction, certain) in [(".9", "0:12"), ("", "1:00")] {
      write_file("reports.csv", reports.replace(".9", fraction))
      expect run_command("statement {one_day} --boat Terna").stdout
        .contains("\nAll outer waters              {certain} ")
    }
  })
}

test "a fraction of a second counts in the speed check, and is listed" with scenarios {
  start = "boat,time,x,y\nMåken,2027-01-04T06:00:00Z,0,0\n"
  with_sample_files(() => {
    write_file("reports.csv", "{start}Måken,2027-01-04T06:00:01.9Z,10,0\n")
    expect run_command("statement {one_day}").exit_code == 0
    write_file("reports.csv", "{start}Måken,2027-01-04T06:00:01.9Z,11,0\n")
    expect run_command("statement {one_day}").stdout
      .ends_with("2027-01-04 06:00:00  [0, 0]  2027-01-04 06:00:01.900  [11, 0]\n")
  })
}

test "bad input is named, and nothing is printed" with scenarios {
  with_sample_files(() => {
    expect run_command("statement {one_day} --boat Alka")
      == refusal(`boats.csv: no boat is called "Alka"`)
    expect run_command("statement gone.csv {one_day}")
      == refusal("gone.csv: no such file or folder")
    expect run_command("statement boats.csv {one_day}")
      == refusal("boats.csv: the first line has no column called time")

    backward = run_command("statement {inputs} --from 2027-01-05 --to 2027-01-04")
    expect backward.exit_code == 2 and backward.stderr.contains("--from is after --to")

    write_file("chart.json", chart_json.replace("Nes", "Vik"))
    expect run_command("statement {one_day}") == refusal("chart.json: two places are called Vik")
  })
}

test "output that's lost is reported" with scenarios {
  with_sample_files(() => {
    process = start_command("statement {one_day}")
    process.close_output()
    expect process.wait_for_exit(1m) == 3
  })
}

table Input       | file: Str     | text: Str {
  chart           | "chart.json"  | chart_json
  chart_with_duty | "chart.json"  | sample_chart_with_duty
  boats           | "boats.csv"   | boats_csv
  reports         | "reports.csv" | reports_csv
  excuses         | "excuses.csv" | excuses_csv
}

// Changes one byte of a valid input, or truncates the input there.
test "damaged input is either used or refused, and never crashes the program" (
  command: CommandName,
  input: Input,
  position: u16,
  new_byte: u8?,
) with scenarios {
  var damaged = copy input.text.bytes
  index = Int(position) % damaged.size
  if new_byte is some(byte) { damaged[index] = byte } else { damaged.truncate(index) }
  with_sample_files(() => {
    write_chart_for(command)
    write_file("excuses.csv", excuses_csv)
    write_file(input.file, damaged)
    outcome = run_command("{command.name} {one_day}{each("", " --excuses excuses.csv")}")
    expect outcome.exit_code <= 2
    expect outcome.stdout.is_empty() or outcome.exit_code != 2
    expect outcome.stderr.is_empty() == (outcome.exit_code == 0)
  })
}

test "extreme speeds, positions and times give an answer" with scenarios {
  speed = each("0.01", "92233720368547758.07")
  command = each(CommandName.all)
  (first, last) = each(("00:00:00", "23:59:59"), ("00:00", "23:59"))
  reports = """
    boat,time,x,y
    Terna,0000-01-01T{first}Z,-100000000,-100000000
    Terna,2027-01-04T06:00Z,0,0
    Terna,9999-12-31T{last}Z,100000000,100000000
    """
  with_sample_files(() => {
    write_chart_for(command)
    write_file("boats.csv", boats_csv.replace("32.4", speed))
    write_file("reports.csv", reports)
    outcome = run_command("{command.name} {inputs} --from 0000-01-01 --to 9999-12-31")
    expect (outcome.exit_code, outcome.stderr) == (0, "")
  })
}

test "a duty is stated in each command's heading" with scenarios {
  heading = """
    Terna, 2027-01-04 to 2027-01-04 UTC
    Top speed 32.4 knots. Insured for Coast.
    A report is due every 1:30 at sea. Up to 10:00 overdue is charged for each silence.
    """
  command = each(CommandName.all)
  with_sample_files(() => {
    write_file("chart.json", with_duty(chart_json, 90, 600))
    expect run_command("{command.name} {one_day}").stdout.starts_with("{heading}\n\n")
  })
}

test "silences needs a duty" with scenarios {
  with_sample_files(() => {
    expect run_command("silences {one_day}")
      == refusal("chart.json: it has no duty, so no report can be overdue")
  })
}

test "every command checks the excuses, and without a duty they change nothing" with scenarios {
  command = each("statement", "voyages", "crossings")
  with_sample_files(() => {
    write_file("excuses.csv", excuses_csv)
    expect run_command("{command} {one_day} --excuses excuses.csv")
      == run_command("{command} {one_day}")
    write_file("excuses.csv", excuses_csv.replace("Terna", "Alka"))
    expect run_command("{command} {one_day} --excuses excuses.csv --boat Terna")
      == refusal(`excuses.csv: "Alka" isn't in the list of boats, on line 2`)
  })
}

// Returns Terna's charged overdue minutes, as her statement has them and as `silences` adds up.
fn overdue_minutes(first_day: Int, last_day: Int) -> (Int, Int) {
  options = "{inputs} --excuses excuses.csv --boat Terna --from 2027-01-0{first_day} --to 2027-01-0{last_day}"
  charges = Printout(run_command("statement {options}")).charges
  silences = Printout(run_command("silences {options}")).silences
  (first_row(charges, "Overdue reports").minutes()[0], silences.sum(row => row.minutes()[1]))
}

test "the listed minutes add up to the statement's, however the period is split" (seed: Int)
    with scenarios {
  var rng = random.new(seed)
  (reports, excuses) = (random_reports(edit rng), random_excuses(edit rng))
  with_sample_files(() => {
    write_file("chart.json", sample_chart_with_duty)
    write_file("reports.csv", reports)
    write_file("excuses.csv", excuses)
    (first, second, both) = (overdue_minutes(3, 4), overdue_minutes(5, 6), overdue_minutes(3, 6))
    expect [first, second, both].all(((billed, listed)) => billed == listed)
    expect first.0 + second.0 == both.0
  })
}

fn other_lines(stdout: Str) -> List<Text> {
  stdout.lines()
    .filter(line => not line.starts_with("Top-up") and not line.starts_with("Total"))
    .map(line => line.words().list().join(" "))
}

test "a least time adds its line to the total, and changes nothing else in any command" (
  seed: Int,
  command: CommandName,
  least: chart.VoyageMinutes,
) with scenarios {
  var rng = random.new(seed)
  reports = random_reports(edit rng)
  waters: Text = if command == :silences or each(false, true) {
    sample_chart_with_duty
  } else {
    chart_json
  }

  with_sample_files(() => {
    write_file("reports.csv", reports)
    write_file("chart.json", waters)
    before = run_command("{command.name} {one_day}")
    write_file("chart.json", with_least_voyage(waters, least))
    after = run_command("{command.name} {one_day}")
    expect (after.exit_code, after.stderr) == (before.exit_code, before.stderr)
    expect other_lines(after.stdout) == other_lines(before.stdout)

    added = Printout(after).ore("Total") - Printout(before).ore("Total")
    expect added >= 0 and added == Printout(after).ore("Top-up")
  })
}

test "any other option that's given twice is refused, even with the same value" with scenarios {
  (option, value) = each(
    ("--boat", "Terna"),
    ("--boats", "boats.csv"),
    ("--chart", "chart.json"),
    ("--from", "2027-01-03"),
    ("--to", "2027-01-04"),
  )
  command = each(CommandName.all)
  with_sample_files(() => {
    write_file("chart.json", sample_chart_with_duty)
    outcome = run_command("{command.name} {one_day} --boat Måken {option}{each(" ", "=")}{value}")
    expect (outcome.exit_code, outcome.stdout) == (2, "")
    expect outcome.stderr.contains("{option} was given twice")
  })
}

// Deals the rows out among some files, any of which may get none, and returns the files' names.
fn deal(edit rng: random.Rng, name: Str, text: Str, count: Int) -> List<Text> {
  lines = text.lines()
  var files = List.filled_by(count, _ => "{lines[0]}\n")
  for row in lines[1..] { files[rng.below(count)].add("{row}\n") }
  for at, contents in files { write_file("{name}{at}.csv", contents) }
  List.filled_by(count, at => "{name}{at}.csv")
}

fn run_dealt(edit rng: random.Rng, reports: Str, excuses: Str, count: Int) -> CommandResult {
  files = deal(edit rng, "reports", reports, count)
    + deal(edit rng, "excuses", excuses, count).map(file => "--excuses {file}")
  run_command("silences {files.join(" ")} {inputs} --from 2027-01-04 --to 2027-01-06")
}

test "it makes no difference how the reports and excuses are spread over files" (seed: Int)
    with scenarios {
  var rng = random.new(seed)
  (reports, excuses) = (random_reports(edit rng), random_excuses(edit rng))
  count = rng.between(2, 4)
  with_sample_files(() => {
    write_file("chart.json", sample_chart_with_duty)
    expect run_dealt(edit rng, reports, excuses, count) == run_dealt(edit rng, reports, excuses, 1)
  })
}

test "ditto marks in a column of notes are refused, and don't swallow a report" with scenarios {
  reports = """
    boat,time,x,y,note
    Måken,2027-01-04T06:00Z,0,0,torsk
    Måken,2027-01-04T07:00Z,-15000,0,"
    Måken,2027-01-04T08:00Z,0,0,"

    """
  with_sample_files(() => {
    write_file("chart.json", sample_chart_with_duty)
    write_file("reports.csv", reports)
    expect run_command("statement {one_day}")
      == refusal("reports.csv: a quoted cell holds a line break, on line 3")
  })
}
