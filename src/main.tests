// Runs the real main on a simulated machine. The tests here are of the command line and the files,
// and commands/ has those of what the commands print, by subject.
import random
import server/scenarios { CommandResult, run_command, start_command, write_file }
import ./commands/cases { Case }
import ./commands/sample_files {
  CommandName, boats_csv, excuses_csv, random_excuses, random_reports, reports_csv,
  sample_chart_with_duty, with_sample_files, write_chart_for,
}
import ./samples { chart_json, rectangle }

pub const inputs = "reports.csv --chart chart.json --boats boats.csv"
pub const one_day = "{inputs} --from 2027-01-04 --to 2027-01-04"

// Runs the scene on a machine that has the program, and files with these names and contents.
pub fn with_files(files: [(Text, Text)], scene: fn()) {
  scenarios.run(main, autostart: false, files: files.map(file => (file.0[..], file.1.bytes)), scene)
}

pub fn refusal(message: Str) -> CommandResult {
  CommandResult { exit_code: 2, stderr: "covered-waters: {message}\n" }
}

test "bad input is named, and nothing is printed" with scenarios {
  with_sample_files(() => {
    expect run_command("statement {one_day} --boat Alka")
      == refusal(`boats.csv: no boat is called "Alka"`)
    expect run_command("statement gone.csv {one_day}")
      == refusal("gone.csv: no such file or folder")
    expect run_command("statement boats.csv {one_day}")
      == refusal("boats.csv: the first line has no column called time")

    backward = run_command("statement {inputs} --from 2027-01-05 --to 2027-01-04")
    expect backward.exit_code == 2 and backward.stderr.contains("--from is after --to")

    write_file("chart.json", chart_json.replace("Nes", "Vik"))
    expect run_command("statement {one_day}") == refusal("chart.json: two places are called Vik")
  })
}

test "a chart whose harbors overlap by a metre is refused" with scenarios {
  case = Case { boats: [cases.Boat("Måken", "")], nes: rectangle(499, -500, 1500, 500) }
  expect case.run("statement") == refusal("chart.json: Vik overlaps Nes")
}

test "output that's lost is reported" with scenarios {
  with_sample_files(() => {
    process = start_command("statement {one_day}")
    process.close_output()
    expect process.wait_for_exit(1m) == 3
  })
}

table Input       | file: Str     | text: Str {
  chart           | "chart.json"  | chart_json
  chart_with_duty | "chart.json"  | sample_chart_with_duty
  boats           | "boats.csv"   | boats_csv
  reports         | "reports.csv" | reports_csv
  excuses         | "excuses.csv" | excuses_csv
}

// Changes one byte of a valid input, or truncates the input there.
test "damaged input is either used or refused, and never crashes the program" (
  command: CommandName,
  input: Input,
  position: u16,
  new_byte: u8?,
) with scenarios {
  var damaged = copy input.text.bytes
  index = Int(position) % damaged.size
  if new_byte is some(byte) { damaged[index] = byte } else { damaged.truncate(index) }
  with_sample_files(() => {
    write_chart_for(command)
    write_file("excuses.csv", excuses_csv)
    write_file(input.file, damaged)
    outcome = run_command("{command.name} {one_day}{each("", " --excuses excuses.csv")}")
    expect outcome.exit_code <= 2
    expect outcome.stdout.is_empty() or outcome.exit_code != 2
    expect outcome.stderr.is_empty() == (outcome.exit_code == 0)
  })
}

test "extreme speeds, positions and times give an answer" with scenarios {
  speed = each("0.01", "92233720368547758.07")
  command = each(CommandName.all)
  (first, last) = each(("00:00:00", "23:59:59"), ("00:00", "23:59"))
  reports = """
    boat,time,x,y
    Terna,0000-01-01T{first}Z,-100000000,-100000000
    Terna,2027-01-04T06:00Z,0,0
    Terna,9999-12-31T{last}Z,100000000,100000000
    """
  with_sample_files(() => {
    write_chart_for(command)
    write_file("boats.csv", boats_csv.replace("32.4", speed))
    write_file("reports.csv", reports)
    outcome = run_command("{command.name} {inputs} --from 0000-01-01 --to 9999-12-31")
    expect (outcome.exit_code, outcome.stderr) == (0, "")
  })
}

test "any other option that's given twice is refused, even with the same value" with scenarios {
  (option, value) = each(
    ("--boat", "Terna"),
    ("--boats", "boats.csv"),
    ("--chart", "chart.json"),
    ("--from", "2027-01-03"),
    ("--to", "2027-01-04"),
  )
  command = each(CommandName.all)
  with_sample_files(() => {
    write_file("chart.json", sample_chart_with_duty)
    outcome = run_command("{command.name} {one_day} --boat Måken {option}{each(" ", "=")}{value}")
    expect (outcome.exit_code, outcome.stdout) == (2, "")
    expect outcome.stderr.contains("{option} was given twice")
  })
}

// Deals the rows out among some files, any of which may get none, and returns the files' names.
fn deal(edit rng: random.Rng, name: Str, text: Str, count: Int) -> List<Text> {
  lines = text.lines()
  var files = List.filled_by(count, _ => "{lines[0]}\n")
  for row in lines[1..] { files[rng.below(count)].add("{row}\n") }
  for at, contents in files { write_file("{name}{at}.csv", contents) }
  List.filled_by(count, at => "{name}{at}.csv")
}

fn run_dealt(edit rng: random.Rng, reports: Str, excuses: Str, count: Int) -> CommandResult {
  files = deal(edit rng, "reports", reports, count)
    + deal(edit rng, "excuses", excuses, count).map(file => "--excuses {file}")
  run_command("silences {files.join(" ")} {inputs} --from 2027-01-04 --to 2027-01-06")
}

test "it makes no difference how the reports and excuses are spread over files" (seed: Int)
    with scenarios {
  var rng = random.new(seed)
  (reports, excuses) = (random_reports(edit rng), random_excuses(edit rng))
  count = rng.between(2, 4)
  with_sample_files(() => {
    write_file("chart.json", sample_chart_with_duty)
    expect run_dealt(edit rng, reports, excuses, count) == run_dealt(edit rng, reports, excuses, 1)
  })
}

test "ditto marks in a column of notes are refused, and don't swallow a report" with scenarios {
  reports = """
    boat,time,x,y,note
    Måken,2027-01-04T06:00Z,0,0,torsk
    Måken,2027-01-04T07:00Z,-15000,0,"
    Måken,2027-01-04T08:00Z,0,0,"

    """
  with_sample_files(() => {
    write_file("chart.json", sample_chart_with_duty)
    write_file("reports.csv", reports)
    expect run_command("statement {one_day}")
      == refusal("reports.csv: a quoted cell holds a line break, on line 3")
  })
}
