// Reads back the tables that a command printed.
import server/scenarios { CommandResult }

// `label` is the first cell, and `cells` has the others that aren't blank.
pub data Row { label: Text, cells: List<Text> }

fn Row.new(line: Str) -> Row {
  cells = line.split_text("  ").map(cell => Text(cell.trim())).filter(cell => not cell.is_empty())
  Row { label: cells[0], cells: cells[1..] }
}

// Returns the cells that are hours, in minutes.
pub fn Row.minutes(self) -> List<Int> {
  @cells.filter_map(cell => {
    (hours, minutes) = cell.cut(':')
    (try hours.to_int()) * 60 + (try (try minutes).to_int())
  })
}

// The rows of each kind of table, for one boat after another.
pub data Printout {
  time: List<Row>,
  waters: List<Row>,
  charges: List<Row>,
  silences: List<Row>,
  set_aside: List<Row>,
}

pub fn Printout.new(outcome: CommandResult) -> Printout {
  Printout {
    time: rows_under("Time ", outcome.stdout),
    waters: rows_under("Waters ", outcome.stdout),
    charges: rows_under("Charges ", outcome.stdout),
    silences: rows_under("Last report ", outcome.stdout),
    set_aside: rows_under("Reports set aside", outcome.stdout),
  }
}

// Adds up the amounts of the charges whose labels begin with this.
pub fn Printout.ore(self, label: Str) -> i128 {
  @charges.filter(row => row.label.starts_with(label)).sum(row => {
    amount = row.cells.last() else panic("a charge has an amount")
    i128.parse(amount.replace(",", "").replace(".", ""))
  })
}

fn rows_under(title: Str, stdout: Str) -> List<Row> {
  tables = stdout.split_text("\n\n").filter(block => block.starts_with(title))
  tables.flat_map(block => block.lines()[1..].map(line => Row(line)))
}

pub fn first_row(rows: [Row], label: Str) -> Row {
  rows.first_where(row => row.label == label) else panic("no row has that label")
}

// Returns the cells of the first row with each label, with commas between the rows.
pub fn figures(rows: [Row], labels: [Text]) -> Text {
  labels.map(label => first_row(rows, label).cells.join(" ")).join(", ")
}

// One boat's statement for 4 January. `time` has the hours in harbor and at sea. `waters` has the
// certain and the possible hours in Coast, Bank and the open sea.
pub data Summary { time: Text, waters: Text, total: Text, set_aside: List<Text> = [] }

// Also checks the exit code, and that the boat is only insured for Coast.
pub fn summary_of(outcome: CommandResult) -> Summary {
  Printout { time, waters, charges, set_aside, .. } = Printout(outcome)
  expect outcome.exit_code == if set_aside.is_empty() { 0 } else { 1 }
  expect waters[..3].map(row => "{row.label} {row.cells[0]}")
    == ["Coast insured", "Bank outer", "Open sea outer"]
  Summary {
    time: figures(time, ["In harbor", "At sea"]),
    waters: waters[..3].map(row => row.cells[1..].join(" ")).join(", "),
    total: figures(charges, ["Total"]),
    set_aside: set_aside.map(row => "{row.label} {row.cells.join(" ")}".replace("2027-01-04 ", "")),
  }
}
