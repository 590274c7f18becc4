// Reads a ride file, which is CSV whose header names the columns `second` and `watts`.
import csv
import ./stream { Second, Stream, Watts }

// This bounds the memory that one row can take.
const max_columns = 1_000

// A file's own text is never repeated in a message, since messages are logged.
pub table Problem | message: Literal {
  not_csv         | "it isn't valid CSV in UTF-8"
  missing_column  | "the header has to name the columns second and watts"
  bad_second      | "second has to be a whole number, from 0 to 1000000000000"
  bad_watts       | "watts has to be empty, or a whole number from 0 to 5000"
  out_of_order    | "each second has to be later than the one before"
  too_long        | "a ride can last at most 48 hours"
  no_samples      | "the file has no samples"
}

pub data BadFile { line: Int, problem: Problem }

pub fn read(bytes: [u8]) -> Stream {
  text = bytes.utf8() else fail BadFile { line: 1, problem: :not_csv }
  read_rows(text) catch csv.ParseError(e) { fail BadFile { line: e.line, problem: :not_csv } }
}

fn read_rows(text: Str) -> Stream {
  var rows = csv.named_reader(text, ',', max_columns), ride = Stream.new()
  second_column = find_column(rows.names, "second")
  watts_column = find_column(rows.names, "watts")

  while rows.next() {
    line = rows.line
    second = parse_second(rows.row[second_column].trim(), line)
    watts = parse_watts(rows.row[watts_column].trim(), line)
    ride.record(second, watts) catch refusal {
      match refusal {
        :out_of_order => fail BadFile { line, problem: :out_of_order }
        :too_long => fail BadFile { line, problem: :too_long }
      }
    }
  }

  if ride.samples.is_empty() { fail BadFile { line: 1, problem: :no_samples } }
  ride
}

fn find_column(names: [Text], wanted: Str) -> Int {
  names.find_where(name => name.trim().equals_no_case_ascii(wanted))
    else fail BadFile { line: 1, problem: :missing_column }
}

fn parse_second(cell: Str, line: Int) -> Second {
  if cell.to_int() is some(number) and Second.of(number) is some(second) { return second }
  fail BadFile { line, problem: :bad_second }
}

// An empty cell is a dropout.
fn parse_watts(cell: Str, line: Int) -> Watts? {
  if cell.is_empty() { return none }
  if cell.to_int() is some(number) and Watts.of(number) is some(watts) { return watts }
  fail BadFile { line, problem: :bad_watts }
}
