// Reads a ride file, which is CSV whose header names the columns `second` and `watts`.
import csv
import error
import ./stream { Reading, Second, Stream, Watts }

// This bounds the memory that one row can take.
const max_columns = 1_000

// A file's own text is never repeated in a message, since messages are logged.
pub table Problem  | message: Literal {
  not_utf8         | "it isn't valid UTF-8"
  bare_cr          | "a CR has no LF after it, and line endings have to be LF or CR LF"
  bad_quote        | "a quote is misplaced or never closed"
  too_many_columns | "the header has more than 1,000 columns"
  repeated_name    | "a name is repeated in the header"
  wrong_cell_count | "the row has more or fewer cells than the header"
  line_break       | "a cell can't hold a line break, even in quotes"
  missing_column   | "the header has to name the columns second and watts"
  bad_second       | "second has to be a whole number, from 0 to 1000000000000"
  bad_watts        | "watts has to be empty, or a whole number from 0 to 5000"
  out_of_order     | "each second has to be later than the one before"
  too_long         | "a ride can last at most 48 hours"
  no_samples       | "the file has no samples, and so no power, but the ride can be entered by hand"
  no_power         | "the file has no power, but the ride can be entered by hand"
}

// It has no line if the fault is in the file as a whole.
pub data BadFile { line: Int?, problem: Problem }

pub fn BadFile.reason(self) -> error.Sentence {
  if @line is some(line) { "line {line}: {@problem.message}" } else { "{@problem.message}" }
}

pub fn read(bytes: [u8]) -> Stream {
  // Every valid file is accepted, and no other.
  claim succeeds == is_ride_file(bytes)

  // The samples are those of all of the file's rows, with zero at every other second.
  claim if succeeds { result.is_made_of(readings_in(bytes)) }

  // No row runs on past its line, so none hides the next one's reading.
  claim if succeeds {
    every row in table_in(bytes) { is_one_line(row) }
  }

  // No other column could have been meant for the ones that were read.
  claim if succeeds { is_named_once(table_in(bytes)[0], "second") }
  claim if succeeds { is_named_once(table_in(bytes)[0], "watts") }

  // No file is taken for a ride unless the meter recorded some power.
  claim if succeeds {
    any watts in result.samples { watts > 0 }
  }

  text = bytes.utf8() else fail BadFile { line: line_of_bad_byte(bytes), problem: :not_utf8 }
  read_rows(text) catch csv.ParseError(e) {
    fail BadFile { line: e.line, problem: problem_of(e.kind) }
  }
}

fn problem_of(kind: csv.ErrorKind) -> Problem {
  match kind {
    :bare_cr => :bare_cr
    :bare_quote | :text_after_quote | :unclosed_quote => :bad_quote
    :too_many_cells => :too_many_columns
    :duplicate_column => :repeated_name
    :wrong_cell_count => :wrong_cell_count
    :row_too_long | :invalid_utf8 => panic("only a reader of lines or chunks reports these")
  }
}

fn line_of_bad_byte(bytes: [u8]) -> Int {
  at = bytes.find_invalid_utf8() else panic("these bytes aren't UTF-8")
  1 + bytes[..at].count(byte => byte == '\n')
}

fn read_rows(text: Str) -> Stream {
  claim if is_ride_file(text) { succeeds }
  claim if succeeds { is_ride_file(text) and result.is_made_of(readings_in(text)) }

  var rows = csv.named_reader(text, ',', max_columns), ride = Stream.new()
  check_one_line(rows.names, rows.line)
  second_column = find_column(rows.names, "second", rows.line)
  watts_column = find_column(rows.names, "watts", rows.line)

  spec cells = table_in(text)
  spec readings = readings_in(text)
  spec var done = 0
  prove is_past_row(rows, text, 0) and has_cells(rows.names, cells[0]) and is_good_header(cells[0])
  prove column_of(cells[0], "second") == some(second_column)
  prove column_of(cells[0], "watts") == some(watts_column)

  while rows.next() {
    invariant is_past_row(rows, text, done) and ride.is_made_of(readings[..done])
    invariant every at in 1..done + 1 { is_good_row(cells[at], cells[0]) }
    invariant every at in 1..done { readings[at - 1].second < readings[at].second }

    prove is_past_row(rows, text, done + 1) and has_cells(rows.row, cells[done + 1])
    line = rows.line
    check_one_line(rows.row, line)
    second = parse_second(rows.row[second_column].trim(), line)
    watts = parse_watts(rows.row[watts_column].trim(), line)
    prove readings[done].second == second and (readings[done].watts else 0) == (watts else 0)
    spec done += 1
    ride.record(second, watts) catch refusal {
      match refusal {
        :out_of_order => fail BadFile { line, problem: :out_of_order }
        :too_long => fail BadFile { line, problem: :too_long }
      }
    }
  }

  if ride.samples.is_empty() { fail BadFile { line: rows.line, problem: :no_samples } }
  if ride.samples.all(watts => watts == 0) { fail BadFile { line: none, problem: :no_power } }
  ride
}

// A quoted line break can't be told from two stray quotes, which would swallow the rows between.
fn check_one_line(row: [Text], line: Int) {
  if row.any(cell => cell.has('\n') or cell.has('\r')) {
    fail BadFile { line, problem: :line_break }
  }
}

fn find_column(names: [Text], wanted: Str, line: Int) -> Int {
  column = names.find_where(name => is_named(name, wanted))
    else fail BadFile { line, problem: :missing_column }
  if names.find_last_where(name => is_named(name, wanted)) != some(column) {
    fail BadFile { line, problem: :repeated_name }
  }

  column
}

fn is_named(cell: Str, name: Str) -> Bool { cell.trim().equals_no_case_ascii(name) }

fn parse_second(cell: Str, line: Int) -> Second {
  if cell.to_int() is some(number) and Second.of(number) is some(second) { return second }
  fail BadFile { line, problem: :bad_second }
}

// An empty cell is a dropout.
fn parse_watts(cell: Str, line: Int) -> Watts? {
  if cell.is_empty() { return none }
  if cell.to_int() is some(number) and Watts.of(number) is some(watts) { return watts }
  fail BadFile { line, problem: :bad_watts }
}

// ## What a file says
// Its rows, header first, as the CSV library's specification of RFC 4180 has them.
spec fn table_in(file: [u8]) -> List<List<List<u8>>> {
  csv.table_of(csv.without_bom(file, true), ',')
}

spec fn column_of(header: [List<u8>], name: [u8]) -> Int? {
  header.find_where(cell => cell.trim().equals_no_case_ascii(name))
}

spec fn cell_in(row: [List<u8>], header: [List<u8>], name: [u8]) -> [u8] {
  column = column_of(header, name) else return []
  if 0 <= column < row.size { row[column].trim() } else { [] }
}

// A reading for each row after the header.
pub spec fn readings_in(file: [u8]) -> [Reading] {
  rows = table_in(file)
  if rows.size == 0 { return [] }
  rows[1..].map(row => Reading {
    second: parsed_int(cell_in(row, rows[0], "second")) else -1,
    watts: parsed_int(cell_in(row, rows[0], "watts")),
  })
}

// ## Which files are valid
// The limits are written out, so that a slip in one of the code's doesn't change these too.
pub spec fn is_ride_file(file: [u8]) -> Bool {
  (rows, readings) = (table_in(file), readings_in(file))
  is_utf8(file)
    and is_csv(csv.without_bom(file, true))
    and rows.size >= 2
    and is_good_header(rows[0])
    and (every at in 1..rows.size { is_good_row(rows[at], rows[0]) })
    and (every at in 1..readings.size { readings[at - 1].second < readings[at].second })
    and (every reading in readings { reading.second - readings[0].second < 48 * 3_600 })
    and (any reading in readings { (reading.watts else 0) > 0 })
}

spec fn is_csv(text: [u8]) -> Bool { csv.is_table(text, ',', 1_000) }

spec fn is_good_header(header: [List<u8>]) -> Bool {
  is_one_line(header)
    and is_named_once(header, "second")
    and is_named_once(header, "watts")
    and every at, name in header {
      name.size == 0 or every i in 0..at { header[i] != name }
    }
}

spec fn is_named_once(header: [List<u8>], name: [u8]) -> Bool {
  column = column_of(header, name) else return false
  every at, cell in header { at == column or not cell.trim().equals_no_case_ascii(name) }
}

spec fn is_good_row(row: [List<u8>], header: [List<u8>]) -> Bool {
  (second, watts) = (cell_in(row, header, "second"), cell_in(row, header, "watts"))
  row.size == header.size
    and is_one_line(row)
    and is_number_up_to(second, 1_000_000_000_000)
    and (watts.size == 0 or is_number_up_to(watts, 5_000))
}

spec fn is_one_line(row: [List<u8>]) -> Bool {
  every cell in row { not cell.has('\n') and not cell.has('\r') }
}

spec fn is_number_up_to(cell: [u8], most: Int) -> Bool {
  parsed_int(cell) is some(number) and 0 <= number <= most
}

// ## How far the reader has got
// Whether it has read the header and `count` more rows, all of which were valid CSV.
spec fn is_past_row(reader: csv.Reader, file: [u8], count: Int) -> Bool {
  rows = table_in(file)
  0 <= count < rows.size
    and rows[count + 1..] == csv.table_of(reader.remaining(), ',')
    and is_csv(reader.remaining()) == is_csv(csv.without_bom(file, true))
    and reader.has_usable_header()
    and reader.names.size == rows[0].size
    and reader.separator_byte() == ','
    and reader.max_cells == 1_000
}

spec fn has_cells(row: [Text], cells: [List<u8>]) -> Bool {
  row.size == cells.size and every at, cell in row { cell.bytes == cells[at] }
}
