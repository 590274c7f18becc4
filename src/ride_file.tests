fn samples_in(rows: Str) -> List<Watts> { read("second,watts\n{rows}").samples }

test "a skipped second and an empty cell are both zero watts" {
  expect samples_in("0,100\n1,\n4,250\n") == [100, 0, 0, 0, 250]
  expect samples_in("0,\n1,90\n2,") == [0, 90, 0]
}

test "a ride runs from its first row through its last, whatever the origin" {
  origin = each(0, 1, 1_800_000_000)
  expect samples_in("{origin},100\n{origin + 2},200") == [100, 0, 200]
}

test "other columns, spaces, capitals, blank lines and a spreadsheet's marks are accepted" {
  file = "\u{feff}Watts, cadence, Second\r\n\"120\",90,0\r\n\r\n 130 ,, 1\r\n"
  expect read(file).samples == [120, 130]
}

test "a bad row is refused, with its line" {
  (row, problem) = each(
    ("5,100", Problem.out_of_order),
    ("4,100", Problem.out_of_order),
    ("172805,100", Problem.too_long),
    ("-1,100", Problem.bad_second),
    ("6.5,100", Problem.bad_second),
    (",100", Problem.bad_second),
    ("9223372036854775807,100", Problem.bad_second),
    ("6,-1", Problem.bad_watts),
    ("6,5001", Problem.bad_watts),
    ("6,99.5", Problem.bad_watts),
    ("6", Problem.wrong_cell_count),
    ("6,\"100", Problem.bad_quote),
  )
  expect samples_in("5,100\n{row}") fails BadFile { line: 3, problem }
}

test "a file with no header, no samples or no text is refused" {
  expect read("0,100\n1,100") fails BadFile { problem: :missing_column, .. }
  expect read("") fails BadFile { problem: :missing_column, .. }
  expect samples_in("") fails BadFile { problem: :no_samples, .. }
  expect read([0x0e, 0xff, 0xfe]) fails BadFile { problem: :not_utf8, .. }
}

test "one sample above 0 W is enough, and a bad row is refused before a lack of power" {
  expect samples_in("0,\n1,1\n2,0") == [0, 1, 0]
  expect samples_in("0,\n1,0\n5,0") fails BadFile { line: none, problem: :no_power }
  expect samples_in("0,\n0,") fails BadFile { line: 3, problem: :out_of_order }
}

test "a header has up to 1,000 columns, and repeats no name" {
  expect read("second,watts{",".repeat(998)}\n0,7{",".repeat(998)}").samples == [7]
  expect read("second,watts{",".repeat(999)}\n0,7{",".repeat(999)}") fails BadFile {
    line: 1,
    problem: :too_many_columns,
  }

  expect read("second,watts,lap,lap\n0,7,1,1") fails BadFile { line: 1, problem: :repeated_name }
}

test "second or watts named twice is a repeated name, whatever the case and spaces" {
  again = each("Watts", "WATTS", " watts", "\"watts\t\"", "Second", " second ")
  header = each("second,{again},watts", "{again},second,watts", "second,watts,{again}")
  expect read("{header}\n0,0,200") fails BadFile { line: 1, problem: :repeated_name }
}

test "other names may differ in just their case or spaces" {
  expect read("second,watts,hr,HR, hr\n0,200,140,140,140").samples == [200]
}

test "the longest ride and the highest power are accepted" {
  samples = samples_in("0,5000\n172799,5000")
  expect samples.size == 172_800 and samples.sum() == 10_000
}

test "a ride reads back with any of its zeros left out" (middle: List<Watts?>) {
  var rows = "0,1\n"
  for at, reading in middle {
    if reading is some(watts) { rows.add("{at + 1},{watts}\n") }
  }

  rows.add("{middle.size + 1},1")
  expect samples_in(rows) == [1] + middle.map(reading => reading else 0) + [1]
}

test "any rows are read or refused, without a panic" (rows: List<u8>) {
  ride = read(concat(["second,watts\n0,", rows])) catch _ { return }
  expect not ride.samples.is_empty()
}

test "a byte that isn't UTF-8 is refused with its own line" {
  latin_1 = concat(["second,watts,note\n0,100,\n1,100,caf", [0xe9], "\n2,100,\n"])
  expect read(latin_1) fails BadFile { line: 3, problem: :not_utf8 }
}

test "a header that follows blank lines is refused with its own line" {
  expect read("\n\ntime,watts\n0,100") fails BadFile { line: 3, problem: :missing_column }
  expect read("\n\nsecond,watts\n") fails BadFile { line: 3, problem: :no_samples }
}

test "each problem has its own reason, and only one mentions UTF-8" {
  problem = each(Problem.all)
  expect Problem.all.count(other => other.message == problem.message) == 1
  expect problem.message.contains("UTF") == (problem == :not_utf8)
}

// What comes before a damaged row. Some of it takes a line and isn't a row.
type Filler = row | blank_line | quoted_row

// A ? stands for a byte that isn't UTF-8.
fn damaged_row(second: Int) -> (List<u8>, Problem) {
  (row, problem) = each(
    ("{second},100", Problem.wrong_cell_count),
    ("{second},100,,", Problem.wrong_cell_count),
    ("{second},100{",".repeat(1_000)}", Problem.wrong_cell_count),
    ("{second},100,\"", Problem.bad_quote),
    ("{second},100,5\" climb", Problem.bad_quote),
    ("{second},100,\"up\" hill", Problem.bad_quote),
    ("{second},100,\r{second + 1},100,", Problem.bare_cr),
    ("\r{second},100,", Problem.bare_cr),
    ("{second},100,caf?", Problem.not_utf8),
    ("?{second},100,", Problem.not_utf8),
    ("{second},100,\"up\nhill\"", Problem.line_break),
    ("{second},100,\"up\r\n\r\nhill\"", Problem.line_break),
    ("{second},100,\"up\rhill\"", Problem.line_break),
    ("{second},\"100\n\",", Problem.line_break),
    ("\"\n{second}\",5001,", Problem.line_break),
    ("{second}.5,100,", Problem.bad_second),
    ("{second},5001,", Problem.bad_watts),
    ("0,100,", Problem.out_of_order),
    ("172800,100,", Problem.too_long),
  )
  (row.bytes.replace("?", [0xe9]), problem)
}

type BlankLines = Int where 0 <= it <= 3

fn line_end(has_cr: Bool) -> Str {
  if has_cr { "\r\n" } else { "\n" }
}

test "any damaged row is refused with its own line" (
  blank_lines: BlankLines,
  fillers: List<Filler>,
  has_cr: Bool,
) {
  var lines = List<Text>.filled(blank_lines, "") + ["second,watts,note", "0,100,café"]
  for filler in fillers {
    match filler {
      :row => lines.push("{lines.size},100,")
      :blank_line => lines.push("")
      :quoted_row => lines.push("{lines.size},100,\"up, \"\"hill\"\"\"")
    }
  }

  (row, problem) = damaged_row(lines.size)
  end = line_end(has_cr)
  file = concat([lines.join(end), end, row, each("", "{end}172799,100,{end}")])
  expect read(file) fails BadFile { line: lines.size + 1, problem }
}

test "any damaged header is refused with its own line" (blank_lines: BlankLines, has_cr: Bool) {
  (header, problem) = each(
    ("second", Problem.missing_column),
    ("watts", Problem.missing_column),
    ("second,watts,lap,lap", Problem.repeated_name),
    ("second,watts{",".repeat(999)}"[..], Problem.too_many_columns),
    ("second,watts,\"lap", Problem.bad_quote),
    ("second,watts,la\"p", Problem.bad_quote),
    ("second,watts\r0,100", Problem.bare_cr),
    ("second,watts,?C", Problem.not_utf8),
    ("second,watts,\"a\nb\"", Problem.line_break),
    ("second,\"wat\nts\"", Problem.line_break),
    ("second,watts", Problem.no_samples),
  )
  end = line_end(has_cr)
  start = each("", "\u{feff}") + end.repeat(blank_lines)
  file = concat([start, header.bytes.replace("?", [0xb0]), end.repeat(each(0..3))])
  expect read(file) fails BadFile { line: blank_lines + 1, problem }
}

// What a line has in the column that's ignored.
table Remark | cell: Str    | is_whole: Bool {
  empty      | ""           | true
  plain      | "up hill"    | true
  quoted     | `"a, ""b"""` | true
  opening    | `"a`         | false
  closing    | `b"`         | false
  lone_quote | `"`          | false
}

table Ending | text: Str {
  lf         | "\n"
  cr_lf      | "\r\n"
  cr         | "\r"
}

// Expects each line's reading to be a sample, unless the file has a fault and is refused. The first
// line is the header.
fn expect_every_line_counted(lines: [(Remark, Ending)]) {
  var file = ""
  for at, (remark, ending) in lines {
    file.add(if at == 0 { "second,watts" } else { "{at},{at}" })
    file.add(",{remark.cell}{ending.text}")
  }

  ride = read(file) catch _ {
    expect lines.size < 2 or lines.any(((remark, ending)) => not remark.is_whole or ending == :cr)
    return
  }

  expect ride.samples == List.filled_by(lines.size - 1, at => at + 1)
}

test "every line of an accepted file is counted" (lines: List<(Remark, Ending)>) {
  expect_every_line_counted(lines)
}

// Generated files seldom have just two faults, of which one hides the other.
test "every line is counted, whichever two have quotes and however they end" {
  var lines = List<(Remark, Ending)>.filled(4, (:empty, :lf))
  first = each(0..3)
  lines[first] = (each(Remark.all), each(Ending.all))
  lines[each(first + 1..4)] = (each(Remark.all), :lf)
  expect_every_line_counted(lines)
}
