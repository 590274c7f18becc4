// What a rider is told when their file is refused. ride_file.tests tries the reader by itself.
import server/scenarios { Reply }
import server/test_db
import ./team {
  Rider, enter_hour, fields, hour, join, ledger, post_form, steady_file, today, upload,
  upload_replacing, with_server, yesterday,
}

with scenarios

const wrong_cell_count: Str = "the row has more or fewer cells than the header"
const bad_quote: Str = "a quote is misplaced or never closed"

fn reason(refusal: Reply) -> Text {
  expect refusal.status() == 400 and refusal.text_at("code") == "bad_ride_file"
  refusal.text_at("error")
}

fn upload_bytes(rider: Rider, file: [u8]) -> Reply {
  post_form(rider.client, [:field("day", today), :file("file", "ride.csv", "", file)])
}

test "a file with no power is refused, and leaves the ride that it was sent to replace" {
  with_server(() => {
    ann = join("ann")
    entered = enter_hour(ann, "Flat battery")
    no_power = "no power, but the ride can be entered by hand"
    cases: List<(Text, Text)> = [
      (hour().replace(",200", ","), "the file has {no_power}"),
      (steady_file(3_600, 0), "the file has {no_power}"),
      (steady_file(1, 0), "the file has {no_power}"),
      (steady_file(0, 0), "line 1: the file has no samples, and so {no_power}"),
    ]
    for (file, expected) in cases {
      expect reason(upload_replacing(ann.client, entered, today, file)) == expected
      expect reason(upload(ann.client, today, file)) == expected
    }

    expect test_db.rows("select id from ride") == [[some(entered)]]
    expect ledger(ann) == ["64.00 1.52 9.14 64.00"]
  })
}

test "one sample above 0 W is enough, and a bad row is refused before a lack of power" {
  with_server(() => {
    ann = join("ann")
    ride = upload(ann.client, today, "second,watts\n0,\n1,1\n2,0\n")
    expect ride.status() == 201 and fields(ride, "seconds stress") == "3 null"
    expect reason(upload(ann.client, today, "second,watts\n0,\n0,\n"))
      == "line 3: each second has to be later than the one before"
  })
}

// An hour at 200 W, whose `note` column is empty except at these seconds.
fn noted_hour(notes: [(Int, Str)]) -> Text {
  rows = List.filled_by(3_600, second => {
    "{second},200,{notes.first_where(note => note.0 == second)?.1 else ""}\n"
  })

  "second,watts,note\n" + rows.join("")
}

test "a file whose stray quotes would swallow rows is refused, but not one with a quoted note" {
  with_server(() => {
    ann = join("ann")
    stray = noted_hour([(100, `"a`), (3_000, `b"`)])
    for file in [stray, stray.replace("\n", "\r\n")] {
      expect reason(upload(ann.client, today, file))
        == "line 102: a cell can't hold a line break, even in quotes"
    }

    ride = upload(ann.client, today, noted_hour([(100, `"a, ""b"""`)]))
    expect ride.status() == 201 and ride.json_at("stress") == "64.00"
  })
}

test "a damaged file is told its line and what to mend, and nothing is saved" {
  with_server(() => {
    ann = join("ann")
    repeated = "line 1: a name is repeated in the header"
    other_names = List.filled_by(999, at => "c{at}").join(",")
    cases: List<(Text, Text)> = [
      (hour() + "3600", "line 3602: {wrong_cell_count}"),
      (hour() + "3600\n", "line 3602: {wrong_cell_count}"),
      ("second,watts\n0,200\n1,200,5\n", "line 3: {wrong_cell_count}"),
      (
        "second,watts\n0,100\n1,65535\n",
        "line 3: watts has to be empty, or a whole number from 0 to 5000",
      ),
      ("second,watts,watts\n200,200,200\n", repeated),
      ("second,Watts,watts\n200,200,200\n", repeated),
      ("second, second,watts\n200,200,200\n", repeated),
      ("second,watts,hr,hr\n200,200,200,200\n", repeated),
      ("second,watts,{other_names}\n", "line 1: the header has more than 1,000 columns"),
      ("second,watts,note\n0,200,5\" climb\n", "line 2: {bad_quote}"),
      (
        "second,watts\r0,200\r",
        "line 1: a CR has no LF after it, and line endings have to be LF or CR LF",
      ),
    ]
    for (file, expected) in cases { expect reason(upload(ann.client, today, file)) == expected }

    latin_1 = concat(["second,watts,temp\n0,200,20", [0xb0], "C\n"])
    expect reason(upload_bytes(ann, latin_1)) == "line 2: it isn't valid UTF-8"
    expect test_db.rows("select id from ride").is_empty()
  })
}

test "a file with two faults is told of its encoding or its CSV first" {
  with_server(() => {
    (ann, header) = (join("ann"), "second,watts,note\n")
    expect reason(upload_bytes(ann, concat([header, "0,5001,\n1,200,20", [0xb0], "C\n"])))
      == "line 3: it isn't valid UTF-8"
    expect reason(upload(ann.client, today, "{header}0,200,\"a\nb\",x\n"))
      == "line 2: {wrong_cell_count}"
    expect reason(upload(ann.client, today, "{header}0,200,\"a\nb\"c\n")) == "line 3: {bad_quote}"
  })
}

test "two ignored columns whose names differ only in case aren't a repeat" {
  with_server(() => {
    file = hour().replace("watts", "watts,hr,HR").replace(",200", ",200,140,140")
    ride = upload(join("ann").client, yesterday, file)
    expect ride.status() == 201 and ride.json_at("stress") == "64.00"
  })
}
