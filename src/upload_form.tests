// Which parts an upload's form may have, and which refusal is sent if it has several faults.
import multipart
import server/scenarios { Reply }
import server/test_db
import ./team {
  Rider, enter_hour, enter_race, fields, hour, join, ledger, post_form, rides_of, steady_file,
  today, upload, upload_replacing, with_server,
}

with scenarios

const bad_file: Str = "second,watts\n0,5001\n"

const which_fields: Str = "an upload takes only the fields day, file and replaces, of which only file is a file, and no parameter in its address"

const bad_day: Str = "day: has to be a date, such as 2027-03-01"

// These forms are written by hand, since `multipart.encode` refuses some of them.
fn part(name: Str, value: Str, file_name: Str? = none) -> Text {
  rest = file_name.map(chosen => "; filename=\"{chosen}\"") else ""
  "--edge\r\nContent-Disposition: form-data; name=\"{name}\"{rest}\r\n\r\n{value}\r\n"
}

fn post_parts(rider: Rider, parts: [Text], query: Str = "") -> Reply {
  rider.client.with_header("content-type", "multipart/form-data; boundary=edge")
    .call_with_bytes("POST", "/rides{query}", "{parts.join("")}--edge--\r\n")
}

fn reason(refusal: Reply) -> Text {
  expect refusal.status() == 400
  refusal.text_at("error")
}

test "an upload needs a possible day and one file" {
  with_server(() => {
    (ann, file) = (join("ann").client, steady_file(30, 100))
    for day in ["", "2027-02-30", "2027-03-03", "0027-03-01"] {
      expect upload(ann, day, file).status() == 400
    }

    day: multipart.Part = :field("day", today)
    first: multipart.Part = :file("file", "a.csv", "text/csv", file)
    second: multipart.Part = :file("other", "b.csv", "text/csv", file)
    for parts in [[day][..], [first], [day, second], [day, first, second]] {
      expect post_form(ann, parts).status() == 400
    }

    expect test_db.rows("select id from ride").is_empty()
  })
}

test "an unknown field is refused before a bad day, and that before a second file or a bad one" {
  with_server(() => {
    (ann, soon) = (join("ann"), part("day", "soon"))
    (good, bad) = (part("file", hour(), "a.csv"), part("file", bad_file, "b.csv"))
    expect reason(post_parts(ann, [soon, bad, part("colour", "red")])) == which_fields
    expect reason(post_parts(ann, [soon, bad])) == bad_day
    expect reason(post_parts(ann, [soon, good, bad])) == bad_day
    expect reason(post_parts(ann, [part("day", today), good, bad]))
      == "send one ride file at a time"
  })
}

test "an input that's left empty is refused after a bad day or no file, and before a bad file" {
  with_server(() => {
    (ann, day) = (join("ann"), part("day", today))
    (photo, bad) = (part("photo", "", ""), part("file", bad_file, "b.csv"))
    expect reason(post_parts(ann, [photo, part("day", "soon"), bad])) == bad_day
    expect reason(post_parts(ann, [photo, day])) == "file: is needed"
    expect reason(post_parts(ann, [photo, day, bad])) == which_fields
  })
}

test "a repeated `replaces` is refused after an input that's left empty, and before a bad file" {
  with_server(() => {
    (ann, replaces) = (join("ann"), part("replaces", "unknown"))
    parts: List<Text> = [part("day", today), part("file", bad_file, "b.csv"), replaces, replaces]
    expect reason(post_parts(ann, parts + [part("photo", "", "")])) == which_fields
    expect reason(post_parts(ann, parts)) == "replaces: it was sent more than once"
  })
}

test "a form of 1,000 parts is read, and one of more gets 413" {
  with_server(() => {
    ann = join("ann")
    parts = [part("day", today), part("file", hour(), "a.csv")]
      + List.filled_by(999, at => part("other{at}", "x"))
    expect reason(post_parts(ann, parts[..1_000])) == which_fields
    expect post_parts(ann, parts).status() == 413
  })
}

test "an upload whose `replaces` is misspelled or in the address is refused" {
  with_server(() => {
    ann = join("ann")
    entered = enter_hour(ann, "Flat battery")
    day: multipart.Part = :field("day", today)
    file: multipart.Part = :file("file", "ride.csv", "text/csv", hour())
    for refusal in [
      post_form(ann.client, [day, file, :field("replace", entered)]),
      post_form(ann.client, [day, file, :field("Replaces", entered)]),
      post_form(ann.client, [day, file], "/rides?replaces={entered}"),
    ] {
      expect reason(refusal) == which_fields
    }

    expect rides_of(ann).int_at("items.size") == 1
    expect ledger(ann, "stress stress_by_hand") == ["64.00 64.00"]

    expect upload_replacing(ann.client, entered, today, hour()).status() == 201
    expect ledger(ann, "stress stress_by_hand") == ["64.00 0.00"]
  })
}

test "a bare ? isn't a parameter, and other routes ignore one that they don't know" {
  with_server(() => {
    ann = join("ann")
    ride = post_parts(ann, [part("day", today), part("file", hour(), "a.csv")], "?")
    expect ride.status() == 201 and ride.json_at("stress") == "64.00"

    shown = ann.client.get("{ann.path}/ledger?colour=red")
    expect shown.status() == 200 and shown.int_at("days.size") == 1
    expect fields(shown, "stress chronic_load acute_load", "days.0.") == "64.00 1.52 9.14"
  })
}

// The ways that an upload can carry a name. A browser sends `empty_input` if no file was chosen.
type Carrier = field | empty_field | file | empty_input | parameter | bare_parameter

// Sends `parts` and one more name, whose value is `id` if it has one.
fn upload_with(rider: Rider, parts: Text, name: Str, carrier: Carrier, id: Str) -> Reply {
  match carrier {
    :field => post_parts(rider, [part(name, id), parts])
    :empty_field => post_parts(rider, [part(name, ""), parts])
    :file => post_parts(rider, [part(name, id, "id.txt"), parts])
    :empty_input => post_parts(rider, [part(name, "", ""), parts])
    :parameter => post_parts(rider, [parts], "?{name.percent_encode()}={id}")
    :bare_parameter => post_parts(rider, [parts], "?{name.percent_encode()}")
  }
}

test "whatever else an upload carries, it's used or the upload is refused" {
  set_time_limit(5m)
  (carrier, has_replaces) = (each(Carrier.all), each(false, true))
  with_server(() => {
    ann = join("ann")
    entered = enter_race(ann)
    var parts = part("day", today) + part("file", steady_file(36, 250), "a.csv")
    if has_replaces { parts.add(part("replaces", entered)) }

    for name in ["replace", "REPLACES", "replaces ", "replaces[]", "Day", "File", "_charset_"] {
      refusal =
        upload_with(ann, parts, name, carrier, if name == "_charset_" { "utf-8" } else { entered })
      expect reason(refusal) == which_fields
    }

    for name in ["day", "file"] {
      expect upload_with(ann, parts, name, carrier, entered).status() == 400
    }

    expect test_db.rows("select id from ride") == [[some(entered)]]

    status = upload_with(ann, parts, "replaces", carrier, entered).status()
    expect (status, ledger(ann, "stress")) == match carrier {
      :field if not has_replaces => (201, ["1.00"])
      :empty_field if not has_replaces => (404, ["100.00"])
      else => (400, ["100.00"])
    }
  })
}
