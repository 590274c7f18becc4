// One story of uploads and deletes that are refused, with the numbers that the owner worked out.
// Each part goes on from the one before.
import server/scenarios { Reply }
import ./team {
  Rider, coach, correct, enter_hour, hour, join, ledger, noted_hour, post_form, steady_file, today,
  upload, upload_replacing, with_server, yesterday,
}

with scenarios

test "a flat battery, a delete and a damaged file cost no ride and no correction" {
  set_time_limit(5m)
  with_server(() => {
    (ann, bo) = (join("ann"), join("bo"))
    entered = ride_with_flat_battery(ann)
    send_three_seconds(ann)
    uploaded = upload_replacing(ann.client, entered, today, hour()).text_at("id")
    delete_corrected_upload(ann, bo, uploaded)
    delete_corrected_entries(ann)
    send_notes(bo)
    send_damaged_files(bo)
    send_two_heart_rates(bo)
  })
}

fn bad_file_reason(reply: Reply) -> Text {
  expect reply.status() == 400 and reply.text_at("code") == "bad_ride_file"
  reply.text_at("error")
}

fn expect_no_delete(rider: Rider, id: Str) {
  refusal = rider.client.delete("/rides/{id}")
  expect refusal.status() == 409 and refusal.text_at("code") == "corrected_ride"
}

fn ride_with_flat_battery(ann: Rider) -> Text {
  (entered, flat) = (enter_hour(ann, "Flat battery"), hour().replace(",200", ","))
  no_power = "the file has no power, but the ride can be entered by hand"
  expect bad_file_reason(upload_replacing(ann.client, entered, today, flat)) == no_power
  for file in [flat, steady_file(3_600, 0), steady_file(1, 0)] {
    expect bad_file_reason(upload(ann.client, today, file)) == no_power
  }

  expect ledger(ann, "stress stress_by_hand chronic_load acute_load") == ["64.00 64.00 1.52 9.14"]
  entered
}

fn send_three_seconds(ann: Rider) {
  ride = upload(ann.client, today, "second,watts\n0,\n1,1\n2,0\n")
  expect ride.status() == 201 and ride.int_at("seconds") == 3 and ride.json_at("stress") == "null"
  expect bad_file_reason(upload(ann.client, today, "second,watts\n0,\n0,\n"))
    == "line 3: each second has to be later than the one before"
}

fn delete_corrected_upload(ann: Rider, bo: Rider, id: Str) {
  expect correct(id, "40", "Meter reads high").status() == 200
  expect_no_delete(ann, id)
  expect bo.client.delete("/rides/{id}").status() == 404
  expect coach().delete("/rides/{id}").status() == 403
  expect ledger(ann, "stress chronic_load acute_load") == ["40.00 0.95 5.71"]

  expect coach().delete("/rides/{id}/correction").status() == 204
  expect ann.client.delete("/rides/{id}").status() == 204
}

fn delete_corrected_entries(ann: Rider) {
  (rollers, track) = (enter_hour(ann, "Rollers"), enter_hour(ann, "Track"))
  for id in [rollers, track] {
    expect correct(id, "10").status() == 200
    expect_no_delete(ann, id)
  }

  expect coach().delete("/rides/{rollers}").status() == 204
  expect upload_replacing(ann.client, track, today, hour()).status() == 201
  expect ledger(ann, "stress stress_by_hand") == ["64.00 0.00"]
}

fn send_notes(bo: Rider) {
  stray = noted_hour([(100, `"a`), (3_000, `b"`)])
  for file in [stray, stray.replace("\n", "\r\n")] {
    expect bad_file_reason(upload(bo.client, today, file))
      == "line 102: a cell can't hold a line break, even in quotes"
  }

  ride = upload(bo.client, today, noted_hour([(100, `"a, ""b"""`)]))
  expect ride.status() == 201 and ride.json_at("stress") == "64.00"
}

fn send_damaged_files(bo: Rider) {
  cell_count = "the row has more or fewer cells than the header"
  repeated = "line 1: a name is repeated in the header"
  other_names = List.filled_by(999, at => "c{at}").join(",")
  cases: List<(Text, Text)> = [
    (hour() + "3600\n", "line 3602: {cell_count}"),
    ("second,watts\n0,200\n1,200,5\n", "line 3: {cell_count}"),
    ("second,watts,watts\n200,200,200\n", repeated),
    ("second,Watts,watts\n200,200,200\n", repeated),
    ("second, second,watts\n200,200,200\n", repeated),
    ("second,watts,hr,hr\n200,200,200,200\n", repeated),
    ("second,watts,{other_names}\n", "line 1: the header has more than 1,000 columns"),
    ("second,watts,note\n0,200,5\" climb\n", "line 2: a quote is misplaced or never closed"),
    (
      "second,watts\r0,200\r",
      "line 1: a CR has no LF after it, and line endings have to be LF or CR LF",
    ),
  ]
  for (file, reason) in cases {
    expect bad_file_reason(upload(bo.client, today, file)) == reason
  }

  latin_1 = concat(["second,watts,temp\n0,200,20", [0xb0], "C\n"])
  refusal = post_form(bo.client, [:field("day", today), :file("file", "ride.csv", "", latin_1)])
  expect bad_file_reason(refusal) == "line 2: it isn't valid UTF-8"
}

fn send_two_heart_rates(bo: Rider) {
  file = hour().replace("watts", "watts,hr,HR").replace(",200", ",200,140,140")
  ride = upload(bo.client, yesterday, file)
  expect ride.status() == 201 and ride.json_at("stress") == "64.00"
}
