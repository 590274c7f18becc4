// One story of rides that are entered, corrected and replaced, with the numbers that the owner
// worked out. Each part goes on from the one before.
import server/scenarios { Reply }
import ./team {
  Coach, Rider, add_coach, correct, correction, enter, entry, fields, first_coach, join, ledger,
  rides_of, set_threshold, steady_file, today, upload, upload_replacing, with_server, yesterday,
}

with scenarios

test "a race on a spare bike and a meter's spike are put right" {
  set_time_limit(5m)
  with_server(() => {
    (pat, sam, ann, bo) = (first_coach(), add_coach("sam"), join("ann"), join("bo"))
    race = enter_race(pat, ann, bo)
    enter_bad_rides(pat, ann)
    spiked = correct_spike(pat, sam, ann)
    lower_threshold(pat, ann, spiked)
    fail_to_replace(ann, bo, race, spiked)
    replace_race(pat, ann, race)
    ride_to_school(pat, bo)
  })
}

fn refusal(reply: Reply) -> Text { "{reply.status()} {reply.text_at("code")}" }

fn spiked_file() -> Text {
  rows = List.filled_by(10_800, at => "{at},{if 5_400 <= at <= 5_402 { 4_000 } else { 200 }}\n")
  "second,watts\n" + rows.join("")
}

fn enter_race(pat: Coach, ann: Rider, bo: Rider) -> Text {
  body = entry(yesterday, 5_400, "0.9", "Race on the spare bike")
  race = enter(ann.client, ann, body)
  expect race.status() == 201
  expect fields(race, "source normalized_power threshold intensity stress computed_stress")
    == `"entered" null 250 0.900 121.50 121.50`
  expect ledger(ann) == ["121.50 2.89 17.36 121.50", "0.00 2.82 14.88 0.00"]

  expect refusal(enter(pat.client, ann, body.replace("0.9", "0.900"))) == "409 duplicate_ride"
  expect enter(bo.client, ann, body).status() == 404
  race.text_at("id")
}

fn enter_bad_rides(pat: Coach, ann: Rider) {
  bodies = [
    entry(today, seconds: 59),
    entry(today, intensity: "2.001"),
    entry(today, intensity: "0.7505"),
    entry(today, note: ""),
    entry(today, note: "é".repeat(201)),
    entry(today, note: "a\nb"),
    entry("2027-03-03"),
  ]
  for body in bodies { expect enter(ann.client, ann, body).status() == 400 }
  expect rides_of(ann).int_at("items.size") == 1

  path = "/rides/{enter(ann.client, ann, entry(today, note: "é".repeat(200))).text_at("id")}"
  expect pat.client.delete(path).status() == 204 and pat.client.delete(path).status() == 404
}

fn correct_spike(pat: Coach, sam: Coach, ann: Rider) -> Text {
  ride = upload(ann.client, today, spiked_file())
  expect fields(ride, "source normalized_power intensity stress note correction_note")
    == `"file" 208.76 0.835 209.19 null null`

  id = ride.text_at("id")
  expect ann.client.put("/rides/{id}/correction", correction("192")).status() == 403
  corrected = sam.client.put("/rides/{id}/correction", correction("192"))
  expect corrected.status() == 200
  expect fields(corrected, "stress computed_stress normalized_power intensity")
    == "192.00 209.19 208.76 0.835"
  expect ledger(ann)[1] == "192.00 7.40 42.31 192.00"

  before = ledger(ann)
  expect upload(ann.client, today, spiked_file()).status() == 409
  expect pat.client.delete("/rides/{id}").status() == 403
  expect pat.client.delete("/coaches/{sam.id}").status() == 204 and ledger(ann) == before
  id
}

fn lower_threshold(pat: Coach, ann: Rider, spiked: Str) {
  before = ledger(ann)
  expect set_threshold(ann, yesterday, 200).status() == 204 and ledger(ann) == before
  expect fields(rides_of(ann), "threshold intensity stress", "items.1.") == "200 0.900 121.50"
  expect fields(rides_of(ann), "intensity computed_stress stress", "items.0.")
    == "1.044 326.86 192.00"

  expect pat.client.delete("/rides/{spiked}/correction").status() == 204
  expect ledger(ann)[1] == "326.86 10.61 61.57 0.00"
  expect pat.client.delete("/rides/{spiked}/correction").status() == 404
}

fn fail_to_replace(ann: Rider, bo: Rider, race: Str, spiked: Str) {
  (before, good) = ([rides_of(ann).body, rides_of(bo).body], steady_file(60, 200))
  expect upload_replacing(ann.client, race, today, steady_file(60, 5_001)).status() == 400
  expect refusal(upload_replacing(ann.client, race, today, spiked_file())) == "409 duplicate_ride"
  expect refusal(upload_replacing(ann.client, spiked, today, good)) == "409 not_entered"
  expect upload_replacing(bo.client, race, today, good).status() == 404
  expect [rides_of(ann).body, rides_of(bo).body] == before
}

fn replace_race(pat: Coach, ann: Rider, race: Str) {
  expect correct(race, "150").status() == 200
  expect ledger(ann)[0] == "150.00 3.57 21.43 150.00"

  ride = upload_replacing(ann.client, race, yesterday, steady_file(5_400, 220))
  expect ride.status() == 201 and ride.text_at("id") != race
  expect fields(ride, "intensity stress note correction_note") == "1.100 181.50 null null"
  expect rides_of(ann).int_at("items.size") == 2
  expect pat.client.get("{ann.path}/ledger.csv").body.lines() == [
    "day,stress,chronic_load,acute_load,stress_by_hand",
    "2027-02-28,181.50,4.32,25.93,0.00",
    "2027-03-01,326.86,12.00,68.92,0.00",
  ]
  expect upload_replacing(ann.client, race, yesterday, steady_file(5_400, 220)).status() == 404
}

fn ride_to_school(pat: Coach, bo: Rider) {
  for note in ["To school", "Home"] {
    expect enter(pat.client, bo, entry(today, 1_800, "0.75", note)).json_at("stress") == "28.13"
  }

  short = upload(bo.client, yesterday, steady_file(29, 200)).text_at("id")
  expect fields(correct(short, "10"), "stress normalized_power intensity computed_stress")
    == "10.00 null null null"
  expect ledger(bo) == ["10.00 0.24 1.43 10.00", "56.26 1.57 9.26 56.26"]

  expect correct(short, "0").status() == 200
  expect ledger(bo) == ["0.00 0.00 0.00 0.00", "56.26 1.34 8.04 56.26"]
}
