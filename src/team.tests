// Helpers for scenes, which run the real server beside an empty database, on a simulated network
// and clock. Each scene begins on Monday 2027-03-01, which these call today.
import json
import multipart
import sql
import time { Date }
import server/db { Schema }
import server/scenarios {
  Reply, TestClient, anonymous, as_user, becomes_true, checkpoint, last_as_reply,
  mail_relay_address, start,
}
import server/test_db
import ./database
import ./main

pub const coach_email: Str = "coach@example.com"
pub const coach_password: Str = "a whistle and a stopwatch"

pub const yesterday: Str = "2027-02-28"
pub const today: Str = "2027-03-01"

pub fn today_plus(days: Int) -> Text {
  "{Date.parse(today)?.plus_days(days) else panic("it's near")}"
}

pub fn with_server(scene: fn()) { with_old_database(database.Migrations.steps, [], scene) }

// The database has only had these migrations, and the server runs the rest as it starts.
pub fn with_old_database(steps: [db.Step], inserts: [Sql], scene: fn()) {
  settings: List<Text> = [
    "COACH_EMAIL={coach_email}",
    "COACH_PASSWORD={coach_password}",
    "SMTP={mail_relay_address("smtp")}",
    "MAIL_FROM=ledger@example.com",
  ]
  test_db.run(main.main, steps, settings: settings.map(s => s[..]), inserts: inserts, scene)
}

pub fn log_in(email: Str, password: Str) -> Reply {
  anonymous().post("/login", json.object().put("email", email).put("password", password).finish())
}

pub fn email_of(name: Str) -> Text { "{name}@example.com" }
pub fn password_of(name: Str) -> Text { "{name} rides up hills" }

pub data Coach { client: TestClient, id: Text }

// Every coach has the same password.
fn log_in_coach(name: Str) -> Coach {
  login = log_in(email_of(name), coach_password)
  Coach { client: as_user(name).with_login(login), id: login.text_at("id") }
}

// Logs in the coach that the server was first started with. Most scenes need only their client.
pub fn first_coach() -> Coach { log_in_coach("coach") }
pub fn coach() -> TestClient { first_coach().client }

pub fn restart_with_coach(email: Str) { start(["COACH_EMAIL={email}"]) }

pub fn add_coach(name: Str) -> Coach {
  restart_with_coach(email_of(name))
  log_in_coach(name)
}

pub fn invite(inviter: TestClient, email: Str, threshold: Int = 250) -> Reply {
  rider = json.object().put("email", email).put("starting_threshold", threshold)
  inviter.post("/riders", rider.finish())
}

// Returns the code in the mail that `request` causes.
pub fn mailed_code(request: fn()) -> Text {
  since = checkpoint()
  request()
  expect becomes_true(1m, () => not since.outgoing_calls("MAIL").is_empty())
  mail = last_as_reply(since.outgoing_calls("MAIL")).body
  mail.lines().filter_map(line => line.strip_prefix("Code: "))[0]
}

pub fn forget_password(name: Str) -> Reply {
  anonymous().post("/forgot", json.object().put("email", email_of(name)).finish())
}

pub fn choose_password(code: Str, password: Str) -> Reply {
  anonymous().post("/reset", json.object().put("code", code).put("password", password).finish())
}

// `path` is the start of the routes that are about them.
pub data Rider { client: TestClient, id: Text, path: Text }

// Adds a rider whose threshold is 250 W, and logs them in.
pub fn join(name: Str) -> Rider {
  code = mailed_code(() => { expect invite(coach(), email_of(name)).status() == 201 })
  accept_invitation(name, code)
}

pub fn accept_invitation(name: Str, code: Str) -> Rider {
  expect choose_password(code, password_of(name)).status() == 204
  login = log_in(email_of(name), password_of(name))
  id = login.text_at("id")
  Rider { client: as_user(name).with_login(login), id, path: "/riders/{id}" }
}

pub fn set_threshold(rider: Rider, day: Str, watts: Int) -> Reply {
  coach().put("{rider.path}/thresholds/{day}", json.object().put("watts", watts).finish())
}

pub fn steady_file(seconds: Int, watts: Int) -> Text {
  "second,watts\n" + List.filled_by(seconds, second => "{second},{watts}\n").join("")
}

// At a threshold of 250 W, its stress is 64.
pub fn hour() -> Text { steady_file(3_600, 200) }

// Three hours at 200 W, in which the meter reads 4,000 W for three seconds.
pub fn spiked_file() -> Text {
  rows = List.filled_by(10_800, at => "{at},{if 5_400 <= at <= 5_402 { 4_000 } else { 200 }}\n")
  "second,watts\n" + rows.join("")
}

pub fn post_form(client: TestClient, parts: [multipart.Part], address: Str = "/rides") -> Reply {
  form = multipart.encode(parts) catch _ { panic("these parts make a valid form") }
  client.with_header("content-type", form.content_type).call_with_bytes("POST", address, form.body)
}

pub fn upload(client: TestClient, day: Str, file: Str) -> Reply {
  post_form(client, [:field("day", day), :file("file", "ride.csv", "text/csv", file)])
}

pub fn upload_replacing(client: TestClient, ride_id: Str, day: Str, file: Str) -> Reply {
  post_form(client, [
    :field("day", day),
    :file("file", "ride.csv", "text/csv", file),
    :field("replaces", ride_id),
  ])
}

// The intensity is JSON, so that a test can choose how it's written.
pub fn entry(day: Str, seconds: Int = 3_600, intensity: Str = "1", note: Str = "A race") -> Text {
  "\{\"day\":\"{day}\",\"seconds\":{seconds},\"intensity\":{intensity},\"note\":{json.quote(note)}}"
}

pub fn enter(author: TestClient, rider: Rider, body: Str) -> Reply {
  author.post("{rider.path}/rides", body)
}

// Returns the id of a ride for today, whose stress is 100.
pub fn enter_race(rider: Rider) -> Text { enter(rider.client, rider, entry(today)).text_at("id") }

// An hour whose stress is 64 at any threshold. Returns its id.
pub fn enter_hour(rider: Rider, note: Str) -> Text {
  ride = enter(rider.client, rider, entry(today, 3_600, "0.8", note))
  expect ride.status() == 201 and ride.json_at("stress") == "64.00"
  ride.text_at("id")
}

pub fn correction(stress: Str, note: Str = "Meter spike") -> Text {
  "\{\"stress\":{stress},\"note\":{json.quote(note)}}"
}

pub fn correct(ride_id: Str, stress: Str, note: Str = "Meter spike") -> Reply {
  coach().put("/rides/{ride_id}/correction", correction(stress, note))
}

pub fn rides_of(rider: Rider) -> Reply { rider.client.get("{rider.path}/rides") }

// Returns the JSON of each of these fields. Both the names and the values are separated by spaces.
pub fn fields(reply: Reply, names: Str, prefix: Str = "") -> Text {
  names.words().map(name => reply.json_at("{prefix}{name}")).join(" ")
}

// Returns these fields of each day of the rider's ledger, whose days have to run up to today.
pub fn ledger(
  rider: Rider,
  names: Str = "stress chronic_load acute_load stress_by_hand",
) -> List<Text> {
  reply = rider.client.get("{rider.path}/ledger")
  count = reply.int_at("days.size")
  List.filled_by(count, at => {
    expect reply.text_at("days.{at}.day") == today_plus(at + 1 - count)
    fields(reply, names, "days.{at}.")
  })
}
