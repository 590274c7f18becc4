// Runs the server beside a plain model. This covers what the proofs stop at: what each statement
// saves and fetches, and how the numbers are written as JSON and CSV.
import time { Date }
import server/scenarios { day, kill, start, wait }
import ./team { Rider, coach, join, set_threshold, steady_file, upload, with_server }

with scenarios

// There are few of each, so that actions often meet.
type Who = ann | bo
type DayOffset = Int where -2 <= it <= 1

// These differ only in their high byte.
table Level | watts: Int {
  low       | 100
  high      | 356
}

table Length | seconds: Int {
  short      | 29
  minute     | 60
  long       | 300
}

type Action =
  | ride(Who, DayOffset, Length, Level)
  | delete_oldest(Who)
  | set_change(Who, DayOffset, Level)
  | remove_change(Who, DayOffset)
  | correct_starting(Who, Level)
  | sleep_a_day

type Actions = List<Action> where it.size <= 12

// Days are counted from the scene's first.
data ModelRide { id: Text, day: Int, seconds: Int, watts: Int }
data Model { rides: List<ModelRide> = [], starting: Int = 250, changes: Map<Int, Int> = Map() }

fn date(offset: Int) -> Text {
  "{Date { year: 2027, month: 3, day: 1 }.plus_days(offset) else panic("it's near")}"
}

fn Model.threshold(self, on_day: Int) -> Int {
  var watts = @starting
  for earlier in -2..=on_day { watts = @changes.get(earlier) else watts }
  watts
}

// A steady ride's normalized power is its own. This is in hundredths.
fn Model.stress(self, ride: ModelRide) -> Int {
  if ride.seconds < 30 { return 0 }
  threshold = @threshold(ride.day)
  (10_000 * ride.seconds * ride.watts * ride.watts).mul_div(
    1,
    3_600 * threshold * threshold,
    :half_up,
  ) else panic("it's small")
}

fn two_places(hundredths: Int) -> Text { "{hundredths / 100}.{(hundredths % 100).zero_pad(2)}" }

fn Model.ledger(self, today: Int) -> List<Text> {
  days = @rides.map(ride => ride.day)
  var rows = List<Text>(), chronic = 0, acute = 0  // in millionths
  for on_day in (days.min() else return [])..=max(days.max() else today, today) {
    stress = @rides.filter(ride => ride.day == on_day).sum(ride => @stress(ride))
    chronic = (41 * chronic + 10_000 * stress) / 42
    acute = (6 * acute + 10_000 * stress) / 7
    shown = [stress, (chronic + 5_000) / 10_000, (acute + 5_000) / 10_000].map(n => two_places(n))
    rows.push("{date(on_day)},{shown.join(",")}")
  }

  rows
}

fn expect_same(rider: Rider, model: Model, today: Int) {
  rows = model.ledger(today)
  sheet = coach().get("{rider.path}/ledger.csv").body
  expect sheet.lines().join("\n") == (["day,stress,chronic_load,acute_load"] + rows).join("\n")

  own = rider.client.get("{rider.path}/ledger")
  expect rows == List.filled_by(own.int_at("days.size"), at => {
    numbers = ["stress", "chronic_load", "acute_load"].map(name => own.json_at("days.{at}.{name}"))
    "{own.text_at("days.{at}.day")},{numbers.join(",")}"
  })

  listed = coach().get("{rider.path}/rides")
  expect listed.int_at("items.size") == model.rides.size
  for at, ride in model.rides.sorted_by(ride => (ride.day, ride.id[..])).reversed() {
    expect listed.text_at("items.{at}.id") == ride.id
    expect listed.int_at("items.{at}.seconds") == ride.seconds
    expect listed.int_at("items.{at}.threshold") == model.threshold(ride.day)
    stress = if ride.seconds < 30 { "null" } else { two_places(model.stress(ride)) }
    expect listed.json_at("items.{at}.stress") == stress
  }
}

fn play(actions: [Action]) {
  with_server(() => {
    riders = [join("ann"), join("bo")]
    var models = [Model {}, Model {}], today = 0
    for action in actions {
      match action {
        :ride(who, offset, length, level) => {
          (seconds, watts) = (length.seconds, level.watts)
          reply = upload(riders[Int(who)].client, date(offset), steady_file(seconds, watts))
          edit rides = models[Int(who)].rides
          if rides.any(ride => (ride.day, ride.seconds, ride.watts) == (offset, seconds, watts)) {
            expect reply.status() == 409
          } else {
            rides.push(ModelRide { id: reply.text_at("id"), day: offset, seconds, watts })
          }
        }
        :delete_oldest(who) => if not models[Int(who)].rides.is_empty() {
          oldest = models[Int(who)].rides.remove(0)
          expect riders[Int(who)].client.delete("/rides/{oldest.id}").status() == 204
        }
        :set_change(who, offset, level) => {
          expect set_threshold(riders[Int(who)], date(offset), level.watts).status() == 204
          models[Int(who)].changes[offset] = level.watts
        }
        :remove_change(who, offset) => {
          status = coach().delete("{riders[Int(who)].path}/thresholds/{date(offset)}").status()
          expect status
            == if models[Int(who)].changes.swap_remove(offset) is none { 404 } else { 204 }
        }
        :correct_starting(who, level) => {
          body = "\{\"watts\":{level.watts}}"
          expect coach().put("{riders[Int(who)].path}/starting-threshold", body).status() == 204
          models[Int(who)].starting = level.watts
        }
        :sleep_a_day => {
          kill()
          wait(day)
          start([])
          today += 1
        }
      }

      for at, rider in riders { expect_same(rider, models[at], today) }
    }
  })
}

test "two riders' ledgers and rides agree with a plain model" (actions: Actions) {
  set_time_limit(5m)
  play(actions)
}

// Generated actions may miss these, in which a statement that forgot whose rows it's about, or
// which day's, would change the wrong ones.
test "each change reaches only its own rider and day" {
  play([
    :ride(:ann, -2, :minute, :low),
    :ride(:ann, -2, :minute, :high),
    :ride(:ann, 1, :long, :high),
    :ride(:bo, -2, :minute, :low),
    :ride(:bo, 0, :short, :low),
    :set_change(:ann, -1, :low),
    :set_change(:ann, 1, :high),
    :set_change(:bo, -1, :high),
    :set_change(:bo, 1, :low),
    :remove_change(:ann, 1),
    :remove_change(:ann, -1),
    :correct_starting(:ann, :high),
    :delete_oldest(:ann),
    :sleep_a_day,
    :sleep_a_day,
  ])
}
