// Runs the server beside a plain model. This covers what the proofs stop at: what each statement
// saves and fetches, and how the numbers are written as JSON and CSV.
import json
import server/scenarios { Reply, TestClient, day, kill, start, wait }
import ./team {
  Rider, coach, correct, enter, entry, join, rides_of, set_threshold, steady_file, today_plus,
  upload, with_server,
}

with scenarios

// There are few of each, so that actions often meet.
type Who = ann | bo
type DayOffset = Int where -2 <= it <= 1

// These differ only in their high byte.
table Level | watts: Int {
  low       | 100
  high      | 356
}

table Length | seconds: Int {
  short      | 29
  minute     | 60
  long       | 300
}

type Sender = rider | coach

table Fix | hundredths: Int {
  zero    | 0
  more    | 12_345
}

type Action =
  | ride(Who, DayOffset, Length, Level)
  | entered_ride(Who, Sender, DayOffset, Level)
  | replace_oldest(Who, DayOffset, Level)
  | correct_newest(Who, Fix)
  | undo_newest(Who)
  | delete_oldest(Who, Sender)
  | set_change(Who, DayOffset, Level)
  | remove_change(Who, DayOffset)
  | correct_starting(Who, Level)
  | sleep_a_day

type Actions = List<Action> where it.size <= 12

// Days are counted from the scene's first. An entered ride's `level` is its intensity in
// thousandths, and an uploaded one's is its watts.
data ModelRide {
  id: Text = "",
  day: Int,
  seconds: Int,
  level: Int,
  is_entered: Bool = false,
  fix: Fix? = none,
}

data Model { rides: List<ModelRide> = [], starting: Int = 250, changes: Map<Int, Int> = Map() }

fn Model.threshold(self, on_day: Int) -> Int {
  var watts = @starting
  for earlier in -2..=on_day { watts = @changes.get(earlier) else watts }
  watts
}

// A steady ride's normalized power is its own. This is in hundredths.
fn Model.computed_stress(self, ride: ModelRide) -> Int? {
  if ride.seconds < 30 { return none }
  threshold = if ride.is_entered { 1_000 } else { @threshold(ride.day) }
  (10_000 * ride.seconds * ride.level * ride.level).mul_div(
    1,
    3_600 * threshold * threshold,
    :half_up,
  ) else panic("it's small")
}

fn Model.stress(self, ride: ModelRide) -> Int? { ride.fix?.hundredths else @computed_stress(ride) }

fn Model.has(self, new: ModelRide) -> Bool {
  @rides.any(ride => ModelRide { ..ride, id: "", fix: none } == new)
}

// Expects `reply` to have added the ride, unless it's there already.
fn Model.add(edit self, new: ModelRide, reply: Reply) {
  if @has(new) {
    expect reply.status() == 409 and reply.text_at("code") == "duplicate_ride"
  } else {
    @rides.push(ModelRide { ..new, id: reply.text_at("id") })
  }
}

fn two_places(hundredths: Int) -> Text { "{hundredths / 100}.{(hundredths % 100).zero_pad(2)}" }

fn Model.ledger(self, today: Int) -> List<Text> {
  days = @rides.map(ride => ride.day)
  var rows = List<Text>(), chronic = 0, acute = 0  // in millionths
  for on_day in (days.min() else return [])..=max(days.max() else today, today) {
    rides = @rides.filter(ride => ride.day == on_day)
    stress = rides.sum(ride => @stress(ride) else 0)
    by_hand = rides
      .filter(ride => ride.is_entered or ride.fix is not none)
      .sum(ride => @stress(ride) else 0)
    chronic = (41 * chronic + 10_000 * stress) / 42
    acute = (6 * acute + 10_000 * stress) / 7
    shown = [stress, (chronic + 5_000) / 10_000, (acute + 5_000) / 10_000, by_hand]
    rows.push("{today_plus(on_day)},{shown.map(n => two_places(n)).join(",")}")
  }

  rows
}

fn Model.listed(self) -> List<ModelRide> {
  @rides.sorted_by(ride => (ride.day, ride.id[..])).reversed()
}

fn expect_same(rider: Rider, model: Model, today: Int) {
  rows = model.ledger(today)
  sheet = coach().get("{rider.path}/ledger.csv").body
  columns = ["stress", "chronic_load", "acute_load", "stress_by_hand"]
  expect sheet.lines().join("\n") == (["day,{columns.join(",")}"] + rows).join("\n")

  own = rider.client.get("{rider.path}/ledger")
  expect rows == List.filled_by(own.int_at("days.size"), at => {
    numbers = columns.map(name => own.json_at("days.{at}.{name}"))
    "{own.text_at("days.{at}.day")},{numbers.join(",")}"
  })

  listed = coach().get("{rider.path}/rides")
  expect listed.int_at("items.size") == model.rides.size
  for at, ride in model.listed() {
    expect listed.text_at("items.{at}.id") == ride.id
    expect listed.int_at("items.{at}.seconds") == ride.seconds
    expect listed.int_at("items.{at}.threshold") == model.threshold(ride.day)
    expect listed.text_at("items.{at}.source") == if ride.is_entered { "entered" } else { "file" }
    for (name, stress) in [
      ("stress", model.stress(ride)),
      ("computed_stress", model.computed_stress(ride)),
    ] {
      expect listed.json_at("items.{at}.{name}") == (stress.map(n => two_places(n)) else "null")
    }

    expect listed.json_at("items.{at}.note") == if ride.is_entered { `"A race"` } else { "null" }
    expect listed.json_at("items.{at}.correction_note")
      == (ride.fix.map(fix => "\"{fix.name}\"") else "null")
  }
}

// `owners` are the riders whose rides the viewer may see.
fn copies_of(ride: ModelRide, owners: [Rider], models: [Model]) -> Text {
  var found = List<(Int, Text, Text)>()
  for at, model in models {
    for other in model.rides {
      if ride.is_entered or other.is_entered or other.id == ride.id { continue }
      if other.seconds == ride.seconds and other.level == ride.level {
        found.push((other.day, other.id, owners[at].id))
      }
    }
  }

  items = found.sorted().first_items(5).map(((on_day, id, rider_id)) => {
    json.object().put("id", id).put("rider_id", rider_id).put("day", today_plus(on_day)).finish()
  })

  "[{items.join(",")}]"
}

fn expect_same_copies(riders: [Rider], models: [Model]) {
  for who, rider in riders {
    (own, coachs) = (rides_of(rider), coach().get("{rider.path}/rides"))
    for at, ride in models[who].listed() {
      expect own.json_at("items.{at}.copies") == copies_of(ride, [rider], [models[who]])
      expect coachs.json_at("items.{at}.copies") == copies_of(ride, riders, models)
    }
  }
}

fn Sender.client(self, rider: Rider) -> TestClient {
  if self == :rider { rider.client } else { coach() }
}

fn play(actions: [Action]) {
  with_server(() => {
    riders = [join("ann"), join("bo")]
    var models = [Model {}, Model {}], today = 0
    for action in actions {
      match action {
        :ride(who, offset, length, level) => {
          (seconds, watts) = (length.seconds, level.watts)
          reply = upload(riders[Int(who)].client, today_plus(offset), steady_file(seconds, watts))
          models[Int(who)].add(ModelRide { day: offset, seconds, level: watts }, reply)
        }
        :entered_ride(who, sender, offset, level) => {
          rider = riders[Int(who)]
          reply =
            enter(sender.client(rider), rider, entry(today_plus(offset), 300, "0.{level.watts}"))
          new = ModelRide { day: offset, seconds: 300, level: level.watts, is_entered: true }
          models[Int(who)].add(new, reply)
        }
        :replace_oldest(who, offset, level) => if models[Int(who)].rides.first() is some(oldest) {
          file = steady_file(300, level.watts)
          reply =
            team.upload_replacing(riders[Int(who)].client, oldest.id, today_plus(offset), file)
          if oldest.is_entered {
            new = ModelRide { day: offset, seconds: 300, level: level.watts }
            if not models[Int(who)].has(new) { _ = models[Int(who)].rides.remove(0) }
            models[Int(who)].add(new, reply)
          } else {
            expect reply.status() == 409 and reply.text_at("code") == "not_entered"
          }
        }
        :correct_newest(who, fix) => if edit models[Int(who)].rides.last() is some(newest) {
          expect correct(newest.id, two_places(fix.hundredths), fix.name).status() == 200
          newest.fix = fix
        }
        :undo_newest(who) => if edit models[Int(who)].rides.last() is some(newest) {
          status = coach().delete("/rides/{newest.id}/correction").status()
          expect status == if newest.fix.take() is none { 404 } else { 204 }
        }
        :delete_oldest(who, sender) => if models[Int(who)].rides.first() is some(oldest) {
          status = sender.client(riders[Int(who)]).delete("/rides/{oldest.id}").status()
          expect status == match sender {
            :rider => if oldest.fix is none { 204 } else { 409 }
            :coach => if oldest.is_entered { 204 } else { 403 }
          }

          if status == 204 { _ = models[Int(who)].rides.remove(0) }
        }
        :set_change(who, offset, level) => {
          expect set_threshold(riders[Int(who)], today_plus(offset), level.watts).status() == 204
          models[Int(who)].changes[offset] = level.watts
        }
        :remove_change(who, offset) => {
          status =
            coach().delete("{riders[Int(who)].path}/thresholds/{today_plus(offset)}").status()
          expect status
            == if models[Int(who)].changes.swap_remove(offset) is none { 404 } else { 204 }
        }
        :correct_starting(who, level) => {
          body = "\{\"watts\":{level.watts}}"
          expect coach().put("{riders[Int(who)].path}/starting-threshold", body).status() == 204
          models[Int(who)].starting = level.watts
        }
        :sleep_a_day => {
          kill()
          wait(day)
          start([])
          today += 1
        }
      }

      for at, rider in riders { expect_same(rider, models[at], today) }
      expect_same_copies(riders, models)
    }
  })
}

test "two riders' ledgers and rides agree with a plain model" (actions: Actions) {
  set_time_limit(5m)
  play(actions)
}

// Generated actions may miss these, in which a statement that forgot whose rows it's about, or
// which day's, would change the wrong ones.
test "each change reaches only its own rider and day" {
  play([
    :ride(:ann, -2, :minute, :low),
    :ride(:ann, -2, :minute, :high),
    :ride(:ann, 1, :long, :high),
    :ride(:bo, -2, :minute, :low),
    :ride(:bo, 0, :short, :low),
    :set_change(:ann, -1, :low),
    :set_change(:ann, 1, :high),
    :set_change(:bo, -1, :high),
    :set_change(:bo, 1, :low),
    :remove_change(:ann, 1),
    :remove_change(:ann, -1),
    :correct_starting(:ann, :high),
    :delete_oldest(:ann, :rider),
    :sleep_a_day,
    :sleep_a_day,
  ])
}

test "an entry, a replacement or a correction reaches only its own ride" {
  play([
    :entered_ride(:ann, :rider, -1, :high),
    :correct_newest(:ann, :more),
    :entered_ride(:bo, :coach, -1, :high),
    :entered_ride(:ann, :coach, -1, :high),
    :ride(:ann, -1, :long, :high),
    :correct_newest(:ann, :more),
    :ride(:bo, -2, :short, :low),
    :correct_newest(:bo, :more),
    :correct_newest(:bo, :zero),
    :correct_starting(:ann, :low),
    :undo_newest(:ann),
    :undo_newest(:ann),
    :replace_oldest(:ann, -1, :high),
    :replace_oldest(:bo, 1, :high),
    :replace_oldest(:bo, 1, :low),
    :delete_oldest(:ann, :coach),
    :delete_oldest(:ann, :coach),
  ])
}

test "only a coach or a replacement gets rid of a correction" {
  play([
    :entered_ride(:ann, :rider, 0, :low),
    :correct_newest(:ann, :zero),
    :delete_oldest(:ann, :rider),
    :delete_oldest(:ann, :coach),
    :entered_ride(:ann, :coach, 0, :low),
    :correct_newest(:ann, :more),
    :replace_oldest(:ann, 0, :high),
    :correct_newest(:ann, :zero),
    :delete_oldest(:ann, :rider),
    :delete_oldest(:ann, :coach),
    :undo_newest(:ann),
    :delete_oldest(:ann, :rider),
  ])
}

test "copies follow each upload, replacement, correction and deletion, and change no ledger" {
  set_time_limit(5m)
  play([
    :entered_ride(:bo, :rider, 0, :low),
    :ride(:ann, 1, :long, :low),
    :ride(:ann, -2, :long, :low),
    :ride(:bo, 0, :long, :low),
    :ride(:ann, 0, :long, :low),
    :ride(:bo, -1, :long, :low),
    :ride(:ann, -1, :long, :low),
    :replace_oldest(:bo, -2, :low),
    :correct_newest(:bo, :zero),
    :ride(:bo, 1, :short, :low),
    :ride(:ann, 1, :short, :low),
    :delete_oldest(:bo, :rider),
    :delete_oldest(:ann, :rider),
  ])
}
