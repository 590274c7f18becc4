// Runs the server beside a plain model. This covers what the proofs stop at: what each statement
// saves and fetches, and how the numbers are written as JSON and CSV.
import json
import server/scenarios { Reply, TestClient, day, kill, start, wait }
import ./team {
  Rider, coach, correct, enter, entry, join, rides_of, set_threshold, steady_file, today_plus,
  upload, upload_replacing, with_server,
}

with scenarios

// There are few of each, so that actions often meet.
type Who = ann | bo
type DayOffset = Int where -2 <= it <= 1

// These differ only in their high byte.
table Power | watts: Int {
  low       | 100
  high      | 356
}

// The intensity of an entered ride.
table Estimate | thousandths: Int {
  low          | 100
  high         | 356
}

table Length | seconds: Int {
  short      | 29
  minute     | 60
  long       | 300
}

type Sender = rider | coach

table Fix | hundredths: Int {
  zero    | 0
  more    | 12_345
}

type Action =
  | ride(Who, DayOffset, Length, Power)
  | entered_ride(Who, Sender, DayOffset, Estimate)
  | replace_oldest(Who, DayOffset, Power)
  | correct_newest(Who, Fix)
  | undo_newest(Who)
  | delete_oldest(Who, Sender)
  | set_change(Who, DayOffset, Power)
  | remove_change(Who, DayOffset)
  | correct_starting(Who, Power)
  | sleep_a_day

type Actions = List<Action> where it.size <= 12

// ## The model
type Source = file(Power) | entered(Estimate)

// Days are counted from the scene's first.
data ModelRide { id: Text = "", day: Int, seconds: Int, source: Source, fix: Fix? = none }

fn ModelRide.is_entered(self) -> Bool { @source is :entered(_) }

data Model { rides: List<ModelRide> = [], starting: Int = 250, changes: Map<Int, Int> = Map() }

fn Model.threshold(self, on_day: Int) -> Int {
  var watts = @starting
  for earlier in -2..=on_day { watts = @changes.get(earlier) else watts }
  watts
}

// A steady ride's normalized power is its own. This is in hundredths.
fn Model.computed_stress(self, ride: ModelRide) -> Int? {
  if ride.seconds < 30 { return none }

  // Its intensity is `above` / `below`.
  (above, below) = match ride.source {
    :file(power) => (power.watts, @threshold(ride.day))
    :entered(estimate) => (estimate.thousandths, 1_000)
  }

  (10_000 * ride.seconds * above * above).mul_div(1, 3_600 * below * below, :half_up)
    else panic("it's small")
}

fn Model.stress(self, ride: ModelRide) -> Int? { ride.fix?.hundredths else @computed_stress(ride) }

fn Model.has(self, new: ModelRide) -> Bool {
  @rides.any(ride => ModelRide { ..ride, id: "", fix: none } == new)
}

fn two_places(hundredths: Int) -> Text { "{hundredths / 100}.{(hundredths % 100).zero_pad(2)}" }

fn Model.ledger(self, today: Int) -> List<Text> {
  days = @rides.map(ride => ride.day)
  var rows = List<Text>(), chronic = 0, acute = 0  // in millionths
  for on_day in (days.min() else return [])..=max(days.max() else today, today) {
    rides = @rides.filter(ride => ride.day == on_day)
    stress = rides.sum(ride => @stress(ride) else 0)
    by_hand = rides
      .filter(ride => ride.is_entered() or ride.fix is not none)
      .sum(ride => @stress(ride) else 0)
    chronic = (41 * chronic + 10_000 * stress) / 42
    acute = (6 * acute + 10_000 * stress) / 7
    shown = [stress, (chronic + 5_000) / 10_000, (acute + 5_000) / 10_000, by_hand]
    rows.push("{today_plus(on_day)},{shown.map(n => two_places(n)).join(",")}")
  }

  rows
}

fn Model.listed(self) -> List<ModelRide> {
  @rides.sorted_by(ride => (ride.day, ride.id[..])).reversed()
}

// ## The actions
// Each sends its request, expects the reply that the model calls for, and updates the model.
data Subject { rider: Rider, model: Model = Model {} }

fn Subject.client(self, sender: Sender) -> TestClient {
  if sender == :rider { @rider.client } else { coach() }
}

// Expects `reply` to have added the ride, unless it's there already.
fn Subject.expect_added(edit self, new: ModelRide, reply: Reply) {
  if @model.has(new) {
    expect reply.status() == 409 and reply.text_at("code") == "duplicate_ride"
  } else {
    @model.rides.push(ModelRide { ..new, id: reply.text_at("id") })
  }
}

fn Subject.upload_ride(edit self, on_day: Int, seconds: Int, power: Power) {
  reply = upload(@rider.client, today_plus(on_day), steady_file(seconds, power.watts))
  @expect_added(ModelRide { day: on_day, seconds, source: :file(power) }, reply)
}

fn Subject.enter_ride(edit self, sender: Sender, on_day: Int, estimate: Estimate) {
  new = ModelRide { day: on_day, seconds: Length.long.seconds, source: :entered(estimate) }
  body = entry(today_plus(on_day), new.seconds, "0.{estimate.thousandths}")
  @expect_added(new, enter(@client(sender), @rider, body))
}

fn Subject.replace_oldest(edit self, on_day: Int, power: Power) {
  oldest = @model.rides.first() else return
  new = ModelRide { day: on_day, seconds: Length.long.seconds, source: :file(power) }
  file = steady_file(new.seconds, power.watts)
  reply = upload_replacing(@rider.client, oldest.id, today_plus(on_day), file)
  if oldest.is_entered() {
    if not @model.has(new) { _ = @model.rides.remove(0) }
    @expect_added(new, reply)
  } else {
    expect reply.status() == 409 and reply.text_at("code") == "not_entered"
  }
}

fn Subject.correct_newest(edit self, fix: Fix) {
  edit newest = @model.rides.last() else return
  expect correct(newest.id, two_places(fix.hundredths), fix.name).status() == 200
  newest.fix = fix
}

fn Subject.undo_newest(edit self) {
  edit newest = @model.rides.last() else return
  status = coach().delete("/rides/{newest.id}/correction").status()
  expect status == if newest.fix is none { 404 } else { 204 }
  newest.fix = none
}

fn Subject.delete_oldest(edit self, sender: Sender) {
  oldest = @model.rides.first() else return
  status = @client(sender).delete("/rides/{oldest.id}").status()
  expect status == match sender {
    :rider => if oldest.fix is none { 204 } else { 409 }
    :coach => if oldest.is_entered() { 204 } else { 403 }
  }

  if status == 204 { _ = @model.rides.remove(0) }
}

fn Subject.set_change(edit self, on_day: Int, watts: Int) {
  expect set_threshold(@rider, today_plus(on_day), watts).status() == 204
  @model.changes[on_day] = watts
}

fn Subject.remove_change(edit self, on_day: Int) {
  status = coach().delete("{@rider.path}/thresholds/{today_plus(on_day)}").status()
  expect status == if @model.changes.has(on_day) { 204 } else { 404 }
  _ = @model.changes.swap_remove(on_day)
}

fn Subject.correct_starting(edit self, watts: Int) {
  expect coach().put("{@rider.path}/starting-threshold", "\{\"watts\":{watts}}").status() == 204
  @model.starting = watts
}

// ## What's compared after each action
fn expect_same(subject: Subject, today: Int) {
  (rider, model) = (subject.rider, subject.model)
  rows = model.ledger(today)
  sheet = coach().get("{rider.path}/ledger.csv").body
  columns = ["stress", "chronic_load", "acute_load", "stress_by_hand"]
  expect sheet.lines().join("\n") == (["day,{columns.join(",")}"] + rows).join("\n")

  own = rider.client.get("{rider.path}/ledger")
  expect rows == List.filled_by(own.int_at("days.size"), at => {
    numbers = columns.map(name => own.json_at("days.{at}.{name}"))
    "{own.text_at("days.{at}.day")},{numbers.join(",")}"
  })

  listed = coach().get("{rider.path}/rides")
  expect listed.int_at("items.size") == model.rides.size
  for at, ride in model.listed() {
    expect listed.text_at("items.{at}.id") == ride.id
    expect listed.int_at("items.{at}.seconds") == ride.seconds
    expect listed.int_at("items.{at}.threshold") == model.threshold(ride.day)
    expect listed.text_at("items.{at}.source") == if ride.is_entered() { "entered" } else { "file" }
    for (name, stress) in [
      ("stress", model.stress(ride)),
      ("computed_stress", model.computed_stress(ride)),
    ] {
      expect listed.json_at("items.{at}.{name}") == (stress.map(n => two_places(n)) else "null")
    }

    expect listed.json_at("items.{at}.note") == if ride.is_entered() { `"A race"` } else { "null" }
    expect listed.json_at("items.{at}.correction_note")
      == (ride.fix.map(fix => "\"{fix.name}\"") else "null")
  }
}

// `visible` are the riders whose rides the viewer may see.
fn copies_of(ride: ModelRide, visible: [Subject]) -> Text {
  var found = List<(Int, Text, Text)>()
  for owner in visible {
    for other in owner.model.rides {
      if ride.is_entered() or other.id == ride.id { continue }
      if other.seconds == ride.seconds and other.source == ride.source {
        found.push((other.day, other.id, owner.rider.id))
      }
    }
  }

  items = found.sorted().first_items(5).map(((on_day, id, rider_id)) => {
    json.object().put("id", id).put("rider_id", rider_id).put("day", today_plus(on_day)).finish()
  })

  "[{items.join(",")}]"
}

fn expect_same_copies(subject: Subject, everyone: [Subject]) {
  (own, coachs) = (rides_of(subject.rider), coach().get("{subject.rider.path}/rides"))
  for at, ride in subject.model.listed() {
    expect own.json_at("items.{at}.copies") == copies_of(ride, [subject])
    expect coachs.json_at("items.{at}.copies") == copies_of(ride, everyone)
  }
}

// ## The scenes
data Scene { subjects: List<Subject>, today: Int = 0 }

fn Scene.subject(self, who: Who) -> edit Subject { @subjects[Int(who)] }

fn Scene.sleep_a_day(edit self) {
  kill()
  wait(day)
  start([])
  @today += 1
}

fn Scene.carry_out(edit self, action: Action) {
  match action {
    :ride(who, on_day, length, power) => @subject(who).upload_ride(on_day, length.seconds, power)
    :entered_ride(who, sender, on_day, estimate) =>
      @subject(who).enter_ride(sender, on_day, estimate)
    :replace_oldest(who, on_day, power) => @subject(who).replace_oldest(on_day, power)
    :correct_newest(who, fix) => @subject(who).correct_newest(fix)
    :undo_newest(who) => @subject(who).undo_newest()
    :delete_oldest(who, sender) => @subject(who).delete_oldest(sender)
    :set_change(who, on_day, power) => @subject(who).set_change(on_day, power.watts)
    :remove_change(who, on_day) => @subject(who).remove_change(on_day)
    :correct_starting(who, power) => @subject(who).correct_starting(power.watts)
    :sleep_a_day => @sleep_a_day()
  }
}

fn play(actions: [Action]) {
  with_server(() => {
    var scene = Scene { subjects: Who.all.map(who => Subject { rider: join(who.name) }) }
    for action in actions {
      scene.carry_out(action)
      for subject in scene.subjects {
        expect_same(subject, scene.today)
        expect_same_copies(subject, scene.subjects)
      }
    }
  })
}

test "two riders' ledgers and rides agree with a plain model" (actions: Actions) {
  set_time_limit(5m)
  play(actions)
}

// Generated actions may miss these, in which a statement that forgot whose rows it's about, or
// which day's, would change the wrong ones.
test "each change reaches only its own rider and day" {
  play([
    :ride(:ann, -2, :minute, :low),
    :ride(:ann, -2, :minute, :high),
    :ride(:ann, 1, :long, :high),
    :ride(:bo, -2, :minute, :low),
    :ride(:bo, 0, :short, :low),
    :set_change(:ann, -1, :low),
    :set_change(:ann, 1, :high),
    :set_change(:bo, -1, :high),
    :set_change(:bo, 1, :low),
    :remove_change(:ann, 1),
    :remove_change(:ann, -1),
    :correct_starting(:ann, :high),
    :delete_oldest(:ann, :rider),
    :sleep_a_day,
    :sleep_a_day,
  ])
}

test "an entry, a replacement or a correction reaches only its own ride" {
  play([
    :entered_ride(:ann, :rider, -1, :high),
    :correct_newest(:ann, :more),
    :entered_ride(:bo, :coach, -1, :high),
    :entered_ride(:ann, :coach, -1, :high),
    :ride(:ann, -1, :long, :high),
    :correct_newest(:ann, :more),
    :ride(:bo, -2, :short, :low),
    :correct_newest(:bo, :more),
    :correct_newest(:bo, :zero),
    :correct_starting(:ann, :low),
    :undo_newest(:ann),
    :undo_newest(:ann),
    :replace_oldest(:ann, -1, :high),
    :replace_oldest(:bo, 1, :high),
    :replace_oldest(:bo, 1, :low),
    :delete_oldest(:ann, :coach),
    :delete_oldest(:ann, :coach),
  ])
}

test "only a coach or a replacement gets rid of a correction" {
  play([
    :entered_ride(:ann, :rider, 0, :low),
    :correct_newest(:ann, :zero),
    :delete_oldest(:ann, :rider),
    :delete_oldest(:ann, :coach),
    :entered_ride(:ann, :coach, 0, :low),
    :correct_newest(:ann, :more),
    :replace_oldest(:ann, 0, :high),
    :correct_newest(:ann, :zero),
    :delete_oldest(:ann, :rider),
    :delete_oldest(:ann, :coach),
    :undo_newest(:ann),
    :delete_oldest(:ann, :rider),
  ])
}

test "copies follow each upload, replacement, correction and deletion, and change no ledger" {
  set_time_limit(5m)
  play([
    :entered_ride(:bo, :rider, 0, :low),
    :ride(:ann, 1, :long, :low),
    :ride(:ann, -2, :long, :low),
    :ride(:bo, 0, :long, :low),
    :ride(:ann, 0, :long, :low),
    :ride(:bo, -1, :long, :low),
    :ride(:ann, -1, :long, :low),
    :replace_oldest(:bo, -2, :low),
    :correct_newest(:bo, :zero),
    :ride(:bo, 1, :short, :low),
    :ride(:ann, 1, :short, :low),
    :delete_oldest(:bo, :rider),
    :delete_oldest(:ann, :rider),
  ])
}
