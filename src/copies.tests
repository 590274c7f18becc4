import tasks
import server/scenarios { Reply, TestClient }
import ./team {
  Rider, coach, correct, enter, entry, hour, join, steady_file, today, today_plus, upload,
  with_server, yesterday,
}

with scenarios

// A ride that was uploaded, with the reply that it got.
data Sent { reply: Reply, id: Text, rider_id: Text, day: Text }

fn Sent.of(rider: Rider, reply: Reply) -> Sent {
  expect reply.status() == 201
  Sent { reply, id: reply.text_at("id"), rider_id: rider.id, day: reply.text_at("day") }
}

fn send(rider: Rider, day: Str, file: Str = "second,watts\n0,100\n") -> Sent {
  Sent.of(rider, upload(rider.client, day, file))
}

fn as_json(rides: [Sent]) -> Text {
  items = rides.map(ride => {
    json.object().put("id", ride.id).put("rider_id", ride.rider_id).put("day", ride.day).finish()
  })

  "[{items.join(",")}]"
}

// Returns the ride's copies, from the list that `viewer` gets.
fn listed(viewer: TestClient, ride: Sent) -> Text {
  list = viewer.get("/riders/{ride.rider_id}/rides")
  ids = List.filled_by(list.int_at("items.size"), at => list.text_at("items.{at}.id"))
  list.json_at("items.{ids.find(ride.id) else panic("the ride is listed")}.copies")
}

test "a coach is shown a copy under another rider, and a rider only their own" {
  with_server(() => {
    (ann, bo, pat) = (join("ann"), join("bo"), coach())
    (first, bos) = (send(ann, "2027-03-01"), send(bo, "2027-02-27"))
    second = send(ann, "2027-02-28")
    expect [first, bos].all(ride => ride.reply.json_at("copies") == "[]")
    expect second.reply.json_at("copies") == as_json([first])

    expect listed(ann.client, first) == as_json([second]) and listed(bo.client, bos) == "[]"
    expect listed(pat, first) == as_json([bos, second])
    expect correct(bos.id, "0").json_at("copies") == as_json([second, first])
  })
}

test "a teammate's earlier copies don't crowd out a rider's own" {
  with_server(() => {
    (ann, bo) = (join("ann"), join("bo"))
    bos = List.filled_by(7, at => send(bo, "2027-02-0{at + 1}"))
    (first, second) = (send(ann, "2027-02-28"), send(ann, "2027-03-01"))
    expect second.reply.json_at("copies") == as_json([first])
    expect listed(ann.client, first) == as_json([second])
    expect listed(coach(), first) == as_json(bos[..5])
  })
}

test "within a day the lower id comes first, even where the five end" {
  set_time_limit(5m)
  with_server(() => {
    riders = ["ann", "bo", "cy", "di"].map(name => join(name))
    rides = ["2027-03-01", "2027-02-28"].flat_map(day => riders.map(rider => send(rider, day)))
    (in_order, pat) = (rides.sorted_by(ride => (ride.day[..], ride.id[..])), coach())
    for ride in rides {
      expect listed(pat, ride) == as_json(in_order.filter(other => other.id != ride.id)[..5])
    }
  })
}

test "each file on a page has its own five copies, though they're on other pages" {
  with_server(() => {
    ann = join("ann")
    low = List.filled_by(7, at => send(ann, "2027-01-0{at + 1}", steady_file(30, 100)))
    high = List.filled_by(7, at => send(ann, "2027-02-0{at + 1}", steady_file(30, 356)))
    _ = send(ann, "2027-02-28", steady_file(30, 100))
    expect enter(ann.client, ann, entry("2027-03-01")).json_at("copies") == "[]"

    for viewer in [ann.client, coach()] {
      page = viewer.get("{ann.path}/rides?limit=3")
      expect List.filled_by(3, at => page.json_at("items.{at}.copies"))
        == ["[]", as_json(low[..5]), as_json(high[..5])]
    }
  })
}

test "when a file is sent three times at once, each ride ends up with the other two" {
  set_time_limit(5m)
  with_server(() => {
    (ann, bo, pat) = (join("ann"), join("bo"), coach())
    rides = simulate(only: [], () => tasks.map_index(3, at => {
      send(if at == 1 { bo } else { ann }, "2027-02-0{at + 1}")
    }))

    // Whichever of Ann's was saved second is told of the first.
    told = rides.map(ride => ride.reply.json_at("copies"))
    expect told == ["[]", "[]", as_json([rides[0]])] or told == [as_json([rides[2]]), "[]", "[]"]
    for ride in rides {
      expect listed(pat, ride) == as_json(rides.filter(other => other.id != ride.id))
    }
  })
}

// ## The owner's story
// Each part goes on from the one before.
test "files from the team's laptop go in under the wrong days and riders" {
  set_time_limit(5m)
  with_server(() => {
    (pat, ann, bo) = (coach(), join("ann"), join("bo"))
    expect pat.put("{bo.path}/starting-threshold", `{"watts":200}`).status() == 204

    (first, second) = send_twice(pat, ann)
    rollers = send_lookalikes(pat, ann)
    expect listed(pat, first) == as_json([second]) and listed(pat, second) == as_json([first])

    send_dropouts(pat, ann)
    bos = send_as_bo(pat, bo, first, second)
    clear_up(pat, ann, bos, first, second)
    five = send_all_week(pat, ann, first)

    replacement = team.upload_replacing(ann.client, rollers, today, hour())
    expect replacement.status() == 201 and replacement.json_at("copies") == five
  })
}

fn send_twice(pat: TestClient, ann: Rider) -> (Sent, Sent) {
  first = send(ann, yesterday, hour())
  expect first.reply.json_at("stress") == "64.00" and first.reply.json_at("copies") == "[]"
  second = send(ann, today, hour())
  expect second.reply.json_at("copies") == as_json([first])
  expect listed(pat, first) == as_json([second]) and listed(pat, second) == as_json([first])
  expect pat.get("{ann.path}/ledger").json_at("days.1")
    == `{"day":"2027-03-01","stress":64.00,"chronic_load":3.01,"acute_load":16.98,"stress_by_hand":0.00}`

  again = upload(ann.client, today, hour())
  expect again.status() == 409 and again.text_at("code") == "duplicate_ride"
  (first, second)
}

// Returns the id of today's entered ride.
fn send_lookalikes(pat: TestClient, ann: Rider) -> Text {
  near = send(ann, today, hour().replace("\n1800,200\n", "\n1800,201\n"))
  expect near.reply.int_at("seconds") == 3_600
  expect near.reply.json_at("normalized_power") == "200.00"

  entered = [1, 0].map(
    ago => Sent.of(ann, enter(pat, ann, entry(today_plus(-ago), 3_600, "0.8", "Rollers")))
  )
  for ride in entered + [near] {
    expect ride.reply.json_at("copies") == "[]" and listed(pat, ride) == "[]"
  }

  entered[1].id
}

fn send_dropouts(pat: TestClient, ann: Rider) {
  blank = send(ann, today_plus(-3), "second,watts\n0,100\n1,\n2,100\n")
  skipped = send(ann, today_plus(-2), "second,watts\n500,100\n502,100\n")
  expect listed(pat, blank) == as_json([skipped]) and listed(pat, skipped) == as_json([blank])
}

fn send_as_bo(pat: TestClient, bo: Rider, first: Sent, second: Sent) -> Sent {
  bos = send(bo, today_plus(-2), hour())
  expect pat.get("{bo.path}/rides").json_at("items.0.stress") == "100.00"
  expect listed(pat, bos) == as_json([first, second])
  expect listed(pat, first) == as_json([bos, second])
  bos
}

fn clear_up(pat: TestClient, ann: Rider, bos: Sent, first: Sent, second: Sent) {
  corrected = correct(bos.id, "0", "Ann's file")
  expect corrected.status() == 200 and corrected.json_at("copies") == as_json([first, second])
  expect ann.client.delete("/rides/{second.id}").status() == 204
  expect listed(pat, bos) == as_json([first])
  expect pat.delete("/riders/{bos.rider_id}").status() == 204
  expect listed(pat, first) == "[]"
}

// Returns the copies of yesterday's hour.
fn send_all_week(pat: TestClient, ann: Rider, first: Sent) -> Text {
  earliest_first = List.filled_by(6, at => send(ann, today_plus(-2 - at), hour())).reversed()
  expect listed(pat, first) == as_json(earliest_first[..5])
  expect listed(pat, earliest_first[0]) == as_json(earliest_first[1..])
  listed(pat, first)
}
