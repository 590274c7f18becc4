import tasks
import server/scenarios { Reply, TestClient }
import ./team {
  Rider, coach, correct, enter, enter_hour, entry, fields, hour, join, steady_file, today,
  today_plus, upload, upload_replacing, with_server, yesterday,
}

with scenarios

// A ride that was uploaded, with the reply that it got.
data Sent { reply: Reply, id: Text, rider_id: Text, day: Text }

fn Sent.of(rider: Rider, reply: Reply) -> Sent {
  expect reply.status() == 201
  Sent { reply, id: reply.text_at("id"), rider_id: rider.id, day: reply.text_at("day") }
}

fn send(rider: Rider, day: Str, file: Str = "second,watts\n0,100\n") -> Sent {
  Sent.of(rider, upload(rider.client, day, file))
}

fn as_json(rides: [Sent]) -> Text {
  items = rides.map(ride => {
    json.object().put("id", ride.id).put("rider_id", ride.rider_id).put("day", ride.day).finish()
  })

  "[{items.join(",")}]"
}

// Returns the ride's copies, from the list that `viewer` gets.
fn listed(viewer: TestClient, ride: Sent) -> Text {
  list = viewer.get("/riders/{ride.rider_id}/rides")
  ids = List.filled_by(list.int_at("items.size"), at => list.text_at("items.{at}.id"))
  list.json_at("items.{ids.find(ride.id) else panic("the ride is listed")}.copies")
}

// Sends the hour for yesterday, and then again for today.
fn send_twice(rider: Rider) -> (Sent, Sent) {
  (send(rider, yesterday, hour()), send(rider, today, hour()))
}

// ## What counts as a copy
test "a file that's sent under two days counts on both, and each is the other's copy" {
  with_server(() => {
    (pat, ann) = (coach(), join("ann"))
    (first, second) = send_twice(ann)
    expect fields(first.reply, "stress copies") == "64.00 []"
    expect second.reply.json_at("copies") == as_json([first])
    expect listed(pat, first) == as_json([second]) and listed(pat, second) == as_json([first])
    expect pat.get("{ann.path}/ledger").json_at("days.1")
      == `{"day":"2027-03-01","stress":64.00,"chronic_load":3.01,"acute_load":16.98,"stress_by_hand":0.00}`

    again = upload(ann.client, today, hour())
    expect again.status() == 409 and again.text_at("code") == "duplicate_ride"
  })
}

test "a file that differs by a watt isn't a copy, and an entered ride isn't until it's replaced" {
  with_server(() => {
    (pat, ann) = (coach(), join("ann"))
    (first, second) = send_twice(ann)
    near = send(ann, today, hour().replace("\n1800,200\n", "\n1800,201\n"))
    expect fields(near.reply, "seconds normalized_power") == "3600 200.00"

    entered = [yesterday, today].map(
      day => Sent.of(ann, enter(pat, ann, entry(day, 3_600, "0.8", "Rollers")))
    )
    for ride in entered + [near] {
      expect ride.reply.json_at("copies") == "[]" and listed(pat, ride) == "[]"
    }

    expect listed(pat, first) == as_json([second]) and listed(pat, second) == as_json([first])
    replacement = upload_replacing(ann.client, entered[1].id, today_plus(1), hour())
    expect replacement.json_at("copies") == as_json([first, second])
  })
}

test "files that write the same dropout in different ways are copies" {
  with_server(() => {
    (pat, ann) = (coach(), join("ann"))
    blank = send(ann, today_plus(-3), "second,watts\n0,100\n1,\n2,100\n")
    skipped = send(ann, today_plus(-2), "second,watts\n500,100\n502,100\n")
    expect listed(pat, blank) == as_json([skipped]) and listed(pat, skipped) == as_json([blank])
  })
}

test "a copy is shown whatever its stress, until it's deleted or its rider is removed" {
  with_server(() => {
    (pat, ann, bo) = (coach(), join("ann"), join("bo"))
    expect pat.put("{bo.path}/starting-threshold", `{"watts":200}`).status() == 204
    (first, second) = send_twice(ann)
    bos = send(bo, today_plus(-2), hour())
    expect pat.get("{bo.path}/rides").json_at("items.0.stress") == "100.00"
    expect listed(pat, bos) == as_json([first, second])
    expect listed(pat, first) == as_json([bos, second])

    corrected = correct(bos.id, "0", "Ann's file")
    expect corrected.status() == 200 and corrected.json_at("copies") == as_json([first, second])
    expect ann.client.delete("/rides/{second.id}").status() == 204
    expect listed(pat, bos) == as_json([first])
    expect pat.delete(bo.path).status() == 204
    expect listed(pat, first) == "[]"
  })
}

// ## Who is shown which
test "a coach is shown a copy under another rider, and a rider only their own" {
  with_server(() => {
    (ann, bo, pat) = (join("ann"), join("bo"), coach())
    (first, bos) = (send(ann, today), send(bo, "2027-02-27"))
    second = send(ann, yesterday)
    expect [first, bos].all(ride => ride.reply.json_at("copies") == "[]")
    expect second.reply.json_at("copies") == as_json([first])

    expect listed(ann.client, first) == as_json([second]) and listed(bo.client, bos) == "[]"
    expect listed(pat, first) == as_json([bos, second])
    expect correct(bos.id, "0").json_at("copies") == as_json([second, first])
  })
}

test "a teammate's earlier copies don't crowd out a rider's own" {
  with_server(() => {
    (ann, bo) = (join("ann"), join("bo"))
    bos = List.filled_by(7, at => send(bo, "2027-02-0{at + 1}"))
    (first, second) = (send(ann, yesterday), send(ann, today))
    expect second.reply.json_at("copies") == as_json([first])
    expect listed(ann.client, first) == as_json([second])
    expect listed(coach(), first) == as_json(bos[..5])
  })
}

test "the five earliest days are shown, whatever order they were sent in" {
  with_server(() => {
    (pat, ann) = (coach(), join("ann"))
    first = send(ann, yesterday, hour())
    rollers = enter_hour(ann, "Rollers")
    earliest_first = List.filled_by(6, at => send(ann, today_plus(-2 - at), hour())).reversed()
    expect listed(pat, first) == as_json(earliest_first[..5])
    expect listed(pat, earliest_first[0]) == as_json(earliest_first[1..])

    replacement = upload_replacing(ann.client, rollers, today, hour())
    expect replacement.status() == 201
    expect replacement.json_at("copies") == as_json(earliest_first[..5])
  })
}

test "within a day the lower id comes first, even where the five end" {
  set_time_limit(5m)
  with_server(() => {
    riders = ["ann", "bo", "cy", "di"].map(name => join(name))
    rides = [today, yesterday].flat_map(day => riders.map(rider => send(rider, day)))
    (in_order, pat) = (rides.sorted_by(ride => (ride.day[..], ride.id[..])), coach())
    for ride in rides {
      expect listed(pat, ride) == as_json(in_order.filter(other => other.id != ride.id)[..5])
    }
  })
}

test "each file on a page has its own five copies, though they're on other pages" {
  with_server(() => {
    ann = join("ann")
    low = List.filled_by(7, at => send(ann, "2027-01-0{at + 1}", steady_file(30, 100)))
    high = List.filled_by(7, at => send(ann, "2027-02-0{at + 1}", steady_file(30, 356)))
    _ = send(ann, yesterday, steady_file(30, 100))
    expect enter(ann.client, ann, entry(today)).json_at("copies") == "[]"

    for viewer in [ann.client, coach()] {
      page = viewer.get("{ann.path}/rides?limit=3")
      expect List.filled_by(3, at => page.json_at("items.{at}.copies"))
        == ["[]", as_json(low[..5]), as_json(high[..5])]
    }
  })
}

test "when a file is sent three times at once, each ride ends up with the other two" {
  set_time_limit(5m)
  with_server(() => {
    (ann, bo, pat) = (join("ann"), join("bo"), coach())
    rides = simulate(only: [], () => tasks.map_index(3, at => {
      send(if at == 1 { bo } else { ann }, "2027-02-0{at + 1}")
    }))

    // Whichever of Ann's was saved second is told of the first.
    told = rides.map(ride => ride.reply.json_at("copies"))
    expect told == ["[]", "[]", as_json([rides[0]])] or told == [as_json([rides[2]]), "[]", "[]"]
    for ride in rides {
      expect listed(pat, ride) == as_json(rides.filter(other => other.id != ride.id))
    }
  })
}
