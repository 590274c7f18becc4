import server/scenarios { Reply }
import ./team { Rider, coach, correct, enter, entry, join, steady_file, upload, with_server }

with scenarios

// A ride that was uploaded, with the reply that it got.
data Sent { reply: Reply, id: Text, rider_id: Text, day: Text }

fn Sent.of(rider: Rider, reply: Reply) -> Sent {
  expect reply.status() == 201
  rider_id = rider.path.trim_prefix("/riders/")
  Sent { reply, id: reply.text_at("id"), rider_id, day: reply.text_at("day") }
}

fn send(rider: Rider, day: Str, file: Str = "second,watts\n0,100\n") -> Sent {
  Sent.of(rider, upload(rider.client, day, file))
}

fn as_json(rides: [Sent]) -> Text {
  items = rides.map(ride => {
    json.object().put("id", ride.id).put("rider_id", ride.rider_id).put("day", ride.day).finish()
  })

  "[{items.join(",")}]"
}

// Returns the ride's copies, from the list that `viewer` gets.
fn listed(viewer: scenarios.TestClient, ride: Sent) -> Text {
  list = viewer.get("/riders/{ride.rider_id}/rides")
  ids = List.filled_by(list.int_at("items.size"), at => list.text_at("items.{at}.id"))
  list.json_at("items.{ids.find(ride.id) else panic("the ride is listed")}.copies")
}

test "a coach is shown a copy under another rider, and a rider only their own" {
  with_server(() => {
    (ann, bo, pat) = (join("ann"), join("bo"), coach())
    (first, bos) = (send(ann, "2027-03-01"), send(bo, "2027-02-27"))
    second = send(ann, "2027-02-28")
    expect [first, bos].all(ride => ride.reply.json_at("copies") == "[]")
    expect second.reply.json_at("copies") == as_json([first])

    expect listed(ann.client, first) == as_json([second]) and listed(bo.client, bos) == "[]"
    expect listed(pat, first) == as_json([bos, second])
    expect correct(bos.id, "0").json_at("copies") == as_json([second, first])
  })
}

test "a teammate's earlier copies don't crowd out a rider's own" {
  with_server(() => {
    (ann, bo) = (join("ann"), join("bo"))
    bos = List.filled_by(7, at => send(bo, "2027-02-0{at + 1}"))
    (first, second) = (send(ann, "2027-02-28"), send(ann, "2027-03-01"))
    expect second.reply.json_at("copies") == as_json([first])
    expect listed(ann.client, first) == as_json([second])
    expect listed(coach(), first) == as_json(bos[..5])
  })
}

test "within a day the lower id comes first, even where the five end" {
  set_time_limit(5m)
  with_server(() => {
    riders = ["ann", "bo", "cy", "di"].map(name => join(name))
    rides = ["2027-03-01", "2027-02-28"].flat_map(day => riders.map(rider => send(rider, day)))
    (in_order, pat) = (rides.sorted_by(ride => (ride.day[..], ride.id[..])), coach())
    for ride in rides {
      expect listed(pat, ride) == as_json(in_order.filter(other => other.id != ride.id)[..5])
    }
  })
}

test "each file on a page has its own five copies, though they're on other pages" {
  with_server(() => {
    ann = join("ann")
    low = List.filled_by(7, at => send(ann, "2027-01-0{at + 1}", steady_file(30, 100)))
    high = List.filled_by(7, at => send(ann, "2027-02-0{at + 1}", steady_file(30, 356)))
    _ = send(ann, "2027-02-28", steady_file(30, 100))
    expect enter(ann.client, ann, entry("2027-03-01")).json_at("copies") == "[]"

    for viewer in [ann.client, coach()] {
      page = viewer.get("{ann.path}/rides?limit=3")
      expect List.filled_by(3, at => page.json_at("items.{at}.copies"))
        == ["[]", as_json(low[..5]), as_json(high[..5])]
    }
  })
}
