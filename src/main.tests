// Tests of all the routes together.
import tasks
import server/access_test { Customer }
import server/request_search
import server/scenarios
import ./team {
  coach, correct, enter, entry, join, set_threshold, steady_file, upload, with_server,
}

with scenarios

test "riders and the coach can all write at once" {
  with_server(() => {
    riders = [join("ann"), join("bo")]
    statuses = tasks.map_index(6, i => {
      rider = riders[i % 2]
      if i >= 4 { return set_threshold(rider, "2027-03-01", 125).status() }
      upload(rider.client, "2027-03-01", steady_file(36 * (i + 1), 250)).status()
    })

    expect statuses == [201, 201, 201, 201, 204, 204]
    expect riders.map(rider => coach().get("{rider.path}/ledger").json_at("days.0.stress"))
      == ["16.00", "24.00"]
  })
}

fn set_up_rider(name: Str) -> Customer {
  rider = join(name)
  watts = 100 + name.bytes.sum(letter => Int(letter)) % 100  // so that riders' numbers differ
  for day in ["2027-02-27", "2027-02-28"] {
    _ = upload(rider.client, day, steady_file(60, watts))
    _ = set_threshold(rider, day, watts + 50)
  }

  entered = enter(rider.client, rider, entry("2027-02-28", note: "{name} on the spare bike"))
  _ = correct(entered.text_at("id"), "{watts}", "{name} rode harder")

  spare = enter(rider.client, rider, entry("2027-02-26")).text_at("id")
  _ = team.upload_replacing(rider.client, spare, "2027-02-26", steady_file(30, watts))

  rides = "{rider.path}/rides"
  _ = rider.client.get("{rides}?after={rider.client.get("{rides}?limit=1").text_at("next")}")

  Customer {
    people: [rider.client],
    staff: [coach()],
    staff_only: [
      "/coaches",
      "/coaches/:id",
      "/riders",
      "/riders/:rider",
      "/riders/:rider/starting-threshold",
      "/riders/:rider/thresholds/:day",
      "/rides/:id/correction",
    ],
  }
}

// This finds each route by itself, including any that's added later, and fails if one rider can see
// or change another's data.
test "each route keeps riders apart" {
  set_time_limit(5m)
  access_test.run(with_server, set_up_rider)
}

// Each of the two set-ups removes one, and the search needs one too. It runs much longer if it
// can't make that route work.
fn with_spare_coaches(scene: fn()) {
  with_server(() => {
    for name in ["sam", "kim", "al"] { team.restart_with_coach(team.email_of(name)) }
    scene()
  })
}

fn set_up_and_remove_coach(name: Str) -> Customer {
  customer = set_up_rider(name)
  remover = customer.staff[0]
  expect remover.delete("/coaches/{remover.get("/coaches").text_at("items.1.id")}").status() == 204
  customer
}

test "no sequence of requests panics or gets a 500" (seed: request_search.Seed) {
  set_time_limit(5m)

  // These requests are sent for each of 128 seeds.
  request_search.run(with_spare_coaches, seed, set_up_and_remove_coach, requests: 60)
}
