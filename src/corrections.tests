import tasks
import server/scenarios { anonymous }
import server/test_db
import ./team {
  Rider, add_coach, coach, correct, correction, enter, enter_hour, entry, fields, first_coach, hour,
  join, ledger, rides_of, set_threshold, spiked_file, steady_file, today, upload, upload_replacing,
  with_server, yesterday,
}

with scenarios

test "a correction is the ride's stress whatever the threshold, until it's undone" {
  with_server(() => {
    ann = join("ann")
    id = upload(ann.client, today, steady_file(360, 250)).text_at("id")
    expect correct(id, "7", "A first guess").status() == 200
    corrected = correct(id, "8.5", "Meter spike")
    expect corrected.status() == 200
      and corrected.body.ends_with(
        `"normalized_power":250.00,"threshold":250,"intensity":1.000,"stress":8.50,"source":"file",`
          + `"note":null,"computed_stress":10.00,"correction_note":"Meter spike","copies":[]}`
      )

    _ = set_threshold(ann, today, 125)
    expect rides_of(ann)
      .json_at("items.0")
      .ends_with(
        `"threshold":125,"intensity":2.000,"stress":8.50,"source":"file",`
          + `"note":null,"computed_stress":40.00,"correction_note":"Meter spike","copies":[]}`
      )
    expect ledger(ann, "stress") == ["8.50"]

    expect coach().delete("/rides/{id}/correction").status() == 204
    expect coach().delete("/rides/{id}/correction").status() == 404
    expect rides_of(ann).json_at("items.0.correction_note") == "null"
    expect ledger(ann, "stress") == ["40.00"]
  })
}

test "a corrected spike outlasts a repeat, its coach's removal and a new threshold" {
  with_server(() => {
    (pat, sam, ann) = (first_coach(), add_coach("sam"), join("ann"))
    expect enter(ann.client, ann, entry(yesterday, 5_400, "0.9")).status() == 201
    ride = upload(ann.client, today, spiked_file())
    expect fields(ride, "source normalized_power intensity stress note correction_note")
      == `"file" 208.76 0.835 209.19 null null`

    path = "/rides/{ride.text_at("id")}"
    expect ann.client.put("{path}/correction", correction("192")).status() == 403
    corrected = sam.client.put("{path}/correction", correction("192"))
    expect corrected.status() == 200
    expect fields(corrected, "stress computed_stress normalized_power intensity")
      == "192.00 209.19 208.76 0.835"
    before = ledger(ann)
    expect before == ["121.50 2.89 17.36 121.50", "192.00 7.40 42.31 192.00"]

    expect upload(ann.client, today, spiked_file()).status() == 409
    expect pat.client.delete(path).status() == 403
    expect pat.client.delete("/coaches/{sam.id}").status() == 204 and ledger(ann) == before

    expect set_threshold(ann, yesterday, 200).status() == 204 and ledger(ann) == before
    expect fields(rides_of(ann), "threshold intensity stress", "items.1.") == "200 0.900 121.50"
    expect fields(rides_of(ann), "intensity computed_stress stress", "items.0.")
      == "1.044 326.86 192.00"

    expect pat.client.delete("{path}/correction").status() == 204
    expect ledger(ann)[1] == "326.86 10.61 61.57 0.00"
    expect pat.client.delete("{path}/correction").status() == 404
  })
}

test "a correction gives a stress to a ride that's too short for one, and at zero keeps its day" {
  with_server(() => {
    (pat, bo) = (coach(), join("bo"))
    for note in ["To school", "Home"] {
      expect enter(pat, bo, entry(today, 1_800, "0.75", note)).json_at("stress") == "28.13"
    }

    short = upload(bo.client, yesterday, steady_file(29, 200)).text_at("id")
    expect fields(correct(short, "10"), "stress normalized_power intensity computed_stress")
      == "10.00 null null null"
    expect ledger(bo) == ["10.00 0.24 1.43 10.00", "56.26 1.57 9.26 56.26"]

    expect correct(short, "0").status() == 200
    expect ledger(bo) == ["0.00 0.00 0.00 0.00", "56.26 1.34 8.04 56.26"]
  })
}

test "a ride that's sent again keeps its correction, and one that's deleted loses it" {
  is_entered = each(false, true)
  with_server(() => {
    ann = join("ann")
    id = send_ride(ann, is_entered).text_at("id")
    corrected = correct(id, "0")
    expect send_ride(ann, is_entered).text_at("code") == "duplicate_ride"
    expect rides_of(ann).json_at("items") == "[{corrected.body}]"

    if is_entered {
      expect coach().delete("/rides/{id}").status() == 204
    } else {
      expect coach().delete("/rides/{id}/correction").status() == 204
      expect ann.client.delete("/rides/{id}").status() == 204
    }

    expect coach().delete("/rides/{id}/correction").status() == 404
    again = send_ride(ann, is_entered)
    expect again.json_at("stress") == "10.00" and again.json_at("correction_note") == "null"
  })
}

fn send_ride(rider: Rider, is_entered: Bool) -> scenarios.Reply {
  if is_entered { return enter(rider.client, rider, entry(today, 360)) }
  upload(rider.client, today, steady_file(360, 250))
}

test "a rider gets 403 whatever the id, and a coach 404 for an unknown ride" {
  with_server(() => {
    (ann, bo) = (join("ann"), join("bo"))
    id = send_ride(ann, true).text_at("id")
    corrected = correct(id, "5")
    unknown = ["unknown", "00000000-0000-4000-8000-000000000000"]
    for asked in [id[..], unknown[0], unknown[1]] {
      path = "/rides/{asked}/correction"
      for (client, refusal) in [(ann.client, 403), (bo.client, 403), (anonymous(), 401)] {
        for body in [correction("1")[..], `{}`] {
          expect client.put(path, body).status() == refusal
        }

        expect client.delete(path).status() == refusal
      }
    }

    for asked in unknown {
      expect correct(asked, "1").status() == 404
      expect coach().delete("/rides/{asked}/correction").status() == 404
    }

    expect rides_of(ann).json_at("items.0") == corrected.body
  })
}

test "a correction with a missing or bad field is refused, and nothing is rounded" {
  with_server(() => {
    (pat, id) = (coach(), send_ride(join("ann"), false).text_at("id"))
    var bodies =
      ["-0.01", "5000.01", "1.005", "1e99", "null", `"1"`].map(stress => correction(stress))
    for note in ["", "é".repeat(201)[..], "a\nb", "\u{0}"] { bodies.push(correction("1", note)) }
    bodies.extend([`{"stress":1}`, `{"note":"a"}`])

    for body in bodies {
      expect pat.put("/rides/{id}/correction", body).status() == 400
    }

    expect test_db.rows("select corrected_stress, correction_note from ride") == [[none, none]]

    highest = correct(id, "5000", "🚲".repeat(200))
    expect highest.json_at("stress") == "5000.00"
    expect highest.text_at("correction_note") == "🚲".repeat(200)
  })
}

// ## Deleting a corrected ride
fn expect_no_delete(rider: Rider, id: Str) {
  refusal = rider.client.delete("/rides/{id}")
  expect refusal.status() == 409 and refusal.text_at("code") == "corrected_ride"
}

test "its rider can't delete a ride until its correction is undone" {
  (is_entered, stress) = (each(false, true), each("0.00", "10.00"))
  with_server(() => {
    (ann, bo) = (join("ann"), join("bo"))
    id = send_ride(ann, is_entered).text_at("id")
    corrected = correct(id, stress)

    expect_no_delete(ann, id)
    expect bo.client.delete("/rides/{id}").status() == 404
    expect rides_of(ann).json_at("items") == "[{corrected.body}]"

    expect coach().delete("/rides/{id}/correction").status() == 204
    expect ann.client.delete("/rides/{id}").status() == 204
  })
}

test "nobody deletes a corrected upload in one step" {
  with_server(() => {
    (ann, bo) = (join("ann"), join("bo"))
    id = upload(ann.client, today, hour()).text_at("id")
    expect correct(id, "40", "Meter reads high").status() == 200
    expect_no_delete(ann, id)
    expect bo.client.delete("/rides/{id}").status() == 404
    expect coach().delete("/rides/{id}").status() == 403
    expect ledger(ann) == ["40.00 0.95 5.71 40.00"]

    expect coach().delete("/rides/{id}/correction").status() == 204
    expect ann.client.delete("/rides/{id}").status() == 204
  })
}

test "a coach deletes a corrected ride that was entered, and its rider can only replace it" {
  with_server(() => {
    ann = join("ann")
    (rollers, track) = (enter_hour(ann, "Rollers"), enter_hour(ann, "Track"))
    for id in [rollers, track] {
      expect correct(id, "10").status() == 200
      expect_no_delete(ann, id)
    }

    expect coach().delete("/rides/{rollers}").status() == 204
    expect upload_replacing(ann.client, track, today, hour()).status() == 201
    expect ledger(ann, "stress stress_by_hand") == ["64.00 0.00"]
  })
}

test "when a ride is corrected and deleted at once, just one of them succeeds" {
  set_time_limit(5m)
  is_entered = each(false, true)
  with_server(() => {
    (ann, pat) = (join("ann"), coach())
    path = "/rides/{send_ride(ann, is_entered).text_at("id")}"
    statuses = simulate(
      only: [],
      () => tasks.all(
        () => pat.put("{path}/correction", correction("0")).status(),
        () => ann.client.delete(path).status(),
      ),
    )

    left = test_db.rows("select corrected_stress::text from ride")
    expect (statuses == (200, 409) and left == [[some("0.00")]])
      or (statuses == (404, 204) and left.is_empty())
  })
}
