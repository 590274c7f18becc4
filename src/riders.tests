import tasks
import server/scenarios { Reply, anonymous, checkpoint, day, kill, start, wait }
import server/test_db
import ./team {
  choose_password, coach, email_of, entry, fields, invite, join, log_in, mailed_code, password_of,
  rides_of, set_threshold, steady_file, today, upload, with_server,
}

with scenarios

test "a rider is added by address, and joins with the code that's mailed there" {
  with_server(() => {
    since = checkpoint()
    code = mailed_code(() => {
      expect invite(coach(), "ann@example.com").text_at("email") == "ann@example.com"
    })

    expect since.places_reached(code) == [:mail("ann@example.com")]
    expect coach().get("/riders").json_at("items.0.has_joined") == "false"
    expect log_in(email_of("ann"), password_of("ann")).status() == 401

    expect choose_password(code, password_of("ann")).status() == 204
    expect log_in(email_of("ann"), password_of("ann")).text_at("role") == "rider"
    roster = coach().get("/riders")
    expect roster.int_at("items.size") == 1 and roster.json_at("items.0.has_joined") == "true"
  })
}

test "an invitation lasts a week, and a new one replaces it" {
  with_server(() => {
    first = mailed_code(() => { _ = invite(coach(), "ann@example.com") })
    second = mailed_code(() => { _ = invite(coach(), "ann@example.com") })
    expect choose_password(first, password_of("ann")).status() == 403
    kill()
    wait(day * 8)
    start([])
    expect choose_password(second, password_of("ann")).status() == 403
    _ = join("ann")
    expect coach().get("/riders").int_at("items.size") == 1
  })
}

test "a rider who's added again before joining keeps their id and rides, with a new threshold" {
  with_server(() => {
    pat = coach()
    id = invite(pat, "bo@example.com", 250).text_at("id")
    ride = pat.post("/riders/{id}/rides", entry(today, 3_600, "0.8"))
    expect ride.status() == 201 and fields(ride, "threshold stress") == "250 64.00"

    again = invite(pat, "bo@example.com", 200)
    expect again.status() == 201 and again.text_at("id") == id
    expect pat.get("/riders/{id}/thresholds").int_at("starting") == 200

    listed = pat.get("/riders/{id}/rides")
    expect listed.int_at("items.size") == 1 and listed.text_at("items.0.id") == ride.text_at("id")
    expect fields(listed, "threshold stress", "items.0.") == "200 64.00"
  })
}

test "a rider needs an unused address and a possible threshold" {
  with_server(() => {
    _ = join("ann")
    expect invite(coach(), "ANN@example.com").status() == 409
      and invite(coach(), "coach@example.com").status() == 409
    expect invite(coach(), "not an address@example.com").status() == 400
    expect invite(coach(), "bo@example.com", 19).status() == 400
      and invite(coach(), "bo@example.com", 1_001).status() == 400
    expect coach().get("/riders").int_at("items.size") == 1
  })
}

test "a rider is only added if a code can be mailed to their address" {
  with_server(() => {
    for email in ["ann@-example.com", "ann@example-.com", "an%n@example.com", "an!n@example.com"] {
      expect invite(coach(), email).status() == 400
    }

    expect coach().get("/riders").int_at("items.size") == 0
    for email in ["o'brien+bike@example.com", "a..b@example.com", "ann@müller.example"] {
      code = mailed_code(() => { expect invite(coach(), email).status() == 201 })
      expect choose_password(code, password_of("ann")).status() == 204
    }
  })
}

test "only a coach manages the roster" {
  with_server(() => {
    ann = join("ann")
    bo = `{"email":"bo@example.com","starting_threshold":200}`
    expect ann.client.post("/riders", bo).status() == 403
    expect anonymous().post("/riders", bo).status() == 401
    expect ann.client.get("/riders").status() == 403
    expect ann.client.delete(ann.path).status() == 403
  })
}

test "a rider who's removed is shut out" {
  with_server(() => {
    ann = join("ann")
    expect coach().delete(ann.path).status() == 204
    expect coach().delete(ann.path).status() == 404
    expect ann.client.get("/riders").status() == 401
    expect log_in(email_of("ann"), password_of("ann")).status() == 401
  })
}

test "a coach's id isn't a rider's, so they can't be removed as one" {
  with_server(() => {
    id = team.first_coach().id
    expect coach().delete("/riders/{id}").status() == 404
    expect coach().get("/riders").status() == 200
  })
}

test "removing a rider deletes their training, and nobody else's" {
  with_server(() => {
    (ann, bo) = (join("ann"), join("bo"))
    for rider in [ann, bo] {
      _ = upload(rider.client, today, steady_file(60, 200))
      _ = set_threshold(rider, today, 260)
    }

    expect coach().delete(ann.path).status() == 204
    expect test_db.rows("select id from ride").size == 1
    expect test_db.rows("select day from threshold_change").size == 1
    expect rides_of(bo).int_at("items.0.threshold") == 260
  })
}

test "a rider who's removed during an upload leaves no ride behind" {
  with_server(() => {
    (ann, remover) = (join("ann"), coach())
    (uploaded, removed) = simulate(
      only: [],
      () => tasks.all(
        () => upload(ann.client, today, steady_file(36, 250)).status(),
        () => remover.delete(ann.path).status(),
      ),
    )

    expect uploaded is 201 | 401 and removed == 204
    expect test_db.rows("select id from ride").is_empty()
  })
}
