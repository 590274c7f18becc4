import json
import tasks
import server/scenarios { anonymous }
import server/test_db
import ./team {
  coach, correct, enter, enter_race, entry, hour, join, ledger, post_form, rides_of, set_threshold,
  steady_file, today, upload, upload_replacing, with_server, yesterday,
}

with scenarios

test "an hour at the threshold has an intensity of 1 and a stress of 100" {
  with_server(() => {
    ride = upload(join("ann").client, today, steady_file(3_600, 250))
    expect ride.status() == 201 and ride.text_at("day") == today
    expect ride.body.ends_with(
      `"seconds":3600,"normalized_power":250.00,"threshold":250,"intensity":1.000,"stress":100.00,`
        + `"source":"file","note":null,"computed_stress":100.00,"correction_note":null,"copies":[]}`
    )
  })
}

test "dropouts count as zero watts, and toward the duration" {
  with_server(() => {
    ride = upload(join("ann").client, today, "second,watts\n0,300\n1,\n29,300\n")
    expect ride.int_at("seconds") == 30 and ride.body.contains(`"normalized_power":20.00`)
  })
}

test "a ride of 29 samples is kept, with no power, intensity or stress" {
  with_server(() => {
    ride = upload(join("ann").client, today, steady_file(29, 900))
    expect ride.body.ends_with(
      `"seconds":29,"normalized_power":null,"threshold":250,"intensity":null,"stress":null,`
        + `"source":"file","note":null,"computed_stress":null,"correction_note":null,"copies":[]}`
    )
  })
}

test "a ride that's uploaded late is scored against the threshold of its day" {
  with_server(() => {
    ann = join("ann")
    _ = set_threshold(ann, "2027-02-15", 300)
    expect upload(ann.client, "2027-02-14", steady_file(60, 150)).int_at("threshold") == 250
    expect upload(ann.client, "2027-02-15", steady_file(60, 150)).int_at("threshold") == 300
  })
}

test "the same samples count once for a rider and a day, however they're written" {
  with_server(() => {
    (ann, bo) = (join("ann").client, join("bo").client)
    file = "second,watts\n0,100\n1,0\n2,100\n"
    expect tasks.map_index(3, _ => upload(ann, today, file).status()).sorted() == [201, 409, 409]
    expect upload(ann, today, "watts,second\n100,7\n100,9").status() == 409
    expect upload(ann, today, "watts,second\n100,7\n101,9").status() == 201
    expect upload(ann, yesterday, file).status() == 201
    expect upload(bo, today, file).status() == 201
  })
}

test "only a rider uploads a ride" {
  with_server(() => {
    file = steady_file(30, 100)
    expect upload(coach(), today, file).status() == 403
    expect upload(anonymous(), today, file).status() == 401
    expect test_db.rows("select id from ride").is_empty()
  })
}

test "a rider and the coach page through the rider's rides, latest day first" {
  with_server(() => {
    (ann, bo) = (join("ann"), join("bo"))
    for day in ["2027-02-02", "2027-02-03", "2027-02-01"] {
      _ = upload(ann.client, day, steady_file(60, 200))
    }

    _ = upload(bo.client, "2027-02-04", steady_file(60, 200))
    for viewer in [ann.client, coach()] {
      first = viewer.get("{ann.path}/rides?limit=2")
      expect first.text_at("items.0.day") == "2027-02-03"
      rest = viewer.get("{ann.path}/rides?after={first.text_at("next")}")
      expect rest.int_at("items.size") == 1 and rest.text_at("items.0.day") == "2027-02-01"
    }

    expect bo.client.get("{ann.path}/rides").status() == 404
  })
}

test "the next page is found even if the last ride of the page before has been deleted" {
  with_server(() => {
    ann = join("ann")
    uploaded = upload(ann.client, today, hour()).text_at("id")
    entered = ["To school", "Home"].map(note => {
      enter(ann.client, ann, entry(yesterday, 1_800, "1", note)).text_at("id")
    })

    first = ann.client.get("{ann.path}/rides?limit=2")
    expect first.int_at("items.size") == 2 and first.text_at("items.0.id") == uploaded
    deleted = first.text_at("items.1.id")
    expect ann.client.delete("/rides/{deleted}").status() == 204

    rest = ann.client.get("{ann.path}/rides?limit=2&after={first.text_at("next")}")
    expect rest.int_at("items.size") == 1 and json.parse(rest.body).at("next").opt_text() is none
    expect entered.filter(id => id != deleted) == [rest.text_at("items.0.id")]
  })
}

test "a page's limit is 1 to 100" {
  with_server(() => {
    ann = join("ann")
    statuses = [0, 1, 100, 101].map(n => ann.client.get("{ann.path}/rides?limit={n}").status())
    expect statuses == [400, 200, 200, 400]
  })
}

test "only its rider deletes an uploaded ride, which can then be uploaded again" {
  with_server(() => {
    (ann, file) = (join("ann"), steady_file(60, 200))
    path = "/rides/{upload(ann.client, today, file).text_at("id")}"
    expect join("bo").client.delete(path).status() == 404 and coach().delete(path).status() == 403
    expect ann.client.delete(path).status() == 204
    expect rides_of(ann).int_at("items.size") == 0
    expect upload(ann.client, today, file).status() == 201
  })
}

test "removing a rider deletes their training, and nobody else's" {
  with_server(() => {
    (ann, bo) = (join("ann"), join("bo"))
    for rider in [ann, bo] {
      _ = upload(rider.client, today, steady_file(60, 200))
      _ = set_threshold(rider, today, 260)
    }

    expect coach().delete(ann.path).status() == 204
    expect test_db.rows("select id from ride").size == 1
    expect test_db.rows("select day from threshold_change").size == 1
    expect rides_of(bo).int_at("items.0.threshold") == 260
  })
}

test "a file takes the place of an entered ride and its correction, on the file's own day" {
  with_server(() => {
    (ann, file) = (join("ann"), steady_file(36, 250))
    entered = enter(coach(), ann, entry("2027-02-27")).text_at("id")
    _ = correct(entered, "150")

    ride = upload_replacing(ann.client, entered, today, file)
    expect ride.status() == 201 and ride.text_at("id") != entered
    expect rides_of(ann).json_at("items") == "[{ride.body}]"
    expect ann.client.get("{ann.path}/ledger").json_at("days")
      == `[{"day":"2027-03-01","stress":1.00,"chronic_load":0.02,"acute_load":0.14,"stress_by_hand":0.00}]`
  })
}

test "a replacement's refusals come in order, and change nothing" {
  with_server(() => {
    (ann, bo, file) = (join("ann"), join("bo"), steady_file(36, 250))
    (entered, uploaded) = (enter_race(ann), upload(ann.client, today, file).text_at("id"))
    not_hers = [
      enter_race(bo),
      upload(bo.client, today, file).text_at("id"),
      "00000000-0000-4000-8000-000000000000",
      "unknown",
      "",
    ]
    _ = correct(entered, "150")
    before = test_db.rows("select ride::text from ride order by 1")

    for id in not_hers[..] + [entered, uploaded] {
      expect upload_replacing(ann.client, id, today, "second,watts\n0,5001\n").status() == 400
      expect upload_replacing(ann.client, id, "2027-03-03", file).status() == 400
      expect upload_replacing(coach(), id, today, file).status() == 403
    }

    // The file is a duplicate in each of these too.
    missing = not_hers.map(id => upload_replacing(ann.client, id, today, file))
    expect missing.all(reply => reply.status() == 404 and reply.body == missing[0].body)
    for (id, code) in [(uploaded, "not_entered"), (entered, "duplicate_ride")] {
      refusal = upload_replacing(ann.client, id, today, file)
      expect refusal.status() == 409 and refusal.text_at("code") == code
    }

    twice: List<multipart.Part> = [
      :field("day", yesterday),
      :file("file", "a.csv", "text/csv", file),
      :field("replaces", entered),
      :field("replaces", entered),
    ]
    expect post_form(ann.client, twice).status() == 400
    expect test_db.rows("select ride::text from ride order by 1") == before
  })
}

test "when two uploads replace one ride at once, one gets 404" {
  set_time_limit(5m)
  seconds = [36, each(36, 72)]
  with_server(() => {
    ann = join("ann")
    entered = enter_race(ann)
    statuses = simulate(only: [], () => tasks.map(seconds, length => {
      upload_replacing(ann.client, entered, today, steady_file(length, 250)).status()
    }))

    expect statuses.sorted() == [201, 404]
    expect ledger(ann, "stress") == ["{seconds[if statuses[0] == 201 { 0 } else { 1 }] / 36}.00"]
  })
}

test "a ledger that's read during a replacement has exactly one of the two rides" {
  set_time_limit(5m)
  with_server(() => {
    ann = join("ann")
    entered = enter_race(ann)
    (status, read) = simulate(
      only: [],
      () => tasks.all(
        () => upload_replacing(ann.client, entered, today, steady_file(36, 250)).status(),
        () => List.filled_by(3, _ => ledger(ann, "stress")),
      ),
    )

    expect status == 201 and read.all(stress => stress == ["100.00"] or stress == ["1.00"])
  })
}

test "exactly one of the two rides is left, whatever fails during a replacement" {
  set_time_limit(5m)
  with_server(() => {
    (ann, file) = (join("ann"), steady_file(36, 250))
    entered = enter_race(ann)
    first = simulate(() => upload_replacing(ann.client, entered, today, file))
    left = ledger(ann, "stress")
    expect left == ["1.00"] or (left == ["100.00"] and first.end is not :status(201))

    again = upload_replacing(ann.client, entered, today, file).status()
    expect again == (if left == ["1.00"] { 404 } else { 201 }) and ledger(ann, "stress") == ["1.00"]
  })
}
