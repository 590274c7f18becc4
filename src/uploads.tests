// Uploads that are accepted, or that are there already. The rest are in upload_form.tests,
// refused_files.tests and replacements.tests.
import tasks
import server/scenarios { anonymous }
import server/test_db
import ./team {
  coach, join, ledger, set_threshold, steady_file, today, upload, with_server, yesterday,
}

with scenarios

test "an hour at the threshold has an intensity of 1 and a stress of 100" {
  with_server(() => {
    ride = upload(join("ann").client, today, steady_file(3_600, 250))
    expect ride.status() == 201 and ride.text_at("day") == today
    expect ride.body.ends_with(
      `"seconds":3600,"normalized_power":250.00,"threshold":250,"intensity":1.000,"stress":100.00,`
        + `"source":"file","note":null,"computed_stress":100.00,"correction_note":null,"copies":[]}`
    )
  })
}

test "dropouts count as zero watts, and toward the duration" {
  with_server(() => {
    ride = upload(join("ann").client, today, "second,watts\n0,300\n1,\n29,300\n")
    expect ride.int_at("seconds") == 30 and ride.body.contains(`"normalized_power":20.00`)
  })
}

test "a ride of 29 samples is kept, with no power, intensity or stress" {
  with_server(() => {
    ride = upload(join("ann").client, today, steady_file(29, 900))
    expect ride.body.ends_with(
      `"seconds":29,"normalized_power":null,"threshold":250,"intensity":null,"stress":null,`
        + `"source":"file","note":null,"computed_stress":null,"correction_note":null,"copies":[]}`
    )
  })
}

test "a ride that's uploaded late is scored against the threshold of its day" {
  with_server(() => {
    ann = join("ann")
    _ = set_threshold(ann, "2027-02-15", 300)
    expect upload(ann.client, "2027-02-14", steady_file(60, 150)).int_at("threshold") == 250
    expect upload(ann.client, "2027-02-15", steady_file(60, 150)).int_at("threshold") == 300
  })
}

test "the same samples count once for a rider and a day, however they're written" {
  with_server(() => {
    (ann, bo) = (join("ann").client, join("bo").client)
    file = "second,watts\n0,100\n1,0\n2,100\n"
    expect tasks.map_index(3, _ => upload(ann, today, file).status()).sorted() == [201, 409, 409]
    expect upload(ann, today, "watts,second\n100,7\n100,9").status() == 409
    expect upload(ann, today, "watts,second\n100,7\n101,9").status() == 201
    expect upload(ann, yesterday, file).status() == 201
    expect upload(bo, today, file).status() == 201
  })
}

test "only a rider uploads a ride" {
  with_server(() => {
    file = steady_file(30, 100)
    expect upload(coach(), today, file).status() == 403
    expect upload(anonymous(), today, file).status() == 401
    expect test_db.rows("select id from ride").is_empty()
  })
}

test "a ride counts once, whatever fails while it's uploaded and the rider tries again" {
  set_time_limit(5m)
  with_server(() => {
    (ann, file) = (join("ann"), steady_file(36, 250))
    first = simulate(() => upload(ann.client, today, file))
    again = upload(ann.client, today, file).status()
    expect again == 409 or (again == 201 and first.end is not :status(201))
    expect ledger(ann, "stress") == ["1.00"]
  })
}
