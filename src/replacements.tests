// An upload with `replaces` takes the place of an entered ride.
import multipart
import tasks
import server/scenarios
import server/test_db
import ./team {
  coach, correct, enter, enter_race, entry, fields, hour, join, ledger, post_form, rides_of,
  set_threshold, spiked_file, steady_file, today, upload, upload_replacing, with_server, yesterday,
}

with scenarios

test "a file takes the place of an entered ride and its correction, on the file's own day" {
  with_server(() => {
    (ann, file) = (join("ann"), steady_file(36, 250))
    entered = enter(coach(), ann, entry("2027-02-27")).text_at("id")
    _ = correct(entered, "150")

    ride = upload_replacing(ann.client, entered, today, file)
    expect ride.status() == 201 and ride.text_at("id") != entered
    expect rides_of(ann).json_at("items") == "[{ride.body}]"
    expect ann.client.get("{ann.path}/ledger").json_at("days")
      == `[{"day":"2027-03-01","stress":1.00,"chronic_load":0.02,"acute_load":0.14,"stress_by_hand":0.00}]`
  })
}

test "a replacement has no note or correction, carries into later days, and can't be repeated" {
  with_server(() => {
    (ann, file) = (join("ann"), steady_file(5_400, 220))
    race = enter(ann.client, ann, entry(yesterday, 5_400, "0.9")).text_at("id")
    expect upload(ann.client, today, spiked_file()).status() == 201
    expect set_threshold(ann, yesterday, 200).status() == 204
    expect correct(race, "150").status() == 200
    expect ledger(ann)[0] == "150.00 3.57 21.43 150.00"

    ride = upload_replacing(ann.client, race, yesterday, file)
    expect ride.status() == 201 and ride.text_at("id") != race
    expect fields(ride, "intensity stress note correction_note") == "1.100 181.50 null null"
    expect rides_of(ann).int_at("items.size") == 2
    expect coach().get("{ann.path}/ledger.csv").body.lines() == [
      "day,stress,chronic_load,acute_load,stress_by_hand",
      "2027-02-28,181.50,4.32,25.93,0.00",
      "2027-03-01,326.86,12.00,68.92,0.00",
    ]
    expect upload_replacing(ann.client, race, yesterday, file).status() == 404
  })
}

test "a replacement's refusals come in order, and change nothing" {
  with_server(() => {
    (ann, bo, file) = (join("ann"), join("bo"), steady_file(36, 250))
    (entered, uploaded) = (enter_race(ann), upload(ann.client, today, file).text_at("id"))
    not_hers = [
      enter_race(bo),
      upload(bo.client, today, file).text_at("id"),
      "00000000-0000-4000-8000-000000000000",
      "unknown",
      "",
    ]
    _ = correct(entered, "150")
    before = test_db.rows("select ride::text from ride order by 1")

    for id in not_hers[..] + [entered, uploaded] {
      expect upload_replacing(ann.client, id, today, "second,watts\n0,5001\n").status() == 400
      expect upload_replacing(ann.client, id, "2027-03-03", file).status() == 400
      expect upload_replacing(coach(), id, today, file).status() == 403
    }

    // The file is a duplicate in each of these too.
    missing = not_hers.map(id => upload_replacing(ann.client, id, today, file))
    expect missing.all(reply => reply.status() == 404 and reply.body == missing[0].body)
    for (id, code) in [(uploaded, "not_entered"), (entered, "duplicate_ride")] {
      refusal = upload_replacing(ann.client, id, today, file)
      expect refusal.status() == 409 and refusal.text_at("code") == code
    }

    // A file that would otherwise be saved gets the same.
    not_entered = upload_replacing(ann.client, uploaded, today, hour())
    expect not_entered.status() == 409 and not_entered.text_at("code") == "not_entered"
    expect upload_replacing(bo.client, entered, today, hour()).status() == 404

    twice: List<multipart.Part> = [
      :field("day", yesterday),
      :file("file", "a.csv", "text/csv", file),
      :field("replaces", entered),
      :field("replaces", entered),
    ]
    expect post_form(ann.client, twice).status() == 400
    expect test_db.rows("select ride::text from ride order by 1") == before
  })
}

test "when two uploads replace one ride at once, one gets 404" {
  set_time_limit(5m)
  seconds = [36, each(36, 72)]
  with_server(() => {
    ann = join("ann")
    entered = enter_race(ann)
    statuses = simulate(only: [], () => tasks.map(seconds, length => {
      upload_replacing(ann.client, entered, today, steady_file(length, 250)).status()
    }))

    expect statuses.sorted() == [201, 404]
    expect ledger(ann, "stress") == ["{seconds[if statuses[0] == 201 { 0 } else { 1 }] / 36}.00"]
  })
}

test "a ledger that's read during a replacement has exactly one of the two rides" {
  set_time_limit(5m)
  with_server(() => {
    ann = join("ann")
    entered = enter_race(ann)
    (status, read) = simulate(
      only: [],
      () => tasks.all(
        () => upload_replacing(ann.client, entered, today, steady_file(36, 250)).status(),
        () => List.filled_by(3, _ => ledger(ann, "stress")),
      ),
    )

    expect status == 201 and read.all(stress => stress == ["100.00"] or stress == ["1.00"])
  })
}

test "exactly one of the two rides is left, whatever fails during a replacement" {
  set_time_limit(5m)
  with_server(() => {
    (ann, file) = (join("ann"), steady_file(36, 250))
    entered = enter_race(ann)
    first = simulate(() => upload_replacing(ann.client, entered, today, file))
    left = ledger(ann, "stress")
    expect left == ["1.00"] or (left == ["100.00"] and first.end is not :status(201))

    again = upload_replacing(ann.client, entered, today, file).status()
    expect again == (if left == ["1.00"] { 404 } else { 201 }) and ledger(ann, "stress") == ["1.00"]
  })
}
