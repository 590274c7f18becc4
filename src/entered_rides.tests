import tasks
import server/scenarios { anonymous }
import server/test_db
import ./team {
  coach, enter, entry, first_coach, hour, join, ledger, rides_of, set_threshold, steady_file, today,
  upload, with_server, yesterday,
}

with scenarios

test "an entered ride is scored from its intensity, listed and counted in the ledger" {
  with_server(() => {
    ann = join("ann")
    ride = enter(ann.client, ann, entry(yesterday, 5_400, "0.9", "Race on the spare bike"))
    expect ride.status() == 201
    expect ride.body.contains(
      `"day":"2027-02-28","seconds":5400,"normalized_power":null,"threshold":250,`
        + `"intensity":0.900,"stress":121.50,"source":"entered","note":"Race on the spare bike"`
    )
    expect ride.json_at("computed_stress") == "121.50"
    expect ledger(ann) == ["121.50 2.89 17.36 121.50", "0.00 2.82 14.88 0.00"]

    expect set_threshold(ann, yesterday, 200).status() == 204
    expect coach().get("{ann.path}/rides").json_at("items.0")
      == ride.body.replace(`"threshold":250`, `"threshold":200`)
    expect ledger(ann, "stress") == ["121.50", "0.00"]
  })
}

test "only its rider or a coach enters a ride, and only for a rider" {
  with_server(() => {
    (ann, bo, pat, ride) = (join("ann"), join("bo"), first_coach(), entry(today))
    (other, unknown) = (enter(bo.client, ann, ride), bo.client.post("/riders/nobody/rides", ride))
    expect other.status() == 404 and other.body == unknown.body
    expect enter(anonymous(), ann, ride).status() == 401
    for id in ["nobody", pat.id[..]] {
      expect pat.client.post("/riders/{id}/rides", ride).status() == 404
    }

    expect test_db.rows("select id from ride").is_empty()
    expect enter(pat.client, ann, ride).status() == 201
    expect [ann, bo].map(rider => rides_of(rider).int_at("items.size")) == [1, 0]
  })
}

test "an entry is a duplicate if all of it is the same, whoever sends it" {
  with_server(() => {
    (ann, bo) = (join("ann"), join("bo"))
    authors = [ann.client, coach()]
    for author in authors {
      _ = enter(ann.client, ann, entry(today, 60, "0.9", "Café"))
      again = enter(author, ann, entry(today, 60, "0.900", "Café"))
      expect again.status() == 409 and again.text_at("code") == "duplicate_ride"
    }

    others = [
      entry(yesterday, 60, "0.9", "Café"),
      entry(today, 61, "0.9", "Café"),
      entry(today, 60, "0.901", "Café"),
      entry(today, 60, "0.9", "café"),
      entry(today, 60, "0.9", "Café "),
      entry(today, 60, "0.9", "Cafe\u{301}"),
    ]
    for at, other in others { expect enter(authors[at % 2], ann, other).status() == 201 }
    expect enter(bo.client, bo, entry(today, 60, "0.9", "Café")).status() == 201

    // This file has the same day, duration and intensity.
    expect upload(ann.client, today, steady_file(60, 225)).status() == 201
  })
}

test "an idempotency key is ignored, so the rides that are sent with it decide what's a repeat" {
  with_server(() => {
    ann = join("ann")
    expect upload(ann.client, today, hour()).status() == 201

    keyed = ann.client.with_header("idempotency-key", "the-same-key-each-time")
    replies = ["To school", "Home", "Home"].map(
      note => enter(keyed, ann, entry(yesterday, 1_800, "1", note))
    )
    expect replies.map(reply => reply.status()) == [201, 201, 409]
    expect replies[2].text_at("code") == "duplicate_ride"
    expect ledger(ann, "stress chronic_load acute_load")[1] == "64.00 3.85 21.39"
  })
}

test "a ride that its rider and a coach enter at once is saved once" {
  set_time_limit(5m)
  with_server(() => {
    ann = join("ann")
    authors = [ann.client, coach()]
    statuses = simulate(
      only: [],
      () => tasks.map_index(2, at => enter(authors[at], ann, entry(today)).status()),
    )
    expect statuses.sorted() == [201, 409] and test_db.rows("select id from ride").size == 1
  })
}

test "an entry with a missing or bad field is refused, and nothing is rounded" {
  with_server(() => {
    ann = join("ann")
    var bodies = ["1979-12-31", "2027-03-03", "2027-02-30", "0000-01-01", ""].map(day => entry(day))
    for seconds in [59, 172_801, -60] { bodies.push(entry(today, seconds)) }
    for intensity in [
      "0.099",
      "2.001",
      "0.7505",
      "0.75000000000000000000001",
      "-1",
      "1e99",
      "null",
      `"1"`,
    ] {
      bodies.push(entry(today, intensity: intensity))
    }

    for note in ["", "é".repeat(201)[..], "a\nb", "a\tb", "\u{0}", "\u{7f}", "\u{9f}"] {
      bodies.push(entry(today, note: note))
    }

    fields = [`"day":"2027-03-01"`, `"seconds":60`, `"intensity":1`, `"note":"a"`]
    for missing in fields {
      bodies.push("\{" + fields.filter(f => f != missing).join(",") + "}")
    }

    bodies.push(`{"day":"2027-03-01","seconds":60.5,"intensity":1,"note":"a"}`)
    bodies.push(`{"day":"2027-03-01","seconds":60,"intensity":1,"note":"\ud800"}`)

    for body in bodies { expect enter(ann.client, ann, body).status() == 400 }
    expect test_db.rows("select id from ride").is_empty()
  })
}

test "an entry may be at any of its limits, and its note is kept as sent" {
  with_server(() => {
    ann = join("ann")
    expect enter(ann.client, ann, entry("1980-01-01", 60, "0.1")).json_at("stress") == "0.02"
    expect enter(ann.client, ann, entry("2027-03-02", 172_800, "2")).json_at("stress") == "19200.00"
    expect enter(ann.client, ann, entry(today, 60, "0.7500")).json_at("intensity") == "0.750"
    for note in [
      "é".repeat(200)[..],
      "🚲".repeat(200),
      " ",
      "\u{feff} \"a\" \\ 'b' \u{2028}\u{a0}",
    ] {
      expect enter(ann.client, ann, entry(today, note: note)).text_at("note") == note
    }
  })
}

test "its rider or a coach deletes an entered ride, which can then be entered again" {
  with_server(() => {
    (ann, bo) = (join("ann"), join("bo"))
    kept = enter(ann.client, ann, entry(yesterday)).text_at("id")
    for (author, remover) in [(ann.client, coach()), (coach(), ann.client), (coach(), coach())] {
      path = "/rides/{enter(author, ann, entry(today)).text_at("id")}"
      expect bo.client.delete(path).status() == 404
      expect remover.delete(path).status() == 204 and remover.delete(path).status() == 404
    }

    expect coach().delete("/rides/unknown").status() == 404
    expect test_db.rows("select id from ride") == [[some(kept)]]
  })
}
