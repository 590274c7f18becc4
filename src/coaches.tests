import tasks
import server/scenarios {
  Reply, anonymous, becomes_true, checkpoint, fill_in_path, served_routes, set_peer, wait,
}
import server/test_db
import ./team {
  Coach, Rider, add_coach, choose_password, coach_password, email_of, first_coach, forget_password,
  hour, invite, join, log_in, mailed_code, password_of, restart_with_coach, rides_of, upload,
  with_server,
}

with scenarios

fn listed_by(viewer: Coach) -> List<Text> {
  reply = viewer.client.get("/coaches")
  List.filled_by(reply.int_at("items.size"), at => reply.text_at("items.{at}.email"))
}

test "the list has every coach in the order that they were added, and no rider" {
  with_server(() => {
    pat = first_coach()
    expect pat.client.get("/coaches").body
      == `{"items":[{"id":"` + pat.id + `","email":"coach@example.com"}]}`

    (sam, _, _) = (add_coach("sam"), join("ann"), invite(pat.client, "bo@example.com"))
    for name in ["al", "zoe", "kim"] { _ = add_coach(name) }
    expect listed_by(sam) == ["coach", "sam", "al", "zoe", "kim"].map(name => email_of(name))
    expect pat.client.get("/coaches").text_at("items.1.id") == sam.id
  })
}

test "only a coach sees the list" {
  with_server(() => {
    expect join("ann").client.get("/coaches").status() == 403
    expect anonymous().get("/coaches").status() == 401
  })
}

fn Coach.remove(self, other: Coach) -> Reply { @client.delete("/coaches/{other.id}") }

// Adds Ann, who rides for an hour at 200 W on the day that her threshold becomes 250 W.
fn Coach.train_ann(self) -> Rider {
  code = mailed_code(() => {
    expect invite(@client, "ann@example.com", 200).status() == 201
  })

  ann = team.accept_invitation("ann", code)
  expect @client.put("{ann.path}/thresholds/2027-03-01", `{"watts":250}`).status() == 204
  expect upload(ann.client, "2027-03-01", hour()).status() == 201
  ann
}

test "only a coach removes a coach, and only another coach is removed" {
  with_server(() => {
    (pat, sam, ann) = (first_coach(), add_coach("sam"), join("ann"))
    bo_id = invite(pat.client, "bo@example.com").text_at("id")
    for id in [sam.id[..], ann.id, "unknown"] {
      expect ann.client.delete("/coaches/{id}").status() == 403
      expect anonymous().delete("/coaches/{id}").status() == 401
    }

    own = pat.remove(pat)
    expect own.status() == 409 and own.text_at("code") == "own_account"
    for id in [ann.id, bo_id[..], "unknown", pat.id.upper_ascii()[..]] {
      expect pat.client.delete("/coaches/{id}").status() == 404
    }

    expect pat.client.delete("/riders/{sam.id}").status() == 404
    for name in ["coach", "sam"] {
      expect log_in(email_of(name), coach_password).status() == 200
    }

    expect log_in(email_of("ann"), password_of("ann")).status() == 200
    expect pat.client.get("/riders").int_at("items.size") == 2
  })
}

test "a later coach can remove the first, and then can't leave" {
  with_server(() => {
    (pat, sam) = (first_coach(), add_coach("sam"))
    expect sam.remove(pat).status() == 204
    expect sam.remove(pat).status() == 404 and pat.remove(sam).status() == 401
    expect sam.remove(sam).status() == 409
    expect listed_by(sam) == ["sam@example.com"]
  })
}

const public_routes: List<Text> = ["/login", "/forgot", "/reset", "/healthz"]

// This finds each route by itself, including any that's added later.
test "each session of a removed coach gets 401 from every route that isn't public" {
  with_server(() => {
    (pat, sam) = (first_coach(), add_coach("sam"))
    sessions = [sam.client, sam.client.with_login(log_in(email_of("sam"), coach_password))]
    ann = sam.train_ann()
    for session in sessions { expect session.get("{ann.path}/ledger").status() == 200 }

    expect pat.remove(sam).status() == 204
    values: List<Text> = [ann.id, pat.id, "2027-03-01"]
    routes = served_routes().filter(((_, pattern)) => not public_routes.has(pattern))
    expect routes.size >= 15
    for (method, pattern) in routes {
      for path in fill_in_path(pattern, values) {
        for session in sessions { expect session.call(method, path, "").status() == 401 }
      }
    }
  })
}

test "a removed coach's password and code stop working, and they're mailed no other" {
  with_server(() => {
    (pat, sam) = (first_coach(), add_coach("sam"))
    code = mailed_code(() => { _ = forget_password("sam") })
    expect pat.remove(sam).status() == 204

    login = log_in(email_of("sam"), coach_password)
    expect login.status() == 401 and login.text_at("code") == "bad_password"
    expect login.body == log_in(email_of("stranger"), coach_password).body
    reset = choose_password(code, password_of("sam"))
    expect reset.status() == 403 and reset.text_at("code") == "bad_code"

    wait(11m)  // Until then, the unused code would have held back another mail anyway.
    since = checkpoint()
    expect forget_password("sam").status() == 202
    wait(1m)
    expect since.outgoing_calls("MAIL").is_empty()
  })
}

// Every row that's kept about anyone but sam@example.com.
fn rows_of_others() -> List<List<Text?>> {
  test_db.rows("""
    select member::text from st_member member where name <> 'sam@example.com'
    union all select code::text from st_reset_code code
    union all select rider::text from rider
    union all select change::text from threshold_change change
    union all select ride::text from ride
    order by 1
    """)
}

test "the riders that a removed coach added keep their accounts, training and invitations" {
  with_server(() => {
    (pat, sam, kim) = (first_coach(), add_coach("sam"), add_coach("kim"))
    ann = sam.train_ann()
    bo_code = mailed_code(() => { _ = invite(sam.client, "bo@example.com") })

    before = rows_of_others()
    expect pat.remove(sam).status() == 204
    expect rows_of_others() == before

    for viewer in [pat.client, kim.client, ann.client] {
      expect viewer.get("{ann.path}/ledger").json_at("days")
        == `[{"day":"2027-03-01","stress":64.00,"chronic_load":1.52,"acute_load":9.14,"stress_by_hand":0.00}]`
    }

    _ = team.accept_invitation("bo", bo_code)
  })
}

test "what a removed coach entered or corrected stays" {
  with_server(() => {
    (pat, sam) = (first_coach(), add_coach("sam"))
    ann = sam.train_ann()
    id = team.enter(sam.client, ann, team.entry("2027-02-28")).text_at("id")
    corrected = sam.client.put("/rides/{id}/correction", team.correction("90"))

    before = rows_of_others()
    expect pat.remove(sam).status() == 204 and rows_of_others() == before
    expect rides_of(ann).json_at("items.1") == corrected.body
  })
}

test "mail that's waiting when a coach is removed still reaches their rider, and not them" {
  with_server(() => {
    (pat, sam) = (first_coach(), add_coach("sam"))
    set_peer("smtp", :down)
    expect invite(sam.client, "bo@example.com").status() == 201
      and forget_password("sam").status() == 202
    wait(2s)
    expect pat.remove(sam).status() == 204

    since = checkpoint()
    _ = team.accept_invitation("bo", mailed_code(() => set_peer("smtp", :ok)))
    wait(1m)
    expect since.outgoing_calls("MAIL sam@example.com").is_empty()
  })
}

test "the settings don't bring a removed coach back, however their address is spelled" {
  with_server(() => {
    (pat, sam) = (first_coach(), add_coach("sam"))
    expect pat.remove(sam).status() == 204
    for email in ["sam@example.com", "Sam@EXAMPLE.com"] {
      restart_with_coach(email)
      expect log_in(email, coach_password).status() == 401
      expect listed_by(pat) == ["coach@example.com"]
    }
  })
}

test "a removed coach who's added as a rider is only a rider" {
  with_server(() => {
    (pat, coach_sam, ann) = (first_coach(), add_coach("sam"), join("ann"))
    old_code = mailed_code(() => { _ = forget_password("sam") })
    expect pat.remove(coach_sam).status() == 204

    code = mailed_code(() => { expect invite(pat.client, "sam@example.com").status() == 201 })
    expect choose_password(old_code, password_of("sam")).status() == 403
    sam = team.accept_invitation("sam", code)
    restart_with_coach(email_of("sam"))

    expect log_in(email_of("sam"), password_of("sam")).text_at("role") == "rider"
    expect log_in(email_of("sam"), coach_password).status() == 401
    expect sam.client.get("{ann.path}/ledger").status() == 404
    expect sam.client.get("/coaches").status() == 403
    expect coach_sam.client.get("{sam.path}/ledger").status() == 401

    // Nor do the settings bring them back once the address is free again.
    expect pat.client.delete(sam.path).status() == 204
    restart_with_coach(email_of("sam"))
    expect listed_by(pat) == ["coach@example.com"]
  })
}

// Each coach asks at the same moment to remove the next, and the last asks to remove the first.
fn remove_in_a_ring(coaches: [Coach]) -> List<Int> {
  simulate(
    only: [],
    () => tasks.map_index(
      coaches.size,
      at => coaches[at].remove(coaches[(at + 1) % coaches.size]).status(),
    ),
  )
}

test "when two coaches remove each other at once, one stays" {
  set_time_limit(5m)
  with_server(() => {
    coaches = [first_coach(), add_coach("kim")]
    statuses = remove_in_a_ring(coaches)
    expect statuses.sorted() == [204, 401]

    stayed = if statuses[0] == 204 { 0 } else { 1 }
    expect listed_by(coaches[stayed]) == [email_of(["coach", "kim"][stayed])]
    expect coaches[1 - stayed].client.get("/coaches").status() == 401
  })
}

test "three coaches can't all remove each other at once" {
  set_time_limit(5m)
  with_server(() => {
    coaches = [first_coach(), add_coach("sam"), add_coach("kim")]
    statuses = remove_in_a_ring(coaches)
    expect statuses.sorted() == [204, 204, 401] or statuses.sorted() == [204, 401, 401]
    for at, status in statuses {
      target = coaches[(at + 1) % 3]
      expect target.client.get("/coaches").status() == if status == 204 { 401 } else { 200 }
    }
  })
}

test "when two coaches remove a third at once, one of them gets 404" {
  set_time_limit(5m)
  with_server(() => {
    (removers, sam) = ([first_coach(), add_coach("kim")], add_coach("sam"))
    statuses = simulate(only: [], () => tasks.map_index(2, at => removers[at].remove(sam).status()))
    expect statuses.sorted() == [204, 404]
    expect listed_by(removers[0]) == ["coach@example.com", "kim@example.com"]
  })
}

test "a coach can't save a change by holding its body back until they've been removed" {
  // After a few seconds the library words its refusal as a timeout, as it does after a logout.
  (delay, refusal) = each((2s, 401), (10s, 503))
  with_server(() => {
    (pat, sam, ann) = (first_coach(), add_coach("sam"), join("ann"))
    before = rows_of_others()
    (changed, removed) = tasks.all(
      () => sam.client.with_slow_body(delay).put("{ann.path}/starting-threshold", `{"watts":20}`),
      () => {
        wait(1s)
        pat.remove(sam)
      },
    )

    expect removed.status() == 204 and changed.status() == refusal
    expect rows_of_others() == before
  })
}

test "a removal that was answered holds, whatever fails" {
  set_time_limit(5m)
  with_server(() => {
    (pat, sam) = (first_coach(), add_coach("sam"))
    first = simulate(() => pat.remove(sam))
    is_removed = sam.client.get("/riders").status() == 401
    expect is_removed or first.end is not :status(204)
    expect pat.remove(sam).status() == if is_removed { 404 } else { 204 }
    expect listed_by(pat) == ["coach@example.com"]
  })
}
