import tasks
import server/scenarios { checkpoint, wait }
import ./team {
  coach, coach_email, coach_password, email_of, forget_password, join, mailed_code, password_of,
  rides_of, with_server,
}

with scenarios

const new_password: Str = "a new one for the season"

test "the coach logs in with the password from the settings, and no other" {
  with_server(() => {
    reply = team.log_in(coach_email, coach_password)
    expect reply.text_at("role") == "coach" and reply.text_at("email") == coach_email
    expect reply.text_at("token").size >= 32
    expect team.log_in(coach_email, "a guess at the password").status() == 401
    expect team.log_in("nobody@example.com", coach_password).status() == 401
  })
}

test "a rider who has lost their password chooses another, which ends their sessions" {
  with_server(() => {
    ann = join("ann")
    since = checkpoint()
    code = mailed_code(() => { expect forget_password("ann").status() == 202 })
    expect since.places_reached(code) == [:mail("ann@example.com")]

    expect team.choose_password("not the code", new_password).status() == 403
    expect team.choose_password(code, "short").status() == 400
    expect team.choose_password(code, new_password).status() == 204
    expect team.choose_password(code, "somebody else's choice").status() == 403

    expect ann.client.post("/logout", "").status() == 401
    expect team.log_in(email_of("ann"), password_of("ann")).status() == 401
    expect team.log_in(email_of("ann"), new_password).status() == 200
  })
}

test "when two people use one code at once, only one sets the password" {
  with_server(() => {
    _ = join("ann")
    code = mailed_code(() => { _ = forget_password("ann") })
    statuses = tasks.map_index(2, i => team.choose_password(code, "{new_password} {i}").status())
    expect statuses.sorted() == [204, 403]
    for i, status in statuses {
      expect (team.log_in(email_of("ann"), "{new_password} {i}").status() == 200) == (status == 204)
    }
  })
}

test "a code sets only its own rider's password, and ends when they're removed" {
  with_server(() => {
    (_, bo) = (join("ann"), join("bo"))
    ann_code = mailed_code(() => { _ = forget_password("ann") })
    bo_code = mailed_code(() => { _ = forget_password("bo") })
    expect team.choose_password(ann_code, new_password).status() == 204
    expect team.log_in(email_of("bo"), new_password).status() == 401
    expect rides_of(bo).status() == 200

    // The address may be someone else's by the time that it's added again.
    expect coach().delete(bo.path).status() == 204
      and team.invite(coach(), "bo@example.com").status() == 201
    expect team.choose_password(bo_code, new_password).status() == 403
  })
}

test "a reset code expires after an hour" {
  with_server(() => {
    _ = join("ann")
    code = mailed_code(() => { _ = forget_password("ann") })
    wait(61m)
    expect team.choose_password(code, new_password).status() == 403
    expect team.log_in(email_of("ann"), password_of("ann")).status() == 200
  })
}

test "an unknown address gets the same reply, and no mail" {
  with_server(() => {
    since = checkpoint()
    expect forget_password("stranger").status() == 202
    wait(1m)
    expect since.outgoing_calls("MAIL").is_empty()
  })
}

test "logging out ends the session" {
  with_server(() => {
    client = coach()
    expect client.post("/logout", "").status() == 204
    expect client.get("/riders").status() == 401
  })
}
