// Each scene is played with one rider's secret and without it. Everyone else has to be sent the
// same bytes in both, by every route, so a refusal can't give the secret away either.
import json
import server/scenarios { anonymous }
import server/two_worlds
import ./team {
  Rider, coach, email_of, join, log_in, set_threshold, steady_file, upload, with_server,
}

with scenarios

// An outsider needs training too, so that their totals, pages and scores have something to mix up.
fn join_with_training(name: Str) -> Rider {
  rider = join(name)
  _ = set_threshold(rider, "2027-02-28", 260)
  _ = upload(rider.client, "2027-02-28", steady_file(30, 200))
  rider
}

test "no reply to another rider depends on my rides or thresholds" {
  set_time_limit(10m)
  two_worlds.run(with_server, worlds => {
    (ann, bo, file) = (join("ann"), join_with_training("bo"), steady_file(40, 300))
    ride = worlds.secretly(owner: ann.client, outsiders: [bo.client, anonymous()], () => {
      expect coach().put("{ann.path}/starting-threshold", `{"watts":333}`).status() == 204
      expect set_threshold(ann, "2027-02-27", 444).status() == 204
      upload(ann.client, "2027-02-27", file)
    })

    // He aims at her ride and her threshold, and then sends the very same ride as his own.
    _ = bo.client.delete("/rides/{ride.text_at("id")}")
    _ = bo.client.delete("{ann.path}/thresholds/2027-02-27")
    expect upload(bo.client, "2027-02-27", file).status() == 201
    worlds.also_get(["{bo.path}/rides?limit=2"])
  })
}

// Logging in with her real password is meant to tell, so the scene tries only a wrong one.
test "no reply to another rider depends on whether I'm on the team" {
  set_time_limit(10m)
  two_worlds.run(with_server, leave_in_secret, except: ["POST /login"])
}

fn leave_in_secret(edit worlds: two_worlds.Worlds) {
  (ann, bo) = (join_with_training("ann"), join("bo"))
  outsiders = [bo.client, anonymous()]
  _ = worlds.secretly(owner: coach(), outsiders, () => coach().delete(ann.path))

  _ = log_in(email_of("ann"), "a guess at the password")
  _ = anonymous().post("/forgot", json.object().put("email", email_of("ann")).finish())
  for outsider in outsiders {
    _ = outsider.delete("{ann.path}/thresholds/2027-02-28")
    _ = outsider.delete(ann.path.replace("/riders/", "/coaches/"))
  }
}
