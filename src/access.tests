// Each scene is played with one rider's secret and without it. Everyone else has to be sent the
// same bytes in both, by every route, so a refusal can't give the secret away either.
import json
import server/scenarios { anonymous }
import server/two_worlds
import ./team {
  Rider, coach, correct, correction, email_of, enter, entry, join, log_in, set_threshold,
  steady_file, upload, with_server,
}

with scenarios

// An outsider needs training too, so that their totals, pages and scores have something to mix up.
fn join_with_training(name: Str) -> Rider {
  rider = join(name)
  _ = set_threshold(rider, "2027-02-28", 260)
  _ = upload(rider.client, "2027-02-28", steady_file(30, 200))
  rider
}

test "no reply to another rider depends on my rides or thresholds" {
  set_time_limit(10m)
  two_worlds.run(with_server, worlds => {
    (ann, bo, file) = (join("ann"), join_with_training("bo"), steady_file(40, 300))
    race = entry("2027-02-27")
    ride = worlds.secretly(owner: ann.client, outsiders: [bo.client, anonymous()], () => {
      expect coach().put("{ann.path}/starting-threshold", `{"watts":333}`).status() == 204
      expect set_threshold(ann, "2027-02-27", 444).status() == 204
      upload(ann.client, "2027-02-27", file)
    })

    entered = worlds.secretly(owner: ann.client, outsiders: [bo.client, anonymous()], () => {
      added = enter(ann.client, ann, race)
      expect correct(added.text_at("id"), "55").status() == 200
      added
    })

    // He aims at her rides and her threshold, and then sends the very same rides as his own.
    for id in [ride.text_at("id"), entered.text_at("id")] {
      _ = bo.client.put("/rides/{id}/correction", correction("1"))
      _ = bo.client.delete("/rides/{id}/correction")
      _ = team.upload_replacing(bo.client, id, "2027-02-27", file)
      _ = bo.client.delete("/rides/{id}")
    }

    _ = enter(bo.client, ann, race)
    _ = bo.client.delete("{ann.path}/thresholds/2027-02-27")
    expect upload(bo.client, "2027-02-27", file).status() == 201
    expect enter(bo.client, bo, race).status() == 201
    worlds.also_get(["{bo.path}/rides?limit=2"])
  })
}

// Logging in with her real password is meant to tell, so the scene tries only a wrong one.
test "no reply to another rider depends on whether I'm on the team" {
  set_time_limit(10m)
  two_worlds.run(with_server, leave_in_secret, except: ["POST /login"])
}

fn leave_in_secret(edit worlds: two_worlds.Worlds) {
  (ann, bo) = (join_with_training("ann"), join("bo"))
  (outsiders, race) = ([bo.client, anonymous()], entry("2027-02-27"))
  ride_id = correct(enter(ann.client, ann, race).text_at("id"), "55").text_at("id")
  _ = worlds.secretly(owner: coach(), outsiders, () => coach().delete(ann.path))

  _ = log_in(email_of("ann"), "a guess at the password")
  _ = anonymous().post("/forgot", json.object().put("email", email_of("ann")).finish())
  for outsider in outsiders {
    _ = enter(outsider, ann, race)
    _ = outsider.delete("/rides/{ride_id}/correction")
    _ = outsider.delete("{ann.path}/thresholds/2027-02-28")
    _ = outsider.delete(ann.path.replace("/riders/", "/coaches/"))
  }
}
