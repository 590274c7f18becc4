import server/scenarios
import ./team { coach, join, set_threshold, with_server }

with scenarios

test "the coach sets, replaces and removes a rider's thresholds" {
  with_server(() => {
    ann = join("ann")
    for (day, watts) in [("2027-03-01", 270), ("2027-01-10", 255), ("2027-03-01", 265)] {
      expect set_threshold(ann, day, watts).status() == 204
    }

    expect coach().put("{ann.path}/starting-threshold", `{"watts":240}`).status() == 204
    shown = ann.client.get("{ann.path}/thresholds")
    expect shown.int_at("starting") == 240
    expect shown.json_at("changes")
      == `[{"day":"2027-01-10","watts":255},{"day":"2027-03-01","watts":265}]`

    expect coach().delete("{ann.path}/thresholds/2027-01-10").status() == 204
    expect coach().delete("{ann.path}/thresholds/2027-01-10").status() == 404
    expect coach().get("{ann.path}/thresholds").int_at("changes.size") == 1
  })
}

test "a threshold needs a rider, possible watts and a possible day" {
  with_server(() => {
    ann = join("ann")
    expect set_threshold(ann, "2027-03-01", 0).status() == 400
    for day in ["1980-01-01", "2027-03-02"] { expect set_threshold(ann, day, 260).status() == 204 }
    for day in ["1979-12-31", "2027-03-03"] { expect set_threshold(ann, day, 260).status() == 400 }
    refusal = coach().delete("{ann.path}/thresholds/0000-01-01")  // Postgres has no year 0.
    expect refusal.status() == 400 and refusal.contains("before 1980")
    expect coach().put("/riders/nobody/thresholds/2027-03-01", `{"watts":240}`).status() == 404
    expect coach().put("/riders/nobody/starting-threshold", `{"watts":240}`).status() == 404
  })
}

test "a rider sets no threshold, and sees only their own" {
  with_server(() => {
    (ann, bo) = (join("ann"), join("bo"))
    _ = set_threshold(ann, "2027-03-01", 260)
    expect ann.client.put("{ann.path}/thresholds/2027-03-01", `{"watts":400}`).status() == 403
    expect ann.client.put("{ann.path}/starting-threshold", `{"watts":400}`).status() == 403
    expect ann.client.delete("{ann.path}/thresholds/2027-03-01").status() == 403
    expect bo.client.get("{ann.path}/thresholds").status() == 404
    expect coach().get("{bo.path}/thresholds").int_at("changes.size") == 0
  })
}
