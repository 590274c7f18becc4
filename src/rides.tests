import json
import server/scenarios
import ./team {
  coach, enter, entry, hour, join, rides_of, steady_file, today, upload, with_server, yesterday,
}

with scenarios

test "a rider and the coach page through the rider's rides, latest day first" {
  with_server(() => {
    (ann, bo) = (join("ann"), join("bo"))
    for day in ["2027-02-02", "2027-02-03", "2027-02-01"] {
      _ = upload(ann.client, day, steady_file(60, 200))
    }

    _ = upload(bo.client, "2027-02-04", steady_file(60, 200))
    for viewer in [ann.client, coach()] {
      first = viewer.get("{ann.path}/rides?limit=2")
      expect first.text_at("items.0.day") == "2027-02-03"
      rest = viewer.get("{ann.path}/rides?after={first.text_at("next")}")
      expect rest.int_at("items.size") == 1 and rest.text_at("items.0.day") == "2027-02-01"
    }

    expect bo.client.get("{ann.path}/rides").status() == 404
  })
}

test "the next page is found even if the last ride of the page before has been deleted" {
  with_server(() => {
    ann = join("ann")
    uploaded = upload(ann.client, today, hour()).text_at("id")
    entered = ["To school", "Home"].map(note => {
      enter(ann.client, ann, entry(yesterday, 1_800, "1", note)).text_at("id")
    })

    first = ann.client.get("{ann.path}/rides?limit=2")
    expect first.int_at("items.size") == 2 and first.text_at("items.0.id") == uploaded
    deleted = first.text_at("items.1.id")
    expect ann.client.delete("/rides/{deleted}").status() == 204

    rest = ann.client.get("{ann.path}/rides?limit=2&after={first.text_at("next")}")
    expect rest.int_at("items.size") == 1 and json.parse(rest.body).at("next").opt_text() is none
    expect entered.filter(id => id != deleted) == [rest.text_at("items.0.id")]
  })
}

test "a page's limit is 1 to 100" {
  with_server(() => {
    ann = join("ann")
    statuses = [0, 1, 100, 101].map(n => ann.client.get("{ann.path}/rides?limit={n}").status())
    expect statuses == [400, 200, 200, 400]
  })
}

test "only its rider deletes an uploaded ride, which can then be uploaded again" {
  with_server(() => {
    (ann, file) = (join("ann"), steady_file(60, 200))
    path = "/rides/{upload(ann.client, today, file).text_at("id")}"
    expect join("bo").client.delete(path).status() == 404 and coach().delete(path).status() == 403
    expect ann.client.delete(path).status() == 204
    expect rides_of(ann).int_at("items.size") == 0
    expect upload(ann.client, today, file).status() == 201
  })
}
