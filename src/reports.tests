import server/scenarios { anonymous, day, kill, start, wait }
import ./team { Rider, coach, join, set_threshold, steady_file, upload, with_server }

with scenarios

// The rows of the coach's export, after its header.
fn exported(rider: Rider) -> List<Text> {
  coach().get("{rider.path}/ledger.csv").body.lines()[1..].map(line => copy line)
}

// At a threshold of 250 W, this has a stress of 10.
fn ride_six_minutes(rider: Rider, on_day: Str) -> Text {
  upload(rider.client, on_day, steady_file(360, 250)).text_at("id")
}

test "the coach exports a rider's ledger, with a row for each day through today" {
  with_server(() => {
    (ann, bo) = (join("ann"), join("bo"))
    _ = upload(ann.client, "2027-02-28", steady_file(360, 500))
    _ = ride_six_minutes(ann, "2027-02-28")
    _ = upload(ann.client, "2027-02-26", steady_file(3_600, 250))
    _ = upload(ann.client, "2027-02-27", steady_file(29, 900))
    _ = ride_six_minutes(bo, "2027-02-27")

    sheet = coach().get("{ann.path}/ledger.csv")
    expect sheet.header("content-type") == "text/csv; charset=utf-8"
    expect sheet.header("content-disposition").ends_with("''ledger-ann%40example.com.csv")
    expect sheet.body.starts_with("\u{feff}")  // Excel needs this mark, which `lines` drops.
    expect sheet.body.lines() == [
      "day,stress,chronic_load,acute_load,stress_by_hand",
      "2027-02-26,100.00,2.38,14.29,0.00",
      "2027-02-27,0.00,2.32,12.24,0.00",
      "2027-02-28,50.00,3.46,17.64,0.00",
      "2027-03-01,0.00,3.38,15.12,0.00",
    ]
  })
}

test "a rider reads their own ledger, and no other" {
  with_server(() => {
    (ann, bo) = (join("ann"), join("bo"))
    _ = ride_six_minutes(ann, "2027-03-01")
    expect ann.client.get("{ann.path}/ledger").body
      == `{"days":[{"day":"2027-03-01","stress":10.00,"chronic_load":0.24,"acute_load":1.43,"stress_by_hand":0.00}]}`
    expect bo.client.get("{bo.path}/ledger").body == `{"days":[]}` and exported(bo).is_empty()

    for route in ["ledger", "ledger.csv"] {
      expect bo.client.get("{ann.path}/{route}").status() == 404
      expect anonymous().get("{ann.path}/{route}").status() == 401
      expect coach().get("/riders/nobody/{route}").status() == 404
    }
  })
}

test "the loads decay on days when nothing is uploaded, even with the server off" {
  with_server(() => {
    ann = join("ann")
    _ = ride_six_minutes(ann, "2027-03-01")
    kill()
    wait(day * 2)
    start([])
    expect exported(ann) == [
      "2027-03-01,10.00,0.24,1.43,0.00", "2027-03-02,0.00,0.23,1.22,0.00",
      "2027-03-03,0.00,0.23,1.05,0.00",
    ]
  })
}

test "a late ride carries into the days after it, and deleting it takes all of that back" {
  with_server(() => {
    ann = join("ann")
    _ = ride_six_minutes(ann, "2027-03-01")
    late = ride_six_minutes(ann, "2027-02-28")
    expect exported(ann) == ["2027-02-28,10.00,0.24,1.43,0.00", "2027-03-01,10.00,0.47,2.65,0.00"]
    _ = ann.client.delete("/rides/{late}")
    expect exported(ann) == ["2027-03-01,10.00,0.24,1.43,0.00"]
  })
}

test "a new threshold scores rides again from its day on, and leaves the days before" {
  with_server(() => {
    ann = join("ann")
    for on_day in ["2027-02-28", "2027-03-01"] { _ = ride_six_minutes(ann, on_day) }
    _ = set_threshold(ann, "2027-03-01", 500)
    expect exported(ann) == ["2027-02-28,10.00,0.24,1.43,0.00", "2027-03-01,2.50,0.29,1.58,0.00"]
  })
}
