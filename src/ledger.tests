import ./power { Hundredths }

fn day(number: Int) -> Date { Date.from_day_number(20_000 + number) }

test "a ride raises both loads, and a day with no rides decays them" {
  expect build([Effort { day: day(0), stress: 294.00 }], day(2)) == [
    Entry { day: day(0), stress: 294.00, loads: Loads { chronic: 7.0, acute: 42.0 } },
    Entry { day: day(1), stress: 0.00, loads: Loads { chronic: 6.833333, acute: 36.0 } },
    Entry { day: day(2), stress: 0.00, loads: Loads { chronic: 6.670634, acute: 30.857142 } },
  ]
}

test "the ledger is empty without rides, and reaches a ride that's dated after today" {
  expect build([], day(0)).is_empty()
  efforts = [Effort { day: day(1), stress: 1.00 }, Effort { day: day(-1), stress: 1.00 }]
  expect build(efforts, day(0)).map(entry => entry.day) == [day(-1), day(0), day(1)]
}

test "the ledger starts at the first ride, even if that has no stress or is after today" {
  first = each(-2, 0, 1)
  entries = build([Effort { day: day(first), stress: 0.00 }], day(0))
  expect entries.map(entry => entry.day) == day(first).through(day(max(first, 0)))
}

test "years of the same training settle at its daily stress, and years of rest at zero" {
  entries = build(List.filled_by(1_000, n => Effort { day: day(n), stress: 100.00 }), day(2_000))
  expect 99.9999 <= entries[999].loads.chronic <= 100.0
  expect 99.9999 <= entries[999].loads.acute <= 100.0
  expect entries[2_000].loads == Loads { chronic: 0.0, acute: 0.0 }
}

// Each ride's share fades exponentially with its age. This doesn't go from day to day.
fn plain_load(rides: [(u8, u16)], today: Int, days: F64) -> F64 {
  var load = 0.0
  for (ridden, hundredths) in rides {
    load += F64(hundredths) / 100.0 / days * (1.0 - 1.0 / days).pow(F64(today - ridden))
  }

  load
}

test "rides in any order match the closed form" (rides: List<(u8, u16)>) {
  efforts = rides.map(ride => Effort { day: day(ride.0), stress: Hundredths.units(ride.1) })
  entries = build(efforts, day(255))
  loads = entries.last()?.loads else Loads {}
  expect (F64(loads.chronic.units) / 1e6 - plain_load(rides, 255, 42.0)).abs() < 0.000_043
  expect (F64(loads.acute.units) / 1e6 - plain_load(rides, 255, 7.0)).abs() < 0.000_008
}
