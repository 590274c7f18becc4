import ./power { Hundredths }

fn date(number: Int) -> Date { Date.from_day_number(20_000 + number) }

// No ride here is by hand. training.tests has those.
fn effort(number: Int, stress: Stress) -> Effort {
  Effort { day: date(number), stress, is_by_hand: false }
}

fn ledger_day(number: Int, stress: Stress, loads: Loads) -> Day {
  Day { date: date(number), stress, loads, stress_by_hand: 0.00 }
}

test "a ride raises both loads, and a day with no rides decays them" {
  expect build([effort(0, 294.00)], date(2)) == [
    ledger_day(0, 294.00, Loads { chronic: 7.0, acute: 42.0 }),
    ledger_day(1, 0.00, Loads { chronic: 6.833333, acute: 36.0 }),
    ledger_day(2, 0.00, Loads { chronic: 6.670634, acute: 30.857142 }),
  ]
}

test "the ledger is empty without rides, and reaches a ride that's dated after today" {
  expect build([], date(0)).is_empty()
  efforts = [effort(1, 1.00), effort(-1, 1.00)]
  expect build(efforts, date(0)).map(day => day.date) == [date(-1), date(0), date(1)]
}

test "the ledger starts at the first ride, even if that has no stress or is after today" {
  first = each(-2, 0, 1)
  days = build([effort(first, 0.00)], date(0))
  expect days.map(day => day.date) == date(first).through(date(max(first, 0)))
}

test "years of the same training settle at its daily stress, and years of rest at zero" {
  days = build(List.filled_by(1_000, n => effort(n, 100.00)), date(2_000))
  expect 99.9999 <= days[999].loads.chronic <= 100.0
  expect 99.9999 <= days[999].loads.acute <= 100.0
  expect days[2_000].loads == Loads { chronic: 0.0, acute: 0.0 }
}

// Each ride's share fades exponentially with its age. This doesn't go from day to day.
fn plain_load(rides: [(u8, u16)], today: Int, days: F64) -> F64 {
  var load = 0.0
  for (ridden, hundredths) in rides {
    load += F64(hundredths) / 100.0 / days * (1.0 - 1.0 / days).pow(F64(today - ridden))
  }

  load
}

test "rides in any order match the closed form" (rides: List<(u8, u16)>) {
  efforts = rides.map(ride => effort(ride.0, Hundredths.units(ride.1)))
  days = build(efforts, date(255))
  loads = days.last()?.loads else Loads {}
  expect (F64(loads.chronic.units) / 1e6 - plain_load(rides, 255, 42.0)).abs() < 0.000_043
  expect (F64(loads.acute.units) / 1e6 - plain_load(rides, 255, 7.0)).abs() < 0.000_008
}
