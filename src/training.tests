import ./scoring { ThresholdChange }

fn day(number: Int) -> Date { Date.from_day_number(20_000 + number) }

fn ride(on_day: Int, seconds: Seconds, normalized_power: Power?) -> Ride {
  Ride { id: uuid.v4([0; 16]), day: day(on_day), seconds, normalized_power }
}

test "each ride is scored on its own day, and the loads are in their own columns" {
  history = Thresholds { starting: 250, changes: [ThresholdChange { day: day(2), watts: 125 }] }
  rides = [ride(2, 1_800, 250.00), ride(0, 3_600, 250.00), ride(2, 29, none), ride(2, 36, 125.00)]
  expect Training { rides, history }.lines(day(3)) == [
    Line { day: day(0), stress: 100.00, chronic_load: 2.38, acute_load: 14.29 },
    Line { day: day(1), stress: 0.00, chronic_load: 2.32, acute_load: 12.24 },
    Line { day: day(2), stress: 201.00, chronic_load: 7.05, acute_load: 39.21 },
    Line { day: day(3), stress: 0.00, chronic_load: 6.89, acute_load: 33.61 },
  ]
}

expect rounded(0.004_999) == 0.00
expect rounded(0.005) == 0.01
expect rounded(0.025) == 0.03
