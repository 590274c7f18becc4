import ./scoring { ThresholdChange }

fn day(number: Int) -> Date { Date.from_day_number(20_000 + number) }

fn ride(on_day: Int, seconds: Seconds, normalized_power: Power?) -> Ride {
  Ride { id: uuid.v4([0; 16]), day: day(on_day), seconds, normalized_power }
}

test "each ride is scored on its own day, and the loads are in their own columns" {
  history = Thresholds { starting: 250, changes: [ThresholdChange { day: day(2), watts: 125 }] }
  rides = [ride(2, 1_800, 250.00), ride(0, 3_600, 250.00), ride(2, 29, none), ride(2, 36, 125.00)]
  expect Training { rides, history }.days(day(3)) == [
    ShownDay {
      day: day(0),
      stress: 100.00,
      chronic_load: 2.38,
      acute_load: 14.29,
      stress_by_hand: 0.00,
    },
    ShownDay {
      day: day(1),
      stress: 0.00,
      chronic_load: 2.32,
      acute_load: 12.24,
      stress_by_hand: 0.00,
    },
    ShownDay {
      day: day(2),
      stress: 201.00,
      chronic_load: 7.05,
      acute_load: 39.21,
      stress_by_hand: 0.00,
    },
    ShownDay {
      day: day(3),
      stress: 0.00,
      chronic_load: 6.89,
      acute_load: 33.61,
      stress_by_hand: 0.00,
    },
  ]
}

test "a day's stress by hand has each entered or corrected ride once, at the stress that counts" {
  (file, entered) = (ride(0, 3_600, 250.00), Ride { ..ride(0, 3_600, none), estimate: 0.500 })
  rides = [
    file,
    Ride { ..file, corrected_stress: 1.00 },
    entered,
    Ride { ..entered, corrected_stress: 0.10 },
    Ride { ..ride(0, 29, none), corrected_stress: 0.01 },
  ]
  days = Training { rides, history: Thresholds { starting: 250, changes: [] } }.days(day(1))
  expect days.map(shown => "{shown.stress} {shown.stress_by_hand}") == ["126.11 26.11", "0.00 0.00"]
}

expect rounded(0.004_999) == 0.00
expect rounded(0.005) == 0.01
expect rounded(0.025) == 0.03
