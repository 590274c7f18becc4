fn date(text: Str) -> Date { Date.parse(text) else panic("that's a date") }

expect intensity(200.00, 250) == 0.800
expect intensity(200.00, 300) == 0.667
expect intensity(0.01, 20) == 0.001

expect stress(3_600, 250.00, 250) == 100.00
expect stress(7_200, 200.00, 250) == 128.00
expect stress(3_600, 200.00, 300) == 44.44  // An intensity of 0.667 would give 44.49.
expect stress(30, 0.00, 250) == 0.00
expect stress(max_seconds, 5_000.00, 20) == 300_000_000.00

expect estimated_stress(5_400, 0.900) == 121.50
expect estimated_stress(1_800, 0.750) == 28.13  // It's exactly 28.125.

test "a threshold applies from its own day until the next, in any order of entry" {
  march = ThresholdChange { day: date("2027-03-01"), watts: 260 }
  june = ThresholdChange { day: date("2027-06-01"), watts: 240 }
  thresholds = Thresholds { starting: 250, changes: each([march, june], [june, march]) }
  expect thresholds.on(date("2027-02-28")) == 250
  expect thresholds.on(date("2027-03-01")) == 260
  expect thresholds.on(date("2027-05-31")) == 260
  expect thresholds.on(date("2027-06-01")) == 240
  expect thresholds.on(date("9999-12-31")) == 240
}
