fn power_of(samples: [Int]) -> Power? {
  var ride = Stream.new()
  for second, watts in samples { ride.record(second, Watts(watts)) }
  normalized(ride)
}

fn steady(seconds: Int, watts: Int) -> List<Int> { List.filled(seconds, watts) }

test "a ride has normalized power from its 30th sample on" {
  expect power_of(steady(each(0, 1, 29), 200)) is none
  expect power_of(steady(each(30, 31, 3_600), 200)) == some(200.00)
}

test "each rolling value has exactly 30 samples" {
  // One window, of which a single sample is all the power.
  expect power_of([300] + steady(29, 0)) == some(10.00)

  // Two windows, of 10 W and 0 W. The fourth root of 10⁴ / 2 is 8.409.
  expect power_of([300] + steady(30, 0)) == some(8.41)
  expect power_of(steady(30, 0) + [300]) == some(8.41)
}

test "the weakest and the strongest of the longest rides are exact" {
  expect power_of(steady(max_seconds, 0)) == some(0.00)
  expect power_of(steady(max_seconds, max_watts)) == some(5_000.00)
}

// The spec's words, in floats.
fn plain_power(samples: [Int]) -> F64 {
  var total = 0.0, count = 0.0
  for end in 30..=samples.size {
    total += (F64(samples[end - 30..end].sum()) / 30.0).powi(4)
    count += 1.0
  }

  (total / count).pow(0.25)
}

test "intervals match the plain formula" (first: Watts, intervals: List<(u8, Watts)>) {
  var samples = steady(30, first)
  for (seconds, watts) in intervals { samples.append(steady(seconds, watts)) }
  power = power_of(samples) else panic("there are 30 samples")
  expect (F64(power.units) / 100.0 - plain_power(samples)).abs() <= 0.005_001
}
