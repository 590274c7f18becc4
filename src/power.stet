// Normalized power: a 30-second rolling average, raised to the fourth power, averaged, and then the
// fourth root. It's all done in whole numbers, so the only rounding is that of the answer.
import ./stream { Stream, Watts, max_seconds, max_watts }

const window = 30

pub type Hundredths = Decimal(2)

// In watts.
pub type Power = Hundredths where 0 <= it <= 5_000

pub fn normalized(ride: Stream) -> Power? {
  claim (result is none) == (ride.samples.size < 30)
  claim if result is some(power) {
    is_nearest_root(
      power.units,
      total_before(ride.samples, ride.samples.size),
      ride.samples.size - 29,
    )
  }

  if ride.samples.size < window { return none }
  nearest_root(sum_fourth_powers(ride.samples), ride.samples.size - window + 1)
}

// ## What the answer has to be
spec fn fourth(x: Int) -> Int { x * x * x * x }

// Thirty times the rolling average at `second`.
spec fn rolling_sum(samples: [Watts], second: Int) -> Int {
  if 29 <= second < samples.size { samples[second - 29..second + 1].sum() } else { 0 }
}

// Adds up the fourth powers of the rolling sums, from the first that has 30 samples until `end`.
spec fn total_before(samples: [Watts], end: Int) -> Int {
  if end < 30 {
    0
  } else {
    total_before(samples, end - 1) + fourth(rolling_sum(samples, end - 1))
  }
}

// Whether `halves` / 200 watts is at most the exact power, whose fourth power is
// `total` / 30⁴ / `count`.
spec fn is_reached(halves: Int, total: Int, count: Int) -> Bool {
  halves <= 0 or fourth(halves) * fourth(30) * count <= total * fourth(200)
}

// Whether the exact power is within half a hundredth of `hundredths`.
spec fn is_nearest_root(hundredths: Int, total: Int, count: Int) -> Bool {
  is_reached(2 * hundredths - 1, total, count) and not is_reached(2 * hundredths + 1, total, count)
}

// ## Working it out
// Each window's sum is kept in place of its average, and `nearest_root` divides the 30 out.
fn sum_fourth_powers(samples: [Watts]) -> i128 {
  require samples.size >= window

  claim result == total_before(samples, samples.size)

  var sum = samples[..window - 1].sum(), total: i128 = 0
  for second in window - 1..samples.size {
    invariant sum == samples[second - 29..second].sum()
    invariant total == total_before(samples, second)

    sum += samples[second]
    total += fourth_power(sum)
    sum -= samples[second - window + 1]
  }

  total
}

fn fourth_power(x: i128) -> i128 { x * x * x * x }

// Bisects for the first hundredth whose upper half-way point is above the exact power.
fn nearest_root(total: i128, count: Int) -> Power {
  require count >= 1, total <= fourth_power(window * max_watts) * count

  claim is_nearest_root(result.units, total, count)

  var low = 0, high = max_watts * 100
  while low < high {
    invariant 0 <= low <= high <= max_watts * 100
    invariant is_reached(2 * low - 1, total, count) and not is_reached(2 * high + 1, total, count)

    middle = (low + high) / 2
    if fourth_power(2 * middle + 1) * fourth_power(window) * count <= total * fourth_power(200) {
      low = middle + 1
    } else {
      high = middle
    }
  }

  Hundredths.units(low)
}

// ## The harm that mustn't happen
// Nobody is credited with more than their hardest second, or with less than their easiest. So a
// steady ride's normalized power is its own.
pub proof fn stays_within_the_samples(ride: Stream, least: Watts, most: Watts) {
  require every watts in ride.samples { least <= watts <= most }

  claim if normalized(ride) is some(power) { least * 100 <= power.units <= most * 100 }

  if normalized(ride) is some(power) {
    size = ride.samples.size
    total_is_bounded(ride.samples, size, least, most)
    root_is_bounded(power.units, total_before(ride.samples, size), size - 29, least, most)
  }
}

proof fn total_is_bounded(samples: [Watts], end: Int, least: Watts, most: Watts) {
  require 29 <= end <= samples.size, every watts in samples { least <= watts <= most }

  claim fourth(30 * least) * (end - 29) <= total_before(samples, end)
  claim total_before(samples, end) <= fourth(30 * most) * (end - 29)

  if end >= 30 {
    total_is_bounded(samples, end - 1, least, most)
    sum_bounds(samples[end - 30..end], watts => watts, least, most)
    fourth_grows(30 * least, rolling_sum(samples, end - 1))
    fourth_grows(rolling_sum(samples, end - 1), 30 * most)
  }
}

proof fn root_is_bounded(hundredths: Int, total: Int, count: Int, least: Watts, most: Watts) {
  require count >= 1, hundredths >= 0, is_nearest_root(hundredths, total, count)
  require fourth(30 * least) * count <= total <= fourth(30 * most) * count

  claim least * 100 <= hundredths <= most * 100

  if hundredths > most * 100 { fourth_grows(200 * most, 2 * hundredths - 1) }
  if hundredths < least * 100 { fourth_grows(2 * hundredths + 1, 200 * least) }
}

proof fn fourth_grows(smaller: Int, larger: Int) {
  require 0 <= smaller <= larger

  claim fourth(smaller) <= fourth(larger)
  claim if smaller < larger { fourth(smaller) < fourth(larger) }
}
