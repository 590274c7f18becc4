// A ride's power, as one sample for each second.

// Two days, which is longer than any race without a sleep.
pub const max_seconds = 172_800

// About twice the best track sprint, so anything higher is a meter's fault.
pub const max_watts = 5_000

pub type Watts = Int where 0 <= it <= max_watts

// Any origin will do, such as the start of the ride or Unix time.
pub type Second = Int where 0 <= it <= 1_000_000_000_000

pub type Refusal = out_of_order | too_long

// The samples run from the first reading's second, `start`, through the last one's.
pub type Stream { pub readonly start: Second = 0, pub readonly samples: List<Watts> = [] }
  claim @samples.size <= max_seconds

pub fn Stream.new() -> Stream {
  claim result.samples.is_empty()

  Stream {}
}

// Adds the meter's next reading, which is none if it reported no power at that second.
pub fn Stream.record(edit self, second: Second, watts: Watts?) {
  spec before = old @samples
  spec start = if before.is_empty() { second } else { old @start }

  claim fails == (second < start + before.size or second - start >= max_seconds)
  claim if fails { identical(self, old self) }

  // The sample count is the duration, and the reading is at its own second.
  claim if succeeds { @start == start and @samples.size == second - start + 1 }
  claim if succeeds { @samples[second - start] == (watts else 0) }

  // Earlier samples stay as they were, and each second that was skipped is zero watts.
  claim if succeeds { @samples[..before.size] == before }
  claim if succeeds {
    every at in before.size..second - start { @samples[at] == 0 }
  }

  if @samples.is_empty() { @start = second }
  elapsed = second - @start
  if elapsed < @samples.size { fail Refusal.out_of_order }
  if elapsed >= max_seconds { fail Refusal.too_long }

  @samples.grow_to(elapsed, 0)
  @samples.push(watts else 0)
}

// ## What a whole ride has to be
pub spec data Reading { second: Int, watts: Int? }

// The sample count is the last second − the first second + 1, each reading is at its own second,
// and a second with no reading, or an empty one, is zero watts.
pub spec fn Stream.is_made_of(self, readings: [Reading]) -> Bool {
  if readings.size == 0 { return @samples.size == 0 }
  (first, last) = (readings[0].second, readings[readings.size - 1].second)
  @start == first
    and @samples.size == last - first + 1
    and (every reading in readings {
      first <= reading.second <= last and @samples[reading.second - first] == (reading.watts else 0)
    })
    and (every at, watts in @samples {
      watts == 0 or any reading in readings { reading.second == first + at }
    })
}
