// A ride's intensity and training stress, which measure it against the rider's threshold.
import json { Json }
import sql { Row }
import time { Date }
import ./power { Hundredths, Power }
import ./stream { max_seconds }

// The watts that a rider can hold for an hour. The range has room for any child or champion.
pub type Threshold = Int where 20 <= it <= 1_000

pub data ThresholdChange is Json, Row { day: Date, watts: Threshold }

// A change applies from its day on, and `starting` applies before the first of them.
pub data Thresholds is Json { starting: Threshold, changes: List<ThresholdChange> }

pub fn Thresholds.on(self, day: Date) -> Threshold {
  // It's the latest change by that day, so no later one has a say.
  claim if @changes.all(change => change.day > day) {
    result == @starting
  } else {
    any chosen in @changes {
      chosen.day <= day
        and result == chosen.watts
        and every other in @changes { other.day <= chosen.day or other.day > day }
    }
  }

  made = @changes.filter(change => change.day <= day)
  made.max_by(change => change.day)?.watts else @starting
}

pub type Seconds = Int where 1 <= it <= max_seconds
pub type Intensity = Decimal(3)
pub type Stress = Hundredths where it >= 0

// Whether `rounded` is the whole number nearest to `above` / `below`, with a half rounded up.
pub spec fn is_nearest(rounded: Int, above: Int, below: Int) -> Bool {
  (2 * rounded - 1) * below <= 2 * above < (2 * rounded + 1) * below
}

// Normalized power as a share of the threshold.
pub fn intensity(power: Power, threshold: Threshold) -> Intensity {
  claim is_nearest(result.units, 1_000 * power.units, 100 * threshold)

  Intensity.units(divide(10 * power.units, threshold))
}

// Hours × intensity² × 100, from the intensity before it's rounded.
pub fn stress(seconds: Seconds, power: Power, threshold: Threshold) -> Stress {
  claim is_nearest(
    result.units,
    100 * 100 * seconds * power.units * power.units,
    3_600 * (100 * threshold) * (100 * threshold),
  )

  // An hour at the threshold is 100.
  claim if seconds == 3_600 and power.units == 100 * threshold { result == 100.00 }

  Hundredths.units(divide(seconds * power.units * power.units, 3_600 * threshold * threshold))
}

// The intensity that's entered for a ride that has no file.
pub type Estimate = Intensity where 0.1 <= it <= 2

// Hours × intensity² × 100.
pub fn estimated_stress(seconds: Seconds, estimate: Estimate) -> Stress {
  claim is_nearest(
    result.units,
    100 * 100 * seconds * estimate.units * estimate.units,
    3_600 * 1_000 * 1_000,
  )

  // An hour at an intensity of 1 is 100, and no ride that's entered counts as rest.
  claim if seconds == 3_600 and estimate == 1.000 { result == 100.00 }
  claim if seconds >= 60 { result > 0.00 }

  Hundredths.units(divide(seconds * estimate.units * estimate.units, 360_000))
}

// What a coach may put in place of a ride's stress.
pub type CorrectedStress = Hundredths where 0 <= it <= 5_000

// Rounds a half up.
fn divide(above: Int, below: Int) -> Int { (2 * above + below) / (2 * below) }
