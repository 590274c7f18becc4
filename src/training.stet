// From a rider's stored rides and thresholds to the numbers that they're shown.
part training_harms

import csv { Csv }
import json { Json }
import sql { Row }
import time { Date }
import uuid { Uuid }
import ./copies { Candidate, RideCopy }
import ./ledger { Effort, Load }
import ./power { Hundredths, Power }
import ./scoring {
  CorrectedStress, Estimate, Intensity, Seconds, Stress, Threshold, Thresholds, is_nearest,
}

// A ride that was entered has an `estimate` of its intensity, and no power.
pub data Ride is Row {
  id: Uuid,
  day: Date,
  seconds: Seconds,
  normalized_power: Power?,
  estimate: Estimate? = none,
  corrected_stress: CorrectedStress? = none,
}

pub type Source = file | entered

pub fn Ride.source(self) -> Source {
  if @estimate is none { :file } else { :entered }
}

fn Ride.intensity(self, threshold: Threshold) -> Intensity? {
  if @estimate is some(estimate) { return estimate }
  scoring.intensity(try @normalized_power, threshold)
}

fn Ride.computed_stress(self, threshold: Threshold) -> Stress? {
  if @estimate is some(estimate) { return scoring.estimated_stress(@seconds, estimate) }
  scoring.stress(@seconds, try @normalized_power, threshold)
}

fn Ride.stress(self, threshold: Threshold) -> Stress? {
  if @corrected_stress is some(corrected) { return corrected }
  @computed_stress(threshold)
}

pub type Note = Text
  where 1 <= it.char_count() <= 200 and not it.has_controls(),
    "has to have 1 to 200 characters, and no control character"

// A ride with the rest of what's stored of it. The notes and the hash are kept out of a Ride, so
// that a ledger doesn't have to fetch them.
pub data StoredRide is Row {
  ride: Ride,
  note: Note?,
  correction_note: Note?,
  samples_hash: List<u8>?,
}

pub data ScoredRide {
  id: Uuid,
  day: Date,
  seconds: Seconds,
  normalized_power: Power?,
  threshold: Threshold,
  intensity: Intensity?,
  stress: Stress?,
  source: Source,
  note: Note?,
  computed_stress: Stress?,
  correction_note: Note?,
  copies: List<RideCopy>,
}

ScoredRide is Json { writes_null = true }

pub fn StoredRide.scored(self, history: Thresholds, candidates: [Candidate]) -> ScoredRide {
  claim result.id == @ride.id and result.day == @ride.day
  claim result.note == @note and result.correction_note == @correction_note
  claim result.seconds == @ride.seconds and result.normalized_power == @ride.normalized_power
  claim (result.source == :entered) == (@ride.estimate is not none)

  // It's scored from its own duration and estimate, or else from its power and the threshold of its
  // own day.
  claim result.threshold == history.on(@ride.day)
  claim if @ride.estimate is some(estimate) {
    result.intensity == some(estimate)
      and result.computed_stress == some(scoring.estimated_stress(@ride.seconds, estimate))
  } else if @ride.normalized_power is some(watts) {
    result.intensity == some(scoring.intensity(watts, result.threshold))
      and result.computed_stress == some(scoring.stress(@ride.seconds, watts, result.threshold))
  } else {
    result.intensity is none and result.computed_stress is none
  }

  // A correction takes the place of that stress, and of nothing else.
  claim if @ride.corrected_stress is some(corrected) {
    result.stress == some(corrected)
  } else {
    result.stress == result.computed_stress
  }

  // Its copies are picked by its own id and hash. An entered ride has no hash.
  claim if @samples_hash is some(hash) {
    result.copies == copies.pick(@ride.id, hash, candidates)
  } else {
    result.copies.is_empty()
  }

  threshold = history.on(@ride.day)
  ScoredRide {
    id: @ride.id,
    day: @ride.day,
    seconds: @ride.seconds,
    normalized_power: @ride.normalized_power,
    threshold,
    intensity: @ride.intensity(threshold),
    stress: @ride.stress(threshold),
    source: @ride.source(),
    note: @note,
    computed_stress: @ride.computed_stress(threshold),
    correction_note: @correction_note,
    copies: if @samples_hash is some(hash) { copies.pick(@ride.id, hash, candidates) } else { [] },
  }
}

// All that a rider's ledger is worked out from.
pub data Training { rides: List<Ride>, history: Thresholds }

// A `ledger.Day` as it's shown, with its loads rounded.
pub data ShownDay is Json, Csv {
  day: Date,
  stress: Stress,
  chronic_load: Hundredths,
  acute_load: Hundredths,
  stress_by_hand: Stress,
}

pub fn Training.days(self, today: Date) -> List<ShownDay> {
  claim result.is_empty() == @rides.is_empty()

  // It starts on a day with a ride. It reaches today, and only goes further for a ride.
  claim if result.first() is some(shown) { @has_ride_on(shown.day.day_number()) }
  claim if result.last() is some(shown) {
    shown.day.day_number() >= today.day_number()
      and (shown.day == today or @has_ride_on(shown.day.day_number()))
  }

  // No day is skipped or repeated, and every ride's day is there.
  claim every at, shown in result { shown.day.day_number() == result[0].day.day_number() + at }
  claim every ride in @rides {
    0 <= ride.day.day_number() - result[0].day.day_number() < result.size
  }

  // A day has the stress of its own rides, each once.
  claim every shown in result { shown.stress.units == @stress_on(shown.day.day_number()) }

  // Its stress by hand is that of the ones that were entered, corrected or both.
  claim every shown in result {
    shown.stress_by_hand.units == @by_hand_on(shown.day.day_number())
  }

  // The chronic column has the 42-day load and the acute one the 7-day load, to a hundredth.
  claim every at, shown in result {
    is_nearest(shown.chronic_load.units, @load_after(result[0].day, at + 1, 42), 10_000)
      and is_nearest(shown.acute_load.units, @load_after(result[0].day, at + 1, 7), 10_000)
  }

  days = ledger.build(@efforts(), today)
  proof loads_are_carried(self, days, days.size)
  days.map(day => ShownDay {
    day: day.date,
    stress: day.stress,
    chronic_load: rounded(day.loads.chronic),
    acute_load: rounded(day.loads.acute),
    stress_by_hand: day.stress_by_hand,
  })
}

// A ride that's too short to have a stress adds nothing, unless it's corrected.
fn Training.efforts(self) -> List<Effort> {
  claim result.size == @rides.size
  claim every at, ride in @rides {
    result[at].day == ride.day
      and result[at].stress.units == stress_of(ride, @history)
      and result[at].is_by_hand == is_by_hand(ride)
  }

  @rides.map(ride => Effort {
    day: ride.day,
    stress: ride.stress(@history.on(ride.day)) else 0.00,
    is_by_hand: ride.source() == :entered or ride.corrected_stress is not none,
  })
}

fn rounded(load: Load) -> Hundredths {
  claim is_nearest(result.units, load.units, 10_000)

  Hundredths.from_decimal(load, :half_up) else panic("a number with fewer places always fits")
}

// ## What the ledger has to be
spec fn Training.has_ride_on(self, day_number: Int) -> Bool {
  any ride in @rides { ride.day.day_number() == day_number }
}

// In hundredths.
spec fn stress_of(ride: Ride, history: Thresholds) -> Int {
  if ride.corrected_stress is some(corrected) { return corrected.units }
  if ride.estimate is some(estimate) {
    return scoring.estimated_stress(ride.seconds, estimate).units
  }

  watts = ride.normalized_power else return 0
  scoring.stress(ride.seconds, watts, history.on(ride.day)).units
}

spec fn Training.stress_on(self, day_number: Int) -> Int {
  @rides.sum(ride => if ride.day.day_number() == day_number {
    stress_of(ride, @history)
  } else {
    0
  })
}

spec fn is_by_hand(ride: Ride) -> Bool {
  ride.estimate is not none or ride.corrected_stress is not none
}

spec fn Training.by_hand_on(self, day_number: Int) -> Int {
  @rides.sum(ride => if is_by_hand(ride) and ride.day.day_number() == day_number {
    stress_of(ride, @history)
  } else {
    0
  })
}

// In millionths, after `count` days that begin with `first`. It starts at zero, and each day it
// moves 1/`period` of the way to that day's stress.
spec fn Training.load_after(self, first: Date, count: Int, period: Int) -> Int {
  if count < 1 or period < 1 { return 0 }
  stress = @stress_on(first.day_number() + count - 1)
  ((period - 1) * @load_after(first, count - 1, period) + 10_000 * stress) / period
}

// Loads that each follow from the day before are the ones that `load_after` defines. It's how
// `Training.days` gets its claim about the loads from `ledger.build`'s.
proof fn loads_are_carried(training: Training, days: [ledger.Day], count: Int) {
  require 0 <= count <= days.size
  require every at, day in days {
    day.stress.units == training.stress_on(days[0].date.day_number() + at)
      and ledger.follows(ledger.loads_before(days, at), day.stress, day.loads)
  }

  claim every at in 0..count {
    days[at].loads.chronic.units == training.load_after(days[0].date, at + 1, 42)
      and days[at].loads.acute.units == training.load_after(days[0].date, at + 1, 7)
  }

  if count > 0 { loads_are_carried(training, days, count - 1) }
}
