// From a rider's stored rides and thresholds to the numbers that they're shown.
import csv { Csv }
import json { Json }
import sql { Row }
import time { Date }
import uuid { Uuid }
import ./ledger { Effort, Load }
import ./power { Hundredths, Power }
import ./scoring { Intensity, Seconds, Stress, Threshold, Thresholds }

pub data Ride is Row { id: Uuid, day: Date, seconds: Seconds, normalized_power: Power? }

pub data ScoredRide {
  id: Uuid,
  day: Date,
  seconds: Seconds,
  normalized_power: Power?,
  threshold: Threshold,
  intensity: Intensity?,
  stress: Stress?,
}

ScoredRide is Json { writes_null = true }

pub fn Ride.scored(self, history: Thresholds) -> ScoredRide {
  threshold = history.on(@day)
  ScoredRide {
    id: @id,
    day: @day,
    seconds: @seconds,
    normalized_power: @normalized_power,
    threshold,
    intensity: @normalized_power.map(watts => scoring.intensity(watts, threshold)),
    stress: @normalized_power.map(watts => scoring.stress(@seconds, watts, threshold)),
  }
}

// All that a rider's ledger is worked out from.
pub data Training { rides: List<Ride>, history: Thresholds }

// A day of the ledger, as it's shown.
pub data Line is Json, Csv {
  day: Date,
  stress: Stress,
  chronic_load: Hundredths,
  acute_load: Hundredths,
}

pub fn Training.lines(self, today: Date) -> List<Line> {
  ledger.build(@efforts(), today).map(entry => Line {
    day: entry.day,
    stress: entry.stress,
    chronic_load: rounded(entry.loads.chronic),
    acute_load: rounded(entry.loads.acute),
  })
}

// A ride that's too short to have a stress adds nothing.
fn Training.efforts(self) -> List<Effort> {
  @rides.map(ride => Effort { day: ride.day, stress: ride.scored(@history).stress else 0.00 })
}

fn rounded(load: Load) -> Hundredths {
  Hundredths.from_decimal(load, :half_up) else panic("a number with fewer places always fits")
}
