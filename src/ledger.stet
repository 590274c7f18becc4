// A rider's daily ledger of chronic and acute load. It's worked out from the rides whenever it's
// read, so a ride that's uploaded late, deleted or scored again can't leave it stale.
import time { Date }
import ./scoring { Stress }

const chronic_days = 42
const acute_days = 7

// Loads are carried from day to day in millionths, so that rounding doesn't build up to anything
// that's shown.
pub type Millionths = Decimal(6)
pub type Load = Millionths where it >= 0

pub data Loads { chronic: Load = 0.0, acute: Load = 0.0 }

// Returns the loads at the end of the next day, which had this much stress.
fn Loads.after(self, stress: Stress) -> Loads {
  claim follows(self, stress, result)

  // A day with no rides lowers each load, until there's none left.
  claim if stress == 0.00 {
    result.chronic < @chronic or result.chronic == 0.0 == @chronic
  }

  claim if stress == 0.00 { result.acute < @acute or result.acute == 0.0 == @acute }

  Loads { chronic: decay(@chronic, stress, chronic_days), acute: decay(@acute, stress, acute_days) }
}

fn decay(load: Load, stress: Stress, days: Int) -> Load {
  Millionths.units(load.units + (stress.units * 10_000 - load.units).floor_div(days))
}

pub spec fn follows(before: Loads, stress: Stress, after: Loads) -> Bool {
  after.chronic.units == (41 * before.chronic.units + 10_000 * stress.units) / 42
    and after.acute.units == (6 * before.acute.units + 10_000 * stress.units) / 7
}

// What one ride brings to the ledger. It's by hand if it was entered, corrected or both.
pub data Effort { day: Date, stress: Stress, is_by_hand: Bool }

// A day of the ledger. Its loads are those at its end, and aren't yet rounded to be shown.
pub data Day { date: Date, stress: Stress, loads: Loads, stress_by_hand: Stress }

spec fn stress_on(efforts: [Effort], day_number: Int) -> Int {
  efforts.sum(effort => if effort.day.day_number() == day_number { effort.stress.units } else { 0 })
}

spec fn by_hand_on(efforts: [Effort], day_number: Int) -> Int {
  efforts.sum(effort => if effort.is_by_hand and effort.day.day_number() == day_number {
    effort.stress.units
  } else {
    0
  })
}

spec fn has_ride_on(efforts: [Effort], day_number: Int) -> Bool {
  any effort in efforts { effort.day.day_number() == day_number }
}

pub spec fn loads_before(days: [Day], at: Int) -> Loads {
  if 1 <= at <= days.size { days[at - 1].loads } else { Loads {} }
}

// Returns each day from the first ride's through today, or through the last ride's if that's later.
// The rides may be in any order.
pub fn build(efforts: [Effort], today: Date) -> List<Day> {
  claim result.is_empty() == efforts.is_empty()

  // It starts on a day with a ride. It reaches today, and only goes further for a ride.
  claim if result.first() is some(day) { has_ride_on(efforts, day.date.day_number()) }
  claim if result.last() is some(day) {
    day.date.day_number() >= today.day_number()
      and (day.date == today or has_ride_on(efforts, day.date.day_number()))
  }

  // No day is skipped or repeated, and every ride's day is there.
  claim every at, day in result { day.date.day_number() == result[0].date.day_number() + at }
  claim every effort in efforts {
    0 <= effort.day.day_number() - result[0].date.day_number() < result.size
  }

  // A day has the stress of its own rides, each once, and its loads follow from the day before.
  claim every day in result {
    day.stress.units == stress_on(efforts, day.date.day_number())
      and day.stress_by_hand.units == by_hand_on(efforts, day.date.day_number())
  }

  claim every at, day in result { follows(loads_before(result, at), day.stress, day.loads) }

  day_numbers = efforts.map(effort => Int(effort.day.day_number()))
  first = day_numbers.min() else return []
  last = max(day_numbers.max() else return [], today.day_number())

  by_hand = daily_stress(efforts.filter(effort => effort.is_by_hand), first, last - first + 1)

  var days = List<Day>(), loads = Loads {}
  for at, stress in daily_stress(efforts, first, last - first + 1) {
    invariant days.size == at and loads == loads_before(days, at)
    invariant every i, day in days {
      day.date.day_number() == first + i
        and day.stress.units == stress_on(efforts, first + i)
        and day.stress_by_hand.units == by_hand_on(efforts, first + i)
        and follows(loads_before(days, i), day.stress, day.loads)
    }

    loads = loads.after(stress)
    days.push(Day {
      date: Date.from_day_number(first + at),
      stress,
      loads,
      stress_by_hand: by_hand[at],
    })
  }

  days
}

fn daily_stress(efforts: [Effort], first: Int, day_count: Size) -> List<Stress> {
  claim result.size == day_count
  claim every at, total in result { total.units == stress_on(efforts, first + at) }

  var totals = List<Stress>.filled(day_count, 0.00)
  for effort in efforts { totals[effort.day.day_number() - first] += effort.stress }

  totals
}
