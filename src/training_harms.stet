// What must never happen to a ride that's listed, or to a rider's ledger. The program calls none of
// these, and `stet prove` proves them.
part of training

// ## A listed ride
// No threshold changes a stress that was entered or corrected.
pub proof fn thresholds_leave_a_ride_by_hand(
  stored: StoredRide,
  one: Thresholds,
  other: Thresholds,
  candidates: [Candidate],
) {
  require stored.ride.estimate is not none or stored.ride.corrected_stress is not none

  claim stored.scored(one, candidates).stress == stored.scored(other, candidates).stress
}

// Making, changing or undoing a correction changes nothing else that's shown of its ride.
pub proof fn a_correction_leaves_its_ride(
  stored: StoredRide,
  history: Thresholds,
  candidates: [Candidate],
  stress: CorrectedStress?,
  note: Note?,
) {
  spec corrected = StoredRide {
    ..stored,
    ride: Ride { ..stored.ride, corrected_stress: stress },
    correction_note: note,
  }

  claim if stored.scored(history, candidates) returns was
      and corrected.scored(history, candidates) returns now {
    now == ScoredRide { ..was, stress: now.stress, correction_note: note }
  }
}

// Whatever copies a ride has, nothing else that's shown of it changes.
pub proof fn copies_leave_their_ride(
  stored: StoredRide,
  history: Thresholds,
  candidates: [Candidate],
) {
  claim if stored.scored(history, []) returns alone
      and stored.scored(history, candidates) returns now {
    now == ScoredRide { ..alone, copies: now.copies }
  }
}

// ## The ledger
// A day with no rides adds nothing, and neither load is shown higher than the day before.
pub proof fn rest_adds_nothing(training: Training, today: Date, at: Int) {
  claim if training.days(today) returns days and 1 <= at < days.size {
    if every ride in training.rides { ride.day != days[at].day } {
      days[at].stress == 0.00
        and days[at].chronic_load <= days[at - 1].chronic_load
        and days[at].acute_load <= days[at - 1].acute_load
    }
  }
}

// Rounding never builds up. However long the ledger is, the load that's carried is below the exact
// one by less than `period` millionths.
pub proof fn rounding_never_builds_up(training: Training, first: Date, count: Int, period: Int) {
  require count >= 0, period == 42 or period == 7

  spec carried = training.load_after(first, count, period)
  spec scale = period.power(count)

  claim carried >= 0
  claim carried * scale <= training.exact_load(first, count, period) < (carried + period) * scale

  if count > 0 { rounding_never_builds_up(training, first, count - 1, period) }
}

// What `load_after` would be if it never rounded, times `period` to the power of `count`.
spec fn Training.exact_load(self, first: Date, count: Int, period: Int) -> Int {
  if count < 1 { return 0 }
  stress = @stress_on(first.day_number() + count - 1)
  (period - 1) * @exact_load(first, count - 1, period) + 10_000 * stress * period.power(count - 1)
}

// Whatever thresholds are set, corrected or deleted for days after `day`, and however much later
// it's read, the ledger through `day` stays as it was.
pub proof fn later_thresholds_leave_the_past(
  before: Training,
  after: Training,
  day: Date,
  today: Date,
  later: Date,
) {
  require agree_through(before, after, day)

  claim if before.days(today) returns was and after.days(later) returns now {
    every at in 0..min(was.size, now.size) {
      if was[at].day <= day { now[at] == was[at] }
    }
  }

  if before.days(today) returns was and after.days(later) returns now and was.size > 0 {
    // Both start on the same day, so they can be compared by position.
    prove was[0].day == now[0].day
    prove every at in 0..min(was.size, now.size) {
      if was[at].day <= day { now[at] == was[at] }
    } by {
      same_stress(before, after, day, was[at].day.day_number())
      same_load(before, after, day, was[0].day, at + 1, 42)
      same_load(before, after, day, was[0].day, at + 1, 7)
    }
  }
}

// Whether the two differ only in thresholds that are dated after `day`.
spec fn agree_through(before: Training, after: Training, day: Date) -> Bool {
  before.rides == after.rides
    and before.history.starting == after.history.starting
    and before.history.changes.filter(change => change.day <= day)
      == after.history.changes.filter(change => change.day <= day)
}

// No threshold changes a day's stress by hand.
pub proof fn thresholds_leave_stress_by_hand(before: Training, after: Training, today: Date) {
  require before.rides == after.rides

  claim if before.days(today) returns was and after.days(today) returns now {
    now.size == was.size and every at, shown in was {
      now[at].day == shown.day and now[at].stress_by_hand == shown.stress_by_hand
    }
  }
}

// A day's stress by hand is a part of its stress.
pub proof fn stress_by_hand_is_a_part(training: Training, today: Date) {
  claim if training.days(today) returns days {
    every shown in days { shown.stress_by_hand <= shown.stress }
  }
}

// A correction adds or drops no day, even at zero. Only its own day's stress moves, and by just as
// much as its ride's does.
pub proof fn a_correction_leaves_other_rides(
  before: Training,
  after: Training,
  chosen: Int,
  today: Date,
) {
  require before.history == after.history, 0 <= chosen < before.rides.size == after.rides.size
  require every at, ride in before.rides {
    after.rides[at]
      == if at == chosen {
        Ride { ..ride, corrected_stress: after.rides[at].corrected_stress }
      } else {
        ride
      }
  }

  spec change =
    stress_of(after.rides[chosen], after.history) - stress_of(before.rides[chosen], before.history)
  claim if before.days(today) returns was and after.days(today) returns now {
    now.size == was.size and every at, shown in was {
      now[at].day == shown.day
        and now[at].stress.units - shown.stress.units
          == if shown.day == before.rides[chosen].day { change } else { 0 }
    }
  }
}

// ## Steps toward `later_thresholds_leave_the_past`
// A load is the same in both through `day`, since each day's stress is.
proof fn same_load(
  before: Training,
  after: Training,
  day: Date,
  first: Date,
  count: Int,
  period: Int,
) {
  require agree_through(before, after, day), first.day_number() + count - 1 <= day.day_number()

  claim before.load_after(first, count, period) == after.load_after(first, count, period)

  if count > 0 {
    same_load(before, after, day, first, count - 1, period)
    same_stress(before, after, day, first.day_number() + count - 1)
  }
}

// A day's stress is the same in both through `day`, since each of its rides has the same threshold.
proof fn same_stress(before: Training, after: Training, day: Date, day_number: Int) {
  require agree_through(before, after, day), day_number <= day.day_number()

  claim before.stress_on(day_number) == after.stress_on(day_number)
  claim before.by_hand_on(day_number) == after.by_hand_on(day_number)

  prove every ride in before.rides {
    if ride.day.day_number() == day_number {
      before.history.on(ride.day) == after.history.on(ride.day)
    }
  } by {
    time.epoch_day_is_monotonic(day, ride.day)
    earlier_changes_are_kept(before.history.changes, ride.day, day)
    earlier_changes_are_kept(after.history.changes, ride.day, day)
  }
}

// Dropping the changes after `day` loses none that an earlier day depends on. That's how
// `same_stress` gets from `agree_through` to the threshold of a ride's own day.
proof fn earlier_changes_are_kept(changes: [scoring.ThresholdChange], earlier: Date, day: Date) {
  require earlier <= day

  claim changes.filter(change => change.day <= day).filter(change => change.day <= earlier)
    == changes.filter(change => change.day <= earlier)
}
