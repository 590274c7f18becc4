// Who is calling, and which rows they may reach. A statement takes each table from one of these
// functions, and the library adds the owner's condition, so a handler can't forget it.
import error
import json { Json }
import sql
import server/http { MaybeStaff, Staff }
import server/tables
import ./training { Ride }

// In order of rank, since the library knows a role by its number. A coach is its "staff".
pub type Role = rider | coach
pub Role is Json

pub fn role_of(rank: Int) -> Role {
  if rank >= Int(Role.coach) { :coach } else { :rider }
}

pub type Riders {}

Riders is tables.OfMember {
  name = "rider"
  member_column = "id"
}

pub fn riders_for_coach(coach: Staff<Text>) -> sql.Writable<Riders, sql.Everyone> {
  Riders.whole().for_staff(coach)
}

// A coach sees every rider, and a rider only themselves.
pub fn visible_riders(viewer: MaybeStaff<Text>) -> sql.Rows<Riders> {
  if viewer.staff is some(coach) { return riders_for_coach(coach).read_only() }
  Riders.readable(viewer.caller.owner())
}

pub type ThresholdChanges {}

ThresholdChanges is tables.OfMember {
  name = "threshold_change"
  member_column = "rider_id"
}

pub fn changes_for_coach(coach: Staff<Text>) -> sql.Writable<ThresholdChanges, sql.Everyone> {
  ThresholdChanges.whole().for_staff(coach)
}

pub fn visible_changes(viewer: MaybeStaff<Text>) -> sql.Rows<ThresholdChanges> {
  if viewer.staff is some(coach) { return changes_for_coach(coach).read_only() }
  ThresholdChanges.readable(viewer.caller.owner())
}

pub type Rides {}

Rides is tables.OfMember {
  name = "ride"
  member_column = "rider_id"
}

pub fn rides_for_coach(coach: Staff<Text>) -> sql.Writable<Rides, sql.Everyone> {
  Rides.whole().for_staff(coach)
}

// Only a rider uploads rides, and only their own.
pub fn own_rides(viewer: MaybeStaff<Text>) -> sql.Writable<Rides> {
  if viewer.staff is not none { fail error.forbidden() }
  Rides.writable(viewer.caller.owner())
}

// These differ in type, since the library fills in a rider's own id, and only lets a coach name
// one.
pub type WritableRides = own(sql.Writable<Rides>) | anyones(sql.Writable<Rides, sql.Everyone>)

pub fn writable_rides(viewer: MaybeStaff<Text>) -> WritableRides {
  if viewer.staff is some(coach) {
    :anyones(rides_for_coach(coach))
  } else {
    :own(own_rides(viewer))
  }
}

// Only its rider deletes an uploaded ride, and only a coach a corrected one.
pub fn check_may_delete(viewer: MaybeStaff<Text>, ride: Ride) {
  claim if viewer.staff is none {
    succeeds == (ride.corrected_stress is none)
  } else {
    succeeds == (ride.estimate is not none)
  }

  if viewer.staff is not none and ride.source() == :file { fail error.forbidden() }
  if viewer.staff is none and ride.corrected_stress is not none {
    fail error.conflict("a coach has to undo this ride's correction first", code: "corrected_ride")
  }
}

pub fn visible_rides(viewer: MaybeStaff<Text>) -> sql.Rows<Rides> {
  if viewer.staff is some(coach) { return rides_for_coach(coach).read_only() }
  Rides.readable(viewer.caller.owner())
}
