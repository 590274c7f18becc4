// The refusals that any new ride can get, whether it's uploaded or entered.
import error
import server/db { Tx }
import server/http { MaybeStaff }
import server/row
import ./access

// For each rider. It's two a day for 27 years, and it keeps any day's stress within a
// `ledger.Load`.
const max_rides = 20_000

// Fails with 409 unless the rider has room for another ride.
pub fn check_room(viewer: MaybeStaff<Text>, edit tx: Tx, rider: Str) {
  count =
    tx.one<Int>("select count(*) from {access.visible_rides(viewer)} where rider_id = {rider}")
  if row.required(count) >= max_rides { fail error.conflict(code: "too_many_rides") }
}

pub fn duplicate() -> error.Error {
  error.conflict("that day already has this ride", code: "duplicate_ride")
}
