// Each rider's threshold over time, which the coach sets.
import error
import json { Json }
import sql
import time { Date }
import server/db { Tx }
import server/http { MaybeStaff, Staff }
import server/row
import server/verbs { Verbs }
import ./access
import ./calendar
import ./riders
import ./scoring { Threshold, ThresholdChange, Thresholds }

// For each rider. Every ride is scored against all of them.
const max_changes = 1_000

pub fn add_routes(edit router: http.Router<Text>) {
  router.query("GET /riders/:rider/thresholds", of_rider)
  router.change("PUT /riders/:rider/thresholds/:day", set_change)
  router.change("DELETE /riders/:rider/thresholds/:day", remove_change)
  router.change("PUT /riders/:rider/starting-threshold", correct_starting)
}

// Fails with 404 if there's no such rider, or the viewer may not see them.
pub fn of_rider(viewer: MaybeStaff<Text>, edit tx: Tx, rider: Str) -> Thresholds {
  fetch(access.visible_riders(viewer), access.visible_changes(viewer), edit tx, rider)
}

// The same, for a route that only a coach may call.
pub fn for_coach(coach: Staff<Text>, edit tx: Tx, rider: Str) -> Thresholds {
  (team, changes) = (access.riders_for_coach(coach), access.changes_for_coach(coach))
  fetch(team.read_only(), changes.read_only(), edit tx, rider)
}

fn fetch(
  team: sql.Rows<access.Riders>,
  dated: sql.Rows<access.ThresholdChanges>,
  edit tx: Tx,
  rider: Str,
) -> Thresholds {
  starting =
    error.found(tx.one<Threshold>("select starting_threshold from {team} where id = {rider}"))
  changes =
    tx.all<ThresholdChange>("select day, watts from {dated} where rider_id = {rider} order by day")
  Thresholds { starting, changes }
}

data NewThreshold is Json { watts: Threshold }

fn set_change(coach: Staff<Text>, edit tx: Tx, rider: Str, day: Date, new: NewThreshold) {
  riders.check_exists(coach, edit tx, rider)
  calendar.check_day(day, Clock.now())

  changes = access.changes_for_coach(coach)
  others = row.required(
    tx.one<Int>("select count(*) from {changes} where rider_id = {rider} and day <> {day}")
  )
  if others >= max_changes { fail error.conflict(code: "too_many_thresholds") }

  tx.execute("""
    insert into {changes} (rider_id, day, watts) values ({rider}, {day}, {new.watts})
    on conflict (rider_id, day) do update set watts = excluded.watts
    """)
}

fn remove_change(coach: Staff<Text>, edit tx: Tx, rider: Str, day: Date) {
  calendar.check_day(day, Clock.now())
  tx.must_change(
    "delete from {access.changes_for_coach(coach)} where rider_id = {rider} and day = {day}"
  )
}

fn correct_starting(coach: Staff<Text>, edit tx: Tx, rider: Str, new: NewThreshold) {
  tx.must_change("""
    update {access.riders_for_coach(coach)} set starting_threshold = {new.watts} where id = {rider}
    """)
}
