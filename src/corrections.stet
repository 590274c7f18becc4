// A coach overrides a ride's stress. The correction is kept in the ride's row, so it goes with the
// ride. That doesn't say who made it, so it stays when the coach is removed.
import error
import json { Json }
import sql { Row }
import uuid { Uuid }
import server/db { Tx }
import server/http { Staff }
import server/verbs { Verbs }
import ./access
import ./copies
import ./json_body
import ./scoring { CorrectedStress }
import ./thresholds
import ./training { Note, StoredRide, ScoredRide }

pub fn add_routes(edit router: http.Router<Text>) {
  router.change("PUT /rides/:id/correction", correct_ride)
  router.change("DELETE /rides/:id/correction", undo_correction)
}

data Correction is Json { stress: CorrectedStress, note: Note }
data Corrected is Row { rider_id: Text, ride: StoredRide }

fn correct_ride(
  coach: Staff<Text>,
  edit tx: Tx,
  id: Uuid,
  body: http.Later<json.Doc>,
  new: Correction,
) -> ScoredRide {
  // The reply is the row that was saved, scored with its own rider's thresholds.
  claim if succeeds {
    any Tx.execute_one<Corrected>(_, _) returned some(saved) {
      any thresholds.for_coach(_, _, rider) returned fetched {
        rider == saved.rider_id and any copies.find_candidates(_, _, _) returned candidates {
          result == saved.ride.scored(fetched, candidates)
        }
      }
    }
  }

  // The copies that are looked for are that row's.
  claim before copies.find_candidates(_, _, shown) {
    any Tx.execute_one<Corrected>(_, _) returned some(saved) { shown == [saved.ride] }
  }

  json_body.check_is_number(body, "stress")
  corrected = error.found(tx.execute_one<Corrected>("""
    update {access.rides_for_coach(coach)}
    set corrected_stress = {new.stress}, correction_note = {new.note}
    where id = {id} returning *
    """))

  history = thresholds.for_coach(coach, edit tx, corrected.rider_id)
  everyones = access.rides_for_coach(coach).read_only()
  corrected.ride.scored(history, copies.find_candidates(everyones, edit tx, [corrected.ride]))
}

fn undo_correction(coach: Staff<Text>, edit tx: Tx, id: Uuid) {
  tx.must_change("""
    update {access.rides_for_coach(coach)} set corrected_stress = null, correction_note = null
    where id = {id} and corrected_stress is not null
    """)
}
