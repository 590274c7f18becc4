// A rider or a coach enters a ride that has no file. Its row doesn't say who did, so it stays when
// that coach is removed.
import json { Json }
import time { Date }
import uuid
import server/db { Tx }
import server/http { Created, MaybeStaff }
import server/verbs { Verbs }
import ./access
import ./calendar
import ./json_body
import ./new_rides
import ./scoring { Estimate }
import ./stream { max_seconds }
import ./thresholds
import ./training { Note, StoredRide, ScoredRide }

pub fn add_routes(edit router: http.Router<Text>) {
  router.change("POST /riders/:rider/rides", enter_ride)
}

type EnteredSeconds = Int where 60 <= it <= max_seconds

data NewRide is Json { day: Date, seconds: EnteredSeconds, intensity: Estimate, note: Note }

fn enter_ride(
  author: MaybeStaff<Text>,
  edit tx: Tx,
  rider: Str,
  body: http.Later<json.Doc>,
  new: NewRide,
) -> Created<ScoredRide> {
  // The reply is the row that was saved, scored with its rider's thresholds.
  claim if succeeds {
    any thresholds.of_rider(_, _, asked) returned fetched {
      asked == rider
        and any Tx.execute_one<StoredRide>(_, _) returned some(saved) {
          result.value == saved.scored(fetched, [])
        }
    }
  }

  json_body.check_is_number(body, "intensity")
  calendar.check_day(new.day, Clock.now())
  history = thresholds.of_rider(author, edit tx, rider)  // It's 404 for another rider.
  new_rides.check_room(author, edit tx, rider)

  id = uuid.v4(Random.bytes(16))

  // These can't be one statement. A coach's insert has to name the rider, and the library refuses a
  // rider's that does, since it fills that column in itself.
  added = match access.writable_rides(author) {
    :anyones(rows) => tx.execute_one<StoredRide>("""
      insert into {rows} (rider_id, id, day, seconds, estimate, note)
      values ({rider}, {id}, {new.day}, {new.seconds}, {new.intensity}, {new.note})
      on conflict (rider_id, day, seconds, estimate, note) where note is not null do nothing
      returning *
      """)
    :own(rows) => tx.execute_one<StoredRide>("""
      insert into {rows} (id, day, seconds, estimate, note)
      values ({id}, {new.day}, {new.seconds}, {new.intensity}, {new.note})
      on conflict (rider_id, day, seconds, estimate, note) where note is not null do nothing
      returning *
      """)
  }

  Created((added else fail new_rides.duplicate()).scored(history, candidates: []))
}
