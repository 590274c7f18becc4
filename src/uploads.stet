// Riders upload their rides. An upload saves only what comes from its file. Its intensity and
// stress are worked out when it's read, so they follow a threshold that's corrected afterward.
import error
import multipart
import sha256
import time { Date }
import uuid { Uuid }
import server/db { Tx }
import server/http { Created, MaybeStaff }
import server/verbs { Verbs }
import ./access
import ./copies
import ./new_rides
import ./power
import ./ride_file
import ./rides
import ./stream { Stream }
import ./thresholds
import ./training { StoredRide, Ride, ScoredRide }
import ./upload_form

pub fn add_routes(edit router: http.Router<Text>) {
  // The longest ride fits, with rows of 100 bytes.
  router.with(http.Options { max_body: 20_000_000 }, group => {
    group.change_after("POST /rides", prepare, add_ride)
  })
}

data Upload { ride: Ride, samples_hash: [u8; 32] }

// What the transaction is given. `replaces` is as it was sent, so it may not be an id at all.
data Prepared { upload: Upload, replaces: Text? }

// This runs before the transaction, so that a large file doesn't hold a database connection.
fn prepare(
  _: MaybeStaff<Text>,
  take _key: http.CallKey,
  request: http.Request,
  form: multipart.Form,
  body: http.Body,
) -> Prepared {
  // The ride goes on to be saved just as it was worked out.
  claim if succeeds { analyze returned result.upload }

  sent = upload_form.read(request, form, body)
  id = uuid.v4(Random.bytes(16))
  Prepared {
    upload: request.compute(() => analyze(id, sent.day, sent.file)),
    replaces: sent.replaces,
  }
}

fn analyze(id: Uuid, day: Date, file: [u8]) -> Upload {
  claim succeeds == ride_file.is_ride_file(file)
  claim if succeeds { result.ride.id == id and result.ride.day == day }

  // The duration runs from the file's first row through its last.
  spec readings = ride_file.readings_in(file)
  claim if succeeds {
    result.ride.seconds == readings[readings.size - 1].second - readings[0].second + 1
  }

  claim if succeeds and ride_file.read(file) returns stream {
    result.ride.normalized_power == power.normalized(stream)
      and result.samples_hash == sha256.sha256(sample_bytes(stream))
  }

  recorded = ride_file.read(file) catch e {
    fail error.bad_request(e.reason(), code: "bad_ride_file")
  }

  ride = Ride {
    id,
    day,
    seconds: recorded.samples.size,
    normalized_power: power.normalized(recorded),
  }

  // The samples are hashed and not the file, so a ride is still known when it's exported again.
  Upload { ride, samples_hash: sha256.sha256(sample_bytes(recorded)) }
}

fn sample_bytes(recorded: Stream) -> List<u8> {
  // Every sample can be read back, so two rides only have the same bytes if they're the same.
  claim result.size == 2 * recorded.samples.size
  claim every at, watts in recorded.samples { watts == 256 * result[2 * at] + result[2 * at + 1] }

  var bytes = List<u8>()
  for watts in recorded.samples { bytes.put_be16(u16(watts)) }
  bytes
}

fn add_ride(uploader: MaybeStaff<Text>, edit tx: Tx, prepared: Prepared) -> Created<ScoredRide> {
  // The reply is the row that was saved, scored with the uploader's own thresholds.
  claim if succeeds {
    any thresholds.of_rider(_, _, rider) returned fetched {
      rider == uploader.caller.id
        and any Tx.execute_one<StoredRide>(_, _) returned some(saved) {
          any copies.find_candidates(_, _, _) returned candidates {
            result.value == saved.scored(fetched, candidates)
          }
        }
    }
  }

  // Its copies are looked for among the rides that the uploader may see, and no others.
  claim before copies.find_candidates(among, _, shown) {
    access.visible_rides(uploader) returned among
      and any Tx.execute_one<StoredRide>(_, _) returned some(saved) { shown == [saved] }
  }

  // The ride that it replaces goes in the same transaction, and otherwise none does.
  claim if prepared.replaces is some(id) {
    if succeeds { remove_replaced(sent_id: id) returned _ }
  } else {
    Tx.must_change never called
  }

  own = access.own_rides(uploader)
  (new, samples_hash) = (prepared.upload.ride, prepared.upload.samples_hash)

  // This comes first, so that it makes room. A later refusal rolls it back.
  if prepared.replaces is some(id) { remove_replaced(uploader, edit tx, id) }
  new_rides.check_room(uploader, edit tx, uploader.caller.id)

  added = tx.execute_one<StoredRide>("""
    insert into {own} (id, day, seconds, normalized_power, samples_hash)
    values ({new.id}, {new.day}, {new.seconds}, {new.normalized_power}, {samples_hash})
    on conflict (rider_id, day, samples_hash) do nothing returning *
    """)
    else fail new_rides.duplicate()

  history = thresholds.of_rider(uploader, edit tx, uploader.caller.id)
  candidates = copies.find_candidates(access.visible_rides(uploader), edit tx, [added])
  Created(added.scored(history, candidates))
}

fn remove_replaced(uploader: MaybeStaff<Text>, edit tx: Tx, sent_id: Str) {
  claim if succeeds { Tx.must_change called }

  // Nothing is deleted unless the ride that was named is an entered one.
  claim before Tx.must_change(_, _) {
    any rides.find_ride(_, _, id) returned found {
      uuid.parse(sent_id) == some(id) and found.estimate is not none
    }
  }

  id = error.found(uuid.parse(sent_id))
  if rides.find_ride(uploader, edit tx, id).source() != :entered {
    fail error.conflict("only an entered ride can be replaced", code: "not_entered")
  }

  tx.must_change("delete from {access.own_rides(uploader)} where id = {id}")
}
