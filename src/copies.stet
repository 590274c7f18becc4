// A ride's copies are the other uploaded rides that have the same samples. `find_candidates` asks
// the database once for all the rides that are shown, and `pick` then chooses each one's own.
import json { Json }
import sql { Row }
import time { Date }
import uuid { Uuid }
import server/db { Tx }
import ./access
import ./training { StoredRide }

const max_shown = 5

// It takes this many of the earliest rides with some samples to find the copies of any ride that
// has them, since one of those may be the ride itself.
const candidates_needed = max_shown + 1

pub data RideCopy is Json, Row { id: Uuid, rider_id: Text, day: Date }

// An uploaded ride that may be a copy.
pub data Candidate is Row { ride: RideCopy, samples_hash: List<u8> }

// Returns the earliest of the `visible` rides that have the samples of one that's `shown`, in the
// order of a ride's copies. It asks for a few rows for each hash, however many rides have it.
//
// A rider's `visible` has only their own rides, since a copy would give away a teammate's training.
pub fn find_candidates(
  visible: sql.Rows<access.Rides>,
  edit tx: Tx,
  shown: [StoredRide],
) -> List<Candidate> {
  claim if succeeds { Tx.all<Candidate> returned result }

  hashes = shown.filter_map(ride => ride.samples_hash)
  tx.all<Candidate>("""
    select earliest.id, earliest.rider_id, earliest.day, wanted.samples_hash
    from (select distinct unnest({hashes}::bytea[]) as samples_hash) wanted, lateral (
      select id, rider_id, day from {visible} where ride.samples_hash = wanted.samples_hash
      order by day, id limit {candidates_needed}) earliest
    order by earliest.day, earliest.id
    """)
}

pub fn pick(id: Uuid, samples_hash: [u8], candidates: [Candidate]) -> List<RideCopy> {
  // They're the first five that are copies, in the candidates' order.
  spec all = candidates.filter(other => other.is_copy_of(id, samples_hash))
  claim result.size == min(all.size, 5) and every at, ride in result { ride == all[at].ride }

  // A copy is never kept quiet, and a ride is never wrongly called one.
  claim result.is_empty() == (every other in candidates { not other.is_copy_of(id, samples_hash) })
  claim every ride in result {
    ride.id != id
      and any other in candidates { other.ride == ride and other.samples_hash == samples_hash }
  }

  candidates
    .filter(other => other.samples_hash == samples_hash and other.ride.id != id)
    .first_items(max_shown)
    .map(other => other.ride)
}

spec fn Candidate.is_copy_of(self, id: Uuid, samples_hash: [u8]) -> Bool {
  @samples_hash == samples_hash and @ride.id != id
}
