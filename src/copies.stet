// Picks out a ride's copies, which are the other uploaded rides that have the same samples.
import json { Json }
import sql { Row }
import time { Date }
import uuid { Uuid }

const max_shown = 5

// It takes this many of the earliest rides with some samples to find the copies of any ride that
// has them, since one of those may be the ride itself.
pub const candidates_needed = max_shown + 1

pub data RideCopy is Json, Row { id: Uuid, rider_id: Text, day: Date }

// An uploaded ride that may be a copy.
pub data Candidate is Row { ride: RideCopy, samples_hash: List<u8> }

pub fn pick(id: Uuid, samples_hash: [u8], candidates: [Candidate]) -> List<RideCopy> {
  // They're the first five that are copies, in the candidates' order.
  spec all = candidates.filter(other => other.is_copy_of(id, samples_hash))
  claim result.size == min(all.size, 5) and every at, ride in result { ride == all[at].ride }

  // A copy is never kept quiet, and a ride is never wrongly called one.
  claim result.is_empty() == (every other in candidates { not other.is_copy_of(id, samples_hash) })
  claim every ride in result {
    ride.id != id
      and any other in candidates { other.ride == ride and other.samples_hash == samples_hash }
  }

  candidates
    .filter(other => other.samples_hash == samples_hash and other.ride.id != id)
    .first_items(max_shown)
    .map(other => other.ride)
}

spec fn Candidate.is_copy_of(self, id: Uuid, samples_hash: [u8]) -> Bool {
  @samples_hash == samples_hash and @ride.id != id
}
