// Picks out a ride's copies, which are the other uploaded rides that have the same samples.
import json { Json }
import sql { Row }
import time { Date }
import uuid { Uuid }

const max_shown = 5

// It takes this many of the earliest rides with some samples to find the copies of any ride that
// has them, since one of those may be the ride itself.
pub const candidates_needed = max_shown + 1

pub data RideCopy is Json, Row { id: Uuid, rider_id: Text, day: Date }

// An uploaded ride that may be a copy.
pub data Candidate is Row { ride: RideCopy, samples_hash: List<u8> }

// Keeps the candidates' order.
pub fn pick(id: Uuid, samples_hash: [u8], candidates: [Candidate]) -> List<RideCopy> {
  candidates
    .filter(other => other.samples_hash == samples_hash and other.ride.id != id)
    .first_items(max_shown)
    .map(other => other.ride)
}
