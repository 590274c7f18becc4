// Lists and deletes the rides that are stored, whether they were uploaded or entered.
import error
import uuid { Uuid }
import server/db { Page, Tx }
import server/http { MaybeStaff }
import server/owned
import server/verbs { Verbs }
import ./access
import ./copies
import ./thresholds
import ./training { StoredRide, Ride, ScoredRide }

pub fn add_routes(edit router: http.Router<Text>) {
  router.query("GET /riders/:rider/rides", list_rides)
  router.change("DELETE /rides/:id", delete_ride)
}

// Reads `after` and `limit` from the query string.
type Paging = owned.Wanted<100>

fn list_rides(
  viewer: MaybeStaff<Text>,
  edit tx: Tx,
  rider: Str,
  paging: Paging,
) -> Page<ScoredRide> {
  // Each ride that was fetched is scored with this rider's thresholds.
  claim if succeeds {
    any thresholds.of_rider(_, _, asked) returned fetched {
      asked == rider
        and any Tx.page<StoredRide>(_, _, _, _) returned found {
          any copies.find_candidates(_, _, _) returned candidates {
            result.items.size == found.items.size and every at, ride in found.items {
              result.items[at] == ride.scored(fetched, candidates)
            }
          }
        }
    }
  }

  // Their copies are looked for among all the rides that the viewer may see, and no others.
  claim before copies.find_candidates(among, _, shown) {
    access.visible_rides(viewer) returned among
      and any Tx.page<StoredRide>(_, _, _, _) returned found { shown == found.items }
  }

  history = thresholds.of_rider(viewer, edit tx, rider)
  visible = access.visible_rides(viewer)
  page =
    tx.page<StoredRide>(visible.where("rider_id = {rider}"), "day desc, id desc", paging.page())
  candidates = copies.find_candidates(visible, edit tx, page.items)
  Page { items: page.items.map(ride => ride.scored(history, candidates)), next: page.next }
}

// Fails with 404 if there's no such ride, or the viewer may not see it.
pub fn find_ride(viewer: MaybeStaff<Text>, edit tx: Tx, id: Uuid) -> Ride {
  error.found(tx.find<Ride>(access.visible_rides(viewer), id))
}

fn delete_ride(remover: MaybeStaff<Text>, edit tx: Tx, id: Uuid) {
  // A rider's delete is only sent once this transaction has found that ride to be uncorrected.
  claim before Tx.must_change(_, _) {
    any find_ride(_, _, asked) returned found {
      asked == id and (remover.staff is not none or found.corrected_stress is none)
    }
  }

  access.check_may_delete(remover, find_ride(remover, edit tx, id))

  // The library gives a rider's rows and a coach's different types, so they can't share an arm.
  match access.writable_rides(remover) {
    :own(rides) => tx.must_change("delete from {rides} where id = {id}")
    :anyones(rides) => tx.must_change("delete from {rides} where id = {id}")
  }
}
