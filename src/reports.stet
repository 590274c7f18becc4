// Shows a rider's ledger, as JSON or as a sheet.
import csv
import error
import json { Json }
import time { Date }
import server/db { Tx }
import server/http { MaybeStaff, Request }
import server/members_sql
import server/sheets
import server/verbs { Verbs }
import ./access
import ./thresholds
import ./training { Ride, ShownDay, Training }

pub fn add_routes(edit router: http.Router<Text>) {
  router.read("GET /riders/:rider/ledger", show_ledger)
  router.read("GET /riders/:rider/ledger.csv", export_ledger)
}

data Ledger is Json { days: List<ShownDay> }

fn show_ledger(viewer: MaybeStaff<Text>, request: Request, rider: Str) -> Ledger {
  // It's the ledger of this rider's training, as of today in UTC.
  claim if succeeds { compute_days returned result.days }
  claim before compute_days(_, fetched, today) {
    training_of(rider: rider) returned fetched
      and any Clock.now() returned now { today == time.date(now) }
  }

  stored = db.snapshot(tx => training_of(viewer, edit tx, rider))
  Ledger { days: compute_days(request, stored, time.date(Clock.now())) }
}

fn training_of(viewer: MaybeStaff<Text>, edit tx: Tx, rider: Str) -> Training {
  // It has this rider's thresholds, and every ride that the statement returned.
  claim if succeeds { thresholds.of_rider(rider: rider) returned result.history }
  claim if succeeds {
    any Tx.all<Ride>(_, _) returned found { found == result.rides }
  }

  history = thresholds.of_rider(viewer, edit tx, rider)
  rides = tx.all<Ride>("""
    select id, day, seconds, normalized_power, estimate, corrected_stress
    from {access.visible_rides(viewer)} where rider_id = {rider}
    """)
  Training { rides, history }
}

// Other requests run meanwhile, since a ledger may be decades long.
fn compute_days(request: Request, stored: Training, today: Date) -> List<ShownDay> {
  claim if succeeds { result == stored.days(today) }

  request.compute(() => stored.days(today))
}

fn export_ledger(viewer: MaybeStaff<Text>, request: Request, rider: Str) -> http.Response {
  // The sheet is given each of that ledger's days, once and in order.
  claim before csv.Writer.write_record<ShownDay>(_, written) {
    any show_ledger(_, _, asked) returned shown {
      asked == rider
        and shown.days.get(csv.Writer.write_record<ShownDay>.calls.size) == some(written)
    }
  }

  claim if succeeds {
    any show_ledger(_, _, _) returned shown {
      csv.Writer.write_record<ShownDay>.calls.size == shown.days.size
    }
  }

  // A rider's address is only looked up for someone who has been let see their ledger.
  claim before members_sql.get(id) { show_ledger(rider: id) returned _ }

  var sheet = csv.Writer.for_people(',')
  sheet.write_header<ShownDay>()
  days = show_ledger(viewer, request, rider).days
  for at, day in days {
    invariant csv.Writer.write_record<ShownDay>.calls.size == at

    sheet.write_record(day) catch _ { panic("a day has the header's columns") }
  }

  // The file is named for the rider, since a coach saves one for each.
  member = error.found(members_sql.get(rider))
  sheets.download("ledger-{member.name}.csv", sheet)
}
