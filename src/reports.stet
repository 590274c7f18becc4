// Shows a rider's ledger, as JSON or as a sheet.
import csv
import error
import json { Json }
import time
import server/db
import server/http { MaybeStaff, Request }
import server/members_sql
import server/sheets
import server/verbs { Verbs }
import ./rides
import ./training { Line }

pub fn add_routes(edit router: http.Router<Text>) {
  router.read("GET /riders/:rider/ledger", show_ledger)
  router.read("GET /riders/:rider/ledger.csv", export_ledger)
}

data Ledger is Json { days: List<Line> }

fn show_ledger(viewer: MaybeStaff<Text>, request: Request, rider: Str) -> Ledger {
  stored = db.snapshot(tx => rides.training_of(viewer, edit tx, rider))
  today = time.date(Clock.now())
  Ledger { days: request.compute(() => stored.lines(today)) }
}

fn export_ledger(viewer: MaybeStaff<Text>, request: Request, rider: Str) -> http.Response {
  var sheet = csv.Writer.for_people(',')
  sheet.write_header<Line>()
  for line in show_ledger(viewer, request, rider).days {
    sheet.write_record(line) catch _ { panic("a line has the header's columns") }
  }

  // The file is named for the rider, since a coach saves one for each.
  member = error.found(members_sql.get(rider))
  sheets.download("ledger-{member.name}.csv", sheet)
}
