// The coach's roster of riders.
import error
import json { Json }
import smtp
import server/db { Tx }
import server/http { Created, Staff }
import server/members
import server/members_sql
import server/password_reset
import server/verbs { Verbs }
import ./access
import ./database { accounts }
import ./scoring { Threshold }

pub fn add_routes(edit router: http.Router<Text>) {
  router.read("GET /riders", list_riders)
  router.change("POST /riders", add_rider)
  router.change("DELETE /riders/:rider", remove_rider)
}

data Rider is Json { id: Text, email: Text, has_joined: Bool }
data Roster is Json { items: List<Rider> }

fn Rider.of(member: members.Member) -> Rider {
  Rider { id: member.id, email: member.name, has_joined: not member.invited }
}

fn list_riders(_: Staff<Text>) -> Roster {
  riders = members_sql.list().items.filter(member => access.role_of(member.role) == :rider)
  Roster { items: riders.map(member => Rider.of(member)) }
}

data NewRider is Json { email: Text, starting_threshold: Threshold }

// The rider is mailed a code, so the coach never knows their password. Adding someone again before
// they've joined sends a new code.
fn add_rider(coach: Staff<Text>, edit tx: Tx, new: NewRider) -> Created<Rider> {
  // `invite` accepts some addresses that its mail can't be sent to.
  if smtp.Address.parse_international(new.email) is none {
    fail error.bad_request("email has to be an address that can be mailed", code: "bad_name")
  }

  member = password_reset.invite(edit tx, new.email, members.as_staff(coach), accounts)
  tx.execute("""
    insert into {access.riders_for_coach(coach)} (id, starting_threshold)
    values ({member.id}, {new.starting_threshold})
    on conflict (id) do update set starting_threshold = excluded.starting_threshold
    """)
  Created(Rider.of(member))
}

// Their row and all of their training go with the account.
fn remove_rider(coach: Staff<Text>, edit tx: Tx, rider: Str) {
  check_exists(coach, edit tx, rider)
  members.remove_account(edit tx, rider, members.as_staff(coach), accounts)
}

// Fails with 404 unless `rider` is a rider's id.
pub fn check_exists(coach: Staff<Text>, edit tx: Tx, rider: Str) {
  _ = error.found(
    tx.one<Text>("select id from {access.riders_for_coach(coach)} where id = {rider}")
  )
}
