// The team's coaches. Only the settings add one, as the server starts.
import error
import json { Json }
import server/db { Tx }
import server/http { Staff }
import server/members { Member }
import server/members_sql
import server/verbs { Verbs }
import ./access { Role }
import ./database { accounts }

pub fn add_routes(edit router: http.Router<Text>) {
  router.read("GET /coaches", list_coaches)
  router.change_after("DELETE /coaches/:id", find_coach, remove_coach)
}

data Coach is Json { id: Text, email: Text }
data Coaches is Json { items: List<Coach> }

fn list_coaches(_: Staff<Text>) -> Coaches {
  coaches = members_sql.list().items.filter(member => access.role_of(member.role) == :coach)
  Coaches { items: coaches.map(member => Coach { id: member.id, email: member.name }) }
}

// An account can't be read inside a transaction. It's safe to do first, since no role ever changes.
fn find_coach(_: Staff<Text>, take _key: http.CallKey, id: Str) -> Member {
  // It's the account that was asked for, and never a rider's.
  claim if succeeds {
    members_sql.get(id) returned some(result) and result.role > Int(Role.rider)
  }

  member = error.found(members_sql.get(id))
  if access.role_of(member.role) != :coach { fail error.not_found() }
  member
}

// The library checks the caller's account again and locks it until the commit, so they're a coach
// who stays. If two remove each other at once, Postgres takes a second to break the deadlock, and
// the loser gets 401.
fn remove_coach(caller: Staff<Text>, edit tx: Tx, leaver: Member) {
  // It removes that coach, and nobody else.
  claim if succeeds { members.remove_account(id: leaver.id) returned _ }
  claim before members.remove_account(_, id, _, _) { id == leaver.id }

  // Whoever asks is never the one who goes.
  claim before members.remove_account(_, id, _, _) { id != caller.id }

  if leaver.id == caller.id {
    fail error.conflict("a coach can't remove themselves", code: "own_account")
  }

  // `as_staff` only covers members of a lower role.
  members.remove_account(edit tx, leaver.id, members.allowed_by_app(), accounts)
}
