// The team's coaches. Only the settings add one, as the server starts.
import json { Json }
import server/http { Staff }
import server/members_sql
import server/verbs { Verbs }
import ./access

pub fn add_routes(edit router: http.Router<Text>) { router.read("GET /coaches", list_coaches) }

data Coach is Json { id: Text, email: Text }
data Coaches is Json { items: List<Coach> }

fn list_coaches(_: Staff<Text>) -> Coaches {
  coaches = members_sql.list().items.filter(member => access.role_of(member.role) == :coach)
  Coaches { items: coaches.map(member => Coach { id: member.id, email: member.name }) }
}
