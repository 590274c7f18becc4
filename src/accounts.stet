// Logging in.
import json { Json }
import server/http { Anyone, NoLimit, Request, Response }
import server/members
import server/verbs { Verbs }
import ./access { Role }
import ./database { accounts }

// The library limits attempts at these routes itself, which is why their callers have `NoLimit`.
pub fn add_routes(edit router: http.Router<Text>) {
  router.with(members.slow, group => { group.write("POST /login", log_in) })
}

data Account is Json { id: Text, email: Text, role: Role }

// The library adds the session's token to the reply.
fn log_in(_: Anyone<NoLimit>, request: Request) -> Response {
  members.log_in(request, members.login_in(request, "email"), accounts, (_, member) => {
    role = access.role_of(member.role)
    http.json(200, json.encode(Account { id: member.id, email: member.name, role }))
  })
}
