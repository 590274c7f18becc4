// Logging in and out, and choosing a password with a code that was mailed.
import json { Json }
import server/account
import server/http { Anyone, NoLimit, Request, Response, SignedIn }
import server/members
import server/password_reset
import server/verbs { Verbs }
import ./access { Role }
import ./database { accounts }

// The library limits attempts at these routes itself, which is why their callers have `NoLimit`.
pub fn add_routes(edit router: http.Router<Text>) {
  router.with(members.slow, group => {
    group.write("POST /login", log_in)
    group.write("POST /reset", choose_password)
  })

  router.write("POST /forgot", request_code)
  router.write("POST /logout", log_out)
}

data Account is Json { id: Text, email: Text, role: Role }

// The library adds the session's token to the reply.
fn log_in(_: Anyone<NoLimit>, request: Request) -> Response {
  members.log_in(request, members.login_in(request, "email"), accounts, (_, member) => {
    role = access.role_of(member.role)
    http.json(200, json.encode(Account { id: member.id, email: member.name, role }))
  })
}

fn log_out(caller: SignedIn<Text>, request: Request) -> Response {
  members.log_out(request, caller, accounts)
}

// The reply is the same for any address, so it doesn't tell a stranger who is on the team.
fn request_code(_: Anyone<NoLimit>, request: Request) -> Response {
  password_reset.request_code(request, account.text_in(request, "email"), accounts)
  http.empty(202)
}

fn choose_password(_: Anyone<NoLimit>, request: Request) -> Response {
  (code, password) = (account.text_in(request, "code"), account.password_in(request))
  password_reset.finish(request, code, password, accounts, (_, _) => http.empty(204))
}

// Runs until the server stops.
pub fn mail_codes(sender: Str) {
  password_reset.mail_codes(
    sender,
    accounts,
    code => mail_text("Someone asked to reset your training ledger password.", code, "an hour"),
    invitation_subject: "Join your team's training ledger",
    invitation_text: code => mail_text("Your coach has added you to the team.", code, "a week"),
  )
}

fn mail_text(reason: Str, code: Str, lifetime: Str) -> Text {
  """
    {reason}

    Use this code to choose your password. It works once, within {lifetime}.

    Code: {code}

    If you weren't expecting this, you can ignore it.
    """
}
