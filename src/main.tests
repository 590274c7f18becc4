import server/scenarios
import ./team { coach_email, coach_password, log_in, with_server }

with scenarios

test "the coach logs in with the password from the settings, and no other" {
  with_server(() => {
    reply = log_in(coach_email, coach_password)
    expect reply.text_at("role") == "coach" and reply.text_at("email") == coach_email
    expect reply.text_at("token").size >= 32
    expect log_in(coach_email, "a guess at the password").status() == 401
    expect log_in("nobody@example.com", coach_password).status() == 401
  })
}
