// A training load ledger for a cycling team, as an HTTP API on Postgres. Any number of instances
// can share the database. NOTES.md lists the rules that must always hold.
import cores
import settings
import smtp
import system
import server/config
import server/db { Db, Tx }
import server/http
import server/mail
import server/members
import server/members_sql
import server/password_reset
import server/session
import server/session_sql
import ./access { Role }
import ./accounts
import ./coaches
import ./corrections
import ./database
import ./entered_rides
import ./reports
import ./riders
import ./rides
import ./thresholds
import ./uploads

fn add_routes(edit router: http.Router<Text>, mail_sender: Str) {
  router.ignore_idempotency_keys()  // Each write is safe to repeat without one.
  accounts.add_routes(edit router)
  coaches.add_routes(edit router)
  riders.add_routes(edit router)
  thresholds.add_routes(edit router)
  uploads.add_routes(edit router)
  rides.add_routes(edit router)
  entered_rides.add_routes(edit router)
  corrections.add_routes(edit router)
  reports.add_routes(edit router)
  router.background(() => accounts.mail_codes(mail_sender))
  router.health("/healthz", () => true)
}

fn mail_relay() -> mail.Relay {
  relay = mail.relay("SMTP")
  if settings.has("SMTP_LOGIN") { relay.with_login_from_env("SMTP_LOGIN") } else { relay }
}

fn read_mail_sender() -> Text {
  sender = Env.get("MAIL_FROM") else fail config.invalid("MAIL_FROM", "it isn't set")
  if smtp.Address.parse(sender) is none { fail config.invalid("MAIL_FROM", "it isn't an address") }
  copy Str(sender)
}

fn main() {
  system.private_file_modes()
  host = settings.host("HOST") else "127.0.0.1"
  port = settings.port("PORT") else 8080
  mail_sender = read_mail_sender()
  http_config = http.Config { max_body: 65_536, staff_role: Int(Role.coach) }

  // Check the settings first, since a migration can't be undone.
  http_config.validate(host)
  _ = mail_relay()

  // Transactions behave as if they ran one at a time, across all instances of the server. So what
  // a handler has checked is still true when it commits.
  var opened = db.open_from_settings(db.all_serializable())
  opened.migrate<database.Migrations>()

  with Db = opened, session.Sessions = session_sql.in_db() {
    members.add_admin_from_env("COACH_EMAIL", "COACH_PASSWORD", database.accounts, Int(Role.coach))

    cores.each(config.core_count(port), _ => {
      with mail.Transport = mail_relay() {
        http.serve(
          host,
          port,
          http_config,
          request => members_sql.identify_caller(request, database.accounts),
          http.json_errors,
          router => add_routes(edit router, mail_sender),
        )
      }
    })
  }
}

// ## The order of locks
// The library locks a caller's account before their handler locks any row. So a change to someone
// else's account has to come before any write too, or it could deadlock with a request of theirs.
claim before members.remove_account(_, _, _, _) inside riders.remove_rider, coaches.remove_coach {
  has_written_nothing()
}

claim before password_reset.invite(_, _, _, _) inside riders.add_rider { has_written_nothing() }

spec fn has_written_nothing() -> Bool {
  Tx.execute never called
    and Tx.execute_one never called
    and Tx.execute_all never called
    and Tx.execute_and_count never called
    and Tx.must_change never called
}
