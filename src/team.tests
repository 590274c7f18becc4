// Helpers for scenes, which run the real server beside an empty database, on a simulated network
// and clock. Each scene begins on Monday 2027-03-01.
import json
import server/db { Schema }
import server/scenarios { Reply, anonymous }
import server/test_db
import ./database
import ./main

pub const coach_email: Str = "coach@example.com"
pub const coach_password: Str = "a whistle and a stopwatch"

pub fn with_server(scene: fn()) {
  settings: List<Text> = ["COACH_EMAIL={coach_email}", "COACH_PASSWORD={coach_password}"]
  test_db.run(main.main, database.Migrations.steps, settings: settings.map(s => s[..]), scene)
}

pub fn log_in(email: Str, password: Str) -> Reply {
  anonymous().post("/login", json.object().put("email", email).put("password", password).finish())
}
