// These go round the routes, as a later route with a mistake in it would.
import error
import sql
import server/db { Db }
import server/scenarios
import server/test_db
import ./team { enter, entry, join, set_threshold, steady_file, upload, with_server }

with scenarios

fn expect_refusal(statement: sql.Statement, cause: error.Cause) {
  with db.Pool = db.new_pool(), Db = test_db.of_scene() {
    expect db.execute(statement) fails error.Error { cause, .. }
  }
}

test "the database refuses a row that breaks a rule" {
  with_server(() => {
    ann = join("ann")
    _ = upload(ann.client, "2027-03-01", steady_file(30, 200))
    _ = set_threshold(ann, "2027-03-01", 260)

    expect_refusal("update ride set seconds = 29", :constraint("power_needs_30_samples"))
    expect_refusal("update ride set normalized_power = null", :constraint("power_needs_30_samples"))
    expect_refusal("update ride set corrected_stress = 1", :constraint("correction_has_note"))
    expect_refusal("update ride set rider_id = 'nobody'", :foreign_key("ride_rider_id_fkey"))
    expect_refusal(
      """
        insert into ride
        select gen_random_uuid(), rider_id, day, seconds, normalized_power, samples_hash from ride
        """,
      :duplicate("uploaded_once"),
    )

    // With two for a day, the proofs wouldn't say which one applies.
    expect_refusal(
      "insert into threshold_change select rider_id, day, 300 from threshold_change",
      :duplicate("threshold_change_pkey"),
    )
  })
}

test "the database refuses an entered ride that's there twice, or has part of a file" {
  with_server(() => {
    ann = join("ann")
    _ = enter(ann.client, ann, entry("2027-03-01"))

    expect_refusal("update ride set normalized_power = 200", :constraint("power_needs_30_samples"))
    expect_refusal("update ride set note = null", :constraint("uploaded_or_entered"))
    expect_refusal(
      "update ride set note = null, estimate = null",
      :constraint("uploaded_or_entered"),
    )
    expect_refusal(
      "update ride set samples_hash = 'a', normalized_power = 200",
      :constraint("uploaded_or_entered"),
    )
    expect_refusal(
      """
        insert into ride (id, rider_id, day, seconds, estimate, note)
        select gen_random_uuid(), rider_id, day, seconds, estimate, note from ride
        """,
      :duplicate("entered_once"),
    )
  })
}
