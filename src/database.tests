// These go round the routes, as a later route with a mistake in it would.
import error
import sql
import server/db { Db, Schema }
import server/scenarios
import server/test_db
import ./team { enter, entry, join, set_threshold, steady_file, upload, with_server }

with scenarios

fn expect_refusal(statement: sql.Statement, cause: error.Cause) {
  with db.Pool = db.new_pool(), Db = test_db.of_scene() {
    expect db.execute(statement) fails error.Error { cause, .. }
  }
}

test "the database refuses a row that breaks a rule" {
  with_server(() => {
    ann = join("ann")
    _ = upload(ann.client, "2027-03-01", steady_file(30, 200))
    _ = set_threshold(ann, "2027-03-01", 260)

    expect_refusal("update ride set seconds = 29", :constraint("power_needs_30_samples"))
    expect_refusal("update ride set normalized_power = null", :constraint("power_needs_30_samples"))
    expect_refusal("update ride set corrected_stress = 1", :constraint("correction_has_note"))
    expect_refusal("update ride set rider_id = 'nobody'", :foreign_key("ride_rider_id_fkey"))
    expect_refusal(
      """
        insert into ride
        select gen_random_uuid(), rider_id, day, seconds, normalized_power, samples_hash from ride
        """,
      :duplicate("uploaded_once"),
    )

    // With two for a day, the proofs wouldn't say which one applies.
    expect_refusal(
      "insert into threshold_change select rider_id, day, 300 from threshold_change",
      :duplicate("threshold_change_pkey"),
    )
  })
}

test "the database refuses an entered ride that's there twice, or has part of a file" {
  with_server(() => {
    ann = join("ann")
    _ = enter(ann.client, ann, entry("2027-03-01"))

    expect_refusal("update ride set normalized_power = 200", :constraint("power_needs_30_samples"))
    expect_refusal("update ride set note = null", :constraint("uploaded_or_entered"))
    expect_refusal(
      "update ride set note = null, estimate = null",
      :constraint("uploaded_or_entered"),
    )
    expect_refusal(
      "update ride set samples_hash = 'a', normalized_power = 200",
      :constraint("uploaded_or_entered"),
    )
    expect_refusal(
      """
        insert into ride (id, rider_id, day, seconds, estimate, note)
        select gen_random_uuid(), rider_id, day, seconds, estimate, note from ride
        """,
      :duplicate("entered_once"),
    )
  })
}

// Returns the migrations up to the first one that has this SQL, since a step doesn't show its name.
fn steps_before(excerpt: Str) -> List<db.Step> {
  first =
    Migrations.steps.find_where(step => step.statement().with_placeholders().contains(excerpt))
  copy Migrations.steps[..(first else panic("a migration has that"))]
}

test "rides from before any could be entered keep their numbers, and can be corrected" {
  rows: [Sql] = [
    "insert into st_member (id, name, stamp) values ('ann', 'ann@example.com', 'a')",
    "insert into rider values ('ann', 250)",
    """
      insert into ride values
        (gen_random_uuid(), 'ann', '2027-03-01', 3600, 200, 'a'),
        (gen_random_uuid(), 'ann', '2027-02-28', 29, null, 'b')
      """,
  ]

  team.with_old_database(steps_before("add column estimate"), rows, () => {
    listed = team.coach().get("/riders/ann/rides")
    expect listed.json_at("items.0").ends_with(
      `"normalized_power":200.00,"threshold":250,"intensity":0.800,"stress":64.00,"source":"file",`
        + `"note":null,"computed_stress":64.00,"correction_note":null,"copies":[]}`
    )

    expect team.correct(listed.text_at("items.1.id"), "42").status() == 200
    expect team.coach().get("/riders/ann/ledger.csv").body.lines()[1..]
      == ["2027-02-28,42.00,1.00,6.00,42.00", "2027-03-01,64.00,2.50,14.29,0.00"]
  })
}

test "rides from before copies were pointed out have theirs" {
  rows: [Sql] = [
    "insert into st_member (id, name, stamp) values ('ann', 'ann@example.com', 'a')",
    "insert into rider values ('ann', 250)",
    // This is the hash that was stored for 100 W, a dropout and 100 W.
    """
      insert into ride
      select gen_random_uuid(), 'ann', day, 3, null, sha256(decode('006400000064', 'hex'))
      from unnest(array[date '2027-02-27', date '2027-02-28']) day
      """,
  ]

  steps = steps_before("create index concurrently if not exists copies ")
  team.with_old_database(steps, rows, () => {
    new = upload(join("bo").client, "2027-03-01", "second,watts\n0,100\n2,100\n").text_at("id")
    listed = team.coach().get("/riders/ann/rides")
    for at in 0..2 {
      expect listed.int_at("items.{at}.copies.size") == 2
      expect listed.text_at("items.{at}.copies.0.id") == listed.text_at("items.{1 - at}.id")
      expect listed.text_at("items.{at}.copies.1.id") == new
    }
  })
}
