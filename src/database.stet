// The tables, and the accounts that are kept in them.
import server/db
import server/idempotency_sql
import server/jobs_sql
import server/members
import server/members_sql
import server/session_sql

// Riders and coaches are members, each named by their email address.
pub const accounts = members_sql.Accounts { options: members.Options { names: :emails } }

pub type Migrations {}

// At startup the server runs any of these that it hasn't run before. To change a table, add a step
// at the end, and never edit one that has run.
pub Migrations is db.Schema {
  steps = [
    db.app_id("1d3954df4a1585d8"),
    idempotency_sql.create_table,
    members_sql.create_table,
    session_sql.create_table,
    jobs_sql.create_calls_table,
    members_sql.create_reset_table,
    db.step(
      "create_rider",
      """
        create table rider (
          id text primary key references st_member on delete cascade,
          starting_threshold integer not null check (starting_threshold between 20 and 1000))
        """,
    ),
    db.step(
      "create_threshold_change",
      """
        create table threshold_change (
          rider_id text not null references rider on delete cascade,
          day date not null,
          watts integer not null check (watts between 20 and 1000),
          primary key (rider_id, day))
        """,
    ),
    db.step(
      "create_ride",
      """
        create table ride (
          id uuid primary key,
          rider_id text not null references rider on delete cascade,
          day date not null,
          seconds integer not null check (seconds between 1 and 172800),
          normalized_power numeric(6, 2) check (normalized_power between 0 and 5000),
          samples_hash bytea not null,
          constraint power_needs_30_samples check ((normalized_power is null) = (seconds < 30)),
          constraint uploaded_once unique (rider_id, day, samples_hash))
        """,
    ),
    db.step(
      "add_entered_rides",
      """
        alter table ride
          alter column samples_hash drop not null,
          add column estimate numeric(4, 3) check (estimate between 0.1 and 2),
          add column note text,
          add constraint uploaded_or_entered check (
            (estimate is null) = (samples_hash is not null) and (estimate is null) = (note is null)),
          drop constraint power_needs_30_samples,
          add constraint power_needs_30_samples check (
            (normalized_power is null) = (samples_hash is null or seconds < 30));
        create unique index entered_once on ride (rider_id, day, seconds, estimate, note)
          where note is not null
        """,
    ),
    db.step(
      "add_corrections",
      """
        alter table ride
          add column corrected_stress numeric(6, 2) check (corrected_stress between 0 and 5000),
          add column correction_note text,
          add constraint correction_has_note check (
            (corrected_stress is null) = (correction_note is null))
        """,
    ),
    // A coach looks for copies among everyone's rides, and a rider among their own.
    db.step(
      "index_copies",
      """
        create index concurrently if not exists copies on ride (samples_hash, day, id)
          where samples_hash is not null
        """,
    ),
    db.step(
      "index_own_copies",
      """
        create index concurrently if not exists own_copies on ride (rider_id, samples_hash, day, id)
          where samples_hash is not null
        """,
    ),
  ]
}
