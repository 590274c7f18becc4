#!/usr/bin/env python3
"""Removes riders while they're uploading, and while a coach is entering and correcting their rides.
This needs the built server, since a scene doesn't see the time that Postgres takes to find a deadlock."""
import itertools
import json

from team import call, enter, expect, is_accepted, join, remove_during, run_sql, server, upload

RIDERS, UPLOADS_AT_ONCE = 8, 4
ride_numbers = itertools.count(1)


def remove_busy_rider(coach, rider):
    def upload_ride():
        reply = upload(rider["token"], f"second,watts\n0,100\n{next(ride_numbers)},100\n")
        return is_accepted(reply, 201, shut_out=401)

    def enter_and_correct():
        entered = enter(coach, rider["id"], f"Ride {next(ride_numbers)}")
        if not is_accepted(entered, 201, shut_out=404):
            return False
        path = f"/rides/{json.loads(entered[1])['id']}/correction"
        return is_accepted(call("PUT", path, coach, {"stress": 1, "note": "Too high"}), 200, shut_out=404)

    writes = [upload_ride] * UPLOADS_AT_ONCE + [enter_and_correct]
    remove_during(writes, lambda: expect(204, call("DELETE", f"/riders/{rider['id']}", coach)))


with server() as coach:
    for n in range(RIDERS):
        rider = join(coach, {"email": f"rider{n}@example.com", "password": "I ride up hills"})
        remove_busy_rider(coach, rider)

assert run_sql("select count(*) from ride") == "0"

# Each connection has reported its count by the time that it has closed.
deadlocks = run_sql("select deadlocks from pg_stat_database where datname = current_database()")
assert deadlocks == "0", f"Postgres had to break {deadlocks} deadlocks"
