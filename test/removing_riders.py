#!/usr/bin/env python3
"""Removes riders while they're uploading, and while a coach is entering and correcting their rides.
This needs the built server, since a scene doesn't see the time that Postgres takes to find a deadlock."""
import itertools
import json
import threading
from concurrent.futures import ThreadPoolExecutor

from team import call, enter, expect, join, run_sql, server, upload

RIDERS, UPLOADS_AT_ONCE = 8, 4
ride_numbers = itertools.count(1)


def upload_until_shut_out(rider, has_begun, gave_up):
    while not gave_up.is_set():
        reply = upload(rider["token"], f"second,watts\n0,100\n{next(ride_numbers)},100\n")
        has_begun.set()
        if reply[0] == 401:
            return
        expect(201, reply)


def correct_until_gone(coach, rider, gave_up):
    while not gave_up.is_set():
        reply = enter(coach, rider["id"], f"Ride {next(ride_numbers)}")
        if reply[0] != 404:
            path = f"/rides/{json.loads(expect(201, reply))['id']}/correction"
            reply = call("PUT", path, coach, {"stress": 1, "note": "Too high"})
        if reply[0] == 404:
            return
        expect(200, reply)


def remove_during_uploads(coach, rider):
    has_begun, gave_up = threading.Event(), threading.Event()
    with ThreadPoolExecutor(UPLOADS_AT_ONCE + 1) as pool:
        uploads = [pool.submit(upload_until_shut_out, rider, has_begun, gave_up) for _ in range(UPLOADS_AT_ONCE)]
        corrections = pool.submit(correct_until_gone, coach, rider, gave_up)
        try:
            assert has_begun.wait(60)
            expect(204, call("DELETE", f"/riders/{rider['id']}", coach))
            for running in uploads + [corrections]:
                running.result(60)
        finally:
            gave_up.set()


with server() as coach:
    for n in range(RIDERS):
        rider = join(coach, {"email": f"rider{n}@example.com", "password": "I ride up hills"})
        remove_during_uploads(coach, rider)

assert run_sql("select count(*) from ride") == "0"

# Each connection has reported its count by the time that it has closed.
deadlocks = run_sql("select deadlocks from pg_stat_database where datname = current_database()")
assert deadlocks == "0", f"Postgres had to break {deadlocks} deadlocks"
