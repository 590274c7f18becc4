#!/usr/bin/env python3
"""Removes riders while they're uploading. This needs the built server, since a scene doesn't see
the time that Postgres takes to find a deadlock."""
import itertools
import threading
from concurrent.futures import ThreadPoolExecutor

from team import call, expect, join, run_sql, server, upload

RIDERS, UPLOADS_AT_ONCE = 8, 4
ride_numbers = itertools.count(1)


def upload_until_shut_out(rider, has_begun, gave_up):
    while not gave_up.is_set():
        reply = upload(rider["token"], f"second,watts\n0,100\n{next(ride_numbers)},100\n")
        has_begun.set()
        if reply[0] == 401:
            return
        expect(201, reply)


def remove_during_uploads(coach, rider):
    has_begun, gave_up = threading.Event(), threading.Event()
    with ThreadPoolExecutor(UPLOADS_AT_ONCE) as pool:
        uploads = [pool.submit(upload_until_shut_out, rider, has_begun, gave_up) for _ in range(UPLOADS_AT_ONCE)]
        try:
            assert has_begun.wait(60)
            expect(204, call("DELETE", f"/riders/{rider['id']}", coach))
            for running in uploads:
                running.result(60)
        finally:
            gave_up.set()


with server() as coach:
    for n in range(RIDERS):
        rider = join(coach, {"email": f"rider{n}@example.com", "password": "I ride up hills"})
        remove_during_uploads(coach, rider)

assert run_sql("select count(*) from ride") == "0"

# Each connection has reported its count by the time that it has closed.
deadlocks = run_sql("select deadlocks from pg_stat_database where datname = current_database()")
assert deadlocks == "0", f"Postgres had to break {deadlocks} deadlocks"
