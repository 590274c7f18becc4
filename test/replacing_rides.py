#!/usr/bin/env python3
"""Replaces entered rides on two instances of the server at once, while a coach corrects them and
reads the ledger."""
import datetime
import json
from concurrent.futures import ThreadPoolExecutor

from team import call, enter, expect, join, server, steady_file, upload

ROUNDS = 30
DAY = datetime.datetime.now(datetime.timezone.utc).date()
ENTERED, CORRECTED, UPLOADED = 100, 50, [1, 2]  # Each of the rides has its own stress.


def stress(coach, rider, instance):
    days = json.loads(expect(200, call("GET", f"/riders/{rider['id']}/ledger", coach, instance=instance)))["days"]
    return sum(day["stress"] for day in days)


def race(pool, coach, rider):
    entered = json.loads(expect(201, enter(coach, rider["id"], "A race", DAY)))["id"]

    def replace(instance):
        return upload(rider["token"], steady_file(36 * UPLOADED[instance], 250), DAY, entered, instance)

    def read_until_done(instance):
        seen = {stress(coach, rider, instance)}
        while not all(running.done() for running in uploads):
            seen.add(stress(coach, rider, instance))
        return seen

    uploads = [pool.submit(replace, instance) for instance in range(2)]
    correction = pool.submit(call, "PUT", f"/rides/{entered}/correction", coach, {"stress": CORRECTED, "note": "Easy"})
    seen = set().union(*pool.map(read_until_done, range(2)))

    replies = [running.result() for running in uploads]
    statuses = [status for status, _ in replies]
    assert sorted(statuses) == [201, 404], replies
    assert correction.result()[0] in (200, 404), correction.result()

    winner = statuses.index(201)
    assert seen <= {ENTERED, CORRECTED, UPLOADED[winner]}, seen
    assert stress(coach, rider, 0) == UPLOADED[winner]
    expect(204, call("DELETE", f"/rides/{json.loads(replies[winner][1])['id']}", rider["token"]))


with server() as coach:
    ann = join(coach, {"email": "ann@example.com", "password": "ann rides up hills"})
    with server(instance=1), ThreadPoolExecutor(5) as pool:
        for _ in range(ROUNDS):
            race(pool, coach, ann)
