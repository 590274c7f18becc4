#!/usr/bin/env python3
"""A rider deletes a ride on one instance of the server, just as a coach corrects it on another."""
import json
from concurrent.futures import ThreadPoolExecutor

from team import call, enter, expect, join, run_sql, server, upload

ROUNDS = 100


def race(pool, coach, rider, sent):
    ride = json.loads(expect(201, sent))["id"]
    correction = pool.submit(call, "PUT", f"/rides/{ride}/correction", coach, {"stress": 0, "note": "Not hers"})
    deletion = pool.submit(call, "DELETE", f"/rides/{ride}", rider["token"], instance=1)

    statuses = (correction.result()[0], deletion.result()[0])
    left = run_sql(f"select corrected_stress from ride where id = '{ride}'")
    assert (statuses, left) in [((200, 409), "0.00"), ((404, 204), "")], (statuses, left)


with server() as coach:
    ann = join(coach, {"email": "ann@example.com", "password": "ann rides up hills"})
    with server(instance=1), ThreadPoolExecutor(2) as pool:
        for number in range(1, ROUNDS + 1):
            race(pool, coach, ann, upload(ann["token"], f"second,watts\n0,{number}\n"))
            race(pool, coach, ann, enter(ann["token"], ann["id"], f"Race {number}"))
