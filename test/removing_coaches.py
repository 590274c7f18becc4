#!/usr/bin/env python3
"""Races the removal of coaches on two instances of the built server, with Postgres's real locks."""
import functools
import json
from concurrent.futures import ThreadPoolExecutor

from team import call, expect, is_accepted, join, remove_during, server

RIVALS, BUSY_COACHES, WRITES_AT_ONCE = 4, 3, 8


def add_coach(email):
    with server(email) as token:
        return {"token": token, "id": listed_ids(token)[-1]}


def listed_ids(token):
    return [coach["id"] for coach in json.loads(expect(200, call("GET", "/coaches", token)))["items"]]


def remove(remover, leaver, instance=0):
    return call("DELETE", f"/coaches/{leaver['id']}", remover["token"], instance=instance)


def expect_shut_out(coach, rider):
    for instance in [0, 1]:
        expect(401, call("GET", f"/riders/{rider}/ledger", coach["token"], instance=instance))
        expect(401, call("DELETE", f"/riders/{rider}", coach["token"], instance=instance))


def remove_busy_coach(remover, leaver, rider):
    """A coach can't put off their removal by keeping their account busy."""
    def write(n):
        reply = call("PUT", f"/riders/{rider}/starting-threshold", leaver["token"], {"watts": 200 + n}, instance=n % 2)
        return is_accepted(reply, 204, shut_out=401)

    def remove_leaver():
        expect(204, remove(remover, leaver))
        expect_shut_out(leaver, rider)

    remove_during([functools.partial(write, n) for n in range(WRITES_AT_ONCE)], remove_leaver)


def remove_each_other(first, second, rider):
    """Each asks another instance of the server. Returns the coach who stays."""
    with ThreadPoolExecutor(2) as pool:
        statuses = [status for status, _ in pool.map(remove, [first, second], [second, first], [0, 1])]
    assert sorted(statuses) == [204, 401], statuses

    stayed, removed = (first, second) if statuses[0] == 204 else (second, first)
    expect_shut_out(removed, rider)
    return stayed


rivals = [add_coach(f"rival{n}@example.com") for n in range(RIVALS)]
busy_coaches = [add_coach(f"busy{n}@example.com") for n in range(BUSY_COACHES)]

with server("rival0@example.com") as token, server("rival0@example.com", instance=1):
    assert listed_ids(token) == [coach["id"] for coach in rivals + busy_coaches]
    ann = join(token, {"email": "ann@example.com", "password": "ann rides up hills"})["id"]
    for leaver in busy_coaches:
        remove_busy_coach(rivals[0], leaver, ann)

    last = rivals[0]
    for rival in rivals[1:]:
        last = remove_each_other(last, rival, ann)
    assert listed_ids(last["token"]) == [last["id"]]
    expect(200, call("GET", f"/riders/{ann}/ledger", last["token"]))
