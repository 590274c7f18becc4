#!/usr/bin/env python3
"""Lists rides that have thousands of copies, and uploads and corrects more of them at once."""
import datetime
import json
import time
from concurrent.futures import ThreadPoolExecutor

from team import FIRST_DAY, call, expect, join, run_sql, server, upload

DAYS, AT_ONCE = 10_000, 12
STEADY = "second,watts\n0,200\n"
STEADY_HASH = "sha256(int2send(200::int2))"


def fill(rider):
    """Each day has the steady file, and one of 100 others. There's room for AT_ONCE more rides."""
    run_sql(f"""
        insert into ride (id, rider_id, day, seconds, samples_hash)
        select gen_random_uuid(), '{rider["id"]}', date '{FIRST_DAY}' + n, 1, hash
        from generate_series(1, {DAYS - AT_ONCE // 2}) n, unnest(array[{STEADY_HASH}, int4send(n % 100)]) hash""")


def send_more(coach, riders):
    def send(number):
        rider, day = riders[number % len(riders)], FIRST_DAY + datetime.timedelta(DAYS + number)
        ride = json.loads(expect(201, upload(rider["token"], STEADY, day)))
        assert [copy["rider_id"] for copy in ride["copies"]] == [rider["id"]] * 5, ride
        corrected = json.loads(expect(200, call("PUT", f"/rides/{ride['id']}/correction", coach, {"stress": 0, "note": "A copy"})))
        assert len({copy["rider_id"] for copy in corrected["copies"]}) == len(riders), corrected

    with ThreadPoolExecutor(len(riders)) as pool:
        list(pool.map(send, range(AT_ONCE * len(riders))))


def check_list(token, rider, visible):
    """Compares the first page with a plain reading of `visible`, and returns its best time."""
    times = []
    for _ in range(5):
        began = time.monotonic()
        page = expect(200, call("GET", f"/riders/{rider['id']}/rides", token))
        times.append(time.monotonic() - began)

    hash_of, with_hash = {}, {}
    for day, id, rider_id, hash in sorted(visible):
        hash_of[id] = hash
        with_hash.setdefault(hash, []).append({"id": id, "rider_id": rider_id, "day": day})

    items = json.loads(page)["items"]
    assert len(items) == 100
    for ride in items:
        assert ride["copies"] == [other for other in with_hash[hash_of[ride["id"]]] if other["id"] != ride["id"]][:5], ride
    return min(times)


with server() as coach:
    riders = [join(coach, {"email": f"{name}@example.com", "password": f"{name} rides up hills"}) for name in ["ann", "bo", "cy"]]
    for rider in riders:
        fill(rider)
    send_more(coach, riders)

    stored = [line.split("|") for line in run_sql("select day, id, rider_id, samples_hash from ride").splitlines()]
    assert len(stored) == 20_000 * len(riders)
    ann = riders[0]
    times = [check_list(coach, ann, stored), check_list(ann["token"], ann, [row for row in stored if row[2] == ann["id"]])]

    # It takes a few milliseconds. This allows for a slow machine, but not for a scan for each ride.
    assert max(times) < 0.2, times
