#!/usr/bin/env python3
"""Runs the built server, and sends it the largest ride and the longest history that it allows."""
import datetime
import json
import random
from concurrent.futures import ThreadPoolExecutor

from team import FIRST_DAY, call, enter, expect, join, run_sql, server, steady_file, upload

ANN = {"email": "ann@example.com", "password": "ann rides up hills"}
BO = {"email": "bo@example.com", "password": "bo rides up hills"}
CY = {"email": "cy@example.com", "password": "cy rides up hills"}
MAX_SECONDS, MAX_RIDES, MAX_CHANGES = 172_800, 20_000, 1_000


def check_longest_ride(ann):
    """Two days with dropouts, in a file of nearly 20 MB, against the spec's formula."""
    rng = random.Random(1)
    samples = [0 if at % 1000 in range(400, 450) else rng.randint(1, 5000) for at in range(MAX_SECONDS)]
    rows = "".join(f"{at},{watts}{',12345.678' * 10}\n" for at, watts in enumerate(samples) if watts)
    text = "second,watts" + "".join(f",extra{n}" for n in range(10)) + "\n" + rows

    with ThreadPoolExecutor(4) as pool:
        replies = sorted(pool.map(lambda _: upload(ann, text), range(4)))
    assert [status for status, _ in replies] == [201, 409, 409, 409], replies

    ride = json.loads(replies[0][1])
    rolling = [sum(samples[end - 30 : end]) / 30 for end in range(30, MAX_SECONDS + 1)]
    power = (sum(average**4 for average in rolling) / len(rolling)) ** 0.25
    assert ride["seconds"] == MAX_SECONDS and ride["normalized_power"] == round(power, 2), ride
    expect(204, call("DELETE", f"/rides/{ride['id']}", ann))


def check_hostile_files(ann):
    for text in ["," * 19_000_000, "second,watts\n" + "," * 19_000_000, "\n" * 19_000_000]:
        expect(400, upload(ann, text))


def check_faults_at_the_end(ann):
    """Each fault only shows once nearly 20 MB have been read."""
    def longest(watts):
        return "second,watts,note\n" + "".join(f"{at},{watts},{'x' * 100}\n" for at in range(MAX_SECONDS))

    assert "no power" in expect(400, upload(ann, longest(0)))
    stray = longest(200).replace("x", '"', 1).rstrip() + '"'
    assert "line 2: a cell can't hold a line break" in expect(400, upload(ann, stray))
    assert f"line {MAX_SECONDS + 2}: the row has more or fewer" in expect(400, upload(ann, longest(200) + "1"))
    empty_input = '\r\n--edge\r\nContent-Disposition: form-data; name="photo"; filename=""\r\n\r\n'
    assert "day, file and replaces" in expect(400, upload(ann, longest(200) + empty_input))


def check_quotas_are_apart(coach):
    """A teammate's full quotas don't count against Bo, or his refusal would give them away."""
    bo = join(coach, BO)
    expect(201, upload(bo["token"], "second,watts\n0,1\n"))
    expect(201, enter(coach, bo["id"], "A race"))
    expect(204, call("PUT", f"/riders/{bo['id']}/thresholds/2000-01-02", coach, {"watts": 20}))


def check_longest_history(coach, ann, rider):
    """Both quotas are filled with the highest stress, all on the earliest day."""
    run_sql(f"""
        insert into threshold_change
        select '{rider}', date '{FIRST_DAY}' + n, 20 from generate_series(0, {MAX_CHANGES - 2}) n;
        insert into ride
        select gen_random_uuid(), '{rider}', '{FIRST_DAY}', {MAX_SECONDS}, 5000, int4send(n)
        from generate_series(1, {MAX_RIDES - 1}) n""")

    thresholds = f"/riders/{rider}/thresholds"
    expect(204, call("PUT", f"{thresholds}/2000-01-01", coach, {"watts": 20}))
    assert "too_many_thresholds" in expect(409, call("PUT", f"{thresholds}/2000-01-02", coach, {"watts": 20}))
    expect(204, call("PUT", f"{thresholds}/2000-01-01", coach, {"watts": 20}))
    expect(201, upload(ann, steady_file(MAX_SECONDS, 5000)))
    assert "too_many_rides" in expect(409, upload(ann, "second,watts\n0,1\n"))
    assert "too_many_rides" in expect(409, enter(coach, rider, "One too many"))
    check_quotas_are_apart(coach)

    lines = expect(200, call("GET", f"/riders/{rider}/ledger.csv", coach)).splitlines()
    assert lines[1] == "1980-01-01,6000000000000.00,142857142857.14,857142857142.86,0.00", lines[1]
    last_day = datetime.date.fromisoformat(lines[-1][:10])
    assert len(lines) == (last_day - FIRST_DAY).days + 2 and lines[-1].endswith(",0.00,0.00,0.00,0.00")

    # The slowest ledger has every threshold before its rides. One ride stays, to keep it long.
    run_sql(f"update ride set day = '{last_day}' where rider_id = '{rider}' and samples_hash <> int4send(1)")
    days = json.loads(expect(200, call("GET", f"/riders/{rider}/ledger", ann)))["days"]
    assert days[(last_day - FIRST_DAY).days]["stress"] == 3e8 * (MAX_RIDES - 1)
    assert len(json.loads(expect(200, call("GET", f"/riders/{rider}/rides", ann)))["items"]) == 100
    expect(204, call("DELETE", f"/riders/{rider}", coach))


def check_most_by_hand(coach):
    """Every ride is entered and corrected, with the longest notes, and the last is then replaced."""
    cy = join(coach, CY)
    rider, token = cy["id"], cy["token"]
    run_sql(f"""
        insert into ride (id, rider_id, day, seconds, estimate, note, corrected_stress, correction_note)
        select gen_random_uuid(), '{rider}', '{FIRST_DAY}', 60 + n, 2, note, 5000, note
        from generate_series(1, {MAX_RIDES - 1}) n, repeat(U&'\\+01F6B2', 200) note""")

    rng = random.Random(2)
    note = "".join(chr(rng.randrange(0x10000, 0x110000)) for _ in range(200))  # It can't be compressed.
    last = json.loads(expect(201, enter(token, rider, note, seconds=MAX_SECONDS, intensity=2)))
    assert last["note"] == note and last["stress"] == 19_200, last
    expect(200, call("PUT", f"/rides/{last['id']}/correction", coach, {"stress": 5000, "note": note}))
    assert "too_many_rides" in expect(409, enter(token, rider, "One too many"))
    assert "too_many_rides" in expect(409, upload(token, "second,watts\n0,1\n"))

    def first_line():
        return expect(200, call("GET", f"/riders/{rider}/ledger.csv", coach)).splitlines()[1]

    assert first_line() == "1980-01-01,100000000.00,2380952.38,14285714.29,100000000.00", first_line()
    assert len(json.loads(expect(200, call("GET", f"/riders/{rider}/rides", token)))["items"]) == 100

    expect(201, upload(token, steady_file(MAX_SECONDS, 250), replaces=last["id"]))
    assert first_line() == "1980-01-01,99999800.00,2380947.62,14285685.71,99995000.00", first_line()
    assert "too_many_rides" in expect(409, enter(token, rider, "One too many"))


with server() as coach:
    ann = join(coach, ANN)
    check_longest_ride(ann["token"])
    check_hostile_files(ann["token"])
    check_faults_at_the_end(ann["token"])
    check_longest_history(coach, ann["token"], ann["id"])
    check_most_by_hand(coach)
