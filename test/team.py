"""Helpers for the scripts, which run the built server on an empty database."""
import contextlib
import datetime
import json
import os
import re
import subprocess
import threading
import time
import urllib.error
import urllib.request
from concurrent.futures import ThreadPoolExecutor

COACH = {"email": "coach@example.com", "password": "a whistle and a stopwatch"}
FIRST_DAY = datetime.date(1980, 1, 1)


def port_of(instance):
    """Several instances of the server can share the database. They're numbered from 0."""
    return int(os.environ["PORT"]) + instance


def call(method, path, token=None, body=None, content_type="application/json", instance=0):
    headers = {"content-type": content_type}
    if token:
        headers["authorization"] = f"Bearer {token}"
    data = json.dumps(body).encode() if isinstance(body, dict) else body
    request = urllib.request.Request(f"http://127.0.0.1:{port_of(instance)}{path}", data, headers, method=method)
    try:
        with urllib.request.urlopen(request, timeout=60) as reply:
            return reply.status, reply.read().decode("utf-8-sig")
    except urllib.error.HTTPError as refusal:
        return refusal.code, refusal.read().decode()


def expect(status, reply):
    assert reply[0] == status, (reply[0], reply[1][:300])
    return reply[1]


def is_accepted(reply, status, shut_out):
    """Whether the reply has `status`. If it doesn't, it has to have the status `shut_out`."""
    if reply[0] == shut_out:
        return False
    expect(status, reply)
    return True


def steady_file(seconds, watts):
    return "second,watts\n" + "".join(f"{at},{watts}\n" for at in range(seconds))


def upload(token, text, day=FIRST_DAY, replaces=None, instance=0):
    fields = {"day": day} | ({"replaces": replaces} if replaces else {})
    form = "".join(f'--edge\r\nContent-Disposition: form-data; name="{name}"\r\n\r\n{value}\r\n' for name, value in fields.items())
    form += (
        '--edge\r\nContent-Disposition: form-data; name="file"; filename="ride.csv"\r\n\r\n'
        f"{text}\r\n--edge--\r\n"
    )
    return call("POST", "/rides", token, form.encode(), "multipart/form-data; boundary=edge", instance)


def enter(token, rider, note, day=FIRST_DAY, seconds=3600, intensity=1, instance=0):
    ride = {"day": str(day), "seconds": seconds, "intensity": intensity, "note": note}
    return call("POST", f"/riders/{rider}/rides", token, ride, instance=instance)


def wait_for_log(pattern, instance=0):
    for _ in range(600):
        with open(f"server{instance}.log") as log:
            if found := re.search(pattern, log.read()):
                return found
        time.sleep(0.1)
    raise AssertionError(f"the log never had {pattern}")


def run_sql(statement):
    command = ["psql", os.environ["DATABASE_URL"], "-qAt", "-v", "ON_ERROR_STOP=1", "-c", statement]
    return subprocess.check_output(command, text=True).strip()


def join(coach, rider):
    expect(201, call("POST", "/riders", coach, {"email": rider["email"], "starting_threshold": 250}))
    code = wait_for_log(rf'(?s)to "{re.escape(rider["email"])}".*?Code: ([\w-]+)"')[1]
    expect(204, call("POST", "/reset", body={"code": code, "password": rider["password"]}))
    return json.loads(expect(200, call("POST", "/login", body=rider)))


def remove_during(writes, remove):
    """Repeats each of `writes` in a thread of its own, and calls `remove` once the first in the list has
    been accepted. A write returns whether it was, and every one has to be shut out in the end."""
    has_begun, gave_up = threading.Event(), threading.Event()

    def repeat(write):
        while not gave_up.is_set() and write():
            if write is writes[0]:
                has_begun.set()

    with ThreadPoolExecutor(len(writes)) as pool:
        running = [pool.submit(repeat, write) for write in writes]
        try:
            assert has_begun.wait(60), running
            remove()
            for writer in running:
                writer.result(60)
        finally:
            gave_up.set()


@contextlib.contextmanager
def server(coach_email=COACH["email"], instance=0):
    """Runs the server, and yields the coach's token."""
    settings = {
        "PORT": str(port_of(instance)),
        "COACH_EMAIL": coach_email,
        "COACH_PASSWORD": COACH["password"],
        "MAIL_FROM": "ledger@example.com",
        "SMTP": "log",
    }

    with open(f"server{instance}.log", "w") as log:
        process = subprocess.Popen([os.environ["PROGRAM"]], env=os.environ | settings, stdout=log, stderr=log)
    try:
        wait_for_log("listening", instance)
        yield json.loads(expect(200, call("POST", "/login", body=COACH | {"email": coach_email}, instance=instance)))["token"]
    except BaseException:
        with open(f"server{instance}.log") as log:
            print(log.read()[-3000:])
        raise
    finally:
        process.terminate()
        process.wait()
