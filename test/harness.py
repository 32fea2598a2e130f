"""What the scripts share. They find the built server in PROGRAM, and its address in URL."""
import json
import os
import subprocess
import time
import urllib.error
import urllib.request
from contextlib import contextmanager
from datetime import datetime, timedelta

ADMIN = "an-admin-token-for-the-script"
NIGHT = datetime.fromisoformat("2026-02-01T22:00:00+08:00")


@contextmanager
def running_server():
    """Starts the server, and kills it at the end of the block, as a crash would."""
    server = subprocess.Popen([os.environ["PROGRAM"]], env={**os.environ, "ADMIN_TOKENS": f"root:{ADMIN}"})
    try:
        timed("starting", wait_until_up)
        yield
    finally:
        server.kill()
        server.wait()


def wait_until_up():
    for _ in range(600):
        try:
            urllib.request.urlopen(os.environ["URL"] + "/healthz", timeout=5)
            return
        except OSError:
            time.sleep(0.1)
    raise SystemExit("the server didn't start")


def send(method, path, key, body=None, expected=200):
    request = urllib.request.Request(
        os.environ["URL"] + path,
        method=method,
        data=None if body is None else json.dumps(body, separators=(",", ":")).encode(),
        headers={"authorization": f"Bearer {key}", "content-type": "application/json"},
    )
    try:
        reply = urllib.request.urlopen(request, timeout=60)
    except urllib.error.HTTPError as refusal:
        reply = refusal
    text = reply.read()
    assert reply.status == expected, (method, path, reply.status, text[:300])
    return json.loads(text)


def phone_key():
    return send("POST", "/keys", ADMIN, {"role": "phone_system"}, 201)["key"]


def post(phone, events):
    events = list(events)
    for i in range(0, len(events), 1000):
        batch = events[i:i + 1000]
        assert send("POST", "/events", phone, {"events": batch})["added"] == len(batch)


def timed(what, work):
    began = time.monotonic()
    result = work()
    print(f"{what}: {time.monotonic() - began:.2f} s", flush=True)
    return result


def event(id, seconds, type, **members):
    """An event that happens that many seconds after NIGHT."""
    return {"id": str(id), "at": (NIGHT + timedelta(seconds=seconds)).isoformat(), "type": type, **members}
