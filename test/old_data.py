#!/usr/bin/env python3
"""Starts the built server on data that was saved by the version at saved/0005, with its indexes.

That has README.md's acme and night, and bolt. Acme has given up the queue `dropped`. Its calls, on
2026-12-01 in Manila, are:
- `moved`: answered in sales, queued in help at 22:06:00, and transferred with no queue at 22:06:00.1.
- `unset`: queued in dropped at 1970-01-01T00:00:05Z, and answered at 22:05:00.
- `looped`: queued 1,000 times from 22:05:00, in two queues with no client.
"""
import tarfile
from pathlib import Path

from harness import ADMIN, phone_key, running_server, send


def waiting():
    return {call["id"]: call["rebuilt"] for call in send("GET", "/calls?only=waiting", ADMIN)["calls"]}


def check_late_transfer():
    assert waiting()["moved"]["waits"][1] == {"queue": "help", "is_transfer": True, "entered": "2026-12-01T14:06:00.000Z"}
    assert send("GET", "/shifts/night/days/2026-12-02", ADMIN)["total"]["queue"]["waiting_at_start"] == 1


def check_old_calls_can_end():
    phone = phone_key()
    assert "looped" in waiting()
    for call in ["looped", "unset"]:
        hang_up = {"id": "end", "at": "2026-12-01T23:30:00+08:00", "type": "hung_up", "call": call}
        assert send("POST", "/events", phone, {"events": [hang_up]})["added"] == 1

    assert list(waiting()) == ["moved"]
    assert send("GET", "/calls/unset", ADMIN)["rebuilt"]["waits"][0]["entered"] == "1970-01-01T00:00:05.000Z"


def give(client, queues, expected=200):
    path = f"/clients/{client}"
    return send("PUT", path, ADMIN, {**send("GET", path, ADMIN), "queues": queues}, expected)


def check_last_clients():
    give("bolt", ["bolt", "dropped"])
    give("acme", ["help"])
    assert give("bolt", ["bolt", "sales"], 409)["error"] == "queue_has_history"


with tarfile.open(Path(__file__).parent / "data/schema-0005.tar.xz") as saved:
    saved.extractall()

with running_server():
    check_late_transfer()
    check_old_calls_can_end()
    check_last_clients()
