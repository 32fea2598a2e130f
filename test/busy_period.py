#!/usr/bin/env python3
"""Posts 92 days of calls in one queue to the built server, and checks their period and some calls.

The client has as many changes of clock and of rules as it may. To time busier days, set CALLS_A_DAY
to a multiple of 100.
"""
import os
from collections import Counter
from datetime import date, timedelta

from harness import ADMIN, NIGHT, event, phone_key, post, running_server, send, timed

CALLS_A_DAY = int(os.environ.get("CALLS_A_DAY", 100))
DAYS, AGENTS = 92, 300


def day(n):
    return (NIGHT.date() + timedelta(days=n)).isoformat()


def rules(limit):
    return {
        "prompt_within_seconds": limit,
        "short_hang_ups": {"under_seconds": 5, "count_as": "excluded"},
        "callbacks": {"count_as": "excluded"},
        "targets": {"prompt_percent": 75},
    }


def set_up():
    """The limit is 20 seconds and 5 on alternate days."""
    offsets = [{"at": f"{date(1500 + n, 1, 1)}T00:00:00Z", "offset_minutes": 480} for n in range(500)]
    send("PUT", "/clients/acme", ADMIN, {
        "queues": ["sales"],
        "clock": {"offset_minutes": 480, "changes": offsets},
        "day_starts_at": "22:00",
        "rules": rules(0),
        "rule_changes": [{"from": day(n), "rules": rules(5 if n % 2 else 20)} for n in range(100)],
        "staffed_statuses": ["available"],
    })


def day_events(number):
    """A quarter of the calls aren't answered in 10 seconds, and one in a hundred waits for ever."""
    for n in range(number * CALLS_A_DAY, (number + 1) * CALLS_A_DAY):
        call, agent, arrived = f"call-{n}", f"agent-{n % AGENTS}", n * 86400 / CALLS_A_DAY
        yield event(1, arrived, "queued", call=call, queue="sales")
        if n % 100 == 0:
            continue
        answered = arrived + (45 if n % 4 == 0 else 10)
        yield event(2, answered, "answered", call=call, agent=agent)
        yield event(3, answered + 30, "hung_up", call=call)
        for i, status in enumerate(["on_call", "wrap_up", "available"]):
            yield event(f"{n}.{i}", answered + 15 * i, "agent_status", agent=agent, status=status, queues=["sales"])


def check_period():
    period = timed("the period", lambda: send("GET", f"/clients/acme/periods/{day(0)}/{day(DAYS - 1)}", ADMIN))
    answering = period["total"]["answering"]
    assert answering["incoming"] == period["total"]["queue"]["arrived_new"] == DAYS * CALLS_A_DAY
    assert answering["prompt_percent"] == 37.5
    assert answering["talk_seconds"] == 30 * 99 * DAYS * CALLS_A_DAY / 100
    assert [part["targets_met"]["prompt"] for part in period["parts"]] == [True, False] * (DAYS // 2)
    assert period["days"][-1]["total"] == send("GET", f"/clients/acme/days/{day(DAYS - 1)}", ADMIN)["total"]


def check_verdicts():
    paths = [f"/clients/acme/calls/call-{n}" for n in range(CALLS_A_DAY)]
    shown = timed("each call of a day", lambda: Counter(send("GET", path, ADMIN)["verdict"] for path in paths))
    counted = send("GET", f"/clients/acme/days/{day(0)}", ADMIN)["total"]["answering"]["verdicts"]
    assert shown == {verdict: count for verdict, count in counted.items() if count > 0}


def check_largest_call(phone):
    """It enters 1,000 queues, of which the client has the first 200."""
    names = [str(n).rjust(100, "x") for n in range(1000)]
    send("PUT", "/clients/acme", ADMIN, {**send("GET", "/clients/acme", ADMIN), "queues": names[:200]})
    post(phone, (event(name, n, "queued", call=names[0], queue=name) for n, name in enumerate(names)))
    shown = timed("the largest call", lambda: send("GET", f"/clients/acme/calls/{names[0]}", ADMIN))
    assert [wait["queue"] for wait in shown["rebuilt"]["waits"]] == names[:200]
    assert shown["verdict"] == "late"

    timed("its hang-up", lambda: post(phone, [event("end", 1000, "hung_up", call=names[0])]))
    assert send("GET", f"/clients/acme/calls/{names[0]}", ADMIN)["verdict"] == "abandoned"


with running_server():
    set_up()
    phone = phone_key()
    timed(f"posting {DAYS * CALLS_A_DAY} calls", lambda: [post(phone, day_events(n)) for n in range(DAYS)])
    check_period()
    check_verdicts()
    check_largest_call(phone)
