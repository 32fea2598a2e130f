#!/usr/bin/env python3
"""Posts a busy night to the built server, kills it, and checks the reports once it has restarted.

It also sends the largest batches that are allowed. To time a larger night, set CALLS, QUEUES, and
QUEUES_EACH, which is how many of them each agent is on.
"""
import os

from harness import ADMIN, event, phone_key, post, running_server, send, timed

CALLS = int(os.environ.get("CALLS", 18_000))
QUEUES = int(os.environ.get("QUEUES", 50))
QUEUES_EACH = int(os.environ.get("QUEUES_EACH", 3))
CLIENTS, AGENTS = 10, 300
NIGHT_SECONDS = 9 * 3600


def night_events():
    """A quarter of the calls are late, and a tenth are transferred to the next queue."""
    for n in range(CALLS):
        call, agent, arrived = f"call-{n}", f"agent-{n % AGENTS}", n * NIGHT_SECONDS / CALLS
        answered = arrived + (45 if n % 4 == 0 else 10)
        queues = [f"q{(n % AGENTS + i) % QUEUES}" for i in range(QUEUES_EACH)]
        yield event(1, arrived, "queued", call=call, queue=queues[0])
        yield event(2, answered, "answered", call=call, agent=agent)
        if n % 10 == 0:
            yield event(3, answered + 10, "transferred", call=call, queue=queues[1])
            yield event(4, answered + 20, "answered", call=call, agent=agent)
        yield event(5, answered + 30, "hung_up", call=call)
        for i, status in enumerate(["on_call", "wrap_up", "available"]):
            yield event(f"{n}.{i}", answered + 15 * i, "agent_status", agent=agent, status=status, queues=queues)


def set_up():
    for n in range(CLIENTS):
        send("PUT", f"/clients/c{n}", ADMIN, {
            "queues": [f"q{i}" for i in range(n, QUEUES, CLIENTS)],
            "clock": {"offset_minutes": 120 * n - 480},
            "day_starts_at": "00:00",
            "rules": {
                "prompt_within_seconds": 20,
                "short_hang_ups": {"under_seconds": 5, "count_as": "excluded"},
                "callbacks": {"count_as": "excluded"},
            },
            "staffed_statuses": ["available"],
        })
    send("PUT", "/shifts/night", ADMIN, {"clock": {"offset_minutes": 480}, "starts_at": "22:00", "ends_at": "07:00"})


def check_reports():
    path = "/shifts/night/days/2026-02-01"
    shift = timed("the shift", lambda: send("GET", path + "?interval_minutes=15", ADMIN))
    assert shift["total"]["answering"]["incoming"] == CALLS
    assert shift["total"]["answering"]["prompt_percent"] == 75
    for interval in shift["intervals"]:
        flow = interval["queue"]
        came = flow["waiting_at_start"] + flow["arrived_new"] + flow["arrived_by_transfer"]
        assert came == flow["left_answered"] + flow["waiting_at_end"], flow

    # The first caller finds nobody at work.
    shortfalls = timed("its shortfalls", lambda: send("GET", path + "/shortfalls?interval_minutes=15", ADMIN))
    assert shortfalls["intervals"][0]["queues"][0]["queue"] == "q0"

    # Nobody signs off, so an agent's last status is listed if it began before the shift ended.
    statuses = (it for it in night_events() if it["type"] == "agent_status")
    changed_later = {it["agent"] for it in statuses if it["at"] >= shift["total"]["end"]}
    forgotten = {f"agent-{n}" for n in range(AGENTS)} - changed_later
    assert sorted(it["agent"] for it in shift["long_statuses"]) == sorted(forgotten)
    assert shortfalls["long_statuses"] == shift["long_statuses"]

    days = [f"/clients/c{n}/days/2026-02-0{day}?interval_minutes=15" for n in range(CLIENTS) for day in (1, 2)]
    reports = timed(f"{len(days)} clients' days", lambda: [send("GET", day, ADMIN) for day in days])
    assert sum(report["total"]["answering"]["incoming"] for report in reports) == CALLS


def check_largest_batches(phone):
    earlier = -30 * 86400

    def long(name):
        return str(name).rjust(100, "x")

    def transfer(call, n):
        return event(long(n), earlier + n, "queued", call=long(call), queue=long(n))

    def status(n, queues):
        queues = [f"{n}.{i}" for i in range(queues)]
        return event(n, earlier, "agent_status", agent=long(n), status="away", queues=queues)

    timed("1,000 new calls", lambda: post(phone, (transfer(n, n) for n in range(1000))))
    timed("a call of 1,000 transfers", lambda: post(phone, (transfer("one", n) for n in range(1000))))
    timed("a megabyte of statuses", lambda: post(phone, (status(n, 200) for n in range(500))))
    assert len(send("GET", "/calls/" + long("one"), ADMIN)["rebuilt"]["waits"]) == 1000
    timed("their shift", lambda: send("GET", "/shifts/night/days/2026-01-02", ADMIN))
    send("POST", "/events", phone, {"events": [status(n, 0) for n in range(1001)]}, 400)


with running_server():
    set_up()
    phone = phone_key()
    timed(f"posting {CALLS} calls", lambda: post(phone, night_events()))

with running_server():
    check_reports()
    check_largest_batches(phone)
