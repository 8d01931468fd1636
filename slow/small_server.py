#!/usr/bin/env python3
"""Has a small server take as much of a day as it will, and then close it."""
from datetime import timedelta
from clocked_server import DAY, NOON, Site, random_page, running

YESTERDAY = NOON - 1.5 * DAY


def long_trail(visitor):
    times = (YESTERDAY + timedelta(minutes=n) for n in range(1_000))
    return [{"visitor": visitor, "url": random_page(2_040), "at": at.isoformat()} for at in times]


def check(memory):
    with running(memory) as server:
        busy, other = Site(server, "ann"), Site(server, "bo")
        accepted = 0
        while True:
            status, receipt = busy.try_post(long_trail(f"v{accepted}"))
            assert status in (200, 507), receipt
            accepted += receipt.get("accepted", 0)
            if status == 507 or receipt["refused"]:
                break

        query = f"to={YESTERDAY.date()}"
        before = busy.report(query)
        assert before["total"]["views"] == accepted > 25_000
        server.set_clock(YESTERDAY + 2 * DAY)
        server.finish_closing(seconds=120)
        other.post([{"visitor": "a", "url": "/"}])
        assert busy.report(query) == {**before, "is_final": True}
        print(f"ok: {memory} closed {accepted} views", flush=True)


check("256M")
check("200M")
