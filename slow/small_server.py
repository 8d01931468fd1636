#!/usr/bin/env python3
"""Has a small server take as much of a day as it will, and then close it, in each of the ways that
closing can need memory. It takes about 20 minutes."""
import itertools
from datetime import timedelta
from clocked_server import DAY, NOON, Site, random_page, running


def long_trail(visitor, start):
    """One visit, which has the most views of the longest pages."""
    times = (start + timedelta(minutes=n) for n in range(1_000))
    return [{"visitor": visitor, "url": random_page(2_040), "at": at.isoformat()} for at in times]


def long_names(batch, start):
    """Many visitors, each with a page and a source of their own that are as long as can be."""
    return [
        {
            "visitor": f"{batch}-{n}",
            "url": f"{random_page(2_048)}?utm_source={random_page(253)}",
            "at": start.isoformat(),
        }
        for n in range(1_000)
    ]


def many_pages(batch, start):
    """The most totals, whose indexes fill the store's caches after a few days."""
    return [
        {"visitor": f"{batch}-{n}", "url": random_page(120), "at": start.isoformat()}
        for n in range(1_000)
    ]


def large_sketches(visitor, start):
    """The most visits. Every visitor sees the same pages, so each total's sketch gets large."""
    return [
        {
            "visitor": visitor,
            "url": f"/{n:0400}?utm_source={n % 46}",
            "at": (start + timedelta(minutes=31 * (n % 46), seconds=n // 46)).isoformat(),
        }
        for n in range(1_000)
    ]


def fill(site, batch_of, start):
    accepted = 0
    for batch in itertools.count():
        status, receipt = site.try_post(batch_of(f"v{batch}", start))
        assert status in (200, 507), receipt
        accepted += receipt.get("accepted", 0)
        if status == 507 or receipt["refused"]:
            return accepted


def check(memory, batch_of, days=1, goals=0, seconds=120):
    with running(memory) as server:
        busy, other = Site(server, "ann"), Site(server, "bo")
        for goal in range(goals):
            busy.add_goal(f"g{goal}", [{"page": "/", "below": True}])

        for day in range(days):
            yesterday = NOON + (day - 1.5) * DAY
            accepted = fill(busy, batch_of, yesterday)
            query = f"from={yesterday.date()}&to={yesterday.date()}&goal={'g0' if goals else ''}"
            before = busy.report(query)
            assert before["total"]["views"] == accepted > 25_000, accepted
            server.set_clock(yesterday + 2 * DAY)
            server.finish_jobs(seconds)
            other.post([{"visitor": "a", "url": "/"}])
            assert busy.report(query) == {**before, "is_final": True}

        print(f"ok: {memory} closed {batch_of.__name__}", flush=True)


def check_purge(memory):
    with running(memory) as server:
        site = Site(server, "ann")
        assert fill(site, long_trail, NOON - 1.5 * DAY) > 25_000
        assert server.call(site.path, token=site.token, method="DELETE")[0] == 204
        server.finish_jobs(120)
        print(f"ok: {memory} purged a site", flush=True)


check("256M", long_trail)
check("200M", long_trail, days=4)
check("200M", long_names, days=4)
check("200M", many_pages, days=6, seconds=300)
check("200M", large_sketches, goals=20, seconds=900)
check_purge("200M")
