#!/usr/bin/env python3
"""Fills a site's quota day after day, on the 1G that README.md advises. It takes about 20 minutes."""
from clocked_server import DAY, NOON, Site, random_page, running


def check(days, batches, page_size):
    with running("1G") as server:
        busy, other = Site(server, "ann"), Site(server, "bo")
        for day in range(days):
            server.set_clock(NOON + day * DAY)
            server.finish_jobs()
            for batch in range(batches):
                visitors = (f"{day}-{batch}-{n}" for n in range(1_000))
                busy.post([{"visitor": each, "url": random_page(page_size)} for each in visitors])

            other.post([{"visitor": "a", "url": "/"}])

        assert [row["views"] for row in busy.report("by=date")["rows"]] == [batches * 1_000] * days
        print(f"ok: {days} days of pages of {page_size} bytes", flush=True)


check(days=12, batches=63, page_size=2_000)
check(days=8, batches=1_000, page_size=120)
