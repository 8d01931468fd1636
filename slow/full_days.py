#!/usr/bin/env python3
"""Fills a site's quota day after day, on the 1G that README.md advises, and then asks for reports
on single days. It takes about 20 minutes."""
from concurrent.futures import ProcessPoolExecutor
from clocked_server import DAY, NOON, Site, random_page, running


def check_reports(site, date, pages):
    for by in ["date", "source", "channel", "page", "entry_page"]:
        row_count = pages if by.endswith("page") else 1
        for offset in {0, row_count // 2, row_count - 1}:
            report = site.report(f"from={date}&to={date}&by={by}&offset={offset}&limit=1000")
            assert report["total"]["views"] == pages and report["row_count"] == row_count
            assert len(report["rows"]) == min(1_000, row_count - offset)


def check(days, batches, page_size, query=""):
    with running("1G") as server:
        busy, other = Site(server, "ann"), Site(server, "bo")
        for day in range(days):
            server.set_clock(NOON + day * DAY)
            server.finish_jobs()
            for batch in range(batches):
                urls = {f"{day}-{batch}-{n}": random_page(page_size) + query for n in range(1_000)}
                busy.post([{"visitor": visitor, "url": url} for visitor, url in urls.items()])

            other.post([{"visitor": "a", "url": "/"}])

        assert [row["views"] for row in busy.report("by=date")["rows"]] == [batches * 1_000] * days
        for day in [0, days - 3, days - 1]:  # The first two have closed.
            check_reports(busy, (NOON + day * DAY).date(), batches * 1_000)

        print(f"ok: {days} days of pages of {page_size} bytes", flush=True)


with ProcessPoolExecutor() as pool:
    for run in [
        pool.submit(check, days=12, batches=63, page_size=2_000),
        pool.submit(check, days=8, batches=1_000, page_size=120),
        # With the shortest source, and pages of a size that wastes the most memory in a report.
        pool.submit(check, days=10, batches=984, page_size=129, query="?utm_source=a"),
    ]:
        run.result()
