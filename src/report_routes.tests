import tasks
import server/scenarios { Reply, TestClient, becomes_true, move_clock, set_disk_fault, wait }
import ./scenes {
  add_server, add_site, post_views, rows_of, set_clock, sign_up, total_of, view_of, with_server,
}
import ./site { sample_site }

with scenarios

// Returns the path of the site's report.
fn site_with_views(owner: TestClient) -> Text {
  site = add_site(owner)
  _ = post_views(add_server(owner, site), [
    `{"visitor":"a","url":"/","at":"2027-02-28T12:00:00Z"}`,
    view_of("a", "01T08:00", "/blog/", "https://www.google.de/"),
    view_of("a", "01T08:05", "/pricing", "https://example.com/blog/"),
    view_of("b", "01T08:00", "/blog?utm_source=News"),
    view_of("c", "01T07:00", "/blog", "https://bing.com/"),
    view_of("c", "01T07:10", "/pricing", "https://example.com/blog"),
    view_of("c", "01T07:20", "/pricing", "https://example.com/pricing"),
  ])

  "{site}/report"
}

test "a report has rows by date, page, entry page, source or channel" {
  with_server(() => {
    ann = sign_up("ann")
    path = site_with_views(ann)
    expect total_of(ann.get(path)) == "7 4 2 ~3" and rows_of(ann.get(path)).is_empty()
    expect rows_of(ann.get("{path}?by=date")) == ["2027-02-28 1 1 1 ~1", "2027-03-01 6 3 1 ~3"]
    expect rows_of(ann.get("{path}?by=page"))
      == ["/blog 3 3 1 ~3", "/pricing 3 0 0 ~2", "/ 1 1 1 ~1"]
    expect rows_of(ann.get("{path}?by=entry_page")) == ["/blog 3 3 1 ~3", "/ 1 1 1 ~1"]
    expect rows_of(ann.get("{path}?by=channel"))
      == ["search 5 2 0 ~2", "campaign 1 1 1 ~1", "direct 1 1 1 ~1"]
    some_sources = ann.get("{path}?by=source&offset=1&limit=2")
    expect rows_of(some_sources) == ["search bing 3 1 0 ~1", "search google 2 1 0 ~1"]
    expect some_sources.int_at("row_count") == 4 and total_of(some_sources) == "7 4 2 ~3"
    expect rows_of(ann.get("{path}?by=source&offset=9")).is_empty()
  })
}

test "filters narrow a report, alone or together" {
  with_server(() => {
    ann = sign_up("ann")
    path = site_with_views(ann)
    for (query, total) in [
      ("from=2027-03-01", "6 3 1 ~3"),
      ("to=2027-02-28", "1 1 1 ~1"),
      ("from=0000-01-01&to=9999-12-31", "7 4 2 ~3"),
      ("from=2027-01-01&to=2027-01-02", "0 0 0 ~0"),
      ("page=https://www.example.com/blog/", "3 3 1 ~3"),
      ("source=Google", "2 1 0 ~1"),
      ("channel=search&page=/pricing", "3 0 0 ~2"),
      ("channel=social&source=google", "0 0 0 ~0"),
    ] {
      expect total_of(ann.get("{path}?{query}")) == total
    }

    for query in [
      "from=2027-03-02", "to=0000-01-01", "page=blog", "by=city", "limit=0", "offset=-1",
    ] {
      expect ann.get("{path}?{query}").status() == 400
    }
  })
}

test "a badly joined link's secret isn't part of its source" {
  with_server(() => {
    ann = sign_up("ann")
    site = add_site(ann)
    tags = ["news?token=abc", "News;id=7", "news+%3Ftoken%3Dabc", "?token=1", "at%26t"]
    views = tags.map(tag => view_of(tag, "01T09:00", "/?utm_source={tag}"))
    expect post_views(add_server(ann, site), views).int_at("accepted") == 5
    expect rows_of(ann.get("{site}/report?by=source"))
      == ["campaign news 3 3 3 ~3", "direct (direct) 1 1 1 ~1", "campaign at&t 1 1 1 ~1"]
  })
}

test "a filter asks for the whole of a name, which may have been saved before tags were cut" {
  name = each("news?token=abc", "news;id=7")
  wanted = Wanted { from: none, to: none, page: none, source: name, channel: none, by: none }
  expect question_of(wanted, sample_site(), Moment.epoch()).source == name
}

fn range_of(report: Reply) -> Text { "{report.text_at("from")} {report.text_at("to")}" }

test "a report's default range is the 30 days up to today in the site's time zone" {
  (time_zone, at, range) = each(
    ("UTC", "01T23:59", "2027-01-31 2027-03-01"),
    ("Pacific/Honolulu", "01T09:59", "2027-01-30 2027-02-28"),
    ("Pacific/Kiritimati", "01T10:00", "2027-02-01 2027-03-02"),
  )

  with_server(() => {
    ann = sign_up("ann")
    site = add_site(ann, time_zone: time_zone)
    server = add_server(ann, site)
    set_clock(at)
    _ = post_views(server, [`{"visitor":"a","url":"/"}`])
    report = ann.get("{site}/report")
    expect range_of(report) == range and total_of(report) == "1 1 1 ~1"
    expect range_of(ann.get("{site}/report?to=2026-12-30")) == "2026-12-01 2026-12-30"
  })
}

test "a report has 100 rows by default, and 1,000 at most" {
  with_server(() => {
    ann = sign_up("ann")
    site = add_site(ann)
    _ = post_views(
      add_server(ann, site),
      List.filled_by(101, i => view_of("a", "01T08:00", "/{i}")),
    )
    path = "{site}/report?by=page"
    expect ann.get(path).int_at("rows.size") == 100
    expect ann.get("{path}&limit=1000").int_at("rows.size") == 101
    expect ann.get("{path}&limit=1001").status() == 400
  })
}

test "a late view joins two visits, and the bounces are corrected" {
  with_server(() => {
    ann = sign_up("ann")
    site = add_site(ann)
    server = add_server(ann, site)
    _ = post_views(server, [
      view_of("a", "01T07:00", "/first", "https://google.com"),
      view_of("a", "01T07:50", "/last", "https://t.co/x"),
    ])

    expect total_of(ann.get("{site}/report")) == "2 2 2 ~1"
    _ = post_views(server, [view_of("a", "01T07:25", "/middle")])
    expect rows_of(ann.get("{site}/report?by=source")) == ["search google 3 1 0 ~1"]
    expect rows_of(ann.get("{site}/report?by=entry_page")) == ["/first 1 1 0 ~1"]
  })
}

test "midnight ends a visit in the site's own time zone, and not in UTC" {
  with_server(() => {
    ann = sign_up("ann")
    site = add_site(ann, time_zone: "America/New_York")
    _ = post_views(add_server(ann, site), [
      `{"visitor":"a","url":"/","at":"2027-02-28T23:55:00Z"}`,
      view_of("a", "01T00:05"),
      view_of("a", "01T04:55"),
      view_of("a", "01T05:05"),
    ])

    expect rows_of(ann.get("{site}/report?by=date"))
      == ["2027-02-28 3 2 1 ~1", "2027-03-01 1 1 1 ~1"]
  })
}

test "a day takes late views until 24 hours after it ends in its time zone, and then closes" {
  (time_zone, last_minute, closing) = each(
    ("UTC", "02T23:59", "03T00:00"),
    ("Asia/Tokyo", "02T14:59", "02T15:00"),
    ("America/New_York", "03T04:59", "03T05:00"),
  )

  with_server(() => {
    ann = sign_up("ann")
    site = add_site(ann, time_zone: time_zone)
    (server, path) = (add_server(ann, site), "{site}/report?to=2027-03-01")
    views = [view_of("a", "01T08:00")]
    expect post_views(server, views).int_at("accepted") == 1

    set_clock(last_minute)
    expect post_views(server, views).int_at("accepted") == 1
    expect ann.get(path).json_at("is_final") == "false"
    expect ann.get("{add_site(ann, time_zone: time_zone)}/report?to=2027-03-01").json_at("is_final")
      == "false"

    set_clock(closing)
    expect post_views(server, views).text_at("refused.0.reason") == "day_closed"
    expect ann.get(path).json_at("is_final") == "true" and total_of(ann.get(path)) == "2 1 0 ~1"
  })
}

// A long stall of the disk would block a scene's only core, so this moves the clock instead.
test "a report isn't final while a view that came just in time is being saved, however slowly" {
  is_first_view = each(false, true)
  (stall, to) = each((0s, "01"), (2m, "01"), (1h, "01"), (30h, "01"), (30h, "02"))
  with_server(() => {
    ann = sign_up("ann")
    site = add_site(ann)
    (server, path) = (add_server(ann, site), "{site}/report?to=2027-03-{to}")
    views = [view_of("a", "01T08:00")]
    if not is_first_view { _ = post_views(server, views) }
    set_clock("02T23:59")
    wait(55s)

    // The day closes in 2 s, and a save takes 5 and the stall.
    set_disk_fault(:slow(5s))
    (receipt, meanwhile) = tasks.all(
      () => post_views(server, views),
      () => {
        wait(1s)
        move_clock(stall)
        wait(2s)
        ann.get(path)
      },
    )

    set_disk_fault(:ok)
    expect receipt.int_at("accepted") == 1
    expect becomes_true(2m, () => ann.get(path).json_at("is_final") == "true")
    expect total_of(meanwhile) != total_of(ann.get(path))
    expect meanwhile.json_at("is_final") == "false"
  })
}

test "a day with no views is final within a minute of closing, and not before" {
  with_server(() => {
    ann = sign_up("ann")
    path = "{add_site(ann)}/report?to=2027-03-01"
    set_clock("02T23:59")
    wait(55s)
    expect ann.get(path).json_at("is_final") == "false"
    wait(1m)
    expect ann.get(path).json_at("is_final") == "true"
  })
}

test "a closed day keeps its figures, whatever fails as it closes" {
  set_time_limit(120s)
  with_server(() => {
    ann = sign_up("ann")
    path = "{site_with_views(ann)}?to=2027-03-01&by=page"
    before = ann.get(path)
    expect before.json_at("is_final") == "false"
    simulate(() => {
      move_clock(48h)
      wait(3s)
    })

    expect becomes_true(2m, () => ann.get(path).json_at("is_final") == "true")
    after = ann.get(path)
    expect rows_of(after) == rows_of(before) and total_of(after) == "7 4 2 ~3"
  })
}

test "visitors across closed and open days are a merged estimate, and not a sum" {
  with_server(() => {
    ann = sign_up("ann")
    site = add_site(ann)
    server = add_server(ann, site)

    // Each day has 1,200 visitors, and half of them came the day before. That's 2,400 in all.
    for day in 0..3 {
      if day > 0 { move_clock(24h) }
      for first in [day * 600, day * 600 + 600] {
        views = List.filled_by(600, i => view_of("v{first + i}", "0{day + 1}T08:00"))
        expect post_views(server, views).int_at("accepted") == 600
      }
    }

    expect becomes_true(
      1m,
      () => ann.get("{site}/report?to=2027-03-01").json_at("is_final") == "true",
    )
    expect post_views(server, [view_of("late", "01T08:00")]).text_at("refused.0.reason")
      == "day_closed"
    report = ann.get("{site}/report")
    expect report.int_at("total.visits") == 3_600 and report.json_at("is_final") == "false"

    // This allows four standard errors.
    expect 2_246 <= report.int_at("total.unique_visitors.estimate") <= 2_554
  })
}

test "a message spells a date as a report does" {
  for number in 20_820..21_185 {
    date = Date.from_day_number(number)
    expect "{in_sentence(date)}" == "{date}"
  }
}

test "a visitor's day that takes several steps to close keeps its figures, whatever fails" {
  set_time_limit(120s)
  with_server(() => {
    ann = sign_up("ann")
    site = add_site(ann)
    _ = scenes.add_goal(ann, site, "buy", ["/0", "/2"])
    views = List.filled_by(450, i => view_of("a", "01T0{i / 150}:00", "/{i % 3}"))
    expect post_views(add_server(ann, site), views).int_at("accepted") == 450
    path = "{site}/report?to=2027-03-01&by=page&goal=buy"
    before = rows_of(ann.get(path))
    expect before[0] == "/0 150 3 0 ~1 [3, 3] ~1"
    simulate(() => {
      move_clock(48h)
      wait(3s)
    })

    expect rows_of(ann.get(path)) == before
    wait(2m)
    expect ann.get(path).json_at("is_final") == "true" and rows_of(ann.get(path)) == before
  })
}

test "views without a time tie within their batch, so their order doesn't choose the entry page" {
  with_server(() => {
    set_clock("02T12:00")
    ann = sign_up("ann")
    site = add_site(ann)
    _ = post_views(add_server(ann, site), [
      `{"visitor":"a","url":"/pricing"}`,
      `{"visitor":"a","url":"/checkout"}`,
      `{"visitor":"b","url":"/pricing","at":"2027-03-02T11:00:00Z"}`,
      `{"visitor":"b","url":"/checkout","at":"2027-03-02T11:00:01Z"}`,
    ])

    expect rows_of(ann.get("{site}/report?by=entry_page"))
      == ["/checkout 2 1 0 ~2", "/pricing 2 1 0 ~2"]
  })
}

test "a visit and a day's closing go by real time on the day that the clocks go forward" {
  with_server(() => {
    set_clock("14T12:00")
    ann = sign_up("ann")
    site = add_site(ann, time_zone: "America/New_York")
    server = add_server(ann, site)
    _ = post_views(server, [
      `{"visitor":"a","url":"/","at":"2027-03-14T01:50:00-05:00"}`,
      `{"visitor":"a","url":"/","at":"2027-03-14T03:10:00-04:00"}`,
    ])

    expect rows_of(ann.get("{site}/report?by=date")) == ["2027-03-14 2 1 0 ~1"]
    late = [view_of("b", "14T12:00")]
    set_clock("16T03:59")
    expect post_views(server, late).int_at("accepted") == 1
    set_clock("16T04:00")
    expect post_views(server, late).text_at("refused.0.reason") == "day_closed"
  })
}
