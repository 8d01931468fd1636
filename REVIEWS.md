# Reviews

## 7 January 2027, second review, at 2389a21
All on the built server, with its clock moved by a wrapper. The program is the same as in the review
below, so its two bugs still stand.

### Bugs
**1. A member whose name is an email address can never be invited.**
- Input: join as `bo@example.com`, which gets 200. They can log in and add sites. Then have another
  member post `{"name": "bo@example.com"}` to `/sites/ID/guests`.
- Right: 201, and the guest sees the report. README.md says that the route "invites a member by `name`",
  and NOTES.md that an invitation "takes effect at once". Neither rules out such a name.
- Seen: 400, `name: must be a member's`, though joining with that name again gets 409. The member gets
  404 for the report, and no route changes a name. It's the same for `bo@home`, with or without a join
  code, and after a restart. `bo.smith` and `@bo` can be invited.

**2. With the memory that README.md advises, a full site puts off everyone's views after a few days.**
- Input: start with `STET_MEMORY=1G`, and give two members a site each, with no goals. Each day at noon,
  post 63,000 views to the first, each with its own visitor, its own random page of 2,000 bytes and no
  referrer. Move the clock on a day, let the day that's due finish closing, and repeat.
- Right: every batch gets 200. Each day is within its quota, and only two are open. README.md's sum for
  those is about 320 MB, well under half of memory, and it says to allow 1G for a site that fills its days.
- Seen: the first three days were taken whole, and the first 507 came on the fourth. On each day from
  the seventh to the twelfth, the site stopped at 52,000 to 61,000 views despite a minute of retries,
  and the other member's site got 507 too. On the twelfth that lasted the 10 minutes that I watched,
  while `/healthz` said ok. A restart cleared it.
- With a million different pages of 120 bytes a day, days five to seven stopped at 896,000, 869,000 and
  738,000 views. On the seventh, the other site was let in again a minute later. A million views a day
  over the same 100,000 pages ran for nine days without stopping.

### For the owner to decide
- **A valid batch can get 500, which README.md doesn't tell senders about.** Each batch had a view of a
  120-byte page from the same 1,000 visitors. From about the 430th, a few got 500 `unsure`, "it may have
  been done", in three runs of four. A retry with the same idempotency key was counted once.
- **Views without `at` lose their order within a batch.** One visitor's `/pricing` and then `/checkout`
  gave the entry page `/checkout`. That follows NOTES.md's rule for ties, but README.md's examples leave
  `at` out, and don't warn of it.
- A misspelled report parameter, such as `gaol=buy`, is ignored, while a misspelled JSON field gets 400.
- `web.facebook.com`, `de.linkedin.com`, `pinterest.de` and `outlook.office365.com` count as referrals.

### Tried, and found right
- Each data file missing, cut short, emptied or with a bit flipped, after a kill and after a clean stop.
  The server refused to start, said `damaged`, or gave the right figures. The exception is a journal
  whose last 200 bytes were cut after a kill, which lost its last view, as an unfinished write would.
- Data behind a link, a second server on the same data, and a limit on file size while views were posted
  and while a day closed. No view was lost or counted twice, nor by 32 overlapping posts of one key.
- 4,500 views of random broken text, escapes and control characters. Filtering by each of the 3,400
  rows' pages and sources gave that row's figures, before and after closing.
- Deleting a site with 500,000 closed pages, which took under 30 s and didn't slow another site. Its
  pages left the files within a day, as a small site's did through restarts.
- Deleting an account with 100 sites, each with 100 guests, 100 keys and 20 of the largest goals.
- Sixteen reports at once on a million pages. Most were put off, and another site's views weren't.
- Odd member names, domains, time zones and report parameters.

## 7 January 2027, at 9a7c8da
All on the built server, with its clock moved by a wrapper so that days really closed.

### Bugs
**1. A small server that has filled can't close its day, and then takes nobody's views.**
- Input: start with `STET_MEMORY=256M`, and give two members a site each, with no goals. For the first,
  post batches of 1,000 views dated yesterday, a minute apart. Each batch is one new visitor, and each
  view has its own page of 2,040 bytes. The 53rd batch gets 507, at 106 MB of the day's quota of 128.
  Let the day's closing time pass, and post one view to the second site.
- Right: the day closes and the view gets 200. NOTES.md says that the other half of memory is kept
  "for closing days, which frees it", and rule 4 that a closed day keeps only totals and sketches.
- Seen: every view got 507 for the 8 minutes that I watched, while the log repeated `closing is stuck
  … it ran out of memory` 237 times. So the day's visitors stayed, though its report said `is_final`
  and `/healthz` said ok. It's the same at 200M, the size that test/full_memory.stet uses. A restart
  cleared it at 256M, and at 200M it took two. At 300M, or with 200 views a visitor, it recovered by itself.

**2. With the memory that README.md advises, a full site can't get one day's report by page.**
- Input: start with `STET_MEMORY=1G` and one site. Post a million views for yesterday and a million for
  today, each with its own visitor and its own page of 97 bytes, from a referrer's host of 31. All are
  accepted. Ask for `by=page&limit=1`, with `from` set to today.
- Right: 200. README.md says to allow 1G for a site that fills its days, and NOTES.md that a report is
  refused at a minute or 1 GiB, and to ask for fewer days. This is one day, and takes 1.4 s at 2G.
- Seen: 507 `over_memory`, once the report had used about 350 MB, and again after a restart. So did
  `by=entry_page`. Totals and `by=source` worked.

### For the owner to decide
NOTES.md names the first three as gaps.
- **A move that's noticed late loses sales, with no warning.** With a sale on the new page on each of
  2, 3 and 4 March, a PUT on the 4th got 200, and the days then had 0, 1 and 1 conversions. Neither
  the reply nor the report says which days the new list missed. The ticket asks for "visits already posted".
- **A clock that's briefly ahead costs a site the rest of its day.** After the server had run for
  seconds with its clock over three days ahead, a site with views that day had its next ones refused as
  `day_closed`. A site with none took a view for a day that had been reported as final.
- **One site can put off everyone's views.** Besides filling memory, closing a day of 62,000 long pages
  gave another member's site 507 for about 6 s, on a 512M server that had room before.
- A referrer of `https://other.org;token=abc` is kept whole as a source's name, and a `url` of
  `//ann:secret@example.com/x` whole as a page's.
- A site can show more visitors than visits: 2,000 visitors with one visit of two views each gave
  estimates from 1,970 to 2,051.

### Tried, and found right
- About 7,000 reports against a model of my own, with filters, rows, goals and changed steps, over weeks
  of late, tied, repeated and simultaneous views, through kills and daylight saving in five time zones.
  Havana differed from my model only because the server's time zone data is newer.
- Changing a step, deleting a goal and deleting a site while 400,000 views closed, with ten kills.
- A month of 100,000 views a day over 50,000 pages: the slowest report took 7 s, and the estimate of
  visitors was 1.1% low.
- Odd and 4 MB addresses, referrers, tags and times, the ends of the calendar, and the limits on keys
  and goals.
- A guest, a stranger and another site's key on the sites' routes, and deleting an account.
