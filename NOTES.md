# Notes

## What must always hold
These are in the words of a site's owner.

1. Every view that was accepted is counted once, in exactly one visit, even after a crash.
2. My figures don't depend on the order in which views arrived. From its first date on, a goal's don't
   depend on whether it or the views came first. A late view that bridges two visits joins them, and
   neither is a bounce any longer.
3. A day that the server accepted closes without my help. Closing changes none of its figures, with or
   without a goal, and nothing changes them afterward.
4. Once a day has closed, only totals and sketches are left of its visitors.
5. Someone who comes on several days is one visitor, and a number of visitors is always labeled as an
   estimate.
6. A visit counts at most once at each step of a goal, however many of the step's pages it saw, and
   only if it reached the step before, so conversions never exceed visits.
7. Making, changing or deleting a goal changes no other goal's figures, and no report without a goal.
8. Only I and the guests I've invited can see my site's figures and goals. Only my servers can add to
   the figures, and only I can manage the site, its goals and their steps.
9. Where there's a join code, nobody gets an account without it.
10. Anyone who joins can be invited by the name that they joined with.
11. No text that a visitor's browser supplied keeps another view in its batch from being counted.
12. No view is accepted that takes my site's day over its quota, even after a crash or with several
    senders at once.
13. With the memory that README.md advises, my site's full days never put off anyone's views, however
    long the server has run.

## Other rules
### Members and sites
- A join code is compared exactly, with its case and spaces. A `code` that isn't text, or a body that
  can't be read, counts as no code.
- A member has at most 100 sites, and a site has at most 100 guests and 100 keys.
- A site's domain and time zone can't be changed. Nobody checks that its owner controls the domain.
- An invitation needs no consent. It takes effect at once, and lasts until the guest is removed or
  leaves. An owner can tell from it whether a name is a member's, unless it's an email address.
- A stranger gets 404 for a site, and a guest gets 403 for what only the owner may do. For a new goal,
  those come before a 400, which comes before a 409. For a step's `also`, they come before the 404 for
  an unknown goal or step, which comes before a 400.

### Views
- A page is its path, without a query, a fragment, `;` parameters, dot segments or extra slashes, and
  with one spelling of its escapes. Its case is kept. A site whose pages differ only by `?id=` has to
  send other addresses for them.
- The scheme, the port and `www.` make no difference to a page. One on a subdomain is named by its
  whole address, as in `https://blog.example.com/post`, and one on any other host is refused.
- `utm_source` makes a view a campaign's, whatever its referrer. It's kept in lower case, up to 253
  bytes. Otherwise a source is a known site's name or the referrer's host, or else `(direct)`,
  `(internal)` or, if the referrer can't be read, `(unknown)`.
- A visitor's ID has 1 to 256 bytes, and a cleaned page up to 2,048. A view may be dated up to 5
  minutes ahead of the server's clock.
- Two identical views are two views. Only an idempotency key marks a repeat. A site's key may use
  2,000,000 of those in 24 hours, and then gets 429.
- A site has at most 1,000,000 views a day, and 1,000 a day from one visitor.
- Quotas are per site, so a member who fills the disk with many sites' days, or the memory with their
  goals, can give everyone 507.
- A new `SITE_DAY_BYTES` applies at once to the days that are open, and takes back no view. Views that
  were saved before there was a quota in bytes count as nothing.
- Even a small batch can get 413, since each accepted view saves its visitor's whole day again.

### Visits and days
- Midnight in the site's time zone ends a visit, and so does a pause of over 30 minutes. What follows
  is a new visit, usually from `(internal)`.
- A bounce is a visit of exactly one view, so a page that's loaded twice isn't one.
- A visit's entry is its earliest view. In a tie, the channel that README.md lists first wins, and
  then the page and the source's name, in the order of their bytes.
- Only the clock closes a day with no views, so setting the clock back reopens it. A day that had views
  stays closed.
- An open day keeps a hash of each ID, under a secret of the site's. The store's files can hold what
  was removed for a day longer, as a day closes or a site or a goal is deleted. Backups aren't erased.

### Goals
- A step of `/` with `below` matches every page of the site's own host, and none on a subdomain.
- A page in `also` is kept even if `below` already covers it, or another step has it. A null `also` is
  invalid.
- A day counts by the `also` lists that stood at its closing time, even if the server was down then or
  is still working through its visits. So one report may count its days by different lists.
- A goal's `first_date` can be in the future, if today has views from before there were goals, or the
  clock was set back. A report on it with no `to` then gets 400 until that date.

### Reports
- Rows by page are ranked by views, and the others by visits, except that dates are in order. A day
  with no matching views has no row. `bounce_rate` is null where there were no visits.
- An empty `goal=` is no goal, as an empty filter is no filter.
- `page=` and `source=` take a name with any mark in its host or its tag, such as a `;`, since old
  data may have one.
- A day with no views is final once the server has saved a time at or after its closing, which it does
  every minute. Until then its first view may still be being saved.
- A report that would take over a minute or 1 GiB is refused, so ask for fewer days. So is one that
  doesn't fit in the memory that's free, as when several large ones run at once.
