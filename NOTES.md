# Notes

## Open questions about the spec
- **Does a visit go on past midnight?** Here it doesn't: midnight in the site's own time zone ends
  every visit, as a long pause does. Otherwise a view in an open day could change a closed one.
- **How long is a long pause?** Over 30 minutes. A pause of exactly 30 minutes doesn't split a visit.
- **When does a day close?** 24 hours after it ends. A view for a closed day is refused.
- **Is a page that's loaded twice a single-page visit?** Here it isn't. A bounce is a visit of
  exactly one view.
- **Is a query part of a page?** Here it isn't, since queries often hold tokens and email addresses.
  So a site whose pages differ only by `?id=` has to send other addresses for them.

## What must always hold
1. Every view that was accepted is counted once, in exactly one visit, even after a crash.
2. My figures don't depend on the order in which views arrived. A late view that bridges two visits
   joins them, and neither is a bounce any longer.
3. Closing a day changes none of its figures, and nothing changes them afterward.
4. Once a day has closed, only totals and sketches are left of its visitors.
5. Someone who comes on several days is one visitor, and a number of visitors is always labeled as an
   estimate.
6. Only I and the guests I've invited can see my site's figures. Only my servers can add to them, and
   only I can manage the site.
