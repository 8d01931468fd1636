// Saves and reads the totals. Their stored keys have a page's alias in place of the page, and only
// this part turns one into the other.
//
// The store reads a file's index whole, and that has a key for every few KB of rows. With pages of
// 2 KB in the keys, the indexes would leave a small server no memory to close a day.
part of traffic

// This and the form of an alias are part of the stored keys, so they can't change.
const max_page_in_key = 256

// A short page itself, or else `#` and the page's hash. No page begins with a `#`. A total from
// before there were aliases has its whole page here, however long.
type Alias = Text

// The site's id, the date, the detail's name, the page's alias, the source's name and the
// channel's.
type StoredKey = (Text, Date, Text, Alias, Text, Text)
type AliasKey = (Text, Date, Alias)

fn alias_of(page: Str) -> Alias {
  if page.size <= max_page_in_key { page } else { "#{codec.hex(sha256.sha256(page))}" }
}

fn stored_key(take total: TotalKey, take alias: Alias) -> StoredKey {
  // Saved totals depend on this order.
  spec given = old total
  claim result == (given.site_id, given.date, given.detail, old alias, given.source, given.channel)

  TotalKey { site_id, date, detail, source, channel, .. } = take total
  (site_id, date, detail, alias, source, channel)
}

// The key of each total that counts this view.
fn stored_keys_of(site_id: Str, date: Date, view: CountedView) -> List<StoredKey> {
  alias = alias_of(view.page)
  Detail.all.map(detail => {
    total = detail.key(site_id, date, view.page, view.source)
    stored_key(total, if detail.has_page { alias[..] } else { "" })
  })
}

fn Traffic.add_to_total(edit self, take total: TotalKey, gain: Tally) {
  alias = alias_of(total.page)
  alias_key: AliasKey = (total.site_id, total.date, alias)
  if alias != total.page and not @long_pages.has(alias_key) {
    @long_pages.insert(alias_key, total.page)
  }

  key = stored_key(total, alias)
  var tally = @totals.get(key) else Tally()
  tally.merge(gain)
  @totals.put(key, tally)
}

// Returns none if the key has the page itself, or has no page.
fn Traffic.long_page_of(self, key: StoredKey) -> Text? {
  (site_id, date, _, alias, _, _) = key
  if not alias.starts_with("#") { return none }
  @long_pages.get((site_id, date, alias)) else panic("an alias is saved with its page")
}

// The total that closing saves under this key, or none for a key from before there were aliases.
fn Traffic.total_saved_as(self, key: StoredKey) -> TotalKey? {
  (site_id, date, detail, alias, source, channel) = key
  if alias.size > max_page_in_key { return none }
  TotalKey { site_id, date, detail, page: @long_page_of(key) else alias, source, channel }
}

// A total that has been read. It has a page and a source if its detail does.
pub type Total {
  pub readonly page: Str?,
  pub readonly source: Source?,
  pub readonly tally: read Tally,
  key: read StoredKey,
}

fn Total.new(key: StoredKey, page: Str, tally: Tally) -> Total {
  (_, _, _, _, name, channel) = key
  Total {
    page: if page.is_empty() { none } else { page },
    source: if channel.is_empty() {
      none
    } else {
      Source { name, channel: channel_named(channel) }
    },
    tally,
    key,
  }
}

fn channel_named(name: Str) -> Channel {
  Channel.from_name(name) else panic("no channel is ever renamed")
}

// Reads a day's totals at one level of detail, for one page or for all.
pub fn Traffic.each_total(
  self,
  site_id: Str,
  date: Date,
  detail: Detail,
  page: Str?,
  take_in: fn(Total),
) {
  wanted = page else {
    for row in @totals.all().under((site_id, date, detail.name)) {
      (key, tally) = (row.key(), row.value())
      (_, _, _, alias, _, _) = key
      long_page = @long_page_of(key)
      take_in(Total(key, if long_page is some(whole) { whole } else { alias }, tally))
    }

    return
  }

  // Totals from before there were aliases are under the page itself, and a day may have both kinds.
  for alias in Set.of([alias_of(wanted), wanted]) {
    for row in @totals.all().under((site_id, date, detail.name, alias)) {
      take_in(Total(row.key(), wanted, row.value()))
    }
  }
}
