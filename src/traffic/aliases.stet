// Keeps long pages out of the keys of stored totals.
//
// The store reads a file's index whole, and that has a key for every few KB of rows. With pages of
// 2 KB in the keys, the indexes would leave a small server no memory to close a day.
part of traffic

// This and the form of an alias are part of the stored keys, so they can't change.
const max_page_in_key = 256

type AliasKey = (Text, Date, Text)  // the site's id, the date and the alias

// A short page is its own alias. No page begins with a `#`.
fn alias_of(page: Str) -> Text {
  if page.size <= max_page_in_key { page } else { "#{codec.hex(sha256.sha256(page))}" }
}

fn with_page(key: TotalKey, page: Str) -> TotalKey { (key.0, key.1, key.2, page, key.4, key.5) }

// Returns the key to save this total under, and records the page of a new alias.
fn Traffic.shorten(edit self, total: TotalKey) -> TotalKey {
  alias_key: AliasKey = (total.0, total.1, alias_of(total.3))
  if alias_key.2 != total.3 and not @long_pages.has(alias_key) {
    @long_pages.insert(alias_key, total.3)
  }

  with_page(total, alias_key.2)
}

// Returns none if the stored key has the page itself, or has no page.
fn Traffic.long_page_of(self, stored: TotalKey) -> Text? {
  if not stored.3.starts_with("#") { return none }
  @long_pages.get((stored.0, stored.1, stored.3)) else panic("an alias is saved with its page")
}
