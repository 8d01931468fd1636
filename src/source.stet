// Classifies where a view came from. Nothing of a referrer is kept but its host.
import unicode
import ./address { is_within }

const max_name_size = 253

// A case's name is part of the stored keys, so don't rename one.
pub type Channel = campaign | search | social | email | referral | direct | internal

pub data Source { channel: Channel, name: Text }

// Never refuses, since a visitor's browser can send anything as a referrer.
pub fn source_of(page_address: Str, referrer: Str, domain: Str) -> Source {
  tag = tag_in(page_address)
  if not tag.is_empty() { return Source { channel: :campaign, name: tag } }

  // Access logs write a missing referrer as "-".
  if referrer.trim() is "" | "-" { return Source { channel: :direct, name: "(direct)" } }
  link = address.split(referrer.trim()) else return Source { channel: :referral, name: "(unknown)" }
  if is_within(link.host, domain) { return Source { channel: :internal, name: "(internal)" } }
  known_source(link.host) else Source { channel: :referral, name: source_name(link.host) }
}

// Returns "" if there's none. A badly joined link has its other parameters inside the tag. They're
// cut off here and not in `source_name`, since a filter has to find saved names that have them.
fn tag_in(page_address: Str) -> Text {
  written = address.parameter(page_address.trim(), "utm_source") else ""
  source_name(written.cut('?').0.cut(';').0)
}

// Spells a name as it's stored.
pub fn source_name(written: Str) -> Text {
  unicode.trim(unicode.lower(unicode.trim(written)).first_bytes(max_name_size))
}

fn known_source(host: Str) -> Source? {
  (channel, name) = try known_host(without_country(without_device(host)))
  Source { channel, name }
}

// Drops the label that marks a mobile site or a link redirector, as in "l.facebook.com".
fn without_device(host: Str) -> Str {
  match host.cut('.') {
    ("m" | "l" | "lm" | "mobile" | "old" | "out", some(rest)) => rest
    else => host
  }
}

// Turns "google.de", "google.co.uk" and "uk.search.yahoo.com" into their ".com" hosts.
fn without_country(host: Str) -> Text {
  if is_within(host, "search.yahoo.com") { return "search.yahoo.com" }
  (brand, ending) = host.cut('.')
  country = (ending else "").trim_prefix("com.").trim_prefix("co.")
  if brand is "google" | "yandex" and country.size == 2 { "{brand}.com" } else { host }
}

// The reversed names are Android's apps, which send referrers such as "android-app://com.google…".
table known_host(host: Str) -> (Channel, Str)? {
  "google.com" or "com.google.android.googlequicksearchbox" => (:search, "google")
  "bing.com" or "cn.bing.com"                  => (:search, "bing")
  "duckduckgo.com"                             => (:search, "duckduckgo")
  "search.yahoo.com" or "search.yahoo.co.jp"   => (:search, "yahoo")
  "yandex.com" or "ya.ru"                      => (:search, "yandex")
  "baidu.com"                                  => (:search, "baidu")
  "ecosia.org"                                 => (:search, "ecosia")
  "search.brave.com"                           => (:search, "brave")
  "kagi.com"                                   => (:search, "kagi")
  "facebook.com"                               => (:social, "facebook")
  "instagram.com"                              => (:social, "instagram")
  "x.com" or "twitter.com" or "t.co"           => (:social, "x")
  "linkedin.com" or "lnkd.in" or "com.linkedin.android" => (:social, "linkedin")
  "reddit.com"                                 => (:social, "reddit")
  "youtube.com" or "youtu.be"                  => (:social, "youtube")
  "pinterest.com"                              => (:social, "pinterest")
  "tiktok.com"                                 => (:social, "tiktok")
  "bsky.app" or "go.bsky.app"                  => (:social, "bluesky")
  "news.ycombinator.com"                       => (:social, "hacker news")
  "mail.google.com" or "com.google.android.gm" => (:email, "gmail")
  "outlook.live.com" or "outlook.office.com"   => (:email, "outlook")
  "mail.yahoo.com"                             => (:email, "yahoo mail")
  "mail.proton.me"                             => (:email, "proton mail")
  else                                         => none
}
