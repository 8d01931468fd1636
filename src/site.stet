// A site whose traffic is counted.
import ./calendar { Calendar }

// A host name in lower case, without "www.".
pub type Domain = Text where is_domain(it)

// A site never changes, since another time zone would move the bounds of days that are stored.
pub data Site {
  owner: Text,
  domain: Domain,
  time_zone: Text,
  visitor_key: [u8; 16],  // The secret under which its visitors' IDs are hashed.
}

pub fn Site.calendar(self) -> Calendar {
  Calendar.of(@time_zone) else panic("a site's time zone was checked when it was registered")
}

fn is_domain(text: Str) -> Bool {
  text.size <= 253 and Url.host_kind(text) is some(:name) and text == bare_host(text)
}

// Gives one spelling to the names that a site usually answers to.
pub fn bare_host(host: Str) -> Text {
  lower = host.lower_ascii()
  var rest = lower.trim_end_chars(".")
  while rest.strip_prefix("www.") is some(shorter) { rest = shorter }
  rest
}

expect bare_host("WWW.Example.com.") == "example.com"
expect is_domain("example.com") and not is_domain("https://example.com") and not is_domain("")
