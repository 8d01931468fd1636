fn classify(referrer: Str, page_address: Str = "/") -> Text {
  source = source_of(page_address, referrer, "example.com")
  "{source.channel.name}: {source.name}"
}

expect classify(each("", " ", "-")) == "direct: (direct)"

expect classify(each("https://www.example.com/a", "http://blog.example.com"))
  == "internal: (internal)"

expect classify(each("https://www.Google.com/", "https://google.de", "https://google.co.uk/?q=a b"))
  == "search: google"

expect classify("https://uk.search.yahoo.com/") == "search: yahoo"
expect classify("https://l.facebook.com/l.php?u=x") == "social: facebook"

expect classify(each("https://mail.google.com/mail", "android-app://com.google.android.gm/"))
  == "email: gmail"

expect classify("https://ann:SECRET@www.other.org/private?SECRET") == "referral: other.org"
expect classify(each("nonsense", "https://", "about:blank")) == "referral: (unknown)"

test "a host that only looks like a known one is a referral" {
  host = each("google.evil.org", "notgoogle.com", "docs.google.com", "example.com.evil.org")
  expect classify("https://{host}/") == "referral: {host}"
}

test "a campaign's tag outranks the referrer" {
  expect classify("https://google.com", "/?a=1&utm_source=Spring+News#x") == "campaign: spring news"
  expect classify("https://google.com", each("/?utm_source=+", "/#?utm_source=a"))
    == "search: google"
  expect classify("", "/?utm_source={"é".repeat(200)}") == "campaign: {"é".repeat(126)}"
}

test "nothing that's joined to a tagged link changes its source" (tag: Text, secret: Text) {
  link = "/?utm_source={tag.percent_encode()}"
  joint = each("?", ";", "%3F", "%3b", "&", "#")
  referrer = each("", "https://google.com")
  expect classify(referrer, link + joint + secret) == classify(referrer, link)
}

test "any view has a source, with a name that a filter can ask for" (tag: Text, referrer: Text) {
  name = source_of("/?utm_source={tag}", each("", "https://") + referrer, "example.com").name
  expect 1 <= name.size <= max_name_size and source_name(name) == name
}

test "a referrer's host is its source only if every character of it may be in a host" {
  for byte in 0..=255 {
    mark = Char(u8(byte))
    if mark is '/' | '?' | '#' | '@' { continue }  // These end a host, or a login before one.
    is_allowed = mark is 'a'..='z' | 'A'..='Z' | '0'..='9' | '-' | '_' | '.'
    for host in ["{mark}a.org", "a{mark}b.org", "other.org{mark}x"] {
      expect classify("https://{host}/")
        == "referral: {if is_allowed { host.lower_ascii() } else { "(unknown)" }}"
    }

    expect (classify("https://a{mark}b.example.com/") == "internal: (internal)") == is_allowed
  }
}

test "only an IPv6 address may be in brackets" {
  expect classify("https://[::FFFF:1.2.3.4]:80/") == "referral: [::ffff:1.2.3.4]"
  host = each("[abc]", "[v1.secret]", "[::1%25secret]", "[::1;a=b]", "[::1]secret", "[1.2.3.4]")
  expect classify("https://{host}/") == "referral: (unknown)"
}
