fn page(address: Str) -> Text { page_of(address, "example.com") }

test "every spelling of a page has the same name" {
  address = each(
    "/docs/intro",
    " /docs/intro/ ",
    "//docs//intro",
    "/docs/./old/%2e%2E/intro",
    "/../docs/%69ntro",
    "/docs/intro;jsessionid=SECRET",
    "https://example.com/docs/intro?token=SECRET#top",
    "https://example.com/docs/intro#a?b",
    "https://example.com/docs/intro?q=100% <odd>\t",
    "HTTP://ann:SECRET@WWW.Example.COM.:8080/docs/intro",
  )

  expect page(address) == "/docs/intro"
}

expect page("https://example.com") == "/" and page("https://example.com?a=/b") == "/"
expect page("/Docs") == "/Docs"
expect page("/café") == "/caf%C3%A9" and page("/caf%c3%a9") == "/caf%C3%A9"
expect page("/a%2Fb/100%/x y/@ann") == "/a%2Fb/100%25/x%20y/@ann"
expect page("http://Blog.example.com/post/") == "https://blog.example.com/post"

test "another site's address is refused" {
  host = each("other.org", "notexample.com", "example.com.evil.org", "example.com@evil.org")
  expect page("https://{host}/") fails :other_site
}

test "what isn't a web address is refused" {
  address = each("", "docs", "?a=b", "ftp://example.com/", "https:///a", "https://exa mple.com/")
  expect page(address) fails :bad_address
}

test "an address is refused as bad unless every character of its host may be in one" {
  for byte in 0..=255 {
    mark = Char(u8(byte))
    if mark is '/' | '?' | '#' | '@' { continue }  // These end a host, or a login before one.
    address = "https://a{mark}b.example.com/x"
    if mark is 'a'..='z' | 'A'..='Z' | '0'..='9' | '-' | '_' | '.' {
      expect page(address) == address.lower_ascii()
    } else {
      expect page(address) fails :bad_address
      expect page("https://other.org{mark}x/") fails :bad_address
    }
  }
}

test "only the cleaned name has to be short" {
  longest = "/" + "a".repeat(max_page_size - 1)
  expect page("{longest}?{"q".repeat(9_000)}") == longest
  expect page("{longest}a") fails :address_too_long
}

const pieces: List<Text> = [
  "/", ".", "..", "%", "2e", "2F", "3F", "25", "?", "#", ";", "é", " ", "a", "://", "@", "\\",
]

test "a name has no query, and cleaning it again changes nothing" (picks: List<u8>, tail: Text) {
  var address = each("/", "https://example.com", "https://www.blog.example.com/")
  for pick in picks { address += pieces[pick % pieces.size] }
  name = page(address + tail) catch _ { return }
  expect not name.has('?') and not name.has('#')
  expect page(name) == name
}
