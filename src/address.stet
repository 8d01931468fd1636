// Cleans the address of a page view, so that each page has one name, and that name holds nothing
// that came in a query, a fragment or a login.
import url
import ./site { bare_host }

const max_page_size = 2_048

// The bytes that a page's name shows as they are. It escapes all others.
const plain_bytes =
  ascii_set("abcdefghijklmnopqrstuvwxyzABCDEFGHIJKLMNOPQRSTUVWXYZ0123456789-._~!$&'()*+,=:@")

// The bytes that a host may have, once it's in lower case.
const host_bytes = ascii_set("abcdefghijklmnopqrstuvwxyz0123456789-_.")

// A URL's host may also have marks such as `;` and `=`, and so carry a token. Only a filter allows
// those, to find a name that was saved with one.
pub type Hosts = plain | with_marks

pub type Unusable = bad_address | other_site | address_too_long

// Returns the page's name, which is a path such as "/docs/intro", or on a subdomain an address such
// as "https://blog.example.com/post". `address` is a whole URL, or a path on the site's domain.
pub fn page_of(address: Str, domain: Str, hosts: Hosts = :plain) -> Text {
  bare = without_query(address.trim())
  var page = "", path = bare
  if not bare.starts_with("/") {
    link = split(bare, hosts) else fail Unusable.bad_address
    if link.scheme is not "http" | "https" { fail Unusable.bad_address }
    if not is_within(link.host, domain) { fail Unusable.other_site }
    if link.host != domain { page = "https://{link.host}" }
    path = link.path
  }

  page += clean_path(path)
  if page.size > max_page_size { fail Unusable.address_too_long }
  page
}

// The scheme is in lower case, and the host is as `bare_host` spells it.
pub data Link { scheme: Text, host: Text, path: Str }

// Only the part before the path has to be well formed, since a visitor may type anything after it.
pub fn split(address: Str, hosts: Hosts = :plain) -> Link? {
  bare = without_query(address)
  (scheme, rest) = bare.cut_text("://")
  origin_size = scheme.size + "://".size + (try rest).find_or_end('/')
  origin = try url.parse(bare[..origin_size])
  host = bare_host(try origin.normalized_host())
  if hosts is :plain and not is_plain(host) { return none }
  Link { scheme: try origin.normalized_scheme(), host, path: bare[origin_size..] }
}

fn is_plain(host: Str) -> Bool {
  if host.starts_with("[") { return Url.host_kind(host) is some(:v6(_, _)) }
  host.bytes.all(byte => host_bytes.has(byte))
}

// Whether `host` is `domain` or one of its subdomains.
pub fn is_within(host: Str, domain: Str) -> Bool {
  host.strip_suffix(domain) is some(front) and (front.is_empty() or front.ends_with("."))
}

pub fn parameter(address: Str, name: Str) -> Text? {
  url.find_param(try address.cut('#').0.cut('?').1, name)
}

fn without_query(address: Str) -> Str { address.cut('#').0.cut('?').0 }

fn clean_path(path: Str) -> Text {
  var segments = List<Text>()
  for written in path.split('/') {
    // Some servers put a session id after a semicolon.
    segment = respell(written.cut(';').0)
    match segment {
      "" | "." => {}
      ".." => _ = segments.pop()
      else => segments.push(segment)
    }
  }

  "/" + segments.join("/")
}

fn respell(segment: Str) -> Text {
  var spelled = ""
  for byte in segment.bytes.percent_decode_lenient() {
    if plain_bytes.has(byte) {
      spelled.push(byte)
    } else {
      spelled.add("%{byte.hex(2).upper_ascii()}")
    }
  }

  spelled
}
