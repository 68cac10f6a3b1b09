// Web addresses in one spelling, so that sites and pages can be compared.

import bytes { Bytes }
import url

pub type Address {
  // The scheme, the host and any unusual port, as in "https://www.example.org".
  pub readonly origin: Text,
  // The host without "www.". All the addresses of a site share one turn to be fetched.
  pub readonly site: Text,
  pub readonly path: Text,
  pub readonly query: Text? = none,
  pub readonly fragment: Text? = none,
}

pub Address is Bytes

// Reads an http or https address. One with a user name is refused, since a bot shouldn't sign in
// with what it finds in an article.
pub fn Address.parse(text: Str) -> Address? {
  repaired = try url.repair(text)
  parts = try url.parse(repaired)
  scheme = try parts.normalized_scheme()
  host = try parts.normalized_host()
  if parts.userinfo is not none { return none }

  usual_port: u16 = match scheme {
    "http" => 80
    "https" => 443
    else => return none
  }

  port = parts.port else usual_port
  Address {
    origin: if port == usual_port { "{scheme}://{host}" } else { "{scheme}://{host}:{port}" },
    site: host.trim_prefix("www."),
    path: if parts.path.is_empty() { "/" } else { url.remove_dot_segments(parts.path) },
    query: parts.query,
    fragment: parts.fragment,
  }
}

// What to fetch, which leaves out the fragment.
pub fn Address.fetch_url(self) -> Text {
  if @query is some(query) { "{@origin}{@path}?{query}" } else { "{@origin}{@path}" }
}

// What to cite, which includes the fragment.
pub fn Address.citation_url(self) -> Text {
  if @fragment is some(fragment) { "{@fetch_url()}#{fragment}" } else { @fetch_url() }
}

// Follows a Location header. As in a browser, the fragment is kept unless the header has its own.
pub fn Address.follow(self, location: Str) -> Address? {
  if location.is_blank() { return none }
  target = try Address.parse(try url.resolve(@fetch_url(), location.trim()))
  Address { ..target, fragment: target.fragment else @fragment }
}

pub fn Address.without_fragment(self) -> Address {
  claim result.fragment is none and result.origin == @origin and result.is_same_page(self)

  Address { ..self, fragment: none }
}

pub fn Address.home(self) -> Address { Address { origin: @origin, site: @site, path: "/" } }

// The address of another page in the same folder.
pub fn Address.sibling(self, name: Str) -> Address {
  (folder, _) = @path.trim_suffix("/").cut_last('/')
  Address { origin: @origin, site: @site, path: "{folder}/{name}" }
}

// The address of a page directly in this one's section, if it's inside one. A first part with a
// digit is no section, since it's often a story's number. The digits of an escape don't count.
pub fn Address.in_section(self, name: Str) -> Address? {
  [section, _, ..] = @parts() else return none
  spelled = section.bytes.percent_decode() else section.bytes
  if spelled.any(b => b.is_digit()) { return none }
  Address { origin: @origin, site: @site, path: "/{section}/{name}" }
}

pub fn Address.is_secure(self) -> Bool { @origin.starts_with("https:") }

// Whether the two differ at most in their scheme, port, "www.", query and fragment.
pub fn Address.has_same_path(self, other: Address) -> Bool {
  @site == other.site and @path == other.path
}

// Whether the two differ at most in their scheme, port, "www." and fragment.
pub fn Address.is_same_page(self, other: Address) -> Bool {
  @has_same_path(other) and @query == other.query
}

// Whether this has the name of `cited` as a part of its path, and its query if it has one. The name
// is the last part of a path, so "/" has none to keep.
pub fn Address.keeps_name_of(self, cited: Address) -> Bool {
  name = stem_of(cited.parts().last() else return false)
  (cited.query is none or @query == cited.query) and @parts().any(part => stem_of(part) == name)
}

fn Address.parts(self) -> List<Str> { @path.split('/').filter(part => not part.is_empty()) }

fn stem_of(part: Str) -> Text { part.cut_last('.').0.lower_ascii() }

// Whether this is spelled like a home page, as "/", "/index.php" and "/en-us/home" are. The query
// is ignored, because sites add one such as "?from=404" when they send a visitor home.
pub fn Address.looks_like_home(self) -> Bool {
  claim if @path == "/" { result }

  @path == "/" or @path.lower_ascii().split('/').all(is_home_segment)
}

const home_names: List<Text> = ["index", "default", "home", "homepage", "main", "start", "welcome"]

fn is_home_segment(segment: Str) -> Bool {
  (name, _) = segment.cut('.')
  segment.is_empty() or is_language(segment) or home_names.any(home_name => home_name == name)
}

// Accepts forms such as "en", "pt-br" and "pt_br".
fn is_language(segment: Str) -> Bool {
  segment.split_in(ascii_set("-_"))
    .all(part => part.size == 2 and part.bytes.all(b => b.is_letter()))
}
