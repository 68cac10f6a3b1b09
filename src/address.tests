fn address(text: Str) -> Address { Address.parse(text) else panic("not an address: {text}") }

fn spelling(text: Str) -> Text? { Address.parse(text)?.citation_url() }

test spelling {
  "HTTP://Example.ORG:80"            => "http://example.org/"
  "https://example.org.:443/a/../b"  => "https://example.org/b"
  "https://example.org:8443/a?x=1#p" => "https://example.org:8443/a?x=1#p"
  " https://example.org/Zürich 1 "   => "https://example.org/Z%C3%BCrich%201"
  "http://[::1]:81/a"                => "http://[::1]:81/a"
  ""                                 => none
  "example.org/a"                    => none
  "ftp://example.org/a"              => none
  "https://ann:pw@example.org/"      => none
  "https://example.org/a\nb"         => none
}

test "a site is the same under any scheme, port, case or www" {
  text = each("http://example.org", "https://WWW.Example.org./a", "http://example.org:8080/b")
  expect address(text).site == "example.org"
}

fn followed(location: Str) -> Text? {
  address("https://example.org/a/b?q=1#part").follow(location)?.citation_url()
}

test followed {
  "c"                   => "https://example.org/a/c#part"
  "../c#other"          => "https://example.org/c#other"
  "//other.org"         => "https://other.org/#part"
  "/x|y"                => "https://example.org/x%7Cy#part"
  ""                    => none
  "javascript:alert(1)" => none
}

fn sibling_of(path: Str) -> Text { address("https://example.org{path}").sibling("new").path }

test sibling_of {
  "/"        => "/new"
  "/a?q=1"   => "/new"
  "/a/b.pdf" => "/a/new"
  "/a/b/"    => "/a/new"
}

fn in_section_of(path: Str) -> Text? {
  address("https://example.org{path}").in_section("new")?.path
}

test in_section_of {
  "/story/1?q=1#p"    => "/story/new"
  "/story/123/title/" => "/story/new"
  "//story//1"        => "/story/new"
  "/städte/1"         => "/st%C3%A4dte/new"
  "/"                 => none
  "/story"            => none
  "/story//?q=/1"     => none
  "/456/title"        => none
  "/v2/story/title"   => none
  "/v%32/title"       => none
}

fn keeps_name(cited: Str, new: Str) -> Bool {
  address("https://other.org{new}").keeps_name_of(address("https://example.org{cited}"))
}

test keeps_name {
  "/story/Big-Flood.html", "/2020/big-flood/" => true
  "/story/7//", "/7.PHP/big-flood"            => true
  "/a.tar.gz", "/a.tar.xz"                    => true
  "/story/7#top", "/7?from=old#end"           => true
  "/view.php?id=5", "/view?id=5"              => true
  "/view.php?id=5", "/view.php"               => false
  "/view.php?id=5", "/view.php?ID=5"          => false
  "/view.php?id=5", "/view?id=5&a=b"          => false
  "/view.php?id=5", "/gone?id=5"              => false
  "/story/7", "/story/"                       => false
  "/story/7", "/story/17"                     => false
  "/story/7", "/7-big-flood"                  => false
  "/story/7", "/in?to=/story/7"               => false
  "/story/7", "/gone#/story/7"                => false
  "/a.tar.gz", "/a.zip"                       => false
  "/Ä", "/ä"                                  => false
  "/.profile", "/gone/"                       => false
  "/", "/front/"                              => false
  "/?p=1", "/story/?p=1"                      => false
}

fn is_home(path: Str) -> Bool { address("https://example.org{path}").looks_like_home() }

test is_home {
  ""                 => true
  "//"               => true
  "/?from=404"       => true
  "/#/gone"          => true
  "/a/.."            => true
  "/Default.aspx"    => true
  "/en/"             => true
  "/pt-BR/home.html" => true
  "/news/index.html" => false
  "/en/story"        => false
  "/12"              => false
  "/homeland"        => false
}

test "an address reads back from its own spelling" (rest: Text) {
  if Address.parse("https://example.org/{rest}") is some(parsed) {
    expect Address.parse(parsed.citation_url()) == parsed
  }
}
