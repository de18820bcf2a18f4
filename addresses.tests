// Shows the addresses with a space between them.
fn found(text: Str) -> Text {
  addresses_in(text).map(((start, end)) => text.bytes[start..end].utf8_lossy()).join(" ")
}

test "a web address begins at any of four prefixes, in either case" {
  prefix = each("http://", "https://", "ftp://", "www.", "HTTP://", "hTtPs://", "FtP://", "WwW.")
  expect found("see{prefix}a/é?b=(c), then") == "{prefix}a/é?b=(c),"
  expect found(prefix) == prefix
  expect found("http:/a https//a ftp:/a ftps://a ww.a www,a httpſ://a ｗww.a").is_empty()
}

test "a web address runs to any whitespace, and past what only looks like it" {
  for space in " \t\r\n\u{b}\u{85}\u{a0}\u{2028}\u{3000}".chars {
    expect found("www.a{space}b{space}www.c") == "www.a www.c"
  }

  // The last two have the bytes of U+0085 and U+00A0 in them.
  for other in "\u{200b}\u{ad}\u{feff}Åà".chars { expect found("www.a{other}b") == "www.a{other}b" }
}

test found {
  ""                        => ""
  "wwww.a"                  => "www.a"
  "http://www.a/http://b"   => "http://www.a/http://b"
  "(a.B_1%+-@c-d.E2_f)"     => "a.B_1%+-@c-d.E2"
  "éa@b.cé"                 => "éa@b.cé"
  "é@b.c a@b.é"             => "é@b.c a@b.é"
  "東a@b.c東"               => "a@b.c"
  "’'a'@b.c'"               => "'a'@b.c"
  "a@b.c. a@.1 .@b..c"      => "a@b.c. a@.1 .@b..c"
  "@b.c 東@b.c a@ a@b a@b." => ""
  "a@b.-c a@b.東 a@b_.c"    => ""
  "a@b@c.d@e.f"             => "b@c.d c.d@e.f"
  "a@www.b/c"               => "a@www.b www.b/c"
  "awww.b@c.d"              => "www.b@c.d awww.b@c.d"
}

test "an accent may be in a name or a domain, but isn't the letter that a full stop needs" {
  expect found("\u{300}@\u{36f}.a\u{301}") == "\u{300}@\u{36f}.a\u{301}"
  expect found("a@b.\u{301}c \u{483}@b.c").is_empty()
}
