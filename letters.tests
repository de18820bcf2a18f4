fn keys(text: Str) -> Text { Text.from_chars(letters_of(text).map(letter => letter.key)) }

fn gaps(text: Str) -> Text {
  letters_of(text).map(letter => "{letter.gap.name}").join(" ")
}

test keys {
  ""            => ""
  "#Go 2 it!"   => "go2it"
  "STRAẞE"      => "strasse"
  "ﬁne"         => "fine"
  "Cafe\u{301}" => "café"
  "東京🗼"      => "東京"
}

test gaps {
  "ab c"        => "plain space stop"
  " a\u{a0}\nb" => "space stop"
  "a-b, c."     => "stop stop stop"
  "aßb"         => "plain inside plain stop"
  "\u{d4e} a"   => "stop"
}

test "a space goes before a whole character, and only where there's none" {
  expect letters_of("#e\u{301}ß c").map(letter => letter.space_at) == [some(4), none, none, none]
}

test "any text can be read, and its last letter ends a word" (text: Text) {
  expect letters_of(text).last_items(1).all(letter => letter.gap is :stop)
}

test "capitals and digits are hints" {
  expect gaps("aBc") == "hint plain stop" and gaps("éÉ") == "hint stop"
  expect gaps("ABCd") == "plain hint plain stop" and gaps("AB c") == "plain space stop"
  expect gaps("a12B") == "hint in_number hint stop" and gaps("ب٣٤") == "hint in_number stop"
}

test "a word may go on past an apostrophe or a soft hyphen between two letters" {
  expect gaps(each("o'B", "o’B")) == "apostrophe stop" and gaps("a\u{ad}b") == "plain stop"
  expect gaps("'a' b''c") == "stop stop stop"
}

test "an apostrophe may end a plural if the text before it ends in a single s" {
  expect gaps(each("as'b", "AS’B", "śs'b", "s\u{ad}s'b")) == "plain plural stop"
  expect gaps(each("ss'b", "Ss'b", "aś'b", "as\u{301}'b", "aſ'b")) == "plain apostrophe stop"
  expect gaps("ß'b") == "inside apostrophe stop" and gaps("s's'b") == "plural plural stop"
}

test "a soft hyphen hides no hint" {
  expect gaps(each("A\u{ad}Bc", "AB\u{ad}c")) == "hint plain stop"
}
