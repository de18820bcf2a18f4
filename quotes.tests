// Each quotation as it's written, with a | between them.
fn quoted(text: Str) -> Text {
  quotations_in(text).map(pair => text.slice(pair.open, pair.close + 1) else never).join("|")
}

test "quotes pair up in order, whatever stands between them" {
  expect quoted(`é"a b"c"-""""d"`) == `"a b"|"-"|""|"d"`
  expect quoted(each("", "\n", "'a' “b”")) == ""
}

test "a line with an odd number of quotes has no quotations" {
  expect quoted(each(`"`, `"a"5"`)) == ""
}

test "a line has no quotations if whitespace is just inside one of its quotes" {
  space = each(" ", "\t", "\r", "\u{a0}", "\u{2028}", "\u{3000}")
  expect quoted("\"a\"\"{space}b\"\"c\"") == "" and quoted("\"a\"\"b{space}\"\"c\"") == ""
  expect quoted("\"a\"\"{space}\"") == ""
  expect quoted("{space}\"a\"{space}") == `"a"`
}

test "each line is paired by itself" {
  expect quoted("\"a\"\n\"b\"5\"\r\n\"c\"\n\n\" d\"\n\"e\"") == `"a"|"c"|"e"`
  expect quoted("\"a\nb\"") == ""
}

test "only a line feed ends a line" {
  text = "\"a{each("\r", "\u{b}", "\u{c}", "\u{85}", "\u{2028}", "\u{2029}")}b\""
  expect quoted(text) == text
}
