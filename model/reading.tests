// How the model reads a text, going by README.md and NOTES.md. It looks characters up in a list
// that was written by hand, so it shares neither the package's code nor Unicode's tables.

pub type Kind = small | capital | caseless | digit

// Each visible character beyond ASCII that's part of a word, and the letters that it's looked up
// by.
const known_characters: List<(Text, Text, Kind)> = [
  ("é", "é", :small),
  ("e\u{301}", "é", :small),
  ("É", "é", :capital),
  ("E\u{301}", "é", :capital),
  ("q\u{323}\u{307}", "q\u{323}\u{307}", :small),
  ("Q\u{307}\u{323}", "q\u{323}\u{307}", :capital),
  ("ß", "ss", :small),
  ("ẞ", "ss", :capital),
  ("ś", "ś", :small),
  ("s\u{301}", "ś", :small),
  ("ſ", "s", :small),
  ("ﬀ", "ff", :small),
  ("ﬃ", "ffi", :small),
  ("İ", "i\u{307}", :capital),
  ("ς", "σ", :small),
  ("Σ", "σ", :capital),
  ("ǅ", "ǆ", :capital),
  ("東", "東", :caseless),
  ("ー", "ー", :caseless),
  ("한", "한", :caseless),
  ("\u{1112}\u{1161}\u{11ab}", "한", :caseless),
  ("क्षि", "क्षि", :caseless),
  ("စား", "စား", :caseless),
  ("〇", "〇", :caseless),
  ("٣", "٣", :digit),
]

// The only whitespace that the model's texts have.
pub const whitespace = [" ", "\t", "\r", "\n", "\u{a0}", "\u{2028}"]

// One visible letter or digit, and whatever stands between it and the next one.
pub data Character { shape: Text, key: Text, kind: Kind, after: Text = "" }

pub data Reading { before: Text = "", characters: List<Character> = [] }

fn first_character(text: Str) -> Character? {
  for (shape, key, kind) in known_characters {
    if text.starts_with(shape) { return Character { shape, key, kind } }
  }

  kind: Kind = match text[0] {
    'a'..='z' => :small
    'A'..='Z' => :capital
    '0'..='9' => :digit
    else => return none
  }

  Character { shape: text.first_bytes(1), key: text.first_bytes(1).lower_ascii(), kind }
}

// Keep this parameter a Text. A thorough run repeats each test with the Str arguments altered at
// random, and some come out far longer. Each letter doubles the divisions that the model lists, so
// it would run out of memory. A Text is never altered.
pub fn Reading.new(text: Text) -> Reading {
  var reading = Reading {}, rest: Str = text
  while not rest.is_empty() {
    if first_character(rest) is some(character) {
      rest = rest.trim_prefix(character.shape)
      reading.characters.push(character)
    } else if rest.next_char() is some(mark) {
      count = reading.characters.size
      edit marks = if count == 0 { reading.before } else { reading.characters[count - 1].after }
      marks.push_char(mark)
    }
  }

  reading
}

// What stands between this character and the next, or none if it's the last.
fn Reading.between(self, at: Int) -> Str? {
  if at + 1 == @characters.size { return none }
  @characters[at].after
}

fn Reading.touches_next(self, at: Int) -> Bool { @between(at) is some("" | "\u{ad}") }

pub fn Reading.is_apostrophe_after(self, at: Int) -> Bool { @between(at) is some("'" | "’") }

// The number of times in a row that s or S is written, going back from this character.
pub fn Reading.run_of_s(self, at: Int) -> Int {
  if @characters[at].shape is not "s" | "S" { return 0 }
  if at > 0 and @characters[at - 1].after.is_empty() { 1 + @run_of_s(at - 1) } else { 1 }
}

pub fn Reading.may_go_on(self, at: Int) -> Bool { @touches_next(at) or @is_apostrophe_after(at) }

pub fn Reading.may_pair(self, at: Int) -> Bool {
  @may_go_on(at) or @characters[at].after.chars.all(char => whitespace.has("{char}"))
}

pub fn Reading.is_in_number(self, at: Int) -> Bool {
  @touches_next(at) and @characters[at].kind is :digit and @characters[at + 1].kind is :digit
}

pub fn Reading.is_hint_after(self, at: Int) -> Bool {
  if not @touches_next(at) { return false }
  (here, next) = (@characters[at].kind, @characters[at + 1].kind)
  if here is :digit or next is :digit { return here != next }
  next is :capital
    and (here is not :capital or @touches_next(at + 1) and @characters[at + 2].kind is :small)
}

// The characters from `first` to `last`, including both.
pub data Word { first: Int, last: Int }

pub fn Reading.key(self, word: Word) -> Text {
  @characters[word.first..word.last + 1].map(character => character.key).join("")
}

pub fn Reading.hints_in(self, word: Word) -> Int {
  var hints = 0
  for at in word.first..word.last {
    if @is_hint_after(at) { hints += 1 }
  }

  hints
}

// The words, if each goes on for as long as it may.
pub fn Reading.whole_words(self) -> List<Word> {
  var words = List<Word>(), first = 0
  for last in 0..@characters.size {
    if @may_go_on(last) { continue }
    words.push(Word { first, last })
    first = last + 1
  }

  words
}

// Every way to divide the characters from `first` on.
pub fn Reading.divisions(self, first: Int = 0) -> List<List<Word>> {
  if first == @characters.size { return [[]] }
  var all = List<List<Word>>()
  for last in first..@characters.size {
    start: List<Word> = [Word { first, last }]
    for rest in @divisions(last + 1) { all.push(start + rest) }
    if not @may_go_on(last) { break }
  }

  all
}

// Writes the text with a | for each space that this division inserts.
pub fn Reading.with_bars(self, words: [Word], space_punctuation: Bool) -> Text {
  var text = @before
  for at, character in @characters {
    text.add(character.shape)
    if not words.any(word => word.last == at) or at + 1 == @characters.size {
      text.add(character.after)
    } else if @may_go_on(at) {
      text.add("{character.after}|")
    } else if space_punctuation {
      text.add(punctuation_with_bar(text, character, @characters[at + 1]))
    } else {
      text.add(character.after)
    }
  }

  text
}

// The text has a ” by now for each “ that closes. See quoting.tests.
const closing_marks = `,;:!?.…)]}”` + "\u{60c}\u{61b}\u{61f}\u{964}\u{965}"
const opening_marks = `([{“„¿¡`

fn punctuation_with_bar(written: Str, left: Character, right: Character) -> Text {
  marks = left.after
  closing = Text.from_chars(marks.char_list().filter(mark => closing_marks.chars.has(mark)))
  opening = Text.from_chars(marks.char_list().filter(mark => opening_marks.chars.has(mark)))
  if closing + opening != marks { return marks }
  if left.kind is :digit and right.kind is :digit { return marks }
  if marks == "." {
    starts_sentence = right.kind is :capital and left.kind is not :capital
    is_address = written.replace("|", "").lower_ascii().ends_with("www")
    if not starts_sentence or is_address { return marks }
  }

  "{closing}|{opening}"
}
