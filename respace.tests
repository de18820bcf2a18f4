import unicode

const english: List<(Text, Int)> = [
  ("the", 5000),
  ("a", 2500),
  ("in", 2000),
  ("is", 1000),
  ("i", 900),
  ("it", 900),
  ("at", 500),
  ("here", 150),
  ("no", 250),
  ("now", 150),
  ("where", 100),
  ("nowhere", 10),
  ("new", 150),
  ("york", 20),
  ("love", 60),
  ("cat", 20),
  ("dog", 25),
  ("pen", 10),
  ("island", 15),
  ("land", 30),
  ("this", 500),
  ("test", 30),
  ("fine", 30),
  ("café", 5),
  ("straße", 1),
  ("phone", 30),
  ("top", 40),
  ("songs", 10),
  ("know", 100),
  ("home", 60),
  ("late", 20),
  ("so", 200),
]

const few_words: List<(Text, Int)> = [
  ("the", 500),
  ("new", 200),
  ("girl", 60),
  ("file", 50),
  ("com", 50),
  ("team", 40),
  ("mail", 40),
  ("girls", 30),
  ("boss", 20),
  ("steam", 10),
]

const prose_words: List<(Text, Int)> = [
  ("the", 500),
  ("new", 200),
  ("said", 100),
  ("he", 90),
  ("and", 80),
  ("file", 50),
  ("no", 40),
  ("left", 30),
  ("help", 20),
  ("yes", 10),
]

const contraction_words: List<(Text, Int)> = prose_words + [("a", 25)]

fn restored(text: Str) -> Text { Restorer.new(english).restore(text) }

// Shows each division as its cost, its text and the offsets of its spaces.
fn ranked(
  words: [(Text, Int)],
  text: Str,
  limit: Size = 5,
  space_punctuation: Bool = true,
  split_price: u16 = 0,
  keep: [(Int, Int)] = [],
  keep_addresses: Bool = false,
) -> List<Text> {
  restorer = Restorer.new(words)
  found = restorer.divisions(text, limit, space_punctuation, split_price, keep, keep_addresses)
  found.map(division => "{division.cost} {division.text} {division.inserted_at}")
}

// ---- Dividing a text ----

test restored {
  "thisisatest"        => "this is a test"
  "#ilovenewyork"      => "#i love new york"
  "www.thetopdog.com"  => "www.the top dog.com"
  "www.PenIsland.com"  => "www.Pen Island.com"
  "THISISATEST"        => "THIS IS A TEST"
  "thezorblyxishere"   => "the zorblyx is here"
  "aﬁnecafe\u{301}now" => "a ﬁne cafe\u{301} now"
  "DIESTRASSEISHERE"   => "DIE STRASSE IS HERE"
  "ilove🐈thecat"      => "i love🐈the cat"
  ""                   => ""
}

test "a division says what it costs and where its spaces went" {
  restorer = Restorer.new([("é", 2), ("té", 1), ("été", 1)])
  expect restorer.divisions("Été été", 2) == [
    Division { text: "Été été", cost: 400, word_count: 2, inserted_at: [] },
    Division { text: "É té été", cost: 500, word_count: 3, inserted_at: [2] },
  ]
}

test "there are five divisions, unless another number is asked for or there are no more" {
  restorer = Restorer.new(english)
  expect restorer.divisions("nowhere").size == 5
  expect restorer.divisions("nowhere", 0).is_empty()
  expect restorer.divisions("nowhere", 1 << 56).size == 64
  expect restorer.divisions("a").size == 1
}

test "a pair can change the best division" {
  expect restored("itisnowhere") == "it is nowhere"
  restorer = Restorer.new(english, [("now", "here", 50)])
  expect restorer.restore("itisnowhere") == "it is now here"
}

test "a pair applies across any whitespace, but not across a zero-width space" {
  restorer = Restorer.new(prose_words, [("new", "file", 100)])
  (text, cost) = each(("new\u{2028}file", 349), ("new\u{200b}file", 698))
  expect restorer.divisions(text)[0] == Division { text, cost, word_count: 2, inserted_at: [] }
}

test "a pair counts for nothing if either entry has no word, even as a spelling" {
  pair: (Text, Text, Int) = each(("iPhone", "?!", 1), ("?!", "iPhone", 1))
  expect Restorer.new([("iphone", 1)], [pair]).divisions("iPhone")[0].cost == 800
}

test "with no counts, a word is left whole" {
  expect Restorer.new([]).restore("leftalone") == "leftalone"
}

test "a word may be of any length" {
  long = "xy".repeat(500)
  expect restored("the{long}ishere") == "the {long} is here"
  expect Restorer.new([(long, 1)]).restore("{long}{long}") == "{long} {long}"
}

// ---- Keeping the text as it is ----

test "existing spaces stay, even inside a counted word" {
  expect restored("  thecat\t is\r\nno where ") == "  the cat\t is\r\nno where "
  wordless = each(" ", "?!", "\n\n")
  expect restored(wordless) == wordless
}

test "taking out the inserted spaces gives back any text" (text: Text) {
  for space_punctuation in [true, false] {
    found = Restorer.new(english).divisions(text, space_punctuation: space_punctuation)
    expect Set.of(found.map(division => division.text)).size == found.size > 0
    for division in found {
      var bytes = copy division.text.bytes
      for offset in division.inserted_at { expect bytes.remove(offset) == ' ' }
      expect bytes == text.bytes
    }
  }
}

// Characters that join their neighbors into one visible character, and some for them to join.
const joining = "aA1,.('\" \r\n\u{ad}\u{301}\u{200d}\u{fe0f}\u{20e3}\u{600}\u{d4e}\u{e33}\u{ff9e}"
  + "\u{915}\u{94d}\u{93f}\u{1112}\u{1161}\u{11ab}\u{1f1eb}\u{2139}\u{1f469}"

test "no space goes inside a visible character" {
  restorer = Restorer.new([])
  for first in joining.chars {
    for second in joining.chars {
      for third in joining.chars {
        text = "a{first}{second}{third}B"
        for division in restorer.divisions(text, 16) {
          expect division.inserted_at.all(offset => unicode.grapheme_start(text, offset) == offset)
        }
      }
    }
  }
}

// ---- Capitals and digits ----

test "capitals and digits guide the division" {
  expect restored("nowhere") == "nowhere" and restored("NowHere") == "Now Here"
  expect restored("NoWhere") == "No Where" and restored("ZorblyxQuux") == "Zorblyx Quux"
  expect restored("theHTMLTest") == "the HTML Test"
  expect restored("top100songs2027") == "top 100 songs 2027"
  expect Restorer.new([("20", 9), ("27", 9)]).restore("2027") == "2027"
}

test "the counts can outweigh a hint" {
  expect restored("theisLand") == "the is Land" and restored("theteSt") == "the teSt"
  restorer = Restorer.new(english + [("iPhone", 5), ("mp3", 5)])
  expect restorer.restore("newiPhonemp3songs") == "new iPhone mp3 songs"
}

test "an acronym stays whole before a script that has no capitals" {
  restorer = Restorer.new([("の", 50), ("新闻", 5)])
  expect restorer.restore("NHKの") == "NHK の"
  expect restorer.restore("BBC新闻") == "BBC 新闻"
}

test "an acronym splits before small letters, unless it's counted" {
  expect Restorer.new([("a", 9), ("said", 1)]).restore("NASAsaid") == "NAS A said"
  expect Restorer.new([("a", 9), ("said", 1), ("NASA", 1)]).restore("NASAsaid") == "NASA said"
}

// ---- Other scripts ----

test "a script without spaces or capitals is divided too" {
  restorer = Restorer.new([("東京", 5), ("大学", 5), ("の", 20), ("学生", 5)])
  expect restorer.restore("東京大学の学生") == "東京 大学 の 学生"
}

test "a vowel sign is part of its word, even if it's a grapheme of its own" {
  restorer = Restorer.new([("ဆရာ", 4), ("စာ", 2), ("စား", 1), ("ဖတ်", 1)])
  expect restorer.restore("ဆရာစာဖတ်") == "ဆရာ စာ ဖတ်"
  expect restorer.divisions("စာ").map(division => division.cost) == [200]
  expect restorer.divisions("စား").map(division => division.cost) == [300]
}

test "a numeral that's written as a letter is part of its word" {
  expect Restorer.new([("二〇二〇", 1), ("年", 1)]).restore("二〇二〇年") == "二〇二〇 年"
}

test "a raised digit or a word joiner ends a word, and gets no space" {
  text = each("new²file", "new\u{2060}file")
  expect Restorer.new(prose_words).divisions(text)[0]
    == Division { text, cost: 698, word_count: 2, inserted_at: [] }
}

test "words that meet in an Indic conjunct can't be parted" {
  restorer = Restorer.new([("బ్యాంక్", 1), ("ఆఫ్", 1), ("బరోడా", 1)])
  expect restorer.divisions("బ్యాంక్ఆఫ్బరోడా")[0]
    == Division { text: "బ్యాంక్ ఆఫ్బరోడా", cost: 3216, word_count: 2, inserted_at: [21] }
}

test "full-width letters, presentation forms and İ don't match their plain forms" {
  (form, plain) = each(("ｃａｔ", "cat"), ("\u{fefb}", "لا"), ("İzmir", "izmir"))
  restorer = Restorer.new([(plain, 1)])
  expect restorer.divisions(plain)[0].cost == 0 and restorer.divisions(form)[0].cost > 0
}

// ---- Apostrophes ----

test "a word may have an apostrophe, whether or not its entry does" {
  restorer = Restorer.new(english + [("don't", 100), ("cant", 50)])
  expect restorer.restore("idon’tknow") == "i don’t know"
  expect restorer.restore("#idontknow") == "#i dont know"
  expect restorer.restore("ican'tknow") == "i can't know"
  expect restorer.restore("theisland'stopdog") == "the island's top dog"
}

test "a plural possessive keeps its s, and is parted from the next word" {
  expect ranked(few_words, "thegirls'team", 3) == [
    "1070 the girls' team [3, 9]",
    "1170 the girl s'team [3, 7]",
    "2084 the girl s' team [3, 7, 9]",
  ]
  expect ranked(few_words, "thegirls'team", keep: [(3, 13)])[0] == "4014 the girls'team [3]"
  restorer = Restorer.new(few_words)
  expect restorer.divisions("thegirls'team")[0].inserted_at == [3, 9]
  expect restorer.divisions("THEGIRLS’TEAM")[0]
    == Division { text: "THE GIRLS’ TEAM", cost: 1070, word_count: 3, inserted_at: [3, 11] }
}

test "a singular possessive keeps its s, even after ss" {
  expect ranked(few_words, "theboss'steam", 2)
    == ["1478 the boss's team [3, 9]", "2128 the boss' steam [3, 8]"]
  expect ranked(few_words, "thegirl'steam", 2)
    == ["1070 the girl's team [3, 9]", "1970 the girl' steam [3, 8]"]
}

test "the word after a contraction is parted from it" {
  restorer = Restorer.new(contraction_words)
  expect restorer.divisions("he'sanewfile")[0]
    == Division { text: "he's a new file", cost: 1973, word_count: 4, inserted_at: [4, 5, 8] }
  expect restorer.divisions("HE’SANEWFILE")[0]
    == Division { text: "HE’S A NEW FILE", cost: 1973, word_count: 4, inserted_at: [6, 7, 10] }
  expect ranked(contraction_words, "he'sanewfile", 2)[1] == "2888 he'sa new file [5, 8]"
  expect ranked(contraction_words, "he'sa", 2) == ["1269 he's a [4]", "2184 he'sa []"]
}

test "a word that goes on past a contraction still takes its own count" {
  expect ranked(contraction_words + [("he'sa", 5)], "he'sa", 2)[0] == "785 he'sa []"
}

test "a whole contraction, or any other suffix, keeps the price for an apostrophe" {
  expect ranked(contraction_words, "he'llhelp", 2)[0] == "1651 he'll help [5]"
  expect ranked(contraction_words, "O'Sullivanleft", 2)[0] == "4459 O'Sullivan left [10]"
  text = each("he'ear", "he'd've")
  expect ranked(contraction_words, text, 2)[0] == "1417 {text} []"
}

test "a later apostrophe doesn't bring back the price that a word lost past a contraction" {
  expect ranked(contraction_words, "he'sa'b", 2) == ["1619 he's a'b [4]", "2534 he'sa'b []"]
}

test "French elision is split if both parts are counted" {
  expect ranked(prose_words + [("l", 50), ("homme", 5)], "l'homme", 2)
    == ["2043 l' homme [2]", "2205 l'homme []"]
}

test "U+02BC is a letter, and not an apostrophe" {
  expect ranked(prose_words, "he\u{2bc}s", 2) == ["1845 he \u{2bc}s [2]", "2181 he\u{2bc}s []"]
}

// ---- Punctuation ----

test "punctuation gets the space that prose would give it" {
  expect restored("Itislate,sohome.Thecat(adog)ishere!“No,”isit?")
    == "It is late, so home. The cat (a dog) is here! “No,” is it?"
}

test "the punctuation of numbers, addresses and spaced text is left alone" {
  text = each("1,000.5", "12:30", "https://pen.com/a-cat_dog", "U.S.A", "cat@dog.com", "a , cat")
  expect restored(text) == text
}

test "Arabic and Hindi punctuation gets its space, except between digits, and guillemets get none" {
  expect ranked(prose_words, "yes،no؟yes।no")[0] == "2324 yes، no؟ yes। no [5, 9, 15]"
  expect Restorer.new(prose_words).divisions("yes؛no॥yes")[0].text == "yes؛ no॥ yes"
  expect ranked(prose_words, "1،2")[0] == "2262 1،2 []"
  expect ranked(prose_words, "hesaid«no»and")[0] == "1575 he said«no»and [2]"
}

test "in a script with no capitals, a comma gets its space but a full stop doesn't" {
  expect ranked(prose_words, "כן.לא")[0] == "2962 כן.לא []"
  expect ranked(prose_words, "כן,לא")[0] == "2962 כן, לא [5]"
}

test "the dot after www gets no space, whatever its case" {
  www = each("www", "Www", "WWW")
  expect restored("{www}.PenIsland.com") == "{www}.Pen Island.com"
}

test "a word straight after www. gets no space, even if the www. only ends another word" {
  restorer = Restorer.new([])
  expect restorer.restore("Awww.That") == "Awww.That"
    and restorer.restore("Aww.That") == "Aww. That"
}

test "the space after www. is only left out where a word starts straight after it" {
  expect ranked(prose_words, `Awww."No"`)[0] == `2662 Awww. "No" [5]`
  expect ranked(prose_words, "Awww.No")[0] == "2662 Awww.No []"
}

test "one restorer leaves an address's punctuation alone on request, and spaces it otherwise" {
  restorer = Restorer.new(few_words)
  expect restorer.divisions("mail.NewFile.Com:8080", space_punctuation: false)[0]
    == Division { text: "mail.New File.Com:8080", cost: 3724, word_count: 5, inserted_at: [8] }
  expect restorer.divisions("mail.NewFile.Com:8080")[0] == Division {
    text: "mail. New File. Com: 8080",
    cost: 3724,
    word_count: 5,
    inserted_at: [5, 8, 13, 17],
  }
}

test "the alternatives and the best text alone leave punctuation alone too" {
  expect ranked(few_words, "newfile?id=3", 2, space_punctuation: false)
    == ["3242 new file?id=3 [3]", "4006 new file?i d=3 [3, 9]"]
  restorer = Restorer.new(few_words)
  expect restorer.restore("newfile?id=3", space_punctuation: false) == "new file?id=3"
}

test "a word that ends at an apostrophe gets its space, even if punctuation gets none" {
  restorer = Restorer.new(few_words)
  expect restorer.divisions("newfile,the girls'team", space_punctuation: false)[0] == Division {
    text: "new file,the girls' team",
    cost: 1734,
    word_count: 5,
    inserted_at: [3, 18],
  }

  expect restorer.divisions("newfile,the girls'team", space_punctuation: true)[0] == Division {
    text: "new file, the girls' team",
    cost: 1734,
    word_count: 5,
    inserted_at: [3, 8, 18],
  }
}

// ---- Straight double quotes ----

test "straight double quotes get their spaces in the best text and the alternatives" {
  restorer = Restorer.new(prose_words)
  found = restorer.divisions(`Hesaid"no"andleft.`)
  expect found[0] == Division {
    text: `He said "no" and left.`,
    cost: 2097,
    word_count: 5,
    inserted_at: [2, 6, 10, 13],
  }

  expect found[1].text == `He said "n o" and left.` and found[1].cost == 3878
  expect restorer.restore(`Hesaid"no"andleft.`) == found[0].text
}

test "quotes get no spaces if punctuation gets none, and pay no price for splitting" {
  restorer = Restorer.new(prose_words)
  expect restorer.divisions(`Hesaid"no"andleft.`, space_punctuation: false)[0]
    == Division { text: `He said"no"and left.`, cost: 2097, word_count: 5, inserted_at: [2, 13] }
  priced = restorer.divisions(`Hesaid"no"andleft.`, split_price: 500)[0]
  expect priced.text == `He said "no" and left.` and priced.cost == 3097
}

test "quotes are closing and opening marks among the others" {
  expect ranked(prose_words, `hesaid:"yes","no"(and"help")`)[0]
    == `2837 he said: "yes", "no" (and "help") [2, 7, 13, 17, 21]`
  expect ranked(prose_words, `"yes""no"`)[0] == `1162 "yes" "no" [5]`
}

test "a quote makes one mark with all that stands between it and its quotation's words" {
  expect ranked(prose_words, `the":help"file`)[0] == `1146 the ":help" file [3, 10]`
  expect ranked(prose_words, `hesaid"#newfile*"andleft`)[0]
    == `2314 he said "#new file*" and left [2, 6, 11, 17, 20]`
  expect ranked(prose_words, `hesaid"no."Heleft`)[0] == `2080 he said "no." He left [2, 6, 11, 13]`
  expect Restorer.new(prose_words).divisions(`said"- no ("and`)[0].text == `said "- no (" and`
}

test "an odd number of quotes leaves just that line's quotes unspaced" {
  expect ranked(prose_words, "the5\"fileand\"no\"\nhesaid\"yes\"and")[0]
    == "4333 the 5\"file and\"no\"\nhe said \"yes\" and [3, 9, 19, 23, 28]"
}

test "a quotation with no word takes its turn, and gets no spaces" {
  expect ranked(prose_words, `the"-"and"new"file`)[0] == `1195 the"-"and "new" file [9, 14]`
  expect Restorer.new(prose_words).divisions(`"yes""""no"`)[0].text == `"yes""""no"`
}

test "quotes get no space if they face the wrong way, or are by other marks, digits or a space" {
  (text, cost) = each((`no" and "yes`, 1543), (`"yes"/"no"`, 1162), (`"1","2"`, 2262))
  expect ranked(prose_words, text)[0] == "{cost} {text} []"
  expect ranked(prose_words, `he said "no" andleft`)[0] == `2097 he said "no" and left [16]`
}

test "a quote that shares a visible character takes its turn, and no space goes inside that" {
  restorer = Restorer.new(prose_words)
  expect restorer.divisions("said\"\u{301}no\"and")[0].text == "said \"\u{301}no\" and"
  expect restorer.divisions("said\"no\"\u{301}and")[0].text == "said \"no\"\u{301}and"
  expect restorer.divisions("said\u{600}\"no\u{600}\"and")[0].text == "said\u{600}\"no\u{600}\" and"
  expect restorer.divisions("\u{d4e}\"no\"and")[0].text.ends_with("\" and")
}

test "the pairing can be fooled by inch marks, or a quotation over two lines" {
  expect Restorer.new(prose_words).divisions(`the5"fileand3"file`)[0].text
    == `the 5 "file and 3" file`
  expect Restorer.new(prose_words).divisions("said\"no\nand\"he")[0].text == "said\"no\nand\"he"
}

test "a quotation inside another is spaced inside out" {
  expect Restorer.new(prose_words).divisions(`said"the"no"file"and`)[0] == Division {
    text: `said "the" no "file" and`,
    cost: 1776,
    word_count: 5,
    inserted_at: [4, 9, 11, 17],
  }
}

// An = ends a word just as a quote does, but never gets a space.
test "quotes change no word, cost or rank, and only add spaces" (pieces: [Text; 5]) {
  restorer = Restorer.new(english)
  text = pieces.map(piece => piece.first_bytes(12)).join("\"")
  (found, plain) = (restorer.divisions(text), restorer.divisions(text.replace("\"", "=")))
  expect found.size == plain.size
  added = found[0].inserted_at.filter(offset => not plain[0].inserted_at.has(offset))
  for at, division in found {
    expect (division.cost, division.word_count) == (plain[at].cost, plain[at].word_count)
    expect division.inserted_at == (plain[at].inserted_at + added).sorted()
  }
}

// ---- German quotes ----

test "German quotes get their spaces outside the quotation" {
  expect ranked(prose_words, "hesaid„no“andleft")[0] == "2097 he said „no“ and left [2, 6, 14, 17]"
  expect Restorer.new(prose_words).divisions("hesaid„no“andleft", space_punctuation: false)[0]
    == Division { text: "he said„no“and left", cost: 2097, word_count: 5, inserted_at: [2, 17] }
}

test "a “ opens again once its line has closed the „, or on the next line" {
  expect ranked(prose_words, "„no“,and“yes”")[0] == "1543 „no“, and “yes” [9, 12]"
  expect ranked(prose_words, "hesaid„no”and“yes”left")[0]
    == "2778 he said „no” and “yes” left [2, 6, 14, 17, 26]"
  expect ranked(prose_words, "„no\nsaid“yes”")[0] == "1511 „no\nsaid “yes” [10]"
}

test "a „ counts even if it's kept or has an accent, and so does the quote that closes it" {
  restorer = Restorer.new(prose_words)
  expect restorer.restore("said„no“and", keep: [(0, 9)]) == "said„no“ and"
  expect restorer.restore("said„\u{301}no“and") == "said„\u{301}no“ and"
  expect restorer.restore("„no“\u{301}and“yes”") == "„no“\u{301}and “yes”"
}

// ---- Weights and the price for splitting ----

test "the default weights are those in README.md" {
  expect Weights {}
    == Weights { unknown_word: 100, unknown_letter: 350, weak_hint: 800, strong_hint: 4000 }
}

test "the highest weights add up exactly" {
  most: u16 = 65_535
  weights = Weights { unknown_word: most, unknown_letter: most, weak_hint: most, strong_hint: most }
  best = Restorer.new([], weights: weights).divisions("a1".repeat(10_000), 1)[0]
  expect best.cost == 40_000 * 65_535 and best.word_count == 1
}

test "the price for splitting is part of the cost, and a tie still goes to fewer words" {
  restorer = Restorer.new(few_words)
  split = Division { text: "the new file, team", cost: 3777, word_count: 4, inserted_at: [7, 12] }
  whole = Division { text: "the newfile, team", cost: 3778, word_count: 3, inserted_at: [12] }
  expect restorer.divisions("the newfile,team", 2, split_price: 2549) == [split, whole]
  expect restorer.divisions("the newfile,team", 2, split_price: 2550)
    == [whole, Division { ..split, cost: 3778 }]
  expect restorer.restore("the newfile,team", split_price: 2549) == split.text
  expect restorer.restore("the newfile,team", split_price: 2550) == whole.text
}

test "the highest price for splitting adds to the highest weights" {
  most: u16 = 65_535
  weights = Weights { unknown_word: most, unknown_letter: most, weak_hint: most, strong_hint: most }
  found = Restorer.new([], weights: weights).divisions(each("12", "a'b"), split_price: most)
  expect found.map(division => division.cost) == [3 * 65_535, 6 * 65_535]
}

test "a price of 1500 still splits an uncounted word at a hint" {
  expect ranked(prose_words, "the 2nd file", 2, split_price: 1500)
    == ["4677 the 2 nd file [5]", "6396 the 2nd file []"]
  expect ranked(prose_words, "the 1990s", 2, split_price: 1500)
    == ["4928 the 1990 s [8]", "6647 the 1990s []"]
}

test "no price for splitting stops the rule for punctuation from spoiling right text" {
  text = `the "file".txt`
  expect ranked(prose_words, text, split_price: each(1500, 65_535))[0]
    == `2396 the "file". txt [11]`
  expect ranked(prose_words, text, space_punctuation: false, split_price: 1500)[0]
    == "2396 {text} []"
}

// ---- Kept parts ----

test "a kept part gets no space, and a word may end at its edges or go on" {
  restorer = Restorer.new(few_words)
  expect restorer.divisions("thenewfileteam", keep: [(3, 10)])[0]
    == Division { text: "the newfile team", cost: 3778, word_count: 3, inserted_at: [3, 10] }
  expect ranked(few_words, "thenewfileteam", keep: [(3, 10)]).first_items(3)
    == ["3778 the newfile team [3, 10]", "4714 the newfileteam [3]", "4728 thenewfile team [10]"]
  expect restorer.restore("thenewfileteam", keep: [(3, 10)]) == "the newfile team"
}

test "kept parts may come in any order, touch, overlap, repeat or lie inside each other" {
  expect ranked(few_words, "newfile", keep: [(3, 7), (0, 3)])
    == ["664 new file [3]", "3214 newfile []"]
  expect ranked(few_words, "newfile", keep: [(0, 4), (3, 7)]) == ["3214 newfile []"]
  expect ranked(few_words, "newfile", keep: [(1, 2), (0, 7), (1, 2)]) == ["3214 newfile []"]
}

test "a kept part may reach past the text, or keep nothing" {
  (least, most) = (Int.min_value(), Int.max_value())
  expect ranked(few_words, "newfile", keep: [each((0, 99), (-5, 7), (least, most))])
    == ["3214 newfile []"]
  for part in [(5, 1), (3, 3), (7, 99), (most, least), (least, 1)] {
    expect ranked(few_words, "newfile", keep: [part]) == ranked(few_words, "newfile", 5)
  }
}

test "a kept part gets no space after an apostrophe or punctuation, which still ends a word" {
  restorer = Restorer.new(few_words)
  expect restorer.divisions("girls’team,newfile", keep: [(0, 16)])[0]
    == Division { text: "girls’team,new file", cost: 4578, word_count: 3, inserted_at: [16] }
  expect restorer.divisions("girls’team,newfile", keep: [(0, 13)])[0]
    == Division { text: "girls’team, new file", cost: 4578, word_count: 3, inserted_at: [13, 16] }
}

test "a word may end at an apostrophe if its space would be at the edge of a kept part" {
  expect ranked(few_words, "girls'team", keep: [(0, 6)])[0] == "970 girls' team [6]"
  found = Restorer.new(few_words).divisions("girls'team", keep: [(5, 10)])
  expect found.all(division => division.text.ends_with("'team"))
}

test "a kept part or an address gets no space at a quote, which still takes its turn" {
  restorer = Restorer.new(prose_words)
  expect restorer.restore(`hesaid"no"and`, keep: [(2, 9)]) == `he said"no" and`
  expect restorer.restore(`hesaid"no"and`, keep: [(6, 10)]) == `he said "no" and`
  expect restorer.restore(`the"www.no"and the"no"file`, keep_addresses: true)
    == `the "www.no"and the "no" file`
}

test "any kept part of any text comes back unbroken" (text: Text, start: u8, size: u8) {
  from = start % (text.size + 1)
  to = min(from + size, text.size)
  for division in Restorer.new(english).divisions(text, keep: [(from, to)]) {
    moved_by = division.inserted_at.count(offset => offset <= from)
    expect division.text.bytes[from + moved_by..to + moved_by] == text.bytes[from..to]
  }
}

// ---- Addresses ----

test "a web address is kept on request, even straight after a letter" {
  restorer = Restorer.new(few_words)
  text = "theHTTPS://newmail.com/file?id=3 newteam"
  expect restorer.divisions(text, keep_addresses: true)[0] == Division {
    text: "the HTTPS://newmail.com/file?id=3 new team",
    cost: 9966,
    word_count: 9,
    inserted_at: [3, 36],
  }

  expect restorer.restore(text) == "the HTTPS://new mail.com/file? id=3 new team"
}

test "ftp:// begins a web address" {
  expect ranked(prose_words, "hesaidFTP://newfile.com", keep_addresses: true)[0]
    == "7606 he said FTP://newfile.com [2, 6]"
}

test "a mail address is kept on request, if its domain has a full stop inside it" {
  restorer = Restorer.new(few_words)
  text = "thefile,newgirl@newmail.com,theteam"
  expect restorer.divisions(text, keep_addresses: true)[0] == Division {
    text: "the file, newgirl@newmail.com, the team",
    cost: 7956,
    word_count: 7,
    inserted_at: [3, 8, 28, 31],
  }

  expect restorer.restore(text) == "the file, new girl@new mail.com, the team"
  best = restorer.divisions("the@newteam.", keep_addresses: true)[0]
  expect best.text == "the@new team." and best.cost == 796
}

test "a mail address is kept whole if it has an accent, another script or an apostrophe" {
  (text, cost) = each(
    ("newfile@müller.de", 7593),
    ("newfile@mu\u{308}ller.de", 7593),
    ("newfileü@new.de", 5311),
    ("newfile@почта.рф", 7243),
    ("newfile'no@new.com", 6011),
  )
  expect ranked(prose_words, text, keep_addresses: true) == ["{cost} {text} []"]
}

test "a bare domain is no address, and letters with no case end one" {
  expect ranked(prose_words, "newfile@müller", keep_addresses: true)[0]
    == "3579 new file@müller [3]"
  expect ranked(prose_words, "newfile.com/thehelp", keep_addresses: true)[0]
    == "3226 new file.com/the help [3, 15]"
  expect ranked(prose_words, "文件newfile@new.de文件thefile", keep_addresses: true)[0]
    == "6926 文件newfile@new.de文件 the file [26, 29]"
}

test "words that are stuck to an address are kept with it" {
  text = each("mailthegirl@newmail.comthefile", "www.newmail.com,thefile")
  expect Restorer.new(few_words).restore(text, keep_addresses: true) == text
}

// ---- The choices together ----

test "kept parts, addresses and a price combine, with punctuation spaced or not" {
  restorer = Restorer.new(few_words)
  text = "newfile,theteam:www.newmail.com?id"
  (space_punctuation, spaced_text, inserted_at): (Bool, Text, List<Size>) = each(
    (true, "newfile, the team: www.newmail.com?id", [8, 11, 16]),
    (false, "newfile,the team:www.newmail.com?id", [11]),
  )
  expect restorer.divisions(text, 5, space_punctuation, 1000, [(0, 7)], keep_addresses: true)[0]
    == Division { text: spaced_text, cost: 11702, word_count: 7, inserted_at }
  expect restorer.restore(text, space_punctuation, 1000, [(0, 7)], keep_addresses: true)
    == spaced_text
}

test "README.md's examples of the choices are true" {
  restorer = Restorer.new(
    [("the", 900), ("is", 400), ("no", 90), ("now", 60), ("here", 50), ("where", 40), ("cat", 9)],
    pairs: [("now", "here", 20)],
  )
  domain = "TheCat.IsHere:8080"
  expect restorer.restore(domain) == "The Cat. Is Here: 8080"
  expect restorer.restore(domain, space_punctuation: false) == "The Cat.Is Here:8080"
  text = "isHere: thecat is Theo,cat@nowhere.org"
  expect restorer.restore(text) == "is Here: the cat is The o, cat@now here.org"
  expect restorer.restore(text, split_price: 1500, keep: [(0, 6)], keep_addresses: true)
    == "isHere: the cat is Theo, cat@nowhere.org"
}
