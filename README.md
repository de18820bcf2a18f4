# respace
respace is a Stet package that puts the spaces back into run-together text, such as hashtags, domain names and badly extracted documents. You tell it how often each word occurs, and it finds the likeliest way to split your text into words. It copes with words that it has never seen, and the only change that it ever makes is to add spaces.

## Getting started
Add the package to your program with `stet add PATH/TO/respace local/respace`. Then make a `Restorer` from your word counts, and give it some text.

```stet
import local/respace { Restorer }

fn main() {
  restorer = Restorer.new(
    [("the", 900), ("is", 400), ("no", 90), ("now", 60), ("here", 50), ("where", 40), ("cat", 9)],
    pairs: [("now", "here", 20)],
  )

  Console.print(restorer.restore("#thezorblyxishere"))
  for division in restorer.divisions("thecatisnowhere", limit: 2) {
    Console.print("{division.cost} {division.text}")
  }
}
```
That program prints:
```text
#the zorblyx is here
1643 the cat is now here
1955 the cat is no where
```

Each way to split a text into words is called a *division*, and its *cost* says how unlikely it is. A division that costs 100 more is half as likely. Common words cost little, unknown words are charged by their length, and capitals and digits hint at where words start.

No word list comes with the package. The results are as good as your counts, so use thousands of words from text like yours. To try it without writing a program, build the demo with `stet build demo/main.stet -o tmp/demo`, and run `tmp/demo Top10SongsOf2027`.

`stet release` builds your program as usual. If you write claims of your own on code that calls the package, the release proves the package's claims again, which takes a minute or two the first time.

## The three calls
- **`Restorer.new(words, pairs, weights)`** turns your counts into costs. Only `words` is needed. `pairs` says how often one word comes straight after another, and `weights` changes the prices under [Costs](#costs). Case is ignored, and repeated entries add up. The call fails with `NegativeCount` if a count is below zero. Make one restorer, and use it for many texts.
- **`restorer.restore(text)`** returns the text of the cheapest division.
- **`restorer.divisions(text, limit)`** returns the best `limit` divisions, cheapest first, or all of them if there are fewer. The limit is 5 by default. Each division has its `text`, `cost` and `word_count`, and `inserted_at`, which lists the byte offsets in your text where spaces went.

The last two also take these choices, which combine freely.

| Choice | Default | What it does |
|-|-|-|
| `space_punctuation` | `true` | It gives punctuation the space that prose would give it, as in `late, so`. |
| `split_price` | `0` | It makes each split cost this much more, up to 65,535, so that fewer are made. |
| `keep` | `[]` | It lists parts of the text that must get no space, each as a start and an end in bytes. |
| `keep_addresses` | `false` | It keeps web and mail addresses whole. |

### Splitting a domain name
Spaces after punctuation would break a domain name or a URL, so turn them off. The words and their costs stay the same. With the restorer from the first example:

```stet
restorer.restore("TheCat.IsHere:8080")                            // The Cat. Is Here: 8080
restorer.restore("TheCat.IsHere:8080", space_punctuation: false)  // The Cat.Is Here:8080
```

### Mending a document that's mostly right
An extracted document often lacks only a few spaces, and the defaults then add many wrong ones. Try a `split_price` of 1500, and keep the parts that you know to be right.

```stet
text = "isHere: thecat is Theo,cat@nowhere.org"
restorer.restore(text)
// is Here: the cat is The o, cat@now here.org
restorer.restore(text, split_price: 1500, keep: [(0, 6)], keep_addresses: true)
// isHere: the cat is Theo, cat@nowhere.org
```

### Splitting Chinese or Japanese
The default prices suit an alphabet. For these languages, pass `weights: Weights { unknown_letter: 1200 }` to `Restorer.new`, and import `Weights` beside `Restorer`. Otherwise unknown text will cost less than your counted words, and stay unsplit.

## Limits
The package is known to get these cases wrong.

**Words that you didn't count**
- An uncounted acronym splits before small letters, so `NASAsaid` becomes `NAS A said`. Count your acronyms.
- A price for splitting of 1500 still splits an uncounted word where letters meet digits, or at any other hint. So `the 2nd file` becomes `the 2 nd file`, and `the 1990s` becomes `the 1990 s`.
- A word such as `O'Toole` or `ma'moul` looks like a contraction with a word stuck to it, so it's priced as unknown, and may be split. Count such words.

**Punctuation and quotes**
- The rule for punctuation can spoil right text at any price for splitting, as when `the "file".txt` becomes `the "file". txt`. To prevent that, keep that part, or turn the rule off.
- A quotation inside another is spaced inside out, so `said"the"no"file"and` becomes `said "the" no "file" and`.
- The text can't always say which straight double quote opens. Two inch marks on a line are taken for a quotation, as in `the 5 "file and 3" file`. A single one leaves all of its line's quotes unspaced, and so does each end of a quotation that runs over two lines.
- A German quotation that runs over two lines gets its last space on the wrong side, since its `“` is taken to open.
- Guillemets point either way, as in `«no»` and `»no«`, so they get no space.

**Addresses**
- The text can't say where an address ends if words are stuck to it, so `keep_addresses` keeps those too. `mailthegirl@newmail.comthefile` and `www.newmail.com,thefile` get no spaces.
- A word that starts straight after any `www.` is taken for part of an address, so even `Awww.That` gets no space after its full stop. If another mark comes first, the usual rule applies, as in `Awww. "No"`.

**Other languages**
- French elision may be split. If `l` and `homme` are both counted, `l'homme` can become `l' homme`.
- A full stop gets no space in a script with no capitals, such as Hebrew, though a comma does.
- Words that meet in an Indic conjunct can't be parted, since the conjunct is one visible character. So Telugu `బ్యాంక్ఆఫ్బరోడా` becomes two words, even if all three of its words are counted.
- Full-width letters, Arabic presentation forms and Turkish `İ` don't match their plain forms. So `ｃａｔ` isn't `cat`, `ﻻ` (U+FEFB) isn't `لا`, and `İzmir` isn't `izmir`.

### Speed
There's no limit on the length of a word or a text. Time grows in proportion to the text, and also with `limit`. With 333,000 words and 286,000 pairs, `Restorer.new` took 2.5 s. A megabyte with no spaces then took 9 s to restore and 18 s for five divisions, in 150 MB. Kept parts and addresses add little to that.

A single long, repetitive entry is enough to slow repetitive text. With `ha` 500 times over counted as one word, five divisions of 10,000 letters of `haha…` took 1.7 s, against 15 ms without that entry. The work at a letter grows with the number of counted words that could be under way there, and at worst with its square, if they start pairs. With "a", "aa" and so on up to 40 letters, each starting a pair, five divisions of 10,000 a's took 15 s. So leave such words out if strangers supply the text.

## What's proved
Stet's prover has checked the statements below for all counts, weights, texts and choices. Most of the claims behind them are in respace.stet.

The proofs don't cover the first step, which reads a text to see which characters are letters, where a word may end and which punctuation gets a space. That step is only tested. So "every division" here means every one that this reading allows, and that leaves your kept parts unbroken.

**Your text is safe.**
- You get your text back with spaces added, at just the offsets in `inserted_at`. Nothing else changes, so your own spaces stay.
- No space goes inside a visible character, such as between a letter and its accent.
- No space goes inside a part that you listed, or inside an address if you asked to keep them. That includes finding every address, as [Addresses](#addresses) defines them.

**You get the best divisions.**
- Unless `limit` is 0 there's a first division, and every division costs at least as much as that one.
- The divisions all read differently, and come in order of cost, with ties going to fewer words. None is left out in favor of a worse one.
- `restore` gives a best division too. None is cheaper, or as cheap in fewer words.

**The numbers are right.**
- Each division has its true number of words, and costs just what [Costs](#costs) says. It's only tested that a call uses the weights and the price for splitting that you gave it.
- `Restorer.new` prices each word and pair from the right count and total, and prices no others. It also finds the rarest word's cost, and the most hints in your spellings of each word. The logarithm that turns a count into a cost is only tested.
- `Restorer.new` fails if a count is negative, and only then.

**A choice changes only what it should.**
- With the spacing of punctuation off, `divisions` gives the same words at the same costs in the same order, ties included. In both calls, the spaces that remain are just those at which a word ends and could have gone on.
- Keeping a part takes away just the divisions that would split a word inside it, and the spaces of punctuation inside it. It changes no division's cost.
- Between any two letters, the pairing of straight double quotes never changes whether a word may end there, or at what price. It changes the space there only if a `"` stands between the two. That the same holds for a whole text is only tested.

**You get an answer.** All three calls come to an end. If memory lasts, none of them overflows, reads out of range or panics, apart from three deliberate panics. It isn't proved that those never happen, but this is why they shouldn't.

| A call would panic if | Why it shouldn't |
|-|-|
| A text or an entry has more than 2^44 letters, or the counts add up to more than 2^126. | No machine holds that much input. |
| A letter turns into nothing when its case is folded. | A test tries every Unicode character. |
| The logarithm of a share of the counts is below 0 or above 127. | Tests try generated counts, and both extremes. |

`stet add` reports those three panics. It also reports two checks for overflow in counters, which the proofs rule out.

The proofs take the word of Stet's libraries for what a visible character (a grapheme) is, and for which characters are whitespace, capitals and small letters.

## What's only tested
- **Reading a text or an entry is tested against a model.** That covers which characters are letters, what they're looked up by, where words may end, where the hints are, which apostrophes follow a single s, which quotes open and close, and which punctuation gets a space or parts a pair. The model is a slow, plain version that shares no code with the package, and tries every division of short texts, with all of the choices. The texts have several scripts, accents, contractions, quotations and other punctuation, though beyond ASCII the model knows only 25 letters and digits.
- **Every Unicode character is tried** for whether it can be part of a word, what it's looked up by, which hints it gives and whether it counts as an s. That test also checks that no space parts a letter from its vowel sign, even where Unicode counts them as two characters, as in Burmese.
- **The logarithm is tested against exact arithmetic.** It uses floating point, so a cost that's all but halfway between two whole numbers may round to either.
- **Ties are tested to come in a fixed order.** Asking for more divisions doesn't reorder them, and `restore` breaks a tie as `divisions` does.
- **Texts of a megabyte are tested to finish,** even with 50,000 kept parts, with nothing but addresses or quotes, or with an apostrophe in every word. Nothing is proved about time or memory.
- **Three programs that call the package are released as a test.** They're the first example above, one that uses every choice, and one with claims of its own. The last is in slow/, and is run by hand.

## The rules in detail
Most users won't need this section. NOTES.md has the finest points.

### Costs
A cost is a whole number of hundredths of a bit. A division costs the sum of its words, plus the prices for where they end. The names with a default in brackets are the four fields of `Weights`.

Each word takes the cheapest price that applies to it.

| A word that is | Costs |
|-|-|
| Counted | 100 × log2(all counts ÷ its count), rounded |
| The second of a counted pair | 100 × log2(the first word's count ÷ the pair's count), rounded. If the first word's pairs add up to more than its count, their sum is used instead. |
| Unknown, as most numbers are | The cost of the rarest counted word, plus `unknown_word` (100), plus `unknown_letter` (350) for each letter or digit |
| Written with an apostrophe | The part before its last apostrophe, priced as a word, plus `unknown_letter` for each letter after it |

That last price doesn't apply if the word goes on past a contraction. It does so if the letters after its last apostrophe, as they're looked up, begin with `s`, `t`, `d`, `m`, `re`, `ve` or `ll` and don't stop there. So `he'sanewfile` becomes `he's a new file`. This is a guess that suits English.

Case is ignored when words are looked up, but it gives hints. A word probably starts at a capital after a small letter or one with no case (`nowHere`, `東京Tower`), at the last capital of a run that goes on in small letters (`HTMLParser`), and where letters meet digits (`top10`).
- A counted word pays `weak_hint` (800) for each hint that it runs across, beyond as many as your own spelling of it has. So list `iPhone` and `mp3` as they're written.
- Unknown letters pay `strong_hint` (4000) for each hint.

Ending a word has these prices.
- It costs `split_price` wherever the word could have gone on, including at a hint, between digits or at an apostrophe, on top of the prices below. Existing spaces, punctuation and the end of the text cost nothing.
- Between two digits, it costs `strong_hint`.
- At an apostrophe between letters (`'` or `’`), it costs `weak_hint`, unless the text before the apostrophe ends in `s` or `S`, but not in two of them. So you get `the girls' team` but `the boss's team`. No other letter counts as an s, not even `ß` or `ś`. This too is a guess that suits English.

### Punctuation
Punctuation ends a word and parts a pair. By default it gets the space that prose would give it, as in `late, so` but `example.com`, and that space costs nothing. The Arabic comma, semicolon and question mark (U+060C, U+061B and U+061F) and the Hindi `।` and `॥` are spaced as a comma is.

Turning the rule off does so for quotes too. An apostrophe between letters isn't part of the rule, so a word that ends at one still gets its space.

Straight double quotes (`"`) are paired up, so `Hesaid"no"andleft.` becomes `He said "no" and left.`
- On each line, the first opens a quotation, the second closes it, and so on. Only a line feed ends a line.
- None of a line's quotes gets a space if there's an odd number of them, if one that would open has whitespace straight after it, or if one that would close has whitespace straight before it.
- A quote is spaced as a bracket is, together with all that stands between it and the nearest word of its quotation, as in `said "#new file*" and`. So `"yes"/"no"` and `"1","2"` get no space.
- A quotation with no word in it takes its turn in the pairing, but its quotes get no space.

German quotes are spaced as brackets are, so `hesaid„no“andleft` becomes `he said „no“ and left`. A `„` always opens. A `“` closes if the nearest `„`, `“` or `”` before it on its line is `„`, and otherwise it opens. Here too, only a line feed ends a line.

### Kept parts
No space goes at an offset above a kept part's start and below its end, not even after an apostrophe or punctuation.
- A space may go at either edge, or where two parts only touch, but a word needn't end there.
- Inside a part, a word ends only where it must, at punctuation or an existing space. The divisions that remain cost what they otherwise would.
- No part is refused. They may come in any order, repeat, overlap, reach past the text, or begin or end inside a character. One whose end isn't above its start keeps nothing.

### Addresses
With `keep_addresses` on, each address is a kept part.
- A web address begins at any `http://`, `https://`, `ftp://` or `www.`, in either ASCII case, even straight after a letter. It runs to the next whitespace, or the end of the text.
- A mail address is an `@` with a name and a domain. The name is the longest run of letters, digits, accents and `._%+-'` just before it, and can't be empty. The domain is the longest run of letters, digits, accents and `.-` just after it, and must have a full stop directly followed by a letter or digit.
- There, a letter is a capital or a small letter of any script, a digit is 0 to 9, and an accent is U+0300 to U+036F. So a letter with no case, as in Chinese, ends a mail address.
- A bare domain, such as `newfile.com`, isn't an address.
