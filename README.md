# respace
A Stet package that splits run-together text, such as hashtags, domain names and badly extracted documents, into its likeliest words. You supply word counts, and counts of word pairs if you have them. It returns the spaced text and a few ranked alternatives with their costs.

Add it to your program with `stet add PATH/TO/respace local/respace`, and then:

```stet
import local/respace { Restorer }

fn main() {
  restorer = Restorer.new(
    [("the", 900), ("is", 400), ("no", 90), ("now", 60), ("here", 50), ("where", 40), ("cat", 9)],
    pairs: [("now", "here", 20)],
  )

  Console.print(restorer.restore("#thezorblyxishere"))
  for division in restorer.divisions("thecatisnowhere", limit: 2) {
    Console.print("{division.cost} {division.text}")
  }
}
```
```text
#the zorblyx is here
1643 the cat is now here
1955 the cat is no where
```

`stet release` then builds your program as usual. If it has claims of its own on code that calls the package, the release proves the package's claims again, which takes a minute or two the first time.

demo/main.stet splits its arguments, or some samples. Build it with `stet build demo/main.stet -o tmp/demo`, and try `tmp/demo Top10SongsOf2027`. No word list comes with the package. The results are as good as your counts, so use thousands of words from text like yours.

| Call | What it does |
|-|-|
| `Restorer.new(words, pairs, weights)` | Turns the counts into costs. Only `words` is needed. It fails with `NegativeCount` if a count is below zero. |
| `restorer.restore(text, space_punctuation, split_price, keep, keep_addresses)` | Returns the text of the cheapest division. |
| `restorer.divisions(text, limit, space_punctuation, split_price, keep, keep_addresses)` | Returns the best `limit` divisions (5 by default), or all of them if there are fewer. Each has its `text`, `cost` and `word_count`, and `inserted_at`, the byte offsets in your text where spaces went. |

## Costs
A cost is a whole number of hundredths of a bit, so a division that costs 100 more is half as likely. A division costs the sum of its words, plus any price for splitting that you give. Each word takes the cheapest price that applies to it.

| A word that is | Costs |
|-|-|
| Counted | 100 × log2(all counts ÷ its count), rounded |
| The second of a counted pair | 100 × log2(the first word's count ÷ the pair's count), rounded. If the first word's pairs add up to more than its count, their sum is used instead. |
| Unknown, as most numbers are | The cost of the rarest counted word, plus `unknown_word` (100), plus `unknown_letter` (350) for each letter or digit |
| Written with an apostrophe | The part before its last apostrophe, priced as a word, plus `unknown_letter` for each letter after it |

That last price doesn't apply if the letters after the last apostrophe, as they're looked up, begin with `s`, `t`, `d`, `m`, `re`, `ve` or `ll` and go on past that. The word then takes the cheapest of its other prices, so `he'sanewfile` becomes `he's a new file`. This is a guess that suits English.

Case is ignored when words are looked up, but it gives hints. A word probably starts at a capital after a small letter or one with no case (`nowHere`, `東京Tower`), at the last capital of a run that goes on in small letters (`HTMLParser`), and where letters meet digits (`top10`).
- A counted word pays `weak_hint` (800) for each hint that it runs across, beyond as many as your own spelling of it has. So list `iPhone` and `mp3` as they're written.
- Unknown letters pay `strong_hint` (4000) for each.
- Ending a word between two digits costs `strong_hint`.
- Ending one at an apostrophe between letters (`'` or `’`) costs `weak_hint`, unless the text before the apostrophe ends in `s` or `S`, but not in two of them. Then it costs nothing, so you get `the girls' team` but `the boss's team`. No other letter counts as an s, not even `ß` or `ś`. The text can't always settle this, so the rule is a guess that suits English.

To change those four, pass something like `weights: Weights { unknown_letter: 300 }`. The defaults suit an alphabet. For Chinese or Japanese, raise `unknown_letter` to about 1200, or unknown text will cost less than your counted words and stay unsplit.

## Punctuation
Punctuation ends a word and parts a pair. By default it gets the space that prose would give it, as in `late, so` but `example.com`. The Arabic comma, semicolon and question mark (U+060C, U+061B and U+061F) and the Hindi `।` and `॥` are spaced as a comma is. NOTES.md has the details.

German quotes are spaced as brackets are, so `hesaid„no“andleft` becomes `he said „no“ and left`. A `„` always opens. A `“` closes if the nearest `„`, `“` or `”` before it on its line is `„`, and otherwise it opens. Only a line feed ends a line.

Straight double quotes (`"`) are part of that rule, so `Hesaid"no"andleft.` becomes `He said "no" and left.`
- On each line they pair up in order: the first opens a quotation, the second closes it, and so on. Only a line feed ends a line.
- None of a line's quotes gets a space if there's an odd number of them, if one that would open has whitespace straight after it, or if one that would close has whitespace straight before it.
- A quote is spaced as a bracket is, together with all that stands between it and the nearest word of its quotation, as in `said "#new file*" and`. So `"yes"/"no"` and `"1","2"` get no space.
- A quotation with no word in it takes its turn in the pairing, but its quotes get no space.

The spacing of punctuation breaks addresses, so either call can turn it off, for quotes too. The divisions have the same words, costs and order both ways, and `inserted_at` lists only the spaces that went in. An apostrophe between letters isn't part of the rule, so a word that ends at one still gets its space.

```stet
restorer.restore("mail.NewFile.Com:8080")                            // mail. New File. Com: 8080
restorer.restore("mail.NewFile.Com:8080", space_punctuation: false)  // mail.New File.Com:8080
```

## Documents that are mostly right
An extracted document often lacks only a few spaces, and the defaults then add many wrong ones. Either call takes three choices for that, which combine freely with each other and with `space_punctuation`. For such a document, try a `split_price` of 1500. With the restorer from the first example:

```stet
text = "isHere: thecat is Theo,cat@nowhere.org"
restorer.restore(text)
// is Here: the cat is The o, cat@now here.org
restorer.restore(text, split_price: 1500, keep: [(0, 6)], keep_addresses: true)
// isHere: the cat is Theo, cat@nowhere.org
```

**`split_price`** is from 0, the default, to 65,535. A division pays it each time that a word ends where it could have gone on, including at a hint, between digits or at an apostrophe, on top of the other costs. Existing spaces, punctuation and the end of the text pay nothing. It's part of the cost that's shown and ranked.

**`keep`** lists parts of the text, each as a start and an end in bytes. No space goes at an offset above a part's start and below its end, not even after an apostrophe or punctuation.
- A space may go at either edge, or where two parts only touch, but a word needn't end there.
- Inside a part, a word ends only where it must, at punctuation or an existing space. The divisions that remain cost what they otherwise would.
- No part is refused. They may come in any order, repeat, overlap, reach past the text, or begin or end inside a character. One whose end isn't above its start keeps nothing.

**`keep_addresses`** is off by default. It makes each address a kept part.
- A web address begins at any `http://`, `https://`, `ftp://` or `www.`, in either ASCII case, even straight after a letter. It runs to the next whitespace, or the end of the text.
- A mail address is an `@` with a name and a domain. The name is the longest run of letters, digits, accents and `._%+-'` just before it, and can't be empty. The domain is the longest run of letters, digits, accents and `.-` just after it, and must have a full stop directly followed by a letter or digit.
- There, a letter is a capital or a small letter of any script, a digit is 0 to 9, and an accent is U+0300 to U+036F. So a letter with no case, as in Chinese, ends a mail address.
- A bare domain, such as `newfile.com`, isn't an address.

## Limits
- The text can't say where an address ends if words are stuck to it, so `keep_addresses` keeps those too. `mailthegirl@newmail.comthefile` and `www.newmail.com,thefile` get no spaces.
- The text can't always say which straight double quote opens, so the pairing is a guess. Two inch marks on a line are taken for a quotation, as in `the 5 "file and 3" file`. A single one leaves all of its line's quotes unspaced, and so does each end of a quotation that runs over two lines.
- A German quotation that runs over two lines gets its last space on the wrong side, since its `“` is taken to open.
- Guillemets point either way, as in `«no»` and `»no«`, so they get no space.
- A word such as `O'Toole` or `ma'moul` looks like a contraction with a word stuck to it, so it's priced as unknown, and may be split. Count such words.
- An uncounted acronym splits before small letters, so `NASAsaid` becomes `NAS A said`. Count your acronyms.
- Full-width letters, Arabic presentation forms and Turkish `İ` don't match their plain forms. So `ｃａｔ` isn't `cat`, `ﻻ` (U+FEFB) isn't `لا`, and `İzmir` isn't `izmir`.
- A word that starts straight after any `www.` is taken for part of an address, so even `Awww.That` gets no space after its full stop. If another mark comes first, the usual rule applies, as in `Awww. "No"`.

## Speed
There's no limit on the length of a word or a text. Time grows in proportion to the text, and also with `limit`. With 333,000 words and 286,000 pairs, `Restorer.new` took 2.5 s, so make one and keep it. A megabyte with no spaces then took 9 s to restore and 18 s for five divisions, in 150 MB. A megabyte with 50,000 kept parts takes about as long as with none, or less if they cover much of it, and finding addresses takes time in proportion to the text.

Repetitive text is slower if your counts have repetitive words. The work at a letter grows with the number of counted words that could be under way there, and at worst with its square, if they start pairs. With "a", "aa" and so on up to 40 letters, each starting a pair, five divisions of 10,000 a's took 15 s. So leave such words out if strangers supply the text.

## What's proved
These hold for any counts, weights and text, with any price for splitting and any kept parts, and with addresses and the spacing of punctuation on or off. The claims are in respace.stet, unless another file is named.

How a text is read is only tested: which characters are letters, where a word may end, and which punctuation gets a space. So below, a division is any way of ending words that this reading allows.

**Your text**
- Each division is your text with spaces added at `inserted_at`. Nothing else changes, so your own spaces stay.
- No space goes inside a visible character, such as between a letter and its accent. A visible character is a grapheme, as Stet's `unicode` library finds them.

**Kept parts**
- In both calls, no space goes inside a part that you listed, or inside an address if you asked to keep them. That covers finding the addresses, which address_rules.stet defines as above. It takes Stet's word for what whitespace is, and for which characters are capital and small letters.
- Keeping takes away just the divisions in which a word's space would break a part, and just the spaces of punctuation that would. It changes no division's cost.

**The ranking,** among the divisions that leave your kept parts unbroken
- Unless `limit` is 0 there's a first division, and no other division costs less.
- The divisions all read differently, and come in order of cost, with ties going to fewer words.
- The cost and the number of words beside each are right, and no division is left out in favor of a worse one.
- `restore` also adds only spaces, and none inside a visible character. No division is cheaper than the one that it gives, or as cheap in fewer words.

**Turning off the spacing of punctuation**
- `divisions` gives the same words at the same costs in the same order, ties included.
- In both calls, the spaces that remain are just those at which a word ends and could have gone on.

**Straight double quotes**
- All of the above holds for texts with quotes too.
- Pairing the quotes changes no division's words, cost or rank, and changes nothing in a text without quotes. For a whole text, that's only tested.
- It's proved, in letters.stet, for the step that reads what stands between two letters. Pairing never changes whether a word may end there, or at what price. It changes the space there only if a `"` stands between the two.

**The costs**
- A division costs the sum of its words, each priced as under Costs, with its pair, hints, apostrophes and contractions, plus the price for splitting each time that a word ends where it could have gone on. price_list.stet has those rules as the claims use them. It's only tested that a call passes your weights and your price for splitting on to them.
- `Restorer.new` prices each word and pair from the right count and total, and prices no others. Repeated entries add up, and an entry counts for each of its words. It also finds the rarest word's cost, and the most hints in your spellings of each word. The logarithm that turns a count into a cost is only tested.
- `Restorer.new` fails if a count is negative, and only then.

**An answer**
- All three calls come to an end. If memory lasts, none of them panics, overflows or reads out of range, except at three calls of `panic`. The table says when the code makes those calls, and that part isn't proved.

| A call would panic if | Why it shouldn't |
|-|-|
| A text or an entry has more than 2^44 letters, or the counts add up to more than 2^126 | No machine holds that much input. |
| A letter turns into nothing when its case is folded | Only tested, on every Unicode character. |
| The logarithm of a share is below 0 or above 127, in `Restorer.new` | Only tested, on generated counts and at both extremes. |

`stet add` reports those 3 calls. It also reports 2 guards, which are on counters, and the claims rule them out.

## What's only tested
**Reading a text or an entry.** The proofs take the package's word for which characters are letters, what they fold to, where words may end, where the hints are, which apostrophes follow a single s, which quotes open and close, and which punctuation gets a space or parts a pair. That reading is tested against a plain model that shares no code with the package, and tries every division of short texts, with punctuation spaced and not, and with kept parts, addresses and prices for splitting. Those have several scripts, accents, letters that fold to several, apostrophes, contractions, soft hyphens, English and German quotations and other punctuation, and their entries may have several words or none. Beyond ASCII, the model knows 25 letters and digits. A script also tries every Unicode character, for whether it can be part of a word, what it's looked up by, which hints it gives and whether it counts as an s. It checks that no space parts a letter from its mark, even where they're two graphemes, as in Burmese.

**The logarithm.** That a count and its total give 100 × log2(total ÷ count), rounded, is tested against exact arithmetic. It uses floating point, so a cost that's all but halfway between two whole numbers may round to either.

**The rest.** Tests also check that asking for more divisions doesn't reorder ties, that `restore` breaks a tie as `divisions` does, and that texts of a megabyte finish, even with 50,000 kept parts or nothing but addresses or quotes, or with an apostrophe in every word. Scripts release three programs that call the package: the first example above, one that uses every choice, and one with claims of its own. The last is in slow/, and is run by hand. Nothing is proved about time or memory.
