# Notes

## Open questions about the spec
- **If a word goes on past a contraction and then has another apostrophe, as `he'sa'b` does, what does its first part cost?** What it would cost as a word. So `he'sa` is priced as counted, paired or unknown, and the `b` is added to that. A later apostrophe doesn't bring back the price that was lost.

## Rules that must always hold
1. Whether or not punctuation is spaced, taking out the inserted spaces gives back my text exactly, and the spaces that I had are still there.
2. No division that leaves my kept parts unbroken costs less than the first one that I get.
3. Whether or not punctuation is spaced, I never get the same division twice.
4. Divisions come cheapest first, and of two that cost the same, the one with fewer words comes first.
5. The cost beside a division is what that division costs: the sum of its words, each priced as README.md says, and the price for splitting each time that a word ends where it could have gone on.
6. I always get an answer, however long or strange the words that I didn't count.
7. No space goes inside one visible character.
8. Turning off the spacing of punctuation only takes away the spaces of that rule. It never changes the words, the costs or the order, even in a tie.
9. Every kept part, whether I listed it or it's an address that was found, comes back unbroken in every division.
10. Spacing the straight double quotes changes no division's words, cost or rank.
11. The rule for straight double quotes changes nothing in a text that has none.

## Other rules
- A division is a choice of where words end, inside each run of letters and digits. No word reaches across a space or punctuation, apart from an apostrophe or a soft hyphen.
- "A few" divisions are five, including the best, unless the caller asks for another number.
- The price of an unknown letter doesn't come from the counts. It's 350 in any script, unless the caller changes it.
- Divisions that tie in both cost and words come in a fixed order, which doesn't depend on how many are asked for.
- A text with no letters or digits has one division: itself, with no words and a cost of 0. Punctuation and symbols aren't words.
- An accent or a vowel sign belongs to the letter just before it, and no space parts them. With no letter before it, it's a symbol. The numerals that Unicode calls letter numbers, such as 〇 and Ⅷ, are letters, while ² and ½ are symbols.
- Lookups ignore case, how an accent is encoded, and an apostrophe or a soft hyphen between letters. So "dont" matches "don't", and "s'team" matches "steam". They fold nothing more: accents themselves count, a letter with a joiner or a variation selector doesn't match its plain form, and `I` doesn't match Turkish `ı`.
- `ʼ` (U+02BC) is a letter and not an apostrophe. A word joiner or a zero-width space ends a word, and gets no space.
- The hint in `HTMLParser` is as strong as the others, so it also gives `UR Ls`, unless that word is counted.
- A soft hyphen between letters hides no hint. There is no hint across an apostrophe.
- The s before an apostrophe is judged by the text as it's written, wherever its words end. Two of them only count as two if nothing stands between them, not even a soft hyphen.
- Whether a word goes on past a contraction is judged by its case-folded letters and digits. So `he'ß` and `he's1` do, while `he'śa` doesn't.
- A word's own spelling is the one with the most hints, in any word or pair that counts.
- An unknown word's length is that of its case-folded letters, so "ß" is two.
- Entries for the same word or pair add up. A count of 0 is the same as no entry.
- An entry is read as a text is. "well-known" counts for both its words, and one with no letters or digits counts for nothing. In a pair, the last word of the first entry goes with the first word of the second, and if either has no word, the whole pair counts for nothing.
- A pair applies across existing whitespace, but not across punctuation. Its words needn't be in the word counts.
- The fixed rule for punctuation, which costs nothing, applies unless the caller turns it off. If only closing marks (`,;:!?.…)]}”`, and U+060C, U+061B, U+061F, U+0964 and U+0965) and then opening marks (`([{“„¿¡`) stand between two words, a space goes after the closing ones. So `f(x)` and `page?id` get one too.
- That space is left out between two digits, and where a word starts straight after `www.`, in any case. A lone full stop only gets it before a capital, and not after one.
- A `“` is a closing mark instead if the nearest `„`, `“` or `”` before it on its line is `„`. Those in a kept part or an address count too, and so do those that share a visible character.
- Straight double quotes (`"`) pair up in order on each line, and only a line feed ends a line. Those in a kept part or an address take their turns too.
- A `"` takes its turn even if it shares a visible character, as when an accent follows it. An accent after a closing quote is a symbol, as it is after `)`, so no space goes there.
- A line has no quotations if it has an odd number of them, if one that would open has whitespace straight after it, or if one that would close has whitespace straight before it. That's any of Unicode's whitespace.
- An opening quote, with all that stands between it and the quotation's first word, is one opening mark. A closing quote, with all that stands between the last word and it, is one closing mark. A quotation with no word takes its turn, but its quotes are neither.
- Other marks, such as hyphens, slashes, `#`, guillemets, straight single quotes and the remaining double ones, get no space. An apostrophe between two letters may get one after it, as in "dogs' bone". So an opening single quote gets its space on the wrong side, as in "said' hello".
- A kept part may start below 0, just as it may end past the text.
- A space of the rule for punctuation that falls inside a kept part is left out, and isn't moved to the part's edge.
- At the edge of a kept part, an apostrophe or a soft hyphen goes by where its space would be, which is after the mark. So in "girls'team", keeping "girls'" allows "girls' team", and keeping "'team" lets no word end at the apostrophe.
- Any of Unicode's whitespace ends a web address. So a no-break space does, while a zero-width space or a soft hyphen doesn't.
- The capital and small letters of a mail address are those of Unicode's categories Lu, Lt and Ll. So `ǅ` is one, while `ª` and `ʰ` end the address, as `’` and `٣` do.
- Addresses are found in the text as it's written, whatever parts are listed. Web and mail addresses are found apart, and may overlap.
