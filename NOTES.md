# Notes

## Rules that must always hold
1. Taking out the inserted spaces gives back my text exactly, and the spaces that I had are still there.
2. No space goes inside one visible character.
3. Every kept part, whether I listed it or it's an address that was found, comes back unbroken in every division.
4. I always get an answer, however long or strange the words that I didn't count.
5. Of the divisions that leave my kept parts unbroken, none costs less than the first one that I get. The rest follow in order of cost, and of two that cost the same, the one with fewer words comes first.
6. I never get the same division twice, whether or not punctuation is spaced.
7. The cost beside a division is what that division costs: the sum of its words, each priced as README.md says, and the price for splitting each time that a word ends where it could have gone on.
8. The spacing of punctuation, quotes included, only adds the spaces of that rule. It never changes the words, the costs or the order, even in a tie.

## Other rules
These add to README.md.

### Words
- No word reaches across whitespace or punctuation, apart from an apostrophe or a soft hyphen between two letters.
- Punctuation and symbols aren't words. So a text with no letters or digits has one division: itself, with no words and a cost of 0.
- An accent or a vowel sign belongs to the letter just before it. With no letter before it, it's a symbol, so no space goes between a closing quote or bracket and an accent.
- `ʼ` (U+02BC) is a letter and not an apostrophe. The numerals that Unicode calls letter numbers, such as 〇 and Ⅷ, are letters too, while ² and ½ are symbols.
- Whitespace is any of Unicode's, such as a no-break space or U+2028. A zero-width space, a word joiner and a soft hyphen aren't whitespace. The first two end a word as a symbol does, and get no space.

### Counts
- Lookups ignore how an accent is encoded, and an apostrophe or a soft hyphen between letters, as well as case. So "dont" matches "don't", and "s'team" matches "steam". They fold nothing more: accents themselves count, a letter with a joiner or a variation selector doesn't match its plain form, and `I` doesn't match Turkish `ı`.
- An entry is read as a text is, so "well-known" counts for both its words. One with no words, or with a count of 0, is the same as no entry.
- In a pair, the last word of the first entry goes with the first word of the second, and if either has no word, the whole pair counts for nothing. A pair applies across whitespace, and its words needn't be in the word counts.
- A word's own spelling is the one with the most hints, in any word or pair that counts.

### Costs
- The hint in `HTMLParser` is as strong as the others, so it also gives `UR Ls`, unless that word is counted. A soft hyphen between letters hides no hint, and there is no hint across an apostrophe.
- An unknown word's length, and whether a word goes on past a contraction, go by its case-folded letters and digits. So "ß" is two letters, and `he'ß` and `he's1` go on past a contraction, while `he'śa` doesn't.
- The part before a word's last apostrophe costs just what it would as a word, so a later apostrophe doesn't bring back a price that was lost. In `he'sa'b`, `he'sa` is priced as counted, paired or unknown, and the `b` is added to that.
- The s before an apostrophe is judged by the text as it's written, wherever its words end. Two of them only count as two if nothing stands between them, not even a soft hyphen.

### Punctuation
- If only closing marks (`,;:!?.…)]}”` and those that README.md adds) and then opening marks (`([{“„¿¡`) stand between two words, a space goes after the closing ones. So `f(x)` and `page?id` get one too.
- That space is left out between two digits, and the `www.` that stops it may be in any case. A lone full stop only gets it before a capital, and not after one.
- Other marks, such as hyphens, slashes, `#` and straight single quotes, get no space. An apostrophe between two letters may get one after it, so an opening single quote gets its space on the wrong side, as in "said' hello".
- A `"`, `„`, `“` or `”` counts toward which quotes open and close even if it's in a kept part or an address, or shares a visible character, as when an accent follows it.

### Kept parts
- A kept part may start below 0, just as it may end past the text.
- A space goes by where it would stand, and is never moved to a part's edge. For an apostrophe or a soft hyphen, that's after the mark. So in "girls'team", keeping "girls'" allows "girls' team", and keeping "'team" lets no word end at the apostrophe.
- The capital and small letters of a mail address are those of Unicode's categories Lu, Lt and Ll. So `ǅ` is one, while `ª` and `ʰ` end the address, as `’` and `٣` do.
- Addresses are found in the text as it's written, whatever parts are listed. Web and mail addresses are found apart, and may overlap.
