# Notes

## Open questions about the spec
- **What is a division?** It's taken to be a choice of where words end, inside each run of letters and digits. No space goes inside one visible character, and no word reaches across a space or punctuation, apart from an apostrophe or a soft hyphen.
- **How many is "a few"?** Five, including the best, unless the caller asks for another number.
- **Should the price of an unknown letter come from the counts?** It's 350 unless the caller changes it, which leaves Chinese and Japanese all but unsplit. Working it out from the counts would suit any script, but would change everyone's costs.
- **Should an apostrophe matter in a lookup?** It doesn't, so `s'team` matches "steam". An opening `'` gets its space on the wrong side, as in `said' hello`. Charging for an apostrophe that the entry lacks would work against lists that write "dont".
- **Should an unknown acronym stay whole before small letters?** The hint for `HTMLParser` also gives `UR Ls` and `NAS A said`, unless those words are counted. That hint could be weaker than the others.
- **Should lookups ignore more than case and how an accent is encoded?** Full-width letters, the Arabic presentation forms that PDFs have, and letters with a joiner or a variation selector don't match their plain forms. Turkish `İ` and `I` don't match `i` and `ı`. `ʼ` (U+02BC) is a letter and not an apostrophe, and a word joiner or a zero-width space ends a word and gets no space. Folding more would match these, and would also merge some words that differ.

## Rules that must always hold
1. Whether or not punctuation is spaced, taking out the inserted spaces gives back my text exactly, and the spaces that I had are still there.
2. No division of my text costs less than the first one that I get.
3. Whether or not punctuation is spaced, I never get the same division twice.
4. Divisions come cheapest first, and of two that cost the same, the one with fewer words comes first.
5. The cost beside a division is what that division costs: the sum of its words, each priced as README.md says.
6. I always get an answer, however long or strange the words that I didn't count.
7. No space goes inside one visible character.
8. Turning off the spacing of punctuation only takes away the spaces of that rule. It never changes the words, the costs or the order, even in a tie.

## Other rules
- Divisions that tie in both cost and words come in a fixed order, which doesn't depend on how many are asked for.
- A text with no letters or digits has one division: itself, with no words and a cost of 0. Punctuation and symbols aren't words.
- An accent or a vowel sign belongs to the letter just before it, and no space parts them. With no letter before it, it's a symbol. The numerals that Unicode calls letter numbers, such as 〇 and Ⅷ, are letters, while ² and ½ are symbols.
- Lookups ignore case, how an accent is encoded, and an apostrophe or a soft hyphen between letters. So "dont" matches "don't". Accents themselves count.
- A soft hyphen between letters hides no hint. There is no hint across an apostrophe.
- The s before an apostrophe is judged by the text as it's written, wherever its words end. Two of them only count as two if nothing stands between them, not even a soft hyphen.
- A word's own spelling is the one with the most hints, in any word or pair that counts.
- An unknown word's length is that of its case-folded letters, so "ß" is two.
- Entries for the same word or pair add up. A count of 0 is the same as no entry.
- An entry is read as a text is. "well-known" counts for both its words, and one with no letters or digits counts for nothing. In a pair, the last word of the first entry goes with the first word of the second, and if either has no word, the whole pair counts for nothing.
- A pair applies across existing whitespace, but not across punctuation. Its words needn't be in the word counts.
- The fixed rule for punctuation, which costs nothing, applies unless the caller turns it off. If only closing marks (`,;:!?.…)]}”`) and then opening marks (`([{“¿¡`) stand between two words, a space goes after the closing ones. So `f(x)` and `page?id` get one too.
- That space is left out between two digits and after `www.`, in any case. A lone full stop only gets it before a capital, and not after one.
- Other marks, such as hyphens, slashes, `#` and straight quotes, get no space. An apostrophe between two letters may get one after it, as in "dogs' bone".
