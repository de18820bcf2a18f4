# Reviews

## 2027-01-07, at 4dc7438
**No bug found.** All of this went through a separate program that added the package with `stet add`.
- About 72,000 random short texts, against a new model that follows README.md and NOTES.md and tries every division. They had quotes, several scripts, accents, apostrophes, addresses, kept parts out to the ends of `Int`, counts up to 2^63 − 1, and the lowest and highest weights and limits. The offsets, costs, numbers of words and order all agreed, and `restore` gave the first division. The model reads `www.` as the code does (see the first item below).
- 1,500 texts full of ties, each with four limits. A higher limit never changed the order.
- 170 real sentences with quotes, and counts from a text that included them. With their spaces taken out, 155 came back exactly. Where a quote was spaced wrongly, the rule was followed, as for `brackets"[]"replaced`.
- Time, on 100,000 and 400,000 characters of each of 20 kinds of text, such as quotes, marks, flags, digits and `@`. None took over 2.2 s. Also fine were 9 MB with six million words, a limit of 10,000, and 50,000 small calls.
- README.md's examples of costs and of kept parts, some of the last ticket's cases, and negative counts.

### For the owner to decide
These look deliberate, but could hurt a user. They use the counts of the last ticket: the 500, new 200, said 100, he 90, and 80, file 50, no 40, left 30, help 20, yes 10.

1. **`www.` gets a space if a bracket or a quote follows it.** `Awww."No"` gives `Awww. "No"`, and `www.[newfile].com` gives `www. [new file]. com`. README.md and NOTES.md both say that no space goes after `www.`, with no exception. The tests expect the space, and it's right for prose, so it may be the words that should change.
2. **A quotation inside another is spaced inside out.** `hesaid"thenew"help"file"andleft` gives `he said "the new" help "file" and left`, which quotes just the words that the inner quotes left out. It's the rule as asked for, but README.md's limits don't name this case.
3. **The rule for quotes can spoil text that was right, whatever the price for splitting.** With a price of 1500, `the 5"x7" file` gives `the 5 "x 7" file`, and `the "file".txt` gives `the "file". txt`. Only a kept part, or turning off the spacing of all punctuation, prevents it.
4. **`keep_addresses` misses a mail address whose domain has a letter beyond ASCII before its first full stop.** `newfile@müller.de` gives `new file@müller.de`, which is another address.
5. **`keep_addresses` keeps all that follows a web address, up to whitespace.** `www.newfile.com,andhesaidno` gets no spaces, so a document that has lost them all stays unsplit from its first address to the end of that line.
6. **German quotes get their space on the wrong side.** `hesaid„no“andleft` gives `he said„no “and left`, since `“` always opens.
7. **One long, repetitive entry is enough to slow repetitive text.** With counts from real prose, adding `ha` 500 times over as one word made five divisions of 10,000 letters of `haha…` take 3.6 s, which is about 50 times as long as prose takes. README.md warns of repetitive words, but its example has 40 of them, and counts from scraped posts could hold one unnoticed.

## 2027-01-07, at 2886246
**One bug: a program that uses the package can't be released.** I found no wrong division. This review looked where the last one didn't, again through a separate caller:
- The steps from `stet add` to `stet release`, with README.md's first example as it's written, and the demo with odd arguments.
- About 13,000 real messages in 45 languages, with counts from the same messages: with their spaces taken out, with their accents apart, and left whole at a price for splitting of 1500. How an accent was encoded never changed a division or a cost.
- About 2,000 English sentences, half of them with apostrophes, with 29,000 counted words, and with and without 263,000 pairs.
- About 62,000 spellings of counted words in other cases and normal forms, all of which matched. Also all the punctuation, symbols, spaces and controls of Unicode 14, each between the two words of a pair.
- Time and memory, with a megabyte of prose, limits up to 100,000 (and 2^56 on two letters), eight tasks sharing a restorer, and 14 kinds of repetitive text, such as apostrophes, conjuncts and hex digits. Time grew in proportion to the text and the limit.

### Bugs
1. **`stet release` and `stet prove` fail in a program that calls the package.** This was with stet 20270105-b000e3838.
   - **Input.** Run `stet new app tool`. In app, delete test/ and the files in src/, and save README.md's first example as src/main.stet. Then run `stet add PATH/TO/respace local/respace` and `stet release`.
   - **The right answer.** It's released as out/main. SPEC.md asks for a package that other programs import, these are README.md's own steps, and the program makes no claim and has no `must` line. The same project is released if its `main` doesn't import the package.
   - **What happened.** Nothing was built, and it ended with `release: FAILED: 6 claims aren't proved (deps/local.respace/kept.stet:21, deps/local.respace/lexicon.stet:102, deps/local.respace/proofs/lexicon.stet:61 and 3 more).` The other three are at search.stet:34, search.stet:163 and proofs/spacing.stet:58. `stet release --fresh` fails in the same way, and so does a `main` of just `Console.print(Restorer.new([("a", 1)]).restore("aa"))`. `stet prove` exits with 3, with or without `--thorough`.
   - **What doesn't show it.** In the caller, `stet check`, `run`, `build`, `test` and `prove deps` all pass. In the package, so do `stet prove --thorough`, `stet release` and `stet release demo/main.stet`. I didn't settle whether the fault is the package's or the toolchain's.

### For the owner to decide
These follow the rules as they're written, but could hurt a user. They use the same counts as the last review, unless others are given.

1. **A word after an apostrophe's ending often stays stuck to it.** Letters after an apostrophe cost only 350 each, which is less than many counted words. With `a` counted 25 times as well, `he'sanewfile` gives `he'sa new file`. With real counts and no pairs, 53 of 1,000 sentences with apostrophes had such a join. Those counts also left `it'sagoodday` and `John'scarisred` unsplit, and turned `Idon'tgothere` into `Id on'tgo there`. Pairs mend it only where they were counted. README.md's limits don't name this.
2. **The recommended price of 1500 still breaks correct text at the hints in an uncounted word.** `the 2nd file` gives `the 2 nd file`, `the 1990s` gives `the 1990 s`, and `the H2O file` gives `the H 2 O file`. The first two need a price of 3219 to stay whole.
3. **Two words can't be parted if they meet in an Indic conjunct,** since Unicode makes that one grapheme. With just its three words counted, Telugu `బ్యాంక్ఆఫ్బరోడా` gives `బ్యాంక్ ఆఫ్బరోడా`, and `బ్యాంక్ ఆఫ్ బరోడా` is no division at all. Only 97 of 300 Malayalam messages came back exactly, and 215 in Telugu, against 287 in English.
4. **Much punctuation outside English gets no space.** `hesaid«no»andleft` gives `he said«no»and left`, and the Arabic `،` and `؟` and the Hindi `।` get none either. Nor does a full stop in a script with no capitals, such as Hebrew. And French elision is split if both parts are counted: with `l` 50 and `homme` 5 added, `l'homme` gives `l' homme`.
5. **`keep_addresses` breaks some ordinary addresses.** `newfile.com/thehelp` gives `new file.com/the help`, and `ftp://newfile.com` gives `ftp://new file.com`. A mail name with an apostrophe is kept only from there on, so `newfile'no@new.com` gives `new file'no@new.com`.
