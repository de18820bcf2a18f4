# Reviews

## 2027-01-07, at 4dc7438
**No bug found.** All of this went through a separate program that added the package with `stet add`.
- About 72,000 random short texts, against a new model that follows README.md and NOTES.md and tries every division. They had quotes, several scripts, accents, apostrophes, addresses, kept parts out to the ends of `Int`, counts up to 2^63 − 1, and the lowest and highest weights and limits. The offsets, costs, numbers of words and order all agreed, and `restore` gave the first division. The model reads `www.` as the code does (see the first item below).
- 1,500 texts full of ties, each with four limits. A higher limit never changed the order.
- 170 real sentences with quotes, and counts from a text that included them. With their spaces taken out, 155 came back exactly. Where a quote was spaced wrongly, the rule was followed, as for `brackets"[]"replaced`.
- Time, on 100,000 and 400,000 characters of each of 20 kinds of text, such as quotes, marks, flags, digits and `@`. None took over 2.2 s. Also fine were 9 MB with six million words, a limit of 10,000, and 50,000 small calls.
- README.md's examples of costs and of kept parts, some of the last ticket's cases, and negative counts.

### For the owner to decide
These look deliberate, but could hurt a user. They use the counts of the last ticket: the 500, new 200, said 100, he 90, and 80, file 50, no 40, left 30, help 20, yes 10.

1. **`www.` gets a space if a bracket or a quote follows it.** `Awww."No"` gives `Awww. "No"`, and `www.[newfile].com` gives `www. [new file]. com`. README.md and NOTES.md both say that no space goes after `www.`, with no exception. The tests expect the space, and it's right for prose, so it may be the words that should change.
2. **A quotation inside another is spaced inside out.** `hesaid"thenew"help"file"andleft` gives `he said "the new" help "file" and left`, which quotes just the words that the inner quotes left out. It's the rule as asked for, but README.md's limits don't name this case.
3. **The rule for quotes can spoil text that was right, whatever the price for splitting.** With a price of 1500, `the 5"x7" file` gives `the 5 "x 7" file`, and `the "file".txt` gives `the "file". txt`. Only a kept part, or turning off the spacing of all punctuation, prevents it.
4. **`keep_addresses` misses a mail address whose domain has a letter beyond ASCII before its first full stop.** `newfile@müller.de` gives `new file@müller.de`, which is another address.
5. **`keep_addresses` keeps all that follows a web address, up to whitespace.** `www.newfile.com,andhesaidno` gets no spaces, so a document that has lost them all stays unsplit from its first address to the end of that line.
6. **German quotes get their space on the wrong side.** `hesaid„no“andleft` gives `he said„no “and left`, since `“` always opens.
7. **One long, repetitive entry is enough to slow repetitive text.** With counts from real prose, adding `ha` 500 times over as one word made five divisions of 10,000 letters of `haha…` take 3.6 s, which is about 50 times as long as prose takes. README.md warns of repetitive words, but its example has 40 of them, and counts from scraped posts could hold one unnoticed.
