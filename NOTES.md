# Notes

## Open questions about the spec
- **What is a division?** It's taken to be a choice of where words end, inside each run of letters and digits. No space goes inside one visible character, and no word reaches across a space or punctuation.
- **How many is "a few"?** Five, including the best, unless the caller asks for another number.

## Rules that must always hold
1. Taking out the inserted spaces gives back my text exactly, and the spaces that I had are still there.
2. No division of my text costs less than the first one that I get.
3. I never get the same division twice.
4. Divisions come cheapest first, and of two that cost the same, the one with fewer words comes first.
5. The cost beside a division is what that division costs.
6. I always get an answer, however long or strange the words that I didn't count.
