# Reviews

## 2027-01-07, at 60513b5
No bug was found.

### What was tried
Nearly all of this ran in an optimized program that imports the package.
- 3,000 random runs of 600 steps, against a plain list and a plain way to fold that were written for this review. They mixed every change and both writes, with names around 32 and 255 bytes, values around 128 and 65,535, and bytes that can't be written. Each folded output was read back in random pieces, with limits that just fit.
- Full maps with values of up to 70 KB through 70,000 removals and sets, 32,767 fields of one name, a million removals beside a 100 MB value, two million writes into one output, and a map of over 4 GiB. The slowest took 4 s, on 2 GB of values.
- 50 MB of words, blanks or one word, at six widths from 0 to the largest Int. Each took under 0.15 s.
- 3,200 full maps of honest names that count upward. None reseeded.
- A `keep` that fails partway through `retain`, and a `set` whose value is borrowed from the same map. The compiler refuses both.
- `stet prove --list-claims` calls several claims weak, as if they'd hold for a `has` that returns false or a `remove` that does nothing. In a copy with each of those slips for one size of name, the proofs failed, as they should.

### For the owner to decide
README.md or NOTES.md allows each of these, but they could hurt a user. The worst is first.
1. **A line can still pass mail's 998 bytes, with no warning.** Read the ticket's 40 References ids from one line with two spaces between them, and a width of 78 writes one line of 1,330 bytes. With tabs it's 1,291. Ids that came on folded lines are fine, since a read joins those by one space. This is the first open question in NOTES.md.
2. **A legal message can be written back too long.** `X-Token:` and then a fold with a word of 997 bytes comes out as one line of 1,006, because the ticket keeps the first word on the name's line.
3. **Control bytes in a value are read and written.** `Transfer-Encoding: \x0bchunked` goes through unchanged, so a proxy and its next hop could disagree on whether that means `chunked`. So does `X: a\x0cAdmin: 1`, which Python's `str.splitlines` takes for two lines. HTTP allows neither value.
4. **Names that share a tag can cost more than the "about eight times" in NOTES.md.** Among 48 such names, looking up one of the last two took 12 to 21 times as long as an honest lookup with names of up to 64 bytes (190 ns against 9, at 12 bytes). With names of 1,000 bytes it took 50 times as long (4.6 µs).
5. **A fake Random can hang a call.** With one that gives only zeros, and 49 names aimed at both the quick hash and that seed, the last `append` hadn't returned after 10 s. The real Random isn't affected.
