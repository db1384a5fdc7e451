# Reviews

## 2027-01-07, at 60513b5
No bug was found.

### What was tried
Nearly all of this ran in an optimized program that imports the package.
- 3,000 random runs of 600 steps, against a plain list and a plain way to fold that were written for this review. They mixed every change and both writes, with names around 32 and 255 bytes, values around 128 and 65,535, and bytes that can't be written. Each folded output was read back in random pieces, with limits that just fit.
- Full maps with values of up to 70 KB through 70,000 removals and sets, 32,767 fields of one name, a million removals beside a 100 MB value, two million writes into one output, and a map of over 4 GiB. The slowest took 4 s, on 2 GB of values.
- 50 MB of words, blanks or one word, at six widths from 0 to the largest Int. Each took under 0.15 s.
- 3,200 full maps of honest names that count upward. None reseeded.
- A `keep` that fails partway through `retain`, and a `set` whose value is borrowed from the same map. The compiler refuses both.
- `stet prove --list-claims` calls several claims weak, as if they'd hold for a `has` that returns false or a `remove` that does nothing. In a copy with each of those slips for one size of name, the proofs failed, as they should.

### For the owner to decide
README.md or NOTES.md allows each of these, but they could hurt a user. The worst is first.
1. **A line can still pass mail's 998 bytes, with no warning.** Read the ticket's 40 References ids from one line with two spaces between them, and a width of 78 writes one line of 1,330 bytes. With tabs it's 1,291. Ids that came on folded lines are fine, since a read joins those by one space. This is the first open question in NOTES.md.
2. **A legal message can be written back too long.** `X-Token:` and then a fold with a word of 997 bytes comes out as one line of 1,006, because the ticket keeps the first word on the name's line.
3. **Control bytes in a value are read and written.** `Transfer-Encoding: \x0bchunked` goes through unchanged, so a proxy and its next hop could disagree on whether that means `chunked`. So does `X: a\x0cAdmin: 1`, which Python's `str.splitlines` takes for two lines. HTTP allows neither value.
4. **Names that share a tag can cost more than the "about eight times" in NOTES.md.** Among 48 such names, looking up one of the last two took 12 to 21 times as long as an honest lookup with names of up to 64 bytes (190 ns against 9, at 12 bytes). With names of 1,000 bytes it took 50 times as long (4.6 µs).
5. **A fake Random can hang a call.** With one that gives only zeros, and 49 names aimed at both the quick hash and that seed, the last `append` hadn't returned after 10 s. The real Random isn't affected.

## 2027-01-07, at a0d07a7
No bug was found. This review looked where the one above didn't.

### What was tried
- Callers in JavaScript and Wasm. About 1,270 random runs of 500 steps agreed with a plain list, reader and way to fold that were written for this review. They had names with the very same hash, limits and widths past 2^32, damaged blocks, and maps and half-read readers that were copied and then used apart.
- A `keep` that keeps state, which the proofs leave out. Dropping repeats or every nth field gave the right answers there, and in 2,000 runs of native code. A `keep` that panics in an isolated task left the original map whole.
- The 48 sample mails that come with Python. 44 were read as Python's `email` reads them, apart from blanks, and it got the same fields from their folded output at every width from 0 to 120. The other four were rightly refused, for an mbox `From ` line or for text with no colon.
- 64 tasks that each copy one shared map, and then change it and make it reseed.
- 800 full maps of honest names in eight more patterns, such as random hex, addresses and repeated pieces, and 20 million appends and removals on one map. None reseeded. Among 13 names with the same hash, the worst lookup took 5 to 7 times an honest one.
- `stet release` of the package, and of an importer that makes every call under `must only panic explicitly`. Both passed, as did slow/importer_claim.sh. The four benchmarks ran, and took up to about twice README.md's times.

### For the owner to decide
README.md or NOTES.md allows each of these, but they could hurt a user. The worst is first.
1. **The sample proxy lets a client remove any header.** Given `Connection: content-length, host`, `remove_hop_headers` in demo/main.stet drops both. A proxy that copied it, and still forwarded the body, would have its next hop take that body for another request. The demo's own input is fixed, so it does no harm there.
2. **Reading mail loses the blanks around a fold.** `A: "x\r\n   y"` is read as `"x y"`, where mail's rule only drops the CR LF and gives `"x   y"`. The original can't be written back, so a relay would change a quoted file name, or break a DKIM signature of the "simple" kind.
3. **Legal SIP is refused.** README.md names SIP, which allows blanks before the colon, as old mail does. `Subject : hi` refuses the whole block as `:bad_name`, and no option allows it. That's right for HTTP.
4. **A name that HTTP forbids is read and written.** `Content-Length"(: 5` goes through, since names follow mail's rule. An HTTP server has to test them itself.
5. **On a long list, each `retain` that drops a field copies every value.** Dropping 2,000 fields, one to a call, took 2.9 s beside a value of 10 MB, and 0.08 s without it. `remove` took 2 ms either way.
