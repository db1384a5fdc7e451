# Notes

## Open questions
None.

## What must always hold
1. I find a field however I capitalize its name, and I never get another name's value.
2. No value of a repeated field is lost, and I get them in the order they came.
3. My fields are written back as they were spelled, in the order they came.
4. Nobody can slip an extra header into my output through a name or a value.
5. Nobody can make my lookups slow by choosing names that collide, beyond this limit: a lookup compares my name with 48 others at most, or 17 if there's an index.
6. Names that collide never make the index grow. They make it reseed.
7. A call that's refused changes nothing, except that a read remembers its refusal.
8. However the bytes are cut into pieces, I get the same fields and the same end of the block, or the same refusal.
9. Until a block is accepted, my map is exactly as it was.
10. The fields that I read can always be written, and that output, with an empty line and high enough limits, reads back as the same fields. If I wrote it with a width, the reader has to allow folds.
11. Apart from the CR LFs that folding puts in, a write with a width gives exactly the bytes that one with no width does.
12. A write with a width is refused exactly when one with no width is, and in the same way.
13. A client can't make the sample proxy drop Host, Content-Length or Transfer-Encoding.
14. If no line of a block that I read is over 998 bytes, none is when I write its fields with a width of 998 or less. The only exception is a name of 997 bytes with an empty value.
15. A space beside another space or a tab is never a place to fold, and nor is a space that ends a value.

## Other rules
- A map holds 32,768 fields and refuses more. The other half of what a slot can number is for removed fields that haven't been swept out yet.
- Only A to Z are folded, as in HTTP, mail and SIP. Every other byte has to match exactly.
- Each field is written as `Name: value` and CR LF.
- Every long probe reseeds, since the index is never over a quarter full.
- The package draws the seed, so that nobody can hard-code one. Its users have to grant it Random.
- Sixteen names may share a hash, or 48 a scan's tag, with no reseed. Each comparison may read all of the name that's looked up, so the cost grows in proportion to that name's size. It's up to about 48 times an honest lookup that finds its name: about 20 times at 16 bytes, and 40 at 1,000. An honest scan for a missing name usually compares none, so against that the ratio has no limit.
- A write lets out every byte of a value but CR, LF and NUL, including other control bytes and spaces at its ends.
- A sweep may allocate. It makes a new buffer and index, so a reused map allocates for each message that loses over half its fields.
- Any bytes can be stored and looked up. Only a write refuses a field, so HTTP/2's `:path` or a value that already has a fold in it has to be written through `fields()`.
- Only a read trims a value or joins its folds. Values are never joined or split at commas.
- A name that's removed and added again goes at the end, with its new spelling.
- A map that has reseeded stays seeded until `clear`.
- A `retain` that drops fields from a long list makes a new index. Their bytes wait for a sweep, as those that `remove` leaves do.
- Removed fields count toward the index's size, and toward the 48 that are scanned, until a sweep or such a `retain` drops them.
- `clear` frees the map's memory if an earlier message took over 8 KB, and over four times what this one did. That counts the index, but not spare room.
- `write_to` may make `out` reserve up to 164 bytes more than the lines need, even when it fails.
- Either of a read's limits may be 0, and a block of exactly the byte limit is accepted. With a byte limit of 0, even an empty piece is too long.
- A field limit over 32,768 is allowed. A block with more fields than that is refused as full at its empty line.
- A block's fields go to the map that comes with its last piece, and only that map's room counts.
- A restart drops a block that's half read.
- A restart keeps all of the reader's memory, so a reader holds what its largest block took until it's dropped.
