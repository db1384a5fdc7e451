# Notes

## Open questions
None.

## What must always hold
1. I find a field however I capitalize its name, and I never get another name's value.
2. My fields keep their spelling and the order they came in, and no value of a repeated field is lost.
3. Nobody can slip an extra header into my output through a name or a value.
4. Whatever names collide, a lookup compares my name with 48 others at most, or 17 if there's an index.
5. Names that collide never make the index grow. Every long probe makes it reseed.
6. My map is exactly as it was until a block is accepted, and a call that's refused changes nothing, except that a read remembers its refusal.
7. However the bytes are cut into pieces, I get the same fields and the same end of the block, or the same refusal.
8. The fields that I read can always be written, and that output, with an empty line and high enough limits, reads back as the same fields. If I wrote it with a width, the reader has to allow folds.
9. Apart from the CR LFs that folding puts in, a write with a width gives exactly the bytes or the refusal that one with no width does.
10. A space beside another space or a tab is never a place to fold, and nor is a space that ends a value.
11. If no line of a block that I read is over 998 bytes, none is when I write its fields with a width of 998 or less. The only exception is a name of 997 bytes with an empty value.
12. A client can't make the sample proxy drop Host, Content-Length or Transfer-Encoding.

## Other rules
- The map stores and finds any bytes, and never trims, joins or splits a value. Only a write refuses a field, so HTTP/2's `:path` or a value that already has a fold in it has to be written through `fields()`.
- A name that's removed and added again goes at the end, with its new spelling.
- A removed field's bytes wait for a sweep, which makes a new buffer and index, so a reused map allocates for each message that loses over half its fields. The field counts toward the index's size, and toward the 48 that are scanned, until that sweep or until a `retain` drops a field from a long list. Such a `retain` makes a new index, but leaves the bytes to wait.
- `clear` frees the map's memory if an earlier message took over 8 KB, and over four times what this one did. That counts the index, but not spare room.
- `write_to` may make `out` reserve up to 164 bytes more than the lines need, even when it fails.
- Either of a read's limits may be 0, and a block of exactly the byte limit is accepted. With a byte limit of 0, even an empty piece is too long.
- A field limit over 32,768 is allowed. A block with more fields than that is refused as full at its empty line.
- A block's fields go to the map that comes with its last piece, and only that map's room counts.
- A restart drops a block that's half read, but none of the reader's memory, so a reader holds what its largest block took until it's dropped.
