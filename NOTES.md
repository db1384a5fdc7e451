# Notes

## Open questions
- **How many fields should fit?** The spec says "thousands" and "sixteen-bit slots". A map holds 32,768 and refuses more. The other half of what a slot can number is for removed fields that haven't been swept out yet.
- **Which case?** Only A to Z are folded, as in HTTP, mail and SIP. Every other byte has to match exactly.
- **Written back as what?** The spec names no format, so it's `Name: value` and CR LF for each field.
- **What about long probes in a crowded index?** The spec only says what happens in a sparse one. This index is never over a quarter full, so every long probe reseeds.
- **Who supplies the seed?** The package draws it, so that nobody can hard-code one. The price is that its users have to grant it Random.
- **How many collisions are suspicious?** Sixteen names can share a hash, or 48 a scan's tag, with no reseed. A lookup among them takes about eight times as long as an honest one. A lower limit would cut that, but honest names would reseed more often.
- **Should `write_to` refuse more values?** It lets out every byte but CR, LF and NUL. HTTP's grammar also rules out the other control bytes except a tab, and a reader drops the spaces at a value's ends. Refusing those would turn away some old mail.
- **May a sweep allocate?** It makes a new buffer and index, so a reused map allocates for each message that loses over half its fields, or that's long and loses any to `retain`. Sweeping in place would avoid that, but would give no memory back.

## What must always hold
1. I find a field however I capitalize its name, and I never get another name's value.
2. No value of a repeated field is lost, and I get them in the order they came.
3. My fields are written back as they were spelled, in the order they came.
4. Nobody can slip an extra header into my output through a name or a value.
5. Nobody can make my lookups slow by choosing names that collide.
6. Names that collide never make the index grow. They make it reseed.
7. A call that's refused changes nothing.

## Other rules
- Any bytes can be stored and looked up. Only `write_to` refuses a field, so HTTP/2's `:path` or a folded mail header has to be written through `fields()`.
- Nothing is trimmed, and values are never joined or split at commas.
- A name that's removed and added again goes at the end, with its new spelling.
- A map that has reseeded stays seeded until `clear`.
- Removed fields count toward the index's size, and toward the 48 that are scanned, until they're swept out.
- `clear` frees the map's memory if an earlier message took over 8 KB, and over four times what this one did. That counts the index, but not spare room.
- `write_to` may make `out` reserve up to 164 bytes more than the lines need, even when it fails.
