# headermap
A map for message headers, as in HTTP, mail or SIP. Names match whatever their case, but are written back with their original spelling and order. A repeated field keeps all its values. It can read a block of headers as it arrives, and fold long lines for mail. It's quick for a dozen fields, and stays quick for thousands that were chosen to collide.

Add it with `stet add DIR me/headermap`, where DIR is this folder. Then put an indented `may use Random` below its entry in your package.stet. It only draws random bytes when names collide.

    import me/headermap { HeaderMap }

    fn main() {
      var headers = HeaderMap.new()
      headers.append("Host", "example.org")
      headers.append("Set-Cookie", "a=1")
      headers.append("SET-COOKIE", "b=2")
      headers.set("host", "example.com")

      // Prints a=1 and then b=2.
      for value in headers.get_all("set-cookie") { Console.print(value.utf8_lossy()) }

      // Writes "Host: example.com\r\nSet-Cookie: a=1\r\nSET-COOKIE: b=2\r\n".
      var out = List<u8>()
      headers.write_to(edit out)
      Console.print(out.utf8_lossy())
    }

Names and values are bytes, and you can pass text for either. What you read back borrows from the map. demo/main.stet reads a request's headers and forwards them, as a proxy would. It drops Connection and the names that Connection lists, but never Host, Content-Length or Transfer-Encoding.

| Call | What it does |
|-|-|
| `append(name, value)` | Adds a field at the end. It fails with `Full` if the map has `max_fields`, which is 32,768. |
| `set(name, value)` | Makes this the name's only value, in its first field's place and spelling, or else appends it. |
| `get(name)`, `has(name)` | Returns the name's first value, or says whether it has one. |
| `get_all(name)` | Goes through the name's values in order. |
| `fields()` | Goes through every field in order, each with its `name` and `value`. |
| `remove(name)` | Removes all the name's fields, and returns how many there were. |
| `retain(keep)` | Removes each field for which `keep` returns false. |
| `write_to(edit out)` | Adds a `Name: value` line for each field. It fails with `Unwritable` if a value has a CR, LF or NUL, or if a name is empty, has a colon or isn't all visible ASCII. |
| `write_folded_to(edit out, width)` | Does the same, but folds a field that's longer than `width` bytes. |
| `clear()` | Empties the map, and keeps its memory for the next message. What a huge message took is given back once a much smaller one has been cleared. |
| `size()`, `is_empty()` | Counts the fields, including repeats. |
| `is_seeded()`, `index_slots()` | Says whether collisions have forced a new hash, and how large the index is. |

The map doesn't limit the size of a name or a value, but a `Reader` limits a block's bytes.

## Folding long lines
Mail wants lines of 78 bytes, so you can give a width when you write. It's any number of bytes from 0 up, and counts all of a line but its CR LF. What `out` already holds doesn't count.

    import me/headermap { HeaderMap }

    fn main() {
      var headers = HeaderMap.new()
      headers.append("Subject", "one two three four five six")

      // Writes "Subject: one two\r\n three four five six\r\n".
      var out = List<u8>()
      headers.write_folded_to(edit out, 20)
      Console.print(out.utf8_lossy())
    }

A field that fits is written as `write_to` writes it. In a longer one, CR LF goes in before a space, and each line takes as much as it can. No word is split. To read the output back, use `allows_folds: true`.

Within a value, only a space that's alone between two words is a place to fold. A run of spaces or tabs would be read back as one space, and a space at the value's end would make a line of only a blank. A line that can't be folded within the width runs over to the next place, or to the value's end. That isn't a failure, even past the 998 bytes that mail allows.

The first word stays on the name's line, unless all of these hold:
- That line would be over both the width and 998 bytes.
- Cutting it after the colon gives two lines of 998 bytes at most.
- The value isn't empty, and doesn't start with a space or a tab.

CR LF then goes in before the space that follows the colon, and the second line takes as much as it can, like any other. So if you read a block with no line over 998 bytes, a width of 998 or less writes none. The only exception is a name of 997 bytes with an empty value, whose line has 999.

Time grows in proportion to the bytes written. At a width of 78, a dozen short fields take about 25 ns each, and a long value takes under 1 ns a byte. To take your own times, run `stet build bench/folding.stet -o tmp/folding && tmp/folding`.

## Reading a block
Give a `Reader` each piece of input once, starting at the first header line. A piece can have any size. Your map doesn't change until the block is accepted, and its fields are then appended, so trailers can follow headers.

    import me/headermap { HeaderMap, ReadOptions, Reader }

    fn main() {
      var reader = Reader.new(ReadOptions { max_bytes: 8192, max_fields: 100 })
      var headers = HeaderMap.new()
      for piece in ["Host: exam", "ple.org\r\nAccept: */*\r", "\n\r\nhello"] {
        progress = reader.read(piece, edit headers) catch refusal {
          Log.line("{refusal}")  // Such as "header line 2: a value can't have a NUL".
          return
        }

        // Prints "2 headers, and then hello".
        if progress is :done(taken) {
          Console.print("{headers.size()} headers, and then {piece.bytes[taken..].utf8_lossy()}")
          break
        }
      }
    }

`read` returns `:more`, or `:done(taken)` with how many of this piece's bytes belong to the block, including its empty line. The rest are yours, and it never looks at them. If your input ends while it still wants more, the block was cut short. A read that has ended answers each further piece with `:done(0)` or the same refusal. `restart()` gets it ready for the next block, with the same options and memory.

A name is what comes before a line's first colon, and its value is the rest, less the spaces and tabs at both ends. A line that starts with a space or a tab is a fold. With `allows_folds: true`, as for mail, it continues the block's previous field. The parts are trimmed, and those that aren't empty are joined by one space.

`read` fails with a `Refusal`, which has a `reason` and a `line`, counted from 1. A line is judged when its LF arrives, and gets the first reason that fits.

| Reason | When |
|-|-|
| `:bad_line_end` | The line doesn't end in CR LF, or has another CR. |
| `:bad_fold` | It's a fold, and folds aren't allowed or it's the block's first line. |
| `:bad_name` | It's neither empty nor a fold, and has no colon or a name that `write_to` would refuse. |
| `:bad_value` | It has a NUL. |
| `:too_many_fields` | It starts a field past the options' `max_fields`. Only this block's fields count. |
| `:full` | It's the empty line, and the map has no room for all of the block's fields. |
| `:too_long` | None of those fits, but `max_bytes` is used up and the block hasn't ended. The line is the first unfinished one. |

**Know the reader's limits** before you rely on it for a protocol:
- It takes control bytes in a value, apart from CR, LF and NUL. HTTP forbids all of those but the tab, so a server has to test for them.
- It takes names that HTTP forbids, such as `Content-Length"(`, since it follows mail's rule for a name.
- It refuses the blanks before a colon that SIP allows, as in `Subject : hi`.
- It doesn't keep the blanks around a fold, so mail isn't relayed byte for byte. That can change quoted text, or break a signature.

Time grows in proportion to the bytes and pieces. A reader holds the block's names and values, 24 bytes for each field, and any line that came in several pieces. High limits cost no memory.

These are rough times to read a block into a cleared map, with lines of about 45 bytes, on one core of a Xeon server. Each is the best of 20 rounds, and a busy machine took up to twice as long. To take your own, run `stet build bench/reading.stet -o tmp/reading && tmp/reading`.

| Block | Whole | A byte at a time |
|-|-|-|
| 12 fields | 70 ns a field, or 650 MB/s | 9 ns a byte |
| 4,000 fields | 90 ns a field | 9 ns a byte |
| 4,000 that collide | 90 ns a field | 9 ns a byte |
| 32,768 fields | 110 ns a field | 10 ns a byte |
| 400,000 folds of 11 bytes | 16 ns a fold | 12 ns a byte |

## How it works
All names and values are in one byte buffer, with eight bytes for each field to say where it is. Up to 48 fields are scanned, by comparing a one-byte tag for each. A longer list gets an index of sixteen-bit slots, which is never more than a quarter full. Case is folded eight or more bytes at a time, with no copy of the name.

A scan compares at most 48 names, and no search of the index looks at more than 16 different slots. If a new name would need more, the map switches from its quick hash to SipHash-1-3 with a random seed, and rebuilds the index at the same size. Removed fields are swept out in batches. On a long list, a `retain` that drops a field builds the index again, so its time depends on the number of fields and on their names. It only copies values when a sweep is due, as `remove` does.

A name of up to 32 bytes with a value of up to 128 is stored and written in pieces of fixed sizes, so the processor has few branches to guess. `write_to` checks the bytes as it copies them, and only goes back over each field if it saw something odd, such as a tab. A map takes about 2 KB once it has a field.

These are rough times for each field, on one core of a Xeon server. To take your own, run `stet build bench/main.stet -o tmp/bench && tmp/bench`.

| Message | Append | Get | Write |
|-|-|-|-|
| 12 fields | 9 ns | 12 ns | 6 ns |
| 4,000 fields | 24 ns | 19 ns | 5 ns |
| 4,000 that collide | 33 ns | 28 ns | 5 ns |
| 32,768 fields | 27 ns | 22 ns | 6 ns |

bench/proxy.stet times a busy proxy, with a thousand maps alive and the odd huge or hostile message. Filling a message, looking up ten names, making six changes and writing it out takes about 790 ns.

## What chosen names can cost
Up to 48 names can share a scan's tag, or 16 a hash, with no reseed. A lookup among them compares its name with 48 at most, or 17 if there's an index. Each comparison may read all of the name that you look up, and no more than that of the other. So the worst cost grows in proportion to the size of your name, however long the stored ones are. Take care if a client chooses that name too.

An honest lookup that finds its name compares just one, so the worst takes up to about 48 times as long, and comes closer to that as the name gets longer. An honest scan for a missing name usually compares none. It takes about 10 ns at any size, so against that the ratio has no limit.

These are rough times for a lookup. To take your own, run `stet build bench/colliding.stet -o tmp/colliding && tmp/colliding`.

| The name's size | Found among honest names | Found or missing among 48 chosen ones | Ratio |
|-|-|-|-|
| 16 bytes | 15 ns | 270 ns | 18 |
| 64 bytes | 18 ns | 430 ns | 24 |
| 1,000 bytes | 125 ns | 5 µs | 40 |
| 100,000 bytes | 10 µs | 450 µs | 45 |

## What's proved
The claims in headermap.stet compare the map with a plain list of fields, which internal/proofs/model.stet defines. They hold for any bytes, after any calls, and whatever seeds are drawn. But they assume that a `keep` that you give to `retain` changes nothing. A map's answers after one that keeps state are only tested.

- **Lookups.** `get`, `has` and `get_all` give exactly the values of the fields with that name, in order, with or without an index. Two names match exactly when they differ only in the case of A to Z.
- **Changes.** `append`, `set`, `remove`, `retain` and `clear` do to the fields just what the table of calls says. `fields()` gives them back byte for byte and in order, and `size()` and `is_empty()` count them.
- **Refusals.** `append` is refused exactly when the map is full, and `set` when it's full and the name is new. The map is then as it was.
- **What's written.** `write_to` adds exactly one `Name: value` line for each field, so no byte of a removed field or an earlier message is in `out`.
- **Safe output.** `write_to` fails exactly when a field breaks the rules in the table of calls. It then names the first such field, and `out` is as it was. What it does write has one CR and one LF for each field, and no NUL.
- **Folding.** `write_folded_to` adds exactly the lines that "Folding long lines" describes, at any width. internal/proofs/fold_rules.stet defines them.
- **Only folds are added.** Drop each CR LF that has a space after it, and what `write_folded_to` wrote is exactly what `write_to` writes. It's refused exactly when `write_to` is, for the same fault, and `out` is then as it was.
- **The index's size.** It depends only on the number of fields, counting removed ones until a sweep or a `retain` drops them, so colliding names can't grow it. Adding a field only grows it if it would otherwise be over a quarter full. `remove`, `retain` and a `set` of a name that's there never grow it.
- **Probes.** Every name in the index is within 16 probes of where its search starts. A lookup goes along those 16 at most twice and compares at most 17 names, or 48 if there's no index.
- **Reseeding.** Unless the index is due to grow or be swept, an `append` that isn't refused reseeds exactly when other names have all 16 of its name's slots. A new map has no seed. A seed is 16 newly drawn bytes, and the map keeps it until another is drawn or until `clear`.
- **No panics** in lookups, `append`, `set`, `remove`, `retain`, `clear`, either write or going through the fields, unless memory runs out or your own function or provider panics.
- **No endless loops** in lookups, either write or going through the fields.

The claims in reader.stet compare a `Reader` with a plain one that takes a byte at a time, which internal/proofs/reader_rules.stet defines. They hold for any bytes and any limits.

- **Answers.** Each piece gets just the answer that "Reading a block" gives, with the right count of bytes, or the right reason and line. After a restart it answers as a new reader would, though the last block's bytes aren't wiped from its memory.
- **Cuts.** However the bytes are cut into pieces, a read into the same map gives the same fields and the same end of the block, or the same refusal.
- **Your map.** Only the piece that completes an accepted block changes it. That piece adds just the block's fields, in order, after the map's own.
- **Reading back.** The fields that you read can always be written. Add an empty line, and a reader with high enough limits gets the same fields from that output. If you wrote it with a width, that reader has to allow folds.
- **Legal mail.** If no line of a block is over 998 bytes, none is when you write its fields with a width of 998 or less. That leaves out any block that has a name of 997 bytes with an empty value. That such a block's other lines stay legal is only tested.
- **No panics** in `read` or `restart`, unless memory runs out or your Random provider panics.

The sample proxy has a claim too. Whatever a request holds, the proxy's changes leave its Host, Content-Length and Transfer-Encoding fields just as they were read. That the other names which Connection lists do go is only tested.

Your program only proves these again if its own claims rely on them, and that takes a few minutes the first time. A `claim never panics` of yours is proved afresh through the map's code, which works for `append` but not for `set`. A `must not panic` line rejects calls of the map, so use `must only panic explicitly`.

## What's only tested
- The seeded hash is SipHash-1-3. It agrees with std's on names of eight bytes or more, and with Rust's on a name of each size up to nine. That nobody can make it collide without the seed is taken on trust.
- `append`, `set`, `remove`, `retain` and `read` come to an end. No proof could show that, since each may reseed, which draws seeds until one fits. A fake Random that always gives the same bytes can keep that going forever. Tests cover a first seed that doesn't help, and one that the attacker has learned.
- Honest names don't cause a reseed. `set` or a sweep reseeds when it meets a long probe.
- Endless changes don't use up memory, and removing or setting thousands of fields takes only a few sweeps. Dropping small fields, by name or by `retain`, doesn't copy the large values beside them.
- A cleared map takes no new memory to append a message like the last, and gives back a huge one's after a small one. Drawing a seed does allocate. So does a sweep, which moves the fields to a new buffer, and a `retain` that drops fields from a long list.
- A block of colliding names reseeds the map, and gets an honest block's index. `read` does that through `append`, but its own claims only cover the fields.
- A read's time and memory, on megabytes of long lines, folds and tiny fields. A restarted reader takes no new memory for a block like the last.
- What one comparison of names costs is only measured. The proof covers how many a lookup makes.
- The time that folding takes, on megabytes of tiny words, huge words and blanks, at narrow and huge widths.

Tests also compare every call with a second plain list, the reader with a second plain reader, and folding with a second plain way to fold. Those share no code with the package or its claims.
