# headermap
This package is a map for message headers, as in HTTP, mail or SIP. Names match whatever their case, but are written back with their original spelling and order, and a repeated field keeps all its values. It can read a block of headers as it arrives, and fold long lines for mail. It's quick for a dozen fields, and stays quick for thousands that were chosen to collide.

Add it to your program with `stet add DIR me/headermap`, where DIR is this folder. Then put an indented `may use Random` below its entry in your package.stet. The package draws a seed when names collide, so that nobody can hard-code one. Save this as src/main.stet, and run it with `stet run src/main.stet`.

    import me/headermap { HeaderMap }

    fn main() {
      var headers = HeaderMap.new()
      headers.append("Host", "example.org")
      headers.append("Set-Cookie", "a=1")
      headers.append("SET-COOKIE", "b=2")
      headers.set("host", "example.com")

      // Prints a=1 and then b=2.
      for value in headers.get_all("set-cookie") { Console.print(value.utf8_lossy()) }

      // Writes "Host: example.com\r\nSet-Cookie: a=1\r\nSET-COOKIE: b=2\r\n".
      var out = List<u8>()
      headers.write_to(edit out)
      Console.print(out.utf8_lossy())
    }

For a longer example, run `stet run demo/main.stet` in this folder. That sample proxy reads a request's headers and forwards them, without Connection and the names that it lists.

Names and values are bytes of any size, and you can pass text for either. What you get back borrows from the map, which takes about 2 KB once it has a field.

| Call | What it does |
|-|-|
| `append(name, value)` | Adds a field at the end. It fails with `Full` if the map has `max_fields`, which is 32,768. |
| `set(name, value)` | Makes this the name's only value, in its first field's place and spelling, or else appends it. |
| `get(name)`, `has(name)` | Returns the name's first value, or says whether it has one. |
| `get_all(name)`, `fields()` | Goes through the name's values, or every field, in order. |
| `remove(name)` | Removes all the name's fields, and returns how many there were. |
| `retain(keep)` | Removes each field for which `keep` returns false. |
| `write_to(edit out)` | Adds `Name: value` and CR LF for each field. It fails with `Unwritable` if a value has a CR, LF or NUL, or if a name is empty, has a colon or isn't all visible ASCII. |
| `write_folded_to(edit out, width)` | Does the same, but [folds long lines](#folding-long-lines). |
| `clear()` | Empties the map, and usually keeps its memory for the next message. |
| `size()`, `is_empty()` | Counts the fields, including repeats. |
| `is_seeded()`, `index_slots()` | Says whether collisions have forced a new hash, and how large the index is. |

Before you take input from strangers, read [the reader's limits](#the-readers-limits) and [what chosen names can cost](#what-chosen-names-can-cost).

## What's proved
These hold for any bytes, limits and seeds, after any calls. They assume that a `keep` that you give to `retain` changes nothing.

- **Lookups and changes treat the fields as the table says.** A lookup gives exactly the values of the fields with that name, and two names match exactly when they differ only in the case of A to Z. A change is refused just when it would add a field to a full map, which then stays as it was.
- **Nobody can slip in a header.** `write_to` adds exactly one line for each field, with nothing of a removed field or an earlier message. It fails just when the table says, names the first field at fault, and leaves `out` as it was.
- **Folding only adds folds.** The lines are exactly those described below. Drop each CR LF that has a space after it, and you have what `write_to` writes. Both writes are refused for the same faults.
- **The reader answers as described below,** however the bytes are cut into pieces. Only the piece that completes an accepted block changes your map, and it adds just that block's fields. After a restart it answers as a new reader would, though the last block's bytes aren't wiped from its memory.
- **What you read can be written and read back.** Add an empty line, and a reader with high enough limits gets the same fields. If you wrote with a width, that reader has to allow folds.
- **Legal mail stays legal.** If no line of a block is over 998 bytes, none is when you write its fields with a width of 998 or less. That leaves out any block that has a name of 997 bytes with an empty value.
- **Colliding names can't grow the index.** Its size depends only on the number of fields, counting removed ones that it still holds. Only adding a field can grow it, and only if it would be over a quarter full.
- **A long probe reseeds.** Every name in the index is within 16 probes of where its search starts. A lookup goes along those at most twice, and compares at most 17 names, or 48 if there's no index. Unless the index is due to grow or be swept, an `append` that succeeds reseeds exactly when other names have all 16 of its slots. A new map has no seed. A seed is 16 newly drawn bytes, which stay until another draw or `clear`.
- **Lookups, changes, writes and reads don't panic,** unless memory runs out or your own function or Random provider panics. Lookups, writes and going through the fields always come to an end.
- **The sample proxy keeps a request's framing.** Its changes leave Host, Content-Length and Transfer-Encoding just as they were read, whatever Connection lists.

## What's only tested
- The seeded hash is SipHash-1-3, and agrees with std's and Rust's. That nobody can make it collide without the seed is taken on trust.
- Changes and reads come to an end. Each may draw seeds until one fits, so a fake Random that always gives the same bytes can keep it going forever.
- Honest names don't cause a reseed, while `set`, a sweep or a read reseeds when it meets a long probe.
- `retain` works with a `keep` that keeps state.
- Endless changes don't use up memory, thousands of them take only a few sweeps, and dropping small fields doesn't copy the large values beside them.
- A cleared map or a restarted reader takes no new memory to append or read a message like the last, unless the map draws a seed, sweeps or makes a new index in `retain`. A map gives back a huge message's memory after a small one.
- The time that reading or folding takes grows in proportion to the bytes and pieces, and high limits cost no memory.
- A block that has a name of 997 bytes with an empty value keeps its other lines legal.
- The sample proxy does drop the other names that Connection lists.

## The reader's limits
- It takes control bytes in a value, apart from CR, LF and NUL. HTTP forbids all of those but the tab, so a server has to test for them.
- It takes names that HTTP forbids, such as `Content-Length"(`, since it follows mail's rule for a name.
- It refuses the blanks before a colon that SIP allows, as in `Subject : hi`.
- It doesn't keep the blanks around a fold, so mail isn't relayed byte for byte. That can change quoted text, or break a signature.

## What chosen names can cost
The map scans up to 48 fields by a one-byte tag, and gives a longer list an index. So 48 names can share a tag, or 16 a hash, with no reseed, and a lookup then compares your name with all of them. Each comparison may read all of your name, so the worst cost grows in proportion to its size, however long the stored names are. Take care if a client chooses that name too.

The worst lookup takes up to about 48 times as long as an honest one that finds its name, and comes closer to that as the name gets longer. An honest scan for a missing name usually compares none, so against that the ratio has no limit. The number of comparisons is proved, but their cost is only [measured](#timings).

## Reading a block
Give a `Reader` each piece of input once, starting at the first header line. A piece can have any size. When the block is accepted, its fields are appended to your map, so trailers can follow headers.

    import me/headermap { HeaderMap, ReadOptions, Reader }

    fn main() {
      var reader = Reader.new(ReadOptions { max_bytes: 8192, max_fields: 100 })
      var headers = HeaderMap.new()
      for piece in ["Host: exam", "ple.org\r\nAccept: */*\r", "\n\r\nhello"] {
        progress = reader.read(piece, edit headers) catch refusal {
          Log.line("{refusal}")  // Such as "header line 2: a value can't have a NUL".
          return
        }

        // Prints "2 headers, and then hello".
        if progress is :done(taken) {
          Console.print("{headers.size()} headers, and then {piece.bytes[taken..].utf8_lossy()}")
          break
        }
      }
    }

`read` returns `:more`, or `:done(taken)` with how many of this piece's bytes belong to the block, including its empty line. It never looks at the rest. If your input ends while it wants more, the block was cut short. A read that has ended answers each further piece with `:done(0)` or the same refusal, until `restart()` gets it ready for the next block with the same options. A reader holds the block's names and values, 24 bytes for each field, and any line that came in several pieces.

A name is what comes before a line's first colon, and its value is the rest, less the spaces and tabs at both ends. A line that starts with a space or a tab is a fold. With `allows_folds: true`, as for mail, it continues the block's previous field. The parts are trimmed, and those that aren't empty are joined by one space.

`read` fails with a `Refusal`, which has a `reason` and a `line`, counted from 1. A line is judged when its LF arrives, and gets the first reason that fits.

| Reason | When |
|-|-|
| `:bad_line_end` | The line doesn't end in CR LF, or has another CR. |
| `:bad_fold` | It's a fold, and folds aren't allowed or it's the block's first line. |
| `:bad_name` | It's neither empty nor a fold, and has no colon or a name that `write_to` would refuse. |
| `:bad_value` | It has a NUL. |
| `:too_many_fields` | It starts a field past the options' `max_fields`. Only this block's fields count. |
| `:full` | It's the empty line, and the map has no room for all of the block's fields. |
| `:too_long` | None of those fits, but `max_bytes` is used up and the block hasn't ended. The line is the first unfinished one. |

## Folding long lines
Mail wants lines of 78 bytes, so you can give a width when you write. It's any number of bytes from 0 up, and counts all of a line but its CR LF. What `out` already holds doesn't count.

    import me/headermap { HeaderMap }

    fn main() {
      var headers = HeaderMap.new()
      headers.append("Subject", "one two three four five six")

      // Writes "Subject: one two\r\n three four five six\r\n".
      var out = List<u8>()
      headers.write_folded_to(edit out, 20)
      Console.print(out.utf8_lossy())
    }

In a field that doesn't fit, CR LF goes in before a space that's alone between two words, and each line takes as much as it can. A line that can't be folded within the width runs over to the next such space, or to the value's end. That isn't a failure, even past the 998 bytes that mail allows.

The first word stays on the name's line, unless all of these hold. CR LF then goes in before the space that follows the colon.
- That line would be over both the width and 998 bytes.
- Cutting it after the colon gives two lines of 998 bytes at most.
- The value isn't empty, and doesn't start with a space or a tab.

## Where things are
- **The calls** are in headermap.stet, iterators.stet, reader.stet and writer.stet, each with its claims. The private code is in index.stet and internal/, where store.stet keeps the fields in one buffer.
- **The proofs** are in internal/proofs/. Its model and `rules` files have the plain versions that the claims compare the code with, its `harms` files say what must never happen, and lemmas/ has the steps. `stet prove --thorough` checks them, and saves its long searches in proofs/found/.
- **The tests** are in tests/, apart from those that need a module's private names, which are beside it. The `model` tests compare the package with plain versions that share no code with it or its claims. `stet test --thorough --scripts` runs them all, and the examples on this page. After you change a lemma, also run `sh slow/importer_claim.sh`.
- **The benchmarks** are in bench/.

Only proofs use these public names, which are all in internal/proofs/:
- `Line` and `Reading` are a plain field and a plain reader, with their methods.
- `contents`, `fields_named`, `has_spare_slots`, `has_long_probe` and `max_comparisons` describe a map, `remaining` describes an iterator, and `reading` describes a reader.
- `spares_other_names` and `every_name_has_a_short_probe` are lemmas about a map.

Your program only proves the package's claims again if its own rely on them, which can take a few minutes the first time. A `claim never panics` of yours works through `append`, but not through `set`. A `must not panic` line rejects calls of the map, so use `must only panic explicitly`.

## Timings
These are rough times on one core of a Xeon server, and a busy machine took up to twice as long. To take your own, run `stet build bench/main.stet -o tmp/bench && tmp/bench`, or the same with another file of bench/.

bench/main.stet and bench/reading.stet give these times for each field. A read's lines have about 45 bytes.

| Message | Append | Get | Write | Read |
|-|-|-|-|-|
| 12 fields | 9 ns | 12 ns | 6 ns | 70 ns |
| 4,000 fields | 24 ns | 19 ns | 5 ns | 90 ns |
| 4,000 that collide | 33 ns | 28 ns | 5 ns | 90 ns |
| 32,768 fields | 27 ns | 22 ns | 6 ns | 110 ns |

Reading a byte at a time takes about 10 ns a byte. In bench/folding.stet, a width of 78 takes about 25 ns for a short field, and under 1 ns a byte for a long one. In bench/proxy.stet, filling a message, looking up ten names, making six changes and writing it takes about 790 ns.

bench/colliding.stet gives these times for a lookup. An honest scan for a missing name takes about 10 ns at any size.

| The name's size | Found among honest names | Found or missing among 48 chosen ones | Ratio |
|-|-|-|-|
| 16 bytes | 15 ns | 270 ns | 18 |
| 64 bytes | 18 ns | 430 ns | 24 |
| 1,000 bytes | 125 ns | 5 µs | 40 |
| 100,000 bytes | 10 µs | 450 µs | 45 |
