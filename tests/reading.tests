import headermap { HeaderMap, ReadOptions, Reader, Reason, Refusal, max_fields }
import ./helpers { listing, map_of, padded_map_of, refusal_from, values_of, written }

const usual = ReadOptions { max_bytes: 8192, max_fields: 100 }

// Reads one piece into an empty map, which a refusal has to leave empty.
fn refusal_with(options: ReadOptions, piece: Str) -> Refusal? {
  var reader = Reader.new(options), map = HeaderMap.new()
  refusal = refusal_from(() => reader.read(piece, edit map))
  expect refusal is none or map.is_empty()
  refusal
}

fn refusal_of(piece: Str) -> Refusal? { refusal_with(usual, piece) }

const request =
  "Host: example.org\r\nSet-Cookie:a=1\r\nSET-COOKIE: \t b=2 \r\nX-Empty:\r\n\r\nbody\0\n"

const request_written = "Host: example.org\r\nSet-Cookie: a=1\r\nSET-COOKIE: b=2\r\nX-Empty: \r\n"

test "a block ends at its empty line, and its values are trimmed" {
  var reader = Reader.new(usual), map = HeaderMap.new()
  expect reader.read(request, edit map) == :done(67)
  expect written(map) == request_written
}

test "a block can come a byte at a time, and the map only changes at its last" {
  var reader = Reader.new(usual), map = HeaderMap.new()
  for byte in request.bytes[..66] {
    expect reader.read([byte], edit map) == :more and map.is_empty()
  }

  expect reader.read([request[66]], edit map) == :done(1) and written(map) == request_written
  expect reader.read([request[67]], edit map) == :done(0) and written(map) == request_written
}

test "a block's fields go after the map's, and a restart reads another block" {
  var reader = Reader.new(usual), map = map_of([("Via", "1")])
  for piece in ["via: a:80\r", "", "\nX: \u{b}y\r\n\r"] {
    expect reader.read(piece, edit map) == :more and map.size() == 1
  }

  expect reader.read("\nGET", edit map) == :done(1)
  expect values_of(map, "Via") == ["1", "a:80"] and values_of(map, "X") == ["\u{b}y"]

  reader.restart()
  expect reader.read("\r\nA: 1\r\n", edit map) == :done(2) and map.size() == 3
}

test "control bytes in a value are read, and so is a name that HTTP forbids" {
  var reader = Reader.new(usual), map = HeaderMap.new()
  expect reader.read("Content-Length\"(: 5\u{1}\u{7f}\r\n\r\n", edit map) is :done(_)
  expect listing(map) == ["Content-Length\"(=5\u{1}\u{7f}"]
}

test "a restart drops a block that's half read" {
  var reader = Reader.new(usual), map = HeaderMap.new()
  expect reader.read("A: 1\r\nB", edit map) == :more
  reader.restart()
  expect reader.read("C: 3\r\n\r\n", edit map) == :done(8) and listing(map) == ["C=3"]
}

test refusal_of {
  "X: a\nTransfer-Encoding: chunked\r\n\r\n" => Refusal { reason: :bad_line_end, line: 1 }
  "A: 1\r\nB C: 2\r3\r\n"                    => Refusal { reason: :bad_line_end, line: 2 }
  "A: 1\r\n\n"                               => Refusal { reason: :bad_line_end, line: 2 }
  "A: 1\r\n\r\r\n"                           => Refusal { reason: :bad_line_end, line: 2 }
  "A: 1\r\n B: 2\r\n"                        => Refusal { reason: :bad_fold, line: 2 }
  "A: 1\r\nTransfer-Encoding : chunked\r\n"  => Refusal { reason: :bad_name, line: 2 }
  ":path: /\r\n"                             => Refusal { reason: :bad_name, line: 1 }
  "Host\r\n"                                 => Refusal { reason: :bad_name, line: 1 }
  "A\0: \0\r\n"                              => Refusal { reason: :bad_name, line: 1 }
  "A: 1\r\nB: \0\r\n"                        => Refusal { reason: :bad_value, line: 2 }
  "A\0\r\r: no LF yet"                       => none
}

test "a read that was refused stays refused" {
  var reader = Reader.new(usual), map = HeaderMap.new()
  for piece in ["A: 1\r\nB: \0\r\n", "\r\n", ""] {
    expect reader.read(piece, edit map) fails Refusal { reason: :bad_value, line: 2 }
    expect map.is_empty()
  }
}

test "a block is refused whole if the map has no room for all of it" {
  var reader = Reader.new(usual), map = padded_map_of(max_fields - 1, [])
  before = (listing(map), map.index_slots(), map.is_seeded())
  expect reader.read("A: 1\r\nB: 2\r\n\r\n", edit map) fails Refusal { reason: :full, line: 3 }
  expect (listing(map), map.index_slots(), map.is_seeded()) == before

  // Room that comes later doesn't undo the refusal.
  var empty = HeaderMap.new()
  expect reader.read("\r\n", edit empty) fails Refusal { reason: :full, line: 3 }

  reader.restart()
  expect reader.read("A: 1\r\n\r\n", edit map) == :done(8) and map.size() == 32_768
}

test "a block goes to the map that comes with its last piece, and only that map's room counts" {
  var reader = Reader.new(mail), full = padded_map_of(max_fields, []), empty = HeaderMap.new()
  before = written(full)
  expect reader.read("A: 1\r\nB: ", edit full) == :more
  expect reader.read("2\r\n\r\nbody", edit empty) == :done(5)
  expect written(empty) == "A: 1\r\nB: 2\r\n" and written(full) == before
}

const two_fields = "A: 1\r\nB: 2\r\n\r\nbody"

test "a block of exactly the byte limit is accepted, and a restart has the whole limit again" {
  var reader = Reader.new(ReadOptions { ..usual, max_bytes: 14 }), map = HeaderMap.new()
  for _ in 0..2 {
    expect reader.read(two_fields, edit map) == :done(14)
    expect reader.read("more", edit map) == :done(0)
    reader.restart()
  }

  expect listing(map) == ["A=1", "B=2", "A=1", "B=2"]
}

fn refusal_within(max_bytes: Size, piece: Str) -> Refusal? {
  refusal_with(ReadOptions { ..usual, max_bytes }, piece)
}

test refusal_within {
  13, two_fields       => Refusal { reason: :too_long, line: 3 }
  12, two_fields       => Refusal { reason: :too_long, line: 3 }
  11, two_fields       => Refusal { reason: :too_long, line: 2 }
  12, two_fields[..12] => Refusal { reason: :too_long, line: 3 }
  12, two_fields[..11] => none
  0, ""                => Refusal { reason: :too_long, line: 1 }
  6, "Host\r\n"        => Refusal { reason: :bad_name, line: 1 }
  5, "Host\r\n"        => Refusal { reason: :too_long, line: 1 }
}

test "a block that's too long stays so, though its end comes next" {
  var reader = Reader.new(ReadOptions { ..usual, max_bytes: 7 }), map = HeaderMap.new()
  for piece in ["A: 1\r\n\r", "\n", ""] {
    expect reader.read(piece, edit map) fails Refusal { reason: :too_long, line: 2 }
  }
}

test "the field limit counts this block's fields, and not the map's" {
  var reader = Reader.new(ReadOptions { ..usual, max_fields: 2 }), map = padded_map_of(5, [])
  expect reader.read(two_fields, edit map) == :done(14)
  reader.restart()
  expect reader.read("A: 1\r\nA: 2\r\nA: 3\r\n", edit map) fails Refusal {
    reason: :too_many_fields,
    line: 3,
  }
}

test "with a field limit of 0, only an empty block is accepted" {
  no_fields = ReadOptions { ..usual, max_fields: 0 }
  var reader = Reader.new(no_fields), map = HeaderMap.new()
  expect reader.read("\r\n", edit map) == :done(2)
  expect refusal_with(no_fields, "A: \0\r\n") == Refusal { reason: :bad_value, line: 1 }
  expect refusal_with(no_fields, "A: 1\r\n") == Refusal { reason: :too_many_fields, line: 1 }
}

test "a field limit that's higher than a map's lets a block go on to its empty line" {
  endless = ReadOptions { max_bytes: Int.max_value(), max_fields: Int.max_value() }
  expect refusal_with(endless, "A:\r\n".repeat(40_000) + "\r\n")
    == Refusal { reason: :full, line: 40_001 }
}

const mail = ReadOptions { ..usual, allows_folds: true }

test "a folded value's parts are trimmed and joined, and count as one field" {
  folded = "Subject:\r\n one  two \r\n \t\r\n\tTo: x\r\n\r\n"
  var reader = Reader.new(ReadOptions { ..mail, max_fields: 1 }), map = HeaderMap.new()
  expect reader.read(folded, edit map) == :done(36)
  expect listing(map) == ["Subject=one  two To: x"]
  expect refusal_of(folded) == Refusal { reason: :bad_fold, line: 2 }
}

test "a fold can't continue a field of the map, or of an earlier block" {
  var reader = Reader.new(mail), map = map_of([("A", "1")])
  expect reader.read(" more\r\n\r\n", edit map) fails Refusal { reason: :bad_fold, line: 1 }
  expect listing(map) == ["A=1"]

  reader.restart()
  expect reader.read("B: 2\r\n\r\n", edit map) == :done(8)
  reader.restart()
  expect reader.read(" more\r\n\r\n", edit map) fails Refusal { reason: :bad_fold, line: 1 }
  expect listing(map) == ["A=1", "B=2"]
}

test "a reader and a map that are copied in the middle of a fold go on apart" {
  var reader = Reader.new(mail), map = map_of([("Via", "1")])
  expect reader.read("A: one\r\n tw", edit map) == :more

  var other_reader = copy reader, other_map = copy map
  expect reader.read("o\r\n\r\n", edit map) == :done(5)
  expect other_reader.read("elve\r\nB: 2\r\n\r\n", edit other_map) == :done(14)
  expect written(map) == "Via: 1\r\nA: one two\r\n"
  expect written(other_map) == "Via: 1\r\nA: one twelve\r\nB: 2\r\n"
}

fn refusal_of_mail(piece: Str) -> Refusal? {
  refusal_with(ReadOptions { ..mail, max_fields: 2 }, piece)
}

test refusal_of_mail {
  "A: 1\r\n x\r\nA: 2\r\nA: 3\r\n" => Refusal { reason: :too_many_fields, line: 4 }
  "A: 1\r\n x\0\r\n"               => Refusal { reason: :bad_value, line: 2 }
  "A: 1\r\n x\n"                   => Refusal { reason: :bad_line_end, line: 2 }
  " \0\r\n"                        => Refusal { reason: :bad_fold, line: 1 }
  " \r\n"                          => Refusal { reason: :bad_fold, line: 1 }
}

test "a refusal says where and why, and each reason has its own words" {
  expect "{Refusal { reason: :bad_value, line: 2 }}" == "header line 2: a value can't have a NUL"
  expect Set.of(Reason.all.map(reason => "{reason}")).size == Reason.all.size
}
