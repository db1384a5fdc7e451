import headermap { HeaderMap }
import ./helpers { folded, listing, map_of, map_read_from, values_of, word, written }

const six_words = "one two three four five six"

test "each line takes as many words as it can" {
  map = map_of([("Subject", six_words)])
  expect folded(map, 20) == "Subject: one two\r\n three four five six\r\n"
  expect folded(map, 19) == "Subject: one two\r\n three four five\r\n six\r\n"
}

test "a field that fits isn't folded, and folding doesn't change the map" {
  map = map_of([("Subject", six_words)])
  expect folded(map, each(36, Int.max_value())) == "Subject: one two three four five six\r\n"
  expect folded(map, 35) == "Subject: one two three four five\r\n six\r\n"
  expect written(map) == "Subject: one two three four five six\r\n"
  expect values_of(map, "Subject") == [six_words]
}

test "a word that's too long runs over" {
  map = map_of([("X-Id", "a 0123456789abc b c"), ("Message-ID", "<1@example.org>")])
  expect folded(map, 10) == "X-Id: a\r\n 0123456789abc\r\n b c\r\nMessage-ID: <1@example.org>\r\n"
}

test "a width of 0 gives each word a line, and the first stays with the name" {
  expect folded(map_of([("To", "a b c"), ("X-Empty", "")]), 0)
    == "To: a\r\n b\r\n c\r\nX-Empty: \r\n"
  expect folded(HeaderMap.new(), 0) == ""
}

test "the width counts bytes, but not what the output already holds" {
  (width, expected) =
    each((9, "startcc: é é\r\nCC: a b c\r\n"), (8, "startcc: é\r\n é\r\nCC: a b\r\n c\r\n"))
  var map = map_of([("cc", "é é"), ("Bcc", "x y"), ("CC", "a b c")]), out = copy "start".bytes
  map.remove("Bcc")
  map.write_folded_to(edit out, width)
  expect out.utf8_lossy() == expected
}

test "a field that can't be written is refused, and the output is left as it was" {
  var out = copy "start".bytes
  bad_value = map_of([("A", "one two three"), ("B", "x\r\n y")])
  expect bad_value.write_folded_to(edit out, 8) fails :bad_value(1)
  bad_name = map_of([("A", "one two three"), ("B C", "x")])
  expect bad_name.write_folded_to(edit out, 8) fails :bad_name(1)
  expect out.utf8_lossy() == "start"
}

test "forty references take twenty lines of mail" {
  ids = List.filled_by(40, n => "<message-{(n + 1).zero_pad(4)}@mail.example.org>")
  text = folded(map_of([("References", ids.join(" "))]), 78)
  pairs = List.filled_by(20, n => " {ids[2 * n]} {ids[2 * n + 1]}\r\n")
  expect text == "References:" + pairs.join("")
  expect text.lines().map(line => line.size) == [75] + List.filled(19, 64)
}

test "a run of blanks or a tab isn't folded, so the value reads back the same" {
  blanks = each("  ", "   ", " \t", "\t ", "\t \t", "\t")
  map = map_read_from("A: a b{blanks}c d\r\n")
  expect folded(map, 0) == "A: a\r\n b{blanks}c\r\n d\r\n"
  expect folded(map, 7).starts_with("A: a\r\n b{blanks}c")
  for width in 0..=12 {
    expect listing(map_read_from(folded(map, width))) == ["A=a b{blanks}c d"]
  }
}

test "blanks at a value's ends never get a line of their own" {
  map = map_of([("A", " a b "), ("B", "   "), ("C", " ")])
  expect folded(map, each(0..=7)) == "A:  a\r\n b \r\nB:    \r\nC:  \r\n"
}

test "a long word that came on a line of its own is written on one" {
  lines = "X-Token:\r\n {word(997)}\r\n"
  map = map_read_from(lines)
  expect folded(map, 78) == lines
  expect listing(map) == ["X-Token={word(997)}"]
  expect written(map) == "X-Token: {word(997)}\r\n"
}

test "the space after a colon doesn't take a line past 998 bytes" {
  expect folded(map_read_from("A:{word(996)}\r\n"), 78) == "A:\r\n {word(996)}\r\n"
}

test "the first word only leaves the name's line if that makes both lines legal" {
  expect folded(map_of([("X-Token", word(990))]), 78) == "X-Token:\r\n {word(990)}\r\n"
  for value in [word(989), word(998), " {word(990)}", "\t{word(990)}"] {
    expect folded(map_of([("X-Token", value)]), 78) == "X-Token: {value}\r\n"
  }
}

test "the line after a lone name takes what the width allows" {
  map = map_of([("X-Token", "{word(990)} b c")])
  expect folded(map, 78) == "X-Token:\r\n {word(990)}\r\n b c\r\n"
  expect folded(map, 998) == "X-Token:\r\n {word(990)} b c\r\n"
  expect folded(map, 999) == "X-Token: {word(990)}\r\n b c\r\n"
}

test "a long name only gets a line of its own if it fits there and has a value" {
  expect folded(map_of([(word(997), "b")]), 78) == "{word(997)}:\r\n b\r\n"
  expect folded(map_of([(word(997), "")]), 78) == "{word(997)}: \r\n"
  expect folded(map_of([(word(998), "b")]), 78) == "{word(998)}: b\r\n"
}

test "a name that has to run over doesn't take the other lines of its block with it" {
  map = map_read_from("{word(997)}:\r\nX-Token:\r\n\t{word(997)}\r\n b c\r\n")
  expect folded(map, 78) == "{word(997)}: \r\nX-Token:\r\n {word(997)}\r\n b c\r\n"
}
