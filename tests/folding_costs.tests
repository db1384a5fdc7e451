// Folds values of megabytes. If each line or word went back over those before it, or over the whole
// width, these would run out of time.

import ./helpers { folded, map_of, written }

test "a million words take 25,642 lines, and one word of a million bytes takes one" {
  lines = folded(map_of([("A", "x" + " x".repeat(999_999))]), 78)
  expect lines == "A:{" x".repeat(38)}\r\n{"{" x".repeat(39)}\r\n".repeat(25_640)} x x\r\n"

  word = "x".repeat(1_000_000)
  expect folded(map_of([("A", word)]), 78) == "A: {word}\r\n"
}

type Shape = tiny_words | one_word | blanks | double_spaces | long_and_short_words | words_then_none

fn value_of(shape: Shape, size: Size) -> Text {
  match shape {
    :tiny_words => "x ".repeat(size / 2)
    :one_word => "x".repeat(size)
    :blanks => " ".repeat(size)
    :double_spaces => "x  ".repeat(size / 3)
    :long_and_short_words => "{"x".repeat(size / 8)} x ".repeat(8)
    :words_then_none => "x ".repeat(size / 4) + "x".repeat(size / 2)
  }
}

test "megabytes of any shape are folded at any width" {
  map = map_of([("A", value_of(each(Shape.all), 4_000_000))])
  unfolded = written(map)
  for width in [0, 78, 500_000, 3_000_000, Int.max_value()] {
    expect folded(map, width).replace("\r\n ", " ") == unfolded
  }
}
