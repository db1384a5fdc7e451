// The lemma that counts the line ends in what's written.

part of map_harms

import ../model { Line }

proof fn each_field_is_one_line(lines: [Line]) {
  require every line in lines { line.is_writable() }

  claim has_lines(model.written(lines), lines.size)

  if lines.last() is some(last) {
    each_field_is_one_line(lines[..lines.size - 1])
    prove has_lines(last.name, 0) and has_lines(last.value, 0)
    prove has_lines(last.written(), 1)
    prove model.written(lines) == model.written(lines[..lines.size - 1]) + last.written()
  }
}
