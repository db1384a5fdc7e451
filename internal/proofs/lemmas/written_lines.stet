// The lemma that counts the line ends in what's written.

part of map_harms

import ../model { Line }

proof fn each_field_is_one_line(fields: [Line]) {
  require every field in fields { field.is_writable() }

  claim has_lines(model.written(fields), fields.size)

  if fields.last() is some(last) {
    each_field_is_one_line(fields[..fields.size - 1])
    prove has_lines(last.name, 0) and has_lines(last.value, 0)
    prove has_lines(last.written(), 1)
    prove model.written(fields) == model.written(fields[..fields.size - 1]) + last.written()
  }
}
