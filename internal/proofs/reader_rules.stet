// The plain reader that the claims compare the real one with. It takes one byte at a time, so it
// knows nothing of pieces. Only proofs use it.

part of headermap

// All that a read knows, with its fields as a plain list.
pub spec data Reading {
  options: ReadOptions,
  taken: Int = 0,
  fields: List<Line> = [],
  unfinished: List<u8> = [],
  line_number: Int = 1,
  status: Status = :open,
}

// The plain reader that's in the same state. Each call's claims say what it does in terms of this.
pub spec fn Reader.reading(self) -> Reading {
  Reading {
    options: @options,
    taken: @options.max_bytes - @bytes_left,
    fields: @fields.contents,
    unfinished: @unfinished,
    line_number: @line_number,
    status: @status,
  }
}

const spaces_and_tabs = ascii_set(" \t")

spec fn trimmed(bytes: [u8]) -> [u8] { bytes.trim_chars(spaces_and_tabs) }

spec fn is_fold(text: [u8]) -> Bool { text.size > 0 and (text[0] == ' ' or text[0] == '\t') }

// The first reason that fits a line, which comes without its LF. `field_count` is how many fields
// the block has so far, which is 0 only at its first line. `room` is how many more the map can
// hold.
spec fn fault_in(line: [u8], options: ReadOptions, field_count: Int, room: Int) -> Reason? {
  if line.last() != '\r' or line[..line.size - 1].has('\r') { return :bad_line_end }
  text = line[..line.size - 1]
  is_field = text.size > 0 and not is_fold(text)
  if is_fold(text) and (not options.allows_folds or field_count == 0) { return :bad_fold }
  if is_field and not (text.find(':') is some(colon) and is_writable_name(text[..colon])) {
    return :bad_name
  }

  if text.has(0) { return :bad_value }
  if is_field and field_count + 1 > options.max_fields { return :too_many_fields }
  if text.size == 0 and field_count > room { return :full }
  none
}

spec fn status_after(line: [u8], options: ReadOptions, field_count: Int, room: Int) -> Status {
  if fault_in(line, options, field_count, room) is some(reason) { return :refused(reason) }
  if line.size == 1 { :accepted } else { :open }
}

// The fields after a line that has no fault and isn't empty.
spec fn with_line(fields: [Line], line: [u8]) -> List<Line> {
  // No real line is this long, but a proof's lists have no limit.
  if line.size > Size.max_items() { return fields }
  text = line[..max(line.size - 1, 0)]
  if is_fold(text) { return model.with_last_continued(fields, trimmed(text)) }
  colon = text.find(':') else return fields
  fields + [Line { name: text[..colon], value: trimmed(text[colon + 1..]) }]
}

spec fn Reading.wants_more(self) -> Bool { @status is :open and @taken < @options.max_bytes }

spec fn Reading.after_byte(self, byte: u8, room: Int) -> Reading {
  if not @wants_more() { return self }
  if byte != '\n' {
    return Reading { ..self, taken: @taken + 1, unfinished: @unfinished + [byte] }
  }

  judged = Reading {
    ..self,
    taken: @taken + 1,
    unfinished: [],
    status: status_after(@unfinished, @options, @fields.size, room),
  }

  if judged.status is not :open { return judged }
  Reading { ..judged, fields: with_line(@fields, @unfinished), line_number: @line_number + 1 }
}

pub spec fn Reading.after(self, bytes: [u8], room: Int) -> Reading {
  claim result.options == @options
  claim if result.wants_more() { result.taken == @taken + bytes.size }

  last = bytes.last() else return self
  @after(bytes[..bytes.size - 1], room).after_byte(last, room)
}

pub spec fn Reading.is_accepted(self) -> Bool { @status is :accepted }

// Why the block is refused, if it is. That's at `line_number`.
pub spec fn Reading.reason(self) -> Reason? {
  match @status {
    :open => if @wants_more() { none } else { :too_long }
    :accepted => none
    :refused(reason) => reason
  }
}
