// Holds the fields of a block that's still arriving, so that the map needn't see them yet.

import ./proofs/model { Line, with_last_continued }

// Where a field is in `bytes`. Its name ends where its value starts.
data Span { start: Size, value_start: Size, end: Size }

pub type Pending {
  bytes: List<u8> = [],
  spans: List<Span> = [],
  pub readonly lines: ProofOnly<List<Line>> = proof_only([]),
}
  // `lines` is what it was given, and the real fields agree with it.
  claim @lines.size == @spans.size
  claim every at in 0..@spans.size { holds(@bytes, @spans[at], @lines[at]) }
  claim if @spans.last() is some(span) { span.end == @bytes.size }

spec fn holds(bytes: [u8], span: Span, line: Line) -> Bool {
  span.start <= span.value_start <= span.end <= bytes.size
    and line.name == bytes[span.start..span.value_start]
    and line.value == bytes[span.value_start..span.end]
}

pub fn Pending.new() -> Pending { Pending {} }

pub fn Pending.size(self) -> Size {
  claim result == @lines.size

  @spans.size
}

pub fn Pending.name(self, position: Int) -> [u8] {
  claim 0 <= position < @lines.size and result == @lines[position].name

  span = @spans[position]
  @bytes[span.start..span.value_start]
}

pub fn Pending.value(self, position: Int) -> [u8] {
  claim 0 <= position < @lines.size and result == @lines[position].value

  span = @spans[position]
  @bytes[span.value_start..span.end]
}

pub fn Pending.push(edit self, name: [u8], value: [u8]) {
  claim @lines == old @lines + [Line { name, value }]

  start = @bytes.size
  @bytes.extend(name)
  @bytes.extend(value)
  @spans.push(Span { start, value_start: start + name.size, end: @bytes.size })
  @lines = proof_only(@lines + [Line { name, value }])
}

// Joins another part to the last field's value, with one space unless either is empty. That value
// is at the end of the bytes, so none of it has to move.
pub fn Pending.continue_last(edit self, more: [u8]) {
  require @size() > 0

  claim @lines == with_last_continued(old @lines, more)

  edit span = @spans[@spans.size - 1]
  if span.value_start < span.end and not more.is_empty() { @bytes.push(' ') }
  @bytes.extend(more)
  span.end = @bytes.size
  @lines = proof_only(with_last_continued(@lines, more))
}

pub fn Pending.clear(edit self) {
  claim @lines.size == 0

  @bytes.clear()
  @spans.clear()
  @lines = proof_only([])
}
