// Holds the fields of a block that's still arriving, so that the map needn't see them yet.

import ./proofs/model { Line, with_last_continued }

// Where a field is in `bytes`. Its name ends where its value starts.
data Span { start: Size, value_start: Size, end: Size }

pub type Pending {
  bytes: List<u8> = [],
  spans: List<Span> = [],
  pub readonly contents: ProofOnly<List<Line>> = proof_only([]),
}
  // `contents` is what it was given, and the real fields agree with it.
  claim @contents.size == @spans.size
  claim every at in 0..@spans.size { holds(@bytes, @spans[at], @contents[at]) }
  claim if @spans.last() is some(span) { span.end == @bytes.size }

spec fn holds(bytes: [u8], span: Span, field: Line) -> Bool {
  span.start <= span.value_start <= span.end <= bytes.size
    and field.name == bytes[span.start..span.value_start]
    and field.value == bytes[span.value_start..span.end]
}

pub fn Pending.new() -> Pending { Pending {} }

pub fn Pending.size(self) -> Size {
  claim result == @contents.size

  @spans.size
}

pub fn Pending.name(self, position: Int) -> [u8] {
  claim 0 <= position < @contents.size and result == @contents[position].name

  span = @spans[position]
  @bytes[span.start..span.value_start]
}

pub fn Pending.value(self, position: Int) -> [u8] {
  claim 0 <= position < @contents.size and result == @contents[position].value

  span = @spans[position]
  @bytes[span.value_start..span.end]
}

pub fn Pending.push(edit self, name: [u8], value: [u8]) {
  claim @contents == old @contents + [Line { name, value }]

  start = @bytes.size
  @bytes.extend(name)
  @bytes.extend(value)
  @spans.push(Span { start, value_start: start + name.size, end: @bytes.size })
  @contents = proof_only(@contents + [Line { name, value }])
}

// Joins another part to the last field's value, with one space unless either is empty. That value
// is at the end of the bytes, so none of it has to move.
pub fn Pending.continue_last(edit self, more: [u8]) {
  require @size() > 0

  claim @contents == with_last_continued(old @contents, more)

  edit span = @spans[@spans.size - 1]
  if span.value_start < span.end and not more.is_empty() { @bytes.push(' ') }
  @bytes.extend(more)
  span.end = @bytes.size
  @contents = proof_only(with_last_continued(@contents, more))
}

pub fn Pending.clear(edit self) {
  claim @contents.size == 0

  @bytes.clear()
  @spans.clear()
  @contents = proof_only([])
}
