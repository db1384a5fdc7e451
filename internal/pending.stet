// Holds the fields of a block that's still arriving, so that the map needn't see them yet.

// Where a field is in `bytes`. Its name ends where its value starts.
data Span { start: Size, value_start: Size, end: Size }

pub type Pending { bytes: List<u8> = [], spans: List<Span> = [] }

pub fn Pending.new() -> Pending { Pending {} }

pub fn Pending.size(self) -> Size { @spans.size }

pub fn Pending.name(self, position: Int) -> [u8] {
  span = @spans[position]
  @bytes[span.start..span.value_start]
}

pub fn Pending.value(self, position: Int) -> [u8] {
  span = @spans[position]
  @bytes[span.value_start..span.end]
}

pub fn Pending.push(edit self, name: [u8], value: [u8]) {
  start = @bytes.size
  @bytes.extend(name)
  @bytes.extend(value)
  @spans.push(Span { start, value_start: start + name.size, end: @bytes.size })
}

// Joins another part to the last field's value, with one space unless either is empty. That value
// is at the end of the bytes, so none of it has to move.
pub fn Pending.continue_last(edit self, more: [u8]) {
  require @size() > 0

  edit span = @spans[@spans.size - 1]
  if span.value_start < span.end and not more.is_empty() { @bytes.push(' ') }
  @bytes.extend(more)
  span.end = @bytes.size
}

pub fn Pending.clear(edit self) {
  @bytes.clear()
  @spans.clear()
}
