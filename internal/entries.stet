// Says where each field is in the buffer, in eight bytes for all but the largest.

part of store

// Where a field is in the buffer. Its value comes straight after its name.
pub data Span { start: Size, name_size: Size, value_size: Size }

// A Span in a third of the memory. The name of a removed field can still be read.
pub data Entry { start: u32, value_size: u16, name_size: u8, is_removed: Bool = false }

// What an Entry and a Span take in memory.
const entry_bytes = 8
const span_bytes = 24

// An Entry has this for its name's size if its Span doesn't fit in it.
const oversized: u8 = 0xff

inline fn Entry.is_oversized(self) -> Bool { @name_size == oversized }

// This isn't where an oversized entry's field is.
inline fn Entry.span(self) -> Span {
  Span { start: @start, name_size: @name_size, value_size: @value_size }
}

// Returns where a field of ordinary sizes is, or none for any other. An oversized entry needs no
// test of its own, since `oversized` is too large for an ordinary name.
pub inline fn Entry.ordinary_span(self) -> Span? {
  claim if result is some(span) { not @is_oversized() and span == @span() }

  if buffer.is_ordinary(@name_size, @value_size) { @span() } else { none }
}

// Returns the entry to keep at this position.
inline fn entry_for(edit oversized_spans: List<Span>, position: Size, span: Span) -> Entry {
  if span.start > 0xffff_ffff or span.name_size >= oversized or span.value_size > 0xffff {
    oversized_spans.grow_to(position + 1, span)
    oversized_spans[position] = span
    return Entry { start: 0, value_size: 0, name_size: oversized }
  }

  Entry { start: u32(span.start), value_size: u16(span.value_size), name_size: u8(span.name_size) }
}

// Undoes `entry_for`.
inline fn span_for(oversized_spans: List<Span>, position: Int, entry: Entry) -> Span {
  if entry.is_oversized() { oversized_spans[position] } else { entry.span() }
}

// What `span_for` has to return. The claims use their own copy, so that a slip can't change both.
spec fn span_at(entries: [Entry], oversized_spans: [Span], at: Int) -> Span {
  require 0 <= at < entries.size

  entry = entries[at]
  if entry.name_size == oversized and at < oversized_spans.size { return oversized_spans[at] }
  Span { start: entry.start, name_size: entry.name_size, value_size: entry.value_size }
}
