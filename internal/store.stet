// Keeps a message's fields in order, with all their names and values in one buffer.
//
// A removed field's bytes stay where they are until the next sweep, so that removing one doesn't
// move the rest.

part entries, scan, proofs/lemmas/store

import ./buffer { Buffer, max_ordinary_value }
import ./names
import ./proofs/model { Line, Record, is_first, live }

// Leftovers of up to this many bytes aren't worth a sweep.
const ignored_waste = 4096

// Most messages have no more fields than this, so their entries take one allocation.
const usual_field_count = 24

const entries_per_cache_line = 64 / entry_bytes

// A field's position is its place in `entries`, and in `oversized_spans` if it needs that.
pub type Store {
  pub readonly buffer: Buffer = Buffer.new(),
  pub readonly entries: List<Entry> = [],
  tags: [u8; max_scanned] = [0; max_scanned],
  removed_count: Size = 0,
  wasted_bytes: Size = 0,
  oversized_spans: List<Span> = [],
  pub readonly records: ProofOnly<List<Record>> = proof_only([]),
} where removed_count <= entries.size
  // `records` is what the store was given, and the real fields agree with it.
  claim @records.size == @entries.size
  claim every at in 0..@entries.size { @entries[at].is_removed == @records[at].is_removed }
  claim every at in 0..@entries.size {
    @entries[at].name_size != oversized or at < @oversized_spans.size
  }
  claim @removed_count == @records.count(record => record.is_removed)
  claim every at in 0..@entries.size {
    holds(@buffer.used(), span_at(@entries, @oversized_spans, at), @records[at].field)
  }
  claim every at in 0..min(@entries.size, max_scanned) {
    @tags[at] == names.tag(@records[at].field.name)
  }
  claim @buffer.size - @wasted_bytes == @records.sum(record => record.byte_count())
  // A whole window can be read from the start of any field.
  claim every at in 0..@entries.size {
    span_at(@entries, @oversized_spans, at).start + buffer.window <= @buffer.bytes.size
  }
  // No two fields share a byte, so writing over one value leaves the others alone.
  claim every at in 0..@entries.size {
    every earlier in 0..at {
      are_apart(
        span_at(@entries, @oversized_spans, earlier),
        span_at(@entries, @oversized_spans, at),
      )
    }
  }

spec fn Span.end(self) -> Int { @start + @name_size + @value_size }

spec fn are_apart(a: Span, b: Span) -> Bool { a.end() <= b.start or b.end() <= a.start }

spec fn holds(bytes: [u8], span: Span, field: Line) -> Bool {
  span.end() <= bytes.size
    and field.name == bytes[span.start..span.start + span.name_size]
    and field.value == bytes[span.start + span.name_size..span.end()]
}

pub fn Store.new() -> Store { Store {} }

// Returns the number of fields that haven't been removed.
pub fn Store.field_count(self) -> Size {
  claim result == live(@records).size

  @entries.size - @removed_count
}

// Returns the size of their names and values.
pub fn Store.byte_count(self) -> Size {
  claim result == @records.sum(record => record.byte_count())
  claim never panics

  @buffer.size - @wasted_bytes
}

pub inline fn Store.is_removed(self, position: Int) -> Bool { @entries[position].is_removed }

// This and `value` don't go through `span`, so that the compiler knows that an entry's sizes are
// small. Without that, a lookup takes a tenth more instructions.
pub inline fn Store.name(self, position: Int) -> [u8] {
  claim 0 <= position < @records.size and result == @records[position].field.name

  entry = @entries[position]
  if entry.is_oversized() { return @name_at(@oversized_spans[position]) }
  @name_at(entry.span())
}

pub inline fn Store.value(self, position: Int) -> [u8] {
  claim 0 <= position < @records.size and result == @records[position].field.value

  entry = @entries[position]
  if entry.is_oversized() { return @value_at(@oversized_spans[position]) }
  @value_at(entry.span())
}

inline fn Store.name_at(self, span: Span) -> [u8] {
  @buffer.bytes[span.start..span.start + span.name_size]
}

inline fn Store.value_at(self, span: Span) -> [u8] {
  start = span.start + span.name_size
  @buffer.bytes[start..start + span.value_size]
}

// This is true of a removed field too.
pub inline fn Store.has_name(self, position: Int, name: [u8]) -> Bool {
  claim 0 <= position < @records.size and result == @records[position].field.is_named(name)

  names.are_same(name, @name(position))
}

inline fn Store.span(self, position: Int) -> Span {
  span_for(@oversized_spans, position, @entries[position])
}

// Says whether `push_quickly` can add a field of these sizes.
pub inline fn Store.is_ready_for(self, name_size: Size, value_size: Size) -> Bool {
  @entries.size < max_scanned
    and buffer.is_ordinary(name_size, value_size)
    and @buffer.has_room()
    and @buffer.size <= 0xffff_ffff
}

pub inline fn Store.push_quickly(edit self, name: [u8], value: [u8]) {
  require @is_ready_for(name.size, value.size)

  claim @records == old @records + [Record { field: Line { name, value } }]

  entry = Entry { start: u32(@buffer.size), value_size: u16(value.size), name_size: u8(name.size) }
  keep_tag(edit @tags, @entries.size, name)
  @entries.push(entry)
  @buffer.add_ordinary(name, value)
  @records = proof_only(@records + [Record { field: Line { name, value } }])
  prove every at in 0..old @entries.size {
    span_at(@entries, @oversized_spans, at) == span_at(old @entries, old @oversized_spans, at)
  }
}

pub inline fn Store.push(edit self, name: [u8], value: [u8]) {
  claim @records == old @records + [Record { field: Line { name, value } }]

  position = @entries.size
  span = Span { start: @buffer.size, name_size: name.size, value_size: value.size }
  if position == 0 { @entries.reserve(usual_field_count) }
  keep_tag(edit @tags, position, name)
  @buffer.add(name, value)
  @entries.push(entry_for(edit @oversized_spans, position, span))
  @records = proof_only(@records + [Record { field: Line { name, value } }])
  prove every at in 0..old @entries.size {
    span_at(@entries, @oversized_spans, at) == span_at(old @entries, old @oversized_spans, at)
  }

  prove span_at(@entries, @oversized_spans, position) == span
}

// Gives a field a new value. Its position stays the same, but its bytes usually move to the end of
// the buffer, which for a small value is quicker than asking whether it fits.
pub inline fn Store.replace_value(edit self, position: Size, value: [u8]) {
  require not @is_removed(position)

  claim @records == (old @records).with_item_at(position, Record {
    field: Line { name: (old @records)[position].field.name, value },
  })

  before = @span(position)
  var span = Span { ..before, value_size: value.size }
  if value.size > max_ordinary_value and value.size <= before.value_size {
    @buffer.overwrite(before.start + before.name_size, value)
    @wasted_bytes += before.value_size - value.size
  } else {
    span.start = @buffer.size
    @buffer.add_again(before.start, before.name_size, value)
    @wasted_bytes += before.name_size + before.value_size
  }

  @entries[position] = entry_for(edit @oversized_spans, position, span)
  @records = proof_only(
    @records.with_item_at(position, Record {
      field: Line { name: @records[position].field.name, value },
    })
  )
  prove every at in 0..@entries.size {
    span_at(@entries, @oversized_spans, at)
      == if at == position { span } else { span_at(old @entries, old @oversized_spans, at) }
  }

  prove holds(@buffer.used(), span, @records[position].field)
}

pub fn Store.remove(edit self, position: Size) {
  require not @is_removed(position)

  claim @records == (old @records).with_item_at(position, Record {
    ..(old @records)[position],
    is_removed: true,
  })

  span = @span(position)
  @entries[position].is_removed = true
  @removed_count += 1
  @wasted_bytes += span.name_size + span.value_size
  @records =
    proof_only(@records.with_item_at(position, Record { ..@records[position], is_removed: true }))
}

// Says whether over half of the memory in use is left over from old fields. A sweep then costs no
// more than the changes that led to it. A little waste is let be, unless it's most of the entries.
pub fn Store.is_wasteful(self) -> Bool {
  if @wasted_bytes <= ignored_waste and 2 * @removed_count <= @entries.size { return false }
  2 * (@wasted_bytes + @removed_count * entry_bytes) > @buffer.size + @entries.size * entry_bytes
}

// Drops all that's left of old fields, which gives the others new positions.
pub fn Store.sweep(edit self) {
  claim live(@records) == live(old @records)
  claim @records.size == (old self).field_count()

  var swept = Store {}
  if @field_count() > 0 { swept.buffer.reserve(@byte_count()) }
  swept.entries.reserve(@field_count())
  for position in 0..@entries.size {
    invariant live(swept.records) == live(@records[..position])
    invariant swept.removed_count == 0

    if not @is_removed(position) { swept.push(@name(position), @value(position)) }
  }

  self = swept
}

// Drops the entries of removed fields, which gives the others new positions. It moves no bytes in
// the buffer, so what's wasted there still counts toward the next sweep.
pub fn Store.renumber(edit self) {
  claim live(@records) == live(old @records)
  claim @records.size == (old self).field_count()

  var entries = List<Entry>(), oversized_spans = List<Span>(), tags = [u8(0); max_scanned]
  entries.reserve(@field_count())
  spec var kept: List<Record> = []
  spec var sources: List<Int> = []
  for position in 0..@entries.size {
    invariant kept.size == entries.size and sources.size == entries.size
    invariant live(kept) == live(@records[..position])
    invariant kept.count(record => record.is_removed) == 0
    invariant kept.sum(record => record.byte_count())
      == @records[..position].sum(record => record.byte_count())

    // Each new entry has the span of an old one, and no two come from the same one.
    invariant every at in 0..entries.size {
      0 <= sources[at] < position
        and kept[at] == @records[sources[at]]
        and not kept[at].is_removed
        and not entries[at].is_removed
        and (entries[at].name_size != oversized or at < oversized_spans.size)
        and span_at(entries, oversized_spans, at)
          == span_at(@entries, @oversized_spans, sources[at])
    }

    invariant every at in 0..entries.size {
      every earlier in 0..at { sources[earlier] < sources[at] }
    }

    invariant every at in 0..min(entries.size, max_scanned) {
      tags[at] == names.tag(kept[at].field.name)
    }

    if @is_removed(position) { continue }

    // Testing this first saves fetching the rest of a long list's names.
    if entries.size < max_scanned { keep_tag(edit tags, entries.size, @name(position)) }
    entries.push(entry_for(edit oversized_spans, entries.size, @span(position)))
    spec kept = kept + [@records[position]]
    spec sources = sources + [position]
  }

  @removed_count = 0
  @entries = entries
  @oversized_spans = oversized_spans
  @tags = tags
  @records = proof_only(kept)
}

// Returns how many bytes of memory are in use.
pub fn Store.footprint(self) -> Int {
  @buffer.size + @entries.size * entry_bytes + @oversized_spans.size * span_bytes
}

pub fn Store.clear(edit self) {
  claim @records.size == 0

  @removed_count = 0
  @buffer.clear()

  // A server has too many maps for the cache, and the next message is about to write its entries.
  // Two cache lines hold the first sixteen.
  @entries.prefetch(0)
  @entries.prefetch(entries_per_cache_line)
  @entries.clear()
  @oversized_spans.clear()
  @wasted_bytes = 0
  @records = proof_only([])
}
