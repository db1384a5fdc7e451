// Keeps a message's fields in order, with all their names and values in one buffer.
//
// A removed field's bytes stay where they are until the next sweep, so that removing one doesn't
// move the rest.

part proofs/lemmas/store

import masks
import ./buffer { Buffer, max_ordinary_value }
import ./names
import ./proofs/model { Line, Record, is_first, live }

// Up to this many fields can be scanned, which is more than almost any honest message has.
pub const max_scanned = 48

// Where a field is in the buffer. Its value comes straight after its name.
data Span { start: Size, name_size: Size, value_size: Size }

// A Span in a third of the memory. The name of a removed field can still be read.
pub data Entry { start: u32, value_size: u16, name_size: u8, is_removed: Bool = false }

// What an Entry and a Span take in memory.
const entry_bytes = 8
const span_bytes = 24

// An Entry has this for its name's size if its Span doesn't fit in it.
const oversized: u8 = 0xff

// Leftovers of up to this many bytes aren't worth a sweep.
const ignored_waste = 4096

// A field's position is its place in `entries`, and in `oversized_spans` if it needs that.
pub type Store {
  pub readonly buffer: Buffer = Buffer.new(),
  pub readonly entries: List<Entry> = [],
  tags: [u8; max_scanned] = [0; max_scanned],
  removed_count: Size = 0,
  wasted_bytes: Size = 0,
  oversized_spans: List<Span> = [],
  pub readonly records: ProofOnly<List<Record>> = proof_only([]),
} where removed_count <= entries.size
  // `records` is what the store was given, and the real fields agree with it.
  claim @records.size == @entries.size
  claim every at in 0..@entries.size { @entries[at].is_removed == @records[at].is_removed }
  claim every at in 0..@entries.size {
    @entries[at].name_size != oversized or at < @oversized_spans.size
  }
  claim @removed_count == @records.count(record => record.is_removed)
  claim every at in 0..@entries.size {
    holds(@buffer.used(), span_at(@entries, @oversized_spans, at), @records[at].field)
  }
  claim every at in 0..min(@entries.size, max_scanned) {
    @tags[at] == names.tag(@records[at].field.name)
  }
  claim @buffer.size - @wasted_bytes == @records.sum(record => record.byte_count())
  // A whole window can be read from the start of any field.
  claim every at in 0..@entries.size {
    span_at(@entries, @oversized_spans, at).start + buffer.window <= @buffer.bytes.size
  }
  // No two fields share a byte, so writing over one value leaves the others alone.
  claim every at in 0..@entries.size {
    every earlier in 0..at {
      are_apart(
        span_at(@entries, @oversized_spans, earlier),
        span_at(@entries, @oversized_spans, at),
      )
    }
  }

spec fn span_at(entries: [Entry], oversized_spans: [Span], at: Int) -> Span {
  require 0 <= at < entries.size

  entry = entries[at]
  if entry.name_size == oversized and at < oversized_spans.size { return oversized_spans[at] }
  Span { start: entry.start, name_size: entry.name_size, value_size: entry.value_size }
}

spec fn Span.end(self) -> Int { @start + @name_size + @value_size }

spec fn are_apart(a: Span, b: Span) -> Bool { a.end() <= b.start or b.end() <= a.start }

spec fn holds(bytes: [u8], span: Span, field: Line) -> Bool {
  span.end() <= bytes.size
    and field.name == bytes[span.start..span.start + span.name_size]
    and field.value == bytes[span.start + span.name_size..span.end()]
}

pub fn Store.new() -> Store { Store {} }

// Returns the number of fields that haven't been removed.
pub fn Store.field_count(self) -> Size {
  claim result == live(@records).size

  @entries.size - @removed_count
}

// Returns the size of their names and values.
pub fn Store.byte_count(self) -> Size {
  claim result == @records.sum(record => record.byte_count())
  claim never panics

  @buffer.size - @wasted_bytes
}

pub inline fn Store.is_removed(self, position: Int) -> Bool { @entries[position].is_removed }

pub inline fn Store.name(self, position: Int) -> [u8] {
  claim 0 <= position < @records.size and result == @records[position].field.name

  entry = @entries[position]
  if entry.name_size == oversized {
    span = @oversized_spans[position]
    return @buffer.bytes[span.start..][..span.name_size]
  }

  start = Int(entry.start)
  @buffer.bytes[start..start + entry.name_size]
}

pub inline fn Store.value(self, position: Int) -> [u8] {
  claim 0 <= position < @records.size and result == @records[position].field.value

  entry = @entries[position]
  if entry.name_size == oversized {
    span = @oversized_spans[position]
    return @buffer.bytes[span.start + span.name_size..][..span.value_size]
  }

  start = Int(entry.start) + entry.name_size
  @buffer.bytes[start..start + entry.value_size]
}

inline fn Store.span(self, position: Int) -> Span {
  span_for(@oversized_spans, position, @entries[position])
}

// Undoes `entry_for`.
inline fn span_for(oversized_spans: List<Span>, position: Int, entry: Entry) -> Span {
  if entry.name_size == oversized { return oversized_spans[position] }

  Span { start: entry.start, name_size: entry.name_size, value_size: entry.value_size }
}

// Returns the entry to keep at this position.
inline fn entry_for(edit oversized_spans: List<Span>, position: Size, span: Span) -> Entry {
  if span.start > 0xffff_ffff or span.name_size >= oversized or span.value_size > 0xffff {
    oversized_spans.grow_to(position + 1, span)
    oversized_spans[position] = span
    return Entry { start: 0, value_size: 0, name_size: oversized }
  }

  Entry { start: u32(span.start), value_size: u16(span.value_size), name_size: u8(span.name_size) }
}

// Says whether `push_quickly` can add a field of these sizes.
pub inline fn Store.is_ready_for(self, name_size: Size, value_size: Size) -> Bool {
  @entries.size < max_scanned
    and buffer.is_ordinary(name_size, value_size)
    and @buffer.has_room()
    and @buffer.size <= 0xffff_ffff
}

pub inline fn Store.push_quickly(edit self, name: [u8], value: [u8]) {
  require @is_ready_for(name.size, value.size)

  claim @records == old @records + [Record { field: Line { name, value } }]

  entry = Entry { start: u32(@buffer.size), value_size: u16(value.size), name_size: u8(name.size) }
  @tags[@entries.size] = names.tag(name)
  @entries.push(entry)
  @buffer.add_ordinary(name, value)
  @records = proof_only(@records + [Record { field: Line { name, value } }])
  prove every at in 0..old @entries.size {
    span_at(@entries, @oversized_spans, at) == span_at(old @entries, old @oversized_spans, at)
  }
}

pub inline fn Store.push(edit self, name: [u8], value: [u8]) {
  claim @records == old @records + [Record { field: Line { name, value } }]

  position = @entries.size
  span = Span { start: @buffer.size, name_size: name.size, value_size: value.size }
  if position == 0 { @entries.reserve(24) }
  if position < max_scanned { @tags[position] = names.tag(name) }
  @buffer.add(name, value)
  @entries.push(entry_for(edit @oversized_spans, position, span))
  @records = proof_only(@records + [Record { field: Line { name, value } }])
  prove every at in 0..old @entries.size {
    span_at(@entries, @oversized_spans, at) == span_at(old @entries, old @oversized_spans, at)
  }

  prove span_at(@entries, @oversized_spans, position) == span
}

// Returns the position of the first field with this name. It compares all the tags at once, and
// then only the names whose tags match.
pub inline fn Store.scan(self, name: [u8]) -> Size? {
  require @entries.size <= max_scanned

  claim is_first(result, @records, name, 0)

  proof @tags_match(name)
  @first_named(name, @tagged(names.tag(name)))
}

// Returns the position of the next field that has the same name as this one.
pub inline fn Store.scan_after(self, position: Size) -> Size? {
  require position < @entries.size <= max_scanned

  claim is_first(result, @records, @records[position].field.name, position + 1)

  later = @tagged(@tags[position]) & (~u64(1) <<% position)
  proof @tags_match(@records[position].field.name)
  proof later_bits(@tagged(@tags[position]), position)
  if later == 0 { none } else { @search(@name(position), later) }
}

// Says whether `found` is the first of these positions that has this name.
spec fn Store.is_first_among(self, found: Size?, name: [u8], positions: u64) -> Bool {
  end = found else @records.size
  (found is none
      or (end < @records.size and has_bit(positions, end) and @records[end].is_named(name)))
    and every at in 0..end {
      not has_bit(positions, at) or not @records[at].is_named(name)
    }
}

// The first of these positions is nearly always the one, so the loop is kept out of the way.
inline fn Store.first_named(self, name: [u8], positions: u64) -> Size? {
  proved require every at in @records.size..64 { not has_bit(positions, at) }
  claim @is_first_among(result, name, positions)

  if positions == 0 { return none }
  position = masks.first_set_bit(positions)
  if @is_named(position, name) {
    position
  } else {
    @search(name, masks.clear_first_set_bit(positions))
  }
}

inline fn Store.is_named(self, position: Int, name: [u8]) -> Bool {
  claim 0 <= position < @records.size and result == @records[position].is_named(name)

  not @is_removed(position) and @has_name(position, name)
}

// This is true of a removed field too.
pub inline fn Store.has_name(self, position: Int, name: [u8]) -> Bool {
  claim 0 <= position < @records.size and result == @records[position].field.is_named(name)

  names.are_same(name, @name(position))
}

fn Store.search(self, name: [u8], positions: u64) -> Size? {
  proved require every at in @records.size..64 { not has_bit(positions, at) }
  claim @is_first_among(result, name, positions)
  claim names.are_same.calls.size <= max(@records.size - masks.first_set_bit(positions), 0)
  claim never panics

  var candidates = positions
  spec var done = 0
  while candidates != 0 {
    invariant 0 <= done <= @records.size
    invariant names.are_same.calls.size <= max(done - masks.first_set_bit(positions), 0)
    invariant every at in 0..64 {
      has_bit(candidates, at) == (at >= done and has_bit(positions, at))
    }

    invariant every at in 0..done {
      not has_bit(positions, at) or not @records[at].is_named(name)
    }

    position = masks.first_set_bit(candidates)
    if @is_named(position, name) { return position }
    candidates = masks.clear_first_set_bit(candidates)
    spec done = position + 1
  }

  none
}

// Returns a bit for each position that has this tag.
inline fn Store.tagged(self, tag: u8) -> u64 {
  require @entries.size <= max_scanned

  claim every at in 0..64 {
    has_bit(result, at) == (at < @entries.size and @tags[at] == tag)
  }

  early = masks.bitmask_x32(k => @tags[k] == tag)
  late = masks.bitmask_x16(k => @tags[32 + k] == tag)
  (u64(early) | (u64(late) << 32)) & ((u64(1) << @entries.size) - 1)
}

// Gives a field a new value. Its position stays the same, but its bytes usually move to the end of
// the buffer, which for a small value is quicker than asking whether it fits.
pub inline fn Store.replace_value(edit self, position: Size, value: [u8]) {
  require not @is_removed(position)

  claim @records == (old @records).with_item_at(position, Record {
    field: Line { name: (old @records)[position].field.name, value },
  })

  before = @span(position)
  var span = Span { ..before, value_size: value.size }
  if value.size > max_ordinary_value and value.size <= before.value_size {
    @buffer.overwrite(before.start + before.name_size, value)
    @wasted_bytes += before.value_size - value.size
  } else {
    span.start = @buffer.size
    @buffer.add_again(before.start, before.name_size, value)
    @wasted_bytes += before.name_size + before.value_size
  }

  @entries[position] = entry_for(edit @oversized_spans, position, span)
  @records = proof_only(
    @records.with_item_at(position, Record {
      field: Line { name: @records[position].field.name, value },
    })
  )
  prove every at in 0..@entries.size {
    span_at(@entries, @oversized_spans, at)
      == if at == position { span } else { span_at(old @entries, old @oversized_spans, at) }
  }

  prove holds(@buffer.used(), span, @records[position].field)
}

pub fn Store.remove(edit self, position: Size) {
  require not @is_removed(position)

  claim @records == (old @records).with_item_at(position, Record {
    ..(old @records)[position],
    is_removed: true,
  })

  span = @span(position)
  @entries[position].is_removed = true
  @removed_count += 1
  @wasted_bytes += span.name_size + span.value_size
  @records =
    proof_only(@records.with_item_at(position, Record { ..@records[position], is_removed: true }))
}

// Says whether over half of the memory in use is left over from old fields. A sweep then costs no
// more than the changes that led to it. A little waste is let be, unless it's most of the entries.
pub fn Store.is_wasteful(self) -> Bool {
  if @wasted_bytes <= ignored_waste and 2 * @removed_count <= @entries.size { return false }
  2 * (@wasted_bytes + @removed_count * entry_bytes) > @buffer.size + @entries.size * entry_bytes
}

// Drops all that's left of old fields, which gives the others new positions.
pub fn Store.sweep(edit self) {
  claim live(@records) == live(old @records)
  claim @records.size == (old self).field_count()

  var swept = Store {}
  if @field_count() > 0 { swept.buffer.reserve(@byte_count()) }
  swept.entries.reserve(@field_count())
  for position in 0..@entries.size {
    invariant live(swept.records) == live(@records[..position])
    invariant swept.removed_count == 0

    if not @is_removed(position) { swept.push(@name(position), @value(position)) }
  }

  self = swept
}

// Drops the entries of removed fields, which gives the others new positions. It moves no bytes in
// the buffer, so what's wasted there still counts toward the next sweep.
pub fn Store.renumber(edit self) {
  claim live(@records) == live(old @records)
  claim @records.size == (old self).field_count()

  var entries = List<Entry>(), oversized_spans = List<Span>(), tags = [u8(0); max_scanned]
  entries.reserve(@field_count())
  spec var kept: List<Record> = []
  spec var sources: List<Int> = []
  for position in 0..@entries.size {
    invariant kept.size == entries.size and sources.size == entries.size
    invariant live(kept) == live(@records[..position])
    invariant kept.count(record => record.is_removed) == 0
    invariant kept.sum(record => record.byte_count())
      == @records[..position].sum(record => record.byte_count())

    // Each new entry has the span of an old one, and no two come from the same one.
    invariant every at in 0..entries.size {
      0 <= sources[at] < position
        and kept[at] == @records[sources[at]]
        and not kept[at].is_removed
        and not entries[at].is_removed
        and (entries[at].name_size != oversized or at < oversized_spans.size)
        and span_at(entries, oversized_spans, at)
          == span_at(@entries, @oversized_spans, sources[at])
    }

    invariant every at in 0..entries.size {
      every earlier in 0..at { sources[earlier] < sources[at] }
    }

    invariant every at in 0..min(entries.size, max_scanned) {
      tags[at] == names.tag(kept[at].field.name)
    }

    if @is_removed(position) { continue }
    if entries.size < max_scanned { tags[entries.size] = names.tag(@name(position)) }
    entries.push(entry_for(edit oversized_spans, entries.size, @span(position)))
    spec kept = kept + [@records[position]]
    spec sources = sources + [position]
  }

  @removed_count = 0
  @entries = entries
  @oversized_spans = oversized_spans
  @tags = tags
  @records = proof_only(kept)
}

// Returns how many bytes of memory are in use.
pub fn Store.footprint(self) -> Int {
  @buffer.size + @entries.size * entry_bytes + @oversized_spans.size * span_bytes
}

pub fn Store.clear(edit self) {
  claim @records.size == 0

  @removed_count = 0
  @buffer.clear()
  @entries.prefetch(0)
  @entries.prefetch(8)
  @entries.clear()
  @oversized_spans.clear()
  @wasted_bytes = 0
  @records = proof_only([])
}
