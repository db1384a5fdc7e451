// Lemmas about entries, and about the tags and masks of a scan.

part of store

// Code that reads the buffer for itself can find a field from its entry.
pub proof fn Store.entry_is_exact(self, at: Int) {
  require 0 <= at < @entries.size, @entries[at].name_size != oversized

  spec entry = @entries[at]
  spec field = @records[at].field

  claim entry.start + buffer.window <= @buffer.bytes.size
  claim field.name.size == entry.name_size and appears_at(@buffer.bytes, field.name, entry.start)
  claim field.value.size == entry.value_size
    and appears_at(@buffer.bytes, field.value, entry.start + entry.name_size)
}

proof fn Store.tags_match(self, name: [u8]) {
  require @entries.size <= max_scanned

  claim every at in 0..@entries.size {
    if @records[at].is_named(name) { @tags[at] == names.tag(name) }
  } by {
    names.case_is_ignored(@records[at].field.name, name)
  }
}

proof fn later_bits(mask: u64, position: Int) {
  require 0 <= position < max_scanned

  claim every at in 0..64 {
    has_bit(mask & (~u64(1) <<% position), at) == (at > position and has_bit(mask, at))
  } by bits
}
