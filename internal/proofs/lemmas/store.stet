// Lemmas about the tags and masks of a scan.

part of store

proof fn Store.tags_match(self, name: [u8]) {
  require @entries.size <= max_scanned

  claim every at in 0..@entries.size {
    if @records[at].is_named(name) { @tags[at] == names.tag(name) }
  } by {
    names.case_is_ignored(@records[at].line.name, name)
  }
}

proof fn later_bits(mask: u64, position: Int) {
  require 0 <= position < max_scanned

  claim every at in 0..64 {
    has_bit(mask & (~u64(1) <<% position), at) == (at > position and has_bit(mask, at))
  } by bits
}
