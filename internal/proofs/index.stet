// Lemmas about where a search ends, and about the changes that don't move that.

part of index

proof fn Index.hashes_match(self, records: [Record], name: [u8]) {
  claim every at in 0..@links.size {
    if @has_hashes(records) and records[at].line.is_named(name) {
      @links[at].hash == hash_of(@seed, name)
    }
  } by {
    same_hash(@seed, records[at].line.name, name)
  }
}

proof fn same_hash(seed: Seed?, a: [u8], b: [u8]) {
  require names.key(a) == names.key(b)

  claim hash_of(seed, a) == hash_of(seed, b)

  names.case_is_ignored(a, b)
}
