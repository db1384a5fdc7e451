// Lemmas about a whole map, which an importer's proofs can use too.

part of headermap

// However a name got in, and however the index has grown or been swept since, it's within 16
// probes.
pub proof fn every_name_has_a_short_probe(map: HeaderMap, name: [u8]) {
  claim if map.has_long_probe(name) { values_of(map.contents(), name).size == 0 } by {
    map.index.has_short_probes(map.store.records, name)
    model.none_is_named(map.store.records, name)
  }
}

// An `append`, a `remove` or a `set` of this name would leave every other name's fields alone.
pub proof fn HeaderMap.spares_other_names(self, name: [u8], value: [u8]) {
  require max(name.size, value.size) <= Size.max_items()

  claim every other: List<u8> {
    if not name.equals_no_case_ascii(other) {
      with_name(@contents() + [Line { name, value }], other) == @fields_named(other)
        and with_name(without_name(@contents(), name), other) == @fields_named(other)
        and with_name(with_only_value(@contents(), name, value), other) == @fields_named(other)
    }
  } by {
    model.changes_spare(@contents(), name, value, other)
  }
}
