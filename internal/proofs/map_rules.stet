// The terms that the map's claims are written in. Only proofs use them, and an importer's proofs
// can use those that are `pub`.

part of headermap

import ./fold_rules { folded }
import ./model {
  Record, are_removed_between, is_first, is_writable_name, live, values_of, with_name,
  with_only_value, without_name, written,
}

// A whole field as claims see it, which owns its name and value.
pub type Line = model.Line

// The map's fields as a plain list, in order and as they were spelled. Each call's claims say what
// it does in terms of this.
pub spec fn HeaderMap.contents(self) -> List<Line> { live(@store.records) }

pub spec fn HeaderMap.fields_named(self, name: [u8]) -> List<Line> { with_name(@contents(), name) }

pub spec fn Values.remaining(self) -> List<List<u8>> {
  values_from(@map.store.records, @name, @position)
}

spec fn values_from(records: [Record], name: [u8], position: Size?) -> List<List<u8>> {
  if position is some(at) and at < records.size {
    [records[at].field.value] + values_of(live(records[at + 1..]), name)
  } else {
    []
  }
}

pub spec fn Fields.remaining(self) -> List<Line> { live(@store.records[@position..]) }

spec fn is_first_fault(fault: Unwritable, contents: [Line]) -> Bool {
  before = match fault {
    :bad_name(count) | :bad_value(count) => count
  }

  before < contents.size
    and (every at in 0..before { contents[at].is_writable() })
    and not contents[before].is_writable()
    and (fault is :bad_value(_)) == is_writable_name(contents[before].name)
}

// The number of fields decides the index's size exactly, so their names have no say in it.
spec fn are_in_step(store: Store, index: Index) -> Bool {
  index.is_right(store.records)
    and if is_indexed(store) {
      index.field_count() == store.entries.size
        and is_sized_for(index.slot_count(), store.entries.size)
    } else {
      index.field_count() == 0 and index.slot_count() == 0
    }
}

// Says whether there are four slots for each field and one more, counting any that wait to be
// swept.
pub spec fn HeaderMap.has_spare_slots(self) -> Bool {
  4 * (@store.entries.size + 1) <= @index_slots()
}

// Says whether other names have all 16 of the slots where this one may go.
pub spec fn HeaderMap.has_long_probe(self, name: [u8]) -> Bool {
  @index.has_long_probe(@store.records, name)
}

// The most names that a lookup compares, whatever they collide with.
pub spec fn HeaderMap.max_comparisons(self) -> Int {
  if @index_slots() == 0 { 48 } else { 17 }
}
