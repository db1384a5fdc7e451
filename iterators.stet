// Goes through one name's values, or through all of a map's fields.

part of headermap

// Returns every value of the fields with this name, in order.
pub simd fn HeaderMap.get_all(self, name: [u8]) -> Values {
  from self

  claim result.remaining() == values_of(@contents(), name)
  claim names.are_same.calls.size <= @max_comparisons()
  claim never panics
  claim terminates

  Values { map: self, position: @find_first(name), name: proof_only(name) }
}

pub type Values { map: read HeaderMap, position: Size?, name: ProofOnly<List<u8>> }
  claim if @position is some(at) {
    at < @map.store.records.size and @map.store.records[at].is_named(@name)
  }

pub Values is Iterator {
  fn next(edit self) -> [u8]? {
    claim names.are_same.calls.size <= (old @map).max_comparisons()
    claim never panics
    claim terminates
    claim if result is some(value) {
      (old self).remaining() == [value] + @remaining()
    } else {
      (old self).remaining().size == 0 and @remaining().size == 0
    }

    position = try @position
    @position = find_next(@map.store, @map.index, position)
    proof model.first_value(@position, @map.store.records, @name, position + 1)
    @map.store.value(position)
  }
}

// Returns every field, in order and as it was spelled.
pub fn HeaderMap.fields(self) -> Fields {
  claim result.remaining() == @contents()

  Fields { store: @store, position: 0 }
}

pub data Field { name: [u8], value: [u8] }

pub type Fields { store: read Store, position: Size }
  claim @position <= @store.entries.size

pub Fields is Iterator {
  fn next(edit self) -> Field? {
    claim never panics
    claim terminates
    claim if result is some(field) {
      (old self).remaining() == [Line { name: field.name, value: field.value }] + @remaining()
    } else {
      (old self).remaining().size == 0 and @remaining().size == 0
    }

    for position in @position..@store.entries.size {
      invariant live(@store.records[position..]) == (old self).remaining()

      proof model.live_step(@store.records, position)
      if @store.is_removed(position) { continue }
      @position = position + 1
      return field_at(@store, position)
    }

    none
  }
}

inline fn field_at(store: Store, position: Int) -> Field {
  Field { name: store.name(position), value: store.value(position) }
}
