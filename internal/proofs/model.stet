// The plain list of fields that the claims compare a map with. Only proofs use it, so it takes no
// time or memory.

part lemmas/model

import ../names { key }

// A whole field, however many lines of text it's read from or written as. Importers know it by this
// name. Everywhere else, a "line" is a line of text.
pub data Line { name: List<u8>, value: List<u8> }

// What a store has at one position. A removed field keeps it until the store gives new ones.
pub data Record { field: Line, is_removed: Bool = false }

pub spec fn Record.fields(self) -> List<Line> {
  if @is_removed { [] } else { [@field] }
}

pub spec fn Record.byte_count(self) -> Int {
  if @is_removed { 0 } else { @field.name.size + @field.value.size }
}

// The fields that haven't been removed, in order.
pub spec fn live(records: [Record]) -> List<Line> {
  claim result.size == records.size - records.count(record => record.is_removed)

  last = records.last() else return []
  live(records[..records.size - 1]) + last.fields()
}

pub spec fn Line.is_named(self, name: [u8]) -> Bool { key(@name) == key(name) }

pub spec fn Record.is_named(self, name: [u8]) -> Bool { not @is_removed and @field.is_named(name) }

pub spec fn values_of(fields: [Line], name: [u8]) -> List<List<u8>> {
  fields.filter(field => field.is_named(name)).map(field => field.value)
}

pub spec fn with_name(fields: [Line], name: [u8]) -> List<Line> {
  fields.filter(field => field.is_named(name))
}

pub spec fn without_name(fields: [Line], name: [u8]) -> List<Line> {
  fields.filter(field => not field.is_named(name))
}

// The name's first field gets this value and its others go. If it has none, one is added.
pub spec fn with_only_value(fields: [Line], name: [u8], value: [u8]) -> List<Line> {
  first =
    fields.find_where(field => field.is_named(name)) else return fields + [Line { name, value }]
  fields[..first]
    + [Line { name: fields[first].name, value }]
    + without_name(fields[first + 1..], name)
}

// Says whether `found` is the position of the first field with this name, from `start` on.
pub spec fn is_first(found: Size?, records: [Record], name: [u8], start: Int) -> Bool {
  end = found else records.size
  0 <= start
    and (found is none or (start <= end < records.size and records[end].is_named(name)))
    and every at in start..end { not records[at].is_named(name) }
}

// Says whether the only change is that this name's fields from `start` up to `end` are removed.
pub spec fn are_removed_between(
  before: [Record],
  after: [Record],
  name: [u8],
  start: Int,
  end: Int,
) -> Bool {
  after.size == before.size and every at in 0..before.size {
    after[at].field == before[at].field
      and after[at].is_removed
        == (before[at].is_removed or (start <= at < end and before[at].is_named(name)))
  }
}

pub spec fn is_writable_name(name: [u8]) -> Bool {
  name.size > 0 and every byte in name { 33 <= byte <= 126 and byte != ':' }
}

pub spec fn is_writable_value(value: [u8]) -> Bool {
  every byte in value { byte != '\r' and byte != '\n' and byte != 0 }
}

pub spec fn Line.is_writable(self) -> Bool { is_writable_name(@name) and is_writable_value(@value) }

pub spec fn Line.written(self) -> List<u8> { @name + ": ".bytes + @value + "\r\n".bytes }

pub spec fn written(fields: [Line]) -> List<u8> { fields.flat_map(field => field.written()) }

// A folded value's parts are joined by one space, and those that are empty are left out.
pub spec fn joined(value: [u8], more: [u8]) -> List<u8> {
  if value.size == 0 or more.size == 0 { value + more } else { value + [' '] + more }
}

pub spec fn with_last_continued(fields: [Line], more: [u8]) -> List<Line> {
  last = fields.last() else return []
  value = joined(last.value, more)

  // No real value is this long, but a proof's lists have no limit.
  if value.size > Size.max_items() { return fields }
  fields[..fields.size - 1] + [Line { name: last.name, value }]
}
