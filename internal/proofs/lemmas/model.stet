// Lemmas that turn facts about a store's positions into facts about its list of fields.

part of model

pub proof fn live_step(records: [Record], at: Int) {
  require 0 <= at < records.size

  claim live(records[..at + 1]) == live(records[..at]) + records[at].fields()
  claim live(records[at..]) == records[at].fields() + live(records[at + 1..])
}

pub proof fn live_join(a: [Record], b: [Record]) {
  claim live(a + b) == live(a) + live(b)

  if b.size > 0 { live_join(a, b[..b.size - 1]) }
}

proof fn values_join(a: [Line], b: [Line], name: [u8]) {
  claim values_of(a + b, name) == values_of(a, name) + values_of(b, name)
}

pub proof fn none_is_named(records: [Record], name: [u8]) {
  require every at in 0..records.size { not records[at].is_named(name) }

  claim every field in live(records) { not field.is_named(name) }
  claim values_of(live(records), name).size == 0

  if records.size > 0 { none_is_named(records[..records.size - 1], name) }
}

pub proof fn first_value(found: Size?, records: [Record], name: [u8], start: Int) {
  require start <= records.size, is_first(found, records, name, start)

  claim if found is some(at) {
    values_of(live(records[start..]), name)
      == [records[at].field.value] + values_of(live(records[at + 1..]), name)
  } else {
    values_of(live(records[start..]), name).size == 0
  }

  end = found else records.size
  none_is_named(records[start..end], name)
  if found is some(at) {
    prove records[start..] == records[start..at] + records[at..]
    live_join(records[start..at], records[at..])
    live_step(records, at)
    values_join(live(records[start..at]), live(records[at..]), name)
    values_join([records[at].field], live(records[at + 1..]), name)
  }
}

pub proof fn name_is_removed(before: [Record], after: [Record], name: [u8]) {
  require are_removed_between(before, after, name, 0, before.size)

  claim live(after) == without_name(live(before), name)
  claim live(before).size - live(after).size == values_of(live(before), name).size

  if before.size > 0 {
    name_is_removed(before[..before.size - 1], after[..after.size - 1], name)
  }
}

proof fn live_around(records: [Record], at: Int) {
  require 0 <= at < records.size, not records[at].is_removed

  claim live(records) == live(records[..at]) + [records[at].field] + live(records[at + 1..])
}

proof fn first_is_set(earlier: [Line], first: Line, later: [Line], name: [u8], value: [u8]) {
  require first.is_named(name), every field in earlier { not field.is_named(name) }

  claim with_only_value(earlier + [first] + later, name, value)
    == earlier + [Line { name: first.name, value }] + without_name(later, name)
}

pub proof fn name_is_set(
  before: [Record],
  without_repeats: [Record],
  after: [Record],
  first: Size,
  name: [u8],
  value: [u8],
) {
  require is_first(first, before, name, 0)
  require are_removed_between(before, without_repeats, name, first + 1, before.size)
  require after == without_repeats.with_item_at(first, Record {
    field: Line { name: before[first].field.name, value },
  })

  claim live(after) == with_only_value(live(before), name, value)

  live_around(before, first)
  live_around(after, first)
  prove every at in 0..first { after[at] == before[at] }
  none_is_named(before[..first], name)
  name_is_removed(before[first + 1..], after[first + 1..], name)
  first_is_set(live(before[..first]), before[first].field, live(before[first + 1..]), name, value)
}

proof fn removal_spares(fields: [Line], name: [u8], other: [u8]) {
  require key(name) != key(other)

  claim with_name(without_name(fields, name), other) == with_name(fields, other)

  if fields.size > 0 { removal_spares(fields[..fields.size - 1], name, other) }
}

pub proof fn changes_spare(fields: [Line], name: [u8], value: [u8], other: [u8]) {
  require max(name.size, value.size) <= Size.max_items(), not name.equals_no_case_ascii(other)

  claim with_name(fields + [Line { name, value }], other) == with_name(fields, other)
  claim with_name(without_name(fields, name), other) == with_name(fields, other)
  claim with_name(with_only_value(fields, name, value), other) == with_name(fields, other)

  if fields.find_where(field => field.is_named(name)) is some(first) {
    removal_spares(fields[first + 1..], name, other)
    prove fields == fields[..first] + [fields[first]] + fields[first + 1..]
  }
}

pub proof fn written_size(records: [Record]) {
  claim written(live(records)).size
    == records.sum(record => record.byte_count()) + 4 * live(records).size

  if records.size > 0 { written_size(records[..records.size - 1]) }
}

pub proof fn written_so_far_fits(records: [Record], at: Int) {
  require 0 <= at <= records.size

  claim written(live(records[..at])).size <= written(live(records)).size
}
