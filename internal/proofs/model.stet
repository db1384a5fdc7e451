// Lemmas that turn facts about a store's positions into facts about its list of fields.

part of model

pub proof fn live_step(records: [Record], at: Int) {
  require 0 <= at < records.size

  claim live(records[..at + 1]) == live(records[..at]) + records[at].lines()
  claim live(records[at..]) == records[at].lines() + live(records[at + 1..])

  live_join([records[at]], records[at + 1..])
}

pub proof fn live_join(a: [Record], b: [Record]) {
  claim live(a + b) == live(a) + live(b)

  if b.size > 0 { live_join(a, b[..b.size - 1]) }
}

proof fn values_join(a: [Line], b: [Line], name: [u8]) {
  claim values_of(a + b, name) == values_of(a, name) + values_of(b, name)
}

proof fn none_is_named(records: [Record], name: [u8]) {
  require every at in 0..records.size { not records[at].is_named(name) }

  claim every line in live(records) { not line.is_named(name) }
  claim values_of(live(records), name).size == 0

  if records.size > 0 { none_is_named(records[..records.size - 1], name) }
}

pub proof fn first_value(found: Size?, records: [Record], name: [u8], start: Int) {
  require start <= records.size, is_first(found, records, name, start)

  claim if found is some(at) {
    values_of(live(records[start..]), name)
      == [records[at].line.value] + values_of(live(records[at + 1..]), name)
  } else {
    values_of(live(records[start..]), name).size == 0
  }

  end = found else records.size
  none_is_named(records[start..end], name)
  if found is some(at) {
    prove records[start..] == records[start..at] + records[at..]
    live_join(records[start..at], records[at..])
    live_step(records, at)
    values_join(live(records[start..at]), live(records[at..]), name)
    values_join([records[at].line], live(records[at + 1..]), name)
  }
}
