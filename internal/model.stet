// The plain list of fields that the claims compare a map with. Only proofs use it, so it takes no
// time or memory.

pub data Line { name: List<u8>, value: List<u8> }

// What a store has at one position. A removed field keeps its position until the next sweep.
pub data Record { line: Line, is_removed: Bool = false }

// The fields that haven't been removed, in order.
pub spec fn live(records: [Record]) -> List<Line> {
  claim result.size == records.size - records.count(record => record.is_removed)

  last = records.last() else return []
  live(records[..records.size - 1]) + if last.is_removed { [] } else { [last.line] }
}
