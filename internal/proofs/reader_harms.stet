// Says what must never happen to someone who reads a block, through the real calls. This file is
// only here for its proofs.

import ../../headermap { HeaderMap, Limit, ReadOptions, Reader, Reading, Refusal, max_fields }

// What a caller knows after some pieces. `done` holds how many of all their bytes belonged to the
// block.
type Outcome = unfinished | done(Int) | refused(Refusal)

// Nobody can change what a block means by where they cut it.
pub fn cuts_make_no_difference(
  options: ReadOptions,
  map: HeaderMap,
  pieces: [List<u8>],
  whole: List<u8>,
) -> ProofOnly<Bool> {
  require pieces.size > 0, whole == pieces.flat_map(piece => piece)

  claim result

  var from_pieces = copy map, from_whole = copy map
  cut = read_all(options, pieces, edit from_pieces)
  uncut = read_all(options, [whole], edit from_whole)
  proof_only(cut == uncut and from_pieces.contents() == from_whole.contents())
}

// Hands over every piece, even once the read has ended, and returns what the last one showed.
fn read_all(options: ReadOptions, pieces: [List<u8>], edit map: HeaderMap) -> Outcome {
  spec start = Reading { options }
  spec room = max_fields - (old map).size()
  spec end = start.after(pieces.flat_map(piece => piece), room)

  claim if pieces.size > 0 { shows(result, end) }
  claim map.contents() == (old map).contents() + if end.is_accepted() { end.fields } else { [] }

  var reader = Reader.new(options), outcome = Outcome.unfinished, size = 0
  for at, piece in pieces {
    spec now = reader.reading()

    invariant now == start.after(pieces[..at].flat_map(each => each), room)
    invariant map.contents()
      == (old map).contents() + if now.is_accepted() { now.fields } else { [] }
    invariant if now.reason() is none { size == now.taken }
    invariant if at > 0 { shows(outcome, now) }

    proof start.ignores_cut(pieces[..at].flat_map(each => each), piece, room)
    proof if now.is_accepted() or now.reason() is not none { now.stays_ended(piece, room) }

    progress = reader.read(piece, edit map) catch refusal {
      outcome = :refused(refusal)
      continue
    }

    size += if progress is :done(taken) { taken } else { piece.size }
    outcome = if progress is :more { :unfinished } else { :done(size) }
  }

  outcome
}

spec fn shows(outcome: Outcome, reading: Reading) -> Bool {
  match outcome {
    :unfinished => reading.reason() is none and not reading.is_accepted()
    :done(size) => reading.is_accepted() and size == reading.taken
    :refused(refusal) => refusal.reason == reading.reason() and refusal.line == reading.line_number
  }
}

// Whatever was read can be written, and the next hop reads the same fields from that. It only has
// to allow folds if they were written with a width.
pub fn fields_read_back(
  options: ReadOptions,
  input: [u8],
  width: Limit?,
  next_hop: ReadOptions,
) -> ProofOnly<Bool> {
  require width is none or next_hop.allows_folds

  claim result

  var reader = Reader.new(options), map = HeaderMap.new()
  proof Reading { options }.reads_clean_fields(input, max_fields)
  _ = reader.read(input, edit map) catch _ { return proof_only(true) }

  var out = List<u8>()
  if width is some(limit) {
    map.write_folded_to(edit out, limit) catch _ { return proof_only(false) }
  } else {
    map.write_to(edit out) catch _ { return proof_only(false) }
  }

  out.extend("\r\n")
  if out.size > next_hop.max_bytes or map.size() > next_hop.max_fields { return proof_only(true) }

  var next_reader = Reader.new(next_hop), next_map = HeaderMap.new()
  proof if width is some(limit) {
    Reading { options: next_hop }.reads_folded_block(map.contents(), limit, max_fields)
  } else {
    Reading { options: next_hop }.reads_block(map.contents(), max_fields)
  }

  progress = next_reader.read(out, edit next_map) catch _ { return proof_only(false) }
  proof_only(progress == :done(out.size) and next_map.contents() == map.contents())
}
