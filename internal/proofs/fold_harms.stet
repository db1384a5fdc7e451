// Says what must never happen to someone who gives a width, through the real calls. This file is
// only here for its proofs.

part lemmas/unfolding

import ../../headermap { HeaderMap, Limit, Unwritable }

// Undoes folding as mail does, by dropping each CR LF that has a space after it.
spec fn unfolded(bytes: [u8]) -> List<u8> {
  last = bytes.last() else return []
  size = bytes.size
  is_fold = size >= 3 and bytes[size - 3] == '\r' and bytes[size - 2] == '\n' and last == ' '
  unfolded(bytes[..size - if is_fold { 3 } else { 1 }]) + [last]
}

// A width changes nothing but the folds. It's refused just when no width is, for the same fault,
// and no byte is lost or added. Each extra line starts with a space, so it's no extra header.
pub fn only_folds_are_added(map: HeaderMap, width: Limit) -> ProofOnly<Bool> {
  claim result

  var plain = List<u8>(), out = List<u8>()
  var plain_fault: Unwritable? = none, fault: Unwritable? = none
  map.write_to(edit plain) catch refusal { plain_fault = refusal }
  map.write_folded_to(edit out, width) catch refusal { fault = refusal }
  proof if fault is none { fields_unfold(map.contents(), width) }
  proof_only(fault == plain_fault and unfolded(out) == plain)
}
