// Writes fields as lines, and says which fields can be written that way.

import masks
import ./buffer { max_ordinary_name, max_ordinary_value, window }
import ./proofs/model { Line, is_writable_name, is_writable_value, live, written }
import ./store { Span, Store }

const name_bytes = ascii_set_where(byte => '!' <= byte <= '~' and byte != ':')
const line_enders = ascii_set("\r\n\0")

// A line adds a colon, a space, a CR and an LF to its field.
const punctuation = 4
const line_window = window + punctuation

// The output is lengthened with zeros this many at a time, ahead of the lines.
const growth = 2048

// A colon or a space would make a reader see another name, or join the line to the one above. This
// is mail's rule for a name, which allows all that HTTP's and SIP's do.
pub fn is_safe_name(name: [u8]) -> Bool {
  claim result == is_writable_name(name)

  name.size > 0 and name.skip(0, name_bytes) == name.size
}

// A line break would start another header, and a reader in C may take a NUL for the end.
pub fn is_safe_value(value: [u8]) -> Bool {
  claim result == is_writable_value(value)

  value.find_in(line_enders) is none
}

// Adds a line for each field, safe or not. Returns true if they're all sure to be safe. It's false
// for some that are too, as when a value has a tab, so the caller then has to check each one.
pub simd fn write(edit out: List<u8>, store: Store) -> Bool {
  claim never panics
  claim out == old out + written(live(store.records))
  claim if result {
    every field in live(store.records) { field.is_writable() }
  }

  if store.entries.is_empty() { return true }
  var at = out.size
  end = at + store.byte_count() + punctuation * store.field_count() + line_window
  prove end == at + written(live(store.records)).size + line_window by {
    model.written_size(store.records)
  }

  out.reserve(end - at)
  out.grow_to(min(end, at + growth), 0)

  // This takes the buffer and the entries once. Asking the store for each field would load them
  // again after every line, which takes about 6% more instructions.
  bytes = store.buffer.bytes[..]
  var lowest = [u8(0xff); 32], faults: u64 = 0
  for position, entry in store.entries {
    invariant 0 <= at <= out.size
      and out[..at] == old out + written(live(store.records[..position]))
    invariant if faults == 0 and are_above_cr(lowest) {
      every field in live(store.records[..position]) { field.is_writable() }
    }

    spec given = store.records[position].field
    spec done = out[..at]
    proof model.live_step(store.records, position)
    proof model.written_so_far_fits(store.records, position)
    prove written(live(store.records[..position + 1]))
      == written(live(store.records[..position]))
        + if entry.is_removed { [] } else { given.written() }
    Span { start, name_size, value_size } = entry.ordinary_span() else {
      if entry.is_removed { continue }
      name = store.name(position)
      value = store.value(position)
      faults |= u64(not is_safe_name(name) or not is_safe_value(value))
      at = write_line(edit out, at, name, value)
      continue
    }

    if at + line_window > out.size { out.grow_to(min(end, at + growth), 0) }

    // A whole window is copied, so that nothing depends on the sizes. What isn't wanted, including
    // all of a removed field, is written over by the next line.
    stored = bytes[start..start + window]
    proof store.entry_is_exact(position)
    prove stored[..name_size] == given.name
      and stored[name_size..name_size + value_size] == given.value
    faults |= name_faults(stored, name_size)
    write_window(edit out[at..at + line_window], stored, name_size, value_size, edit lowest)
    line_size = name_size + value_size + punctuation
    prove out[..at] == done and out[at..at + line_size] == given.written()
    prove out[..at + line_size] == done + given.written()
    at += line_size * Int(not entry.is_removed)
  }

  out.truncate(at)

  faults == 0 and masks.bitmask_x32(k => lowest[k] <= '\r') == 0
}

// CR is the highest of the bytes that a value can't have.
spec fn are_above_cr(bytes: [u8]) -> Bool {
  every k in 0..bytes.size { bytes[k] > '\r' }
}

// Returns a bit for each byte of this window's name that a name can't have.
inline fn name_faults(stored: [u8], name_size: Int) -> u64 {
  require stored.size == window, 0 < name_size <= max_ordinary_name

  claim if result == 0 { is_writable_name(stored[..name_size]) }

  not_for_names = masks.bitmask_x32(k => stored[k] -% '!' > '~' - '!' or stored[k] == ':')
  faults = u64(not_for_names) & ((u64(1) << name_size) - 1)

  faults
}

// Turns a window of the buffer into a line. It lowers `lowest` by each byte of the value, and by
// some that follow it.
inline fn write_window(
  edit line: [u8],
  stored: [u8],
  name_size: Int,
  value_size: Int,
  edit lowest: [u8; 32],
) {
  require line.size == line_window, stored.size == window, buffer.is_ordinary(name_size, value_size)

  claim line[..name_size + value_size + punctuation]
    == stored[..name_size] + ": ".bytes + stored[name_size..name_size + value_size] + "\r\n".bytes
  claim if are_above_cr(lowest) {
    are_above_cr(old lowest) and is_writable_value(stored[name_size..name_size + value_size])
  }

  line[..max_ordinary_name].copy_from(stored[..max_ordinary_name])
  line[name_size..name_size + 2].copy_from(": ")
  for piece in 0..max_ordinary_value / 32 {
    invariant line[name_size] == ':' and line[name_size + 1] == ' '
    invariant if are_above_cr(lowest) {
      are_above_cr(old lowest) and every k in name_size..name_size + 32 * piece { stored[k] > '\r' }
    }

    copy_row(edit line, stored, name_size + 32 * piece, edit lowest)
  }

  line_size = name_size + value_size + punctuation
  line[line_size - 2..line_size].copy_from("\r\n")
}

// Copies 32 bytes of a value, which is two bytes further along in its line than where it's stored.
inline fn copy_row(edit line: [u8], stored: [u8], start: Int, edit lowest: [u8; 32]) {
  require line.size == line_window, stored.size == window, 0 <= start <= window - 32

  claim every k in 0..line.size {
    line[k] == if start <= k - 2 < start + 32 { stored[k - 2] } else { (old line)[k] }
  }

  claim if are_above_cr(lowest) {
    are_above_cr(old lowest) and every k in start..start + 32 { stored[k] > '\r' }
  }

  var row = [u8(0); 32]
  for k in 0..32 { row[k] = stored[start + k] }
  for k in 0..32 { lowest[k] = min(lowest[k], row[k]) }
  for k in 0..32 { line[start + 2 + k] = row[k] }
}

// Returns where the line ends.
fn write_line(edit out: List<u8>, start: Size, name: [u8], value: [u8]) -> Size {
  require start <= out.size

  claim result == out.size and out == (old out)[..start] + name + ": ".bytes + value + "\r\n".bytes

  out.truncate(start)
  out.extend(name)
  out.extend(": ")
  out.extend(value)
  out.extend("\r\n")
  out.size
}
