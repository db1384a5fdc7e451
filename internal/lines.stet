// Writes fields as lines, and says which fields can be written that way.

import masks
import ./buffer { max_ordinary_name, max_ordinary_value, window }
import ./store { Store }

const name_bytes = ascii_set_where(byte => '!' <= byte <= '~' and byte != ':')
const line_enders = ascii_set("\r\n\0")

// A line adds a colon, a space, a CR and an LF to its field.
const punctuation = 4
const line_window = window + punctuation

// The output is lengthened with zeros this many at a time, ahead of the lines.
const growth = 2048

// A colon or a space would make a reader see another name, or join the line to the one above. This
// is mail's rule for a name, which allows all that HTTP's and SIP's do.
pub fn is_safe_name(name: [u8]) -> Bool {
  claim result == (name.size > 0 and every byte in name { 33 <= byte <= 126 and byte != ':' })

  name.size > 0 and name.skip(0, name_bytes) == name.size
}

// A line break would start another header, and a reader in C may take a NUL for the end.
pub fn is_safe_value(value: [u8]) -> Bool {
  claim result == every byte in value { byte != '\r' and byte != '\n' and byte != 0 }

  value.find_in(line_enders) is none
}

// Adds a line for each field, safe or not. Returns true if they're all sure to be safe. It's false
// for some that are too, as when a value has a tab, so the caller then has to check each one.
pub simd fn write(edit out: List<u8>, store: Store) -> Bool {
  claim out.size >= old out.size and out[..old out.size] == old out

  if store.entries.is_empty() { return true }
  var at = out.size
  end = at + store.byte_count() + punctuation * store.field_count() + line_window
  out.reserve(end - at)
  out.grow_to(min(end, at + growth), 0)
  bytes = store.buffer.bytes[..]
  var lowest = [u8(0xff); 32], faults: u64 = 0
  for position, entry in store.entries {
    invariant old out.size <= at <= out.size and out[..old out.size] == old out

    name_size = Int(entry.name_size)
    value_size = Int(entry.value_size)
    if not buffer.is_ordinary(name_size, value_size) {
      if entry.is_removed { continue }
      name = store.name(position)
      value = store.value(position)
      faults |= u64(not is_safe_name(name) or not is_safe_value(value))
      at = write_line(edit out, at, name, value)
      continue
    }

    if at + line_window > out.size { out.grow_to(min(end, at + growth), 0) }

    // A whole window is copied, so that nothing depends on the sizes. What isn't wanted, including
    // all of a removed field, is written over by the next line.
    field = bytes[entry.start..Int(entry.start) + window]
    edit line = out[at..at + line_window]
    not_for_names = masks.bitmask_x32(k => field[k] -% '!' > '~' - '!' or field[k] == ':')
    faults |= u64(not_for_names) & ((u64(1) << name_size) - 1)
    line[..max_ordinary_name].copy_from(field[..max_ordinary_name])
    line[name_size..name_size + 2].copy_from(": ")
    for piece in 0..max_ordinary_value / 32 {
      var row = [u8(0); 32]
      for k in 0..32 { row[k] = field[name_size + 32 * piece + k] }
      for k in 0..32 { lowest[k] = min(lowest[k], row[k]) }
      for k in 0..32 { line[name_size + 2 + 32 * piece + k] = row[k] }
    }

    line_size = name_size + value_size + punctuation
    line[line_size - 2..line_size].copy_from("\r\n")
    at += line_size * Int(not entry.is_removed)
  }

  out.truncate(at)

  // CR is the highest of the bytes that a value can't have.
  faults == 0 and masks.bitmask_x32(k => lowest[k] <= '\r') == 0
}

// Returns where the line ends.
fn write_line(edit out: List<u8>, start: Size, name: [u8], value: [u8]) -> Size {
  require start <= out.size

  claim start <= result == out.size and out[..start] == (old out)[..start]

  out.truncate(start)
  out.extend(name)
  out.extend(": ")
  out.extend(value)
  out.extend("\r\n")
  out.size
}
