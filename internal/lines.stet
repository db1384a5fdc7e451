// Writes a field as a line, and says which fields can be written that way.

const name_bytes = ascii_set_where(byte => '!' <= byte <= '~' and byte != ':')
const line_enders = ascii_set("\r\n\0")

// A colon or a space would make a reader see another name, or join the line to the one above. This
// is mail's rule for a name, which allows all that HTTP's and SIP's do.
pub fn is_safe_name(name: [u8]) -> Bool {
  claim result == (name.size > 0 and every byte in name { 33 <= byte <= 126 and byte != ':' })

  name.size > 0 and name.skip(0, name_bytes) == name.size
}

// A line break would start another header, and a reader in C may take a NUL for the end.
pub fn is_safe_value(value: [u8]) -> Bool {
  claim result == every byte in value { byte != '\r' and byte != '\n' and byte != 0 }

  value.find_in(line_enders) is none
}

pub fn write(edit out: List<u8>, name: [u8], value: [u8]) {
  proved require is_safe_name(name) and is_safe_value(value)

  out.extend(name)
  out.extend(": ")
  out.extend(value)
  out.extend("\r\n")
}
