import headermap { HeaderMap, Unwritable }
import ./helpers { map_of }

fn written(map: HeaderMap) -> Text {
  var out = List<u8>()
  map.write_to(edit out)
  out.utf8_lossy()
}

test "fields are written with their spelling and order, after what's already there" {
  var out = copy "GET / HTTP/1.1\r\n".bytes
  map_of([("vIA", "a"), ("HOST", "é:\t1"), ("Via", "")]).write_to(edit out)
  expect out.utf8_lossy() == "GET / HTTP/1.1\r\nvIA: a\r\nHOST: é:\t1\r\nVia: \r\n"
  expect written(HeaderMap.new()) == ""
}

test "a value can't add a header" {
  map = map_of([("Host", "h"), ("Location", each("/\r\nSet-Cookie: a", "\n", "a\r", "a\0b"))])
  var out = copy "before".bytes
  expect map.write_to(edit out) fails :bad_value(1)
  expect out.utf8_lossy() == "before"
}

test "a name can't pass for another" {
  map = map_of([(each("", "Host: evil", "Host:", " Host", "Host ", "A\nB", "é", "\u{7f}"), "v")])
  expect written(map) fails :bad_name(0)
}

test "a refusal says which header is at fault" {
  expect "{Unwritable.bad_name(0)}" == "header 1 needs a name of visible ASCII, with no colon"
  expect "{Unwritable.bad_value(2)}" == "header 3 has a CR, LF or NUL in its value"
}

test "whatever a field holds, it's refused or read back as itself" (
  name: List<u8>,
  value: List<u8>,
) {
  var map = HeaderMap.new(), out = List<u8>()
  map.append(concat(["x", name]), value)
  map.write_to(edit out) catch _ {
    expect out.is_empty()
    return
  }

  [line] = out.lines() else panic("one field became several lines")
  (read_name, rest) = line.cut(':')
  expect read_name == concat(["x", name]) and (try rest) == concat([" ", value])
}
