import headermap { HeaderMap, Unwritable }
import ./helpers { map_of, written }

test "fields are written with their spelling and order, after what's already there" {
  var out = copy "GET / HTTP/1.1\r\n".bytes
  map_of([("vIA", "a"), ("HOST", "é:\t1"), ("Via", "")]).write_to(edit out)
  expect out.utf8_lossy() == "GET / HTTP/1.1\r\nvIA: a\r\nHOST: é:\t1\r\nVia: \r\n"
  expect written(HeaderMap.new()) == ""
}

test "a value can't add a header" {
  map = map_of([("Host", "h"), ("Location", each("/\r\nSet-Cookie: a", "\n", "a\r", "a\0b"))])
  var out = copy "before".bytes
  expect map.write_to(edit out) fails :bad_value(1)
  expect out.utf8_lossy() == "before"
}

test "a name can't pass for another" {
  map = map_of([(each("", "Host: evil", "Host:", " Host", "Host ", "A\nB", "é", "\u{7f}"), "v")])
  expect written(map) fails :bad_name(0)
}

test "a refusal says which header is at fault" {
  expect "{Unwritable.bad_name(0)}" == "header 1 needs a name of visible ASCII, with no colon"
  expect "{Unwritable.bad_value(2)}" == "header 3 has a CR, LF or NUL in its value"
}

test "a refusal doesn't count removed fields, and blames a name before its value" {
  var map = map_of([("A", "1"), ("Gone", "x"), ("B C", "x\ny")]), out = copy "start".bytes
  map.remove("gone")
  expect map.write_to(edit out) fails :bad_name(1)
  expect map.write_folded_to(edit out, 78) fails :bad_name(1)
  expect out.utf8_lossy() == "start"
  expect "{Unwritable.bad_name(1)}" == "header 2 needs a name of visible ASCII, with no colon"
}

test "whatever a field holds, it's refused or read back as itself" (
  name: List<u8>,
  value: List<u8>,
) {
  var map = HeaderMap.new(), out = List<u8>()
  map.append(concat(["x", name]), value)
  map.write_to(edit out) catch _ {
    expect out.is_empty()
    return
  }

  [line] = out.lines() else panic("one field became several lines")
  (read_name, rest) = line.cut(':')
  expect read_name == concat(["x", name]) and (try rest) == concat([" ", value])
}

test "a byte that isn't allowed is found anywhere in a name or a value" {
  size = each(1, 3, 4, 15, 16, 31, 32, 33, 64, 127, 128, 129, 300)
  for at in 0..size {
    before = "x".repeat(at)
    after = "x".repeat(size - at - 1)
    for bad in [" ", ":", "\u{7f}", "\t"] {
      expect written(map_of([("A", "b"), ("{before}{bad}{after}", "v")])) fails :bad_name(1)
    }

    for bad in ["\r", "\n", "\0"] {
      expect written(map_of([("A", "b"), ("C", "{before}{bad}{after}")])) fails :bad_value(1)
    }
  }
}

test "a field that couldn't be written does no harm once it's gone" {
  var map = map_of([("A", "1"), (":path", "/"), ("B", "\r\n"), ("C", "\0")])
  map.remove(":path")
  map.remove("b")
  map.set("c", "3")
  expect written(map) == "A: 1\r\nC: 3\r\n"

  map.append("D", "\n".repeat(200))
  map.clear()
  map.append("E", "5")
  expect written(map) == "E: 5\r\n"
}
