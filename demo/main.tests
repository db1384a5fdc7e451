import headermap { Refusal }
import system { FakeLog, FakeStdout }

test "the proxy passes on all but this hop's headers, as they were spelled" {
  var stdout = FakeStdout.new()
  code = with Console = edit stdout, Log = FakeLog.new() { main() }
  expect code == 0
  expect stdout.out.utf8_lossy() == """
    A request for example.org
    It accepts text/html
    It accepts image/png
    It's passed on with:
      Host: example.org
      accept: text/html
      Cookie: theme=dark
      ACCEPT: image/png
      Max-Forwards: 9
      Via: 1.1 demo

    """
}

test "a bare LF can't smuggle in a header" {
  expect read_headers(["X: a\nTransfer-Encoding: chunked\r\n\r\n"]) fails Refusal {
    reason: :bad_line_end,
    line: 1,
  }
}

test "the proxy limits a request's bytes and fields" {
  expect read_headers(["X: ", "a".repeat(8189)]) fails Refusal { reason: :too_long, line: 1 }
  expect read_headers(["X: a\r\n".repeat(101)]) fails Refusal {
    reason: :too_many_fields,
    line: 101,
  }
}

test "headers that never end aren't passed on" {
  expect read_headers(["Host: example.org\r\n"]) fails CutShort {}
}
