import headermap { Refusal }
import system { FakeLog, FakeStdout }

test "the proxy passes on all but this hop's headers, as they were spelled" {
  var stdout = FakeStdout.new()
  code = with Console = edit stdout, Log = FakeLog.new() { main() }
  expect code == 0
  expect stdout.out.utf8_lossy() == """
    A request for example.org
    It accepts text/html
    It accepts image/png
    It's passed on with:
      Host: example.org
      accept: text/html
      Cookie: theme=dark
      ACCEPT: image/png
      Max-Forwards: 9
      Via: 1.1 demo

    """
}

// Returns the header lines that the proxy says it passes on.
fn passed_on(request: Text) -> List<Text> {
  var stdout = FakeStdout.new()
  with Console = edit stdout { handle_request([request]) }
  printed = stdout.out.utf8_lossy()
  (_, some(lines)) = printed.cut_text("It's passed on with:\n") else panic("nothing was passed on")
  lines.lines().map(line => "{line.trim_start()}")
}

const added: List<Text> = ["max-forwards: 9", "Via: 1.1 demo"]

test "Connection can't strip Host or Content-Length" {
  request = "Host: example.org\r\nContent-Length: 5\r\nX-Debug: 1\r\n"
    + "Connection: content-length, HOST, x-debug\r\n\r\n"
  expect passed_on(request) == ["Host: example.org", "Content-Length: 5"] + added
}

test "a second Connection can't strip Transfer-Encoding" {
  request =
    "transfer-encoding: chunked\r\nConnection: close\r\n" + "connection: Transfer-Encoding\r\n\r\n"
  expect passed_on(request) == ["transfer-encoding: chunked"] + added
}

test "a bare LF can't smuggle in a header" {
  expect read_headers(["X: a\nTransfer-Encoding: chunked\r\n\r\n"]) fails Refusal {
    reason: :bad_line_end,
    line: 1,
  }
}

test "the proxy limits a request's bytes and fields" {
  expect read_headers(["X: ", "a".repeat(8189)]) fails Refusal { reason: :too_long, line: 1 }
  expect read_headers(["X: a\r\n".repeat(101)]) fails Refusal {
    reason: :too_many_fields,
    line: 101,
  }
}

test "headers that never end aren't passed on" {
  expect read_headers(["Host: example.org\r\n"]) fails CutShort {}
}
