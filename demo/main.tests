import headermap { Refusal }
import random
import system { FakeLog, FakeStdout }

test "the proxy passes on all but this hop's headers, as they were spelled" {
  var stdout = FakeStdout.new()
  code = with Console = edit stdout, Log = FakeLog.new() { main() }
  expect code == 0
  expect stdout.out.utf8_lossy() == """
    A request for example.org
    It accepts text/html
    It accepts image/png
    It's passed on with:
      Host: example.org
      accept: text/html
      Cookie: theme=dark
      ACCEPT: image/png
      Max-Forwards: 9
      Via: 1.1 demo

    """
}

// Returns the header lines that the proxy says it passes on.
fn passed_on(request: Text) -> List<Text> {
  var stdout = FakeStdout.new()
  with Console = edit stdout { handle_request([request]) }
  printed = stdout.out.utf8_lossy()
  (_, some(lines)) = printed.cut_text("It's passed on with:\n") else panic("nothing was passed on")
  lines.lines().map(line => "{line.trim_start()}")
}

const added: List<Text> = ["max-forwards: 9", "Via: 1.1 demo"]

test "Connection can't strip Host or Content-Length" {
  request = "Host: example.org\r\nContent-Length: 5\r\nX-Debug: 1\r\n"
    + "Connection: content-length, HOST, x-debug\r\n\r\n"
  expect passed_on(request) == ["Host: example.org", "Content-Length: 5"] + added
}

test "a second Connection can't strip Transfer-Encoding" {
  request =
    "transfer-encoding: chunked\r\nConnection: close\r\n" + "connection: Transfer-Encoding\r\n\r\n"
  expect passed_on(request) == ["transfer-encoding: chunked"] + added
}

fn in_any_case(edit rng: random.Rng, name: Str) -> Text {
  name.bytes
    .map(byte => if rng.below(2) == 0 { byte.lower_ascii() } else { byte.upper_ascii() })
    .utf8_lossy()
}

const always_passed: List<Text> = ["Host", "Content-Length", "Transfer-Encoding"]
const passed_unless_listed: List<Text> = ["Hos", "X-Host", "Content-Lengths", "TE", "Cookie"]

test "just Connection and what it lists are dropped, and never the framing" (seed: u64) {
  var rng = random.new(seed), request = "", expected = List<Text>()
  names = always_passed + passed_unless_listed
  listed = names.filter(_ => rng.below(2) == 0)
  for name in listed {
    before = ["", " ", "close,\t", ",, connection , "][rng.below(4)]
    request.add("{in_any_case(edit rng, "Connection")}: {before}{in_any_case(edit rng, name)}\r\n")
  }

  for n in 0..rng.below(90) {
    name = names[rng.below(names.size)]
    line = "{in_any_case(edit rng, name)}: {n}"
    request.add("{line}\r\n")
    if always_passed.has(name) or not listed.has(name) { expected.push(line) }
  }

  expect passed_on("{request}\r\n") == expected + added
}

test "a bare LF can't smuggle in a header" {
  expect read_headers(["X: a\nTransfer-Encoding: chunked\r\n\r\n"]) fails Refusal {
    reason: :bad_line_end,
    line: 1,
  }
}

test "the proxy limits a request's bytes and fields" {
  expect read_headers(["X: ", "a".repeat(8189)]) fails Refusal { reason: :too_long, line: 1 }
  expect read_headers(["X: a\r\n".repeat(101)]) fails Refusal {
    reason: :too_many_fields,
    line: 101,
  }
}

test "headers that never end aren't passed on" {
  expect read_headers(["Host: example.org\r\n"]) fails CutShort {}
}
