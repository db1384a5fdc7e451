import system { FakeLog, FakeStdout }

test "the proxy passes on all but this hop's headers, as they were spelled" {
  var stdout = FakeStdout.new()
  code = with Console = edit stdout, Log = FakeLog.new() { main() }
  expect code == 0
  expect stdout.out.utf8_lossy() == """
    A request for example.org
    It accepts text/html
    It accepts image/png
    It's passed on with:
      Host: example.org
      accept: text/html
      Cookie: theme=dark
      ACCEPT: image/png
      Max-Forwards: 9
      Via: 1.1 demo

    """
}
