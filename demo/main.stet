// Does what a proxy does to a request's headers before passing it on.

import headermap { HeaderMap }

const request_headers = """
  Host: example.org
  accept: text/html
  Connection: keep-alive, X-Debug
  Cookie: theme=dark
  x-debug: 1
  ACCEPT: image/png
  Max-Forwards: 10
  """

data NotAHeader { line: Text }

fn parse(text: Str) -> HeaderMap {
  var headers = HeaderMap.new()
  for line in text.lines() {
    (name, some(value)) = line.cut(':') else fail NotAHeader { line }
    headers.append(name, value.trim())
  }

  headers
}

// Connection lists the headers that are only meant for this hop.
fn remove_hop_headers(edit headers: HeaderMap) {
  var listed = List<List<u8>>()
  for value in headers.get_all("connection") {
    for name in value.split(',') { listed.push(name.trim()) }
  }

  for name in listed { headers.remove(name) }
  headers.remove("connection")
}

fn main() {
  var headers = parse(request_headers)
  if headers.get("HOST") is some(host) { Console.print("A request for {host.utf8_lossy()}") }
  for value in headers.get_all("Accept") { Console.print("It accepts {value.utf8_lossy()}") }

  remove_hop_headers(edit headers)
  headers.set("max-forwards", "9")
  headers.append("Via", "1.1 demo")

  var out = List<u8>()
  headers.write_to(edit out)
  Console.print("It's passed on with:")
  for line in out.lines() { Console.print("  {line.utf8_lossy()}") }
}
