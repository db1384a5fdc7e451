// Does what a proxy does to a request's headers before passing it on.
//
// It also proves that its changes leave a request's framing alone. The `spec`, `claim`, `invariant`
// and `proof` lines are for that, and never run. Keep them in your copy, and `stet prove` will
// refuse any step of `prepare_for_next_hop` that could touch the framing.

import headermap { HeaderMap, ReadOptions, Reader }

// What follows the request line, in the pieces that a connection might give.
const arriving: List<Text> = [
  "Host: example.org\r\naccept: text/html\r\nConnection: keep-",
  "alive, X-Debug\r\nCookie: theme=dark\r\nx-debug: 1\r",
  "\nACCEPT: image/png\r\nMax-Forwards: 10\r\n\r\n",
]

const limits = ReadOptions { max_bytes: 8192, max_fields: 100 }

// The connection ended before the headers did.
data CutShort {}

fn read_headers(pieces: [Text]) -> HeaderMap {
  var reader = Reader.new(limits), headers = HeaderMap.new()
  for piece in pieces {
    if reader.read(piece, edit headers) is :done(_) { return headers }
  }

  fail CutShort {}
}

// If a client could have one of these dropped, the next hop might send its request to another host,
// or take its body for another request.
fn is_framing(name: [u8]) -> Bool {
  name.equals_no_case_ascii("Host")
    or name.equals_no_case_ascii("Content-Length")
    or name.equals_no_case_ascii("Transfer-Encoding")
}

spec fn have_same_framing(a: HeaderMap, b: HeaderMap) -> Bool {
  a.fields_named("Host") == b.fields_named("Host")
    and a.fields_named("Content-Length") == b.fields_named("Content-Length")
    and a.fields_named("Transfer-Encoding") == b.fields_named("Transfer-Encoding")
}

// Connection lists the headers that are only meant for this hop.
fn remove_hop_headers(edit headers: HeaderMap) {
  claim have_same_framing(headers, old headers)

  var listed = List<List<u8>>()
  for value in headers.get_all("connection") {
    for name in value.split(',') { listed.push(name.trim()) }
  }

  for name in listed {
    invariant have_same_framing(headers, old headers)

    // The prover has to be told that a change to one name leaves the others alone, so each change
    // has a line like this before it. A removal has no value, so any will do.
    proof headers.spares_other_names(name, "")
    if not is_framing(name) { headers.remove(name) }
  }

  proof headers.spares_other_names("connection", "")
  headers.remove("connection")
}

// Makes all of the proxy's changes to a request.
fn prepare_for_next_hop(edit headers: HeaderMap) {
  // Whatever the client sent, the next hop agrees on whom it's for and where its body ends.
  claim have_same_framing(headers, old headers)

  remove_hop_headers(edit headers)

  // Don't copy this 9, which only suits the request above, with its 10. A real proxy counts down:
  // it passes on one less than what came, and doesn't forward a request that came with 0. Otherwise
  // a request could go around a loop of proxies forever.
  proof headers.spares_other_names("max-forwards", "9")
  headers.set("max-forwards", "9")

  // For a `set` or an `append`, the proof needs the same name and value as the call.
  proof headers.spares_other_names("Via", "1.1 demo")
  headers.append("Via", "1.1 demo")
}

fn handle_request(pieces: [Text]) {
  var headers = read_headers(pieces)
  if headers.get("HOST") is some(host) { Console.print("A request for {host.utf8_lossy()}") }
  for value in headers.get_all("Accept") { Console.print("It accepts {value.utf8_lossy()}") }

  prepare_for_next_hop(edit headers)

  var out = List<u8>()
  headers.write_to(edit out)
  Console.print("It's passed on with:")
  for line in out.lines() { Console.print("  {line.utf8_lossy()}") }
}

fn main() { handle_request(arriving) }
