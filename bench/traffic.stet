// Makes up a busy proxy's messages, and what it does to each. There are too many for the processor
// to learn, and they refer to their names and values by number, so that they take little memory.

import random
import ../tests/attacks { names_for_slot }

const request_names: List<Text> = [
  "Host", "User-Agent", "Accept", "Accept-Language", "Accept-Encoding", "Referer", "Connection",
  "Cookie", "Cache-Control", "Content-Type", "Content-Length", "Authorization", "Origin", "Via",
  "X-Forwarded-For", "X-Request-Id", "Sec-Fetch-Dest", "Sec-Fetch-Mode", "Sec-Fetch-Site", "TE",
  "Upgrade-Insecure-Requests", "If-None-Match", "If-Modified-Since", "X-Forwarded-Proto", "DNT",
  "Sec-Fetch-User", "Sec-CH-UA", "Sec-CH-UA-Mobile", "Sec-CH-UA-Platform", "Pragma", "Range",
  "Priority", "Traceparent", "Tracestate", "X-Real-IP", "X-Forwarded-Host", "X-Requested-With",
  "X-CSRF-Token", "Forwarded", "Keep-Alive", "Proxy-Authorization", "Upgrade", "Expect", "If-Range",
  "Access-Control-Request-Method", "Access-Control-Request-Headers", "Max-Forwards", "If-Match",
]

const response_names: List<Text> = [
  "Date", "Server", "Content-Type", "Content-Length", "Connection", "Cache-Control", "ETag", "Vary",
  "Set-Cookie", "Last-Modified", "Content-Encoding", "Expires", "Age", "Via", "Accept-Ranges",
  "Strict-Transport-Security", "X-Content-Type-Options", "X-Frame-Options", "Transfer-Encoding",
  "Access-Control-Allow-Origin", "Content-Security-Policy", "X-Request-Id", "Location", "Alt-Svc",
  "Referrer-Policy", "X-XSS-Protection", "X-Cache", "Keep-Alive", "Pragma", "Link", "Server-Timing",
  "Content-Language", "Permissions-Policy", "Access-Control-Allow-Credentials", "Report-To", "NEL",
  "Cross-Origin-Opener-Policy", "Cross-Origin-Resource-Policy", "Timing-Allow-Origin", "Allow",
  "X-Powered-By", "Content-Disposition", "Access-Control-Expose-Headers", "Retry-After", "Trailer",
  "Content-Security-Policy-Report-Only", "WWW-Authenticate", "Content-Range",
]

const real_names: List<Text> = request_names + response_names

// A name has a number for each of its spellings, which are as usual, lower case and upper case.
const spellings = 3

const max_huge_fields = 8000
const messages_per_huge_one = 5000

pub data Line { name: u16, value_start: u16, value_size: u16 }

pub data Message {
  lines: List<Line>,
  wanted: List<u16>,
  listed: u16,
  removed: [u16; 3],
  set: [Line; 2],
  added: Line,
}

pub data Traffic { names: List<Text>, value_bytes: List<u8>, messages: List<Message> }

pub fn Traffic.value(self, line: Line) -> [u8] {
  @value_bytes[line.value_start..Int(line.value_start) + line.value_size]
}

pub fn generate() -> Traffic {
  var rng = random.new(1), messages = List<Message>()
  different = List.filled_by(max_huge_fields, n => "X-Custom-Field-{n}")
  names = real_names + different + names_for_slot(0, 512, max_huge_fields)
  for turn in 0..6 {
    for _ in 1..messages_per_huge_one { messages.push(ordinary_message(edit rng)) }
    messages.insert(messages.size - rng.below(messages_per_huge_one), huge_message(edit rng, turn))
  }

  // With one more, each pass over the messages puts them into other maps.
  messages.push(ordinary_message(edit rng))
  traffic_of(edit rng, names, messages)
}

// Returns a few messages with no huge ones, for a test.
pub fn sample(edit rng: random.Rng, count: Size) -> Traffic {
  messages = List.filled_by(count, _ => ordinary_message(edit rng))
  traffic_of(edit rng, real_names, messages)
}

fn traffic_of(edit rng: random.Rng, names: [Text], take messages: List<Message>) -> Traffic {
  Traffic {
    names: names.flat_map(name => [name, name.lower_ascii(), name.upper_ascii()]),
    value_bytes: List.filled_by(8192, _ => u8(rng.between(' ', '~'))),
    messages,
  }
}

fn ordinary_message(edit rng: random.Rng) -> Message {
  first = if rng.chance(0.5) { 0 } else { request_names.size }
  count = if rng.chance(0.1) { rng.between(17, 40) } else { rng.between(9, 15) }
  repeats = [0, 0, 1, 2][rng.below(4)]

  // A short message only has the commoner names, which come first.
  var pool = List.filled_by(min(2 * count, request_names.size), n => first + n)
  rng.shuffle(edit pool)
  repeated = real_names.find(if first == 0 { "Via" } else { "Set-Cookie" }) else panic("it's there")
  var present = pool[..count - repeats] + List.filled(repeats, repeated)
  absent = pool[count - repeats..].filter(name => name != repeated)
  rng.shuffle(edit present)

  spelling = rng.below(2)
  var lines = present.map(name => line(edit rng, name, if rng.chance(0.05) { 2 } else { spelling }))
  if rng.chance(0.1) {
    lines[rng.below(count)].value_size = u16(rng.between(1024, 2048))
  }

  wanted = List.filled_by(rng.between(8, 12), _ => {
    spelled(pick(edit rng, if rng.below(3) == 0 { absent } else { present }), 1 - spelling)
  })

  with_changes(edit rng, lines, wanted, repeated, present, absent)
}

// Its names are by turns all different, all the same, or chosen to collide.
fn huge_message(edit rng: random.Rng, turn: Int) -> Message {
  present = List.filled_by(rng.between(2000, max_huge_fields), n => {
    real_names.size + [n, 0, max_huge_fields + n][turn % 3]
  })

  lines = present.map(name => line(edit rng, name, 0))
  var wanted = present.map(name => spelled(name, 1))
  rng.shuffle(edit wanted)
  with_changes(edit rng, lines, wanted, present[0], present, [0, 1, 2])
}

fn with_changes(
  edit rng: random.Rng,
  lines: [Line],
  wanted: [u16],
  listed: Int,
  present: [Int],
  absent: [Int],
) -> Message {
  changed = List.filled_by(5, n => {
    pick(edit rng, if rng.chance(if n < 3 { 0.3 } else { 0.5 }) { present } else { absent })
  })

  Message {
    lines,
    wanted,
    listed: spelled(listed, 1),
    removed: [spelled(changed[0], 1), spelled(changed[1], 1), spelled(changed[2], 1)],
    set: [line(edit rng, changed[3], 0), line(edit rng, changed[4], 0)],
    added: line(edit rng, real_names.find("Via") else panic("it's there"), 0),
  }
}

// Short values are commoner than long ones.
fn line(edit rng: random.Rng, name: Int, spelling: Int) -> Line {
  value_size = rng.between(5, if rng.chance(0.5) { 40 } else { 120 })
  Line {
    name: spelled(name, spelling),
    value_start: u16(rng.below(4096)),
    value_size: u16(value_size),
  }
}

fn spelled(name: Int, spelling: Int) -> u16 { u16(name * spellings + spelling) }

fn pick(edit rng: random.Rng, names: [Int]) -> Int { names[rng.below(names.size)] }
