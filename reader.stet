// Reads a block of header lines from pieces of any size. The fields wait here until the whole block
// is accepted, and are then appended to the map.

part of headermap

import ./internal/pending { Pending }

const blanks = ascii_set(" \t")

// The limits are for one block, and `max_bytes` counts its empty line too. A fold is a line that
// starts with a space or a tab, and continues the field above it, as in mail.
pub data ReadOptions { max_bytes: Limit, max_fields: Limit, allows_folds: Bool = false }

// `done` holds how many of the piece's bytes belong to the block, including its empty line.
pub type Progress = more | done(Size)

pub type Reason = bad_line_end | bad_fold | bad_name | bad_value | too_many_fields | full | too_long

Reason is Shown {
  fn text(self) -> Text {
    match self {
      :bad_line_end => "a line has to end in CR LF, and have no other CR"
      :bad_fold => "this line can't start with a space or a tab"
      :bad_name => "a header needs a name of visible ASCII, and then a colon"
      :bad_value => "a value can't have a NUL"
      :too_many_fields => "there are more headers than the field limit allows"
      :full => "{Full {}}"
      :too_long => "the headers don't end within the byte limit"
    }
  }
}

// Lines are counted from 1.
pub data Refusal { reason: Reason, line: Int }

Refusal is Shown {
  fn text(self) -> Text { "header line {@line}: {@reason}" }
}

type Status = open | accepted | refused(Reason)

pub type Reader {
  options: ReadOptions,
  bytes_left: Limit,
  fields: Pending = Pending.new(),
  // The start of a line whose LF hasn't come yet.
  unfinished: List<u8> = [],
  line_number: Int = 1,
  status: Status = :open,
}
  // A line that isn't the last has at least two bytes, so the count of lines can't overflow.
  claim 1 <= @line_number
    and 2 * (@line_number - 1) + @unfinished.size <= @options.max_bytes - @bytes_left
  claim (@line_number == 1) == (@fields.contents.size == 0)

// Returns a reader that expects a block's first line, and has allocated nothing yet.
pub fn Reader.new(options: ReadOptions) -> Reader {
  claim result.reading() == Reading { options }

  Reader { options, bytes_left: options.max_bytes }
}

// Gets ready for the next block, and keeps the options and the memory.
pub fn Reader.restart(edit self) {
  claim @reading() == Reading { options: (old self).reading().options }
  claim never panics

  @bytes_left = @options.max_bytes
  @fields.clear()
  @unfinished.clear()
  @line_number = 1
  @status = :open
}

// Takes the next piece of input. The map only changes when the block ends and is accepted, and its
// fields are then appended. After that, each piece gets `done(0)`, and after a refusal, each gets
// the same one.
pub fn Reader.read(edit self, piece: [u8], edit map: HeaderMap) -> Progress fails Refusal
    uses Random {
  spec before = (old self).reading()
  spec now = before.after(piece, max_fields - (old map).size())

  claim never panics
  claim @reading() == now
  claim fails == (now.reason() is not none)
  claim if fails refusal {
    refusal.reason == now.reason() and refusal.line == now.line_number
  }

  claim if succeeds {
    if result is :done(count) {
      now.is_accepted() and count == now.taken - before.taken
    } else {
      not now.is_accepted()
    }
  }

  claim if now.is_accepted() and not before.is_accepted() {
    map.contents() == (old map).contents() + now.fields
  }

  // Until a block is accepted, and once it has been, the map is left exactly as it was.
  claim if fails or result is :more or before.is_accepted() { identical(map, old map) }

  was_open = @status is :open
  taken = @take_lines(piece, max_fields - map.size())
  match @status {
    :open if @bytes_left == 0 => fail Refusal { reason: :too_long, line: @line_number }
    :open => :more
    :refused(reason) => fail Refusal { reason, line: @line_number }
    :accepted => {
      if was_open { append_all(edit map, @fields) }
      :done(taken)
    }
  }
}

// Takes bytes until they or the limit run out, or the block ends, and returns how many. `room` is
// how many more fields the map can hold.
fn Reader.take_lines(edit self, piece: [u8], room: Int) -> Size {
  spec before = (old self).reading()

  claim @reading() == before.after(piece, room) and result == @reading().taken - before.taken
  claim if @status is :accepted and before.status is :open { @fields.contents.size <= room }
  claim never panics
  claim terminates

  var taken: Size = 0
  while @status is :open and @bytes_left > 0 and taken < piece.size {
    invariant @reading() == before.after(piece[..taken], room)
    decreases piece.size - taken

    rest = piece[taken..].first_items(@bytes_left)
    count = @take_line(rest, room)
    proof before.ignores_cut(piece[..taken], rest[..count], room)
    taken += count
  }

  proof before.ignores_cut(piece[..taken], piece[taken..], room)
  proof if taken < piece.size { @reading().stays_ended(piece[taken..], room) }
  taken
}

// Takes bytes up to and including the first LF, or all of them if there's none, and returns how
// many.
inline fn Reader.take_line(edit self, bytes: [u8], room: Int) -> Size {
  spec before = (old self).reading()

  require @status is :open, 0 < bytes.size <= @bytes_left

  claim 0 < result <= bytes.size and result == @reading().taken - before.taken
  claim @reading() == before.after(bytes[..result], room)
  claim if @status is :accepted { @fields.contents.size <= room }
  claim never panics

  end = bytes.find('\n') else {
    proof before.waits_for_lf(bytes, room)
    @unfinished.extend(bytes)
    @bytes_left -= bytes.size
    return bytes.size
  }

  // The plain reader only collects the bytes before the LF, and so has the same line to judge.
  proof before.waits_for_lf(bytes[..end], room)

  // Most lines come whole, and are judged where they are.
  if not @unfinished.is_empty() { @unfinished.extend(bytes[..end]) }
  line = if @unfinished.is_empty() { bytes[..end] } else { @unfinished[..] }
  @status = add_line(edit @fields, line, @options, room)
  @unfinished.clear()
  if @status is :open { @line_number += 1 }
  @bytes_left -= end + 1
  end + 1
}

// Judges a line, which comes without its LF, and keeps what it says. The order of the tests decides
// which reason a line with several faults gets.
fn add_line(edit fields: Pending, line: [u8], options: ReadOptions, room: Int) -> Status {
  claim result == status_after(line, options, old fields.contents.size, room)
  claim fields.contents
    == if result is :open { with_line(old fields.contents, line) } else { old fields.contents }
  claim if result is :open { fields.contents.size > 0 }
  claim never panics

  if line.find('\r') != line.size - 1 { return :refused(:bad_line_end) }
  text = line[..line.size - 1]
  if text.is_empty() {
    return if fields.size() > room { :refused(:full) } else { :accepted }
  }

  if blanks.has(text[0]) {
    if not options.allows_folds or fields.size() == 0 { return :refused(:bad_fold) }
    if text.has(0) { return :refused(:bad_value) }
    fields.continue_last(text.trim_chars(blanks))
    return :open
  }

  (name, some(value)) = text.cut(':') else return :refused(:bad_name)
  if not lines.is_safe_name(name) { return :refused(:bad_name) }
  if value.has(0) { return :refused(:bad_value) }
  if fields.size() >= options.max_fields { return :refused(:too_many_fields) }
  fields.push(name, value.trim_chars(blanks))
  :open
}

fn append_all(edit map: HeaderMap, fields: Pending) {
  require map.size() + fields.size() <= max_fields

  claim map.contents() == (old map).contents() + fields.contents
  claim never panics

  for position in 0..fields.size() {
    invariant map.contents() == (old map).contents() + fields.contents[..position]

    map.append(fields.name(position), fields.value(position)) catch _ {
      panic("a block is only accepted if the map has room for it")
    }
  }
}
