// Finds a Store's fields by name, through an open-addressed table of sixteen-bit slots.

import ./names
import ./store { Store }

// A slot holds this, or else the position of the last field that has some name.
const vacant: u16 = 0xffff

// At least three slots in four are vacant, which keeps most searches to one probe.
const slots_per_field = 4

// The fields that share a name form a ring, in order, and the last leads back to the first. So one
// slot reaches both ends.
data Link { hash: u32, next: u16 }

// There's a link for each of the store's entries, at the same position.
pub type Index { slots: List<u16> = [], links: List<Link> = [] }

pub fn Index.new() -> Index { Index {} }

pub fn Index.slot_count(self) -> Size { @slots.size }

pub fn Index.find_first(self, store: Store, name: [u8]) -> Size? {
  last = @slots[@probe(store, name, @hash(name))]
  if last == vacant { none } else { Size(@links[last].next) }
}

pub fn Index.find_next(self, position: Size) -> Size? {
  next = Size(@links[position].next)
  if next > position { next } else { none }
}

// Adds the fields that the store has gained since the last call.
pub fn Index.catch_up(edit self, store: Store) {
  first_new = @links.size
  for position in first_new..store.entries.size {
    @links.push(Link { hash: @hash(store.name(position)), next: u16(position) })
  }

  if @links.size * slots_per_field > @slots.size {
    @slots.grow_to(slots_for(@links.size), vacant)
    @slots.fill(vacant)
    @place_from(store, 0)
  } else {
    @place_from(store, first_new)
  }
}

// Returns the smallest power of two that has room for this many fields.
fn slots_for(field_count: Size) -> Size { 1 << (field_count * slots_per_field - 1).bit_width() }

inline fn Index.hash(self, name: [u8]) -> u32 { u32.wrap(names.quick_hash(name)) }

// Returns the slot that has this name, or else the vacant one where it belongs.
inline fn Index.probe(self, store: Store, name: [u8], hash: u32) -> Size {
  mask = @slots.size - 1
  var slot = Int(hash) & mask, step = 0
  loop {
    last = @slots[slot]
    if last == vacant { return slot }
    if @links[last].hash == hash and names.are_same(store.name(last), name) { return slot }

    // Steps that get longer keep neighboring names from merging into one long run.
    step += 1
    slot = (slot + step) & mask
  }
}

// Puts each field from `start` on at the end of its name's ring.
fn Index.place_from(edit self, store: Store, start: Size) {
  for position in start..@links.size {
    slot = @probe(store, store.name(position), @links[position].hash)
    last = replace(edit @slots[slot], u16(position))
    if last == vacant {
      @links[position].next = u16(position)
    } else {
      @links[position].next = replace(edit @links[last].next, u16(position))
    }
  }
}
