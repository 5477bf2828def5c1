// Numbers the distinct tokens of some texts in the order that they're first seen, counts their
// uses, and keeps each text as a list of those numbers, or ids.
import ./tokens { Window, window_size }

const max_short_size = 15
const long_mark = 16

// A short token's bytes, padded with zeros, with its size in the last byte. A long token's entry
// has its place in `long_spellings` and `long_mark`, and a spare entry has only zeros.
type Key = [u8; 16]
type Entry { key: Key = [0; 16], uses: Size = 0 }

// Ids are kept in 16 bits. This stands for one that doesn't fit, which is in a list of its own.
pub const escape = 0xffff

// The tokens of one text.
pub data Ids { short: [u16], escaped: [u32] }

// Where a tally keeps the tokens of one text.
pub type Span { start: Size, end: Size, escaped_start: Size, escaped_end: Size }

// Nearly all tokens are short. Those are found by a hash table of ids, which is at most half full.
// No token has the id 0, which marks an empty slot, or the id `escape`.
pub type Tally {
  entries: List<Entry> = [Entry {}],
  slots: List<u32> = List.filled(4 * window_size, u32(0)),
  long_ids: Map<List<u8>, u32> = Map(),
  long_spellings: List<List<u8>> = [],
  short_ids: List<u16> = [],
  escaped_ids: List<u32> = [],
}

pub fn Tally.new() -> Tally { Tally {} }

// One more than the highest id.
pub fn Tally.size(self) -> Size { @entries.size }

pub fn Tally.used_ids(self) -> List<u32> {
  var ids = List.filled_by(@size(), id => u32(id))
  ids.retain(id => id != 0 and id != escape)
  ids
}

pub inline fn Tally.uses(self, id: Size) -> Size { @entries[id].uses }

pub inline fn Tally.spelling(self, id: Size) -> [u8] {
  key = @entries[id].key[..]
  if key[15] == long_mark { @long_spellings[Int(key.load_le64(0))][..] } else { key[..key[15]] }
}

// The first 8 bytes of a token, as a number that sorts as they do.
pub inline fn Tally.prefix(self, id: Size) -> u64 {
  key = @entries[id].key[..]
  if key[15] == long_mark { @spelling(id).load_be64(0) } else { key.load_be64(0) }
}

// Whether one token comes before another in alphabetical order.
pub inline fn Tally.is_before(self, id: Size, other_id: Size) -> Bool {
  (key, other) = (@entries[id].key[..], @entries[other_id].key[..])
  if key[15] == long_mark or other[15] == long_mark { return @spelling(id) < @spelling(other_id) }
  (key.load_be64(0), key.load_be64(8)) < (other.load_be64(0), other.load_be64(8))
}

pub fn Tally.ids_in(self, span: Span) -> Ids {
  Ids {
    short: @short_ids[span.start..span.end],
    escaped: @escaped_ids[span.escaped_start..span.escaped_end],
  }
}

// A token that's about to be looked up, and the slot where the search for it starts.
type Probe { low: u64 = 0, high: u64 = 0, home: u32 = 0 }

// The tables are larger than the processor's caches, so an entry is fetched this many tokens early.
const lookahead = 24

// The tokens of a window go through each stage together.
type Batch {
  probes: [Probe; window_size + lookahead] = [Probe {}; window_size + lookahead],
  ids: [u16; window_size] = [0; window_size],
  misses: [u16; window_size] = [0; window_size],
}

pub fn Tally.add(edit self, text: [u8]) -> Span {
  (start, escaped_start) = (@short_ids.size, @escaped_ids.size)
  var window = Window(), batch = Batch {}, from: Size = 0
  while from < text.size {
    count = window.cut(text, from)
    if count > 0 {
      @add_window(window, count, edit batch)
      from += window.starts[count]
    } else {
      (end, next) = tokens.cut_one(text, from)
      id = @id_of_long(text[from..end])
      short_id = @count_use(id)
      @short_ids.push(short_id)
      from = next
    }
  }

  Span { start, end: @short_ids.size, escaped_start, escaped_end: @escaped_ids.size }
}

fn Tally.add_window(edit self, window: Window, count: Size, edit batch: Batch) {
  @make_room(count)
  make_probes(window, count, @slots, edit batch)
  miss_count = count_those_at_home(count, @slots, edit @entries, edit batch)
  for i in batch.misses[..miss_count] {
    probe = batch.probes[i]
    id = if probe.high >> 56 == long_mark {
      @id_of_long(window.bytes[window.starts[i]..window.end_of(i)])
    } else {
      @id_of_short(probe)
    }

    batch.ids[i] = @count_use(id)
  }

  @short_ids.extend(batch.ids[..count])
}

simd fn make_probes(window: Window, count: Size, slots: [u32], edit batch: Batch) {
  require count <= window_size, 0 < slots.size <= 1 << 32

  for i in 0..count {
    start = Int(window.starts[i])
    shape = shapes[min(u32(window.end_of(i) - start), long_mark)]
    low = window.bytes.load_le64(start) & shape.low
    high = (window.bytes.load_le64(start + 8) & shape.high) | shape.size
    home = home_of(low, high, slots.size)
    slots.prefetch(home)
    batch.probes[i] = Probe { low, high, home }
  }
}

// Counts each token that's in its home slot and has a short id, as most do. Lists the others as
// misses, and returns how many there are.
simd fn count_those_at_home(
  count: Size,
  slots: [u32],
  edit entries: [Entry],
  edit batch: Batch,
) -> Size {
  require count <= window_size

  var miss_count: Size = 0
  for i in 0..count {
    entries.prefetch(slots[batch.probes[i + lookahead].home])
    id = slots[batch.probes[i].home]
    edit entry = entries[id]
    if has_key(entry.key, batch.probes[i]) and id < escape {
      entry.uses += 1
      batch.ids[i] = u16(id)
    } else {
      batch.misses[miss_count] = u16(i)
      miss_count += 1
    }
  }

  miss_count
}

inline fn has_key(key: [u8], probe: Probe) -> Bool {
  key.load_le64(0) == probe.low and key.load_le64(8) == probe.high
}

// Returns what stands for the id among the short ones.
inline fn Tally.count_use(edit self, id: u32) -> u16 {
  @entries[id].uses += 1
  if id < escape { return u16(id) }
  @escaped_ids.push(id)
  escape
}

inline fn Tally.id_of_short(edit self, probe: Probe) -> u32 {
  at = @find_slot(probe)
  if @slots[at] == 0 { @slots[at] = @add_entry(probe.low, probe.high) }
  @slots[at]
}

// Returns the slot that has the token, or else the empty one where it belongs.
inline fn Tally.find_slot(self, probe: Probe) -> Size {
  var at = Int(probe.home)
  while @slots[at] != 0 and not has_key(@entries[@slots[at]].key, probe) {
    at = (at + 1) & (@slots.size - 1)
  }

  at
}

fn Tally.id_of_long(edit self, token: [u8]) -> u32 {
  if @long_ids.get(token) is some(id) { return id }
  id = @add_entry(u64(@long_spellings.size), u64(long_mark) << 56)
  @long_spellings.push(token.list())
  @long_ids[token.list()] = id
  id
}

inline fn Tally.add_entry(edit self, low: u64, high: u64) -> u32 {
  if @entries.size == escape { @entries.push(Entry {}) }
  var entry = Entry {}
  entry.key.store_le64(0, low)
  entry.key.store_le64(8, high)
  @entries.push(entry)
  u32(@entries.size - 1)
}

// Once a tally outgrows its first table, it takes enough for a large vocabulary in one step, since
// fresh memory is much cheaper in large pieces.
const roomy_slot_count = 1 << 18

// Makes sure that so many more tokens will fit, so that no slot moves while they're added.
fn Tally.make_room(edit self, more: Size) {
  if 2 * (@entries.size + more) <= @slots.size { return }
  var slot_count = max(2 * @slots.size, roomy_slot_count)
  while slot_count < 2 * (@entries.size + more) { slot_count *= 2 }
  @slots = List.filled(slot_count, u32(0))
  @entries.reserve(slot_count / 2 - @entries.size)
  @short_ids.reserve(1 << 22)
  for id, entry in @entries {
    if 0 < entry.key[15] <= max_short_size {
      at = @find_slot(@probe_for(entry.key))
      @slots[at] = u32(id)
    }
  }
}

inline fn Tally.probe_for(self, key: [u8]) -> Probe {
  (low, high) = (key.load_le64(0), key.load_le64(8))
  Probe { low, high, home: home_of(low, high, @slots.size) }
}

inline fn home_of(low: u64, high: u64, slot_count: Size) -> u32 {
  (a, b) = (low ^ 0x9e37_79b9_7f4a_7c15, high ^ 0xd1b5_4a32_d192_ed03)
  u32(((a *% b) ^ a.mul_high(b)) & u64(slot_count - 1))
}

// For one size of token, the bits of a key that hold its bytes, and those that give the size.
type Shape { low: u64, high: u64, size: u64 }

const shapes: List<Shape> = List.filled_by(long_mark + 1, size => Shape {
  low: low_bytes(min(size, 8)),
  high: low_bytes((size - 8).clamp(0, 7)),
  size: u64(size) << 56,
})

fn low_bytes(count: Int) -> u64 {
  if count == 8 { ~u64(0) } else { (u64(1) << (8 * count)) - 1 }
}
