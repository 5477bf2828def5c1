// Numbers the distinct tokens of some texts in the order that they're first seen, counts their
// uses, and turns each text into a list of those numbers, or ids.
import ./tokens { Window, window_size }

const max_short_size = 15
const long_mark = 16

// `low` and `high` have a token's first 15 bytes, padded with zeros, and then its size, or
// `long_mark` if it has more. A spare entry has only zeros.
pub data Entry { low: u64 = 0, high: u64 = 0, uses: Int = 0 }

// The first 8 bytes, as a number that sorts as they do.
pub inline fn Entry.prefix(self) -> u64 { @low.swap_bytes() }

pub inline fn Entry.is_long(self) -> Bool { @high >> 56 == long_mark }

// Ids are kept in 16 bits. This stands for one that doesn't fit, which is in a list of its own.
pub const escape = 0xffff

// The tokens of one text.
pub data Ids { short: List<u16> = [], escaped: List<u32> = [] }

// The id of the text's token number `i`, counting from 0.
pub spec fn Ids.id_at(self, i: Int) -> Int {
  require 0 <= i < @short.size

  if @short[i] != escape { return @short[i] }
  @escaped.get(@short[..i].count(id => id == escape)) else 0
}

// Nearly all tokens are short. Those are found by a hash table of ids, which is at most half full.
// No token has the id 0, which marks an empty slot, or the id `escape`.
pub type Tally {
  entries: List<Entry> = [Entry {}],
  slots: List<u32> = List.filled_by(4 * window_size, _ => u32(0)),
  long_ids: Map<List<u8>, u32> = Map(),
  long_spellings: Map<u32, List<u8>> = Map(),
}

pub fn Tally.new() -> Tally { Tally {} }

// One more than the highest id.
pub fn Tally.size(self) -> Size { @entries.size }

pub inline fn Tally.entry(self, id: Size) -> Entry { @entries[id] }

pub inline fn Tally.prefetch(self, id: Size) { @entries.prefetch(id) }

pub fn Tally.long_spelling(self, id: u32) -> [u8] {
  @long_spellings.get(id) else panic("only a long token's id is passed")
}

// Appends a token to `out`.
pub inline fn Tally.spell(self, id: u32, edit out: List<u8>) {
  entry = @entries[id]
  if entry.is_long() {
    out.extend(@long_spelling(id))
  } else {
    end = out.size + Int(entry.high >> 56)
    out.put_le64(entry.low)
    out.put_le64(entry.high)
    out.truncate(end)
  }
}

pub fn Tally.spelling(self, id: u32) -> List<u8> {
  var token = List<u8>()
  @spell(id, edit token)
  token
}

// Frees what's needed only for adding texts. No more can be added.
pub fn Tally.finish(edit self) { (@slots, @long_ids) = ([], Map()) }

// The tables are larger than the processor's caches, so an entry is fetched this many tokens early,
// and its slot as many before that.
const lookahead = 16
const batch_size = window_size + 2 * lookahead

// The tokens of a window go through each stage together. A token's home is the slot where the
// search for it starts, and its candidate is the id there.
type Batch {
  lows: [u64; batch_size] = [0; batch_size],
  highs: [u64; batch_size] = [0; batch_size],
  homes: [u32; batch_size] = [0; batch_size],
  candidates: [u32; batch_size] = [0; batch_size],
  ends: [u16; batch_size] = [0; batch_size],
  ids: [u16; batch_size] = [0; batch_size],
  misses: [u16; batch_size] = [0; batch_size],
}

pub fn Tally.add(edit self, text: [u8]) -> Ids {
  var ids = Ids {}
  ids.short.reserve(text.size / 4)
  var window = Window(), batch = Batch {}, from: Size = 0
  while from < text.size {
    count = window.cut(text, from)
    if count > 0 {
      @add_window(window, count, edit batch, edit ids)
      from += window.starts[count]
    } else {
      (end, next) = tokens.cut_one(text, from)
      id = @id_of_long(text[from..end])
      short_id = @count_use(id, edit ids.escaped)
      ids.short.push(short_id)
      from = next
    }
  }

  ids.short.shrink_to_fit()
  ids
}

fn Tally.add_window(edit self, window: Window, count: Size, edit batch: Batch, edit ids: Ids) {
  @make_room(count)
  make_keys(window, count, slot_bits(@slots), edit batch)
  miss_count = count_those_at_home(count, @slots, edit @entries, edit batch)
  for i in batch.misses[..miss_count] {
    id = if batch.highs[i] >> 56 == long_mark {
      @id_of_long(window.bytes[window.starts[i]..window.end_of(i)])
    } else {
      @id_of_short(batch.lows[i], batch.highs[i], batch.homes[i])
    }

    batch.ids[i] = @count_use(id, edit ids.escaped)
  }

  ids.short.extend(batch.ids[..count])
}

// Works out each token's `low`, `high` and home. It goes in whole groups, so it also works on some
// junk after the last token. That may wrap, and is never counted.
simd fn make_keys(window: Window, count: Size, bits: SlotBits, edit batch: Batch) {
  require count <= window_size

  for first in 0..count by 4 {
    for i in first..first + 4 {
      start = Int(window.starts[i])
      batch.lows[i] = window.bytes.load_le64(start)
      batch.highs[i] = window.bytes.load_le64(start + 8)
      batch.ends[i] = u16.wrap(window.end_of(i))
    }
  }

  for first in 0..count by 8 {
    var lows = [u64(0); 8], highs = [u64(0); 8], sizes = [u64(0); 8]
    for k in 0..8 {
      sizes[k] = u64(batch.ends[first + k] -% window.starts[first + k])
    }

    for k in 0..8 { lows[k] = batch.lows[first + k] }
    for k in 0..8 { highs[k] = batch.highs[first + k] }
    for k in 0..8 {
      size = min(sizes[k], long_mark)
      kept = ~(~u64(0) <<% Int(size % 8 * 8))
      lows[k] = if size < 8 { lows[k] & kept } else { lows[k] }
      highs[k] = (if size < 8 { 0 } else { highs[k] & kept }) | (size << 56)
    }

    for k in 0..8 { batch.lows[first + k] = lows[k] }
    for k in 0..8 { batch.highs[first + k] = highs[k] }
    for k in 0..8 { batch.homes[first + k] = home_of(lows[k], highs[k], bits) }
  }
}

// Counts each token that's in its home slot and has a short id, as most do. Lists the others as
// misses, and returns how many there are.
simd fn count_those_at_home(
  count: Size,
  slots: [u32],
  edit entries: [Entry],
  edit batch: Batch,
) -> Size {
  require count <= window_size

  for home in batch.homes[..2 * lookahead] { slots.prefetch(home) }
  for i in 0..lookahead { look_ahead(i, slots, entries, edit batch) }
  var miss_count: Size = 0
  for i in 0..count {
    slots.prefetch(batch.homes[i + 2 * lookahead])
    look_ahead(i + lookahead, slots, entries, edit batch)
    id = batch.candidates[i]
    edit entry = entries[id]
    if entry.low == batch.lows[i] and entry.high == batch.highs[i] and id < escape {
      entry.uses += 1
      batch.ids[i] = u16(id)
    } else {
      batch.misses[miss_count] = u16(i)
      miss_count += 1
    }
  }

  miss_count
}

inline fn look_ahead(i: Size, slots: [u32], entries: [Entry], edit batch: Batch) {
  id = slots[batch.homes[i]]
  batch.candidates[i] = id
  entries.prefetch(id)
}

// Returns what stands for the id among the short ones.
inline fn Tally.count_use(edit self, id: u32, edit escaped: List<u32>) -> u16 {
  @entries[id].uses += 1
  if id < escape { return u16(id) }
  escaped.push(id)
  escape
}

inline fn Tally.id_of_short(edit self, low: u64, high: u64, home: u32) -> u32 {
  at = @find_slot(low, high, home)
  if @slots[at] == 0 { @slots[at] = @add_entry(low, high) }
  @slots[at]
}

// Returns the slot that has the token, or else the empty one where it belongs.
inline fn Tally.find_slot(self, low: u64, high: u64, home: u32) -> Size {
  var at = Int(home)
  while @slots[at] != 0 and (@entries[@slots[at]].low != low or @entries[@slots[at]].high != high) {
    at = (at + 1) & (@slots.size - 1)
  }

  at
}

fn Tally.id_of_long(edit self, token: [u8]) -> u32 {
  if @long_ids.get(token) is some(id) { return id }
  high = (token.load_le64(8) & ((1 << 56) - 1)) | (u64(long_mark) << 56)
  id = @add_entry(token.load_le64(0), high)
  @long_spellings[id] = token.list()
  @long_ids[token.list()] = id
  id
}

inline fn Tally.add_entry(edit self, low: u64, high: u64) -> u32 {
  if @entries.size == escape { @entries.push(Entry {}) }
  @entries.push(Entry { low, high })
  u32(@entries.size - 1)
}

// Once a tally outgrows its first table, it takes enough for a large vocabulary in one step, since
// fresh memory is much cheaper in large pieces.
const roomy_slot_count = 1 << 18

// Makes sure that so many more tokens will fit, so that no slot moves while they're added.
inline fn Tally.make_room(edit self, more: Size) {
  if 2 * (@entries.size + more) > @slots.size { @grow(more) }
}

fn Tally.grow(edit self, more: Size) {
  var slot_count = max(2 * @slots.size, roomy_slot_count)
  while slot_count < 2 * (@entries.size + more) { slot_count *= 2 }

  // A page that's read before it's written has to be mapped twice, which interrupts every core.
  @slots = List.filled_by(slot_count, _ => u32(0))
  @entries.reserve(slot_count / 2 - @entries.size)
  for id, entry in @entries {
    if 0 < entry.high >> 56 <= max_short_size {
      at = @find_slot(entry.low, entry.high, home_of(entry.low, entry.high, slot_bits(@slots)))
      @slots[at] = u32(id)
    }
  }
}

pub type SlotBits = Int where 1 <= it <= 32

fn slot_bits(slots: [u32]) -> SlotBits { slots.size.trailing_zeros() }

pub inline fn home_of(low: u64, high: u64, bits: SlotBits) -> u32 {
  mixed = low ^ (high *% 0xd1b5_4a32_d192_ed03)
  u32.wrap(((mixed ^ (mixed >> 32)) *% 0x9e37_79b9_7f4a_7c15) >> (64 - bits))
}
