// Numbers the distinct tokens of some texts, in the order that they're first seen.
import ./tokens

const max_short_size = 15

// A short token's bytes, padded with zeros, with its size in the last byte. An empty slot has
// zeros.
type Key { low: u64, high: u64 }
type Slot { key: Key = Key { low: 0, high: 0 }, id: u32 = 0 }

// Nearly all tokens are short. Those are kept in a hash table of their own, which is at most half
// full, and where finding one reads a single slot and follows no pointer.
pub type Tally {
  pub readonly spellings: List<List<u8>> = [],
  slots: List<Slot> = List.filled(64, Slot {}),
  long_ids: Map<List<u8>, u32> = Map(),
}

pub fn Tally.new() -> Tally { Tally {} }

// Returns the id of each of the text's tokens. An id is a position in `spellings`.
pub fn Tally.ids_of(edit self, text: [u8]) -> List<u32> {
  var ids = List<u32>()
  ids.reserve(text.size / 4)
  tokens.each_token(text, (start, end) => ids.push(@id_of(text, start, end)))
  ids
}

inline fn Tally.id_of(edit self, text: [u8], start: Size, end: Size) -> u32 {
  if end - start > max_short_size { return @id_of_long(text[start..end]) }
  key = key_of(text, start, end - start)
  slot = @slots[find_slot(@slots, key)]
  if slot.key.high != 0 { slot.id } else { @add_short(key, text[start..end]) }
}

fn Tally.id_of_long(edit self, token: [u8]) -> u32 {
  if @long_ids.get(token) is some(id) { return id }
  id = @add_spelling(token)
  @long_ids[token.list()] = id
  id
}

fn Tally.add_short(edit self, key: Key, token: [u8]) -> u32 {
  if 2 * @spellings.size >= @slots.size {
    for slot in replace(edit @slots, List.filled(2 * @slots.size, Slot {})) {
      if slot.key.high != 0 { @slots[find_slot(@slots, slot.key)] = slot }
    }
  }

  id = @add_spelling(token)
  @slots[find_slot(@slots, key)] = Slot { key, id }
  id
}

fn Tally.add_spelling(edit self, token: [u8]) -> u32 {
  @spellings.push(token.list())
  u32(@spellings.size - 1)
}

// Returns the slot that has the key, or else the empty one where it belongs.
inline fn find_slot(slots: [Slot], key: Key) -> Size {
  (a, b) = (key.low ^ 0x9e37_79b9_7f4a_7c15, key.high ^ 0xd1b5_4a32_d192_ed03)
  var at = Int(((a *% b) ^ a.mul_high(b)) & u64(slots.size - 1))
  while slots[at].key != key and slots[at].key.high != 0 { at = (at + 1) & (slots.size - 1) }
  at
}

// For each size of token, the bits of a key that hold its bytes.
const key_masks: List<Key> = List.filled_by(max_short_size + 1, size => Key {
  low: low_bytes(min(size, 8)),
  high: low_bytes(max(size - 8, 0)),
})

fn low_bytes(count: Int) -> u64 {
  if count == 8 { ~u64(0) } else { (u64(1) << (8 * count)) - 1 }
}

inline fn key_of(text: [u8], start: Size, size: Int) -> Key {
  var bytes = [u8(0); 16]
  if start + 16 <= text.size {
    bytes.copy_from(text[start..start + 16])
  } else {
    bytes[..size].copy_from(text[start..start + size])
  }

  mask = key_masks[size]
  Key {
    low: bytes.load_le64(0) & mask.low,
    high: (bytes.load_le64(8) & mask.high) | (u64(size) << 56),
  }
}
