// The distinct tokens of an archive, listed by rank (see ranking.stet).
//
// It's stored in pages, where each token is what it adds to the start of the one before it. Tokens
// are mostly in alphabetical order, so most share a few bytes. A page's first token shares none.
//
//   1 byte   bit 7: the token is a word
//            bits 4 to 6: how many bytes it shares with the one before
//            bits 0 to 3: how many bytes it adds, or 15 for more than 14
//   varint   only after a 15: how many it adds beyond that
//   bytes    those that it adds
import leb128
import ./breaks { Break }
import ./dense
import ./tokens

const max_shared = 7
const long_size = 15

// Each token has a slot of this size, so that it can be found and copied in one step. A short token
// is at the start of its slot, and its size is in the last byte, along with `word_bit`. A long one
// has a size of 0 there, and its slot says where it starts and ends in `long_spellings`.
pub const slot_size = 16
const max_short_size = 15

// This is stored, so that a later version of Unicode can't change where spaces are restored.
const word_bit = 0x80

// Some tokens, unpacked. There's a spare slot after the last.
pub type Vocabulary {
  pub readonly size: dense.Count = 0,
  pub readonly slots: List<u8>,
  long_spellings: List<u8> = [],
}

// A token, as claims describe one.
pub data Spelled { spelling: List<u8>, is_word: Bool }

// What a vocabulary stands for: its tokens, in order of rank.
pub spec fn Vocabulary.tokens(self) -> [Spelled] {
  claim result.size == @size
  claim every rank, token in result { token == @token_at(rank) }

  range_list(0, @size).map(rank => @token_at(rank))
}

pub spec fn Vocabulary.token_at(self, rank: Int) -> Spelled {
  start = rank * slot_size
  if not (0 <= start <= @slots.size - slot_size) { return Spelled { spelling: [], is_word: false } }
  slot = @slots[start..start + slot_size]
  size = Int(slot[slot_size - 1]) % slot_size
  (from, to) = (Int(slot.load_le64(0)), Int(slot.load_le64(8) & ((1 << 56) - 1)))
  spelling = if size > 0 {
    slot[..size]
  } else if from <= to <= @long_spellings.size {
    @long_spellings[from..to]
  } else {
    []
  }

  Spelled { spelling, is_word: slot[slot_size - 1] >= word_bit }
}

// Some text that has been unpacked so far.
pub spec data Prose { text: [u8], is_after_word: Bool }

// A space goes wherever two words meet.
pub spec fn Prose.then(self, token: Spelled) -> Prose {
  gap: [u8] = if @is_after_word and token.is_word { [' '] } else { [] }
  Prose { text: @text + gap + token.spelling, is_after_word: token.is_word }
}

// Adds the tokens that have these ranks among `all`. It's none if there's no such token.
pub spec fn Prose.then_ranks(self, all: [Spelled], ranks: [Int]) -> Prose? {
  last = ranks.last() else return self
  (try @then_ranks(all, ranks[..ranks.size - 1])).then(try all.get(last))
}

// The stored bytes can't be a vocabulary.
pub type Invalid {}

// Stores tokens one after another.
pub fn write(spellings: [[u8]], edit out: List<u8>) {
  for i, token in spellings {
    shared = if i == 0 { 0 } else { min(token.common_prefix(spellings[i - 1]).size, max_shared) }
    added = token.size - shared
    out.push(
      u8((word_bit * Int(tokens.is_in_word(token, 0))) | (shared << 4) | min(added, long_size))
    )
    if added >= long_size { leb128.put(edit out, u64(added - long_size)) }
    out.extend(token[shared..])
  }
}

// Starts with no tokens, and room for so many.
pub fn Vocabulary.new(room: Size = 0) -> Vocabulary {
  Vocabulary { slots: List.filled((room + 1) * slot_size, u8(0)) }
}

pub fn Vocabulary.clear(edit self) {
  @size = 0
  @long_spellings.clear()
}

// Adds the `count` tokens that `stored` starts with, and returns how many bytes they took.
pub simd fn Vocabulary.read(edit self, stored: [u8], count: Size) -> Size {
  if count > stored.size { fail Invalid {} }
  @slots.grow_to((@size + count + 1) * slot_size, 0)

  // A token shares at most 7 bytes, so the first 8 of the one before are enough to go on.
  var at: Size = 0, head = u64(0), size: Size = 0
  for rank in @size..@size + count {
    header = stored.get(at) else fail Invalid {}
    (shared, added) = (Int(header >> 4) & max_shared, Int(header) & long_size)
    if shared > size or shared + added == 0 { fail Invalid {} }
    head &= (u64(1) << (8 * shared)) - 1
    if added < long_size and shared + added <= max_short_size and at + 17 <= stored.size {
      edit slot = @slots[rank * slot_size..(rank + 2) * slot_size]
      head |= stored.load_le64(at + 1) <<% (8 * shared)
      slot[shared..shared + 16].copy_from(stored[at + 1..at + 17])
      slot.store_le64(0, head)
      (at, size) = (at + 1 + added, shared + added)
      slot[slot_size - 1] = (header & word_bit) | u8(size)
    } else {
      at = @read_slowly(rank, stored, at, head.le_bytes()[..shared])
      (head, size) = (@spelling(rank).load_le64_padded(), @spelling(rank).size)
    }
  }

  @size += count
  at
}

// Reads any token, even a long one or one near the end, and returns where it ends.
fn Vocabulary.read_slowly(edit self, rank: Size, stored: [u8], start: Size, shared: [u8]) -> Size {
  var at: Int = start + 1, size = Int(stored[start]) & long_size
  if size == long_size {
    size += Size.of(leb128.read(stored, edit at) else fail Invalid {}) else fail Invalid {}
  }

  added = stored.slice(at, at + size) else fail Invalid {}
  edit slot = @slots.chunk(rank, slot_size)
  if shared.size + size <= max_short_size {
    slot[..shared.size].copy_from(shared)
    slot[shared.size..shared.size + size].copy_from(added)
    slot[slot_size - 1] = (stored[start] & word_bit) | u8(shared.size + size)
  } else {
    slot.store_le64(0, u64(@long_spellings.size))
    @long_spellings.extend(shared)
    @long_spellings.extend(added)
    slot.store_le64(8, u64(@long_spellings.size))
    slot[slot_size - 1] = stored[start] & word_bit
  }

  at + size
}

pub inline fn Vocabulary.is_word(self, rank: Size) -> Bool {
  claim result == @token_at(rank).is_word

  @slots[rank * slot_size + slot_size - 1] >= word_bit
}

pub inline fn Vocabulary.spelling(self, rank: Size) -> [u8] {
  claim result == @token_at(rank).spelling

  slot = @slots[rank * slot_size..(rank + 1) * slot_size]
  size = slot[slot_size - 1] & max_short_size
  if size > 0 { return slot[..size] }
  @long_spellings[Int(slot.load_le64(0))..Int(slot.load_le64(8) & ((1 << 56) - 1))]
}

pub fn Vocabulary.breaks(self) -> List<Break> {
  var found = List<Break>()
  for rank in 0..@size {
    newlines = if @is_word(rank) { 0 } else { @spelling(rank).count(byte => byte == '\n') }
    if newlines > 0 { found.push(Break { rank, newlines }) }
  }

  found
}

// Returns the rank of each token, or none if any of them isn't in the vocabulary.
pub fn Vocabulary.ranks_of(self, wanted: [List<u8>]) -> List<Size>? {
  claim if result is some(ranks) {
    are_ranks_of(@tokens(), ranks, wanted)
  } else {
    any token in wanted {
      every other in @tokens() { other.spelling != token }
    }
  }

  var found = Map<List<u8>, Size?>(), first_bytes = [false; 256]
  for i, token in wanted {
    invariant every other in wanted[..i] {
      found.has(other) and other.size > 0 and first_bytes[other[0]]
    }

    invariant every _, rank in found { rank is none }

    found[token] = none
    first_bytes[token[0]] = true
  }

  for rank in 0..@size {
    invariant every token in wanted {
      found.get(token) is some(slot)
        and if slot is some(known) {
          known < @size and @token_at(known).spelling == token
        } else {
          every other in 0..rank { @token_at(other).spelling != token }
        }
    }

    if first_bytes[@spelling(rank)[0]] {
      if edit found.get(@spelling(rank)) is some(slot) { slot = rank }
    }
  }

  var ranks = List<Size>()
  for i, token in wanted {
    invariant are_ranks_of(@tokens(), ranks, wanted[..i])

    ranks.push(try found[token])
  }

  ranks
}

pub spec fn are_ranks_of(all: [Spelled], ranks: [Size], spellings: [List<u8>]) -> Bool {
  ranks.size == spellings.size
    and every i, rank in ranks { rank < all.size and all[rank].spelling == spellings[i] }
}
