// Turns whole texts into codes and back. These loops do what `dense.encode` and `dense.decode` do,
// without a branch on the size of each code, which a processor can't predict.
part proofs/coding

import masks
import ./dense { Split, ranks_in }
import ./tally
import ./vocabulary { Prose, Spelled, Vocabulary, slot_size }

// Long texts are coded in blocks of this many tokens.
const block_size = 1024

// A short code has up to 3 bytes, and is kept in a number that has its size in the top byte.
pub spec fn is_short_code(split: Split, rank: Int, short: u32) -> Bool {
  code = dense.code_of(split, rank)
  code.size == short >> 24
    and code.size <= 3
    and every i in 0..code.size { code[i] == byte_of(short, i) }
}

spec fn byte_of(number: u32, i: Int) -> Int {
  match i {
    0 => number & 255
    1 => (number >> 8) & 255
    else => (number >> 16) & 255
  }
}

// Returns the short codes among the first `count`.
pub fn short_codes(split: Split, count: Size) -> List<u32> {
  claim every rank, code in result { is_short_code(split, rank, code) }

  var codes = List<u32>()
  codes.reserve(count + split)
  for first in 0..count by split {
    invariant codes.size == first

    code = dense.encode(split, first)
    if code.size > 3 { break }
    for stopper in 0..split {
      invariant every rank, other in codes { is_short_code(split, rank, other) }

      short = with_stopper(code, u8(stopper))
      prove (first + stopper) / split == first / split and (first + stopper) % split == stopper
      codes.push(short)
    }
  }

  codes
}

// Returns the short code that differs from `code` only in its stopper.
inline fn with_stopper(code: [u8], stopper: u8) -> u32 {
  require 1 <= code.size <= 3

  claim result >> 24 == code.size and byte_of(result, code.size - 1) == stopper
  claim every i in 0..code.size - 1 { byte_of(result, i) == code[i] }

  var bytes = [0, 0, 0, u8(code.size)]
  bytes[..code.size].copy_from(code)
  bytes[code.size - 1] = stopper
  bytes.load_le32(0)
}

// The short code of each token id, or 0 if it has none. The ranks are kept only if some have none.
pub type Encoder {
  pub readonly split: Split,
  pub readonly all_ranks: ProofOnly<List<u32>>,
  codes: List<u32>,
  ranks: List<u32>,
}
  claim are_codes_for(@split, @all_ranks, @codes)
  claim @ranks == [] or @ranks == @all_ranks

spec fn are_codes_for(split: Split, ranks: [u32], codes: [u32]) -> Bool {
  codes.size == ranks.size and every id, code in codes {
    code == 0 or (id != tally.escape and is_short_code(split, ranks[id], code))
  }
}

// `ranks` has the rank of each token id.
pub fn Encoder.new(split: Split, take ranks: List<u32>, codes_by_rank: [u32]) -> Encoder {
  proved require every rank, code in codes_by_rank { is_short_code(split, rank, code) }

  claim result.split == split and result.all_ranks == old ranks

  spec all_ranks = ranks
  kept = if (ranks.max() else 0) < codes_by_rank.size { List<u32>() } else { copy ranks }
  var codes = ranks
  for edit code in codes { code = codes_by_rank.get(code) else 0 }
  if edit codes.get(tally.escape) is some(code) { code = 0 }
  Encoder { split, all_ranks: proof_only(all_ranks), codes, ranks: kept }
}

// The ranks of a text's first `count` tokens.
pub spec fn ranks_of(ranks: [u32], ids: tally.Ids, count: Int) -> [Int] {
  if not (0 < count <= ids.short.size) { return [] }
  ranks_of(ranks, ids, count - 1) + [Int(ranks.get(ids.id_at(count - 1)) else 0)]
}

// A code is stored as 4 bytes, whatever its size.
type Buffer = [u8; 3 * block_size + 1]

// Appends the codes of a text's tokens.
pub fn Encoder.encode(self, ids: tally.Ids, edit out: List<u8>) {
  claim out == old out + dense.codes_of(@split, ranks_of(@all_ranks, ids, ids.short.size))

  var buffer: Buffer = [0; 3 * block_size + 1], escapes = 0
  for id in ids.escaped.first_items(block_size) { @codes.prefetch(id) }
  var first: Size = 0
  while first < ids.short.size {
    // The buffer is empty between blocks.
    invariant out == old out + dense.codes_of(@split, ranks_of(@all_ranks, ids, first))

    block = ids.short[first..].first_items(block_size)
    var done: Size = 0, size: Size = 0
    loop {
      invariant size <= buffer.size
        and out + buffer[..size]
          == old out + dense.codes_of(@split, ranks_of(@all_ranks, ids, first + done))
      invariant escapes == ids.short[..first + done].count(id => id == tally.escape)

      spec from = done
      (done, size) = encode_run(@codes, block, done, edit buffer, size)
      proof run_has_true_codes(@split, @all_ranks, @codes, ids, first, block, from, done)
      prove out + buffer[..size]
        == old out + dense.codes_of(@split, ranks_of(@all_ranks, ids, first + done))
      if done == block.size { break }
      id = if block[done] == tally.escape { ids.escaped[escapes] } else { u32(block[done]) }
      prove id == ids.id_at(first + done)
      escapes += Int(block[done] == tally.escape)
      done += 1
      code = @codes[id]
      if code != 0 {
        size = put_short_code(code, edit buffer, size)
        prove bytes_of(code) == dense.code_of(@split, @all_ranks[id])
      } else {
        out.extend(buffer[..size])
        out.extend(dense.encode(@split, @ranks[id]))
        size = 0
      }
    }

    out.extend(buffer[..size])
    first += block.size
  }
}

spec fn bytes_of(short: u32) -> [u8] {
  bytes = [u8.wrap(byte_of(short, 0)), u8.wrap(byte_of(short, 1)), u8.wrap(byte_of(short, 2))]
  bytes[..min(Int(short >> 24), 3)]
}

// The short codes of `ids[from..to]`, one after another.
spec fn run_of(codes: [u32], ids: [u16], from: Int, to: Int) -> [u8] {
  if not (0 <= from < to <= ids.size) { return [] }
  run_of(codes, ids, from, to - 1) + bytes_of(codes.get(ids[to - 1]) else 0)
}

// Returns where the code ends in the buffer.
inline fn put_short_code(code: u32, edit buffer: Buffer, at: Size) -> Size {
  proved require code >> 24 <= 3

  claim result <= buffer.size and buffer[..result] == (old buffer)[..at] + bytes_of(code)

  buffer.store_le32(at, code)
  at + Int(code >> 24)
}

// Codes the ids from `from` on, until one has no short code. Returns where that one is, and where
// the codes end in the buffer.
simd fn encode_run(
  codes: [u32],
  ids: [u16],
  from: Size,
  edit buffer: Buffer,
  start: Size,
) -> (Size, Size) {
  require from <= ids.size <= block_size, start <= 3 * from
  proved require every code in codes { code >> 24 <= 3 }

  claim from <= result.0 <= ids.size and result.1 <= buffer.size
  claim every i in from..result.0 { ids[i] < codes.size and codes[ids[i]] != 0 }
  claim buffer[..result.1] == (old buffer)[..start] + run_of(codes, ids, from, result.0)

  var at = start
  for i in from..ids.size {
    code = codes[ids[i]]
    if code == 0 { return (i, at) }
    at = put_short_code(code, edit buffer, at)
  }

  (ids.size, at)
}

// Codes are decoded 64 bytes at a time, into a buffer that has room for any short tokens.
const buffer_size = 65 * slot_size

// Turns a series of codes into text.
pub type Decoder {
  pub readonly split: Split,
  // What a byte adds to the rank of a code, when it's one or two before the stopper.
  seconds: [u32; 256],
  thirds: [u32; 256],
  pub readonly is_after_word: Bool = false,
  buffer: [u8; buffer_size] = [0; buffer_size],
}
  claim are_weights(@split, @seconds, @thirds, 256)

pub fn Decoder.new(split: Split) -> Decoder {
  claim result.split == split

  var seconds = [u32(0); 256], thirds = [u32(0); 256]
  for byte in split..256 {
    seconds[byte] = u32((byte - split + 1) * split)
    thirds[byte] = u32((byte - split + 1) * split * (256 - split))
  }

  Decoder { split, seconds, thirds }
}

// The next token doesn't follow on from the last one.
pub fn Decoder.restart(edit self) { @is_after_word = false }

pub fn Decoder.put(edit self, token: [u8], is_word: Bool, edit out: List<u8>) {
  claim @prose(out) == (old self).prose(old out).then(Spelled { spelling: token, is_word })

  if is_word and @is_after_word { out.push(' ') }
  out.extend(token)
  @is_after_word = is_word
}

// Appends the tokens of the codes in `from..to`, for as long as they have codes of up to 3 bytes,
// are short and are in `words`. Returns where the first code that's left starts.
pub simd fn Decoder.decode_run(
  edit self,
  words: Vocabulary,
  coded: [u8],
  from: Size,
  to: Size,
  edit out: List<u8>,
) -> Size {
  require from <= to <= coded.size

  claim from <= result <= to and @split == old @split
  claim if dense.is_code_start(@split, coded, from) {
    dense.is_code_start(@split, coded, result)
      and (old self).prose(old out)
          .then_ranks(words.tokens(), ranks_in(@split, coded, from, result))
        == @prose(out)
  }

  spec is_aligned = dense.is_code_start(@split, coded, from)
  spec all = words.tokens()
  spec start = @prose(out)
  (last_stopper, slots) = (u8(@split - 1), words.slots[..words.size * slot_size])
  var at = from, after_word = Int(@is_after_word)
  while at < to {
    invariant if is_aligned {
      dense.is_code_start(@split, coded, at)
        and start.then_ranks(all, ranks_in(@split, coded, from, at)) == prose(out, after_word)
    }

    block = padded_block(coded, at)
    ends = short_code_ends(block, last_stopper, to - at)
    if ends == 0 { break }

    // The codes before `next` have been decoded.
    spec var next = 0
    var left = ends, size: Size = 0
    while left != 0 {
      invariant 0 <= next <= 64 and (next == 0 or has_bit(ends, next - 1))
      invariant every k in 0..64 { has_bit(left, k) == (k >= next and has_bit(ends, k)) }
      invariant if is_aligned {
        start.then_ranks(all, ranks_in(@split, coded, from, at + next))
          == prose(out + @buffer[..size], after_word)
      }

      last = masks.first_set_bit(left)
      rank = short_rank(@seconds, @thirds, block, last)
      place = rank * slot_size
      if place >= slots.size { break }
      shape = Int(slots[place + slot_size - 1])
      if shape & 15 == 0 { break }

      prove if is_aligned {
        ranks_in(@split, coded, from, at + last + 1)
          == ranks_in(@split, coded, from, at + next) + [rank]
      } by {
        next_short_code(@split, @seconds, @thirds, coded, from, at, block, ends, next, last)
      }

      spec before = prose(out + @buffer[..size], after_word)
      size = put_slot(slots[place..place + slot_size], shape, after_word, edit @buffer, size)
      after_word = shape >> 7
      proof short_token(words, rank)
      prove prose(out + @buffer[..size], after_word) == before.then(all[rank])
      left = masks.clear_first_set_bit(left)
      spec next = last + 1
    }

    out.extend(@buffer[..size])
    proof width_of_visited(ends, left, next)
    at += (ends ^ left).bit_width()
    if left != 0 { break }
  }

  @is_after_word = after_word == 1
  at
}

pub spec fn Decoder.prose(self, out: [u8]) -> Prose {
  Prose { text: out, is_after_word: @is_after_word }
}

// Two stoppers go before 64 bytes of codes, so that every code can be read as three bytes.
type Block = [u8; 66]

inline fn padded_block(coded: [u8], at: Size) -> Block {
  require at <= coded.size

  claim is_block_at(coded, at, result)

  var block = [u8(0); 66]
  if at + 64 <= coded.size {
    block[2..].copy_from(coded[at..at + 64])
  } else {
    block[2..2 + coded.size - at].copy_from(coded[at..])
  }

  block
}

// Has a bit for each stopper that's among the first `count` bytes, and before any three continuers.
inline fn short_code_ends(block: Block, last_stopper: u8, count: Size) -> u64 {
  claim are_short_ends(last_stopper + 1, block, result)
  claim every k in 0..64 {
    if has_bit(result, k) { k < count }
  }

  before_long_code(masks.bitmask_x64(i => block[2 + i] <= last_stopper), count)
}

inline fn before_long_code(stoppers: u64, count: Size) -> u64 {
  claim every last in 0..64 {
    if has_bit(result, last) {
      last < count
        and has_bit(stoppers, last)
        and (last < 3
          or has_bit(result, last - 1)
          or has_bit(result, last - 2)
          or has_bit(result, last - 3))
    }
  } by bits

  claim every last in 0..64 {
    every k in 0..64 {
      if k < last and has_bit(result, last) { has_bit(result, k) == has_bit(stoppers, k) }
    }
  } by bits

  ends = if count < 64 { stoppers & ((u64(1) << count) - 1) } else { stoppers }
  too_long = ~ends & (~ends >> 1) & (~ends >> 2)
  ends & (too_long -% 1) & ~too_long
}

// Returns the rank of the short code that ends with the block's byte `last`.
inline fn short_rank(seconds: [u32; 256], thirds: [u32; 256], block: Block, last: Size) -> Int {
  require last < 64

  claim result
    == block[last + 2]
      + seconds[block[last + 1]]
      + if seconds[block[last + 1]] == 0 { 0 } else { thirds[block[last]] }

  second = seconds[block[last + 1]]
  third = thirds[block[last]] & (0 -% u32(second != 0))
  Int(block[last + 2]) + second + third
}

// Puts a short token in the buffer, after a space if it needs one, and returns where it ends.
inline fn put_slot(
  slot: [u8],
  shape: Int,
  after_word: Int,
  edit buffer: [u8; buffer_size],
  at: Size,
) -> Size {
  require slot.size == slot_size
  proved require 0 <= shape < 256 and 0 <= after_word <= 1

  claim result <= buffer.size
  claim buffer[..result]
    == (old buffer)[..at]
      + (if after_word == 1 and shape >= 128 { [' '] } else { [] })
      + slot[..shape % 16]

  buffer[at] = ' '
  start = at + ((shape >> 7) & after_word)
  buffer[start..start + slot_size].copy_from(slot)
  start + (shape & 15)
}
