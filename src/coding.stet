// Turns whole texts into codes and back. These loops do what `dense.encode` and `dense.decode` do,
// without a branch on the size of each code, which a processor can't predict.
import masks
import ./dense { Split }
import ./tally
import ./vocabulary { Vocabulary, slot_size }

// Long texts are coded in blocks of this many tokens.
const block_size = 1024

// Returns the codes of up to 3 bytes among the first `count`, each with its size in the top byte.
pub fn short_codes(split: Split, count: Size) -> List<u32> {
  var codes = List<u32>()
  codes.reserve(count + split)
  for first in 0..count by split {
    code = dense.encode(split, first)
    if code.size > 3 { break }
    shape = u32(code.load_le64_padded()) | (u32(code.size) << 24)
    for stopper in 0..split { codes.push(shape | (u32(stopper) << (8 * (code.size - 1)))) }
  }

  codes
}

// The short code of each token id, or 0 if it has none. The ranks are kept only if some have none.
pub type Encoder { split: Split, codes: List<u32>, ranks: List<u32> }

pub fn Encoder.new(split: Split, take ranks: List<u32>, codes_by_rank: [u32]) -> Encoder {
  kept = if (ranks.max() else 0) < codes_by_rank.size { List<u32>() } else { copy ranks }
  var codes = ranks
  for edit code in codes { code = codes_by_rank.get(code) else 0 }
  if edit codes.get(tally.escape) is some(code) { code = 0 }
  Encoder { split, codes, ranks: kept }
}

// A code is stored as 4 bytes, whatever its size.
type Buffer = [u8; 3 * block_size + 1]

// Appends the codes of a text's tokens.
pub fn Encoder.encode(self, ids: tally.Ids, edit out: List<u8>) {
  var buffer: Buffer = [0; 3 * block_size + 1], escapes = 0
  for id in ids.escaped.first_items(block_size) { @codes.prefetch(id) }
  for block in ids.short.chunks(block_size) {
    var done: Size = 0, size: Size = 0
    loop {
      (done, size) = encode_run(@codes, block, done, edit buffer, size)
      if done == block.size { break }
      id = if block[done] == tally.escape { ids.escaped[escapes] } else { u32(block[done]) }
      escapes += Int(block[done] == tally.escape)
      done += 1
      if @codes[id] != 0 {
        buffer.store_le32(size, @codes[id])
        size += Int(@codes[id] >> 24)
      } else {
        out.extend(buffer[..size])
        out.extend(dense.encode(@split, @ranks[id]))
        size = 0
      }
    }

    out.extend(buffer[..size])
  }
}

// Codes the ids from `from` on, until one has no short code. Returns where that one is, and where
// the codes end in the buffer.
simd fn encode_run(
  codes: [u32],
  ids: [u16],
  from: Size,
  edit buffer: Buffer,
  start: Size,
) -> (Size, Size) {
  require from <= ids.size <= block_size, start <= 3 * from

  var at = start
  for i in from..ids.size {
    code = codes[ids[i]]
    if code == 0 { return (i, at) }
    buffer.store_le32(at, code)
    at += Int(code >> 24)
  }

  (ids.size, at)
}

// Codes are decoded 64 bytes at a time, into a buffer that has room for any short tokens.
const buffer_size = 65 * slot_size

// Turns a series of codes into text.
pub type Decoder {
  split: Split,
  // What a byte adds to the rank of a code, when it's one or two before the stopper.
  seconds: [u32; 256] = [0; 256],
  thirds: [u32; 256] = [0; 256],
  is_after_word: Bool = false,
  buffer: [u8; buffer_size] = [0; buffer_size],
}

pub fn Decoder.new(split: Split) -> Decoder {
  var decoder = Decoder { split }
  for byte in split..256 {
    decoder.seconds[byte] = u32((byte - split + 1) * split)
    decoder.thirds[byte] = u32((byte - split + 1) * split * (256 - split))
  }

  decoder
}

// The next token doesn't follow on from the last one.
pub fn Decoder.restart(edit self) { @is_after_word = false }

pub fn Decoder.put(edit self, token: [u8], is_word: Bool, edit out: List<u8>) {
  if is_word and @is_after_word { out.push(' ') }
  out.extend(token)
  @is_after_word = is_word
}

// Appends the tokens of the codes in `from..to`, for as long as they have codes of up to 3 bytes,
// are short and are in `words`. Returns where the first code that's left starts.
pub simd fn Decoder.decode_run(
  edit self,
  words: Vocabulary,
  coded: [u8],
  from: Size,
  to: Size,
  edit out: List<u8>,
) -> Size {
  require from <= to <= coded.size

  (last_stopper, slots) = (u8(@split - 1), words.slots[..words.size * slot_size])
  var at = from, after_word = Int(@is_after_word)
  while at < to {
    // Two stoppers go before the block, so that every code can be read as three bytes.
    var block = [u8(0); 66]
    if at + 64 <= coded.size {
      block[2..].copy_from(coded[at..at + 64])
    } else {
      block[2..2 + coded.size - at].copy_from(coded[at..])
    }

    // This leaves a bit for each stopper that's before `to`, and before any three continuers.
    var ends = masks.bitmask_x64(i => block[2 + i] <= last_stopper)
    if to - at < 64 { ends &= (u64(1) << (to - at)) - 1 }
    too_long = ~ends & (~ends >> 1) & (~ends >> 2)
    ends &= (too_long -% 1) & ~too_long
    if ends == 0 { break }

    var left = ends, size: Size = 0
    while left != 0 {
      last = masks.first_set_bit(left)
      second = @seconds[block[last + 1]]
      third = @thirds[block[last]] & (0 -% u32(second != 0))
      place = (Int(block[last + 2]) + second + third) * slot_size
      if place >= slots.size { break }
      shape = Int(slots[place + slot_size - 1])
      if shape & 15 == 0 { break }
      @buffer[size] = ' '
      size += (shape >> 7) & after_word
      @buffer[size..size + slot_size].copy_from(slots[place..place + slot_size])
      size += shape & 15
      after_word = shape >> 7
      left = masks.clear_first_set_bit(left)
    }

    out.extend(@buffer[..size])
    at += (ends ^ left).bit_width()
    if left != 0 { break }
  }

  @is_after_word = after_word == 1
  at
}
