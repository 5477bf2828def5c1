// Turns whole texts into codes and back. These loops do what `dense.encode` and `dense.decode` do,
// without a branch on the size of each code, which a processor can't predict.
import ./dense { Split }
import ./tally
import ./vocabulary { Vocabulary, slot_size }

// Long texts are coded in blocks of this many tokens.
const block_size = 1024

// The code of each token id. A code of up to 7 bytes has its size in the top byte. A longer one
// has a 0 there, and its rank below.
pub type Encoder { split: Split, codes: List<u64> }

// `ranks` has the rank of each id.
pub fn Encoder.new(split: Split, ranks: [u32]) -> Encoder {
  var codes = ranks.map(rank => packed_code(split, rank))
  if edit codes.get(tally.escape) is some(code) { code = 0 }
  Encoder { split, codes }
}

inline fn packed_code(split: Split, rank: u32) -> u64 {
  (stoppers, continuers) = (u32(split), u32(256 - split))
  var code = u64(rank % stoppers), size = u64(1), number = rank / stoppers
  while number > 0 {
    if size == 7 { return u64(rank) }
    code = (code << 8) | u64(stoppers + (number - 1) % continuers)
    number = (number - 1) / continuers
    size += 1
  }

  code | (size << 56)
}

// Appends the codes of a text's tokens.
pub fn Encoder.encode(self, ids: tally.Ids, edit out: List<u8>) {
  var buffer = [u8(0); 8 * block_size], escapes = 0
  for block in ids.short.chunks(block_size) {
    var at: Size = 0
    for id in block {
      var code = @codes[id]
      if code >> 56 == 0 {
        if id == tally.escape {
          code = @codes[ids.escaped[escapes]]
          escapes += 1
        }

        if code >> 56 == 0 {
          out.extend(buffer[..at])
          out.extend(dense.encode(@split, Int(code)))
          at = 0
        }
      }

      buffer.store_le64(at, code)
      at += Int(code >> 56)
    }

    out.extend(buffer[..at])
  }
}

// Codes are decoded this many bytes at a time, into a buffer that has room for any short tokens.
const run_size = 128
const buffer_size = (run_size + 1) * slot_size

// Turns a series of codes into text.
pub type Decoder {
  split: Split,
  is_after_word: Bool = false,
  buffer: [u8; buffer_size] = [0; buffer_size],
}

pub fn Decoder.new(split: Split) -> Decoder { Decoder { split } }

// The next token doesn't follow on from the last one.
pub fn Decoder.restart(edit self) { @is_after_word = false }

pub fn Decoder.put(edit self, token: [u8], is_word: Bool, edit out: List<u8>) {
  if is_word and @is_after_word { out.push(' ') }
  out.extend(token)
  @is_after_word = is_word
}

// Appends the tokens of the codes from `from` on, for as long as they're short and are in `words`.
// Returns where the first code that's left starts.
pub simd fn Decoder.decode_run(
  edit self,
  words: Vocabulary,
  coded: [u8],
  from: Size,
  edit out: List<u8>,
) -> Size {
  (split, slots) = (@split, words.slots[..words.size * slot_size])
  var number = 0, after_word = Int(@is_after_word), at = from, is_stuck = false
  while at < coded.size and not is_stuck {
    var size: Size = 0
    end = min(at + run_size, coded.size)
    while at < end {
      // A continuer goes through the same steps as a stopper, and writes nothing that's kept.
      byte = coded[at]
      stopper_mask = -Int(byte < split)
      rank = number * split + byte
      place = (rank & stopper_mask) * slot_size
      if number > words.size or place + slot_size > slots.size { break }
      slot = slots[place..place + slot_size]
      shape = Int(slot[slot_size - 1]) & stopper_mask
      if (shape & 15) | ~stopper_mask == 0 { break }
      is_word = shape >> 7
      @buffer[size] = ' '
      size += is_word & after_word
      @buffer[size..size + slot_size].copy_from(slot)
      size += shape & 15
      after_word = (after_word & ~stopper_mask) | is_word
      number = (number * (256 - split) + (byte - split) + 1) & ~stopper_mask
      at += 1
    }

    out.extend(@buffer[..size])
    is_stuck = at < end
  }

  @is_after_word = after_word == 1
  if number > 0 { from + dense.code_start(split, coded[from..], at - from) } else { at }
}
