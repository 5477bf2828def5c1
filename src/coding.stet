// Turns whole texts into codes and back. These loops do what `dense.encode` and `dense.decode` do,
// without a branch on the size of each code, which a processor can't predict.
import ./dense { BadCode, Split }
import ./tally
import ./vocabulary { Vocabulary }

// Long texts are coded and decoded in blocks of this many tokens or bytes.
const block_size = 1024

// The code of each token id. A code of up to 7 bytes has its size in the top byte. A longer one
// has a 0 there, and its rank below.
pub type Encoder { split: Split, codes: List<u64> }

// `ranks` has the rank of each id.
pub fn Encoder.new(split: Split, ranks: [u32]) -> Encoder {
  var codes = ranks.map(rank => packed_code(split, rank))
  if edit codes.get(tally.escape) is some(code) { code = 0 }
  Encoder { split, codes }
}

inline fn packed_code(split: Split, rank: u32) -> u64 {
  (stoppers, continuers) = (u32(split), u32(256 - split))
  var code = u64(rank % stoppers), size = u64(1), number = rank / stoppers
  while number > 0 {
    if size == 7 { return u64(rank) }
    code = (code << 8) | u64(stoppers + (number - 1) % continuers)
    number = (number - 1) / continuers
    size += 1
  }

  code | (size << 56)
}

// Appends the codes of a text's tokens.
pub fn Encoder.encode(self, ids: tally.Ids, edit out: List<u8>) {
  var buffer = [u8(0); 8 * block_size], escapes = 0
  for block in ids.short.chunks(block_size) {
    var at: Size = 0
    for id in block {
      var code = @codes[id]
      if code >> 56 == 0 {
        if id == tally.escape {
          code = @codes[ids.escaped[escapes]]
          escapes += 1
        }

        if code >> 56 == 0 {
          out.extend(buffer[..at])
          out.extend(dense.encode(@split, Int(code)))
          at = 0
        }
      }

      buffer.store_le64(at, code)
      at += Int(code >> 56)
    }

    out.extend(buffer[..at])
  }
}

// Returns the text that the codes stand for, with the spaces between its words put back.
pub fn decode(split: Split, vocabulary: Vocabulary, coded: [u8]) -> List<u8> {
  var out = List.filled(3 * coded.size + 1, u8(0)), at: Size = 0, after_word = false
  var ranks = [0; block_size], number = 0
  for block in coded.chunks(block_size) {
    count = decode_ranks(split, vocabulary.size(), block, edit number, edit ranks)
    for rank in ranks[..count] {
      if rank >= vocabulary.size() { fail BadCode {} }
      is_word = vocabulary.is_word[rank]
      out[at] = ' '
      at = vocabulary.copy_to(rank, edit out, at + Int(is_word & after_word))
      after_word = is_word
    }
  }

  if number > 0 { fail BadCode {} }
  out.truncate(at)
  out
}

// Stores the rank of each code that ends in the block, and returns how many there are. `number`
// carries the continuers of an unfinished code from one block to the next.
inline fn decode_ranks(
  split: Split,
  limit: Size,
  block: [u8],
  edit number: Int,
  edit ranks: [Int],
) -> Size {
  var count: Size = 0
  for byte in block {
    ranks[count] = number * split + byte
    count += Int(byte < split)
    number = after_byte(split, number, byte)
    if number > limit { fail BadCode {} }
  }

  count
}

// Adds a continuer to the number that those before it stand for. A stopper resets it to 0.
inline fn after_byte(split: Split, number: Int, byte: u8) -> Int {
  (number * (256 - split) + (byte - split) + 1) & (Int(byte < split) - 1)
}
