// Turns whole texts into codes and back. These loops do what `dense.encode` and `dense.decode` do,
// without a branch on the size of each code, which a processor can't predict.
import ./dense { Split }
import ./vocabulary { Vocabulary }

// Coded text is decoded in blocks of this many bytes, and an archive counts the lines of each.
pub const block_size = 1024

// The coded text has a code that's cut short, or that no token has.
pub type BadCode {}

// The code of each token id.
pub type Encoder { split: Split, ranks: List<Size>, short_codes: List<u64> }

// `ranked_ids` has every id once, in order of rank.
pub fn Encoder.new(split: Split, ranked_ids: [Int]) -> Encoder {
  var ranks = List<Size>.filled(ranked_ids.size, 0)
  var short_codes = List.filled(ranked_ids.size, u64(0))
  for rank, id in ranked_ids {
    ranks[id] = rank

    // A short code has its size in the top byte. One that doesn't fit below that is left as 0.
    code = dense.encode(split, rank)
    if code.size < 8 {
      short_codes[id] = code.load_le64_padded() | (u64(code.size) << 56)
    }
  }

  Encoder { split, ranks, short_codes }
}

pub fn Encoder.encode(self, ids: [u32]) -> List<u8> {
  var out = List<u8>(), at: Size = 0
  for id in ids {
    if at + 8 > out.size { out.grow_to(at + 4096, 0) }
    code = @short_codes[id]
    if code == 0 {
      out.truncate(at)
      out.extend(dense.encode(@split, @ranks[id]))
      at = out.size
    } else {
      out.store_le64(at, code)
      at += Int(code >> 56)
    }
  }

  out.truncate(at)
  out
}

// Returns the text that the codes stand for, with the spaces between its words put back.
pub fn decode(split: Split, vocabulary: Vocabulary, coded: [u8]) -> List<u8> {
  var out = List.filled(3 * coded.size + 1, u8(0)), at: Size = 0, after_word = false
  var ranks = [0; block_size], number = 0
  for block in coded.chunks(block_size) {
    count = decode_ranks(split, vocabulary.size(), block, edit number, edit ranks)
    for rank in ranks[..count] {
      if rank >= vocabulary.size() { fail BadCode {} }
      is_word = vocabulary.is_word[rank]
      out[at] = ' '
      at = vocabulary.copy_to(rank, edit out, at + Int(is_word & after_word))
      after_word = is_word
    }
  }

  if number > 0 { fail BadCode {} }
  out.truncate(at)
  out
}

// Returns the number of newlines before the start of each block. A code belongs to the block that
// its last byte is in.
pub fn line_marks(split: Split, vocabulary: Vocabulary, coded: [u8]) -> List<Size> {
  var marks: List<Size> = [0], ranks = [0; block_size], number = 0
  for block in coded[..coded.size - coded.size % block_size].chunks(block_size) {
    count = decode_ranks(split, vocabulary.size(), block, edit number, edit ranks)
    marks.push(marks[marks.size - 1] + ranks[..count].sum(rank => vocabulary.newlines[rank]))
  }

  marks
}

// Passes over whole codes, and stops before the one that would bring the count of newlines to
// `limit`. Returns how many bytes and how many newlines it passed.
pub fn skip(split: Split, vocabulary: Vocabulary, coded: [u8], limit: Int) -> (Size, Int) {
  newlines = vocabulary.newlines[..]
  var passed = 0, number = 0
  for at, byte in coded {
    stopper_mask = -Int(byte < split)
    rank = (number * split + byte) & stopper_mask
    number = after_byte(split, number, byte)
    if rank >= newlines.size or number > newlines.size { fail BadCode {} }
    total = passed + (newlines[rank] & stopper_mask)
    if total >= limit { return (dense.code_start(split, coded, at), passed) }
    passed = total
  }

  if number > 0 { fail BadCode {} }
  (coded.size, passed)
}

// Stores the rank of each code that ends in the block, and returns how many there are. `number`
// carries the continuers of an unfinished code from one block to the next.
inline fn decode_ranks(
  split: Split,
  limit: Size,
  block: [u8],
  edit number: Int,
  edit ranks: [Int],
) -> Size {
  var count: Size = 0
  for byte in block {
    ranks[count] = number * split + byte
    count += Int(byte < split)
    number = after_byte(split, number, byte)
    if number > limit { fail BadCode {} }
  }

  count
}

// Adds a continuer to the number that those before it stand for. A stopper resets it to 0.
inline fn after_byte(split: Split, number: Int, byte: u8) -> Int {
  (number * (256 - split) + (byte - split) + 1) & (Int(byte < split) - 1)
}
