// Counts the newlines in coded text without decoding it. Few tokens have one, so two tests on 64
// bytes at a time rule out nearly every other code.
import masks
import ./dense { Split }

// Coded text is divided into blocks of this many bytes, and an archive counts the lines of each.
pub const block_size = 1024

// A token that has newlines.
pub data Break { rank: Size, newlines: Size }

pub type Breaks {
  split: Split,
  token_count: dense.Count,
  // These are in order of rank.
  pub readonly all: List<Break>,
  // The newlines of each code of one byte.
  short: [Size; 256] = [0; 256],
  // No break of one byte is above this.
  max_short: u8 = 0,
  // No longer break has a byte above this just before its stopper.
  max_continuer: u8 = 0,
}

pub fn Breaks.new(split: Split, token_count: dense.Count, take all: List<Break>) -> Breaks {
  var breaks = Breaks { split, token_count, all }
  for Break { rank, newlines } in breaks.all {
    if rank < split {
      breaks.short[rank] = newlines
      breaks.max_short = u8(rank)
    } else {
      continuer = u8(split + (rank / split - 1) % (256 - split))
      breaks.max_continuer = max(breaks.max_continuer, continuer)
    }
  }

  breaks
}

// Passes over the codes whose last bytes are in `from..to`, and stops before the one that would
// bring the count of newlines to `limit`. Returns where it stopped, and how many newlines it
// passed.
pub simd fn Breaks.skip(self, coded: [u8], from: Size, to: Size, limit: Int) -> (Size, Int) {
  require from <= to <= coded.size

  var passed = 0
  for offset in from..to by 64 {
    var ends = @possible_ends(coded, offset)
    if to - offset < 64 { ends &= (u64(1) << (to - offset)) - 1 }
    while ends != 0 {
      last = offset + masks.first_set_bit(ends)
      (start, newlines) = if dense.is_code_start(@split, coded, last) {
        (last, @short[coded[last]])
      } else {
        @long_code_ending_at(coded, last)
      }

      if newlines >= limit - passed { return (start, passed) }
      passed += newlines
      ends = masks.clear_first_set_bit(ends)
    }
  }

  (to, passed)
}

// Has a bit for each of the 64 bytes from `offset` that may be the last of a break's code.
inline fn Breaks.possible_ends(self, coded: [u8], offset: Size) -> u64 {
  var bytes = [u8(0); 64], before = [u8(0); 64]
  if 0 < offset and offset + 64 <= coded.size {
    bytes.copy_from(coded[offset..offset + 64])
    before.copy_from(coded[offset - 1..offset + 63])
  } else {
    padded = dense.padded_block(coded, offset)
    bytes.copy_from(padded[1..])
    before.copy_from(padded[..64])
  }

  (max_stopper, max_short, max_continuer) = (u8(@split - 1), @max_short, @max_continuer)
  at_start = masks.bitmask_x64(i => before[i] <= max_stopper)
  short = masks.bitmask_x64(i => bytes[i] <= max_short)
  long = masks.bitmask_x64(i => (bytes[i] <= max_stopper) & (before[i] <= max_continuer))
  (at_start & short) | (~at_start & long)
}

// Returns where the code starts, and how many newlines its token has.
fn Breaks.long_code_ending_at(self, coded: [u8], last: Size) -> (Size, Size) {
  start = dense.code_start(@split, coded, last)
  (rank, _) = dense.decode(@split, @token_count, coded, start) else fail dense.BadCode {}
  found = @all.get(@all.partition_point(each_one => each_one.rank < rank))
  (start, if found is some(next) and next.rank == rank { next.newlines } else { 0 })
}

// Returns how many lines end in each whole block. A code belongs to the block of its last byte.
pub fn Breaks.count_by_block(self, coded: [u8]) -> List<Int> {
  List.filled_by(coded.size / block_size, block => {
    @skip(coded, block * block_size, (block + 1) * block_size, Int.max_value()).1
  })
}
