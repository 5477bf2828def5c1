// Counts the newlines in coded text without decoding it. Few tokens have one, so a few tests on 64
// bytes at a time rule out nearly every other code.
import masks
import ./dense { Split }

// Coded text is divided into blocks of this many bytes, and an archive counts the lines of each.
pub const block_size = 1024

// A token that has newlines.
pub data Break { rank: Size, newlines: Size }

pub type Breaks {
  split: Split,
  token_count: dense.Count,
  // These are in order of rank.
  pub readonly all: List<Break>,
  // The newlines of each code of one byte.
  short: [Size; 256] = [0; 256],
  // No break of one byte is above this.
  max_short: u8 = 0,
  // No longer break has a byte above the first of these just before its stopper, or a stopper
  // above the second.
  max_continuer: u8 = 0,
  max_stopper: u8 = 0,
  // This is `short` again, if no break of one byte is above 14 or has over 3 newlines.
  small_counts: [u8; 16]? = none,
}

pub fn Breaks.new(split: Split, token_count: dense.Count, take all: List<Break>) -> Breaks {
  var breaks = Breaks { split, token_count, all }
  for Break { rank, newlines } in breaks.all {
    if rank < split {
      breaks.short[rank] = newlines
      breaks.max_short = u8(rank)
    } else {
      continuer = u8(split + (rank / split - 1) % (256 - split))
      breaks.max_continuer = max(breaks.max_continuer, continuer)
      breaks.max_stopper = max(breaks.max_stopper, u8(rank % split))
    }
  }

  if breaks.max_short < 15 and breaks.short.all(newlines => newlines <= 3) {
    var counts = [u8(0); 16]
    for byte in 0..16 { counts[byte] = u8(breaks.short[byte]) }
    breaks.small_counts = counts
  }

  breaks
}

// Passes over the codes whose last bytes are in `from..to`, and stops before the one that would
// bring the count of newlines to `limit`. Returns where it stopped, and how many newlines it
// passed.
pub simd fn Breaks.skip(self, coded: [u8], from: Size, to: Size, limit: Int) -> (Size, Int) {
  require from <= to <= coded.size

  (last_stopper, max_short) = (u8(@split - 1), @max_short)
  (max_continuer, max_stopper) = (@max_continuer, @max_stopper)
  counts = @small_counts else [u8(0); 16]
  var passed = 0
  for offset in from..to by 64 {
    var bytes = [u8(0); 64], before = [u8(0); 64]
    if 0 < offset and offset + 64 <= coded.size {
      bytes.copy_from(coded[offset..offset + 64])
      before.copy_from(coded[offset - 1..offset + 63])
    } else {
      padded = padded_block(coded, offset)
      bytes.copy_from(padded[1..])
      before.copy_from(padded[..64])
    }

    // `short` and `long` have a bit for each byte that may be the last of a break's code.
    in_range = if to - offset < 64 { (u64(1) << (to - offset)) - 1 } else { ~u64(0) }
    at_start = masks.bitmask_x64(i => before[i] <= last_stopper)
    short = in_range & at_start & masks.bitmask_x64(i => bytes[i] <= max_short)
    is_low = masks.bitmask_x64(i => (bytes[i] <= max_stopper) & (before[i] <= max_continuer))
    long = in_range & ~at_start & is_low

    // Usually the newlines can be added up without a look at each code.
    if long == 0 and @small_counts is not none {
      var newlines = [u8(0); 64]
      for i in 0..64 { newlines[i] = counts[min(bytes[i], 15)] }
      total = (short & masks.bitmask_x64(i => newlines[i] & 1 != 0)).count_ones()
        + 2 * (short & masks.bitmask_x64(i => newlines[i] & 2 != 0)).count_ones()
      if total < limit - passed {
        passed += total
        continue
      }
    }

    var ends = short | long
    while ends != 0 {
      last = offset + masks.first_set_bit(ends)
      (start, newlines) = if dense.is_code_start(@split, coded, last) {
        (last, @short[coded[last]])
      } else {
        @long_code_ending_at(coded, last)
      }

      if newlines >= limit - passed { return (start, passed) }
      passed += newlines
      ends = masks.clear_first_set_bit(ends)
    }
  }

  (to, passed)
}

// Returns the byte before `at` and the 64 from there on, with a stopper for any that's missing.
fn padded_block(coded: [u8], at: Size) -> [u8; 65] {
  var block = [u8(0); 65]
  if at > 0 { block[0] = coded[at - 1] }
  rest = coded[at..].first_items(64)
  block[1..1 + rest.size].copy_from(rest)
  block
}

// Returns where the code starts, and how many newlines its token has.
fn Breaks.long_code_ending_at(self, coded: [u8], last: Size) -> (Size, Size) {
  start = dense.code_start(@split, coded, last)
  (rank, _) = dense.decode(@split, @token_count, coded, start) else fail dense.BadCode {}
  found = @all.get(@all.partition_point(each_one => each_one.rank < rank))
  (start, if found is some(next) and next.rank == rank { next.newlines } else { 0 })
}

// Returns how many lines end in each whole block. A code belongs to the block of its last byte.
pub fn Breaks.count_by_block(self, coded: [u8]) -> List<Int> {
  List.filled_by(coded.size / block_size, block => {
    @skip(coded, block * block_size, (block + 1) * block_size, Int.max_value()).1
  })
}
