// Counts the newlines in coded text without decoding it. Few tokens have one, so a few tests on 64
// bytes at a time rule out nearly every other code.
part proofs/breaks

import masks
import ./dense { Split, ranks_in }

// Coded text is divided into blocks of this many bytes, and an archive counts the lines of each.
pub const block_size = 1024

// A token that has newlines.
pub data Break { rank: Size, newlines: Size }

pub type Breaks {
  pub readonly split: Split,
  token_count: dense.Count,
  // These are in order of rank.
  pub readonly all: List<Break>,
  // The newlines of each code of one byte.
  short: [Size; 256],
  limits: Limits,
  // This is `short` again, if no break of one byte is above 14 or has over 3 newlines.
  small_counts: [u8; 16]?,
}
  claim are_in_order(@all) and is_table_of(@split, @all, @short) and @limits.cover(@split, @all)
  claim if @small_counts is some(counts) { are_small_counts(@limits, @short, counts) }

type Limits {
  // No break of one byte is above this.
  max_short: u8 = 0,
  // No longer break has a byte above the first of these just before its stopper, or a stopper
  // above the second.
  max_continuer: u8 = 0,
  max_stopper: u8 = 0,
}

// How many newlines the token with this rank has.
pub spec fn newlines_of(all: [Break], rank: Int) -> Int {
  claim result >= 0
  claim result == 0 or any each_one in all { each_one.rank == rank and each_one.newlines == result }

  last = all.last() else return 0
  if last.rank == rank { last.newlines } else { newlines_of(all[..all.size - 1], rank) }
}

// How many newlines the codes whose last bytes are in `from..to` stand for.
pub spec fn Breaks.newlines_in(self, coded: [u8], from: Int, to: Int) -> Int {
  ranks_in(@split, coded, from, to).sum(rank => newlines_of(@all, rank))
}

pub fn Breaks.new(split: Split, token_count: dense.Count, take all: List<Break>) -> Breaks {
  require every i in 1..all.size { all[i - 1].rank < all[i].rank }

  claim result.split == split and result.all == old all

  var short: [Size; 256] = [0; 256], limits = Limits {}
  for Break { rank, newlines } in all {
    if rank < split {
      short[rank] = newlines
      limits.max_short = max(limits.max_short, u8(rank))
    } else {
      continuer = u8(split + (rank / split - 1) % (256 - split))
      limits.max_continuer = max(limits.max_continuer, continuer)
      limits.max_stopper = max(limits.max_stopper, u8(rank % split))
    }
  }

  var small_counts: [u8; 16]? = none
  if limits.max_short < 15 and short.all(newlines => newlines <= 3) {
    var counts = [u8(0); 16]
    for byte in 0..16 { counts[byte] = u8(short[byte]) }
    small_counts = counts
  }

  Breaks { split, token_count, all, short, limits, small_counts }
}

// Passes over the codes whose last bytes are in `from..to`, and stops before the one that would
// bring the count of newlines to `limit`. Returns where it stopped, and how many newlines it
// passed.
pub simd fn Breaks.skip(self, coded: [u8], from: Size, to: Size, limit: Int) -> (Size, Int) {
  require from <= to <= coded.size, limit > 0

  claim if succeeds {
    (stop, passed) = result
    stop <= to
      and passed == @newlines_in(coded, from, stop)
      and passed < limit
      and (stop == to or @is_stop(coded, stop, to, limit - passed))
  }

  (last_stopper, limits) = (u8(@split - 1), @limits)
  counts = @small_counts else [u8(0); 16]
  var passed = 0, offset: Size = from
  while offset < to {
    invariant from <= offset
      and passed == @newlines_in(coded, from, min(offset, to))
      and 0 <= passed < limit

    var bytes = [u8(0); 64], before = [u8(0); 64]
    if 0 < offset and offset + 64 <= coded.size {
      bytes.copy_from(coded[offset..offset + 64])
      before.copy_from(coded[offset - 1..offset + 63])
    } else {
      padded = padded_block(coded, offset)
      bytes.copy_from(padded[1..])
      before.copy_from(padded[..64])
    }

    spec size = min(to - offset, 64)
    prove is_block_at(coded, offset, size, bytes, before)
    (short, long) = possible_ends(bytes, before, to - offset, last_stopper, limits)
    prove every k in 0..64 { @is_lane_right(coded, offset, size, short, long, k) } by {
      lane_is_right(self, coded, offset, size, bytes, before, short, long, k)
    }

    // Usually the newlines can be added up without a look at each code.
    if long == 0 and @small_counts is not none {
      (ones, twos) = count_bits(bytes, short, counts)
      total = ones.count_ones() + 2 * twos.count_ones()
      prove every k in 0..64 {
        Int(has_bit(ones, k)) + 2 * Int(has_bit(twos, k))
          == if k < size { @newlines_at(coded, offset + k) } else { 0 }
      }

      proof bits_add_up(self, coded, from, offset, size, ones, twos, 64)
      if total < limit - passed {
        passed += total
        offset += 64
        continue
      }
    }

    // The bytes before `next` have been counted.
    spec var next = 0
    var ends = short | long
    while ends != 0 {
      invariant 0 <= next <= size
        and passed == @newlines_in(coded, from, offset + next)
        and 0 <= passed < limit
      invariant every k in 0..64 {
        has_bit(ends, k) == (k >= next and (has_bit(short, k) or has_bit(long, k)))
      }

      bit = masks.first_set_bit(ends)
      last = offset + bit
      proof none_between(self, coded, from, offset, size, short, long, next, bit)
      (start, newlines) = if dense.is_code_start(@split, coded, last) {
        (last, @short[coded[last]])
      } else {
        @long_code_ending_at(coded, last)
      }

      prove newlines == @newlines_at(coded, last)
      proof stop_before_code(self, coded, from, start, last, to)
      if newlines >= limit - passed { return (start, passed) }
      proof one_more_byte(self, coded, from, last)
      passed += newlines
      ends = masks.clear_first_set_bit(ends)
      spec next = bit + 1
    }

    proof none_between(self, coded, from, offset, size, short, long, next, size)
    offset += 64
  }

  (to, passed)
}

// Whether a code starts at `at`, ends by `to`, and has at least so many newlines.
pub spec fn Breaks.is_stop(self, coded: [u8], at: Int, to: Int, newlines: Int) -> Bool {
  dense.is_match(@split, coded, [], at)
    and ranks_in(@split, coded, at, to).first() is some(rank)
    and newlines_of(@all, rank) >= newlines
}

// Has a bit for each of the first `count` bytes that may be a break's whole code, and then one for
// each that may be the last of a longer one.
inline fn possible_ends(
  bytes: [u8; 64],
  before: [u8; 64],
  count: Size,
  last_stopper: u8,
  limits: Limits,
) -> (u64, u64) {
  claim are_possible_ends(bytes, before, min(count, 64), last_stopper, limits, result.0, result.1)

  Limits { max_short, max_continuer, max_stopper } = limits
  in_range = first_bits(count)
  at_start = masks.bitmask_x64(i => before[i] <= last_stopper)
  is_short = masks.bitmask_x64(i => bytes[i] <= max_short)
  is_low = masks.bitmask_x64(i => (bytes[i] <= max_stopper) & (before[i] <= max_continuer))
  (in_range & at_start & is_short, in_range & ~at_start & is_low)
}

inline fn first_bits(count: Size) -> u64 {
  claim every k in 0..64 { has_bit(result, k) == (k < count) }

  if count < 64 { (u64(1) << count) - 1 } else { ~u64(0) }
}

// Returns the low and the high bit of the count for each byte that's in `short`.
inline fn count_bits(bytes: [u8; 64], short: u64, counts: [u8; 16]) -> (u64, u64) {
  claim every k in 0..64 {
    Int(has_bit(result.0, k)) + 2 * Int(has_bit(result.1, k))
      == if has_bit(short, k) { counts[min(bytes[k], 15)] % 4 } else { 0 }
  }

  var newlines = [u8(0); 64]
  for i in 0..64 { newlines[i] = counts[min(bytes[i], 15)] }
  (
    short & masks.bitmask_x64(i => newlines[i] & 1 != 0),
    short & masks.bitmask_x64(i => newlines[i] & 2 != 0),
  )
}

// Returns the byte before `at` and the 64 from there on, with a stopper for any that's missing.
fn padded_block(coded: [u8], at: Size) -> [u8; 65] {
  var block = [u8(0); 65]
  if at > 0 { block[0] = coded[at - 1] }
  rest = coded[at..].first_items(64)
  block[1..1 + rest.size].copy_from(rest)
  block
}

// Returns where the code starts, and how many newlines its token has.
fn Breaks.long_code_ending_at(self, coded: [u8], last: Size) -> (Size, Size) {
  proved require last < coded.size and coded[last] < @split

  claim if succeeds {
    (start, newlines) = result
    start <= last
      and dense.is_code_start(@split, coded, start)
      and dense.are_continuers(@split, coded, start, last)
      and newlines == @newlines_at(coded, last)
  }

  start = dense.code_start(@split, coded, last)
  (rank, _) = dense.decode(@split, @token_count, coded, start) else fail dense.BadCode {}
  proof found_by_rank(@all)
  found = @all.get(@all.partition_point(each_one => each_one.rank < rank))
  (start, if found is some(next) and next.rank == rank { next.newlines } else { 0 })
}

// Returns how many lines end in each whole block. A code belongs to the block of its last byte.
pub fn Breaks.count_by_block(self, coded: [u8]) -> List<Int> {
  claim if succeeds {
    result.size == coded.size / block_size
      and every block, count in result { @is_count_of_block(coded, block, count) }
  }

  var counts = List<Int>()
  for block in 0..coded.size / block_size {
    (start, end) = (block * block_size, (block + 1) * block_size)
    (stop, newlines) = @skip(coded, start, end, Int.max_value())
    if stop != end { panic("no text has so many lines") }
    counts.push(newlines)
  }

  counts
}

pub spec fn Breaks.is_count_of_block(self, coded: [u8], block: Int, count: Int) -> Bool {
  count == @newlines_in(coded, block * block_size, (block + 1) * block_size)
}
