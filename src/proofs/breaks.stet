// Why the masks count the same newlines as a look at each code would.
part of breaks

spec fn are_in_order(all: [Break]) -> Bool {
  every later in 0..all.size {
    every earlier in 0..later { all[earlier].rank < all[later].rank }
  }
}

spec fn is_table_of(split: Split, all: [Break], short: [Size; 256]) -> Bool {
  every byte in 0..split { short[byte] == newlines_of(all, byte) }
}

spec fn Limits.cover(self, split: Split, all: [Break]) -> Bool {
  @max_short < split
    and @max_stopper < split
    and every each_one in all { @allow(split, each_one.rank) }
}

spec fn Limits.allow(self, split: Split, rank: Int) -> Bool {
  if rank < split { return rank <= @max_short }
  split < 256
    and rank % split <= @max_stopper
    and split + (rank / split - 1) % (256 - split) <= @max_continuer
}

spec fn are_small_counts(limits: Limits, short: [Size; 256], counts: [u8; 16]) -> Bool {
  limits.max_short < 15
    and every byte in 0..16 { counts[byte] == short[byte] and counts[byte] <= 3 }
}

// The newlines of the code that ends with this byte, if one does.
spec fn Breaks.newlines_at(self, coded: [u8], at: Int) -> Int {
  if coded.get(at) is some(byte) and byte < @split {
    newlines_of(@all, dense.rank_ending_at(@split, coded, at))
  } else {
    0
  }
}

spec fn is_block_at(
  coded: [u8],
  offset: Int,
  size: Int,
  bytes: [u8; 64],
  before: [u8; 64],
) -> Bool {
  0 <= offset and 0 <= size <= 64 and offset + size <= coded.size and every k in 0..size {
    bytes[k] == coded[offset + k]
      and before[k] == if offset + k == 0 { 0 } else { coded[offset + k - 1] }
  }
}

spec fn are_possible_ends(
  bytes: [u8; 64],
  before: [u8; 64],
  size: Int,
  last_stopper: Int,
  limits: Limits,
  short: u64,
  long: u64,
) -> Bool {
  every k in 0..64 {
    has_bit(short, k) == (k < size and before[k] <= last_stopper and bytes[k] <= limits.max_short)
      and has_bit(long, k)
        == (k < size
          and last_stopper < before[k] <= limits.max_continuer
          and bytes[k] <= limits.max_stopper)
  }
}

// A byte that's in neither mask ends no code that has a newline.
spec fn Breaks.is_lane_right(
  self,
  coded: [u8],
  offset: Int,
  size: Int,
  short: u64,
  long: u64,
  k: Int,
) -> Bool {
  if not (has_bit(short, k) or has_bit(long, k)) {
    return k >= size or @newlines_at(coded, offset + k) == 0
  }

  k < size
    and coded.get(offset + k) is some(byte)
    and byte < @split
    and (has_bit(long, k) or @newlines_at(coded, offset + k) == @short[byte])
}

proof fn lane_is_right(
  breaks: Breaks,
  coded: [u8],
  offset: Int,
  size: Int,
  bytes: [u8; 64],
  before: [u8; 64],
  short: u64,
  long: u64,
  k: Int,
) {
  require is_block_at(coded, offset, size, bytes, before), 0 <= k < 64
  require are_possible_ends(bytes, before, size, breaks.split - 1, breaks.limits, short, long)

  claim breaks.is_lane_right(coded, offset, size, short, long, k)

  (split, at) = (breaks.split, offset + k)
  if k < size and coded[at] < split {
    rank = dense.rank_ending_at(split, coded, at)
    if before[k] >= split { last_two_bytes(split, coded, at) } else { prove rank == coded[at] }
  }
}

proof fn last_two_bytes(split: Split, coded: [u8], last: Int) {
  require 0 < last < coded.size, coded[last] < split <= coded[last - 1]

  claim dense.rank_ending_at(split, coded, last) >= split
  claim dense.rank_ending_at(split, coded, last) % split == coded[last]
  claim split + (dense.rank_ending_at(split, coded, last) / split - 1) % (256 - split)
    == coded[last - 1]
}

proof fn one_more_byte(breaks: Breaks, coded: [u8], from: Int, at: Int) {
  require 0 <= from <= at < coded.size

  claim breaks.newlines_in(coded, from, at + 1)
    == breaks.newlines_in(coded, from, at) + breaks.newlines_at(coded, at)
}

proof fn none_between(
  breaks: Breaks,
  coded: [u8],
  from: Int,
  offset: Int,
  size: Int,
  short: u64,
  long: u64,
  low: Int,
  high: Int,
) {
  require 0 <= from <= offset, 0 <= low <= high <= size <= 64, offset + size <= coded.size
  require every k in 0..64 { breaks.is_lane_right(coded, offset, size, short, long, k) }
  require every k in low..high { not has_bit(short, k) and not has_bit(long, k) }

  claim breaks.newlines_in(coded, from, offset + high)
    == breaks.newlines_in(coded, from, offset + low)

  if low < high {
    none_between(breaks, coded, from, offset, size, short, long, low, high - 1)
    one_more_byte(breaks, coded, from, offset + high - 1)
  }
}

proof fn stop_before_code(breaks: Breaks, coded: [u8], from: Int, start: Int, last: Int, to: Int) {
  require 0 <= from <= last < to <= coded.size, start <= last, coded[last] < breaks.split
  require dense.are_continuers(breaks.split, coded, start, last),
    dense.is_match(breaks.split, coded, [], start)

  claim breaks.newlines_in(coded, from, start) == breaks.newlines_in(coded, from, last)
  claim breaks.is_stop(coded, start, to, breaks.newlines_at(coded, last))

  dense.no_code_ends(breaks.split, coded, start, last)
  if from <= start { dense.ranks_join(breaks.split, coded, from, start, last) }
}

spec fn ones_below(mask: u64, count: Int) -> Int {
  if 0 <= count < 64 { (mask & u64.wrap((1 << count) - 1)).count_ones() } else { mask.count_ones() }
}

proof fn one_more_bit(mask: u64, k: Int) {
  require 0 <= k < 64

  claim ones_below(mask, k + 1) == ones_below(mask, k) + Int(has_bit(mask, k))
}

proof fn bits_add_up(
  breaks: Breaks,
  coded: [u8],
  from: Int,
  offset: Int,
  size: Int,
  ones: u64,
  twos: u64,
  count: Int,
) {
  require 0 <= from <= offset, 0 <= size <= 64, offset + size <= coded.size, 0 <= count <= 64
  require every k in 0..64 {
    Int(has_bit(ones, k)) + 2 * Int(has_bit(twos, k))
      == if k < size { breaks.newlines_at(coded, offset + k) } else { 0 }
  }

  claim breaks.newlines_in(coded, from, offset + min(count, size))
    == breaks.newlines_in(coded, from, offset)
      + ones_below(ones, count)
      + 2 * ones_below(twos, count)

  if count > 0 {
    bits_add_up(breaks, coded, from, offset, size, ones, twos, count - 1)
    one_more_bit(ones, count - 1)
    one_more_bit(twos, count - 1)
    if count <= size { one_more_byte(breaks, coded, from, offset + count - 1) }
  }
}

proof fn found_by_rank(all: [Break]) {
  require are_in_order(all)

  claim every each_one in all { newlines_of(all, each_one.rank) == each_one.newlines }

  if all.size > 0 { found_by_rank(all[..all.size - 1]) }
}

pub proof fn newlines_join(breaks: Breaks, coded: [u8], middle: Int, to: Int) {
  require 0 <= middle <= to <= coded.size

  claim breaks.newlines_in(coded, 0, to)
    == breaks.newlines_in(coded, 0, middle) + breaks.newlines_in(coded, middle, to)

  dense.ranks_join(breaks.split, coded, 0, middle, to)
}
