// The (s,c)-dense code, which gives each rank a code of whole bytes.
//
// The byte values below a chosen split are stoppers, and the others are continuers. A code is any
// number of continuers and then one stopper. Every such sequence is the code of a rank, and the
// shortest go to the lowest ranks. With 200 stoppers, the codes begin:
//
//   rank 0   [0]         rank 200   [200, 0]         rank 11,400   [200, 200, 0]
//   rank 199 [199]       rank 400   [201, 0]

part proofs/dense

import masks

// How many of the 256 byte values are stoppers.
pub type Split = Int where 1 <= it <= 256

// How many items a list in memory can have.
pub type Count = Int where 0 <= it <= 1 << 48

// The coded text has a code that's cut short, or that no token has.
pub data BadCode {}

// The continuers count in base 256 - split, with digits that start from 1 and not from 0.
pub spec fn continuers(split: Split, number: Int) -> [u8] {
  if number <= 0 or split == 256 { return [] }
  base = 256 - split
  continuers(split, (number - 1) / base) + [u8.wrap(split + (number - 1) % base)]
}

pub spec fn code_of(split: Split, rank: Int) -> [u8] {
  continuers(split, rank / split) + [u8.wrap(rank % split)]
}

// With no continuers, there are only 256 codes.
pub spec fn has_code(split: Split, rank: Int) -> Bool { 0 <= rank and (split < 256 or rank < 256) }

// The codes of some ranks, one after another.
pub spec fn codes_of(split: Split, ranks: [Int]) -> [u8] {
  last = ranks.last() else return []
  codes_of(split, ranks[..ranks.size - 1]) + code_of(split, last)
}

pub spec fn is_coded_as(split: Split, ranks: [Int], coded: [u8]) -> Bool {
  coded == codes_of(split, ranks) and every rank in ranks { has_code(split, rank) }
}

// What the continuers just before `at` count up to.
pub spec fn number_before(split: Split, coded: [u8], at: Int) -> Int {
  claim result >= 0

  if not (0 < at <= coded.size) or coded[at - 1] < split { return 0 }
  number_before(split, coded, at - 1) * (256 - split) + (coded[at - 1] - split) + 1
}

// The rank of the code whose stopper is at `last`.
pub spec fn rank_ending_at(split: Split, coded: [u8], last: Int) -> Int {
  number_before(split, coded, last) * split + (coded.get(last) else 0)
}

// What coded text means: the ranks of the codes whose last bytes are in `from..to`.
pub spec fn ranks_in(split: Split, coded: [u8], from: Int, to: Int) -> [Int] {
  if not (0 <= from < to <= coded.size) { return [] }
  earlier = ranks_in(split, coded, from, to - 1)
  if coded[to - 1] < split { earlier + [rank_ending_at(split, coded, to - 1)] } else { earlier }
}

// Any ranks are read back from their codes.
pub proof fn codes_read_back(split: Split, ranks: [Int]) {
  require every rank in ranks { has_code(split, rank) }

  claim ranks_in(split, codes_of(split, ranks), 0, codes_of(split, ranks).size) == ranks

  reads_back_at(split, ranks, codes_of(split, ranks), 0)
}

pub fn encode(split: Split, rank: Size) -> List<u8> {
  require split < 256 or rank < 256

  claim result == code_of(split, rank)

  // A code's last byte is a stopper, and no other is.
  claim result.size > 0 and result[result.size - 1] < split
  claim every i in 0..result.size - 1 { result[i] >= split }

  var code: List<u8> = [u8(rank % split)], number = rank / split
  while number > 0 {
    invariant continuers(split, number) + code == code_of(split, rank)

    code.insert(0, u8(split + (number - 1) % (256 - split)))
    number = (number - 1) / (256 - split)
  }

  code
}

// Returns the rank whose code starts at `at`, and where that code ends. Returns none if the code is
// cut short, or its rank isn't below `ranks`.
pub fn decode(split: Split, ranks: Count, coded: [u8], at: Size) -> (Size, Size)? {
  require at <= coded.size

  claim if result is some((rank, end)) {
    rank < ranks
      and has_code(split, rank)
      and at < end <= coded.size
      and coded[at..end] == code_of(split, rank)
  }

  // It refuses no other code.
  claim if is_code_start(split, coded, at) {
    every last in at..coded.size {
      if coded[last] < split and are_continuers(split, coded, at, last) {
        if rank_ending_at(split, coded, last) < ranks {
          result is some((rank, end))
            and rank == rank_ending_at(split, coded, last)
            and end == last + 1
        } else {
          result is none
        }
      }
    }
  }

  var number = 0
  for i in at..coded.size {
    invariant 0 <= number <= ranks and coded[at..i] == continuers(split, number)
    invariant every k in at..i { coded[k] >= split }
    invariant if is_code_start(split, coded, at) { number == number_before(split, coded, i) }

    byte = Int(coded[i])
    if byte < split {
      rank = number * split + byte
      return if rank < ranks { (rank, i + 1) } else { none }
    }

    number = number * (256 - split) + (byte - split) + 1
    if number >= ranks {
      prove every last in i + 1..coded.size {
        if are_continuers(split, coded, at, last) {
          rank_ending_at(split, coded, last) >= number_before(split, coded, i + 1)
        }
      }

      return none
    }
  }

  none
}

pub spec fn are_continuers(split: Split, coded: [u8], from: Int, to: Int) -> Bool {
  0 <= from and to <= coded.size and every i in from..to { coded[i] >= split }
}

// No two ranks share a code, so a code can only be decoded as the rank that it was made for.
pub proof fn codes_differ(split: Split, a: Size, b: Size) {
  require split < 256 or max(a, b) < 256

  claim if code_of(split, a) == code_of(split, b) { a == b }

  continuers_differ(split, a / split, b / split)
}

proof fn continuers_differ(split: Split, a: Int, b: Int) {
  require a >= 0, b >= 0

  claim if split < 256 and continuers(split, a) == continuers(split, b) { a == b }

  if split < 256 and a > 0 and b > 0 {
    continuers_differ(split, (a - 1) / (256 - split), (b - 1) / (256 - split))
  }
}

// Returns where the ranks with codes of each size start and end, among the first `count`.
pub fn rank_ranges(split: Split, count: Size) -> List<(Size, Size)> {
  require split < 256 or count <= 256

  claim are_rank_ranges(split, result, count)

  // The continuers of the next range's codes stand for the numbers in `first..next`.
  spec var first = 0
  spec var next = 1
  var ranges = List<(Size, Size)>(), start: Size = 0, codes: Int = split
  while start < count {
    invariant 0 <= first <= next and next == first * (256 - split) + 1
    invariant if start < count {
      start == first * split and codes == (next - first) * split and codes > 0
    }

    invariant every number in first..next { continuers(split, number).size == ranges.size }

    end = min(start + codes, count)
    prove every rank in start..end { code_of(split, rank).size == ranges.size + 1 }
    ranges.push((start, end))
    spec first = next
    spec next = next * (256 - split) + 1
    (start, codes) = (end, (end - start) * (256 - split))
  }

  ranges
}

// The ranges go from 0 to `count` with no gap, and each has codes a byte longer than the last's.
pub spec fn are_rank_ranges(split: Split, ranges: [(Size, Size)], count: Int) -> Bool {
  count == start_of_range(ranges, ranges.size) and every i, (start, end) in ranges {
    start == start_of_range(ranges, i)
      and start < end <= count
      and every rank in start..end { code_of(split, rank).size == i + 1 }
  }
}

pub spec fn start_of_range(ranges: [(Size, Size)], i: Int) -> Int {
  if ranges.get(i - 1) is some((_, end)) { end } else { 0 }
}

// A code starts at the start of the text, and after each stopper.
pub fn is_code_start(split: Split, coded: [u8], at: Size) -> Bool {
  require at <= coded.size

  at == 0 or coded[at - 1] < split
}

// Returns the start of the code that the byte at `at` is part of.
pub fn code_start(split: Split, coded: [u8], at: Size) -> Size {
  require at <= coded.size

  claim result <= at and is_code_start(split, coded, result)
  claim every i in result..at { coded[i] >= split }

  var start = at
  while not is_code_start(split, coded, start) { start -= 1 }
  start
}

// Returns the first place, from `from` on, where a code starts and the bytes are `wanted`. Nothing
// is decoded. The bytes alone aren't enough, since a short code is also the end of longer ones.
pub simd fn find(split: Split, coded: [u8], wanted: [u8], from: Size) -> Size? {
  claim if result is some(at) { from <= at and is_match(split, coded, wanted, at) }
  claim every skipped in from..(result else coded.size + 1) {
    not is_match(split, coded, wanted, skipped)
  }

  // Comparing a long phrase afresh at each place could take quadratic time.
  if not (0 < wanted.size <= 32) { return find_plainly(split, coded, wanted, from) }

  // Two bytes in a row are tested at 63 places at once, which rules out nearly all of them.
  second = telling_byte(split, wanted)
  var next = from
  while next + 64 + wanted.size <= coded.size {
    invariant from <= next
      and every skipped in from..next { not is_match(split, coded, wanted, skipped) }

    places = possible_places(coded, wanted, second, next)
    if first_match(split, coded, wanted, next, places) is some(at) { return at }
    next += 63
  }

  find_plainly(split, coded, wanted, next)
}

// Has a bit for each place from `start` on that has the phrase's byte `second` and the one before.
inline fn possible_places(coded: [u8], wanted: [u8], second: Size, start: Size) -> u64 {
  require second < wanted.size, start + 64 + wanted.size <= coded.size

  claim every k in 0..63 {
    if appears_at(coded, wanted, start + k) { has_bit(result, k) }
  }

  first = max(second - 1, 0)
  (first_byte, second_byte) = (wanted[first], wanted[second])
  block = coded[start + first..start + first + 64]
  firsts = masks.bitmask_x64(k => block[k] == first_byte)
  seconds = masks.bitmask_x64(k => block[k] == second_byte)
  with_seconds(firsts, seconds, second - first)
}

inline fn with_seconds(firsts: u64, seconds: u64, apart: Int) -> u64 {
  require 0 <= apart <= 1

  claim every k in 0..63 {
    has_bit(result, k) == (has_bit(firsts, k) and has_bit(seconds, k + apart))
  }

  firsts & (seconds >> apart)
}

// Returns the first of the places, counted from `start`, that has a match.
inline fn first_match(split: Split, coded: [u8], wanted: [u8], start: Size, places: u64) -> Size? {
  require start + 64 <= coded.size

  claim if result is some(at) {
    start <= at < start + 64 and is_match(split, coded, wanted, at)
  }

  claim every at in start..(result else start + 64) {
    not (has_bit(places, at - start) and is_match(split, coded, wanted, at))
  }

  var left = places
  while left != 0 {
    invariant every i in start..start + 64 {
      if has_bit(places, i - start) and is_match(split, coded, wanted, i) {
        has_bit(left, i - start)
      }
    }

    at = start + masks.first_set_bit(left)
    if is_code_start(split, coded, at) and coded[at..].starts_with(wanted) { return at }
    left = masks.clear_first_set_bit(left)
  }

  none
}

// The longer a code, the rarer its token. So this picks the end of a long code if there is one.
inline fn telling_byte(split: Split, wanted: [u8]) -> Size {
  require wanted.size > 0

  claim result < wanted.size

  var chosen: Size = wanted.size - 1, longest = 0, run = 0
  for i, byte in wanted {
    if run > longest { (chosen, longest) = (i, run) }
    run = if byte < split { 0 } else { run + 1 }
  }

  chosen
}

fn find_plainly(split: Split, coded: [u8], wanted: [u8], from: Size) -> Size? {
  claim if result is some(at) { from <= at and is_match(split, coded, wanted, at) }
  claim every skipped in from..(result else coded.size + 1) {
    not is_match(split, coded, wanted, skipped)
  }

  var next = from
  while next <= coded.size {
    at = next + try coded[next..].find_bytes(wanted)
    if is_code_start(split, coded, at) { return at }
    next = at + 1
  }

  none
}

pub spec fn is_match(split: Split, coded: [u8], wanted: [u8], at: Int) -> Bool {
  0 <= at <= coded.size and appears_at(coded, wanted, at) and (at == 0 or coded[at - 1] < split)
}

// In a text made of real codes, what comes before a match is a whole number of those codes.
pub proof fn no_match_starts_inside_a_code(split: Split, ranks: [Int], wanted: [u8], at: Int) {
  require is_match(split, codes_of(split, ranks), wanted, at)

  claim any count in 0..ranks.size + 1 { at == codes_of(split, ranks[..count]).size }

  if at < codes_of(split, ranks).size {
    earlier = ranks[..ranks.size - 1]
    only_continuers(split, ranks[ranks.size - 1] / split)
    no_match_starts_inside_a_code(split, earlier, [], at)
  }
}

// The codes of a phrase match at a text's code number `i` just where its ranks are the next ones.
pub proof fn codes_match_as_ranks_do(split: Split, text: [Int], phrase: [Int], i: Int) {
  require 0 <= i <= text.size,
    every rank in text { has_code(split, rank) },
    every rank in phrase { has_code(split, rank) }

  claim is_match(
    split,
    codes_of(split, text),
    codes_of(split, phrase),
    codes_of(split, text[..i]).size,
  ) == (i + phrase.size <= text.size and text[i..i + phrase.size] == phrase)

  (coded, at) = (codes_of(split, text), codes_of(split, text[..i]).size)
  cut_between_codes(split, text, i)
  if is_match(split, coded, codes_of(split, phrase), at) {
    reads_back_at(split, phrase, coded, at)
    ranks_join(split, coded, at, at + codes_of(split, phrase).size, coded.size)
  } else if i + phrase.size <= text.size and text[i..i + phrase.size] == phrase {
    codes_join(split, phrase, text[i + phrase.size..])
  }
}
