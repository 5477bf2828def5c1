// Lemmas about reading coded text.
part of dense

pub proof fn only_continuers(split: Split, number: Int) {
  claim every byte in continuers(split, number) { byte >= split }

  if number > 0 and split < 256 { only_continuers(split, (number - 1) / (256 - split)) }
}

pub proof fn ranks_join(split: Split, coded: [u8], from: Int, middle: Int, to: Int) {
  require 0 <= from <= middle <= to <= coded.size

  claim ranks_in(split, coded, from, to)
    == ranks_in(split, coded, from, middle) + ranks_in(split, coded, middle, to)

  if middle < to { ranks_join(split, coded, from, middle, to - 1) }
}

pub proof fn no_code_ends(split: Split, coded: [u8], from: Int, to: Int) {
  require are_continuers(split, coded, from, to)

  claim ranks_in(split, coded, from, to) == []

  if from < to { no_code_ends(split, coded, from, to - 1) }
}

proof fn continuers_read_back(split: Split, coded: [u8], at: Int, number: Int) {
  require number >= 0, split < 256 or number == 0
  require appears_at(coded, continuers(split, number), at), at == 0 or coded[at - 1] < split

  claim number_before(split, coded, at + continuers(split, number).size) == number

  if number > 0 {
    continuers_read_back(split, coded, at, (number - 1) / (256 - split))
  }
}

pub proof fn one_code(split: Split, coded: [u8], at: Int, rank: Int) {
  require has_code(split, rank), is_match(split, coded, code_of(split, rank), at)

  claim rank_ending_at(split, coded, at + code_of(split, rank).size - 1) == rank
  claim ranks_in(split, coded, at, at + code_of(split, rank).size) == [rank]
  claim coded[at + code_of(split, rank).size - 1] < split
  claim are_continuers(split, coded, at, at + code_of(split, rank).size - 1)

  last = at + continuers(split, rank / split).size
  only_continuers(split, rank / split)
  continuers_read_back(split, coded, at, rank / split)
  no_code_ends(split, coded, at, last)
}

proof fn reads_back_at(split: Split, ranks: [Int], coded: [u8], at: Int) {
  require every rank in ranks { has_code(split, rank) }
  require is_match(split, coded, codes_of(split, ranks), at)

  claim ranks_in(split, coded, at, at + codes_of(split, ranks).size) == ranks
  claim is_match(split, coded, [], at + codes_of(split, ranks).size)

  if ranks.last() is some(last) {
    earlier = ranks[..ranks.size - 1]
    middle = at + codes_of(split, earlier).size
    reads_back_at(split, earlier, coded, at)
    one_code(split, coded, middle, last)
    ranks_join(split, coded, at, middle, at + codes_of(split, ranks).size)
  }
}

pub proof fn codes_join(split: Split, first: [Int], second: [Int]) {
  claim codes_of(split, first + second) == codes_of(split, first) + codes_of(split, second)

  if second.size > 0 { codes_join(split, first, second[..second.size - 1]) }
}

// The codes of a text's first ranks end where a code starts, and leave the rest of its ranks.
pub proof fn cut_between_codes(split: Split, ranks: [Int], count: Int) {
  require 0 <= count <= ranks.size, every rank in ranks { has_code(split, rank) }

  claim is_match(
    split,
    codes_of(split, ranks),
    codes_of(split, ranks[count..]),
    codes_of(split, ranks[..count]).size,
  )
  claim ranks_in(split, codes_of(split, ranks), 0, codes_of(split, ranks[..count]).size)
    == ranks[..count]
  claim ranks_in(
    split,
    codes_of(split, ranks),
    codes_of(split, ranks[..count]).size,
    codes_of(split, ranks).size,
  ) == ranks[count..]

  (coded, at) = (codes_of(split, ranks), codes_of(split, ranks[..count]).size)
  codes_join(split, ranks[..count], ranks[count..])
  reads_back_at(split, ranks[..count], coded, 0)
  codes_read_back(split, ranks)
  ranks_join(split, coded, 0, at, coded.size)
}
