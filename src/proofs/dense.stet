// Lemmas about reading coded text.
part of dense

pub proof fn only_continuers(split: Split, number: Int) {
  claim every byte in continuers(split, number) { byte >= split }

  if number > 0 and split < 256 { only_continuers(split, (number - 1) / (256 - split)) }
}

proof fn numbers_grow(split: Split, coded: [u8], from: Int, to: Int) {
  require from <= to, are_continuers(split, coded, from, to)

  claim number_before(split, coded, to) >= number_before(split, coded, from)
  claim rank_ending_at(split, coded, to) >= number_before(split, coded, from)

  if from < to { numbers_grow(split, coded, from, to - 1) }
}

pub proof fn ranks_join(split: Split, coded: [u8], from: Int, middle: Int, to: Int) {
  require 0 <= from <= middle <= to <= coded.size

  claim ranks_in(split, coded, from, to)
    == ranks_in(split, coded, from, middle) + ranks_in(split, coded, middle, to)

  if middle < to { ranks_join(split, coded, from, middle, to - 1) }
}

pub proof fn no_code_ends(split: Split, coded: [u8], from: Int, to: Int) {
  require are_continuers(split, coded, from, to)

  claim ranks_in(split, coded, from, to) == []

  if from < to { no_code_ends(split, coded, from, to - 1) }
}

proof fn continuers_read_back(split: Split, coded: [u8], at: Int, number: Int) {
  require number >= 0, split < 256 or number == 0
  require appears_at(coded, continuers(split, number), at), at == 0 or coded[at - 1] < split

  claim number_before(split, coded, at + continuers(split, number).size) == number

  if number > 0 {
    continuers_read_back(split, coded, at, (number - 1) / (256 - split))
  }
}

pub proof fn one_code(split: Split, coded: [u8], at: Int, rank: Int) {
  require has_code(split, rank), is_match(split, coded, code_of(split, rank), at)

  claim rank_ending_at(split, coded, at + code_of(split, rank).size - 1) == rank
  claim ranks_in(split, coded, at, at + code_of(split, rank).size) == [rank]
  claim coded[at + code_of(split, rank).size - 1] < split
  claim are_continuers(split, coded, at, at + code_of(split, rank).size - 1)

  last = at + continuers(split, rank / split).size
  only_continuers(split, rank / split)
  continuers_read_back(split, coded, at, rank / split)
  prove every i in at..last { coded[i] == continuers(split, rank / split)[i - at] }
  no_code_ends(split, coded, at, last)
}

proof fn reads_back_before(split: Split, ranks: [Int], coded: [u8]) {
  require every rank in ranks { has_code(split, rank) }
  require appears_at(coded, codes_of(split, ranks), 0)

  claim ranks_in(split, coded, 0, codes_of(split, ranks).size) == ranks
  claim codes_of(split, ranks).size == 0 or coded[codes_of(split, ranks).size - 1] < split

  if ranks.last() is some(last) {
    earlier = ranks[..ranks.size - 1]
    reads_back_before(split, earlier, coded)
    one_code(split, coded, codes_of(split, earlier).size, last)
    ranks_join(split, coded, 0, codes_of(split, earlier).size, codes_of(split, ranks).size)
  }
}
