// Lemmas about the size of coded text.
part of splits

proof fn same_size_adds_up(
  split: Split,
  uses: [Size],
  totals: [Int],
  low: Int,
  high: Int,
  code_size: Int,
) {
  require are_totals(totals, uses), 0 <= low <= high <= uses.size
  require every rank in low..high { dense.code_of(split, rank).size == code_size }

  claim coded_size(split, uses[..high])
    == coded_size(split, uses[..low]) + code_size * (totals[high] - totals[low])

  if low < high {
    same_size_adds_up(split, uses, totals, low, high - 1, code_size)
  }
}

// The size of the codes for a text's ranks that are below `end`.
spec fn size_below(split: Split, ranks: [Int], end: Int) -> Int {
  last = ranks.last() else return 0
  size_below(split, ranks[..ranks.size - 1], end)
    + if 0 <= last < end { dense.code_of(split, last).size } else { 0 }
}

proof fn size_of_all(split: Split, ranks: [Int], end: Int) {
  require every rank in ranks { 0 <= rank < end }

  claim size_below(split, ranks, end) == dense.codes_of(split, ranks).size
}

proof fn one_more_rank(split: Split, ranks: [Int], rank: Int) {
  require rank >= 0

  claim size_below(split, ranks, 0) == 0
  claim size_below(split, ranks, rank + 1)
    == size_below(split, ranks, rank) + ranks.count_of(rank) * dense.code_of(split, rank).size

  if ranks.size > 0 { one_more_rank(split, ranks[..ranks.size - 1], rank) }
}

proof fn sizes_add_up(split: Split, uses: [Size], ranks: [Int], end: Int) {
  require 0 <= end <= uses.size, every rank, count in uses { count == ranks.count_of(rank) }

  claim size_below(split, ranks, end) == coded_size(split, uses[..end])

  one_more_rank(split, ranks, max(end - 1, 0))
  if end > 0 { sizes_add_up(split, uses, ranks, end - 1) }
}

proof fn continuers_grow(split: Split, low: Int, high: Int) {
  require low <= high

  claim dense.continuers(split, low).size <= dense.continuers(split, high).size

  if low > 0 and split < 256 {
    continuers_grow(split, (low - 1) / (256 - split), (high - 1) / (256 - split))
  }
}

proof fn one_count_changed(split: Split, uses: [Size], at: Int, count: Size) {
  require 0 <= at < uses.size

  claim coded_size(split, uses.with_item_at(at, count))
    == coded_size(split, uses) + (count - uses[at]) * dense.code_of(split, at).size

  last = uses.size - 1
  if at < last { one_count_changed(split, uses[..last], at, count) }
}

proof fn swap_is_no_worse(split: Split, uses: [Size], at: Int) {
  require 0 <= at < uses.size, uses[at] <= uses[uses.size - 1]

  claim coded_size(split, uses.swapped(at, uses.size - 1)) <= coded_size(split, uses)

  last = uses.size - 1
  continuers_grow(split, at / split, last / split)
  one_count_changed(split, uses, at, uses[last])
}
