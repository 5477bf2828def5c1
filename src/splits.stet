// Chooses how many byte values are stoppers. More stoppers give more codes of one byte, but fewer
// of each greater size, so the best split depends on how often each rank is used.
part proofs/splits

import ./dense { Split }

// The size of a coded text that uses each rank r `uses[r]` times.
pub spec fn coded_size(split: Split, uses: [Size]) -> Int {
  last = uses.last() else return 0
  coded_size(split, uses[..uses.size - 1]) + last * dense.code_of(split, uses.size - 1).size
}

// That's the size of the real codes of any text that uses its ranks so often.
pub proof fn coded_size_is_real(split: Split, uses: [Size], ranks: [Int]) {
  require every rank in ranks { 0 <= rank < uses.size }
  require every rank, count in uses { count == ranks.count_of(rank) }

  claim dense.codes_of(split, ranks).size == coded_size(split, uses)

  sizes_add_up(split, uses, ranks, uses.size)
  size_of_all(split, ranks, uses.size)
}

pub spec fn is_highest_first(uses: [Size]) -> Bool {
  every later in 0..uses.size {
    every earlier in 0..later { uses[earlier] >= uses[later] }
  }
}

// With any split, it's best to give the lowest ranks to the most used tokens.
pub proof fn highest_first_is_best(split: Split, uses: [Size], reordered: [Size]) {
  require is_highest_first(uses), is_permutation(reordered, uses)

  claim coded_size(split, uses) <= coded_size(split, reordered)
  decreases uses.size

  if uses.size > 0 {
    last = uses.size - 1
    if reordered.find_where(count => count == uses[last]) is some(at) {
      swapped = reordered.swapped(at, last)
      swap_is_no_worse(split, reordered, at)
      highest_first_is_best(split, uses[..last], swapped[..last])
    }
  }
}

// Returns the split that gives the shortest coded text. It tries them all, since the size can have
// more than one local minimum.
pub fn best(uses: [Size]) -> Split {
  // 256 stoppers leave no continuers, and so only have codes for 256 ranks.
  claim result < 256 or uses.size <= 256
  claim every other: Split {
    if other < 256 or uses.size <= 256 { coded_size(result, uses) <= coded_size(other, uses) }
  }

  totals = running_totals(uses)
  var chosen: Split = 1, shortest = measure(1, uses, totals)
  for split in 2..if uses.size <= 256 { 257 } else { 256 } {
    invariant shortest == coded_size(chosen, uses) and chosen < split
    invariant every other: Split {
      if other < split { shortest <= coded_size(other, uses) }
    }

    size = measure(split, uses, totals)
    if size < shortest { (chosen, shortest) = (split, size) }
  }

  chosen
}

// Returns the size of the coded text with one split.
pub fn size_with(split: Split, uses: [Size]) -> Int {
  require split < 256 or uses.size <= 256

  claim result == coded_size(split, uses)

  measure(split, uses, running_totals(uses))
}

// Item r of the result is the total use of the ranks below r.
fn running_totals(uses: [Size]) -> List<Int> {
  claim are_totals(result, uses)

  var totals: List<Int> = [0]
  for rank, count in uses { totals.push(totals[rank] + count) }
  totals
}

spec fn are_totals(totals: [Int], uses: [Size]) -> Bool {
  totals.size == uses.size + 1
    and totals[0] == 0
    and every rank in 0..uses.size { totals[rank + 1] == totals[rank] + uses[rank] }
}

// Works out the coded size in one step for each size of code, rather than one for each rank.
fn measure(split: Split, uses: [Size], totals: [Int]) -> Int {
  require split < 256 or uses.size <= 256
  proved require are_totals(totals, uses)

  claim result == coded_size(split, uses)

  // The codes of `code_size` bytes are those whose continuers stand for a number in first..next.
  var size = 0, code_size = 1, first = 0, next = 1
  while first * split < uses.size {
    invariant first >= 0 and next == first * (256 - split) + 1
    invariant size == coded_size(split, uses[..min(first * split, uses.size)])
    invariant every number in first..next { dense.continuers(split, number).size == code_size - 1 }

    (low, high) = (first * split, min(next * split, uses.size))
    proof same_size_adds_up(split, uses, totals, low, high, code_size)
    size += code_size * (totals[high] - totals[low])
    (first, next) = (next, next * (256 - split) + 1)
    code_size += 1
  }

  size
}
