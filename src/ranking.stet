// Puts tokens in order of rank. How often a token is used decides the size of its code, with ties
// going to the first in alphabetical order. Among codes of one size, the order makes no difference
// to the size of the text, so those tokens are sorted by `order_key`. A search can then find one by
// bisection, and neighbors share more of their spelling.
import ./dense { Split }
import ./places
import ./splits
import ./vocabulary { Spelled }

// `ranks` has the rank of each token, and `coded_size` is the size that all the text's codes take.
pub data Ranking { split: Split, ranks: List<u32>, coded_size: Int }

// Tokens with newlines come first, which makes them quick to find in coded text.
pub type Kind = line_break | separator | word

pub fn order_key(token: [u8], is_word: Bool) -> (Int, [u8]) {
  (Int(kind_of(token, is_word)), token)
}

pub inline fn kind_of(token: [u8], is_word: Bool) -> Kind {
  if is_word { :word } else if token.has('\n') { :line_break } else { :separator }
}

// Whether the tokens that have codes of each size are in order of their keys.
pub spec fn is_in_order(split: Split, all: [Spelled]) -> Bool {
  every later in 0..all.size {
    every earlier in 0..later {
      if dense.code_of(split, earlier).size == dense.code_of(split, later).size {
        key_of(all[earlier]) < key_of(all[later])
      }
    }
  }
}

pub spec fn key_of(token: Spelled) -> (Int, [u8]) { order_key(token.spelling, token.is_word) }

// Takes the uses and the kind of each token, in alphabetical order.
pub fn of(uses: [Size], kinds: [Kind]) -> Ranking {
  require uses.size == kinds.size

  // No split gives a shorter coded text, whichever ranks the tokens are given.
  claim result.split < 256 or uses.size <= 256
  claim every other: Split {
    every reordered: List<Size> {
      if is_permutation(reordered, uses) and (other < 256 or uses.size <= 256) {
        result.coded_size <= splits.coded_size(other, reordered)
      }
    }
  }

  by_rank = highest_first(uses)
  split = splits.best(by_rank)
  prove every other: Split {
    every reordered: List<Size> {
      if is_permutation(reordered, uses) {
        splits.coded_size(other, by_rank) <= splits.coded_size(other, reordered)
      }
    }
  } by {
    permutation_transitive(reordered, uses, by_rank)
    splits.highest_first_is_best(other, by_rank, reordered)
  }

  // A group is the tokens of one kind that have codes of one size.
  var quotas = quotas_for(split, by_rank)
  groups = List.filled_by(uses.size, i => {
    u32(admit(edit quotas, uses[i]) * Kind.all.size + Int(kinds[i]))
  })

  ranks = places.of(groups, quotas.size * Kind.all.size)
  Ranking { split, ranks, coded_size: splits.size_with(split, by_rank) }
}

// Most tokens are used only a few times, so those are sorted by counting.
fn highest_first(uses: [Size]) -> List<Size> {
  claim splits.is_highest_first(result) and is_permutation(result, uses)

  var sorted = List<Size>(), tokens_with = [0; 1024]
  sorted.reserve(uses.size)
  for i, count in uses {
    invariant every other in sorted { other >= 1024 }
    invariant every other: Size {
      uses[..i].count_of(other)
        == if other < 1024 { tokens_with[other] } else { sorted.count_of(other) }
    }

    if count < tokens_with.size { tokens_with[count] += 1 } else { sorted.push(count) }
  }

  spec unsorted = sorted
  sorted.sort_by_int(count => -count)
  prove every other: Size { sorted.count_of(other) == unsorted.count_of(other) } by {
    permutation_count_of(sorted, unsorted, other)
  }

  for count in reverse 0..tokens_with.size {
    invariant splits.is_highest_first(sorted) and every other in sorted { other >= count }
    invariant every other: Size {
      if other >= count { sorted.count_of(other) == uses.count_of(other) }
    }

    sorted.grow_by(tokens_with[count], count)
  }

  sorted
}

// The codes of one size go to tokens with over `least_uses`, and to `ties` that have just that
// many.
type Quota { least_uses: Size, ties: Size }

fn quotas_for(split: Split, by_rank: [Size]) -> List<Quota> {
  dense.rank_ranges(split, by_rank.size).map(((start, end)) => {
    least_uses = by_rank[end - 1]
    more_used = by_rank[start..end].partition_point(count => count > least_uses)
    Quota { least_uses, ties: end - start - more_used }
  })
}

// Returns the first quota that has a place for a token with so many uses.
inline fn admit(edit quotas: [Quota], uses: Size) -> Size {
  for i, edit quota in quotas {
    if uses > quota.least_uses { return i }
    if uses == quota.least_uses and quota.ties > 0 {
      quota.ties -= 1
      return i
    }
  }

  panic("the quotas have a place for every token")
}
