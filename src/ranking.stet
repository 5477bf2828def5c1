// Puts tokens in order of rank. How often a token is used decides the size of its code, with ties
// going to the first in alphabetical order. Among codes of one size, the order makes no difference
// to the size of the text, so those tokens are sorted by `order_key`. A search can then find one by
// bisection, and neighbors share more of their spelling.
part proofs/ranking

import ./dense { Split }
import ./places { all_places, as_ints, below, place_of }
import ./splits
import ./vocabulary { Spelled }

// `ranks` has the rank of each token, and `coded_size` is the size that all the text's codes take.
pub data Ranking { split: Split, ranks: List<u32>, coded_size: Int }

// Tokens with newlines come first, which makes them quick to find in coded text.
pub type Kind = line_break | separator | word

pub fn order_key(token: [u8], is_word: Bool) -> (Int, [u8]) {
  (Int(kind_of(token, is_word)), token)
}

pub inline fn kind_of(token: [u8], is_word: Bool) -> Kind {
  if is_word { :word } else if token.has('\n') { :line_break } else { :separator }
}

// Whether the tokens that have codes of each size are in order of their keys.
pub spec fn is_in_order(split: Split, all: [Spelled]) -> Bool {
  every later in 0..all.size {
    every earlier in 0..later {
      if dense.code_of(split, earlier).size == dense.code_of(split, later).size {
        key_of(all[earlier]) < key_of(all[later])
      }
    }
  }
}

pub spec fn key_of(token: Spelled) -> (Int, [u8]) { order_key(token.spelling, token.is_word) }

spec fn are_alphabetical(tokens: [Spelled], kinds: [Kind]) -> Bool {
  tokens.size == kinds.size and every i, token in tokens {
    kinds[i] == kind_of(token.spelling, token.is_word)
      and every earlier in 0..i { tokens[earlier].spelling < token.spelling }
  }
}

spec fn are_listed_by(tokens: [Spelled], ranks: [Int], listed: [Spelled]) -> Bool {
  listed.size == ranks.size and every i, rank in ranks { listed.get(rank) == tokens.get(i) }
}

// The size of a coded text in which each token has its rank, and is used so many times.
spec fn size_of_codes(split: Split, uses: [Size], ranks: [Int]) -> Int {
  range_list(0, uses.size).sum(i => (uses.get(i) else 0) * code_size(split, ranks.get(i) else 0))
}

spec fn code_size(split: Split, rank: Int) -> Int { dense.code_of(split, rank).size }

// Takes the uses and the kind of each token, in alphabetical order.
pub fn of(uses: [Size], kinds: [Kind]) -> Ranking {
  require uses.size == kinds.size

  // Each rank goes to one token.
  claim is_permutation(as_ints(result.ranks), range_list(0, uses.size))

  // Listed by rank, the tokens are in the order that a lookup relies on.
  claim every tokens: List<Spelled> {
    every listed: List<Spelled> {
      if are_alphabetical(tokens, kinds) and are_listed_by(tokens, as_ints(result.ranks), listed) {
        is_in_order(result.split, listed)
      }
    }
  }

  claim result.coded_size == size_of_codes(result.split, uses, as_ints(result.ranks))

  // No split gives a shorter coded text, whichever ranks the tokens are given.
  claim result.split < 256 or uses.size <= 256
  claim every other: Split {
    every reordered: List<Size> {
      if is_permutation(reordered, uses) and (other < 256 or uses.size <= 256) {
        result.coded_size <= splits.coded_size(other, reordered)
      }
    }
  }

  by_rank = highest_first(uses)
  split = splits.best(by_rank)
  prove every other: Split {
    every reordered: List<Size> {
      if is_permutation(reordered, uses) {
        splits.coded_size(other, by_rank) <= splits.coded_size(other, reordered)
      }
    }
  } by {
    splits.highest_first_is_best(other, by_rank, reordered)
  }

  ranges = dense.rank_ranges(split, by_rank.size)
  proof ranges_are_apart(split, ranges, by_rank.size)
  groups = groups_of(uses, kinds, by_rank, ranges)
  spec keys = as_ints(groups)
  ranks = places.of(groups, ranges.size * Kind.all.size)

  proof places.each_place_is_used_once(keys)
  prove every i in 0..uses.size { has_size_of_its_group(split, uses, keys, i) } by {
    rank_is_in_its_range(split, uses, kinds, ranges, keys, i)
  }

  proof sizes_agree(split, uses, by_rank, keys)
  prove every tokens: List<Spelled> {
    every listed: List<Spelled> {
      if are_alphabetical(tokens, kinds) and are_listed_by(tokens, all_places(keys), listed) {
        is_in_order(split, listed)
      }
    }
  } by {
    listed_in_order(split, uses, kinds, ranges, keys, tokens, listed)
  }

  Ranking { split, ranks, coded_size: splits.size_with(split, by_rank) }
}

// A group is the tokens of one kind that have codes of one size.
fn groups_of(uses: [Size], kinds: [Kind], by_rank: [Size], ranges: [(Size, Size)]) -> List<u32> {
  require uses.size == kinds.size
  proved require is_sorted_from(uses, by_rank) and are_ranges(ranges, by_rank.size)

  claim are_groups(uses, kinds, ranges, as_ints(result))

  var quotas = quotas_for(ranges, by_rank), groups = List<u32>()
  prove every j in 0..ranges.size { is_quota_after(uses, by_rank, ranges[j], 0, quotas[j]) } by {
    first_quota(uses, by_rank, ranges[j], quotas[j])
  }

  groups.reserve(uses.size)
  for i, count in uses {
    invariant quotas.size == ranges.size
      and every j in 0..ranges.size { is_quota_after(uses, by_rank, ranges[j], i, quotas[j]) }

    spec before = quotas
    range = admit(edit quotas, count)
    proof admitted_to_its_range(uses, by_rank, ranges, i, before, range)

    groups.push(u32(range * Kind.all.size + Int(kinds[i])))
  }

  groups
}

// Most tokens are used only a few times, so those are sorted by counting.
fn highest_first(uses: [Size]) -> List<Size> {
  claim splits.is_highest_first(result) and is_permutation(result, uses)

  var sorted = List<Size>(), tokens_with = [0; 1024]
  sorted.reserve(uses.size)
  for i, count in uses {
    invariant every other: Size {
      uses[..i].count_of(other)
        == if other < 1024 { tokens_with[other] } else { sorted.count_of(other) }
    }

    if count < tokens_with.size { tokens_with[count] += 1 } else { sorted.push(count) }
  }

  sorted.sort_by_int(count => -count)

  for count in reverse 0..tokens_with.size {
    invariant splits.is_highest_first(sorted) and every other in sorted { other >= count }
    invariant every other: Size {
      if other >= count { sorted.count_of(other) == uses.count_of(other) }
    }

    sorted.grow_by(tokens_with[count], count)
  }

  sorted
}

// The codes of one size go to tokens with over `least_uses`, and to `ties` that have just that
// many.
type Quota { least_uses: Size, ties: Size }

fn quotas_for(ranges: [(Size, Size)], by_rank: [Size]) -> List<Quota> {
  proved require splits.is_highest_first(by_rank) and are_ranges(ranges, by_rank.size)

  claim result.size == ranges.size
    and every j, quota in result { is_full_quota(by_rank, ranges[j], quota) }

  var quotas = List<Quota>()
  for (start, end) in ranges {
    least_uses = by_rank[end - 1]
    more_used = by_rank[start..end].partition_point(count => count > least_uses)
    quotas.push(Quota { least_uses, ties: end - start - more_used })
  }

  quotas
}

// Returns the first quota that has a place for a token with so many uses.
inline fn admit(edit quotas: [Quota], uses: Size) -> Size {
  claim result < quotas.size and is_first_with_place(old quotas, uses, result)
  claim every j, quota in quotas {
    quota.least_uses == (old quotas)[j].least_uses
      and quota.ties == (old quotas)[j].ties - Int(j == result and uses == quota.least_uses)
  }

  for i, edit quota in quotas {
    if uses > quota.least_uses { return i }
    if uses == quota.least_uses and quota.ties > 0 {
      quota.ties -= 1
      return i
    }
  }

  panic("the quotas have a place for every token")
}
