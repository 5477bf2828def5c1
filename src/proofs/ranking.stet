// Why the quotas give each token a code of the size that a sort by use would give it. Nothing sorts
// the tokens that way, but `place_by_use` says where each would be.
part of ranking

spec fn use_keys(uses: [Size]) -> [Int] {
  claim result.size == uses.size and every i, key in result { key == -uses[i] }

  uses.map(count => -Int(count))
}

spec fn place_by_use(uses: [Size], i: Int) -> Int { place_of(use_keys(uses), i) }

spec fn used_over(uses: [Size], count: Int) -> Int { below(use_keys(uses), -count) }

spec fn is_sorted_from(uses: [Size], by_rank: [Size]) -> Bool {
  by_rank.size == uses.size and splits.is_highest_first(by_rank) and is_permutation(by_rank, uses)
}

spec fn are_ranges(ranges: [(Size, Size)], count: Int) -> Bool {
  count == dense.start_of_range(ranges, ranges.size) and every j, (start, end) in ranges {
    start == dense.start_of_range(ranges, j)
      and start < end <= count
      and every earlier in 0..j { ranges[earlier].1 <= start }
  }
}

proof fn ranges_are_apart(split: Split, ranges: [(Size, Size)], count: Int) {
  require dense.are_rank_ranges(split, ranges, count)

  claim are_ranges(ranges, count)
}

proof fn used_over_in_sorted(by_rank: [Size], place: Int, count: Int) {
  require splits.is_highest_first(by_rank), 0 <= place < by_rank.size

  claim (place < by_rank.count(other => other > count)) == (by_rank[place] > count)

  if by_rank[place] > count {
    prove by_rank[..place + 1].count(other => other > count) == place + 1
  }
}

proof fn sorted_place(uses: [Size], by_rank: [Size], place: Int, count: Int) {
  require is_sorted_from(uses, by_rank), 0 <= place < by_rank.size

  claim (place < used_over(uses, count)) == (by_rank[place] > count)

  used_over_in_sorted(by_rank, place, count)
}

proof fn use_at_place(uses: [Size], by_rank: [Size], i: Int) {
  require is_sorted_from(uses, by_rank), 0 <= i < uses.size

  claim 0 <= place_by_use(uses, i) < uses.size and by_rank[place_by_use(uses, i)] == uses[i]

  sorted_place(uses, by_rank, place_by_use(uses, i), uses[i])
  sorted_place(uses, by_rank, place_by_use(uses, i), uses[i] - 1)
}

spec fn Quota.has_place_for(self, uses: Int) -> Bool {
  uses > @least_uses or (uses == @least_uses and @ties > 0)
}

spec fn is_first_with_place(quotas: [Quota], uses: Int, first: Int) -> Bool {
  0 <= first < quotas.size
    and quotas[first].has_place_for(uses)
    and every j in 0..first { not quotas[j].has_place_for(uses) }
}

spec fn is_full_quota(by_rank: [Size], range: (Size, Size), quota: Quota) -> Bool {
  (start, end) = range
  first_tie = end - quota.ties
  start <= first_tie < end <= by_rank.size
    and quota.least_uses == by_rank[end - 1]
    and by_rank[first_tie] <= quota.least_uses
    and (first_tie == start or by_rank[first_tie - 1] > quota.least_uses)
}

// Once so many tokens have been admitted, the ties that are left are the rest of its range.
spec fn is_quota_after(
  uses: [Size],
  by_rank: [Size],
  range: (Size, Size),
  admitted: Int,
  quota: Quota,
) -> Bool {
  (start, end) = range
  if not (0 <= admitted <= uses.size) { return false }
  next_tie =
    used_over(uses, quota.least_uses) + use_keys(uses)[..admitted].count_of(-quota.least_uses)
  by_rank.get(end - 1) == quota.least_uses and quota.ties == max(end - max(start, next_tie), 0)
}

proof fn first_quota(uses: [Size], by_rank: [Size], range: (Size, Size), quota: Quota) {
  require is_sorted_from(uses, by_rank), is_full_quota(by_rank, range, quota)

  claim is_quota_after(uses, by_rank, range, 0, quota)

  first_tie = range.1 - quota.ties
  sorted_place(uses, by_rank, first_tie, quota.least_uses)
  if first_tie > range.0 { sorted_place(uses, by_rank, first_tie - 1, quota.least_uses) }
}

spec fn is_in_range(range: (Size, Size), place: Int) -> Bool { range.0 <= place < range.1 }

proof fn admitted_to_its_range(
  uses: [Size],
  by_rank: [Size],
  ranges: [(Size, Size)],
  i: Int,
  quotas: [Quota],
  chosen: Int,
) {
  require is_sorted_from(uses, by_rank),
    are_ranges(ranges, uses.size),
    0 <= i < uses.size,
    quotas.size == ranges.size
  require every j in 0..ranges.size { is_quota_after(uses, by_rank, ranges[j], i, quotas[j]) }
  require is_first_with_place(quotas, uses[i], chosen)

  claim every j in 0..ranges.size {
    is_in_range(ranges[j], place_by_use(uses, i)) == (j == chosen)
  }

  use_at_place(uses, by_rank, i)
  prove place_by_use(uses, i) < ranges[chosen].1
}

spec fn is_group_of(
  uses: [Size],
  kinds: [Kind],
  ranges: [(Size, Size)],
  i: Int,
  group: Int,
) -> Bool {
  0 <= i < kinds.size
    and 0 <= group < 3 * ranges.size
    and group % 3 == Int(kinds[i])
    and is_in_range(ranges[group / 3], place_by_use(uses, i))
}

spec fn are_groups(uses: [Size], kinds: [Kind], ranges: [(Size, Size)], groups: [Int]) -> Bool {
  groups.size == uses.size
    and every i, group in groups { is_group_of(uses, kinds, ranges, i, group) }
}

proof fn same_counts(a: [Int], a_limit: Int, b: [Int], b_limit: Int) {
  require a.size == b.size, every i in 0..a.size { (a[i] < a_limit) == (b[i] < b_limit) }

  claim below(a, a_limit) == below(b, b_limit)

  if a.size > 0 {
    same_counts(a[..a.size - 1], a_limit, b[..b.size - 1], b_limit)
  }
}

proof fn below_in_range(count: Int, limit: Int) {
  require count >= 0, limit >= 0

  claim below(range_list(0, count), limit) == min(count, limit)

  if count > 0 { below_in_range(count - 1, limit) }
}

// The groups of the first ranges have just enough tokens to fill them.
proof fn groups_fill_ranges(
  uses: [Size],
  kinds: [Kind],
  ranges: [(Size, Size)],
  groups: [Int],
  count: Int,
) {
  require are_ranges(ranges, uses.size),
    are_groups(uses, kinds, ranges, groups),
    0 <= count <= ranges.size

  claim below(groups, 3 * count) == dense.start_of_range(ranges, count)

  (by_use, end) = (all_places(use_keys(uses)), dense.start_of_range(ranges, count))

  same_counts(groups, 3 * count, by_use, end)
  places.each_place_is_used_once(use_keys(uses))
  below_in_range(uses.size, end)
}

spec fn has_size_of_its_group(split: Split, uses: [Size], groups: [Int], i: Int) -> Bool {
  groups.get(i) is some(group)
    and code_size(split, place_of(groups, i)) == group / 3 + 1
    and code_size(split, place_by_use(uses, i)) == group / 3 + 1
}

proof fn rank_is_in_its_range(
  split: Split,
  uses: [Size],
  kinds: [Kind],
  ranges: [(Size, Size)],
  groups: [Int],
  i: Int,
) {
  require dense.are_rank_ranges(split, ranges, uses.size),
    are_groups(uses, kinds, ranges, groups),
    0 <= i < uses.size

  claim has_size_of_its_group(split, uses, groups, i)

  range = groups[i] / 3
  ranges_are_apart(split, ranges, uses.size)
  groups_fill_ranges(uses, kinds, ranges, groups, range)
  groups_fill_ranges(uses, kinds, ranges, groups, range + 1)
  places.place_is_among_its_equals(groups, i)
  places.below_grows(groups, groups[i] + 1, 3 * (range + 1))
}

spec fn cost_at(split: Split, by_rank: [Size], place: Int) -> Int {
  (by_rank.get(place) else 0) * code_size(split, place)
}

proof fn costs_add_up(split: Split, by_rank: [Size], end: Int) {
  require 0 <= end <= by_rank.size

  claim range_list(0, end).sum(place => cost_at(split, by_rank, place))
    == splits.coded_size(split, by_rank[..end])

  if end > 0 { costs_add_up(split, by_rank, end - 1) }
}

proof fn sizes_agree(split: Split, uses: [Size], by_rank: [Size], groups: [Int]) {
  require is_sorted_from(uses, by_rank), groups.size == uses.size
  require every i in 0..uses.size { has_size_of_its_group(split, uses, groups, i) }

  claim size_of_codes(split, uses, all_places(groups)) == splits.coded_size(split, by_rank)

  (by_use, ranks) = (all_places(use_keys(uses)), all_places(groups))
  prove every i in 0..uses.size {
    uses[i] * code_size(split, ranks[i]) == cost_at(split, by_rank, by_use[i])
  } by {
    use_at_place(uses, by_rank, i)
  }

  prove every end in 0..uses.size + 1 {
    range_list(0, end).sum(i => (uses.get(i) else 0) * code_size(split, ranks.get(i) else 0))
      == by_use[..end].sum(place => cost_at(split, by_rank, place))
  }

  places.each_place_is_used_once(use_keys(uses))
  costs_add_up(split, by_rank, by_rank.size)
}

proof fn listed_in_order(
  split: Split,
  uses: [Size],
  kinds: [Kind],
  ranges: [(Size, Size)],
  groups: [Int],
  tokens: [Spelled],
  listed: [Spelled],
) {
  require are_groups(uses, kinds, ranges, groups), kinds.size == uses.size
  require every i in 0..uses.size { has_size_of_its_group(split, uses, groups, i) }
  require are_alphabetical(tokens, kinds), are_listed_by(tokens, all_places(groups), listed)

  claim is_in_order(split, listed)

  ranks = all_places(groups)
  places.each_place_is_used_once(groups)
  prove every a in 0..ranks.size {
    every b in 0..ranks.size { is_before(split, ranks[a], tokens[a], ranks[b], tokens[b]) }
  } by {
    if a != b { places.sort_is_stable(groups, min(a, b), max(a, b)) }
  }

  order_by_rank(split, ranks, tokens, listed)
}

spec fn is_before(split: Split, low: Int, first: Spelled, high: Int, second: Spelled) -> Bool {
  opaque

  if low < high and code_size(split, low) == code_size(split, high) {
    key_of(first) < key_of(second)
  } else {
    true
  }
}

proof fn order_by_rank(split: Split, ranks: [Int], tokens: [Spelled], listed: [Spelled]) {
  require tokens.size == ranks.size,
    are_listed_by(tokens, ranks, listed),
    is_permutation(ranks, range_list(0, ranks.size))
  require every a in 0..ranks.size {
    every b in 0..ranks.size { is_before(split, ranks[a], tokens[a], ranks[b], tokens[b]) }
  }

  claim every later in 0..listed.size {
    every earlier in 0..later {
      is_before(split, earlier, listed[earlier], later, listed[later])
    }
  }
}
