test "skipping stops before the code that has the last newline wanted" {
  few = Breaks(2, 3, [Break { rank: 0, newlines: 1 }, Break { rank: 2, newlines: 2 }])
  coded: List<u8> = [1, 0, 1, 2, 0, 1]
  expect List.filled_by(4, n => few.skip(coded, 0, 6, n + 1)) == [(1, 0), (3, 1), (3, 1), (6, 3)]
  expect few.skip([2, 2, 0], 0, 3, 9) fails dense.BadCode {}
}

type Rank = Int where 0 <= it < 1000

test "skipping agrees with a count that takes one token at a time" (
  split: Split,
  broken: List<Rank>,
  others: List<Rank>,
  bounds: (u16, u16),
  limit: u8,
) {
  token_count = if split == 256 { 256 } else { 1000 }
  spread = each(token_count, 12)  // In prose, the breaks have the lowest ranks.
  break_ranks = Set.of(broken.map(rank => rank % spread)).keys().sorted()
  breaks =
    Breaks(split, token_count, break_ranks.map(rank => Break { rank, newlines: 1 + rank % 3 }))
  ranks = (others.map(rank => rank % token_count) + broken.map(rank => rank % spread)).repeat(4)
  coded = ranks.flat_map(rank => dense.encode(split, rank))
  from = Int(bounds.0) % (coded.size + 1)
  to = coded.size - Int(bounds.1) % (coded.size - from + 1)

  var at = 0, expected = (to, 0)
  for rank in ranks {
    end = at + dense.encode(split, rank).size
    newlines = if from < end <= to and break_ranks.has(rank) { 1 + rank % 3 } else { 0 }
    if expected.1 + newlines > limit {
      expected.0 = at
      break
    }

    expected.1 += newlines
    at = end
  }

  expect breaks.skip(coded, from, to, Int(limit) + 1) == expected
}
