// Lemmas about spelling out ranks.
part of spelling

// What some tokens say after the first ranks is what all the tokens say.
proof fn texts_join(
  all: [Spelled],
  some_tokens: Vocabulary,
  start: Prose,
  first: [Int],
  middle: Prose,
  second: [Int],
) {
  require is_part_of(all, 0, some_tokens), start.then_ranks(all, first) == middle
  require middle.then_ranks(some_tokens.tokens(), second) is not none

  claim start.then_ranks(all, first + second) == middle.then_ranks(some_tokens.tokens(), second)

  if second.size > 0 {
    texts_join(all, some_tokens, start, first, middle, second[..second.size - 1])
  }
}

// Whether what the speller has read shows that none of these ranks is the token's.
spec fn Speller.has_none_in(self, token: Spelled, start: Int, end: Int) -> Bool {
  every all: List<Spelled> {
    if @agrees_with(all) and ranking.is_in_order(@packed.index.split, all) {
      every rank in start..end { all.get(rank) != token }
    }
  }
}
