import ./samples

test "a speller finds every token's rank, and no other's" {
  text = concat([samples.many_words(700), ", é—"])
  samples.with_first(samples.packed_as(each(samples.Version.all), [text]), (_, edit speller) => {
    for rank in 0..speller.packed.index.token_count {
      speller.fetch(rank)
      token = speller.token(rank).spelling.list()
      expect speller.ranks_of([token]) == [rank]
      expect speller.ranks_of([token, token + token + token + token]) is none
    }
  })
}

test "more tokens are unpacked in advance when there's more to decode" {
  opened = archive.of_bytes(samples.packed([samples.many_words(2000)]))
  expect common_tokens(opened, 0).size == 256
  expect common_tokens(opened, 1000).size == opened.index.token_count
}
