import ./plain

test "a token keeps its id from one text to the next" {
  var tally = Tally()
  expect tally.ids_of("the mill, the pond") == [0, 1, 2, 0, 3]
  expect tally.ids_of("pond") == [3]
}

test "tokens that differ only in their size or their last byte are told apart" {
  var tally = Tally(), ids = Set<u32>()
  for size in 1..=20 {
    ids.extend(tally.ids_of(List.filled(size, u8(0))))
    ids.extend(tally.ids_of("a".repeat(size)))
    ids.extend(tally.ids_of("a".repeat(size - 1) + "b"))
  }

  expect ids.size == 60
}

test "ids survive as the table grows" {
  text = List.filled_by(2000, n => "{n}").join(" ")
  var tally = Tally()
  for _ in 0..2 {
    expect tally.ids_of(text) == List.filled_by(2000, n => u32(n))
  }
}

test "ids spell the text's tokens, and no token has two" (pieces: List<plain.Piece>) {
  text = plain.text_of(pieces)
  var tally = Tally()
  ids = tally.ids_of(text)
  expect ids.map(id => tally.spellings[id]) == plain.tokens(text)
  expect Set.of(tally.spellings).size == tally.spellings.size
}
