fn stored(spellings: [[u8]]) -> List<u8> {
  var out = List<u8>()
  write(spellings, edit out)
  out
}

fn read_back(count: Size, bytes: [u8]) -> Vocabulary {
  var words = Vocabulary()
  size = words.read(bytes, count)
  expect size == bytes.size
  words
}

test "the format, worked by hand" {
  expect stored(["mill".bytes, "miller".bytes, ", ".bytes, "abcdefghijklmnop".bytes])
    == concat([[u8(0x84)], "mill", [u8(0xc2)], "er", "\u{2}, ", [u8(0x8f), 1], "abcdefghijklmnop"])
}

type Token = List<u8> where it.size > 0

test "reading undoes writing" (endings: List<Token>, beginning: List<u8>) {
  spellings = endings.map(ending => beginning + ending)
  restored = read_back(spellings.size, stored(spellings.map(token => token[..])))
  expect List.filled_by(restored.size, rank => restored.spelling(rank).list()) == spellings
  for rank, token in spellings { expect restored.is_word(rank) == tokens.is_in_word(token, 0) }
}

test "a token can't be empty, or share more than the one before it has" {
  expect read_back(1, [0x80]) fails Invalid {}
  expect read_back(1, [0x91, 'a']) fails Invalid {}
  expect read_back(2, [0x81, 'a', 0xa1, 'b']) fails Invalid {}
}

test "a count or a size that's larger than the input is refused" {
  expect read_back(1 << 35, []) fails Invalid {}
  expect read_back(1, [0x8f, 0xff, 0xff, 0xff, 0xff, 0x7f]) fails Invalid {}
}
