import ./plain

fn tokens_of(text: [u8]) -> List<List<u8>> {
  var found = List<List<u8>>()
  each_token(text, (start, end) => found.push(text[start..end].list()))
  found
}

fn shown(text: [u8]) -> Text { tokens_of(text).map(token => token.utf8_lossy()).join("|") }

test shown {
  ""                      => ""
  " "                     => " "
  "the old mill"          => "the|old|mill"
  " the  mill "           => " |the|  |mill| "
  "St. Mary's, 1947\r\n"  => "St|. |Mary|'|s|, |1947|\r\n"
  "“Café”—£5 _each_"      => "“|Café|”—£|5| _|each|_"
  "cafe\u{301} Ελλάδα 😀" => "cafe\u{301}|Ελλάδα| 😀"
}

test "bytes that aren't UTF-8 are read as Latin-1" {
  text: List<u8> = [0x93, 'c', 'a', 'f', 0xe9, 0x94]
  expect tokens_of(text) == [text[..1].list(), text[1..5].list(), text[5..].list()]
}

test "any bytes are cut as the plain version cuts them" (text: List<u8>) {
  expect tokens_of(text) == plain.tokens(text)
}

test "generated text is cut as the plain version cuts it" (pieces: List<plain.Piece>) {
  text = plain.text_of(pieces)
  expect tokens_of(text) == plain.tokens(text)
}

test "spaces and characters may lie across the edge of a block" {
  sample = "a b  c é — 𐐀 d ".bytes
  for filler in ["x", ".", " "] {
    for padding in 40..66 {
      for size in 0..=sample.size {
        text = concat([filler.repeat(padding), sample[..size]])
        expect tokens_of(text) == plain.tokens(text)
      }
    }
  }
}

test "tokens may lie across the edge of a window, or be longer than one" {
  filler = each("x", ".", "a ")
  sample = each("a b  c ’ d", " a", " ", "", "é—", ". ")
  for padding in window_size - 4..window_size + 2 {
    text = concat([filler.repeat(padding).first_bytes(padding), sample])
    expect tokens_of(text) == plain.tokens(text)
  }
}

test "every character that starts as a curly quote does is cut as the plain version cuts it" {
  for last in 0..256 {
    text: List<u8> = ['a', 0xe2, 0x80, u8(last), 'a', 0xe2, 0x81, u8(last), 0xe2, 0x80]
    expect tokens_of(text) == plain.tokens(text)
  }
}
