import ./coding
import ./plain
import ./samples

// Returns the offset of each match in the text, which it gets by unpacking all that's before it.
fn found_in(packed: Archive, text: [u8]) -> List<Int>? {
  phrase = try Phrase.parse(text)
  query = phrase.encode(packed) else return List<Int>()
  coded = packed.newsletters[0].coded
  query.matches(packed, coded).map(at => {
    through_core = coding.decode(packed.split, packed.vocabulary, coded[..at + query.codes.size])
    through_core.size + phrase.tail.size - text.size
  })
}

fn found(text: [u8], phrase: [u8]) -> List<Int>? {
  bytes = samples.packed([text.list()])
  found_in(archive.open(bytes), phrase)
}

test "only whole words match, spelled and spaced the same" {
  expect found("mill millpond windmill mill's Mill", "mill") == [0, 23]
  expect found("old mill, old  mill, old\nmill, bold mill", "old mill") == [0]
  expect found("café cafe", "caf") == []
  expect found("no no no", "no no") == [0, 3]
  expect found("", "mill") == []
}

test "punctuation at an end of the phrase may be part of a separator" {
  expect found("Mr. A, Mr B, Mr.C, Mr", "Mr.") == [0, 13]
  expect found("5, (£5), $5", "£5") == [4]
  expect found("a a a", " a ") == [1]
}

test "a match doesn't cut a character in two" {
  expect found("a—a", concat([[u8(0x94)], "a"])) == []
  expect found("a«a", concat(["a", [u8(0xc2)]])) == []
}

test "a phrase needs a word" { expect Phrase.parse(each("", " ", "—!")) is none }

fn expect_same_as_plain(text: [u8], phrase: [u8]) {
  has_word = plain.characters(phrase).any(character => character.is_in_word)
  expect found(text, phrase) == if has_word { some(plain.matches(text, phrase)) } else { none }
}

test "any part of a text is found where a search of the original finds it" (
  pieces: List<plain.Piece>,
  start: u16,
  size: u8,
) {
  text = plain.text_of(pieces)
  expect_same_as_plain(text, text[Int(start) % (text.size + 1)..].first_items(Int(size) % 32))
}

test "any phrase is found where a search of the original finds it" (
  before: List<plain.Piece>,
  phrase: List<plain.Piece>,
  after: List<plain.Piece>,
) {
  expect_same_as_plain(plain.text_of(before + phrase + after + phrase), plain.text_of(phrase))
}

test "a word whose code ends a longer code is found only where it is" {
  text = samples.many_words(400)
  bytes = samples.packed([text])
  packed = archive.open(bytes)
  var false_starts = 0
  for number in 0..400 by 10 {
    word = "w{number}"
    expected = plain.matches(text, word)
    expect found_in(packed, word) == expected
    query = (Phrase.parse(word) else panic("it's a word")).encode(packed) else panic("it's there")
    false_starts += packed.newsletters[0].coded.find_all_bytes(query.codes).size - expected.size
  }

  expect false_starts > 0
}
