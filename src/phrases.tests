import ./newsletters { Newsletter }
import ./plain
import ./samples

// Returns the offset of each match in the text, which it gets by unpacking all that's before it.
fn found_in(newsletter: Newsletter, edit speller: Speller, text: [u8]) -> List<Int>? {
  phrase = try Phrase.parse(text)
  query = phrase.encode(edit speller) else return List<Int>()
  query.matches(edit speller, newsletter.coded).map(at => {
    var through_core = List<u8>()
    speller.spell(newsletter.coded, 0, at + query.codes.size, edit through_core)
    through_core.size + phrase.tail.size - text.size
  })
}

fn found(text: [u8], phrase: [u8]) -> List<Int>? {
  samples.with_first(samples.packed([text.list()]), (newsletter, edit speller) => {
    found_in(newsletter, edit speller, phrase)
  })
}

test "only whole words match, spelled and spaced the same" {
  expect found("mill millpond windmill mill's Mill", "mill") == [0, 23]
  expect found("old mill, old  mill, old\nmill, bold mill", "old mill") == [0]
  expect found("café cafe", "caf") == []
  expect found("no no no", "no no") == [0, 3]
  expect found("", "mill") == []
}

test "punctuation at an end of the phrase may be part of a separator" {
  expect found("Mr. A, Mr B, Mr.C, Mr", "Mr.") == [0, 13]
  expect found("5, (£5), $5", "£5") == [4]
  expect found("a a a", " a ") == [1]
}

test "a match doesn't cut a character in two" {
  expect found("a—a", concat([[u8(0x94)], "a"])) == []
  expect found("a«a", concat(["a", [u8(0xc2)]])) == []
}

test "a phrase needs a word" { expect Phrase.parse(each("", " ", "—!")) is none }

fn expect_same_as_plain(text: [u8], phrase: [u8]) {
  has_word = plain.characters(phrase).any(character => character.is_in_word)
  expect found(text, phrase) == if has_word { some(plain.matches(text, phrase)) } else { none }
}

test "any part of a text is found where a search of the original finds it" (
  pieces: List<plain.Piece>,
  start: u16,
  size: u8,
) {
  text = plain.text_of(pieces)
  expect_same_as_plain(text, text[Int(start) % (text.size + 1)..].first_items(Int(size) % 32))
}

test "any phrase is found where a search of the original finds it" (
  before: List<plain.Piece>,
  phrase: List<plain.Piece>,
  after: List<plain.Piece>,
) {
  expect_same_as_plain(plain.text_of(before + phrase + after + phrase), plain.text_of(phrase))
}

test "a word whose code ends a longer code is found only where it is" {
  text = samples.many_words(400)
  var false_starts = 0
  samples.with_first(samples.packed([text]), (newsletter, edit speller) => {
    for number in 0..400 by 10 {
      word = "w{number}"
      expected = plain.matches(text, word)
      expect found_in(newsletter, edit speller, word) == expected
      phrase = Phrase.parse(word) else panic("it's a word")
      query = phrase.encode(edit speller) else panic("it's there")
      false_starts += newsletter.coded.find_all_bytes(query.codes).size - expected.size
    }
  })

  expect false_starts > 0
}
