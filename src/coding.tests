import ./dense { BadCode }
import ./samples { vocabulary_of }

const word_count = 3000
const words: List<Text> = List.filled_by(word_count, n => "w{n}")
const numbered: Vocabulary = vocabulary_of(words.map(word => word.bytes))

// Decodes as a speller does, with the proved decoder for what the fast one leaves.
fn decode(split: Split, known: Vocabulary, coded: [u8]) -> List<u8> {
  var out = List<u8>(), decoder = Decoder(split)
  var at = decoder.decode_run(known, coded, 0, coded.size, edit out)
  while at < coded.size {
    (rank, end) = dense.decode(split, known.size, coded, at) else fail BadCode {}
    expect known.spelling(rank).size >= slot_size or end - at > 3
    decoder.put(known.spelling(rank), known.is_word(rank), edit out)
    at = decoder.decode_run(known, coded, end, coded.size, edit out)
  }

  out
}

fn encoded(split: Split, ranks: [u32], short: [u16], escaped: [u32]) -> List<u8> {
  var out = List<u8>()
  Encoder(split, ranks.list(), short_codes(split, ranks.size))
    .encode(tally.Ids { short: short.list(), escaped: escaped.list() }, edit out)
  out
}

test "a space is put back only between two words" {
  few = vocabulary_of(["the".bytes, "Llanfairpwllgwyngyll".bytes, ", ".bytes])
  expect decode(2, few, [0, 1, 2, 0, 0, 0]) == "the Llanfairpwllgwyngyll, the the".bytes
  expect decode(2, few, []) == []
}

// With 255 stoppers, the later words have codes of up to 12 bytes.
test "a long text has the codes that the dense code gives, and decodes again" {
  split = each(1, 2, 200, 254, 255)
  ids = List.filled_by(4000, i => u32(i * 7 % word_count))
  coded = encoded(split, List.filled_by(word_count, id => u32(id)), ids.map(id => u16(id)), [])
  expect coded == ids.flat_map(id => dense.encode(split, id))
  expect decode(split, numbered, coded) == ids.map(id => words[id]).join(" ").bytes
}

// The claims would also hold if every code were left to the plain encoder.
test "every code of up to three bytes is a short one" {
  expect short_codes(200, 20_000).size == 20_000
  expect short_codes(255, 20_000).size == 3 * 255
}

test "ids are coded by their ranks" { expect encoded(2, [1, 2, 0], [0, 1, 2], []) == [1, 2, 0, 0] }

test "ids that don't fit in 16 bits are coded too" {
  split = each(200, 255)
  ranks = List.filled_by(70_000, id => u32(id % 3000))
  expect encoded(split, ranks, [tally.escape, 5, tally.escape], [69_001, 68_999])
    == [1, 5, 2999].flat_map(rank => dense.encode(split, rank))
}

// Decodes one code at a time, with the proved decoder.
fn decode_plainly(split: Split, coded: [u8]) -> List<u8>? {
  var found = List<Text>(), at = 0
  while at < coded.size {
    (rank, end) = try dense.decode(split, word_count, coded, at)
    found.push(words[rank])
    at = end
  }

  found.join(" ").into_bytes()
}

test "any bytes decode as they do one code at a time" (split: Split, coded: List<u8>) {
  if decode_plainly(split, coded) is some(text) {
    expect decode(split, numbered, coded) == text
  } else {
    expect decode(split, numbered, coded) fails BadCode {}
  }
}

test "a code that's cut short, or past the last rank, is refused" {
  expect decode(200, numbered, [5, 200]) fails BadCode {}
  expect decode(200, numbered, dense.encode(200, word_count)) fails BadCode {}
  expect decode(1, numbered, List.filled(100, u8(255))) fails BadCode {}
}
