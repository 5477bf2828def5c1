import ./plain
import ./samples

// Reads every `step`th line, and then tries one past the end.
fn expect_true_lines(text: [u8], step: Size) {
  expected = plain.lines(text)
  samples.with_first(samples.packed([text.list()]), (newsletter, edit speller) => {
    var reader = Reader(speller.packed, newsletter), line = List<u8>()
    for number in step - 1..expected.size by step {
      line.clear()
      expect reader.read_line(number, edit speller, edit line) and line == expected[number]
    }

    expect not reader.read_line(expected.size + step - 1, edit speller, edit line)
  })
}

test "lines are unpacked as they were typed" (pieces: List<plain.Piece>, step: u8) {
  expect_true_lines(plain.text_of(pieces), 1 + Int(step) % 3)
}

// It has codes of two sizes, runs of blank lines, and a line that's longer than a block.
fn several_blocks() -> List<u8> {
  concat([samples.many_words(600), "a\n\n\n b\r\n".repeat(400), "c ".repeat(2500), "\nend"])
}

test "a reader jumps to lines in later blocks" {
  expect_true_lines(several_blocks(), each(1, 2, 7, 100, 500, 1722))
}

test "a text may end exactly at the end of a block" {
  expect_true_lines("a\n".repeat(each(511, 512, 513)), each(1, 256, 512))
}

test "each code is on the line that its token was on" {
  text = several_blocks()
  samples.with_first(samples.packed([text]), (newsletter, edit speller) => {
    var stepping = Reader(speller.packed, newsletter), at = 0, line = 0
    for token in plain.tokens(text) {
      expect stepping.skip_to_code(at) == line
      if (at + 2) % block_size < 5 {
        var jumping = Reader(speller.packed, newsletter)
        expect jumping.skip_to_code(at) == line
      }

      at = speller.decode_at(newsletter.coded, at).1
      line += token.count(byte => byte == '\n')
    }
  })
}

test "the blocks before a line aren't decoded" {
  forged = samples.forged(samples.packed(["a\n".repeat(2000).into_bytes()]), [(100, 255)])
  samples.with_first(forged, (newsletter, edit speller) => {
    expect speller.text_of(newsletter) fails Problem.damaged
    var reader = Reader(speller.packed, newsletter), line = List<u8>()
    expect reader.read_line(1500, edit speller, edit line) and line == "a".bytes
  })
}
