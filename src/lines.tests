import ./plain
import ./samples

// Reads every `step`th line, and then tries one past the end.
fn expect_true_lines(text: [u8], step: Size) {
  bytes = samples.packed([text.list()])
  packed = archive.open(bytes)
  expected = plain.lines(text)
  var reader = Reader(packed, packed.newsletters[0]), line = List<u8>()
  for number in step - 1..expected.size by step {
    line.clear()
    expect reader.read_line(number, edit line) and line == expected[number]
  }

  expect not reader.read_line(expected.size + step - 1, edit line)
}

test "lines are unpacked as they were typed" (pieces: List<plain.Piece>, step: u8) {
  expect_true_lines(plain.text_of(pieces), 1 + Int(step) % 3)
}

// It has codes of two sizes, runs of blank lines, and a line that's longer than a block.
fn several_blocks() -> List<u8> {
  concat([samples.many_words(600), "a\n\n\n b\r\n".repeat(400), "c ".repeat(2500), "\nend"])
}

test "a reader jumps to lines in later blocks" {
  expect_true_lines(several_blocks(), each(1, 2, 7, 100, 500, 1722))
}

test "a text may end exactly at the end of a block" {
  expect_true_lines("a\n".repeat(each(511, 512, 513)), each(1, 256, 512))
}

test "each code is on the line that its token was on" {
  text = several_blocks()
  bytes = samples.packed([text])
  packed = archive.open(bytes)
  newsletter = packed.newsletters[0]
  var stepping = Reader(packed, newsletter), at = 0, line = 0
  for token in plain.tokens(text) {
    expect stepping.skip_to_code(at) == line
    if (at + 2) % block_size < 5 {
      var jumping = Reader(packed, newsletter)
      expect jumping.skip_to_code(at) == line
    }

    at = packed.decode_at(newsletter.coded, at).1
    line += token.count(byte => byte == '\n')
  }
}

test "the blocks before a line aren't decoded" {
  var bytes = samples.packed(["a\n".repeat(2000).into_bytes()])
  bytes[100] = 255
  forged = samples.resealed(bytes)
  packed = archive.open(forged)
  expect packed.text_of(packed.newsletters[0]) fails :damaged
  var reader = Reader(packed, packed.newsletters[0]), line = List<u8>()
  expect reader.read_line(1500, edit line) and line == "a".bytes
}
