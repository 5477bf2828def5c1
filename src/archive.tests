import ./plain
import ./samples { many_words, packed, resealed }

fn unpacked(bytes: [u8]) -> List<List<u8>> {
  opened = open(bytes)
  opened.newsletters.map(newsletter => opened.text_of(newsletter))
}

fn sample() -> List<u8> { packed(["the mill, the pond".bytes.list()]) }

test "the format, worked by hand" {
  words = concat(["\u{4}\u{2}, ", [u8(0x84)], "mill", [u8(0x84)], "pond", [u8(0x83)], "the"])
  newsletters: List<u8> = [1, 1, '0', 18, 5, 3, 1, 0, 3, 2]
  expect sample() == resealed(concat(["NEWSPACK\u{0}\u{1}\u{3}", words, newsletters, "CRC."]))
}

test "any bytes come back exactly" (texts: List<List<u8>>) {
  expect unpacked(packed(texts)) == texts
}

test "spelling, spacing and punctuation come back exactly" (drafts: List<List<plain.Piece>>) {
  texts = drafts.map(pieces => plain.text_of(pieces))
  expect unpacked(packed(texts)) == texts
}

test "texts come back with vocabularies on each side of 256 tokens" {
  texts = [many_words(each(254, 255, 256, 257, 2000)), []].list()
  expect unpacked(packed(texts)) == texts
}

// This counts for itself, and finds each code's size from how many codes there are of each size.
fn shortest_coded_size(texts: [List<u8>]) -> Int? {
  var uses = Map<List<u8>, Int>()
  for token in texts.flat_map(text => plain.tokens(text)) { uses.increment(token) }
  counts = uses.values().sorted().reversed()
  var sizes = List<Int>()
  for stoppers in 1..=if counts.size <= 256 { 256 } else { 255 } {
    var total = 0, code_size = 1, of_this_size = stoppers, left = stoppers
    for count in counts {
      if left == 0 {
        code_size += 1
        of_this_size *= 256 - stoppers
        left = of_this_size
      }

      left -= 1
      total += count * code_size
    }

    sizes.push(total)
  }

  sizes.min()
}

test "the coded text is as short as any split could make it" {
  texts = [many_words(each(10, 255, 256, 800, 2000)), many_words(300)].list()
  bytes = packed(texts)
  expect open(bytes).newsletters.sum(newsletter => newsletter.coded.size)
    == shortest_coded_size(texts)
}

fn problem_with(bytes: [u8]) -> Problem? {
  _ = unpacked(bytes) catch problem { return problem }
  none
}

test "an archive that's cut short, or has any bit flipped, is refused" {
  bytes = sample()
  for at in 0..bytes.size {
    problem: Problem = if at < signature.size { :not_an_archive } else { :damaged }
    expect problem_with(bytes[..at]) == problem
    for bit in 0..8 {
      var changed = copy bytes
      changed[at] ^= u8(1) << bit
      expect problem_with(changed) == problem
    }
  }
}

fn forged(at: Size, byte: u8) -> List<u8> {
  var bytes = sample()
  bytes[at] = byte
  resealed(bytes)
}

test "a forged archive is refused if it makes no sense" {
  name = sample().size - 12
  expect sample()[name] == '0'
  expect problem_with(forged(9, 2)) == :unknown_version
  expect problem_with(forged(name, '/')) == :damaged     // Its name leads to the root.
  expect problem_with(forged(name + 1, 17)) == :damaged  // Its text has the wrong size.
  expect problem_with(forged(name + 2, 4)) == :damaged   // A byte is left over.
  expect problem_with(forged(name + 7, 4)) == :damaged   // Its last code has no stopper.
}

test "an archive can't have more tokens than its split has codes" {
  var bytes = packed([many_words(300)])
  bytes[signature.size + 1] = 255
  expect open(resealed(bytes)) fails :damaged
}
