import ./plain
import ./samples { Version, forged, many_words, packed, packed_as }

fn unpacked(bytes: [u8]) -> List<List<u8>> {
  opened = of_bytes(bytes)
  opened.list(_ => true).map(listing => samples.text_of(opened, listing.number))
}

const sample_text = "the mill,\nthe pond"

fn sample(version: Version) -> List<u8> { packed_as(version, [sample_text.bytes.list()]) }

test "the format, worked by hand" {
  page = concat(["\u{2},\n", [u8(0x84)], "mill", [u8(0x84)], "pond", [u8(0x83)], "the"])
  newsletter: List<u8> = [1, '0', 18, 5, 3, 1, 0, 3, 2]
  var expected = concat(["NEWSPACK\u{0}\u{2}", page, newsletter, [u8(3), 4, 64, 1, 0, 1]])
  for end in [10, 27, 36] {
    expected.put_le64(u64(end))
    expected.put_le32(crc.crc32c(0, expected[..end]))
  }

  expected.put_le64(36)
  expected.put_le32(crc.crc32c(0, expected))
  expect sample(:current) == expected
}

test "the first version's format, worked by hand" {
  words = concat(["\u{4}", [u8(0x83)], "the\u{2},\n", [u8(0x84)], "mill", [u8(0x84)], "pond"])
  newsletter: List<u8> = [1, '0', 18, 5, 0, 2, 1, 0, 3]
  var expected = concat(["NEWSPACK\u{0}\u{1}\u{3}", words, "\u{1}", newsletter])
  expected.put_le32(crc.crc32c(0, expected))
  expect sample(:first) == expected
  expect unpacked(expected) == [sample_text.bytes.list()]
}

test "any bytes come back exactly" (texts: List<List<u8>>) {
  expect unpacked(packed_as(each(Version.all), texts)) == texts
}

test "spelling, spacing and punctuation come back exactly" (drafts: List<List<plain.Piece>>) {
  texts = drafts.map(pieces => plain.text_of(pieces))
  expect unpacked(packed_as(each(Version.all), texts)) == texts
}

test "texts come back with vocabularies on each side of 256 tokens" {
  texts = [many_words(each(254, 255, 256, 257, 2000)), []].list()
  expect unpacked(packed_as(each(Version.all), texts)) == texts
}

// This counts for itself, and finds each code's size from how many codes there are of each size.
fn shortest_coded_size(texts: [List<u8>]) -> Int? {
  var uses = Map<List<u8>, Int>()
  for token in texts.flat_map(text => plain.tokens(text)) { uses.increment(token) }
  counts = uses.values().sorted().reversed()
  var sizes = List<Int>()
  for stoppers in 1..=if counts.size <= 256 { 256 } else { 255 } {
    var total = 0, code_size = 1, of_this_size = stoppers, left = stoppers
    for count in counts {
      if left == 0 {
        code_size += 1
        of_this_size *= 256 - stoppers
        left = of_this_size
      }

      left -= 1
      total += count * code_size
    }

    sizes.push(total)
  }

  sizes.min()
}

test "the coded text is as short as any split could make it" {
  texts = [many_words(each(10, 255, 256, 800, 2000)), many_words(300)].list()
  bytes = packed(texts)
  expect of_bytes(bytes).list(_ => true).sum(listing => listing.coded_size)
    == shortest_coded_size(texts)
}

fn problem_with(bytes: [u8]) -> Problem? {
  _ = unpacked(bytes) catch Problem(problem) { return problem }
  none
}

// This is all that any command is sure to do.
fn problem_on_checking(bytes: [u8]) -> Problem? {
  of_bytes(bytes).check() catch Problem(problem) { return problem }
  none
}

test "an archive that's cut short, or has any bit flipped, is refused" {
  bytes = sample(each(Version.all))
  for at in 0..bytes.size {
    problem: Problem = if at < signature.size { :not_an_archive } else { :damaged }
    expect problem_on_checking(bytes[..at]) == problem
    for bit in 0..8 {
      var changed = copy bytes
      changed[at] ^= u8(1) << bit
      expect problem_on_checking(changed) == problem
    }
  }
}

test "a forged archive is refused if it makes no sense" {
  bytes = sample(each(Version.all))
  name = (bytes.find_bytes("\u{1}0\u{12}") else panic("the newsletter starts so")) + 1
  expect problem_with(forged(bytes, [(9, 3)])) == :unknown_version
  changes: List<(Size, u8)> = [
    (name, '/'),     // Its name leads to the root.
    (name + 1, 17),  // Its text has the wrong size.
    (name + 2, 4),   // A byte is left over.
    (name + 7, 4),   // Its last code has no stopper.
  ]
  for change in changes { expect problem_with(forged(bytes, [change])) == :damaged }
}

test "an archive can't have more tokens than its split has codes" {
  version = each(Version.all)
  bytes = packed_as(version, [many_words(300)])
  split_at = if version is :first { header.size } else { Int(bytes.load_le64(bytes.size - 12)) }
  expect of_bytes(forged(bytes, [(split_at, 255)])) fails Problem.damaged
}
