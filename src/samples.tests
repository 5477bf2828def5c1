// Archives for tests to work on.
import crc
import cursor
import leb128
import ./archive { Archive }
import ./dense
import ./newsletters { Newsletter }
import ./packer { Packer, Plan }
import ./plain
import ./spelling { Speller }
import ./splits
import ./vocabulary { Vocabulary }

// Packs the texts, under the names 0, 1, 2 and so on.
pub fn packed(texts: [List<u8>], packer_count: Size = 1) -> List<u8> {
  var packers = List.filled(packer_count, Packer())
  for number, text in texts { packers[number % packer_count].add(number, "{number}", text) }
  Plan(packers).bytes()
}

// Packs them as version 1 of the program did, in the plainest way.
pub fn packed_as_first_version(texts: [List<u8>]) -> List<u8> {
  var uses = Map<List<u8>, Size>()
  for token in texts.flat_map(text => plain.tokens(text)) { uses.get_or_insert(token, 0) += 1 }
  ranked = uses.entry_list().sorted_by(entry => (-entry.value, entry.key[..]))
  split = splits.best(ranked.map(entry => entry.value))
  var codes = Map<List<u8>, List<u8>>()
  for rank, entry in ranked { codes[entry.key] = dense.encode(split, rank) }

  var out = concat(["NEWSPACK\u{0}\u{1}", [u8(split - 1)]])
  leb128.put(edit out, u64(ranked.size))
  vocabulary.write(ranked.map(entry => entry.key[..]), edit out)
  leb128.put(edit out, u64(texts.size))
  for number, text in texts {
    var coded = List<u8>(), line_counts = List<Int>()
    for token in plain.tokens(text) {
      coded.extend(codes.get(token) else panic("it was counted"))
      line_counts.grow_to(coded.size.ceil_div(1024), 0)
      line_counts[line_counts.size - 1] += token.count(byte => byte == '\n')
    }

    cursor.put_length_prefixed(edit out, "{number}")
    leb128.put(edit out, u64(text.size))
    cursor.put_length_prefixed(edit out, coded)
    for count in line_counts[..coded.size / 1024] { leb128.put(edit out, u64(count)) }
  }

  out.put_le32(crc.crc32c(0, out))
  out
}

pub type Version = first | current

pub fn packed_as(version: Version, texts: [List<u8>]) -> List<u8> {
  match version {
    :first => packed_as_first_version(texts)
    :current => packed(texts)
  }
}

// Opens an archive, and passes on its first newsletter and a speller that has the fewest tokens.
pub fn with_first<T: Owned, E>(bytes: [u8], use: fn(Newsletter, edit Speller) -> T fails E) -> T {
  opened = archive.of_bytes(bytes)
  common = spelling.common_tokens(opened, 0)
  var speller = Speller(opened, common)
  opened.with_newsletter(0, newsletter => use(newsletter, edit speller))
}

pub fn text_of(opened: Archive, number: Size) -> List<u8> {
  common = spelling.common_tokens(opened, 0)
  var speller = Speller(opened, common)
  opened.with_newsletter(number, newsletter => speller.text_of(newsletter))
}

pub fn vocabulary_of(spellings: [[u8]]) -> Vocabulary {
  var stored = List<u8>(), words = Vocabulary()
  vocabulary.write(spellings, edit stored)
  _ = words.read(stored, spellings.size) catch _ { panic("it was just written") }
  words
}

// Changes some bytes, and gives them checksums that fit, as only a forger would.
pub fn forged(original: [u8], changes: [(Size, u8)]) -> List<u8> {
  var bytes = original.list()
  for (at, byte) in changes { bytes[at] = byte }

  // This goes back through the index, as far as the header's entry.
  var entry = original.size - 12, part_end = original.size
  while original.starts_with(archive.header) and part_end > archive.header.size {
    entry -= 12
    part_end = Int(original.load_le64(entry))
    bytes.store_le32(entry + 8, crc.crc32c(0, bytes[..part_end]))
  }

  bytes.store_le32(bytes.size - 4, crc.crc32c(0, bytes[..bytes.size - 4]))
  bytes
}

// A text in which each of so many words is used once or twice, so that many need longer codes.
pub fn many_words(count: Size) -> List<u8> {
  List
    .filled_by(count, n => "w{n} w{n * n % count}{if n % 5 == 4 { ".\n" } else { " " }}")
    .join("")
    .into_bytes()
}
