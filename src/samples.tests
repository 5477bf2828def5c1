// Archives for tests to work on.
import crc
import ./archive
import ./vocabulary { Vocabulary }

// Packs the texts, under the names 0, 1, 2 and so on.
pub fn packed(texts: [List<u8>]) -> List<u8> {
  var packer = archive.Packer()
  for number, text in texts { packer.add("{number}", text) }
  packer.finish()
}

pub fn vocabulary_of(spellings: [[u8]]) -> Vocabulary {
  var stored = List<u8>(), words = Vocabulary()
  vocabulary.write(spellings, edit stored)
  _ = words.read(stored, spellings.size) catch _ { panic("it was just written") }
  words
}

// Gives changed bytes a checksum that fits them, as only a forger would.
pub fn resealed(take bytes: List<u8>) -> List<u8> {
  bytes.store_le32(bytes.size - 4, crc.crc32c(0, bytes[..bytes.size - 4]))
  bytes
}

// A text in which each of so many words is used once or twice, so that many need longer codes.
pub fn many_words(count: Size) -> List<u8> {
  List
    .filled_by(count, n => "w{n} w{n * n % count}{if n % 5 == 4 { ".\n" } else { " " }}")
    .join("")
    .into_bytes()
}
