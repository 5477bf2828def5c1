// A checksum stops accidents, but anyone can work one out for bytes that they've changed. These
// tests pass if nothing panics, and the only failure is that the archive is refused.
import cursor
import leb128
import ./archive { Archive }
import ./breaks { Break }
import ./index { Index }
import ./phrases { Phrase }
import ./samples { many_words }
import ./search
import ./summary
import ./vocabulary

// Does what each command does, and returns how many of those refused the archive.
fn refusals_of(bytes: [u8], phrases: [Text], context: Size) -> Int {
  opened = archive.of_bytes(bytes) catch archive.Problem(_) { return 1 }
  var refusals = 0
  for phrase in phrases {
    search_for(opened, phrase, context) catch archive.Problem(_) { refusals += 1 }
  }

  unpack(opened) catch archive.Problem(_) { refusals += 1 }
  refusals
}

fn search_for(opened: Archive, text: Str, context: Size) {
  found = search.find(opened, Phrase.parse(text) else panic("it has a word")) else return
  expect found.count() > 0
  search.report(opened, found, context, _ => {})
}

fn unpack(opened: Archive) {
  _ = summary.of(opened)
  _ = opened.first_tokens(opened.index.token_count)
  for listing in opened.list(_ => true) {
    text = samples.text_of(opened, listing.number)
    expect text.size == listing.text_size
  }
}

// It has nine pages of vocabulary, breaks with codes of both sizes, and texts of several blocks.
fn large_archive(version: samples.Version) -> List<u8> {
  texts = [many_words(550), [], concat(["a b.\n".repeat(400), "Llanfairpwllgwyngyll!\n\n", "w549"])]
  samples.packed_as(version, texts.list())
}

const large_phrases: List<Text> = ["w549", ".\nw545 ", "\n\nw549"]

test "a large archive with a few forged bytes crashes nothing" (changes: List<(u16, u8)>) {
  set_time_limit(120s)
  bytes = large_archive(each(samples.Version.all))
  spread = changes.first_items(4).map(((at, byte)) => (Size(Int(at) * 7919 % bytes.size), byte))
  _ = refusals_of(samples.forged(bytes, spread), large_phrases, 1)
}

test "no forged byte of a large archive's index crashes anything" {
  set_time_limit(120s)
  (bytes, change) = (large_archive(:current), u8(each(1, 128, 255)))
  expect refusals_of(bytes, large_phrases, 1) == 0
  for at in Int(bytes.load_le64(bytes.size - 12))..bytes.size - 4 {
    _ = refusals_of(samples.forged(bytes, [(at, bytes[at] +% change)]), large_phrases, 1)
  }
}

// One newsletter of a block and a bit, whose counts of bytes and lines are whatever is given.
fn with_counts(text_size: Size, newlines: Size, first_block_lines: Size, codes: [u8]) -> List<u8> {
  var page = List<u8>(), newsletter = List<u8>()
  vocabulary.write(["\n".bytes, "a".bytes, "b".bytes], edit page)
  cursor.put_length_prefixed(edit newsletter, "0")
  leb128.put(edit newsletter, u64(text_size))
  cursor.put_length_prefixed(edit newsletter, codes)
  leb128.put(edit newsletter, u64(first_block_lines))

  var made = Index(3, 3, 64, [Break { rank: 0, newlines }]), bytes = List<u8>()
  for part in [archive.header.bytes.list(), page, newsletter] {
    made.add_part(part)
    bytes.extend(part)
  }

  bytes + made.encode()
}

// Changing a byte or two never makes a number huge, so these are written whole.
test "forged counts of bytes and lines crash nothing, however large" {
  most = each(1 << 48, 1 << 56)
  (text_size, newlines) = (each(0, 600, most), each(0, 1, 2, most - 1, most))
  lines = each(0, 512, most - 9, most - 5, most - 1, most)
  codes = concat([[u8(1), 0].repeat(516), [u8(2), 0, 1, 0, 1, 0, 1]])
  bytes = with_counts(text_size, newlines, lines, codes)
  for context in [0, 3, most] { _ = refusals_of(bytes, ["b", "\nb\na", "a"], context) }
}
