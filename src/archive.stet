// An archive holds any number of newsletters, which share one vocabulary and one split.
//
//   9 bytes   "NEWSPACK" and a zero, so that no typed text is taken for an archive
//   1 byte    the format's version, 1
//   1 byte    the number of stoppers, less one
//   ...       the vocabulary (see vocabulary.stet)
//   varint    the number of newsletters, and for each:
//               its name, in UTF-8, after a varint of its size
//               a varint of the size of its text
//               its coded text, after a varint of its size
//               for each whole block of 1,024 coded bytes, a varint of how many lines end there
//   4 bytes   the CRC-32C of all the above, lowest byte first
import crc
import cursor
import leb128
import ./breaks { Breaks }
import ./coding
import ./dense { Split }
import ./names { Name }
import ./ranking { Ranking }
import ./tally { Tally }
import ./vocabulary { Vocabulary }

pub const signature = "NEWSPACK\u{0}"
const version = 1

pub table Problem | message: Str {
  not_an_archive  | "it isn't an archive of newsletters"
  unknown_version | "it was packed by a later version of this program"
  damaged         | "it's damaged or incomplete"
}

// Collects newsletters. No code can be chosen until they've all been counted.
pub type Packer { tally: Tally, drafts: List<Draft> }
type Draft { name: Name, text_size: Size, tokens: tally.Span }

pub fn Packer.new() -> Packer { Packer { tally: Tally(), drafts: [] } }

pub fn Packer.add(edit self, name: Name, text: [u8]) {
  @drafts.push(Draft { name, text_size: text.size, tokens: @tally.add(text) })
}

// Returns the archive's bytes.
pub fn Packer.finish(self) -> List<u8> {
  Ranking { split, ids: ranked_ids } = ranking.of(@tally)
  var ranks = List.filled(@tally.size(), u32(0))
  for rank, id in ranked_ids { ranks[id] = u32(rank) }
  encoder = coding.Encoder(split, ranks)

  var out = concat([signature, [u8(version), u8(split - 1)]])
  leb128.put(edit out, u64(ranked_ids.size))
  start = out.size
  vocabulary.write(ranked_ids.map(id => @tally.spelling(id)), edit out)
  var words = Vocabulary(ranked_ids.size)
  _ = words.read(out[start..], ranked_ids.size) catch _ { panic("it was just written") }
  line_breaks = Breaks(split, words.size, words.breaks())
  leb128.put(edit out, u64(@drafts.size))
  for draft in @drafts {
    cursor.put_length_prefixed(edit out, draft.name)
    leb128.put(edit out, u64(draft.text_size))
    var coded = List<u8>()
    encoder.encode(@tally.ids_in(draft.tokens), edit coded)
    cursor.put_length_prefixed(edit out, coded)
    counts = line_breaks.count_by_block(coded) catch _ { panic("the codes were just made") }
    for newlines in counts { leb128.put(edit out, u64(newlines)) }
  }

  out.put_le32(crc.crc32c(0, out))
  out
}

// An archive that's been opened. Its coded texts are still the bytes that it was read from.
pub data Archive {
  size: Size,
  split: Split,
  vocabulary: Vocabulary,
  breaks: Breaks,
  newsletters: List<Newsletter>,
}

pub data Newsletter { name: Name, text_size: Size, coded: [u8], line_marks: List<Size> }

pub fn open(bytes: [u8]) -> Archive {
  if not bytes.starts_with(signature) { fail Problem.not_an_archive }
  body = bytes[..bytes.size - 4]
  if bytes.load_le32(body.size) != crc.crc32c(0, body) { fail Problem.damaged }
  if body.get(signature.size) != version { fail Problem.unknown_version }
  parse(body[signature.size + 1..], bytes.size) catch _ { fail Problem.damaged }
}

fn parse(contents: [u8], size: Size) -> Archive {
  var input = cursor.new(contents)
  split = Int(input.u8()) + 1
  count = input.varint_size()
  var words = Vocabulary()
  _ = input.bytes(words.read(input.rest, count))
  if split == 256 and words.size > 256 { fail Problem.damaged }

  var newsletters = List<Newsletter>()
  for _ in 0..input.varint_size() { newsletters.push(parse_newsletter(edit input)) }

  if not input.is_at_end() { fail Problem.damaged }
  Archive {
    size,
    split,
    breaks: Breaks(split, words.size, words.breaks()),
    vocabulary: words,
    newsletters,
  }
}

fn parse_newsletter(edit input: cursor.Cursor) -> Newsletter {
  path = input.length_prefixed().utf8() else fail Problem.damaged
  name = Name.of(path) else fail Problem.damaged
  text_size = input.varint_size()
  coded = input.length_prefixed()
  var line_marks: List<Size> = [0]
  for block in 0..coded.size / breaks.block_size {
    newlines = line_marks[block] + input.varint_size()
    if newlines > text_size { fail Problem.damaged }
    line_marks.push(newlines)
  }

  Newsletter { name, text_size, coded, line_marks }
}

pub fn Archive.text_of(self, newsletter: Newsletter) -> List<u8> {
  text = coding.decode(@split, @vocabulary, newsletter.coded) catch _ { fail Problem.damaged }
  if text.size != newsletter.text_size { fail Problem.damaged }
  text
}

// Returns the rank whose code starts at `at` in a newsletter's coded text, and where the code ends.
pub inline fn Archive.decode_at(self, coded: [u8], at: Size) -> (Size, Size) {
  dense.decode(@split, @vocabulary.size, coded, at) else fail Problem.damaged
}
