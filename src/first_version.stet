// Version 1 of the format had no index, so one is made by reading the archive through. After the
// header it has:
//
//   1 byte    the number of stoppers, less one
//   varint    the number of tokens, and then those tokens as one page, with the most used first
//   varint    the number of newsletters, and then those newsletters
//   4 bytes   the checksum
import cursor
import ./dense { Count }
import ./index { Index, Invalid }
import ./newsletters
import ./vocabulary { Vocabulary }

// `body` is the whole archive but for its checksum.
pub fn index_of(body: [u8], header_size: Size) -> Index {
  var input = cursor.new(body), words = Vocabulary()
  _ = input.bytes(header_size)
  split = Int(input.u8()) + 1
  token_count = Count.of(input.varint_size()) else fail Invalid {}
  if split == 256 and token_count > 256 { fail Invalid {} }
  page_start = input.position()
  _ = input.bytes(words.read(input.rest, token_count))
  newsletter_count = input.varint_size()

  var made = Index(split, token_count, max(token_count, 1), words.breaks())
  if token_count > 0 { made.add_part(body[..page_start]) }
  made.add_part(body[made.start_of(made.part_count())..input.position()])
  for number in 0..newsletter_count {
    start = input.position()
    _ = newsletters.read(number, edit input)
    made.add_part(body[start..input.position()])
  }

  if not input.is_at_end() { fail Invalid {} }
  made
}
