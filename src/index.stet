// The index at the end of an archive says where each of its parts is (see archive.stet), and has
// their checksums, so that any part can be read and checked without the others.
//
//   1 byte    the number of stoppers, less one
//   varint    the number of tokens
//   varint    the number of tokens in a page of the vocabulary
//   varint    the number of tokens that have newlines, and for each:
//               a varint of how many ranks lie between it and the one before
//               a varint of its newlines
//   ...       for each part: 8 bytes for where it ends, and 4 for the CRC-32C of the file up to there
//   8 bytes   where the index starts
//   4 bytes   the CRC-32C of the file up to here
//
// Numbers have their lowest byte first.
import crc
import cursor
import leb128
import ./breaks { Break, Breaks }
import ./dense { Count, Split }

const entry_size = 12
pub const ending_size = 12

pub type PageSize = Int where 1 <= it <= 1 << 48

pub type Index {
  pub readonly split: Split,
  pub readonly token_count: Count,
  pub readonly page_size: PageSize,
  pub readonly breaks: Breaks,
  entries: List<u8> = [],
}
  claim @breaks.split == @split

// The bytes can't be an index.
pub data Invalid {}

// Starts with no parts.
pub fn Index.new(
  split: Split,
  token_count: Count,
  page_size: PageSize,
  take breaks: List<Break>,
) -> Index {
  Index { split, token_count, page_size, breaks: Breaks(split, token_count, breaks) }
}

// Records the next part of the file.
pub fn Index.add_part(edit self, part: [u8]) {
  (start, checksum) = (@start_of(@part_count()), @checksum_before(@part_count()))
  @entries.put_le64(u64(start + part.size))
  @entries.put_le32(crc.crc32c(checksum, part))
}

pub fn Index.part_count(self) -> Size { @entries.size / entry_size }
pub fn Index.page_count(self) -> Size { @token_count.ceil_div(@page_size) }

// The part after the last is the index itself.
pub inline fn Index.start_of(self, part: Size) -> Size {
  if part == 0 { 0 } else { Int(@entries.load_le64((part - 1) * entry_size)) }
}

fn Index.checksum_before(self, part: Size) -> u32 {
  if part == 0 { 0 } else { @entries.load_le32(part * entry_size - 4) }
}

// Whether these are the bytes that were saved as the parts `first..end`.
pub fn Index.is_intact(self, first: Size, end: Size, bytes: [u8]) -> Bool {
  crc.crc32c(@checksum_before(first), bytes) == @checksum_before(end)
}

pub fn Index.encode(self) -> List<u8> {
  var out: List<u8> = [u8(@split - 1)], next_rank = 0
  for number in [@token_count, @page_size, @breaks.all.size] { leb128.put(edit out, u64(number)) }
  for Break { rank, newlines } in @breaks.all {
    leb128.put(edit out, u64(rank - next_rank))
    leb128.put(edit out, u64(newlines))
    next_rank = rank + 1
  }

  out.extend(@entries)
  out.put_le64(u64(@start_of(@part_count())))
  out.put_le32(crc.crc32c(@checksum_before(@part_count()), out))
  out
}

// Reads the index that runs from `start` to the end of a file.
pub fn decode(take bytes: List<u8>, start: Size) -> Index {
  entries_end = Size.of(bytes.size - ending_size) else fail Invalid {}
  checksum_so_far = bytes.le32(entries_end - 4) else fail Invalid {}
  if crc.crc32c(checksum_so_far, bytes[..bytes.size - 4]) != bytes.load_le32(bytes.size - 4) {
    fail Invalid {}
  }

  var input = cursor.new(bytes[..entries_end])
  var index = decode_head(edit input, start) catch _ { fail Invalid {} }
  entries_start = input.position()
  bytes.truncate(entries_end)
  bytes.remove_range(0, entries_start)
  if not are_in_order(bytes, start) or bytes.size / entry_size <= index.page_count() {
    fail Invalid {}
  }

  index.entries = bytes
  index
}

fn decode_head(edit input: cursor.Cursor, start: Size) -> Index {
  split = Int(input.u8()) + 1
  token_count = Count.of(input.varint_size()) else fail Invalid {}
  page_size = PageSize.of(input.varint_size()) else fail Invalid {}
  if token_count > start or (split == 256 and token_count > 256) { fail Invalid {} }

  var breaks = List<Break>(), next_rank = 0
  for _ in 0..input.varint_size() {
    rank = next_rank + input.varint_size()
    if rank >= token_count { fail Invalid {} }
    breaks.push(Break { rank, newlines: input.varint_size() })
    next_rank = rank + 1
  }

  Index(split, token_count, page_size, breaks)
}

// Whether the parts follow one another, and end where the index starts.
fn are_in_order(entries: [u8], index_start: Size) -> Bool {
  if entries.size % entry_size != 0 { return false }
  var previous_end = u64(0)
  for at in 0..entries.size by entry_size {
    if entries.load_le64(at) < previous_end { return false }
    previous_end = entries.load_le64(at)
  }

  previous_end == u64(index_start)
}
