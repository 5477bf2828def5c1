// An archive holds any number of newsletters, which share one vocabulary and one split. It's made
// of parts, which are read a few at a time and never all held in memory.
//
//   the header   "NEWSPACK" and a zero, so that no typed text is taken for an archive, and then
//                the format's version, 2
//   each page of the vocabulary (see vocabulary.stet)
//   each newsletter (see newsletters.stet)
//   the index of those parts (see index.stet)
//
// In every version, the last 4 bytes are the CRC-32C of all the others.
import cores
import crc
import io
import ./first_version
import ./index { Index, ending_size }
import ./names { Name }
import ./newsletters { Newsletter }
import ./vocabulary { Vocabulary }

pub const signature = "NEWSPACK\u{0}"
pub const header = "{signature}\u{2}"

pub table Problem | message: Str {
  not_an_archive  | "it isn't an archive of newsletters"
  unknown_version | "it was packed by a later version of this program"
  damaged         | "it's damaged or incomplete"
}

type Source = file(io.File) | memory(List<u8>)

// Only the index has been checked when an archive is opened. The claims in main.stet make each
// command `scan` it before it prints or saves anything.
pub type Archive {
  source: Source,
  pub readonly size: Size,
  pub readonly index: Index,
  // Whether tokens are in the order that ranking.stet gives them, as they weren't in version 1.
  pub readonly is_sorted: Bool = true,
}

pub fn open(path: Path) -> Archive {
  file = io.open(path)
  stat = file.stat()

  // A pipe can be read only once, and other versions have no index.
  if stat.kind is not :file or file.read_exact(0, header.size) != header.bytes.list() {
    return of_bytes(read_whole(file))
  }

  with_index(:file(file), stat.size)
}

// Any other kind of file may be huge, or endless, so it's refused by its first bytes.
fn read_whole(file: io.File) -> List<u8> {
  var input = file.reader()
  _ = input.fill(signature.size)
  if not input.buffered().starts_with(signature) { fail Problem.not_an_archive }
  input.read_all()
}

pub fn of_bytes(take bytes: List<u8>) -> Archive {
  size = bytes.size
  if bytes.starts_with(header) { return with_index(:memory(bytes), size) }
  if not bytes.starts_with(signature) { fail Problem.not_an_archive }
  body = bytes[..size - 4]
  if bytes.load_le32(body.size) != crc.crc32c(0, body) { fail Problem.damaged }
  if body.get(signature.size) != 1 { fail Problem.unknown_version }
  made = first_version.index_of(body, header.size) catch _ { fail Problem.damaged }
  Archive { source: :memory(bytes), size, index: made, is_sorted: false }
}

fn with_index(take source: Source, size: Size) -> Archive {
  ending_start = Size.of(size - ending_size) else fail Problem.damaged
  var bytes = List.filled(ending_size, u8(0))
  source.read(ending_start, edit bytes)
  start = bytes.load_le64(0)
  if start > u64(ending_start) { fail Problem.damaged }
  bytes.grow_to(size - Int(start), 0)
  source.read(Int(start), edit bytes)
  found = index.decode(bytes, Int(start)) catch index.Invalid(_) { fail Problem.damaged }

  Archive { source, size, index: found }
}

fn Source.read(self, start: Size, edit into: [u8]) {
  match self {
    :file(file) => if file.read_at(start, edit into) < into.size { fail Problem.damaged }
    :memory(bytes) => into.copy_from(bytes[start..start + into.size])
  }
}

// Reads the parts `first..end` into the start of the buffer. They're checked each time, in case the
// file has changed.
fn Archive.read_parts(self, first: Size, end: Size, edit buffer: List<u8>) {
  claim if succeeds {
    size = @index.start_of(end) - @index.start_of(first)
    0 <= size <= buffer.size and @index.is_intact(first, end, buffer[..size])
  }

  size = @index.start_of(end) - @index.start_of(first)
  if buffer.size < size { buffer = List.filled(size, u8(0)) }
  @source.read(@index.start_of(first), edit buffer[..size])
  if not @index.is_intact(first, end, buffer[..size]) { fail Problem.damaged }
}

// Given the bytes of the parts from `first` on, returns those of one of them.
inline fn Archive.part_in(self, bytes: [u8], first: Size, part: Size) -> [u8] {
  from bytes

  offset = @index.start_of(first)
  bytes[@index.start_of(part) - offset..@index.start_of(part + 1) - offset]
}

// Divides the parts `first..end` into runs of at most `max_bytes`, or else of one part.
fn Archive.runs(self, first: Size, end: Size, max_bytes: Size) -> List<(Size, Size)> {
  claim every part in first..end {
    any (low, high) in result { low <= part < high }
  }

  var runs = List<(Size, Size)>(), start = first
  for part in first + 1..end + 1 {
    invariant every earlier in first..start {
      any (low, high) in runs { low <= earlier < high }
    }

    if part == end or @index.start_of(part + 1) - @index.start_of(start) > max_bytes {
      runs.push((start, part))
      start = part
    }
  }

  runs
}

// This much is read at a time, which stays in the processor's cache while it's checked and
// searched.
const read_size = 64 * 1024

// A core takes this much of a scan at a time. A small archive is done sooner than cores can start.
const share_size = 512 * 1024
const min_size_to_share = 4 << 20

// Checks every byte of the archive, and passes its newsletters to `visit` a few at a time, on
// several cores. Returns all the results in order.
pub fn Archive.scan<R: Copy + Owned, E: Copy>(
  self,
  visit: concurrent fn([Newsletter]) -> List<R> fails E,
) -> List<R> {
  claim if succeeds {
    every part in 0..@index.part_count() {
      any Archive.scan_share(_, start, stop, _) returned _ { start <= part < stop }
    }
  }

  shares = @runs(0, @index.part_count(), if @size < min_size_to_share { @size } else { share_size })
  results = cores.map(shares, share => @scan_share(share.0, share.1, visit))
  prove every (low, high) in shares {
    any Archive.scan_share(_, start, stop, _) returned _ { start == low and stop == high }
  }

  results.flatten()
}

fn Archive.scan_share<R: Copy + Owned, E: Copy>(
  self,
  start: Size,
  stop: Size,
  visit: concurrent fn([Newsletter]) -> List<R> fails E,
) -> List<R> {
  claim if succeeds {
    every part in start..stop { has_checked(part) }
  }

  first_newsletter = 1 + @index.page_count()
  var found = List<R>(), bytes = List.filled(min(read_size, @size), u8(0))
  runs = @runs(start, stop, read_size)
  for i, (first, end) in runs {
    invariant every (low, high) in runs[..i] {
      every part in low..high { has_checked(part) }
    }

    @read_parts(first, end, edit bytes)
    var batch = List<Newsletter>()
    for part in max(first, first_newsletter)..end {
      batch.push(newsletters.parse(part - first_newsletter, @part_in(bytes, first, part)))
    }

    found.append(visit(batch))
  }

  found
}

spec fn has_checked(part: Int) -> Bool {
  any Archive.read_parts(_, first, end, _) returned _ { first <= part < end }
}

// What an archive says about a newsletter, apart from its text.
pub data Listing { number: Size, name: Name, text_size: Size, coded_size: Size }

// Checks every byte of the archive, and lists the newsletters whose names are wanted.
pub fn Archive.list(self, is_wanted: concurrent fn(Str) -> Bool) -> List<Listing> {
  @scan(batch => batch.filter_map(newsletter => {
    Newsletter { number, name, text_size, coded, .. } = newsletter
    if is_wanted(name) {
      Listing { number, name: Name(name), text_size, coded_size: coded.size }
    } else {
      none
    }
  }))
}

pub fn Archive.check(self) { _ = @list(_ => false) }

// Reads a newsletter again, by the number that it had in a scan.
pub fn Archive.with_newsletter<T: Owned, E>(
  self,
  number: Size,
  use: fn(Newsletter) -> T fails E,
) -> T {
  part = 1 + @index.page_count() + number
  var bytes = List<u8>()
  @read_parts(part, part + 1, edit bytes)
  use(newsletters.parse(number, bytes))
}

pub fn Archive.size_of_pages(self, first_page: Size, end_page: Size) -> Size {
  @index.start_of(1 + end_page) - @index.start_of(1 + first_page)
}

// Adds the tokens of the pages `first_page..end_page` to `words`.
pub fn Archive.read_pages(self, first_page: Size, end_page: Size, edit words: Vocabulary) {
  var bytes = List<u8>()
  for (first, end) in @runs(1 + first_page, 1 + end_page, read_size) {
    @read_parts(first, end, edit bytes)
    for part in first..end {
      count = min(@index.token_count - (part - 1) * @index.page_size, @index.page_size)
      _ = words.read(@part_in(bytes, first, part), count) catch _ { fail Problem.damaged }
    }
  }
}

// Returns at least the first `count` tokens, or all that there are.
pub fn Archive.first_tokens(self, count: Size) -> Vocabulary {
  pages = min(count, @index.token_count).ceil_div(@index.page_size)
  var words = Vocabulary(min(pages * @index.page_size, @index.token_count))
  @read_pages(0, pages, edit words)
  words
}
