// Finds and unpacks single lines of a newsletter. The archive's line marks let a reader jump to
// within a block of any line, so the text before it is never decoded. Lines count from 0 here.
import ./archive { Archive, Newsletter }
import ./breaks { block_size }
import ./dense

// A place in a newsletter, which only moves forward. What's left to read is `rest`, which is the
// end of the last token, and then the codes from `at` on. `line` newlines have been passed.
pub type Reader {
  packed: read Archive,
  newsletter: read Newsletter,
  at: Size = 0,
  rest: [u8] = [],
  line: Int = 0,
}

pub fn Reader.new(packed: Archive, newsletter: Newsletter) -> Reader {
  Reader { packed, newsletter }
}

// Moves to the code that starts at `target`, and returns the line that its token starts on.
pub fn Reader.skip_to_code(edit self, target: Size) -> Int {
  require @rest.is_empty(), @at <= target <= @newsletter.coded.size

  @jump_to_block(target / block_size)
  @skip_codes(target, Int.max_value())
  @line
}

// Appends a line to `out`, without its newline. Returns false if the text ends before that line.
pub fn Reader.read_line(edit self, number: Size, edit out: List<u8>) -> Bool {
  @skip_to_line(number)
  if @rest.is_empty() and @is_past_last_code() { return false }

  if not @rest.has('\n') {
    out.extend(@rest)
    @rest = @read_until_break(edit out)
  }

  (before, after) = @rest.cut('\n')
  out.extend(before)
  @rest = after else []
  @line += 1
  true
}

// Appends tokens to `out` until one has a newline, and returns that one, or nothing at the end.
fn Reader.read_until_break(edit self, edit out: List<u8>) -> [u8] {
  words = @packed.vocabulary
  var after_word = false
  while not @is_past_last_code() {
    rank = @next_rank()
    if not words.is_word(rank) and words.spelling(rank).has('\n') { return words.spelling(rank) }
    if words.is_word(rank) and after_word { out.push(' ') }
    out.extend(words.spelling(rank))
    after_word = words.is_word(rank)
  }

  []
}

fn Reader.skip_to_line(edit self, target: Size) {
  if target <= @line { return }

  // A block may start partway through a line, so this goes to the last that starts on an earlier
  // one.
  @jump_to_block(@newsletter.line_marks.partition_point(line => line < target) - 1)
  while @line < target {
    if @rest.cut('\n').1 is some(after) {
      @rest = after
      @line += 1
    } else {
      @rest = []
      @skip_codes(@newsletter.coded.size, target - @line)
      if @is_past_last_code() { return }
      rank = @next_rank()
      @rest = @packed.vocabulary.spelling(rank)
    }
  }
}

// Moves on to `end`, or to the code that has the `limit`th newline from here if that comes first.
fn Reader.skip_codes(edit self, end: Size, limit: Int) {
  (at, newlines) = @packed.breaks.skip(@newsletter.coded, @at, end, limit) catch _ {
    fail archive.Problem.damaged
  }

  @at = at
  @line += newlines
}

// Stays where it is if it has already reached that block.
fn Reader.jump_to_block(edit self, block: Size) {
  if block * block_size <= @at { return }
  @at = dense.code_start(@packed.split, @newsletter.coded, block * block_size)
  @rest = []
  @line = @newsletter.line_marks[block]
}

fn Reader.is_past_last_code(self) -> Bool { @at == @newsletter.coded.size }

inline fn Reader.next_rank(edit self) -> Size {
  (rank, end) = @packed.decode_at(@newsletter.coded, @at)
  @at = end
  rank
}
