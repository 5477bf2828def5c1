// Finds and unpacks single lines of a newsletter. The archive's line marks let a reader jump to
// within a block of any line, so the text before it is never decoded. Lines count from 0 here.
import ./archive { Archive, Problem }
import ./breaks { block_size }
import ./dense
import ./newsletters { Newsletter }
import ./spelling { Speller }

// A place in a newsletter, which only moves forward. What's left to read is the last token from
// `token_at` on, and then the codes from `at` on. `line` newlines have been passed.
pub type Reader {
  packed: read Archive,
  newsletter: read Newsletter,
  line_marks: List<Size>,
  at: Size = 0,
  token: List<u8> = [],
  token_at: Size = 0,
  line: Int = 0,
}

pub fn Reader.new(packed: Archive, newsletter: Newsletter) -> Reader {
  Reader { packed, newsletter, line_marks: newsletter.line_marks() }
}

// Moves to the code that starts at `target`, and returns the line that its token starts on.
pub fn Reader.skip_to_code(edit self, target: Size) -> Int {
  require @rest().is_empty(), @at <= target <= @newsletter.coded.size

  claim if succeeds and (old self).has_true_counts() {
    result == @newlines_before(target) and @has_true_counts()
  }

  @jump_to_block(target / block_size)
  proof breaks.newlines_join(@packed.index.breaks, @newsletter.coded, @at, target)
  @skip_codes(target, Int.max_value())
  @line
}

// Whether its line is right for where it is, and each line mark is right for its block.
pub spec fn Reader.has_true_counts(self) -> Bool {
  0 <= @line
    and @line == @newlines_before(@at)
    and every block, mark in @line_marks { mark == @newlines_before(block * block_size) }
}

pub spec fn Reader.newlines_before(self, at: Int) -> Int {
  @packed.index.breaks.newlines_in(@newsletter.coded, 0, at)
}

// Appends a line to `out`, without its newline. Returns false if the text ends before that line.
pub fn Reader.read_line(
  edit self,
  number: Size,
  edit speller: Speller,
  edit out: List<u8>,
) -> Bool {
  from constants

  @skip_to_line(number, edit speller)
  if @rest().is_empty() and @is_past_last_code() { return false }

  if not @rest().has('\n') {
    if not @rest().is_empty() { out.extend(@rest()) }
    start = @at
    @skip_codes(@newsletter.coded.size, 1)
    speller.spell(@newsletter.coded, start, @at, edit out)
    @take_token(edit speller)
  }

  size = @rest().find_or_end('\n')
  if size > 0 { out.extend(@rest()[..size]) }
  @token_at = min(@token_at + size + 1, @token.size)
  @line += 1
  true
}

fn Reader.skip_to_line(edit self, target: Size, edit speller: Speller) {
  from constants

  if target <= @line { return }

  // A block may start partway through a line, so this goes to the last that starts on an earlier
  // one.
  @jump_to_block(@line_marks.partition_point(line => line < target) - 1)
  while @line < target {
    if @rest().find('\n') is some(newline) {
      @token_at += newline + 1
      @line += 1
    } else {
      @skip_codes(@newsletter.coded.size, target - @line)
      @take_token(edit speller)
      if @token.is_empty() { return }
    }
  }
}

// Moves on to `end`, or to the code that has the `limit`th newline from here if that comes first.
inline fn Reader.skip_codes(edit self, end: Size, limit: Int) {
  (at, newlines) = @packed.index.breaks.skip(@newsletter.coded, @at, end, limit) catch _ {
    fail Problem.damaged
  }

  if newlines > @newsletter.text_size - @line { fail Problem.damaged }
  @at = at
  @line += newlines
}

// Stays where it is if it has already reached that block.
inline fn Reader.jump_to_block(edit self, block: Size) {
  claim if (old self).has_true_counts() { @has_true_counts() }

  if block * block_size <= @at { return }
  @at = dense.code_start(@packed.index.split, @newsletter.coded, block * block_size)
  proof dense.no_code_ends(@packed.index.split, @newsletter.coded, @at, block * block_size)
  proof breaks.newlines_join(@packed.index.breaks, @newsletter.coded, @at, block * block_size)
  @token_at = @token.size
  @line = @line_marks[block]
}

// Replaces `token` with the next one, or with nothing at the end.
inline fn Reader.take_token(edit self, edit speller: Speller) {
  from constants

  @token.clear()
  @token_at = 0
  if @is_past_last_code() { return }
  (rank, end) = speller.decode_at(@newsletter.coded, @at)
  speller.fetch(rank)
  @token.extend(speller.token(rank).spelling)
  @at = end
}

inline fn Reader.rest(self) -> [u8] { @token[@token_at..] }
inline fn Reader.is_past_last_code(self) -> Bool { @at == @newsletter.coded.size }
