// Finds and unpacks single lines of a newsletter. The archive's line marks let a reader jump to
// within a block of any line, so the text before it is never decoded. Lines count from 0 here.
import ./archive { Archive, Newsletter }
import ./coding { block_size }
import ./dense

// A place in a newsletter, which only moves forward. What's left to read is `rest`, which is the
// end of the last token, and then the codes from `at` on. `line` newlines have been passed.
pub type Reader {
  packed: read Archive,
  newsletter: read Newsletter,
  at: Size = 0,
  rest: [u8] = [],
  line: Int = 0,
}

pub fn Reader.new(packed: Archive, newsletter: Newsletter) -> Reader {
  Reader { packed, newsletter }
}

// Moves to the code that starts at `target`, and returns the line that its token starts on.
pub fn Reader.skip_to_code(edit self, target: Size) -> Int {
  require @rest.is_empty(), @at <= target <= @newsletter.coded.size

  @jump_to_block(target / block_size)
  while @at < target {
    rank = @next_rank()
    @line += @packed.vocabulary.newlines[rank]
  }

  @line
}

// Appends a line to `out`, without its newline. Returns false if the text ends before that line.
pub fn Reader.read_line(edit self, number: Size, edit out: List<u8>) -> Bool {
  @skip_to_line(number)
  if @rest.is_empty() and @is_past_last_code() { return false }

  var after_word = false
  loop {
    (before, after) = @rest.cut('\n')
    out.extend(before)
    @rest = after else []
    if after is not none or @is_past_last_code() { break }

    rank = @next_rank()
    is_word = @packed.vocabulary.is_word[rank]
    if is_word and after_word { out.push(' ') }
    @rest = @packed.vocabulary.spelling(rank)
    after_word = is_word
  }

  @line += 1
  true
}

fn Reader.skip_to_line(edit self, target: Size) {
  if target <= @line { return }

  // A block may start partway through a line, so this goes to the last that starts on an earlier
  // one.
  @jump_to_block(@newsletter.line_marks.partition_point(line => line < target) - 1)
  while @line < target {
    if @rest.cut('\n').1 is some(after) {
      @rest = after
      @line += 1
    } else {
      @rest = []
      if @is_past_last_code() { return }
      rank = @next_rank()
      newlines = @packed.vocabulary.newlines[rank]
      if @line + newlines < target {
        @line += newlines
      } else {
        @rest = @packed.vocabulary.spelling(rank)
      }
    }
  }
}

// Stays where it is if it has already reached that block.
fn Reader.jump_to_block(edit self, block: Size) {
  if block * block_size <= @at { return }
  @at = dense.code_start(@packed.split, @newsletter.coded, block * block_size)
  @rest = []
  @line = @newsletter.line_marks[block]
}

fn Reader.is_past_last_code(self) -> Bool { @at == @newsletter.coded.size }

inline fn Reader.next_rank(edit self) -> Size {
  (rank, end) = @packed.decode_at(@newsletter.coded, @at)
  @at = end
  rank
}
