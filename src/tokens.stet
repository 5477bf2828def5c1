// Cuts text into tokens. A token is a word, or the separator between two words. A single space
// between two words is so common that it gets no token, and is implied wherever two words meet.
import masks
import unicode

// Text is cut this many bytes at a time, so that its tokens stay in the processor's nearest cache.
pub const window_size = 2048

// A window is written and read 16 items at a time, so it has some room after its end.
const capacity = window_size + 32

pub type Offset = u16 where it <= window_size

// A copy of a short stretch of text, and where its tokens are.
pub type Window {
  pub readonly bytes: [u8; capacity] = [0; capacity],
  // These are where each token starts, and then where the next window does.
  pub readonly starts: [Offset; capacity] = [0; capacity],
  // This is 1 for a byte that comes just after an implied space, and otherwise 0.
  is_after_gap: [u8; capacity] = [0; capacity],
}

pub fn Window.new() -> Window { Window {} }

pub inline fn Window.end_of(self, token: Size) -> Int {
  next = Int(@starts[token + 1])
  next - @is_after_gap[next]
}

// Calls `visit` with the start and end of each token, in order.
pub fn each_token(text: [u8], visit: fn(Size, Size)) {
  var window = Window(), from: Size = 0
  while from < text.size {
    count = window.cut(text, from)
    for i in 0..count { visit(from + window.starts[i], from + window.end_of(i)) }
    if count > 0 {
      from += window.starts[count]
    } else {
      (end, next) = cut_one(text, from)
      visit(from, end)
      from = next
    }
  }
}

// Fills the window from the token that starts at `from`, and returns how many whole tokens it has.
// If that's 0, the first is too long, and is left to `cut_one`.
pub simd fn Window.cut(edit self, text: [u8], from: Size) -> Size {
  require from < text.size

  size = min(text.size - from, window_size)
  var count: Size = 1, block = classify(text, from), last_word = block.words & 1, last_gap = u64(0)
  for offset in 0..size by 64 {
    next = classify(text, from + offset + 64)
    after_word = (block.words <<% 1) | last_word
    gaps = block.spaces & after_word & ((block.words >> 1) | (next.words <<% 63))
    after_gap = (gaps <<% 1) | last_gap
    edit flags = @is_after_gap[offset..offset + 64]
    for k in 0..64 {
      flags[k] = if (after_gap >> k) & 1 == 1 { 1 } else { 0 }
    }

    var starts = (block.words ^ after_word) & ~gaps
    if size - offset < 64 { starts &= (u64(1) << (size - offset)) - 1 }
    put_offsets(starts, offset, edit @starts[count..])
    count += starts.count_ones()
    (last_word, last_gap, block) = (block.words >> 63, gaps >> 63, next)
  }

  @bytes[..size].copy_from(text[from..from + size])
  if from + size < text.size { return count - 1 }
  @starts[count] = u16(size)
  @is_after_gap[size] = 0
  count
}

// Writes the offset of each set bit, and then junk. Most masks have under 16 bits set, so writing
// 16 regardless saves a branch that a processor can't predict.
inline fn put_offsets(mask: u64, first: Size, edit offsets: [Offset]) {
  require first + 64 <= window_size

  var left = mask
  for at in 0..64 by 16 {
    edit group = offsets[at..at + 16]
    for k in 0..16 {
      group[k] = u16(first + masks.first_set_bit(left))
      left = masks.clear_first_set_bit(left)
    }

    if left == 0 { break }
  }
}

// Returns where the token that starts at `from` ends, and where the next one starts.
pub simd fn cut_one(text: [u8], from: Size) -> (Size, Size) {
  is_word = is_in_word(text, from)
  for offset in from..text.size by 64 {
    words = classify(text, offset).words
    others = if is_word { ~words } else { words }
    if others != 0 {
      end = offset + masks.first_set_bit(others)
      has_gap = end + 1 < text.size and text[end] == ' ' and is_in_word(text, end + 1)
      return (end, end + Int(has_gap))
    }
  }

  (text.size, text.size)
}

// One bit for each of 64 bytes, which says whether it's part of a word, and whether it's a space.
type Block { words: u64, spaces: u64 }

inline fn classify(text: [u8], offset: Size) -> Block {
  var bytes = [u8(0); 64]
  if offset + 64 <= text.size {
    bytes.copy_from(text[offset..offset + 64])
  } else if offset < text.size {
    bytes[..text.size - offset].copy_from(text[offset..])
  }

  var words = masks.bitmask_x64(i => is_ascii_word_byte(bytes[i]))
  spaces = masks.bitmask_x64(i => bytes[i] == ' ')
  not_ascii = masks.bitmask_x64(i => bytes[i] >= 0x80)
  if not_ascii != 0 { words |= those_in_words(text, offset, not_ascii) }
  Block { words, spaces }
}

// Keeps the bits of `mask` whose bytes, counted from `offset`, are part of a word.
fn those_in_words(text: [u8], offset: Size, mask: u64) -> u64 {
  var words = u64(0), left = mask
  while left != 0 {
    bit = masks.first_set_bit(left)

    // These are U+2000 to U+203F, which have the curly quotes and the dashes, and no letters.
    if text[offset + bit..] is [0xe2, 0x80, 0x80..=0xbf, ..] {
      left &= ~(u64(7) <<% bit)
    } else {
      words |= u64(is_in_word(text, offset + bit)) << bit
      left = masks.clear_first_set_bit(left)
    }
  }

  words
}

pub inline fn is_ascii_word_byte(byte: u8) -> Bool {
  ((byte | 0x20) -% 'a' < 26) | (byte -% '0' < 10)
}

// Whether the byte at `at` is part of a letter, a digit or an accent.
pub fn is_in_word(text: [u8], at: Size) -> Bool {
  require at < text.size

  if text[at] < 0x80 { return is_ascii_word_byte(text[at]) }
  match unicode.category(character_over(text, at).1) {
    :uppercase_letter | :lowercase_letter | :titlecase_letter => true
    :modifier_letter | :other_letter | :decimal_number => true
    :nonspacing_mark | :spacing_mark | :enclosing_mark => true
    else => false
  }
}

// Whether the text can be cut at `at` without cutting a character in two.
pub fn is_between_characters(text: [u8], at: Size) -> Bool {
  at >= text.size or character_over(text, at).0 == at
}

// Returns the character that the byte at `at` is part of, and where it starts. A byte that isn't
// valid UTF-8 is read as Latin-1, which suits the files of older word processors.
fn character_over(text: [u8], at: Size) -> (Int, Char) {
  require at < text.size

  for start in reverse max(at - 3, 0)..at + 1 {
    if text.decode_char(start) is some((character, size)) and start + size > at {
      return (start, character)
    }
  }

  (at, Char(text[at]))
}
