// Cuts text into tokens. A token is a word, or the separator between two words. A single space
// between two words is so common that it gets no token, and is implied wherever two words meet.
import masks
import unicode

// Calls `visit` with the start and end of each token, in order.
pub inline fn each_token(text: [u8], visit: fn(Size, Size)) {
  var start: Size = 0, before = Block { words: 0, spaces: 0 }
  for offset in 0..text.size by 64 {
    block = classify(text, offset)
    after_word = (block.words <<% 1) | (before.words >> 63)
    two_after_word = (block.words <<% 2) | (before.words >> 62)
    after_space = (block.spaces <<% 1) | (before.spaces >> 63)

    // No token ends after an implied space, so that space is cut off the next word instead.
    var ends = (block.words ^ after_word) & ~(block.words & after_space & two_after_word)
    if offset == 0 { ends &= ~u64(1) }
    if text.size - offset < 64 { ends &= (u64(1) << (text.size - offset)) - 1 }
    while ends != 0 {
      bit = masks.first_set_bit(ends)
      is_word = (after_word >> bit) & 1 == 1
      visit(start + Int(is_word & (text[start] == ' ')), offset + bit)
      start = offset + bit
      ends = masks.clear_first_set_bit(ends)
    }

    before = block
  }

  if start < text.size {
    visit(start + Int(text[start] == ' ' and is_in_word(text, text.size - 1)), text.size)
  }
}

// One bit for each of 64 bytes, which says whether it's part of a word, and whether it's a space.
type Block { words: u64, spaces: u64 }

simd fn classify(text: [u8], offset: Size) -> Block {
  var bytes = [u8(0); 64]
  if offset + 64 <= text.size {
    bytes.copy_from(text[offset..offset + 64])
  } else {
    bytes[..text.size - offset].copy_from(text[offset..])
  }

  var words = masks.bitmask_x64(i => is_ascii_word_byte(bytes[i]))
  var unknown = masks.bitmask_x64(i => bytes[i] >= 0x80)
  while unknown != 0 {
    bit = masks.first_set_bit(unknown)
    words |= u64(is_in_word(text, offset + bit)) << bit
    unknown = masks.clear_first_set_bit(unknown)
  }

  Block { words, spaces: masks.bitmask_x64(i => bytes[i] == ' ') }
}

inline fn is_ascii_word_byte(byte: u8) -> Bool { ((byte | 0x20) -% 'a' < 26) | (byte -% '0' < 10) }

// Whether the byte at `at` is part of a letter, a digit or an accent.
pub fn is_in_word(text: [u8], at: Size) -> Bool {
  require at < text.size

  if text[at] < 0x80 { return is_ascii_word_byte(text[at]) }
  match unicode.category(character_over(text, at).1) {
    :uppercase_letter | :lowercase_letter | :titlecase_letter => true
    :modifier_letter | :other_letter | :decimal_number => true
    :nonspacing_mark | :spacing_mark | :enclosing_mark => true
    else => false
  }
}

// Whether the text can be cut at `at` without cutting a character in two.
pub fn is_between_characters(text: [u8], at: Size) -> Bool {
  at >= text.size or character_over(text, at).0 == at
}

// Returns the character that the byte at `at` is part of, and where it starts. A byte that isn't
// valid UTF-8 is read as Latin-1, which suits the files of older word processors.
fn character_over(text: [u8], at: Size) -> (Int, Char) {
  require at < text.size

  for start in reverse max(at - 3, 0)..at + 1 {
    if text.decode_char(start) is some((character, size)) and start + size > at {
      return (start, character)
    }
  }

  (at, Char(text[at]))
}
