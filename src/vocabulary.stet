// The distinct tokens of an archive, listed by rank, with the most used first.
//
// It's stored as a count, and then each token as what it adds to the start of the one before it.
// Tokens that are used equally often are in alphabetical order, so most share a few bytes.
//
//   1 byte   bit 7: the token is a word
//            bits 4 to 6: how many bytes it shares with the one before
//            bits 0 to 3: how many bytes it adds, or 15 for more than 14
//   varint   only after a 15: how many it adds beyond that
//   bytes    those that it adds
import cursor
import leb128
import ./breaks { Break }
import ./tally { Tally }
import ./tokens

const max_shared = 7
const long_size = 15

// So many zeros follow the last spelling that any short one can be copied as a whole block.
const block_size = 16

pub type Vocabulary {
  spellings: List<u8> = List.filled(block_size, u8(0)),
  starts: List<Size> = [0],
  // This is stored, so that a later version of Unicode can't change where spaces are restored.
  pub readonly is_word: List<Bool> = [],
}

// The stored bytes can't be a vocabulary.
pub type Invalid {}

// Returns the ids of the tokens in order of rank.
pub fn ranking(tally: Tally) -> List<u32> {
  var ids = tally.used_ids()
  ids.sort_by(id => tally.spelling(id))
  ids.sort_by_int(id => -tally.uses(id))
  ids
}

pub fn Vocabulary.of(ranked: [[u8]]) -> Vocabulary {
  var vocabulary = Vocabulary {}
  for token in ranked { vocabulary.push(0, token, tokens.is_in_word(token, 0)) }
  vocabulary
}

// Adds a token that begins with `shared` bytes of the one before.
fn Vocabulary.push(edit self, shared: Size, added: [u8], is_word: Bool) {
  start = @starts[@size()]
  @spellings.grow_by(shared + added.size, 0)
  if shared > 0 { @spellings.copy_items(@starts[@size() - 1], start, shared) }
  @spellings[start + shared..start + shared + added.size].copy_from(added)
  @starts.push(start + shared + added.size)
  @is_word.push(is_word)
}

pub fn Vocabulary.size(self) -> Size { @is_word.size }

pub fn Vocabulary.spelling(self, rank: Size) -> [u8] {
  @spellings[@starts[rank]..@starts[rank + 1]]
}

pub fn Vocabulary.breaks(self) -> List<Break> {
  var found = List<Break>()
  for rank, is_word in @is_word {
    newlines = if is_word { 0 } else { @spelling(rank).count(byte => byte == '\n') }
    if newlines > 0 { found.push(Break { rank, newlines }) }
  }

  found
}

// Returns the rank of each token, or none if any of them isn't in the vocabulary.
pub fn Vocabulary.ranks_of(self, wanted: [List<u8>]) -> List<Size>? {
  var found = Map<List<u8>, Size?>(), first_bytes = [false; 256]
  for token in wanted {
    found[token] = none
    first_bytes[token[0]] = true
  }

  for rank in 0..@size() {
    if first_bytes[@spellings[@starts[rank]]] {
      if edit found.get(@spelling(rank)) is some(slot) { slot = rank }
    }
  }

  var ranks = List<Size>()
  for token in wanted { ranks.push(try found[token]) }
  ranks
}

// Writes a token at `out[at..]`, and returns where it ends. It may also write junk after that.
pub inline fn Vocabulary.copy_to(self, rank: Size, edit out: List<u8>, at: Size) -> Size {
  (start, end) = (@starts[rank], @starts[rank + 1])
  size = end - start
  if at + size + block_size > out.size { out.grow_to(at + size + 4096, 0) }
  if size <= block_size {
    out[at..at + block_size].copy_from(@spellings[start..start + block_size])
  } else {
    out[at..at + size].copy_from(@spellings[start..end])
  }

  at + size
}

pub fn Vocabulary.write(self, edit out: List<u8>) {
  leb128.put(edit out, u64(@size()))
  for rank in 0..@size() {
    token = @spelling(rank)
    shared = if rank == 0 {
      0
    } else {
      min(token.common_prefix(@spelling(rank - 1)).size, max_shared)
    }

    added = token.size - shared
    out.push(u8((Int(@is_word[rank]) << 7) | (shared << 4) | min(added, long_size)))
    if added >= long_size { leb128.put(edit out, u64(added - long_size)) }
    out.extend(token[shared..])
  }
}

pub fn Vocabulary.read(edit input: cursor.Cursor) -> Vocabulary {
  var vocabulary = Vocabulary {}, previous_size = 0
  for _ in 0..input.varint_size() {
    header = Int(input.u8())
    (shared, short_size) = ((header >> 4) & max_shared, header & long_size)
    added = input.bytes(short_size + if short_size == long_size { input.varint_size() } else { 0 })
    if shared > previous_size or shared + added.size == 0 { fail Invalid {} }
    vocabulary.push(shared, added, header >= 0x80)
    previous_size = shared + added.size
  }

  vocabulary
}
