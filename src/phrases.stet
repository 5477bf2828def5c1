// Finds a phrase in coded text.
//
// From its first word to its last, a match has exactly the phrase's tokens, and so their codes.
// Punctuation at either end may be just part of a separator, as the "." of "Mr." is in "Mr. Smith",
// so that's compared with the spelling of the next token along.
import ./dense
import ./spelling { Speller }
import ./tokens

// `core` has the tokens from the first word to the last. `lead` and `tail` are what's around them.
pub type Phrase {
  pub readonly text: List<u8>,
  pub readonly lead: List<u8>,
  core: List<List<u8>>,
  tail: List<u8>,
}

// Returns none if the text has no word in it.
pub fn Phrase.parse(text: [u8]) -> Phrase? {
  var core = List<List<u8>>()
  tokens.each_token(text, (start, end) => core.push(text[start..end].list()))
  if not core.any(token => tokens.is_in_word(token, 0)) { return none }
  lead = if tokens.is_in_word(text, 0) { List<u8>() } else { core.remove(0) }
  tail = if tokens.is_in_word(text, text.size - 1) {
    List<u8>()
  } else {
    core.remove(core.size - 1)
  }

  Phrase { text, lead, core, tail }
}

// A phrase, and the codes that its core has in one archive.
pub type Query { pub readonly phrase: Phrase, split: dense.Split, codes: List<u8> }

// Returns none if the core has a token that the archive doesn't, so that it can't be found there.
pub fn Phrase.encode(self, edit speller: Speller) -> Query? {
  ranks = try speller.ranks_of(@core)
  split = speller.packed.index.split
  Query { phrase: self, split, codes: ranks.flat_map(rank => dense.encode(split, rank)) }
}

// Returns where the first word's code is in each match, in order, even if matches overlap.
pub fn Query.matches(self, edit speller: Speller, coded: [u8]) -> List<Size> {
  claim if succeeds {
    every at in result { dense.is_match(@split, coded, @codes, at) }
  }

  var found = List<Size>(), from: Size = 0
  while dense.find(@split, coded, @codes, from) is some(at) {
    if has_before(edit speller, coded, at, @phrase.lead)
        and has_after(edit speller, coded, at + @codes.size, @phrase.tail) {
      found.push(at)
    }

    from = at + 1
  }

  found
}

inline fn has_before(edit speller: Speller, coded: [u8], word_start: Size, lead: [u8]) -> Bool {
  if lead.is_empty() { return true }
  if word_start == 0 { return false }
  rank = fetch_at(
    edit speller,
    coded,
    dense.code_start(speller.packed.index.split, coded, word_start - 1),
  )
  separator = separator_for(speller.token(rank))
  separator.ends_with(lead) and tokens.is_between_characters(separator, separator.size - lead.size)
}

inline fn has_after(edit speller: Speller, coded: [u8], word_end: Size, tail: [u8]) -> Bool {
  if tail.is_empty() { return true }
  if word_end == coded.size { return false }
  rank = fetch_at(edit speller, coded, word_end)
  separator = separator_for(speller.token(rank))
  separator.starts_with(tail) and tokens.is_between_characters(separator, tail.size)
}

fn fetch_at(edit speller: Speller, coded: [u8], at: Size) -> Size {
  (rank, _) = speller.decode_at(coded, at)
  speller.fetch(rank)
  rank
}

// Given the token next to a word, returns the separator on that side of the word.
fn separator_for(neighbor: spelling.Token) -> [u8] {
  if neighbor.is_word { " ".bytes } else { neighbor.spelling }
}
