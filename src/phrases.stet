// Finds a phrase in coded text.
//
// From its first word to its last, a match has exactly the phrase's tokens, and so their codes.
// Punctuation at either end may be just part of a separator, as the "." of "Mr." is in "Mr. Smith",
// so that's compared with the spelling of the next token along.
part proofs/phrases

import ./dense { Split, codes_of }
import ./spelling { Speller }
import ./tokens
import ./vocabulary { Spelled }

// `core` has the tokens from the first word to the last. `lead` and `tail` are what's around them.
pub type Phrase {
  pub readonly text: List<u8>,
  pub readonly lead: List<u8>,
  core: List<List<u8>>,
  tail: List<u8>,
} where core.size > 0

// Returns none if the text has no word in it.
pub fn Phrase.parse(text: [u8]) -> Phrase? {
  var core = List<List<u8>>()
  tokens.each_token(text, (start, end) => core.push(text[start..end].list()))
  if not core.any(token => tokens.is_in_word(token, 0)) { return none }
  lead = if tokens.is_in_word(text, 0) { List<u8>() } else { core.remove(0) }
  tail = if tokens.is_in_word(text, text.size - 1) {
    List<u8>()
  } else {
    core.remove(core.size - 1)
  }

  Phrase { text, lead, core, tail }
}

// A phrase, and the codes that its core has in one archive.
pub type Query {
  pub readonly phrase: Phrase,
  split: Split,
  ranks: ProofOnly<List<Int>>,
  codes: List<u8>,
}
  claim @ranks.size > 0 and dense.is_coded_as(@split, @ranks, @codes)

// Returns none if the core has a token that the archive doesn't, so that it can't be found there.
pub fn Phrase.encode(self, edit speller: Speller) -> Query? {
  claim if succeeds {
    every all: List<Spelled> {
      if speller.agrees_with(all) and (old speller).can_look_in(all) {
        if result is some(query) {
          query.phrase == self
            and query.split == speller.packed.index.split
            and spells(all, query.ranks, @core)
        } else {
          any token in @core { not all.has(spelling.as_token(token)) }
        }
      }
    }
  }

  ranks = try speller.ranks_of(@core)
  split = speller.packed.index.split
  spec numbers = ranks.map(rank => Int(rank))
  var codes = List<u8>()
  for i, rank in ranks {
    invariant dense.is_coded_as(split, numbers[..i], codes)

    codes.append(dense.encode(split, rank))
  }

  Query { phrase: self, split, ranks: proof_only(numbers), codes }
}

spec fn spells(all: [Spelled], ranks: [Int], spellings: [List<u8>]) -> Bool {
  ranks.size == spellings.size and every i, rank in ranks {
    all.get(rank) is some(token) and token.spelling == spellings[i]
  }
}

// Whether the phrase is in a text, with its first word at token number `i`. The text is given as
// its ranks among `all`, so this says nothing of codes.
pub spec fn Query.is_at_token(self, all: [Spelled], text: [Int], i: Int) -> Bool {
  end = i + @ranks.size
  0 <= i
    and end <= text.size
    and text[i..end] == @ranks
    and (@phrase.lead.is_empty() or (i > 0 and fits_before(all.get(text[i - 1]), @phrase.lead)))
    and (@phrase.tail.is_empty()
      or (end < text.size and fits_after(all.get(text[end]), @phrase.tail)))
}

// Whether the phrase's lead can be the end of what's between this token and a word.
spec fn fits_before(neighbor: Spelled?, lead: [u8]) -> Bool {
  token = neighbor else return false
  if token.is_word { return lead == [' '] }
  at = token.spelling.size - lead.size
  appears_at(token.spelling, lead, at) and tokens.is_between_characters(token.spelling, at)
}

spec fn fits_after(neighbor: Spelled?, tail: [u8]) -> Bool {
  token = neighbor else return false
  if token.is_word { return tail == [' '] }
  appears_at(token.spelling, tail, 0) and tokens.is_between_characters(token.spelling, tail.size)
}

// Returns where the first word's code is in each match, in order, even if matches overlap.
pub fn Query.matches(self, edit speller: Speller, coded: [u8]) -> List<Size> {
  claim if succeeds {
    every at in result { dense.is_match(@split, coded, @codes, at) }
  }

  claim if succeeds {
    every i in 1..result.size { result[i - 1] < result[i] }
  }

  // It finds the phrase at every token where the text has it, and at no other.
  claim if succeeds and speller.packed.index.split == @split {
    every all: List<Spelled> {
      every text: List<Int> {
        if speller.agrees_with(all) and dense.is_coded_as(@split, text, coded) {
          every i in 0..text.size + 1 {
            (any at in result { at == codes_of(@split, text[..i]).size })
              == @is_at_token(all, text, i)
          }
        }
      }
    }
  }

  spec is_same_split = speller.packed.index.split == @split
  var found = List<Size>(), from: Size = 0
  while dense.find(@split, coded, @codes, from) is some(at) {
    invariant every i, place in found {
      place < from
        and dense.is_match(@split, coded, @codes, place)
        and (i == 0 or found[i - 1] < place)
    }

    invariant every all: List<Spelled> {
      if is_same_split and speller.agrees_with(all) {
        every place in 0..from {
          (any other in found { other == place }) == @is_at_byte(all, coded, place)
        }
      }
    }

    if has_before(edit speller, coded, at, @phrase.lead)
        and has_after(edit speller, coded, at + @codes.size, @phrase.tail) {
      found.push(at)
    }

    from = at + 1
  }

  prove every all: List<Spelled> {
    every text: List<Int> {
      every i in 0..text.size + 1 {
        if dense.is_coded_as(@split, text, coded) {
          @is_at_byte(all, coded, codes_of(@split, text[..i]).size) == @is_at_token(all, text, i)
        }
      }
    }
  } by {
    bytes_match_as_tokens_do(self, all, text, coded, i)
  }

  found
}

inline fn has_before(edit speller: Speller, coded: [u8], word_start: Size, lead: [u8]) -> Bool {
  require word_start <= coded.size

  claim speller.follows(old speller)
  claim if succeeds and dense.is_code_start(speller.packed.index.split, coded, word_start) {
    every all: List<Spelled> {
      if speller.agrees_with(all) {
        result == is_lead_at(speller.packed.index.split, all, coded, word_start, lead)
      }
    }
  }

  if lead.is_empty() { return true }
  if word_start == 0 { return false }
  rank = fetch_at(
    edit speller,
    coded,
    dense.code_start(speller.packed.index.split, coded, word_start - 1),
  )
  separator = separator_for(speller.token(rank))
  separator.ends_with(lead) and tokens.is_between_characters(separator, separator.size - lead.size)
}

inline fn has_after(edit speller: Speller, coded: [u8], word_end: Size, tail: [u8]) -> Bool {
  require word_end <= coded.size

  claim speller.follows(old speller)
  claim if succeeds and dense.is_code_start(speller.packed.index.split, coded, word_end) {
    every all: List<Spelled> {
      if speller.agrees_with(all) {
        result == is_tail_at(speller.packed.index.split, all, coded, word_end, tail)
      }
    }
  }

  if tail.is_empty() { return true }
  if word_end == coded.size { return false }
  rank = fetch_at(edit speller, coded, word_end)
  separator = separator_for(speller.token(rank))
  separator.starts_with(tail) and tokens.is_between_characters(separator, tail.size)
}

fn fetch_at(edit speller: Speller, coded: [u8], at: Size) -> Size {
  require at <= coded.size

  claim speller.follows(old speller)
  claim if succeeds and dense.is_code_start(speller.packed.index.split, coded, at) {
    dense.ranks_in(speller.packed.index.split, coded, at, coded.size).first() == Int(result)
      and every last in at..coded.size {
        if coded[last] < speller.packed.index.split
            and dense.are_continuers(speller.packed.index.split, coded, at, last) {
          result == dense.rank_ending_at(speller.packed.index.split, coded, last)
        }
      }
  }

  spec split = speller.packed.index.split
  (rank, _end) = speller.decode_at(coded, at)
  prove if dense.is_code_start(split, coded, at) {
    dense.ranks_in(split, coded, at, coded.size).first() == Int(rank)
  } by {
    dense.one_code(split, coded, at, rank)
  }

  speller.fetch(rank)
  rank
}

// Given the token next to a word, returns the separator on that side of the word.
fn separator_for(neighbor: spelling.Token) -> [u8] {
  if neighbor.is_word { " ".bytes } else { neighbor.spelling }
}
