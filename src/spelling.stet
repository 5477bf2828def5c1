// Goes from ranks to tokens and back. Unpacking a large vocabulary takes longer than a whole
// search, so only the tokens that are likely to be needed are unpacked, and any other is read when
// it is.
part proofs/spelling

import ./archive { Archive, Problem }
import ./coding { Decoder }
import ./dense { is_coded_as, ranks_in }
import ./newsletters { Newsletter }
import ./ranking
import ./tokens
import ./vocabulary { Prose, Spelled, Vocabulary, are_ranks_of }

// As measured, the tokens with codes of one size are worth unpacking together once there's a byte
// of codes to decode for every so many of them.
const tokens_worth_a_byte = 8

// Returns the tokens that are worth unpacking, to decode about so many bytes.
pub fn common_tokens(packed: Archive, coded_size: Size) -> Vocabulary {
  var count: Size = packed.index.split
  for (_, end) in dense.rank_ranges(packed.index.split, packed.index.token_count) {
    if end / tokens_worth_a_byte <= coded_size { count = end }
  }

  packed.first_tokens(count)
}

// Each core has its own speller, and they share `common`. `fetched` has the tokens from
// `first_fetched` on, which are the last page that was read.
pub type Speller {
  pub readonly packed: read Archive,
  common: read Vocabulary,
  fetched: Vocabulary = Vocabulary(),
  first_fetched: Size = 0,
  bytes_fetched: Size = 0,
  decoder: Decoder,
  // What `fetched` has held before.
  earlier: ProofOnly<List<Page>> = proof_only([]),
}
  claim @decoder.split == @packed.index.split

type Page { first: Size, words: Vocabulary }

// A proof can't know what a file holds. So a speller's claims are about any list of tokens, `all`,
// that agrees with everything that it has read.
pub spec fn Speller.agrees_with(self, all: [Spelled]) -> Bool {
  all.size == @packed.index.token_count
    and is_part_of(all, 0, @common)
    and is_part_of(all, @first_fetched, @fetched)
    and every page in @earlier { is_part_of(all, page.first, page.words) }
}

spec fn is_part_of(all: [Spelled], first: Int, words: Vocabulary) -> Bool {
  every i in 0..words.size { all.get(first + i) == words.token_at(i) }
}

// Whether it has forgotten nothing that it had read by then.
pub spec fn Speller.follows(self, before: Speller) -> Bool {
  @packed.index.split == before.packed.index.split
    and @packed.index.token_count == before.packed.index.token_count
    and every all: List<Spelled> {
      if @agrees_with(all) { before.agrees_with(all) }
    }
}

pub fn Speller.new(packed: Archive, common: Vocabulary) -> Speller {
  Speller { packed, common, decoder: Decoder(packed.index.split) }
}

pub data Token { spelling: [u8], is_word: Bool }

pub spec fn Token.spelled(self) -> Spelled { Spelled { spelling: @spelling, is_word: @is_word } }

inline fn token_in(words: Vocabulary, rank: Size) -> Token {
  require rank < words.size

  claim result.spelled() == words.token_at(rank)

  Token { spelling: words.spelling(rank), is_word: words.is_word(rank) }
}

inline fn token_of(
  common: Vocabulary,
  fetched: Vocabulary,
  first_fetched: Size,
  rank: Size,
) -> Token {
  if rank < common.size { token_in(common, rank) } else { token_in(fetched, rank - first_fetched) }
}

// Makes sure that `token` can return this one.
pub inline fn Speller.fetch(edit self, rank: Size) {
  claim @follows(old self)

  if rank >= @common.size and not (0 <= rank - @first_fetched < @fetched.size) {
    @read_page_of(rank)
  }
}

pub inline fn Speller.token(self, rank: Size) -> Token {
  claim every all: List<Spelled> {
    if @agrees_with(all) { all.get(rank) == result.spelled() }
  }

  token_of(@common, @fetched, @first_fetched, rank)
}

// Once single pages have cost as much as the whole vocabulary would, it reads that instead.
fn Speller.read_page_of(edit self, rank: Size) {
  claim @follows(old self)

  index = @packed.index
  page = rank / index.page_size
  @bytes_fetched += @packed.size_of_pages(page, page + 1)
  (first, end) = if @bytes_fetched > @packed.size_of_pages(0, index.page_count()) {
    (0, index.page_count())
  } else {
    (page, page + 1)
  }

  @earlier = proof_only(@earlier + [Page { first: @first_fetched, words: @fetched }])
  @fetched.clear()
  @first_fetched = first * index.page_size
  @packed.read_pages(first, end, edit @fetched)
}

// Returns the rank whose code starts at `at`, and where the code ends.
pub inline fn Speller.decode_at(self, coded: [u8], at: Size) -> (Size, Size) {
  dense.decode(@packed.index.split, @packed.index.token_count, coded, at) else fail Problem.damaged
}

// Appends the text that the codes in `from..to` stand for, with the spaces between its words put
// back.
pub fn Speller.spell(edit self, coded: [u8], from: Size, to: Size, edit out: List<u8>) {
  require from <= to <= coded.size

  claim @follows(old self)
  claim if succeeds and dense.is_code_start(@packed.index.split, coded, from) {
    every all: List<Spelled> {
      if @agrees_with(all) {
        is_text_of(all, ranks_in(@packed.index.split, coded, from, to), old out, out)
      }
    }
  }

  spec split = @packed.index.split
  spec is_aligned = dense.is_code_start(split, coded, from)
  spec start = Prose { text: out, is_after_word: false }
  @decoder.restart()
  var at = from
  loop {
    invariant from <= at <= to and @follows(old self) and @decoder.split == split
    invariant if is_aligned { dense.is_code_start(split, coded, at) }
    invariant every all: List<Spelled> {
      if is_aligned and @agrees_with(all) {
        start.then_ranks(all, ranks_in(split, coded, from, at)) == @decoder.prose(out)
      }
    }

    spec (run_start, before) = (at, @decoder.prose(out))
    at = @decoder.decode_run(@common, coded, at, to, edit out)
    proof dense.ranks_join(split, coded, from, run_start, at)
    prove every all: List<Spelled> {
      if is_aligned and @agrees_with(all) {
        start.then_ranks(all, ranks_in(split, coded, from, at)) == @decoder.prose(out)
      }
    } by {
      texts_join(
        all,
        @common,
        start,
        ranks_in(split, coded, from, run_start),
        before,
        ranks_in(split, coded, run_start, at),
      )
    }

    if at == to { return }
    (rank, end) = @decode_at(coded[..to], at)
    prove if is_aligned {
      coded[end - 1] < split
        and ranks_in(split, coded, from, end) == ranks_in(split, coded, from, at) + [Int(rank)]
    } by {
      dense.one_code(split, coded, at, rank)
      dense.ranks_join(split, coded, from, at, end)
    }

    @fetch(rank)
    token = token_of(@common, @fetched, @first_fetched, rank)
    @decoder.put(token.spelling, token.is_word, edit out)
    at = end
  }
}

// Whether `after` is `before`, and then the tokens that have these ranks.
pub spec fn is_text_of(all: [Spelled], ranks: [Int], before: [u8], after: [u8]) -> Bool {
  Prose { text: before, is_after_word: false }.then_ranks(all, ranks) is some(prose)
    and prose.text == after
}

pub fn Speller.text_of(edit self, newsletter: Newsletter) -> List<u8> {
  // Given the codes of any ranks, it can only return the text that they stand for.
  claim if succeeds {
    every all: List<Spelled> {
      every ranks: List<Int> {
        if @agrees_with(all) and is_coded_as(@packed.index.split, ranks, newsletter.coded) {
          is_text_of(all, ranks, [], result)
        }
      }
    }
  }

  prove every ranks: List<Int> {
    if is_coded_as(@packed.index.split, ranks, newsletter.coded) {
      ranks_in(@packed.index.split, newsletter.coded, 0, newsletter.coded.size) == ranks
    }
  } by {
    dense.codes_read_back(@packed.index.split, ranks)
  }

  var text = List<u8>()
  text.reserve(min(newsletter.text_size, 16 * newsletter.coded.size))
  @spell(newsletter.coded, 0, newsletter.coded.size, edit text)
  if text.size != newsletter.text_size { fail Problem.damaged }
  text
}

// Returns the rank of each token, or none if any of them isn't in the vocabulary.
pub fn Speller.ranks_of(edit self, wanted: [List<u8>]) -> List<Size>? {
  claim @follows(old self)
  claim if succeeds {
    every all: List<Spelled> {
      if @agrees_with(all) and (old self).can_look_in(all) {
        if result is some(ranks) {
          are_ranks_of(all, ranks, wanted)
        } else {
          any token in wanted { not all.has(as_token(token)) }
        }
      }
    }
  }

  // An unsorted vocabulary is a single page, so `common` has all of it.
  if not @packed.is_sorted { return @common.ranks_of(wanted) }
  var ranks = List<Size>()
  for token in wanted { ranks.push(try @rank_of(token)) }
  ranks
}

// Looking a token up takes the order that ranking.stet gives, or else the whole vocabulary.
pub spec fn Speller.can_look_in(self, all: [Spelled]) -> Bool {
  if @packed.is_sorted {
    ranking.is_in_order(@packed.index.split, all)
  } else {
    @common.size == all.size
  }
}

fn Speller.rank_of(edit self, wanted: [u8]) -> Size? {
  claim @follows(old self)
  claim if succeeds {
    every all: List<Spelled> {
      if @agrees_with(all) and ranking.is_in_order(@packed.index.split, all) {
        if result is some(rank) {
          rank < all.size and all[rank].spelling == wanted
        } else {
          not all.has(as_token(wanted))
        }
      }
    }
  }

  spec split = @packed.index.split
  key = ranking.order_key(wanted, tokens.is_in_word(wanted, 0))
  spec token = as_token(wanted)
  ranges = dense.rank_ranges(@packed.index.split, @packed.index.token_count)
  for i, (start, end) in ranges {
    // The shorter codes have been ruled out.
    invariant @has_none_in(token, 0, dense.start_of_range(ranges, i))

    var low = start, high = end
    while low < high {
      invariant start <= low <= high <= end and @follows(old self)
      invariant @has_none_in(token, 0, low) and @has_none_in(token, high, end)

      middle = (low + high) / 2
      @fetch(middle)
      found = @token(middle)
      if found.spelling == wanted { return middle }
      if ranking.order_key(found.spelling, found.is_word) < key {
        low = middle + 1
      } else {
        high = middle
      }
    }
  }

  none
}

// The token that has a spelling.
pub spec fn as_token(spelling: List<u8>) -> Spelled {
  Spelled { spelling, is_word: spelling.size > 0 and tokens.is_in_word(spelling, 0) }
}
