// Goes from ranks to tokens and back. Unpacking a large vocabulary takes longer than a whole
// search, so only the tokens that are likely to be needed are unpacked, and any other is read when
// it is.
import ./archive { Archive, Problem }
import ./coding { Decoder }
import ./dense
import ./newsletters { Newsletter }
import ./ranking
import ./tokens
import ./vocabulary { Vocabulary }

// As measured, the tokens with codes of one size are worth unpacking together once there's a byte
// of codes to decode for every so many of them.
const tokens_worth_a_byte = 8

// Returns the tokens that are worth unpacking, to decode about so many bytes.
pub fn common_tokens(packed: Archive, coded_size: Size) -> Vocabulary {
  var count: Size = packed.index.split
  for (_, end) in dense.rank_ranges(packed.index.split, packed.index.token_count) {
    if end / tokens_worth_a_byte <= coded_size { count = end }
  }

  packed.first_tokens(count)
}

// Each core has its own speller, and they share `common`. `fetched` has the tokens from
// `first_fetched` on, which are the last page that was read.
pub type Speller {
  pub readonly packed: read Archive,
  common: read Vocabulary,
  fetched: Vocabulary = Vocabulary(),
  first_fetched: Size = 0,
  bytes_fetched: Size = 0,
  decoder: Decoder,
}

pub fn Speller.new(packed: Archive, common: Vocabulary) -> Speller {
  Speller { packed, common, decoder: Decoder(packed.index.split) }
}

pub data Token { spelling: [u8], is_word: Bool }

inline fn token_in(words: Vocabulary, rank: Size) -> Token {
  Token { spelling: words.spelling(rank), is_word: words.is_word(rank) }
}

inline fn token_of(
  common: Vocabulary,
  fetched: Vocabulary,
  first_fetched: Size,
  rank: Size,
) -> Token {
  if rank < common.size { token_in(common, rank) } else { token_in(fetched, rank - first_fetched) }
}

// Makes sure that `token` can return this one.
pub inline fn Speller.fetch(edit self, rank: Size) {
  if rank >= @common.size and not (0 <= rank - @first_fetched < @fetched.size) {
    @read_page_of(rank)
  }
}

pub inline fn Speller.token(self, rank: Size) -> Token {
  token_of(@common, @fetched, @first_fetched, rank)
}

// Once single pages have cost as much as the whole vocabulary would, it reads that instead.
fn Speller.read_page_of(edit self, rank: Size) {
  index = @packed.index
  page = rank / index.page_size
  @bytes_fetched += @packed.size_of_pages(page, page + 1)
  (first, end) = if @bytes_fetched > @packed.size_of_pages(0, index.page_count()) {
    (0, index.page_count())
  } else {
    (page, page + 1)
  }

  @fetched.clear()
  @first_fetched = first * index.page_size
  @packed.read_pages(first, end, edit @fetched)
}

// Returns the rank whose code starts at `at`, and where the code ends.
pub inline fn Speller.decode_at(self, coded: [u8], at: Size) -> (Size, Size) {
  dense.decode(@packed.index.split, @packed.index.token_count, coded, at) else fail Problem.damaged
}

// Appends the text that the codes in `from..to` stand for, with the spaces between its words put
// back.
pub fn Speller.spell(edit self, coded: [u8], from: Size, to: Size, edit out: List<u8>) {
  @decoder.restart()
  var at = @decoder.decode_run(@common, coded, from, to, edit out)
  while at < to {
    (rank, end) = @decode_at(coded[..to], at)
    @fetch(rank)
    token = token_of(@common, @fetched, @first_fetched, rank)
    @decoder.put(token.spelling, token.is_word, edit out)
    at = @decoder.decode_run(@common, coded, end, to, edit out)
  }
}

pub fn Speller.text_of(edit self, newsletter: Newsletter) -> List<u8> {
  var text = List<u8>()
  text.reserve(min(newsletter.text_size, 16 * newsletter.coded.size))
  @spell(newsletter.coded, 0, newsletter.coded.size, edit text)
  if text.size != newsletter.text_size { fail Problem.damaged }
  text
}

// Returns the rank of each token, or none if any of them isn't in the vocabulary.
pub fn Speller.ranks_of(edit self, wanted: [List<u8>]) -> List<Size>? {
  // An unsorted vocabulary is a single page, so `common` has all of it.
  if not @packed.is_sorted { return @common.ranks_of(wanted) }
  var ranks = List<Size>()
  for token in wanted { ranks.push(try @rank_of(token)) }
  ranks
}

fn Speller.rank_of(edit self, wanted: [u8]) -> Size? {
  key = ranking.order_key(wanted, tokens.is_in_word(wanted, 0))
  for (start, end) in dense.rank_ranges(@packed.index.split, @packed.index.token_count) {
    var low = start, high = end
    while low < high {
      middle = (low + high) / 2
      @fetch(middle)
      token = @token(middle)
      if token.spelling == wanted { return middle }
      if ranking.order_key(token.spelling, token.is_word) < key {
        low = middle + 1
      } else {
        high = middle
      }
    }
  }

  none
}
