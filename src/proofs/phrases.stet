// Why a match among the bytes is a match among the tokens, and the other way round.
part of phrases

spec fn Query.is_at_byte(self, all: [Spelled], coded: [u8], at: Int) -> Bool {
  dense.is_match(@split, coded, @codes, at)
    and is_lead_at(@split, all, coded, at, @phrase.lead)
    and is_tail_at(@split, all, coded, at + @codes.size, @phrase.tail)
}

spec fn is_lead_at(split: Split, all: [Spelled], coded: [u8], at: Int, lead: [u8]) -> Bool {
  lead.is_empty()
    or (at > 0 and fits_before(all.get(dense.rank_ending_at(split, coded, at - 1)), lead))
}

spec fn is_tail_at(split: Split, all: [Spelled], coded: [u8], at: Int, tail: [u8]) -> Bool {
  tail.is_empty()
    or (dense.ranks_in(split, coded, at, coded.size).first() is some(rank)
      and fits_after(all.get(rank), tail))
}

proof fn bytes_match_as_tokens_do(query: Query, all: [Spelled], text: [Int], coded: [u8], i: Int) {
  require dense.is_coded_as(query.split, text, coded), 0 <= i <= text.size

  claim query.is_at_byte(all, coded, codes_of(query.split, text[..i]).size)
    == query.is_at_token(all, text, i)

  (split, end) = (query.split, i + query.ranks.size)
  at = codes_of(split, text[..i]).size
  dense.codes_match_as_ranks_do(split, text, query.ranks, i)
  if dense.is_match(split, coded, query.codes, at) {
    dense.cut_between_codes(split, text, i)
    dense.cut_between_codes(split, text, end)
    dense.codes_join(split, text[..i], query.ranks)
    prove text[..end] == text[..i] + query.ranks
  }
}
