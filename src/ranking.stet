// Puts tokens in order of rank. How often a token is used decides the size of its code, with ties
// going to the first in alphabetical order. Among codes of one size, the order makes no difference
// to the size of the text, so those tokens are sorted by `order_key`. A search can then find one by
// bisection, and neighbors share more of their spelling.
import parallel
import sorted/numbers
import ./dense { Split }
import ./splits
import ./tally { Tally }
import ./tokens

pub data Ranking { split: Split, ids: List<u32> }

// Tokens with newlines come first, which makes them quick to find in coded text.
type Kind = line_break | separator | word

pub fn order_key(token: [u8], is_word: Bool) -> (Int, [u8]) {
  (Int(kind_of(token, is_word)), token)
}

inline fn kind_of(token: [u8], is_word: Bool) -> Kind {
  if is_word { :word } else if token.has('\n') { :line_break } else { :separator }
}

pub fn of(tally: Tally) -> Ranking {
  ids = alphabetical(tally)
  var uses = List<Size>.filled(ids.size, 0), kinds = List.filled(ids.size, Kind.word)
  parallel.each_index(ids.size.ceil_div(part_size), part => {
    edit part_uses = uses.chunk_up_to(part, part_size)
    edit part_kinds = kinds.chunk_up_to(part, part_size)
    for i, id in ids.chunk_up_to(part, part_size) {
      token = tally.spelling(id)
      (part_uses[i], part_kinds[i]) = (tally.uses(id), kind_of(token, tokens.is_in_word(token, 0)))
    }
  })

  by_rank = highest_first(uses)
  split = splits.best(by_rank)
  var quotas = quotas_for(split, by_rank)
  var groups = List.filled(quotas.size * Kind.all.size, List<u32>())
  for i, id in ids {
    groups[admit(edit quotas, uses[i]) * Kind.all.size + Int(kinds[i])].push(id)
  }

  Ranking { split, ids: groups.flatten() }
}

// A thread takes about this many tokens at a time.
const part_size = 8192

// Sorts by the first few bytes, which fit in a number along with the id, and then settles the ties.
fn alphabetical(tally: Tally) -> List<u32> {
  id_bits = u32(tally.size()).bit_width()
  id_mask = (1 << id_bits) - 1
  var keys = tally.used_ids().map(id => Int(tally.prefix(id) >> (id_bits + 1)) << id_bits | id)
  numbers.sort_ints(edit keys)

  var bounds: List<Int> = [0]
  for start in part_size..keys.size by part_size {
    bounds.push(keys.partition_point(key => key < keys[start] & ~id_mask))
  }

  bounds.push(keys.size)
  parallel.parts(edit keys, bounds, (_, edit part) => {
    var start = 0
    for end in 1..=part.size {
      if end == part.size or (part[end] ^ part[start]) > id_mask {
        if end - start > 1 {
          part[start..end].sort_with((a, b) => tally.is_before(a & id_mask, b & id_mask))
        }

        start = end
      }
    }
  })

  keys.map(key => u32(key & id_mask))
}

// Most tokens are used only a few times, so those are sorted by counting.
fn highest_first(uses: [Size]) -> List<Size> {
  var sorted = List<Size>(), tokens_with = [0; 1024]
  sorted.reserve(uses.size)
  for count in uses {
    if count < tokens_with.size { tokens_with[count] += 1 } else { sorted.push(count) }
  }

  sorted.sort_by_int(count => -count)
  for count in reverse 0..tokens_with.size { sorted.grow_by(tokens_with[count], count) }
  sorted
}

// The codes of one size go to tokens with over `least_uses`, and to `ties` that have just that
// many.
type Quota { least_uses: Size, ties: Size }

fn quotas_for(split: Split, by_rank: [Size]) -> List<Quota> {
  dense.rank_ranges(split, by_rank.size).map(((start, end)) => {
    least_uses = by_rank[end - 1]
    more_used = by_rank[start..end].partition_point(count => count > least_uses)
    Quota { least_uses, ties: end - start - more_used }
  })
}

// Returns the first quota that has a place for a token with so many uses.
inline fn admit(edit quotas: [Quota], uses: Size) -> Size {
  for i, edit quota in quotas {
    if uses > quota.least_uses { return i }
    if uses == quota.least_uses and quota.ties > 0 {
      quota.ties -= 1
      return i
    }
  }

  panic("the quotas have a place for every token")
}
