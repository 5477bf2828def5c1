// Lemmas about the fast loops that code and decode whole texts.
part of coding

proof fn run_has_true_codes(
  split: Split,
  ranks: [u32],
  codes: [u32],
  ids: tally.Ids,
  first: Int,
  block: [u16],
  from: Int,
  to: Int,
) {
  require are_codes_for(split, ranks, codes), 0 <= from <= to <= block.size
  require 0 <= first,
    first + block.size <= ids.short.size,
    block == ids.short[first..first + block.size]
  require every i in from..to { block[i] < codes.size and codes[block[i]] != 0 }

  claim dense.codes_of(split, ranks_of(ranks, ids, first + to))
    == dense.codes_of(split, ranks_of(ranks, ids, first + from)) + run_of(codes, block, from, to)
  claim ids.short[..first + to].count(id => id == tally.escape)
    == ids.short[..first + from].count(id => id == tally.escape)

  if from < to {
    run_has_true_codes(split, ranks, codes, ids, first, block, from, to - 1)
    id = block[to - 1]
    prove id == ids.id_at(first + to - 1)
    prove bytes_of(codes[id]) == dense.code_of(split, ranks[id])
  }
}

spec fn prose(text: [u8], after_word: Int) -> Prose {
  Prose { text, is_after_word: after_word == 1 }
}

spec fn are_weights(split: Split, seconds: [u32; 256], thirds: [u32; 256], end: Int) -> Bool {
  every byte in 0..256 {
    if split <= byte < end {
      seconds[byte] == (byte - split + 1) * split
        and thirds[byte] == (byte - split + 1) * split * (256 - split)
    } else {
      seconds[byte] == 0 and thirds[byte] == 0
    }
  }
}

spec fn is_block_at(coded: [u8], at: Int, block: Block) -> Bool {
  0 <= at
    and block[0] == 0
    and block[1] == 0
    and every k in 2..min(66, coded.size - at + 2) { block[k] == coded[at + k - 2] }
}

// The mask has the block's first few stoppers, and none of them follows three continuers.
spec fn are_short_ends(split: Int, block: Block, ends: u64) -> Bool {
  every last in 0..64 {
    if has_bit(ends, last) {
      block[2 + last] < split
        and (last < 3
          or has_bit(ends, last - 1)
          or has_bit(ends, last - 2)
          or has_bit(ends, last - 3))
        and every k in 0..last { has_bit(ends, k) == (block[2 + k] < split) }
    }
  }
}

proof fn next_short_code(
  split: Split,
  seconds: [u32; 256],
  thirds: [u32; 256],
  coded: [u8],
  from: Int,
  at: Int,
  block: Block,
  ends: u64,
  next: Size,
  last: Size,
) {
  require are_weights(split, seconds, thirds, 256),
    is_block_at(coded, at, block),
    are_short_ends(split, block, ends)
  require 0 <= from <= at,
    next <= last < 64,
    at + last < coded.size,
    at == 0 or coded[at - 1] < split
  require has_bit(ends, last), every k in next..last { not has_bit(ends, k) }

  claim dense.ranks_in(split, coded, from, at + last + 1)
    == dense.ranks_in(split, coded, from, at + next) + [short_rank(seconds, thirds, block, last)]

  dense.ranks_join(split, coded, from, at + next, at + last)
  if block[last + 1] < split {
    prove dense.number_before(split, coded, at + last) == 0
  } else if block[last] < split {
    prove dense.number_before(split, coded, at + last - 1) == 0
    prove dense.number_before(split, coded, at + last) == block[last + 1] - split + 1
  } else {
    prove last >= 2 and not has_bit(ends, last - 1) and not has_bit(ends, last - 2)
    prove dense.number_before(split, coded, at + last - 2) == 0
  }
}

proof fn short_token(words: Vocabulary, rank: Int) {
  require 0 <= rank < words.size, (rank + 1) * slot_size <= words.slots.size
  require words.slots[rank * slot_size + 15] % 16 != 0

  claim words.tokens()[rank].is_word == (words.slots[rank * slot_size + 15] >= 128)
  claim words.tokens()[rank].spelling
    == words.slots[rank * slot_size..rank * slot_size + words.slots[rank * slot_size + 15] % 16]
}

proof fn width_of_visited(ends: u64, left: u64, next: Int) {
  require 0 <= next <= 64, next == 0 or has_bit(ends, next - 1)
  require every k in 0..64 { has_bit(left, k) == (k >= next and has_bit(ends, k)) }

  claim (ends ^ left).bit_width() == next by bits
}
