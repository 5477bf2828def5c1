// Lemmas about the fast loops that code and decode whole texts.
part of coding

proof fn run_has_true_codes(
  split: Split,
  ranks: [u32],
  codes: [u32],
  ids: tally.Ids,
  first: Int,
  block: [u16],
  from: Int,
  to: Int,
) {
  require are_codes_for(split, ranks, codes), 0 <= from <= to <= block.size
  require 0 <= first,
    first + block.size <= ids.short.size,
    block == ids.short[first..first + block.size]
  require every i in from..to { block[i] < codes.size and codes[block[i]] != 0 }

  claim dense.codes_of(split, ranks_of(ranks, ids, first + to))
    == dense.codes_of(split, ranks_of(ranks, ids, first + from)) + run_of(codes, block, from, to)
  claim ids.short[..first + to].count(id => id == tally.escape)
    == ids.short[..first + from].count(id => id == tally.escape)

  if from < to {
    run_has_true_codes(split, ranks, codes, ids, first, block, from, to - 1)
    id = block[to - 1]
    prove id == ids.id_at(first + to - 1)
    prove bytes_of(codes[id]) == dense.code_of(split, ranks[id])
  }
}
