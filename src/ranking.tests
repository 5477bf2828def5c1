import ./merging
import ./plain
import ./samples
import ./tally { Tally }

fn ranked(text: [u8]) -> (Split, List<List<u8>>) {
  var tallies = [Tally()]
  _ = tallies[0].add(text)
  merged = merging.merge(tallies)
  Ranking { split, ranks, .. } = of(merged.uses, merged.kinds)
  var spellings = List.filled(ranks.size, List<u8>())
  for i, token in merged.tokens { spellings[ranks[i]] = tallies[0].spelling(token.id) }
  (split, spellings)
}

test "among codes of one size, line breaks come first and words last" {
  expect ranked("pond, the mill.\na the").1.join("|") == ".\n|, |a|mill|pond|the".bytes
}

// Sorts by use, and then sorts each run of ranks whose codes have one size.
fn ranked_plainly(split: Split, text: [u8]) -> List<List<u8>> {
  var uses = Map<List<u8>, Int>()
  for token in plain.tokens(text) { uses.increment(token) }
  by_use = uses.entry_list().sorted_by(entry => (-entry.value, entry.key[..]))
  keys = List.filled_by(by_use.size, rank => {
    token = by_use[rank].key
    (
      dense.encode(split, rank).size,
      plain.characters(token)[0].is_in_word,
      not token.has('\n'),
      token,
    )
  })

  keys.sorted().map(key => key.3)
}

fn expect_same_as_plain(text: [u8]) {
  (split, spellings) = ranked(text)
  expect spellings == ranked_plainly(split, text)
}

test "the most used tokens get the shortest codes" (pieces: List<plain.Piece>, more: List<u8>) {
  expect_same_as_plain(concat([plain.text_of(pieces), samples.many_words(270), more]))
}

test "a large vocabulary is ranked as a plain sort ranks it" {
  beginning = each("", "alike", "muchthesameforalongway")
  words = List.filled_by(20_000, n => "{beginning}{n * n % 40_009}").join(" ")
  expect_same_as_plain(concat([words, " often".repeat(1100), " oftener".repeat(1200)]))
}
