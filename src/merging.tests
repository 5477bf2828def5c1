import ./plain

fn expect_true_merge(texts: [List<u8>]) {
  tallies = texts.map(text => {
    var counted = Tally()
    _ = counted.add(text)
    counted
  })

  var uses = Map<List<u8>, Int>()
  for token in texts.flat_map(text => plain.tokens(text)) { uses.increment(token) }
  expected = uses.keys().sorted()

  merged = merge(tallies)
  expect merged.tokens.map(token => tallies[token.owner].spelling(token.id)) == expected
  expect merged.uses.map(count => Int(count)) == expected.map(token => uses.get(token) else 0)
  positions = List.filled_by(expected.size, i => u32(i))
  for owner, counted in tallies {
    for id, position in merged.by_id(owner, counted.size(), positions) {
      if counted.entry(id).uses > 0 { expect expected[position] == counted.spelling(u32(id)) }
    }
  }
}

test "each token is listed once, in order, with all its uses" (
  first: List<plain.Piece>,
  second: List<plain.Piece>,
  bytes: List<u8>,
) {
  expect_true_merge([plain.text_of(first), plain.text_of(second), bytes])
}

test "tokens that differ only in their size or their last byte stay apart" {
  texts = List.filled_by(20, size => {
    concat(["a".repeat(size), "b", List.filled(size, u8(0)), "a".repeat(size)])
  })

  expect_true_merge(texts + texts)
}

test "large vocabularies are merged a section at a time" {
  beginning = each("", "muchthesameforalongway")
  expect_true_merge(List.filled_by(3, part => {
    List.filled_by(5000, n => "{beginning}{n * (part + 2)}").join(" ").into_bytes()
  }))
}
