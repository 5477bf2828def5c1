import ./plain

fn Tally.ids_of(edit self, text: [u8]) -> List<u32> {
  ids = @add(text)
  var escaped = ids.escaped.reversed()
  ids.short.map(id => if id == escape {
    escaped.pop() else panic("it was listed")
  } else {
    u32(id)
  })
}

fn Tally.used_ids(self) -> List<u32> {
  List.filled_by(@size(), id => u32(id)).filter(id => @uses(id) > 0)
}

fn Tally.uses(self, id: Size) -> Int { @entry(id).uses }

test "a token keeps its id from one text to the next" {
  var tally = Tally()
  expect tally.ids_of("the mill, the pond") == [1, 2, 3, 1, 4]
  expect tally.ids_of("pond") == [4]
  expect tally.used_ids().map(id => tally.uses(id)) == [2, 1, 1, 2]
}

test "tokens that differ only in their size or their last byte are told apart" {
  var tally = Tally(), ids = Set<u32>()
  for size in 1..=20 {
    ids.extend(tally.ids_of(List.filled(size, u8(0))))
    ids.extend(tally.ids_of("a".repeat(size)))
    ids.extend(tally.ids_of("a".repeat(size - 1) + "b"))
  }

  expect ids.size == 60
}

test "ids survive as the table grows, and outgrow 16 bits" {
  text = List.filled_by(140_000, n => "{n}").join(" ")
  var tally = Tally()
  for _ in 0..2 {
    expect tally.ids_of(text) == List.filled_by(140_000, n => u32(n + 1 + Int(n + 1 >= escape)))
  }

  expect tally.used_ids().all(id => tally.uses(id) == 2)
}

fn expect_true_tally(text: [u8]) {
  var tally = Tally()
  ids = tally.ids_of(text)
  expect ids.map(id => tally.spelling(id)) == plain.tokens(text)
  expect Set.of(tally.used_ids().map(id => tally.spelling(id))).size == Set.of(ids).size
  expect tally.used_ids().size == Set.of(ids).size
  expect tally.used_ids().all(id => tally.uses(id) == ids.count(other => other == id))
}

test "ids spell the text's tokens, and no token has two" (pieces: List<plain.Piece>) {
  expect_true_tally(plain.text_of(pieces))
}

test "a token has one id whether or not it fits in a window" {
  long = "x".repeat(each(window_size - 2, window_size - 1, window_size, window_size + 1))
  expect_true_tally("{long} {long}, a {long}.{long}")
}
