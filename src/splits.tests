// Adds up the sizes of the real codes.
fn size_by_encoding(split: Split, uses: [Size]) -> Int {
  var size = 0
  for rank, count in uses { size += count * dense.encode(split, rank).size }
  size
}

test "a few ranks get one byte each" {
  expect best([]) == 1
  expect best([7]) == 1
  expect best([5, 3, 1]) == 3
  expect best(List.filled(256, 1)) == 256
  expect best(List.filled(257, 1)) == 255
}

test "the split follows the text" {
  // 254 stoppers have just enough codes of two bytes for 762 ranks, and 255 have too few.
  expect best(List.filled(762, 1)) == 254

  // Only 128 and 129 stoppers have 16,512 codes of up to two bytes.
  expect best(List.filled(16_512, 1)) == 129
}

type Ranks = Int where 0 <= it <= 1200

test "no split gives a shorter text" (ranks: Ranks, top: u16, floor: u8) {
  uses: List<Size> = List.filled_by(ranks, rank => Int(top) / (rank + 1) + floor)
  shortest = size_by_encoding(best(uses), uses)
  for split in 1..=if ranks <= 256 { 256 } else { 255 } {
    expect measure(split, uses, running_totals(uses)) >= shortest
  }
}

test "measuring agrees with encoding" (ranks: Ranks, stoppers: u8) {
  split = max(Int(stoppers), 1)
  uses: List<Size> = List.filled_by(ranks, rank => 5000 / (rank + 1))
  expect measure(split, uses, running_totals(uses)) == size_by_encoding(split, uses)
}
