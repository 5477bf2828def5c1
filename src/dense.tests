test encode {
  200, 0      => [0]
  200, 199    => [199]
  200, 200    => [200, 0]
  200, 400    => [201, 0]
  200, 11_399 => [255, 199]
  200, 11_400 => [200, 200, 0]
  1, 0        => [0]
  1, 256      => [1, 1, 0]
  255, 1021   => [255, 255, 255, 255, 1]
  256, 255    => [255]
}

test rank_ranges {
  200, 0      => []
  200, 200    => [(0, 200)]
  200, 11_401 => [(0, 200), (200, 11_400), (11_400, 11_401)]
  255, 600    => [(0, 255), (255, 510), (510, 600)]
}

test "every code of up to two bytes is used, in order" {
  split = each(1, 2, 128, 200, 255)
  var codes = List.filled_by(split, stopper => [u8(stopper)].list())
  for continuer in split..256 {
    for stopper in 0..split { codes.push([u8(continuer), u8(stopper)]) }
  }

  for rank, code in codes { expect encode(split, rank) == code }
  expect encode(split, codes.size).size == 3
}

test "decoding undoes encoding, wherever the code is" (
  split: Split,
  number: u16,
  before: List<u8>,
  after: List<u8>,
) {
  rank = if split == 256 { Int(number) % 256 } else { Int(number) }
  code = encode(split, rank)
  coded = before + code + after
  expect decode(split, rank + 1, coded, before.size) == (rank, before.size + code.size)
  expect decode(split, rank, coded, before.size) is none
}

test "a code that's cut short, or too long for any rank, is refused" {
  expect decode(200, 1000, [], 0) is none
  expect decode(200, 1000, [200], 0) is none
  expect decode(1, 1 << 48, List.filled(100, u8(255)) + [0], 0) is none
}

test "bytes that are only the end of a longer code aren't a match" {
  coded: List<u8> = [200, 7, 201, 200, 7, 7, 200, 7]
  expect find(200, coded, [7], 0) == 5
  expect find(200, coded, [7], 6) is none
  expect find(200, coded, [200, 7], 0) == 0
  expect find(200, coded, [200, 7], 1) == 6
  expect find(200, coded, [7, 7], 0) is none
  expect List.filled_by(9, at => code_start(200, coded, at)) == [0, 0, 2, 2, 2, 5, 6, 6, 8]
}

test "the fast scan finds what the plain one finds" (
  bytes: List<u8>,
  start: u16,
  size: u8,
  from: u8,
) {
  coded = bytes.map(byte => byte % 4).repeat(12)
  wanted = coded[Int(start) % (coded.size + 1)..].first_items(Int(size) % 40)
  expect find(2, coded, wanted, from) == find_plainly(2, coded, wanted, from)
}

test "a match is found at any place in a long text" {
  phrases: List<List<u8>> = [[7], [200, 7], [7, 201, 200, 7, 9]]
  wanted = each(phrases)
  for at in 0..200 {
    coded = concat([List.filled(at, u8(1)), wanted, List.filled(200 - at, u8(1))])
    expect find(200, coded, wanted, 0) == at and find(200, coded, wanted, at + 1) is none
  }
}
