// Lemmas about counting keys.
part of places

pub proof fn one_more_key(keys: [Int], key: Int) {
  claim below(keys, key + 1) == below(keys, key) + keys.count_of(key)

  if keys.size > 0 { one_more_key(keys[..keys.size - 1], key) }
}

pub proof fn below_grows(keys: [Int], low: Int, high: Int) {
  claim if low <= high { below(keys, low) <= below(keys, high) }

  if keys.size > 0 { below_grows(keys[..keys.size - 1], low, high) }
}

proof fn counts_grow(keys: [Int], i: Int, end: Int) {
  require 0 <= i < end <= keys.size

  claim keys[..i].count_of(keys[i]) < keys[..end].count_of(keys[i])

  if i + 1 < end { counts_grow(keys, i, end - 1) }
}

pub proof fn place_is_among_its_equals(keys: [Int], i: Int) {
  require 0 <= i < keys.size

  claim 0 <= below(keys, keys[i]) <= place_of(keys, i) < below(keys, keys[i] + 1) <= keys.size
}

proof fn is_there_once(numbers: [Int], number: Int) {
  require numbers.all_distinct(other => other)

  claim numbers.count_of(number) == Int(numbers.has(number))

  if numbers.size > 0 { is_there_once(numbers[..numbers.size - 1], number) }
}
