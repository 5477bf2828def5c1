// Sorts by counting. Each item gets the place that it would have after a stable sort by its key.
part proofs/places

// How many of the keys are below `limit`.
pub spec fn below(keys: [Int], limit: Int) -> Int { keys.count(key => key < limit) }

pub spec fn place_of(keys: [Int], i: Int) -> Int {
  key = keys.get(i) else return 0
  below(keys, key) + keys[..i].count_of(key)
}

pub spec fn all_places(keys: [Int]) -> [Int] {
  claim result.size == keys.size and every i, place in result { place == place_of(keys, i) }

  range_list(0, keys.size).map(i => place_of(keys, i))
}

pub spec fn as_ints(numbers: [u32]) -> [Int] {
  claim result.size == numbers.size and every i, number in result { number == numbers[i] }

  numbers.map(number => Int(number))
}

// Replaces each key with its place.
pub fn of(take keys: List<u32>, key_count: Size) -> List<u32> {
  claim as_ints(result) == all_places(as_ints(old keys))

  spec all = as_ints(keys)
  var next = List.filled(key_count + 1, u32(0))
  for i, key in keys {
    invariant next.size == key_count + 1 and every other in all[..i] { other < key_count }
    invariant every at, count in next { count == all[..i].count_of(at - 1) }

    next[Int(key) + 1] += 1
  }

  for key in 1..next.size { next[key] += next[key - 1] }

  var places = keys
  for i, edit place in places {
    invariant every at, other in places {
      other == if at < i { place_of(all, at) } else { all[at] }
    }

    // Each key's next place comes after the lower keys, and the earlier items with that key.
    invariant every key, count in next { count == below(all, key) + all[..i].count_of(key) }

    key = place
    place = next[key]
    next[key] += 1
  }

  places
}

// An item comes before a later one unless its key is higher.
pub proof fn sort_is_stable(keys: [Int], earlier: Int, later: Int) {
  require 0 <= earlier < later < keys.size

  claim if keys[earlier] <= keys[later] {
    place_of(keys, earlier) < place_of(keys, later)
  } else {
    place_of(keys, earlier) > place_of(keys, later)
  }

  place_is_among_its_equals(keys, earlier)
  place_is_among_its_equals(keys, later)
  counts_grow(keys, earlier, later)
}

pub proof fn each_place_is_used_once(keys: [Int]) {
  claim is_permutation(all_places(keys), range_list(0, keys.size))

  places = all_places(keys)
  prove every i in 0..keys.size { 0 <= places[i] < keys.size } by {
    place_is_among_its_equals(keys, i)
  }

  prove every later in 0..keys.size {
    every earlier in 0..later { places[earlier] != places[later] }
  } by {
    sort_is_stable(keys, earlier, later)
  }

  pigeonhole_in_range(places, place => place, 0, keys.size)
  prove every place in places + range_list(0, keys.size) {
    places.count_of(place) == range_list(0, keys.size).count_of(place)
  } by {
    prove range_list(0, keys.size)[place] == place
    is_there_once(places, place)
  }
}
