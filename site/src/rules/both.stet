// Ways to put two copies' lists together. None of them can tell which copy is whose, so two devices
// that swap files end with the same things in the same order.
import json { Json }

// The longer list sets the order, so merging with what's known already moves nothing. Between two
// of one length the choice is arbitrary, but it's the same on both devices.
fn leads<T: Equal + Copy + Owned + Json>(one: List<T>, other: List<T>) -> Bool {
  if one.size != other.size { return one.size > other.size }
  one == other or json.encode(one) > json.encode(other)
}

// Each item of either list, once.
pub fn union<T: Key + Copy + Owned + Json>(mine: List<T>, theirs: List<T>) -> List<T> {
  Set.of(if leads(mine, theirs) { mine + theirs } else { theirs + mine }).keys()
}

// If each list has something that the other lacks, the whole is put in order of `key`.
pub fn interleaved<T: Equal + Copy + Owned + Json, K: Ordered>(
  mine: List<T>,
  theirs: List<T>,
  key: fn(T) -> K,
) -> List<T> {
  (lead, other) = if leads(mine, theirs) { (mine, theirs) } else { (theirs, mine) }
  rest = other.filter(item => not lead.has(item))
  if rest.is_empty() { lead } else { (lead + rest).sorted_by(key) }
}

// An entry for each key of either list that has a value.
pub fn by_key<K: Key + Copy + Owned + Json, V: Copy + Owned>(
  mine: List<K>,
  theirs: List<K>,
  value: fn(K) -> V?,
) -> Map<K, V> {
  var found = Map<K, V>()
  for key in union(mine, theirs) {
    if value(key) is some(kept) { found[key] = kept }
  }

  keys = union(mine.filter(key => found.has(key)), theirs.filter(key => found.has(key)))
  Map.of(keys, key => (key, found[key]))
}

// An entry for each key of either list that has any items.
pub fn lists_by_key<K: Key + Copy + Owned + Json, T: Copy + Owned>(
  mine: List<K>,
  theirs: List<K>,
  items: fn(K) -> List<T>,
) -> Map<K, List<T>> {
  by_key(mine, theirs, key => {
    found = items(key)
    if found.is_empty() { none } else { some(found) }
  })
}

// Each list of either map, with the items that it has in either.
pub fn lists<K: Key + Copy + Owned + Json, T: Key + Copy + Owned + Json>(
  mine: Map<K, List<T>>,
  theirs: Map<K, List<T>>,
) -> Map<K, List<T>> {
  lists_by_key(mine.keys(), theirs.keys(), key => union(mine.get(key) else [], theirs.get(key) else []))
}

test "a union is the same from either side, and adding one side again changes nothing" (
  mine: List<u8>,
  theirs: List<u8>,
) {
  (first, second) = (union(mine, []), union(theirs, []))
  all = union(first, second)
  expect all == union(second, first) and union(all, second) == all and union(all, first) == all
  expect Set.of(all) == Set.of(mine + theirs)
}
