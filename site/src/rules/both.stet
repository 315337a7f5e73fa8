// Ways to put two copies' lists together. None of them can tell which copy is whose, so two devices
// that swap files end with the same things in the same order.
import json { Json }
import ./promises

// The longer list sets the order, so merging with what's known already moves nothing. Between two
// of one length the choice is arbitrary, but it's the same on both devices.
fn leads<T: Equal + Copy + Owned + Json>(one: List<T>, other: List<T>) -> Bool {
  if one.size != other.size { return one.size > other.size }
  one == other or json.encode(one) > json.encode(other)
}

// Each item of either list, once.
pub fn union<T: Key + Copy + Owned + Json>(mine: List<T>, theirs: List<T>) -> List<T> {
  claim every item: T { result.has(item) == (mine.has(item) or theirs.has(item)) }

  Set.of(if leads(mine, theirs) { mine + theirs } else { theirs + mine }).keys()
}

// If each list has something that the other lacks, the whole is put in order of `key`.
pub fn interleaved<T: Equal + Copy + Owned + Json, K: Ordered>(
  mine: List<T>,
  theirs: List<T>,
  key: fn(T) -> K,
) -> List<T> {
  claim every item in mine { result.has(item) }
  claim every item in theirs { result.has(item) }

  (lead, other) = if leads(mine, theirs) { (mine[..], theirs[..]) } else { (theirs[..], mine[..]) }
  rest = other.filter(item => not lead.has(item))
  all = lead.list() + rest
  if rest.is_empty() { all } else { all.sorted_by(key) }
}

// A map's entries, in the order that the two copies have their keys.
pub fn in_order<K: Key + Copy + Owned + Json, V: Copy + Owned>(
  found: Map<K, V>,
  mine: List<K>,
  theirs: List<K>,
) -> Map<K, V> {
  claim every key: K {
    result.has(key) == (found.has(key) and (mine.has(key) or theirs.has(key)))
  }

  claim every key, value in result { identical(value, found[key]) }

  keys = union(mine.filter(key => found.has(key)), theirs.filter(key => found.has(key)))
  Map.of(keys, key => (key, found[key]))
}

// The lists that have any items, in the order that the two copies have their keys.
pub fn nonempty<K: Key + Copy + Owned + Json, T: Copy + Owned>(
  found: Map<K, List<T>>,
  mine: List<K>,
  theirs: List<K>,
) -> Map<K, List<T>> {
  proved require every key, _ in found { mine.has(key) or theirs.has(key) }
  claim every key, items in result {
    found.has(key) and identical(items, found[key]) and not items.is_empty()
  }

  claim every key, items in found {
    items.is_empty() or (result.has(key) and identical(result[key], items))
  }

  in_order(found.filter((_, items) => not items.is_empty()), mine, theirs)
}

// The first of each list, which is the one that counts.
pub fn firsts<K: Key + Copy + Owned, T: Copy + Owned>(ranked: Map<K, List<T>>) -> Map<K, T> {
  proved require every _, items in ranked { not items.is_empty() }
  claim every key: K { result.has(key) == ranked.has(key) }
  claim every key, first in result { identical(first, ranked[key][0]) }

  Map.of(ranked.keys(), key => (key, ranked[key][0]))
}

// The rest of each list that has more.
pub fn spares<K: Key + Copy + Owned, T: Copy + Owned>(ranked: Map<K, List<T>>) -> Map<K, List<T>> {
  claim every key, rest in result {
    ranked.get(key) is some(all) and all.size > 1 and identical(rest[..], all[1..])
  }

  Map.of(ranked.keys().filter(key => ranked[key].size > 1), key => (key, ranked[key][1..].list()))
}

// Each list of either map, with the items that it has in either.
pub fn lists<K: Key + Copy + Owned + Json, T: Key + Copy + Owned + Json>(
  mine: Map<K, List<T>>,
  theirs: Map<K, List<T>>,
) -> Map<K, List<T>> {
  claim promises.lists_both(result, mine, theirs)

  keys = union(mine.keys(), theirs.keys())
  var all = Map<K, List<T>>()
  for at, key in keys {
    invariant every seen: K {
      every item: T {
        promises.lists(all, seen, item)
          == (keys[..at].has(seen)
            and (promises.lists(mine, seen, item) or promises.lists(theirs, seen, item)))
      }
    }

    all[key] = union(mine.get(key) else [], theirs.get(key) else [])
  }

  all
}

test "a union is the same from either side, and adding one side again changes nothing" (
  mine: List<u8>,
  theirs: List<u8>,
) {
  (first, second) = (union(mine, []), union(theirs, []))
  all = union(first, second)
  expect all == union(second, first) and union(all, second) == all and union(all, first) == all
  expect Set.of(all) == Set.of(mine + theirs)
}
