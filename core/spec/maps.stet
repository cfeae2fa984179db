// How far a loop over a map has got, for invariants.

// Whether a loop over a map has passed this many entries.
pub spec fn is_left<K: Key, V>(rest: SpecMap<K, V>, all: Map<K, V>, done: Int) -> Bool {
  0 <= done <= all.size and identical(rest.entry_list(), all.entry_list()[done..])
}
