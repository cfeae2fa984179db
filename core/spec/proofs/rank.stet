// Simpler products rank lower, whatever is put around them.

part of rank

// Wherever in a product a pair is replaced with something simpler, the rank goes down.
pub proof fn swapping_lowers_rank(
  before: [Operator],
  later: Operator,
  earlier: Operator,
  simpler: [Operator],
  after: [Operator],
) {
  require is_simpler(simpler, later, earlier)
  claim rank(before + simpler + after) < rank(before + [later, earlier] + after)

  context_keeps_order(before, simpler, [later, earlier], after)
}

pub proof fn longer_ranks_higher(a: [Operator], b: [Operator]) {
  require a.size < b.size
  decreases a.size
  claim rank(a) < rank(b)

  if a.size > 0 { longer_ranks_higher(a[..a.size - 1], b[..b.size - 1]) }
}

pub proof fn ranks_differ(a: [Operator], b: [Operator]) {
  require rank(a) == rank(b)
  decreases a.size
  claim a == b

  if a.size > 0 and b.size > 0 { ranks_differ(a[..a.size - 1], b[..b.size - 1]) }
}

pub proof fn context_keeps_order(
  before: [Operator],
  a: [Operator],
  b: [Operator],
  after: [Operator],
) {
  require rank(a) <= rank(b)
  claim rank(before + a + after) <= rank(before + b + after)
  claim if rank(a) < rank(b) { rank(before + a + after) < rank(before + b + after) }

  if rank(a) == rank(b) {
    ranks_differ(a, b)
  } else {
    same_beginning_keeps_order(before, a, b)
    same_ending_keeps_order(before + a, before + b, after)
  }
}

proof fn same_beginning_keeps_order(beginning: [Operator], a: [Operator], b: [Operator]) {
  require rank(a) < rank(b)
  decreases a.size
  claim rank(beginning + a) < rank(beginning + b)

  if a.size == 0 {
    longer_ranks_higher(beginning + a, beginning + b)
  } else {
    spec (most_of_a, most_of_b) = (a[..a.size - 1], b[..b.size - 1])
    if rank(most_of_a) == rank(most_of_b) {
      ranks_differ(most_of_a, most_of_b)
    } else {
      same_beginning_keeps_order(beginning, most_of_a, most_of_b)
    }
  }
}

proof fn same_ending_keeps_order(a: [Operator], b: [Operator], ending: [Operator]) {
  require rank(a) < rank(b)
  decreases ending.size
  claim rank(a + ending) < rank(b + ending)

  if ending.last() is some(last) {
    spec rest = ending[..ending.size - 1]
    same_ending_keeps_order(a, b, rest)
  }
}

pub proof fn same_beginning(beginning: [Operator], a: [Operator], b: [Operator]) {
  require rank(a) <= rank(b)
  claim rank(beginning + a) <= rank(beginning + b)

  context_keeps_order(beginning, a, b, [])
}

pub proof fn ending_ranks_lower(beginning: [Operator], ending: [Operator]) {
  claim rank(ending) <= rank(beginning + ending)
}

pub proof fn highest_of_its_length(word: [Operator], length: Int) {
  require word.size <= length
  decreases word.size
  claim rank(word) <= rank(repeated(1 << 56, length))

  if word.size == length and length > 0 { highest_of_its_length(word[..word.size - 1], length - 1) }
}

pub proof fn lower_is_no_longer(a: [Operator], b: [Operator]) {
  require rank(a) <= rank(b)
  claim a.size <= b.size
}
