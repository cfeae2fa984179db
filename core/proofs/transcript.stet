// How a transcript is read back, which shows that it fits just one set of rules.

part of transcript

spec fn parts_of(numbers: [u64]) -> [[u64]] {
  decreases numbers.size

  size = numbers.last() else return []
  start = max(numbers.size - 1 - Int(size), 0)
  parts_of(numbers[..start]) + [numbers[start..numbers.size - 1]]
}

spec fn spells(numbers: [u64], bytes: [u8]) -> Bool {
  numbers.size == bytes.size and every at, byte in bytes { numbers[at] == byte }
}

spec fn are_names(numbers: [u64], names: [Text]) -> Bool {
  parts = parts_of(numbers)
  parts.size == names.size and every at, name in names { spells(parts[at], name.bytes) }
}

spec fn is_term(numbers: [u64], word: Word, coefficient: Rational) -> Bool {
  opaque
  parts = parts_of(numbers)
  parts.size == 4
    and parts[0].size == word.operators.size
    and (every at, operator in word.operators { Int(parts[0][at]) == operator })
    and (parts[1] == [1]) == coefficient.numerator.negative
    and parts[2] == coefficient.numerator.magnitude.limbs
    and parts[3] == coefficient.denominator.magnitude.limbs
}

// Whether these numbers have a rule's pair, and then so many of its terms.
spec fn has_terms(numbers: [u64], rule: Rule, count: Int) -> Bool {
  opaque
  (parts, entries) = (parts_of(numbers), rule.replacement.terms.entry_list())
  0 <= count <= entries.size
    and parts.size == 1 + count
    and parts[0] == [u64(rule.later), u64(rule.earlier)]
    and every at in 0..count { is_term(parts[1 + at], entries[at].key, entries[at].value) }
}

// Whether these numbers have the names, and then so many of the rules.
spec fn has_rules(numbers: [u64], rules: Rules, count: Int) -> Bool {
  opaque
  (parts, entries) = (parts_of(numbers), rules.by_pair.entry_list())
  0 <= count <= entries.size
    and parts.size == 1 + count
    and are_names(parts[0], rules.names)
    and every at in 0..count {
      has_terms(parts[1 + at], entries[at].value, entries[at].value.replacement.terms.size)
    }
}

pub spec fn is_transcript(numbers: [u64], rules: Rules) -> Bool {
  has_rules(numbers, rules, rules.by_pair.size)
}

pub proof fn same_rules(numbers: [u64], a: Rules, b: Rules) {
  require is_transcript(numbers, a), is_transcript(numbers, b)
  claim a == b

  spec (parts, firsts, seconds) =
    (parts_of(numbers), a.by_pair.entry_list(), b.by_pair.entry_list())
  prove every at in 0..firsts.size {
    firsts[at].key == seconds[at].key and firsts[at].value == seconds[at].value
  } by {
    same_rule(parts[1 + at], firsts[at].value, seconds[at].value)
  }
}

proof fn same_rule(numbers: [u64], a: Rule, b: Rule) {
  require has_terms(numbers, a, a.replacement.terms.size),
    has_terms(numbers, b, b.replacement.terms.size)
  claim a == b

  spec (firsts, seconds) = (a.replacement.terms.entry_list(), b.replacement.terms.entry_list())
  prove every at in 0..firsts.size {
    firsts[at].key == seconds[at].key and firsts[at].value == seconds[at].value
  } by {
    same_term(
      parts_of(numbers)[1 + at],
      firsts[at].key,
      firsts[at].value,
      seconds[at].key,
      seconds[at].value,
    )
  }
}

proof fn same_term(numbers: [u64], a: Word, of_a: Rational, b: Word, of_b: Rational) {
  require is_term(numbers, a, of_a), is_term(numbers, b, of_b)
  claim a == b and of_a == of_b
}
