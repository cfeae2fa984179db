// Ties a rule's coefficients to its replacement, written out.

part of rule

pub proof fn collected_is_amount(rule: Rule, word: Word) {
  claim collected(rule.pieces(), word.operators) == rule.replacement.amount(word)

  if rule.replacement.terms.entry_list().find_where(entry => entry.key == word) is some(at) {
    pieces.collected_if_once(rule.pieces(), at)
  } else {
    pieces.collected_if_absent(rule.pieces(), word.operators)
  }
}

pub proof fn Rule.commutes_by_amounts(self) {
  spec swapped = Word { operators: [@earlier, @later] }

  require every word: Word {
    @replacement.amount(word) == if word == swapped { whole(1) } else { whole(0) }
  }

  claim @only_commutes()

  spec entries = @replacement.terms.entry_list()
  prove @replacement.amount(swapped) == whole(1)
  prove every entry in entries { entry.key == swapped } by { rational.value_is_zero(entry.value) }
  if entries.size > 1 { prove entries[0].key != entries[1].key }
}

proof fn collected_in_leftover(rule: Rule, leftover: Leftover, target: [Operator]) {
  spec written = leftover.pieces(rule.later, rule.earlier)

  require every word, _ in rule.replacement.terms {
    word.operators == [rule.earlier, rule.later]
      or word.operators.size == 0
      or word.operators == [rule.earlier]
      or word.operators == [rule.later]
  }

  require rule.replacement.amount(Word { operators: [rule.earlier, rule.later] }) == whole(1)
  require rule.replacement.amount(Word { operators: [] }) == leftover.number.value()
  require rule.replacement.amount(Word { operators: [rule.earlier] }) == leftover.of_earlier.value()
  require rule.replacement.amount(Word { operators: [rule.later] }) == leftover.of_later.value()

  claim collected(rule.pieces(), target) == collected(written, target)

  collected_is_amount(rule, Word { operators: [rule.earlier, rule.later] })
  collected_is_amount(rule, Word { operators: [] })
  collected_is_amount(rule, Word { operators: [rule.earlier] })
  collected_is_amount(rule, Word { operators: [rule.later] })
  if written.find_where(piece => piece.word == target) is some(at) {
    pieces.collected_if_once(written, at)
  } else {
    pieces.collected_if_absent(written, target)
    pieces.collected_if_absent(rule.pieces(), target)
  }
}

// What holds of each Word's coefficient is so of a product of any length.
pub proof fn Rule.collects_as(self, written: [Piece]) {
  require @replacement.is_collected(written)
  claim every target: Letters {
    collected(@pieces(), target.word) == collected(written, target.word)
  }

  prove every word: Word {
    collected(@pieces(), word.operators) == @replacement.amount(word)
  } by {
    collected_is_amount(self, word)
  }

  prove every target: Letters {
    collected(@pieces(), target.word) == collected(written, target.word)
  } by {
    if not (written + @pieces()).any(piece => piece.word == target.word) {
      pieces.collected_if_absent(@pieces(), target.word)
    }
  }
}

proof fn turned_as_written(substitution: Substitution, before: Rule, after: Rule) {
  require after.replacement.is_substituted(before.replacement, substitution)
  claim substitution.turns(before.pieces(), after.pieces())

  prove before.replacement.written() == before.pieces()

  after.collects_as(substitution.applied(before.pieces()))
}
