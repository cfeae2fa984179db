// Prints sums of words, which only tests need to do.

import ./notation
import ./sum { Sum }
import ./word { Word }

// The terms are in dictionary order, and no operator is moved.
pub fn text_of(sum: Sum<Word>, names: [Text]) -> Text {
  entries = sum.terms.entry_list().sorted_by(entry => entry.key.operators)
  notation.write(entries.map(entry => {
    (entry.value, entry.key.operators.map(operator => names[operator]).join("*"))
  }))
}
