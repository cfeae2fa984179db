// The rules, written out as one flat list of numbers, so that an algebra can recognize itself.
//
// Stet can't ask whether two values are the same one, and `==` on rules visits each of them. But
// in a native build, `==` on lists of plain numbers answers at once if the two share their memory.
// Unlike a hash, a transcript leaves nothing out, so different rules never have the same one.

import ./rational { Rational }
import ./rule { Rule }
import ./rules { Rules }
import ./word { Word }
import ./spec/maps { is_left }

part proofs/transcript

pub type Transcript = List<u64>

// Equal rules may have different transcripts, since their order is kept.
pub fn transcript_of(rules: Rules) -> Transcript {
  claim is_transcript(result, rules)

  var names = Transcript()
  for at, name in rules.names {
    invariant are_names(names, rules.names[..at])

    add_part(edit names, name.bytes.map(byte => u64(byte)))
  }

  var transcript = Transcript()
  add_part(edit transcript, names)
  spec var done = 0
  for _, rule in rules.by_pair {
    invariant is_left(_rest, rules.by_pair, done) and has_rules(transcript, rules, done)

    add_part(edit transcript, of_rule(rule))
    spec done += 1
  }

  transcript
}

fn of_rule(rule: Rule) -> Transcript {
  claim has_terms(result, rule, rule.replacement.terms.size)

  var transcript = Transcript()
  add_part(edit transcript, [u64(rule.later), u64(rule.earlier)])
  spec var done = 0
  for word, coefficient in rule.replacement.terms {
    invariant is_left(_rest, rule.replacement.terms, done) and has_terms(transcript, rule, done)

    add_part(edit transcript, of_term(word, coefficient))
    spec done += 1
  }

  transcript
}

fn of_term(word: Word, coefficient: Rational) -> Transcript {
  claim is_term(result, word, coefficient)

  var transcript = Transcript()
  add_part(edit transcript, word.operators.map(operator => u64(operator)))
  add_part(edit transcript, [u64(coefficient.is_negative())])
  add_part(edit transcript, coefficient.numerator.magnitude.limbs)
  add_part(edit transcript, coefficient.denominator.magnitude.limbs)
  transcript
}

// Each part is followed by its size, so the parts can be told apart again.
fn add_part(edit transcript: Transcript, part: [u64]) {
  claim parts_of(transcript) == parts_of(old transcript) + [part]

  transcript.extend(part)
  transcript.push(u64(part.size))
}
