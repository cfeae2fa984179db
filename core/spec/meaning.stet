// Why rules in standard form can be told apart by the products that they give, for claims.

import ../product { Operator }
import ../rational
import ../rule
import ../rules { Pair, Rules }
import ../sum
import ../word { Word }
import ./fraction { whole }
import ./pieces { Letters, collected }
import ./reordering { can_rewrite, is_standard, reorder_alike, replacement, share, total_is_share }
import ./substitution { Substitution, rest_of }

part proofs/meaning

// Whether no right side has anything left to rewrite.
pub spec fn are_standard(rules: Rules) -> Bool {
  every _, rule in rules.by_pair {
    every word, _ in rule.replacement.terms { is_standard(rules, word.operators) }
  }
}
