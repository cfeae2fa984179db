// Numbers the products from the simplest up, for claims that swapping can't go on forever.

import ../product { Operator }
import ../rule { is_simpler }
import ./pieces { repeated }

part proofs/rank

// A product's place in the list of all products, by length and then in dictionary order. It reads
// the product as a number, in a base that's higher than any Operator.
pub spec fn rank(word: [Operator]) -> Int {
  opaque

  claim result >= word.size

  last = word.last() else return 0
  rank(word[..word.size - 1]) * ((1 << 56) + 1) + last + 1
}
