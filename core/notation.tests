import ./monomial { Monomial }
import ./word { Word }
import ./word_text { text_of }

const known_names: List<Text> = ["x", "y", "∂", "a†_1"]

// Multiplies with no swapping, so that a result shows the order in which its factors were read.
data Joining {}

Joining is Arithmetic {
  fn times(edit self, left: Sum<Word>, right: Sum<Word>) -> Sum<Word> {
    var joined = Sum<Word>.zero()
    for first, a in left.terms {
      for second, b in right.terms {
        joined.add_term(a.mul(b), Word { operators: first.operators + second.operators })
      }
    }

    joined
  }
}

fn read_words(text: Str) -> Sum<Word> { read(text, known_names, Joining {}) }

fn rewritten(text: Str) -> Text {
  sum = read_words(text) catch e { return "{e.column}: {e.message}" }
  text_of(sum, known_names)
}

test rewritten {
  "y*x + 2*x*y"            => "2*x*y + y*x"
  " ( x+y ) ^ 2 "          => "x*x + x*y + y*x + y*y"
  "[x, 3*y]"               => "3*x*y - 3*y*x"
  "-x^2 - -y * -2"         => "-x*x - 2*y"
  "1 - 2 - 3"              => "-4"
  "1/2/3*x + y/(1 + 3)"    => "1/6*x + 1/4*y"
  "0.1 + 0.20 - 1.05*∂"    => "3/10 - 21/20*∂"
  "a†_1^0 + 0^0 + 2^70"    => "1180591620717411303426"
  "x - x"                  => "0"
  "(-1)^72057594037927935" => "-1"
  ""                       => "1: expected a number, an operator or a bracket"
  "x +"                    => "4: expected a number, an operator or a bracket"
  "2x"                     => "2: expected +, -, *, / or the end"
  "x^2^3"                  => "4: expected +, -, *, / or the end"
  "x * xy"                 => "5: there's no operator named xy"
  "1 / x"                  => "5: can only divide by a number"
  "x / (1 - 1)"            => "5: can't divide by 0"
  "x^-1"                   => "3: expected a whole number from 0 to 2^56"
  "x^72057594037927937"    => "3: expected a whole number from 0 to 2^56"
  "1."                     => "3: expected a digit"
}

test is_name {
  "D_x2" => true
  "∂"    => true
  ""     => false
  "2x"   => false
  "a b"  => false
  "J+"   => false
}

test "brackets have to be closed" {
  expect read_words(each("(x", "[x]", "[x, y")) fails scan.ParseError { .. }
}

test "brackets nest as deep as the limit, and no deeper" {
  expect rewritten("{"(".repeat(100)}x{")".repeat(100)}") == "x"
  expect rewritten("(".repeat(100_000)) == "102: brackets can't be nested more than 100 deep"
}

test "a long sum, a long run of signs and a long number have no limit" {
  expect rewritten("x{" + x".repeat(9_999)}") == "10000*x"
  expect rewritten("{"-".repeat(100_001)}x") == "-x"
  expect rewritten("7".repeat(6_000)) == "7".repeat(6_000)
}

test "an equation has two sides" {
  (left, right) = read_equation("[y, x] = 1", known_names, Joining {})
  expect left == read_words("y*x - x*y")
  expect right.to_constant() == Rational.from_int(1)
  expect read_equation(each("x", "x = y = 1"), known_names, Joining {}) fails scan.ParseError { .. }
}

test "a sum is spelled with its highest terms first" {
  var sum = Standard.constant(Rational.from_int(-1))
  sum.add_term(Rational.from_int(2), Monomial.of(1))
  sum.add_term(Rational.from_int(1), Monomial.of(2).raised(0, 2))
  expect spell(sum, ["x", "y", "z"]) == "x^2*z + 2*y - 1"
}
