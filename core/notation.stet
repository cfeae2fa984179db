// Reads and writes expressions as text.
//
//     sum     = product { ("+" | "-") product }
//     product = factor { ("*" | "/") factor }
//     factor  = { "+" | "-" } atom [ "^" digits ]
//     atom    = digits [ "." digits ] | name | "(" sum ")" | "[" sum "," sum "]"
//
// The reader works the expression out as it goes, with the arithmetic that its caller supplies.

import big { Integer }
import scan { Scanner }
import system
import ./arithmetic { Arithmetic }
import ./monomial { Standard, in_display_order }
import ./rational { Rational }
import ./sum { Sum }

// Each level of brackets takes stack, and this many fit on any target.
const max_nesting = 100

const digits = ascii_set("0123456789")

// Whether the reader would take this text for one name.
pub fn is_name(text: Str) -> Bool {
  text.get(0) is some(first) and not first.is_digit() and text.chars.all(is_name_char)
}

// Characters beyond ASCII count as letters, since names such as ∂ and a† are usual.
fn is_name_char(c: Char) -> Bool {
  c is 'a'..='z' | 'A'..='Z' | '0'..='9' | '_'
    or (Int(c) > 127 and not c.is_space() and not c.is_unsafe_to_print())
}

// Reads a text that's one expression.
pub fn read<A: Arithmetic>(text: Str, names: [Text], take arithmetic: A) -> Sum<A.Product> {
  var reader = Reader { input: scan.new(text), names, arithmetic }
  expression = reader.read_expression()
  expect_end(edit reader.input)
  expression
}

// Reads the two sides of a text such as "D*x = x*D + 1".
pub fn read_equation<A: Arithmetic>(
  text: Str,
  names: [Text],
  take arithmetic: A,
) -> (Sum<A.Product>, Sum<A.Product>) {
  var reader = Reader { input: scan.new(text), names, arithmetic }
  left = reader.read_expression()
  if not reader.input.eat_token("=") { fail reader.input.error("expected +, -, *, / or =") }
  right = reader.read_expression()
  expect_end(edit reader.input)
  (left, right)
}

fn expect_end(edit input: Scanner) {
  if input.skip_to_token() is not none { fail input.error("expected +, -, *, / or the end") }
}

type Reader<A: Arithmetic> { input: Scanner, names: [Text], arithmetic: A }

fn Reader.read_expression(edit self) -> Sum<A.Product> {
  @read_sum() catch TooDeep(_) {
    fail @input.error("brackets can't be nested more than {max_nesting} deep")
  }
}

fn Reader.read_sum(edit self) -> Sum<A.Product> {
  max_depth max_nesting + 1

  // The sign between two terms is read as part of the second.
  var total = @read_product()
  while @input.skip_to_token() is some('+' | '-') { total.add(@read_product()) }

  total
}

fn Reader.read_product(edit self) -> Sum<A.Product> {
  var total = @read_factor()
  loop {
    if @input.eat_token("*") {
      factor = @read_factor()
      total = @arithmetic.times(total, factor)
    } else if @input.eat_token("/") {
      at = token_offset(edit @input)
      divisor =
        @read_factor().to_constant() else fail @input.error_at(at, "can only divide by a number")
      inverse = Rational.from_int(1).div(divisor) else fail @input.error_at(at, "can't divide by 0")
      total = total.scaled(inverse)
    } else {
      return total
    }
  }
}

fn Reader.read_factor(edit self) -> Sum<A.Product> {
  var is_negated = false
  loop {
    if @input.eat_token("-") {
      is_negated = not is_negated
    } else if not @input.eat_token("+") {
      break
    }
  }

  var factor = @read_atom()
  if @input.eat_token("^") {
    factor = @arithmetic.power(factor, read_exponent(edit @input))
  }

  if is_negated { factor.scaled(Rational.from_int(-1)) } else { factor }
}

fn Reader.read_atom(edit self) -> Sum<A.Product> {
  if @input.eat_token("(") {
    inner = @read_sum()
    @input.expect_token(")")
    return inner
  }

  if @input.eat_token("[") {
    first = @read_sum()
    @input.expect_token(",")
    second = @read_sum()
    @input.expect_token("]")
    return @arithmetic.commutator(first, second)
  }

  if @input.skip_to_token() is some('0'..='9') {
    return Sum<A.Product>.constant(read_number(edit @input))
  }

  at = @input.offset()
  name = @input.eat_chars_while(is_name_char)
  if name.is_empty() {
    fail @input.error("expected a number, an operator or a bracket")
  }

  operator = @names.find_where(known => known == name)
    else fail @input.error_at(at, "there's no operator named {name}")
  Sum<A.Product>.of(operator)
}

fn read_number(edit input: Scanner) -> Rational {
  whole = read_digits(edit input)
  if not input.eat(".") { return whole }

  start = input.offset()
  decimals = read_digits(edit input)
  tenth = Rational.fraction(1, 10) else panic("10 isn't 0")
  whole.add(decimals.mul(tenth.pow(input.offset() - start)))
}

fn read_digits(edit input: Scanner) -> Rational {
  number = Integer.parse_decimal(input.eat_while(digits), system.no_limit)
    else fail input.error("expected a digit")
  Rational.from_integer(number)
}

fn read_exponent(edit input: Scanner) -> Size {
  at = token_offset(edit input)
  if input.eat_while(digits).to_int() is some(number) and Size.of(number) is some(exponent) {
    return exponent
  }

  fail input.error_at(at, "expected a whole number from 0 to 2^56")
}

fn token_offset(edit input: Scanner) -> Size {
  _ = input.skip_to_token()
  input.offset()
}

// Writes a sum so that `read` reads it back, with the highest terms first.
pub fn spell(sum: Standard, names: [Text]) -> Text {
  terms = in_display_order(sum)
  write(terms.map(((coefficient, monomial)) => (copy coefficient, monomial.spelled(names))))
}

// Writes a sum, given each term's coefficient and its product's text, which is empty for 1.
pub fn write(terms: [(Rational, Text)]) -> Text {
  if terms.is_empty() { return "0" }

  var text = ""
  for at, (coefficient, product) in terms {
    if coefficient.is_negative() {
      text.add(if at == 0 { "-" } else { " - " })
    } else if at > 0 {
      text.add(" + ")
    }

    size = if coefficient.is_negative() { coefficient.neg() } else { coefficient }
    if product.is_empty() {
      text.add("{size}")
    } else if size.is_one() {
      text.add(product)
    } else {
      text.add("{size}*{product}")
    }
  }

  text
}
