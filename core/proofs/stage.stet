// Why a monomial's stages have the same product as it does.

part of stage

// The product of stages that are listed from the left.
spec fn from_the_left(stages: [Stage]) -> [Operator] {
  first = stages.first() else return []
  written_out(first) + from_the_left(stages[1..])
}

proof fn from_the_left_join(a: [Stage], b: [Stage]) {
  decreases a.size
  claim from_the_left(a + b) == from_the_left(a) + from_the_left(b)

  if a.size > 0 {
    from_the_left_join(a[1..], b)
    prove (a + b)[1..] == a[1..] + b
  }
}

proof fn word_of_reversed(stages: [Stage]) {
  decreases stages.size
  claim word_of(stages.reversed()) == from_the_left(stages)

  if stages.size > 0 {
    word_of_reversed(stages[1..])
    prove stages.reversed()[..stages.size - 1] == stages[1..].reversed()
  }
}

// Whether each stage begins with an operator that comes before all those in later stages.
spec fn are_rising(stages: [Stage]) -> Bool {
  (every stage in stages { stage.size > 0 }) and every j in 0..stages.size {
    every i in 0..j {
      every power in stages[j] { stages[i][0].operator < power.operator }
    }
  }
}

spec fn are_before(stages: [Stage], operator: Operator) -> Bool {
  every stage in stages {
    every power in stage { power.operator < operator }
  }
}

spec fn have_product(rules: Rules, stages: [Stage], powers: [Power]) -> Bool {
  from_the_left(stages).size == written_out(powers).size
    and are_alike(rules, from_the_left(stages), written_out(powers))
}

proof fn nothing_staged(rules: Rules, stages: [Stage], powers: [Power]) {
  require stages.size == 0, powers.size == 0
  claim have_product(rules, stages, powers)

  passing.alike_if_equal(rules, from_the_left(stages), written_out(powers))
}

proof fn stage_added(rules: Rules, stages: [Stage], powers: [Power], power: Power) {
  require have_product(rules, stages, powers)
  claim have_product(rules, stages + [[power]], powers + [power])

  spec (word, nothing) = (written_out([power]), from_the_left([]))
  from_the_left_join(stages, [[power]])
  written_join(powers, [power])
  passing.alike_inside(rules, nothing, from_the_left(stages), written_out(powers), word)
  prove nothing + from_the_left(stages) + word == from_the_left(stages + [[power]])
  prove nothing + written_out(powers) + word == written_out(powers + [power])
}

proof fn stages_are_between(stages: [Stage], low: Operator, high: Operator) {
  require every stage in stages {
    every power in stage { low < power.operator < high }
  }

  decreases stages.size
  claim every operator in from_the_left(stages) { low < operator < high }

  if stages.size > 0 {
    written_from_powers(stages[0], operator => low < operator < high)
    stages_are_between(stages[1..], low, high)
  }
}

proof fn stage_joined(
  rules: Rules,
  stages: [Stage],
  was: [Stage],
  powers: [Power],
  power: Power,
  variable: Operator,
  at: Int,
) {
  require 0 <= at < was.size,
    are_rising(was),
    are_before(was, power.operator),
    have_product(rules, was, powers)
  require variable < was[at][0].operator, passes_all_but(rules, power.operator, variable)
  require stages.size == was.size,
    stages[..at] == was[..at],
    stages[at + 1..] == was[at + 1..],
    stages[at] == was[at] + [power]

  claim have_product(rules, stages, powers + [power])

  spec (word, nothing) = (written_out([power]), from_the_left([]))
  spec (earlier, passed) =
    (from_the_left(was[..at]) + written_out(was[at]), from_the_left(was[at + 1..]))
  cut_at_stage(was, at)
  cut_at_stage(stages, at)
  written_join(was[at], [power])
  written_join(powers, [power])
  monomial.written_one(power)
  stages_are_between(was[at + 1..], variable, power.operator)
  passing.words_commute(rules, word, passed)
  passing.alike_inside(rules, earlier, word + passed, passed + word, nothing)
  passing.alike_inside(rules, nothing, from_the_left(was), written_out(powers), word)
  prove earlier + (word + passed) + nothing == from_the_left(stages)
  prove earlier + (passed + word) + nothing == nothing + from_the_left(was) + word
  prove nothing + written_out(powers) + word == written_out(powers + [power])
  passing.alike_in_turn(
    rules,
    from_the_left(stages),
    nothing + from_the_left(was) + word,
    written_out(powers + [power]),
  )
}

proof fn cut_at_stage(stages: [Stage], at: Int) {
  require 0 <= at < stages.size
  claim from_the_left(stages)
    == from_the_left(stages[..at]) + written_out(stages[at]) + from_the_left(stages[at + 1..])

  prove stages[..at] + stages[at..] == stages and stages[at..][1..] == stages[at + 1..]

  from_the_left_join(stages[..at], stages[at..])
}

pub proof fn first_stages_are_shorter(stages: [Stage], count: Int) {
  require 0 <= count <= stages.size
  decreases stages.size
  claim word_of(stages[..count]).size <= word_of(stages).size

  if count < stages.size {
    first_stages_are_shorter(stages[..stages.size - 1], count)
    prove stages[..stages.size - 1][..count] == stages[..count]
  } else {
    prove stages[..count] == stages
  }
}
