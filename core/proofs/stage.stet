// Why a monomial's stages have the same product as it does.

part of stage

// The product of stages that are listed from the left.
spec fn from_the_left(stages: [Stage]) -> [Operator] {
  first = stages.first() else return []
  written_out(first) + from_the_left(stages[1..])
}

proof fn word_of_reversed(stages: [Stage]) {
  decreases stages.size
  claim word_of(stages.reversed()) == from_the_left(stages)

  if stages.size > 0 { word_of_reversed(stages[1..]) }
}

// Whether each stage begins with an operator that comes before all those in later stages.
spec fn are_rising(stages: [Stage]) -> Bool {
  (every stage in stages { stage.size > 0 }) and every j in 0..stages.size {
    every i in 0..j {
      every power in stages[j] { stages[i][0].operator < power.operator }
    }
  }
}

spec fn are_before(stages: [Stage], operator: Operator) -> Bool {
  every stage in stages {
    every power in stage { power.operator < operator }
  }
}

spec fn have_product(rules: Rules, stages: [Stage], powers: [Power]) -> Bool {
  from_the_left(stages).size == written_out(powers).size
    and are_alike(rules, from_the_left(stages), written_out(powers))
}

proof fn stage_added(rules: Rules, stages: [Stage], powers: [Power], power: Power) {
  require have_product(rules, stages, powers)
  claim have_product(rules, stages + [[power]], powers + [power])

  spec (word, nothing) = (written_out([power]), from_the_left([]))
  written_join(powers, [power])
  gaps.alike_inside(rules, nothing, from_the_left(stages), written_out(powers), word)
}

proof fn stages_are_between(stages: [Stage], low: Operator, high: Operator) {
  require every stage in stages {
    every power in stage { low < power.operator < high }
  }

  decreases stages.size
  claim every operator in from_the_left(stages) { low < operator < high }

  if stages.size > 0 { stages_are_between(stages[1..], low, high) }
}

proof fn stage_joined(
  rules: Rules,
  stages: [Stage],
  was: [Stage],
  powers: [Power],
  power: Power,
  variable: Operator,
  at: Int,
) {
  require 0 <= at < was.size,
    are_rising(was),
    are_before(was, power.operator),
    have_product(rules, was, powers)
  require variable < was[at][0].operator, passes_all_but(rules, power.operator, variable)
  require stages.size == was.size,
    stages[..at] == was[..at],
    stages[at + 1..] == was[at + 1..],
    stages[at] == was[at] + [power]

  claim have_product(rules, stages, powers + [power])

  spec (word, nothing) = (written_out([power]), from_the_left([]))
  spec (earlier, passed) =
    (from_the_left(was[..at]) + written_out(was[at]), from_the_left(was[at + 1..]))
  cut_at_stage(stages, at)
  written_join(was[at], [power])
  stages_are_between(was[at + 1..], variable, power.operator)
  passing.words_commute(rules, word, passed)
  gaps.alike_inside(rules, earlier, word + passed, passed + word, nothing)
  gaps.alike_inside(rules, nothing, from_the_left(was), written_out(powers), word)
}

proof fn cut_at_stage(stages: [Stage], at: Int) {
  require 0 <= at < stages.size
  claim from_the_left(stages)
    == from_the_left(stages[..at]) + written_out(stages[at]) + from_the_left(stages[at + 1..])
}

// Whether `kept`, and then the stages that were set aside, have the same product as the powers.
spec fn are_set_aside(rules: Rules, kept: [Power], aside: [Stage], powers: [Power]) -> Bool {
  word = written_out(kept) + from_the_left(aside)
  word.size == written_out(powers).size and are_alike(rules, word, written_out(powers))
}

// Whether the stages commute with this operator, and with each that comes after it.
spec fn are_passed_by(rules: Rules, aside: [Stage], operator: Operator) -> Bool {
  every earlier in from_the_left(aside) { earlier < operator and is_passed_freely(rules, earlier) }
}

proof fn stages_join(a: [Stage], b: [Stage]) {
  decreases a.size
  claim from_the_left(a + b) == from_the_left(a) + from_the_left(b)

  if a.size > 0 { stages_join(a[1..], b) }
}

proof fn one_more_set_aside(
  rules: Rules,
  kept: [Power],
  aside: [Stage],
  powers: [Power],
  power: Power,
) {
  require are_set_aside(rules, kept, aside, powers)
  claim are_set_aside(rules, kept, aside + [[power]], powers + [power])
  claim from_the_left(aside + [[power]])
    == from_the_left(aside) + pieces.repeated(power.operator, power.exponent)

  spec (word, nothing) = (written_out([power]), from_the_left([]))
  spec so_far = written_out(kept) + from_the_left(aside)
  written_join(powers, [power])
  stages_join(aside, [[power]])
  gaps.alike_inside(rules, nothing, so_far, written_out(powers), word)
}

proof fn one_more_kept(rules: Rules, kept: [Power], aside: [Stage], powers: [Power], power: Power) {
  require are_set_aside(rules, kept, aside, powers), are_passed_by(rules, aside, power.operator)
  claim are_set_aside(rules, kept + [power], aside, powers + [power])

  spec (word, nothing) = (written_out([power]), from_the_left([]))
  spec (earlier, passed) = (written_out(kept), from_the_left(aside))
  written_join(powers, [power])
  passing.words_commute(rules, word, passed)
  gaps.alike_inside(rules, earlier, word + passed, passed + word, nothing)
  gaps.alike_inside(rules, nothing, earlier + passed, written_out(powers), word)
}

proof fn rejoined(rules: Rules, stages: [Stage], kept: [Power], aside: [Stage], powers: [Power]) {
  require have_product(rules, stages, kept), are_set_aside(rules, kept, aside, powers)
  claim have_product(rules, stages + aside, powers)

  spec (passed, nothing) = (from_the_left(aside), from_the_left([]))
  stages_join(stages, aside)
  gaps.alike_inside(rules, nothing, from_the_left(stages), written_out(kept), passed)
}

pub proof fn first_stages_are_shorter(stages: [Stage], count: Int) {
  require 0 <= count <= stages.size
  decreases stages.size
  claim word_of(stages[..count]).size <= word_of(stages).size

  if count < stages.size { first_stages_are_shorter(stages[..stages.size - 1], count) }
}
