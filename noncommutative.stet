// Polynomials in operators that don't commute, brought to a standard order by swapping rules.
//
//     weyl = Algebra.new(["x", "D"], ["D*x = x*D + 1"])
//     Console.print("{weyl.parse("D^2*x")}")  // x*D^2 + 2*D

pub module

import scan
import ./core/action
import ./core/algebra
import ./core/conflicts
import ./core/monomial
import ./core/rational
import ./core/rule_error

pub type Algebra = algebra.Algebra
pub type Expression = algebra.Expression
pub type Term = algebra.Term
pub type Rational = rational.Rational
pub type Action = action.Action
pub type Role = action.Role

// What the calls can fail with.
pub type RuleError = rule_error.RuleError
pub type Conflict = conflicts.Conflict
pub type ParseError = scan.ParseError
pub type UnknownOperator = algebra.UnknownOperator
pub type DifferentAlgebras = algebra.DifferentAlgebras
pub type BrokenRule = algebra.BrokenRule
pub type ExponentTooLarge = monomial.ExponentTooLarge
pub type RoleError = action.RoleError
pub type NotAVariable = action.NotAVariable
