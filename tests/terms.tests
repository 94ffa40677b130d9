// A plain model of README.md's formulas: random ones whose kinds fit, their text and their results.
// It calls none of the package's code.

import random { Rng }
import safesteps { Value }

// Within the model every value is an Int. A word is its position in `words`, and a flag is 0 or 1.
pub type Kind = number | word | flag

// These differ in ways that a careless reader would lose.
pub const words: List<Text> = ["up", " up", "Up", "it's", "", "up ", "a \"or\" b"]

pub fn Kind.value(self, code: Int) -> Value {
  match self {
    :number => :number(code)
    :word => :word(words[code])
    :flag => :flag(code == 1)
  }
}

// spelling is the setting's name as a formula has it.
pub data Variable { spelling: Text, kind: Kind }

pub type Term =
  | literal(Kind, Int)
  | variable(Size)
  | prefix(Text, Term)
  | infix(Term, Text, Term)
  | chain(List<Term>, List<Text>)
  | call(Text, List<Term>)

const equalities: List<Text> = ["==", "!="]
const relations: List<Text> = ["==", "!=", "<", "<=", ">", ">="]

pub fn random_term(edit rng: Rng, variables: [Variable], kind: Kind, depth: Int) -> Term {
  if depth == 0 or kind is :word or rng.chance(0.15) {
    return random_leaf(edit rng, variables, kind)
  }

  is_flag = kind is :flag
  several = match rng.below(if is_flag { 10 } else { 6 }) {
    0 => return :prefix(
      if is_flag { "not" } else { "-" },
      random_term(edit rng, variables, kind, depth - 1),
    )
    1..=4 => {
      operators: List<Text> = if is_flag { ["and", "or", "implies"] } else { ["+", "-", "*"] }
      left = random_term(edit rng, variables, kind, depth - 1)
      right = random_term(edit rng, variables, kind, depth - 1)
      return :infix(left, operators[rng.below(3)], right)
    }
    5 => if is_flag { "distinct" } else { "count" }
    else => "chain"
  }

  inner = if several == "count" { Kind.flag } else { variables[rng.below(variables.size)].kind }
  size = if several == "chain" { 2 + Int(rng.chance(0.3)) } else { rng.below(4) }
  parts = List.filled_by(size, _ => random_term(edit rng, variables, inner, depth - 1))
  if several != "chain" { return :call(several, parts) }
  symbols = if inner is :number { relations } else { equalities }
  :chain(parts, List.filled_by(size - 1, _ => symbols[rng.below(symbols.size)]))
}

fn random_leaf(edit rng: Rng, variables: [Variable], kind: Kind) -> Term {
  fitting = List.filled_by(variables.size, at => Size(at)).filter(at => variables[at].kind == kind)
  if rng.chance(0.7) and rng.choice(fitting) is some(at) { return :variable(at) }
  :literal(kind, random_code(edit rng, kind))
}

pub fn random_code(edit rng: Rng, kind: Kind) -> Int {
  rng.below(match kind {
    :number => 4
    :word => words.size
    :flag => 2
  })
}

pub fn Term.result(self, state: [Int]) -> Int {
  match self {
    :literal(_, code) => code
    :variable(at) => state[at]
    :prefix("not", inner) => 1 - inner.result(state)
    :prefix(_, inner) => -inner.result(state)
    :infix(left, operator, right) => apply(left.result(state), operator, right.result(state))
    :chain(parts, symbols) => {
      results = parts.map(part => part.result(state))
      links = List.filled_by(symbols.size, at => apply(results[at], symbols[at], results[at + 1]))
      Int(not links.has(0))
    }
    :call("count", parts) => parts.sum(part => part.result(state))
    :call(_, parts) => {
      results = parts.map(part => part.result(state))
      Int(results.all(one => results.count(other => other == one) == 1))
    }
  }
}

pub fn Term.reads(self, setting: Int) -> Bool {
  match self {
    :literal(_, _) => false
    :variable(at) => at == setting
    :prefix(_, inner) => inner.reads(setting)
    :infix(left, _, right) => left.reads(setting) or right.reads(setting)
    :chain(parts, _) | :call(_, parts) => parts.any(part => part.reads(setting))
  }
}

// Returns the literals of one kind, in the order that they're written.
pub fn Term.literals(self, wanted: Kind) -> List<Int> {
  match self {
    :literal(kind, code) => if kind == wanted { [code] } else { [] }
    :variable(_) => []
    :prefix(_, inner) => inner.literals(wanted)
    :infix(left, _, right) => left.literals(wanted) + right.literals(wanted)
    :chain(parts, _) | :call(_, parts) => parts.flat_map(part => part.literals(wanted))
  }
}

fn apply(a: Int, operator: Str, b: Int) -> Int {
  match operator {
    "+" => a + b
    "-" => a - b
    "*" => a * b
    "and" => min(a, b)
    "or" => max(a, b)
    "implies" => Int(a <= b)
    "==" => Int(a == b)
    "!=" => Int(a != b)
    "<" => Int(a < b)
    "<=" => Int(a <= b)
    ">" => Int(a > b)
    ">=" => Int(a >= b)
    else => panic("not an operator: {operator}")
  }
}

// The higher it is, the tighter the term binds.
fn Term.binding(self) -> Int {
  match self {
    :infix(_, "implies", _) => 1
    :infix(_, "or", _) => 2
    :infix(_, "and", _) => 3
    :prefix("not", _) => 4
    :chain(_, _) => 5
    :infix(_, "*", _) => 7
    :infix(_, _, _) => 6
    :prefix(_, _) => 8
    :literal(_, _) | :variable(_) | :call(_, _) => 9
  }
}

// Only writes the parentheses that are needed, so that the reader has to know what binds tighter.
// gap goes around each symbol.
pub fn Term.spell(self, variables: [Variable], gap: Str = " ", least_binding: Int = 0) -> Text {
  own = @binding()
  text = match self {
    :literal(:number, code) => "{code}"
    :literal(:flag, code) => "{code == 1}"
    :literal(:word, code) => if words[code].has('\'') {
      "\"{words[code]}\""
    } else {
      "'{words[code]}'"
    }
    :variable(at) => variables[at].spelling
    :prefix(operator, inner) => spaced(operator, gap) + inner.spell(variables, gap, own + 1)
    :infix(left, operator, right) => {
      // `implies` groups to the right, and the others to the left.
      (on_left, on_right) = if operator == "implies" { (own + 1, own) } else { (own, own + 1) }
      left.spell(variables, gap, on_left)
        + spaced(operator, gap)
        + right.spell(variables, gap, on_right)
    }
    :chain(parts, symbols) => {
      var joined = parts[0].spell(variables, gap, own + 1)
      for at, symbol in symbols {
        joined += spaced(symbol, gap) + parts[at + 1].spell(variables, gap, own + 1)
      }

      joined
    }
    :call(name, parts) =>
      "{name}({parts.map(part => part.spell(variables, gap)).join(spaced(",", gap))})"
  }

  if own < least_binding { "({text})" } else { text }
}

fn spaced(operator: Str, gap: Str) -> Text {
  if operator[0].is_letter() { " {operator} " } else { "{gap}{operator}{gap}" }
}
