// Reads a rule's text. README.md describes the language.

import scan { Scanner }
import ./expression { Expression, Relation }

// settings has the name of the setting in each of the expression's slots.
pub data Formula { expression: Expression, settings: List<Text> }

const name_bytes = ascii_set_where(c => c.is_letter() or c.is_digit() or c is '_' | '.')
const keywords: List<Text> = ["and", "or", "not", "implies"]

// The limit keeps a rule from overflowing the stack, here or when it's evaluated.
const max_nesting = 100

type Parser { input: Scanner, settings: Set<Text> = Set() }

pub fn parse(text: Str) -> Formula fails scan.ParseError {
  var parser = Parser { input: scan.new(text) }
  expression = parser.implication() catch TooDeep(_) {
    fail parser.input.error("parentheses can be nested at most {max_nesting} deep")
  }

  parser.input.expect_end()
  Formula { expression, settings: parser.settings.keys() }
}

// `a implies b implies c` means `not a or not b or c`.
fn Parser.implication(edit self) -> Expression {
  max_depth max_nesting + 1

  var parts = List<Expression>(), last = @disjunction()
  while @eat_keyword("implies") {
    parts.push(:negation(last))
    last = @disjunction()
  }

  parts.push(last)
  joined(parts, several => :any_of(several))
}

fn Parser.disjunction(edit self) -> Expression {
  var parts: List<Expression> = [@conjunction()]
  while @eat_keyword("or") { parts.push(@conjunction()) }
  joined(parts, several => :any_of(several))
}

fn Parser.conjunction(edit self) -> Expression {
  var parts: List<Expression> = [@negation()]
  while @eat_keyword("and") { parts.push(@negation()) }
  joined(parts, several => :all_of(several))
}

fn Parser.negation(edit self) -> Expression {
  if @eat_keyword("not") { :negation(@comparison()) } else { @comparison() }
}

fn Parser.comparison(edit self) -> Expression {
  var operands: List<Expression> = [@sum()], relations = List<Relation>()
  while Relation.all.first_where(each => @input.eat_token(each.symbol)) is some(relation) {
    relations.push(relation)
    operands.push(@sum())
  }

  joined(operands, several => :comparison(several, relations))
}

fn Parser.sum(edit self) -> Expression {
  var terms: List<Expression> = [@product()]
  loop {
    if @input.eat_token("+") {
      terms.push(@product())
    } else if @input.eat_token("-") {
      terms.push(negative(@product()))
    } else {
      return joined(terms, several => :sum(several))
    }
  }
}

fn Parser.product(edit self) -> Expression {
  var factors: List<Expression> = [@signed()]
  while @input.eat_token("*") { factors.push(@signed()) }
  joined(factors, several => :product(several))
}

fn Parser.signed(edit self) -> Expression {
  is_negative = @input.eat_token("-")
  if @input.skip_to_token() is some(next) and next.is_digit() { return @number(is_negative) }
  if is_negative { negative(@operand()) } else { @operand() }
}

// The sign is read with the digits, since the least Int doesn't fit without it.
fn Parser.number(edit self, is_negative: Bool) -> Expression {
  start = @input.offset()
  text = "{if is_negative { "-" } else { "" }}{@input.eat_word(name_bytes)}"
  number = text.to_int() else fail @input.error_at(start, "expected a whole number of 64 bits")
  :constant(:number(number))
}

fn Parser.operand(edit self) -> Expression {
  if @input.eat_token("(") {
    inner = @implication()
    @input.expect_token(")")
    return inner
  }

  if @input.eat_token("'") { return :constant(:word(@word_until('\''))) }
  if @input.eat_token("\"") { return :constant(:word(@word_until('"'))) }
  if @input.eat_token("`") { return @setting(@text_until('`')) }

  start = @input.offset()
  word = @input.eat_word(name_bytes)
  if word.is_empty() or keywords.has(word) {
    fail @input.error_at(start, "expected a setting or a value")
  }

  match word {
    "true" => :constant(:flag(true))
    "false" => :constant(:flag(false))
    "count" if @input.eat_token("(") => :count(@arguments())
    "distinct" if @input.eat_token("(") => :all_different(@arguments())
    else => @setting(word)
  }
}

// Reads what follows the opening parenthesis of a call.
fn Parser.arguments(edit self) -> List<Expression> {
  var arguments = List<Expression>()
  while not @input.eat_token(")") {
    if not arguments.is_empty() and not @input.eat_token(",") {
      fail @input.error("expected a comma or a closing parenthesis")
    }

    arguments.push(@implication())
  }

  arguments
}

// Within a word, a doubled quote stands for one.
fn Parser.word_until(edit self, quote: Ascii) -> Text {
  var word = @text_until(quote)
  while @input.eat("{Char(quote)}") { word.add("{Char(quote)}{@text_until(quote)}") }
  word
}

fn Parser.text_until(edit self, quote: Ascii) -> Text {
  text = @input.eat_until(quote)
  if not @input.eat("{Char(quote)}") { fail @input.error("expected a closing {Char(quote)}") }
  text
}

fn Parser.setting(edit self, name: Str) -> Expression {
  @settings.add(name)
  :setting(@settings.position(name) else panic("it was just added"))
}

fn Parser.eat_keyword(edit self, keyword: Str) -> Bool { @input.eat_keyword(keyword, name_bytes) }

fn negative(take inner: Expression) -> Expression { :product([:constant(:number(-1)), inner]) }

// Returns a lone part as it is, and joins several.
fn joined(
  take parts: List<Expression>,
  join: fn(take List<Expression>) -> Expression,
) -> Expression {
  if parts.size == 1 { parts.remove(0) } else { join(parts) }
}
