// Reads numbers, sums, conditions and assignments.
part of parser

fn Parser.assignment(edit self) -> Operation {
  counter = @declared(:counter)
  if @eat("=") { return :assign(counter, @sum()) }
  is_subtraction = @peek().text == "-="
  @at += 1
  var terms: List<Term> = [Term { operand: :counter(counter) }]
  for term in @sum().terms {
    terms.push(Term { operand: term.operand, is_negated: term.is_negated != is_subtraction })
  }

  :assign(counter, Sum { terms })
}

// `and` binds more tightly than `or`.
fn Parser.condition(edit self) -> Condition {
  claim declares_nothing(old self, self)
  claim if succeeds { result.is_in_range(@model.counters.size) }

  var alternatives = List<List<Comparison>>()
  loop {
    var comparisons: List<Comparison> = [@comparison()]
    while @eat("and") { comparisons.push(@comparison()) }
    alternatives.push(comparisons)
    if not @eat("or") { return Condition(alternatives) }
  }
}

fn Parser.comparison(edit self) -> Comparison {
  claim declares_nothing(old self, self)
  claim if succeeds { result.is_in_range(@model.counters.size) }

  left = @sum()
  token = @peek()
  relation = Relation.all.first_where(each => each.symbol == token.text)
    else fail token.unexpected("one of == != < <= > >=")
  @at += 1
  Comparison { left, relation, right: @sum() }
}

fn Parser.sum(edit self) -> Sum {
  claim declares_nothing(old self, self)
  claim if succeeds { result.is_in_range(@model.counters.size) }

  var terms = List<Term>(), is_negated = @eat("-")
  loop {
    terms.push(Term { operand: @operand(), is_negated })
    is_negated = @eat("-")
    if not is_negated and not @eat("+") { return Sum { terms } }
  }
}

fn Parser.operand(edit self) -> Operand {
  token = @peek()
  if token.kind is :number { return :number(@number()) }
  if is_name(token) { return :counter(@declared(:counter)) }
  fail token.unexpected("a number or a counter")
}

fn Parser.number(edit self) -> Value {
  is_negative = @eat("-")
  token = @peek()
  if token.kind is not :number { fail token.unexpected("a number") }
  @at += 1
  if token.text.to_int() is some(number) and number <= max_value {
    return Value(if is_negative { -number } else { number })
  }

  fail token.mistake("numbers go from -{max_value} to {max_value}")
}
