// Reads a model from its source. README.md describes the language.
part expressions, control_flow

import ./builder { Builder }
import ./model {
  Comparison, Condition, Counter, Model, Operand, Operation, Permits, Relation, Semaphore, Sum,
  Term, Value, max_value,
}
import ./tokens { Token }

// `condvar`, `notify` and `notify_all` aren't here, since older models may use them as names.
const keywords: [Str; _] = [
  "mutex", "semaphore", "counter", "thread", "lock", "unlock", "trylock", "wait", "signal",
  "await", "work", "if", "else", "while", "loop", "break", "and", "or",
]

// This keeps the parser's recursion within its stack.
const max_nesting = 1000

type NameKind = mutex | semaphore | condvar | counter | thread

// `index` is a position in the model's list of that kind.
data Declaration { kind: NameKind, index: Size, line: Size }

type Parser {
  source: Str,
  tokens: List<Token>,
  at: Size = 0,
  model: Model = Model(),
  names: Map<Text, Declaration> = Map(),
}
  // A name stands for something that the model has. A thread is named before it's read.
  claim every _, declared in @names {
    declared.kind is :thread or declared.index < count_of(@model, declared.kind)
  }
  claim @model.threads.size <= @names.size

spec fn count_of(model: Model, kind: NameKind) -> Size {
  match kind {
    :mutex => model.locks.size
    :semaphore => model.semaphores.size
    :condvar => model.condvars.size
    :counter => model.counters.size
    :thread => model.threads.size
  }
}

// Fails with the first mistake in the source.
pub fn parse(source: Str) -> Model {
  var parser = Parser { source, tokens: tokens.tokenize(source) }
  parser.skip_separators()
  while parser.peek().kind is not :end_of_file {
    parser.declaration()
    parser.end_statement()
  }

  if parser.model.threads.is_empty() {
    fail parser.peek().mistake("a model needs a thread, such as `thread main \{ work }`")
  }

  parser.model
}

fn Parser.declaration(edit self) {
  if @eat("thread") { return @thread() }
  keyword = @peek()
  kind = NameKind.from_name(keyword.text)
    else fail keyword.unexpected("`mutex`, `semaphore`, `condvar`, `counter` or `thread`")
  @at += 1
  loop {
    match kind {
      :mutex => @mutex()
      :semaphore => @semaphore()
      :condvar => @condvar()
      else => @counter()
    }

    if not @eat(",") { return }
  }
}

fn Parser.mutex(edit self) {
  name = @new_name(:mutex)
  @model.add_lock(name.text)
  @declare(name, :mutex, @model.locks.size - 1)
}

fn Parser.semaphore(edit self) {
  name = @new_name(:semaphore)
  if not @eat("=") { fail @peek().unexpected("`=` and the number of permits") }
  first = @peek()
  initial = Permits.of(@number()) else fail first.mistake("permits can't be negative")
  @model.add_semaphore(Semaphore { name: name.text, initial })
  @declare(name, :semaphore, @model.semaphores.size - 1)
}

fn Parser.condvar(edit self) {
  name = @new_name(:condvar)
  @model.add_condvar(name.text)
  @declare(name, :condvar, @model.condvars.size - 1)
}

fn Parser.counter(edit self) {
  name = @new_name(:counter)
  initial: Value = if @eat("=") { @number() } else { 0 }
  @model.add_counter(Counter { name: name.text, initial })
  @declare(name, :counter, @model.counters.size - 1)
}

fn Parser.thread(edit self) {
  name = @new_name(:thread)
  @declare(name, :thread, @model.threads.size)
  var code = Builder(name.text, @model.scope())
  @block(edit code) catch TooDeep(_) { fail @peek().mistake("blocks are nested too deeply") }
  @model.add_thread(code.finish())
}

// Reading a statement declares nothing, and takes no instruction away.
spec fn only_adds_code(before: Parser, after: Parser, had: Builder, code: Builder) -> Bool {
  declares_nothing(before, after) and code.scope == had.scope and code.position() >= had.position()
}

spec fn declares_nothing(before: Parser, after: Parser) -> Bool {
  after.model == before.model and identical(after.names, before.names)
}

fn Parser.block(edit self, edit code: Builder) {
  proved require code.scope == @model.scope()
  claim only_adds_code(old self, self, old code, code)
  max_depth max_nesting

  opening = @peek()
  if not @eat("\{") { fail opening.unexpected("`\{`") }
  @skip_separators()
  while not @eat("}") {
    if @peek().kind is :end_of_file { fail opening.mistake("this `\{` is never closed") }
    @statement(edit code)
    @end_statement()
  }
}

fn Parser.statement(edit self, edit code: Builder) {
  proved require code.scope == @model.scope()
  claim only_adds_code(old self, self, old code, code)

  first = @peek()
  match first.text {
    "if" => @if_statement(edit code)
    "while" => @while_statement(edit code)
    "loop" => @loop_statement(edit code)
    "break" => @break_statement(edit code)
    "else" => fail first.mistake("`else` goes after the `}` of an `if`, on the same line")
    "trylock" => fail first.mistake("`trylock` is a test, as in `if trylock a \{ … }`")
    else => {
      operation = @operation()
      code.add(operation, @text_since(first), first.line)
      if operation is :sleep(condvar, lock) {
        code.add_to_line(:wake(condvar), first.line)
        code.add_to_line(:relock(lock), first.line)
      }
    }
  }
}

fn Parser.operation(edit self) -> Operation {
  claim declares_nothing(old self, self)
  claim if succeeds { result.is_in_range(@model.scope()) }

  if @eat("lock") { return :lock(@declared(:mutex)) }
  if @eat("unlock") { return :unlock(@declared(:mutex)) }
  if @eat("wait") { return @wait() }
  if @eat("signal") { return :signal(@declared(:semaphore)) }
  if @eat("await") { return :wait_until(@condition()) }
  if @eat("work") {
    if is_name(@peek()) { @at += 1 }  // The label is only for the reader.
    return :pass
  }

  first = @peek()
  if is_name(first) and @tokens[@at + 1].text is "=" | "+=" | "-=" { return @assignment() }
  if @eat("notify") { return :notify(@declared(:condvar)) }
  if @eat("notify_all") { return :notify_all(@declared(:condvar)) }
  if NameKind.from_name(first.text) is not none {
    fail first.mistake("declare a {first.text} outside any thread. Is a `}` missing above?")
  }

  fail first.unexpected(
    "lock, unlock, wait, signal, notify, notify_all, await, work, if, while, loop or an assignment"
  )
}

// Reads what follows `wait`, and returns its first step.
fn Parser.wait(edit self) -> Operation {
  name = @peek()
  is_on_condvar =
    @names.get(name.text)?.kind == :condvar or (is_name(name) and @tokens[@at + 1].text == ",")
  if not is_on_condvar { return :wait(@declared(:semaphore)) }

  condvar = @declared(:condvar)
  if not @eat(",") {
    fail @peek().unexpected("`,` and the mutex that this wait frees")
  }

  :sleep(condvar, @declared(:mutex))
}

// Reads a name that hasn't been declared.
fn Parser.new_name(edit self, kind: NameKind) -> Token {
  name = @name(kind)
  if @names.get(name.text) is some(earlier) {
    fail name.mistake("`{name.text}` is already a {earlier.kind.name}, on line {earlier.line}")
  }

  name
}

fn Parser.declare(edit self, name: Token, kind: NameKind, index: Size) {
  proved require kind is :thread or index < count_of(@model, kind)

  @names[name.text] = Declaration { kind, index, line: name.line }
}

// Reads a name that was declared earlier, and returns its index.
fn Parser.declared(edit self, kind: NameKind) -> Size {
  name = @name(kind)
  declaration = @names.get(name.text) else {
    example = "{kind.name} {name.text}{if kind is :semaphore { " = 1" } else { "" }}"
    fail name.mistake("`{name.text}` isn't declared. Write `{example}` above this thread")
  }

  if declaration.kind != kind {
    fail name.mistake("`{name.text}` is a {declaration.kind.name}, but this needs a {kind.name}")
  }

  declaration.index
}

fn Parser.name(edit self, kind: NameKind) -> Token {
  token = @peek()
  if keywords.has(token.text) {
    fail token.mistake("`{token.text}` is a keyword, so it can't name a {kind.name}")
  }

  if not is_name(token) { fail token.unexpected("the name of a {kind.name}") }
  @at += 1
  token
}

fn is_name(token: Token) -> Bool { token.kind is :word and not keywords.has(token.text) }

fn Parser.end_statement(edit self) {
  token = @peek()
  if not (is_separator(token) or token.kind is :end_of_file or token.text == "}") {
    fail token.unexpected("the end of the line")
  }

  @skip_separators()
}

fn Parser.skip_separators(edit self) {
  while is_separator(@peek()) { @at += 1 }
}

fn is_separator(token: Token) -> Bool { token.kind is :end_of_line or token.text == ";" }

fn Parser.peek(self) -> Token { @tokens[@at] }

fn Parser.eat(edit self, text: Str) -> Bool {
  if @peek().text != text { return false }
  @at += 1
  true
}

// Returns the source from `first` to the last token that was read, with its spacing evened out.
fn Parser.text_since(self, first: Token) -> Text {
  @source[first.start..@tokens[@at - 1].end].words().list().join(" ")
}
