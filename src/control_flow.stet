// Reads branches and loops.
part of parser

fn Parser.if_statement(edit self, edit code: Builder) {
  proved require code.scope == @model.scope()
  claim only_adds_code(old self, self, old code, code)

  var finished_branches = List<builder.Exit>(), first = @peek()
  loop {
    test_position = @tested_header(edit code, first)
    @nested_block(edit code)
    finished_branches.append(code.begin_else(test_position))
    first = @peek()
    if not @eat("else") { break }
    if @peek().text != "if" {
      code.add_line("else")
      @nested_block(edit code)
      break
    }
  }

  code.rejoin(finished_branches)
}

fn Parser.while_statement(edit self, edit code: Builder) {
  proved require code.scope == @model.scope()
  claim only_adds_code(old self, self, old code, code)

  top = @tested_header(edit code, @peek())
  code.begin_loop([:otherwise(top)])
  @nested_block(edit code)
  code.end_loop(top)
}

fn Parser.loop_statement(edit self, edit code: Builder) {
  proved require code.scope == @model.scope()
  claim only_adds_code(old self, self, old code, code)

  keyword = @peek()
  @at += 1
  top = code.position()
  code.add_line("loop")
  code.begin_loop([])
  @nested_block(edit code)

  // Going round isn't a step, so an empty loop would leave its thread with nothing to do next.
  if code.position() == top {
    fail keyword.mistake("a loop needs a statement, such as `work`")
  }

  code.end_loop(top)
}

fn Parser.break_statement(edit self, edit code: Builder) {
  keyword = @peek()
  @at += 1
  code.add(:pass, "break", keyword.line)
  if not code.leave_loop() { fail keyword.mistake("`break` has to be inside a loop") }
}

// Reads `if` or `while` and its test, and returns that instruction's position. The listing shows it
// from `first`, which may be an `else` before it.
fn Parser.tested_header(edit self, edit code: Builder, first: Token) -> Size {
  proved require code.scope == @model.scope()
  claim only_adds_code(old self, self, old code, code)
  claim if succeeds { result < code.position() }

  @at += 1
  operation: Operation = if @eat("trylock") {
    :try_lock(@declared(:mutex))
  } else {
    :branch(@condition())
  }

  position = code.position()
  code.add(operation, @text_since(first), first.line)
  position
}

fn Parser.nested_block(edit self, edit code: Builder) {
  proved require code.scope == @model.scope()
  claim only_adds_code(old self, self, old code, code)

  code.indent()
  @block(edit code)
  code.outdent()
}
