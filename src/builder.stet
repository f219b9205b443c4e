// Puts a thread together as its source is read, and links each instruction to the next.
import ./model { Instruction, Line, Operation, Position, Scope, Thread }

// A way out of an instruction.
pub type Exit = next(Size) | otherwise(Size)

pub type Builder {
  pub readonly scope: Scope,
  thread: Thread,
  open_exits: List<Exit> = [],        // These lead to whichever instruction is added next.
  loop_exits: List<List<Exit>> = [],  // The breaks in each loop that's open, innermost last.
  depth: Size = 0,
}
  claim @thread.is_in_range(@scope)

pub fn Builder.new(name: Str, scope: Scope) -> Builder {
  Builder { scope, thread: Thread { name } }
}

// Returns the position that the next instruction will have.
pub fn Builder.position(self) -> Size { @thread.instructions.size }

pub fn Builder.add(edit self, take operation: Operation, text: Str, source_line: Size) {
  proved require operation.is_in_range(@scope)

  @add_line(text)
  @add_to_line(operation, source_line)
}

// Adds an instruction that's shown as the listing's last line.
pub fn Builder.add_to_line(edit self, take operation: Operation, source_line: Size) {
  proved require operation.is_in_range(@scope)

  position = @position()
  @jump_to(position)
  listing_line = @thread.listing.size - 1
  @thread.instructions.push(Instruction { operation, next: 0, listing_line, source_line })
  @open_exits.push(:next(position))
}

// Adds a line to the listing alone.
pub fn Builder.add_line(edit self, text: Str) { @thread.listing.push(Line { depth: @depth, text }) }

pub fn Builder.indent(edit self) { @depth += 1 }
pub fn Builder.outdent(edit self) { @depth -= 1 }

// Goes on from where the test at this position is false. Returns the exits that were open, for
// `rejoin`.
pub fn Builder.begin_else(edit self, test_position: Size) -> List<Exit> {
  replace(edit @open_exits, [:otherwise(test_position)])
}

pub fn Builder.rejoin(edit self, take exits: List<Exit>) { @open_exits.append(exits) }

// `exits` are the loop's ways out, apart from its breaks.
pub fn Builder.begin_loop(edit self, take exits: List<Exit>) { @loop_exits.push(exits) }

pub fn Builder.end_loop(edit self, top: Size) {
  proved require top <= @position()

  @jump_to(top)
  @open_exits = @loop_exits.pop() else panic("a loop is begun before it's ended")
}

// Leads the open exits out of the innermost loop. Returns false if there isn't one.
pub fn Builder.leave_loop(edit self) -> Bool {
  edit exits = @loop_exits.last() else return false
  exits.append(replace(edit @open_exits, []))
  true
}

// Closes the open exits, by leading them to `target`.
fn Builder.jump_to(edit self, target: Size) {
  proved require target <= @position()

  for exit in replace(edit @open_exits, []) {
    match exit {
      :next(from) => @thread.instructions[from].next = Position(target)
      :otherwise(from) => @thread.instructions[from].otherwise = Position(target)
    }
  }
}

pub fn Builder.finish(take self) -> Thread {
  claim result.is_in_range(old @scope)

  @jump_to(@position())
  @thread
}
