// Puts a thread together as its source is read, and links each instruction to the next.
import ./model { Instruction, Line, Operation, Position, Thread }

// A way out of an instruction.
pub type Exit = next(Size) | otherwise(Size)

// The open exits lead to whichever instruction is added next.
pub type Builder { thread: Thread, open_exits: List<Exit> = [], depth: Size = 0 }

pub fn Builder.new(name: Str) -> Builder { Builder { thread: Thread { name } } }

// Returns the position that the next instruction will have.
pub fn Builder.position(self) -> Size { @thread.instructions.size }

pub fn Builder.add(edit self, take operation: Operation, text: Str, source_line: Size) {
  position = @position()
  @jump_to(position)
  listing_line = @thread.listing.size
  @thread.instructions.push(Instruction { operation, next: 0, listing_line, source_line })
  @add_line(text)
  @open_exits.push(:next(position))
}

// Adds a line to the listing alone.
pub fn Builder.add_line(edit self, text: Str) { @thread.listing.push(Line { depth: @depth, text }) }

// Closes the open exits, by leading them to `target`.
pub fn Builder.jump_to(edit self, target: Size) {
  for exit in replace(edit @open_exits, []) {
    match exit {
      :next(from) => @thread.instructions[from].next = Position(target)
      :otherwise(from) => @thread.instructions[from].otherwise = Position(target)
    }
  }
}

pub fn Builder.finish(take self) -> Thread {
  @jump_to(@position())
  @thread
}
