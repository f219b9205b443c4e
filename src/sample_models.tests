// The sources of small models, for the tests of more than one subject.
import ./examples

pub fn example(name: Str) -> Text { (examples.named(name) else panic("it's built in")).source }

pub fn lines(parts: [Str]) -> Text { parts.join("\n") }
