import ./parser

test "the model in the help is valid" {
  rest = help.cut_text("MODELS").1 else panic("the help has that heading")
  expect parser.parse(rest.cut_text("A deadlock").0).threads.size == 1
}
