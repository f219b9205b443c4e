import ./parser { parse }

const shared_part = `mutex a, b; semaphore s = 1; condvar c; counter x = 2, y; `
const code = `thread t { lock a; if x < 3 { work; y = 4 }; wait s; while y > 5 { notify c } }`

fn runs_the_same_after(from: Str, to: Str) -> Bool {
  source = shared_part + code
  expect source.contains(from)
  (before, after) = (parse(source), parse(source.replace(from, to)))
  expect before.runs_like(after) == after.runs_like(before)
  before.runs_like(after)
}

test "names, labels, comments and layout make no difference to how a model runs" {
  (from, to) = each(
    ("thread t", "thread boss"),
    (" a", " gate"),
    (" y", " total"),
    ("work", "work eat"),
    ("; ", "  # a note\n\n"),
  )
  expect runs_the_same_after(from, to)
}

test "starting values, declarations, instructions and jumps do" {
  (from, to) = each(
    ("s = 1", "s = 0"),
    ("x = 2", "x = 3"),
    ("a, b", "a, b, d"),
    ("condvar c", "condvar c, d"),
    ("lock a", "lock b"),
    ("x < 3", "x <= 3"),
    ("y = 4", "y = 5"),
    ("; y = 4 }", " }; y = 4"),
    ("while", "if"),
    ("} }", "}; work }"),
    ("} }", `} }; thread u {}`),
  )
  expect not runs_the_same_after(from, to)
}
