// The built-in models, which are the files in examples/.
import ./model { Model }
import ./parser

// The first line of an example's source is a comment that sums it up.
pub data Example { name: Str, source: Str }

const philosophers: Str = embed "../examples/philosophers.threads"
const philosophers_fixed: Str = embed "../examples/philosophers-fixed.threads"
const transfers: Str = embed "../examples/transfers.threads"
const transfers_fixed: Str = embed "../examples/transfers-fixed.threads"
const buffer: Str = embed "../examples/buffer.threads"
const early_exit: Str = embed "../examples/early-exit.threads"
const flags: Str = embed "../examples/flags.threads"
const back_off: Str = embed "../examples/back-off.threads"
const lost_wakeup: Str = embed "../examples/lost-wakeup.threads"
const notify_one: Str = embed "../examples/notify-one.threads"
const nested_monitor: Str = embed "../examples/nested-monitor.threads"

pub const all = [
  Example { name: "philosophers", source: philosophers },
  Example { name: "philosophers-fixed", source: philosophers_fixed },
  Example { name: "transfers", source: transfers },
  Example { name: "transfers-fixed", source: transfers_fixed },
  Example { name: "buffer", source: buffer },
  Example { name: "early-exit", source: early_exit },
  Example { name: "flags", source: flags },
  Example { name: "back-off", source: back_off },
  Example { name: "lost-wakeup", source: lost_wakeup },
  Example { name: "notify-one", source: notify_one },
  Example { name: "nested-monitor", source: nested_monitor },
]

pub fn named(name: Str) -> Example? { all.first_where(example => example.name == name) }

pub fn Example.summary(self) -> Str { @source.cut('\n').0.trim_prefix("# ") }

pub fn Example.model(self) -> Model {
  parser.parse(@source) catch _ { panic("the tests parse every example") }
}

test "every example parses, and has a summary that fits the menu" {
  for example in all {
    expect example.model().threads.size >= 2
    expect example.source.starts_with("# ") and example.summary().size <= 53
  }
}
