// A plain version of what the keys and reloads do to the steps. It's a check on History and App, so
// it calls neither.
import random
import ./driver { Driver, widest }
import ./plain { World }
import ./random_models
import ./sample_models { with_note }
import ./screen_parts { bottom_line }
import ./search { Finding }

// Returns a random model and three edits of it, no two of which run alike.
fn random_versions(seed: u64) -> List<World> {
  var versions = List.filled(4, random_models.searchable(seed))
  versions[1].threads.pop()
  versions[2].threads[0].insert(1, :unlock(0))
  versions[3].permits[0] = (versions[3].permits[0] + 1) % 3
  versions
}

// Changes only names, labels, comments or layout, or nothing.
fn reworded(source: Str, way: Int) -> Text {
  match way {
    0 => source.replace("t0", "first").replace("m0", "gate").replace("n1", "total")
    1 => source.replace("work", "work hard")
    2 => with_note(source)
    3 => source.replace("; ", "\n  ")
    else => source
  }
}

// What a reload keeps, done plainly. `version` is the one that's open.
type PlainHistory {
  versions: List<World>,
  version: Size = 0,
  steps: List<Size> = [],
  aside: List<Size> = [],
  at: Size = 0,
}

fn PlainHistory.count_runnable(self, steps: [Size]) -> Size {
  var world = copy @versions[@version]
  for taken, thread in steps {
    some(:moved(next)) = world.moves().get(thread) else return taken
    world = next
  }

  steps.size
}

fn PlainHistory.step(edit self, thread: Size) {
  steps = @steps[..@at] + [thread]
  if @count_runnable(steps) < steps.size { return }
  if @steps.get(@at) != thread { (@steps, @aside) = (steps, []) }
  @at += 1
}

fn PlainHistory.load(edit self, schedule: [Size]) {
  (@steps, @aside, @at) = (schedule, [], schedule.size)
}

// Returns the bottom line.
fn PlainHistory.reload(edit self, version: Size) -> Text {
  (all, before, is_changed) = (@steps + @aside, @steps.size, version != @version)
  @version = version
  now = @count_runnable(all)
  (@steps, @aside, @at) = (all[..now], all[now..], min(@at, now))

  place = "Reloaded, at step {@at} of {now}."
  difference = (now - before).abs().with_noun("step", "steps")
  if now > before { return "{place} Brought back {difference}." }
  if now < before {
    return "{place} Dropped {difference}, since step {now + 1} can't be taken now."
  }

  if now == 0 { return "Reloaded." }
  if is_changed { "{place} The model changed, so these steps may differ." } else { place }
}

test "after any keys and edits, the steps and the bottom line are the plain version's" (seed: u64) {
  set_time_limit(120s)
  var rng = random.new(seed), expected = PlainHistory { versions: random_versions(seed) }
  var driver = Driver(expected.versions[0].source(), widest, limit: 100)
  for _ in 0..60 {
    match rng.below(20) {
      0..=8 => {
        thread = rng.below(3)
        _ = driver.press("{thread + 1}")
        expected.step(thread)
      }
      9 | 10 => {
        _ = driver.press("b")
        expected.at = max(expected.at - 1, 0)
      }
      11 => {
        _ = if rng.below(2) == 0 { driver.search() } else { driver.press("l") }
        if driver.app.progress is :ended(outcome)
            and outcome.verdict is :deadlock(found) | :flawed(Finding { schedule: found, .. }) {
          expected.load(found)
        }
      }
      12 => {
        _ = driver.finish_search()
        _ = driver.press("a")
        if driver.app.progress.side_finding() is some(found) { expected.load(found.schedule) }
      }
      else => {
        version = rng.below(expected.versions.size)
        screen = driver.reload_as(reworded(expected.versions[version].source(), rng.below(5)))
        expect bottom_line(screen) == expected.reload(version)
        _ = driver.finish_search()
      }
    }

    expect driver.app.history.schedule == expected.steps and driver.app.history.at == expected.at
  }
}
