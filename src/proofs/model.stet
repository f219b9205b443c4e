// Why a condition depends only on the counters that it names.
part of model

pub proof fn ignores_other_counters(condition: Condition, before: [Value], after: [Value]) {
  require every counter: Size {
    if names_counter(condition.alternatives, counter) { after.get(counter) == before.get(counter) }
  }

  claim is_true(condition, after) == is_true(condition, before)

  prove every comparisons in condition.alternatives {
    every comparison in comparisons {
      is_true_comparison(comparison, after) == is_true_comparison(comparison, before)
    }
  } by {
    // Neither side changes.
    keeps_its_value(comparison.left, before, after)
    keeps_its_value(comparison.right, before, after)
  }
}

proof fn keeps_its_value(sum: Sum, before: [Value], after: [Value]) {
  require every counter: Size {
    if reads(sum, counter) { after.get(counter) == before.get(counter) }
  }

  claim value_of(sum, after) == value_of(sum, before)
}
