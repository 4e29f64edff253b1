type Change = add(u8) | remove(u8)

test "a trail has the steps that a plain list would, and so do its earlier copies" (
  changes: List<Change>,
) {
  var trail = Trail(), plain = List<Step>(), added = 0, history = List<(Trail, List<Step>)>()
  for change in changes.first_items(50) {
    match change {
      :add(count) => {
        leg = List.filled_by(count % 40, i => Step.skipped(added + i))
        added += leg.size
        trail = trail.followed_by(leg)
        plain += leg
      }
      :remove(count) => {
        trail.remove_first(count % (plain.size + 1))
        plain.remove_range(0, count % (plain.size + 1))
      }
    }

    // Steps that were removed hold on to less than a chunk.
    expect trail.removed < chunk_size and trail.tail.size < chunk_size
    history.push((trail, plain))
  }

  for (earlier, steps) in history {
    expect earlier.first_steps(earlier.size()) == steps
    expect earlier.shared_size(steps[..steps.size / 2] + [:break_off]) == steps.size / 2
  }
}
