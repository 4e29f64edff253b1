// Finds the steps that all of the survivors agree on, and spells out no more of them than it must.
part of viterbi

// Removes and returns the steps that all of the survivors begin with. Those are the legs of the
// choices that they share, and the start of the next leg.
fn take_agreed(
  map: StreetMap,
  edit backlog: Backlog,
  edit survivors: List<Survivor>,
) -> List<Step> {
  proved require not survivors.is_empty(), are_held(map, backlog, survivors)
  claim are_held(map, backlog, survivors)
  claim are_rests(result, 0, survivors, old survivors)
  claim disagree_at_once(survivors)

  spec before = backlog
  settled = shared_choices(survivors)
  proof trail.spelled_in_parts(
    map,
    backlog.from,
    backlog.points,
    survivors[0].trail.choices,
    settled.size,
  )
  var agreed = backlog.spell(map, settled)
  spec settled_legs = agreed
  backlog.settle(settled)
  prove every survivor in survivors {
    backlog.has_rest(map, survivor.trail, settled.size)
      and last_spot(backlog.from, survivor.trail.choices[settled.size..])
        == survivor.ending.latest?.spot
      and before.lead_in + survivor.steps()
        == settled_legs + backlog.rest(map, survivor.trail, settled.size)
  } by {
    trail.spelled_in_parts(map, before.from, before.points, survivor.trail.choices, settled.size)
  }

  lead_in = shared_lead_in(map, backlog, survivors, settled.size)
  agreed.extend(lead_in)
  agreed.remove_range(0, backlog.lead_in.size)
  prove every survivor in survivors {
    agreed.is_prefix_of(survivor.steps())
      and backlog.rest(map, survivor.trail, settled.size)
        == lead_in + survivor.steps()[agreed.size..]
  }

  remove_first(edit survivors, settled.size, agreed.size)
  backlog.lead_in = lead_in
  agreed
}

fn remove_first(edit survivors: List<Survivor>, choices: Size, steps: Size) {
  proved require every survivor in survivors {
    choices <= survivor.trail.choices.size and steps <= survivor.trail.size == survivor.steps().size
  }

  claim survivors.size == (old survivors).size and every i, survivor in survivors {
    was = (old survivors)[i]
    survivor.ending == was.ending
      and survivor.cost == was.cost
      and survivor.trail.choices == was.trail.choices[choices..]
      and survivor.trail.size == was.trail.size - steps
      and survivor.steps() == was.steps()[steps..]
  }

  for edit survivor in survivors {
    survivor.trail.choices.remove_range(0, choices)
    survivor.trail.size -= steps
    survivor.trail.steps = proof_only(survivor.trail.steps[steps..])
  }
}

fn shared_choices(survivors: [Survivor]) -> List<Choice> {
  proved require not survivors.is_empty()
  claim every survivor in survivors { result.is_prefix_of(survivor.trail.choices) }
  claim any survivor in survivors {
    survivor.trail.choices.size == result.size
      or survivor.trail.choices.get(result.size) != survivors[0].trail.choices.get(result.size)
  }

  first = survivors[0].trail.choices
  var size = first.size
  for survivor in survivors { size = shared_size(first[..size], survivor.trail.choices) }
  copy first[..size]
}

// Returns the steps that begin the leg of each survivor's choice at `at`, which is for the
// backlog's first point.
fn shared_lead_in(map: StreetMap, backlog: Backlog, survivors: [Survivor], at: Size) -> List<Step> {
  proved require not survivors.is_empty()
  proved require every survivor in survivors { backlog.has_rest(map, survivor.trail, at) }
  proved require backlog.points.is_empty()
    or any survivor in survivors { survivor.trail.choices[at] != survivors[0].trail.choices[at] }
  claim never panics
  claim every survivor in survivors {
    rest = backlog.rest(map, survivor.trail, at)
    result.is_prefix_of(rest) and result.size + backlog.points.size <= rest.size
  }

  claim any survivor in survivors {
    rest = backlog.rest(map, survivor.trail, at)
    rest.size == result.size
      or rest.get(result.size) != backlog.rest(map, survivors[0].trail, at).get(result.size)
  }

  index = backlog.points.first() else return []
  spec firsts =
    survivors.map(survivor => leg_for(map, backlog.from, survivor.trail.choices[at], index))
  prove every i, survivor in survivors {
    rest = backlog.rest(map, survivor.trail, at)
    firsts[i].size > 0
      and firsts[i].is_prefix_of(rest)
      and firsts[i].size + backlog.points.size - 1 <= rest.size
  } by {
    trail.rest_begins_with_leg(backlog, map, survivor.trail, at)
  }

  var steps = leg_of(map, backlog.from, survivors[0].trail.choices[at], index)

  // This is the survivor whose leg ends, or parts from the first, right after `steps`.
  spec var shortest = 0
  for seen, survivor in survivors {
    // `steps` only shrinks, so it stays the start of every leg that has been seen.
    invariant steps.is_prefix_of(firsts[0]) and every i in 0..seen { steps.is_prefix_of(firsts[i]) }
    invariant firsts[shortest].size == steps.size
      or firsts[shortest].get(steps.size) != firsts[0].get(steps.size)

    size = shared_size(steps, leg_of(map, backlog.from, survivor.trail.choices[at], index))
    spec shortest = if size < steps.size { seen } else { shortest }
    steps.truncate(size)
    if steps.is_empty() { break }
  }

  // The choices differ, so this isn't the whole of any leg.
  prove every i in 0..survivors.size { steps.size < firsts[i].size } by {
    prove every j in 0..survivors.size {
      if steps.size == firsts[i].size {
        survivors[j].trail.choices[at] == survivors[i].trail.choices[at]
      }
    } by {
      legs.legs_part(
        map,
        backlog.from,
        survivors[i].trail.choices[at],
        survivors[j].trail.choices[at],
        index,
      )
    }
  }

  steps
}

// Returns how many items two lists have in common at their start.
fn shared_size<T: Equal>(a: [T], b: [T]) -> Size {
  claim result <= a.size and result <= b.size and a[..result] == b[..result]
  claim result == a.size or result == b.size or a[result] != b[result]

  var size = 0
  while size < a.size and size < b.size and a[size] == b[size] { size += 1 }
  size
}
