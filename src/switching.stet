// Chooses a copy for each side, so that the reader changes copies as seldom as possible.

part proofs/switching

// The copy that supplied the last side that isn't a gap.
pub spec fn last_copy(chosen: [Text?]) -> Text? {
  if chosen.size == 0 { return none }
  if chosen[chosen.size - 1] is none {
    last_copy(chosen[..chosen.size - 1])
  } else {
    chosen[chosen.size - 1]
  }
}

// A switch is a side from another copy than the one before it. Gaps neither make nor hide one.
pub spec fn switches(chosen: [Text?]) -> Int {
  if chosen.size == 0 { return 0 }
  before = chosen[..chosen.size - 1]
  id = chosen[chosen.size - 1]
  switches(before)
    + if id is not none and last_copy(before) is not none and last_copy(before) != id {
      1
    } else {
      0
    }
}

// Each side comes from one of its choices, and is a gap only if it has none.
pub spec fn fits(chosen: [Text?], choices: [List<Text>]) -> Bool {
  chosen.size == choices.size and every at in 0..choices.size {
    if chosen[at] is some(id) { choices[at].has(id) } else { choices[at].size == 0 }
  }
}

// `choices` has the ids of the copies that may supply each side.
pub fn fewest_switches(choices: [List<Text>]) -> List<Text?> {
  claim fits(result, choices)
  claim every other: List<Text?> {
    if fits(other, choices) { switches(result) <= switches(other) }
  } by {
    none_does_better(other, choices, choices.size)
  }

  best = best_copies(choices)
  var chosen = List<Text?>(), held: Text? = none
  for at, choice in choices {
    invariant chosen.size == at and held == last_copy(chosen)
    invariant switches(chosen) + still_needed(choices, at, held) == needed_from(choices, 0)

    if choice.is_empty() {
      chosen.push(none)
    } else {
      if not (held is some(id) and best[at].has(id)) { held = best[at][0] }
      chosen.push(held)
    }
  }

  chosen
}

// For each side, returns the copies from which the rest can be read with the fewest switches.
fn best_copies(choices: [List<Text>]) -> List<List<Text>> {
  claim result.size == choices.size + 1
  claim every at in 0..choices.size { result[at] == best_at(choices, at) }

  var best = List.filled(choices.size + 1, List<Text>())
  for at in reverse 0..choices.size {
    invariant every i in at..choices.size + 1 { best[i] == best_at(choices, i) }

    lasting = choices[at].filter(id => best[at + 1].has(id))
    best[at] = if choices[at].is_empty() {
      best[at + 1]
    } else if lasting.is_empty() {
      choices[at]
    } else {
      lasting
    }
  }

  best
}

pub fn count_switches(chosen: [Text?]) -> Int {
  claim result == switches(chosen)

  var count = 0, held: Text? = none
  for at, id in chosen {
    invariant count == switches(chosen[..at]) and held == last_copy(chosen[..at])

    if id is none { continue }
    if held is not none and held != id { count += 1 }
    held = id
  }

  count
}
