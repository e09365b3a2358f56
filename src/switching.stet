// Chooses a copy for each side, so that the reader changes copies as seldom as possible.

// `choices` has the ids of the copies that may supply each side. A side that has none is a gap,
// which neither makes a switch nor hides one.
pub fn fewest_switches(choices: [List<Text>]) -> List<Text?> {
  best = best_copies(choices)
  var chosen = List<Text?>(), held: Text? = none
  for at, choice in choices {
    if choice.is_empty() {
      chosen.push(none)
    } else {
      if not (held is some(id) and best[at].has(id)) { held = best[at][0] }
      chosen.push(held)
    }
  }

  chosen
}

// For each side, returns the copies from which the rest can be read with the fewest switches.
fn best_copies(choices: [List<Text>]) -> List<List<Text>> {
  var best = List.filled(choices.size + 1, List<Text>())
  for at in reverse 0..choices.size {
    lasting = choices[at].filter(id => best[at + 1].has(id))
    best[at] = if choices[at].is_empty() {
      best[at + 1]
    } else if lasting.is_empty() {
      choices[at]
    } else {
      lasting
    }
  }

  best
}

pub fn count_switches(chosen: [Text?]) -> Int {
  var count = 0, held: Text? = none
  for id in chosen {
    if id is none { continue }
    if held is not none and held != id { count += 1 }
    held = id
  }

  count
}
