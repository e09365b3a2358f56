// Why no choice of copies switches less often than `fewest_switches` does. For any choice, the
// switches made so far plus `still_needed` never falls from one side to the next. For ours, it
// never rises either.
part of switching

// The copies to have in hand at side `at`. It's empty if only gaps are left.
spec fn best_at(choices: [List<Text>], at: Int) -> [Text] {
  decreases choices.size - at

  if at < 0 or at >= choices.size { return [] }
  later = best_at(choices, at + 1)
  lasting = choices[at].filter(id => later.has(id))
  if choices[at].size == 0 { later } else if lasting.size == 0 { choices[at] } else { lasting }
}

// Whether none of this side's copies is among the best for the sides after it.
spec fn must_switch(choices: [List<Text>], at: Int) -> Bool {
  0 <= at < choices.size
    and choices[at].size > 0
    and best_at(choices, at + 1).size > 0
    and every id in choices[at] { not best_at(choices, at + 1).has(id) }
}

spec fn needed_from(choices: [List<Text>], at: Int) -> Int {
  decreases choices.size - at

  if at < 0 or at >= choices.size { return 0 }
  needed_from(choices, at + 1) + if must_switch(choices, at) { 1 } else { 0 }
}

// It costs one more switch to arrive with a copy that isn't among the best.
spec fn still_needed(choices: [List<Text>], at: Int, held: Text?) -> Int {
  best = best_at(choices, at)
  needed_from(choices, at)
    + if held is some(id) and best.size > 0 and not best.has(id) { 1 } else { 0 }
}

proof fn none_does_better(other: [Text?], choices: [List<Text>], done: Int) {
  require 0 <= done <= choices.size
  claim if fits(other, choices) {
    needed_from(choices, 0)
      <= switches(other[..done]) + still_needed(choices, done, last_copy(other[..done]))
  }

  if done > 0 and fits(other, choices) { none_does_better(other, choices, done - 1) }
}
