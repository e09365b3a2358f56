// Takes a word for each side, with a letter for each copy that has it, or "-" for none.
fn choose(sides: Str) -> Text {
  choices = sides.words().map(word => word.char_list().filter(it => it != '-').map(it => "{it}"))
  fewest_switches(choices).map(id => id else "-").join("")
}

expect choose("") == ""
expect choose("- -") == "--"
expect choose("ab ab ab") == "aaa"
expect choose("ab abc - bc b") == "bb-bb"
expect choose("a bc cd d a") == "abdda"

expect count_switches([some("a"), none, some("a"), none, some("b"), some("a")]) == 2

// Tries every way to read the sides.
fn least_switches(choices: [List<Text>], held: Text?) -> Int {
  choice = choices.first() else return 0
  costs = choice.map(id => {
    least_switches(choices[1..], some(id)) + if held is none or held == some(id) { 0 } else { 1 }
  })

  costs.min() else least_switches(choices[1..], held)
}

test "no choice of three copies for five sides switches less often" {
  ids: List<Text> = ["a", "b", "c"]
  for world in 0..1 << 15 {
    choices = List.filled_by(5, side => {
      [0, 1, 2].filter(i => ((world >> (side * 3 + i)) & 1) == 1).map(i => ids[i])
    })

    chosen = fewest_switches(choices)
    expect count_switches(chosen) == least_switches(choices, none)
    for at, choice in choices {
      expect if chosen[at] is some(id) { choice.has(id) } else { choice.is_empty() }
    }
  }
}
