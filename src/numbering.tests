fn numbered(
  first: Number,
  last: Number,
  irregular: Str,
  skipped: SkippedNumbers = [],
) -> Numbering {
  Numbering {
    first_leaf: first,
    last_leaf: last,
    irregular_leaves: irregular.words().map(label => Leaf.read(label) else panic("bad label")),
    skipped_numbers: skipped,
  }
}

fn order(numbering: Numbering) -> Text {
  expect numbering.problem() is none
  numbering.leaves().map(leaf => "{leaf}").join(" ")
}

test "leaves are in order, however the irregular ones were listed" {
  expect order(numbered(9, 11, "")) == "9 10 11"
  expect order(numbered(1, 7, "5.1 2.10 4-5 7.1 0.1 2.2", [3]))
    == "0.1 1 2 2.2 2.10 4-5 5.1 6 7 7.1"
  expect order(numbered(1, 5, "3-5 1-2 2.1")) == "1-2 2.1 3-5"
  expect order(numbered(1, 3, "2.1", [2])) == "1 2.1 3"
  expect order(numbered(2000, 2000, "2000.999")) == "2000 2000.999"
}

test "each leaf has a front and then a back" {
  places = numbered(1, 2, "1-2 2.1").places().map(place => "{place.leaf} {place.side.name}")
  expect places == ["1-2 front", "1-2 back", "2.1 front", "2.1 back"]
}

test "a numbering that contradicts itself has a problem" {
  expect numbered(2, 1, "").problem() == :backward
  expect numbered(1, 5, "5-6").problem() == :out_of_range(6)
  expect numbered(2, 5, "", [1]).problem() == :out_of_range(1)
  expect numbered(1, 5, "2-3 3-4").problem() == :used_twice(3)
  expect numbered(1, 5, "2-3", [2]).problem() == :used_twice(2)
  expect numbered(1, 5, "2.1 2.1").problem() == :repeated(2)
  expect numbered(1, 5, "2-3 2.1").problem() == :misplaced(2)
  expect numbered(1, 5, "6.1").problem() == :misplaced(6)
  expect numbered(3, 5, "1.1").problem() == :misplaced(1)
}

test "a label is known if a scan with it would be placed" {
  numbering = numbered(2, 7, "1.1 4-6 6.2", [3])
  placed = numbering.leaves().flat_map(leaf => leaf.labels())
  for label in numbered(1, 8, "1.1 1.2 4-5 4-6 6.1 6.2").irregular_leaves
      + numbered(1, 8, "").leaves() {
    expect numbering.has_leaf(label) == placed.has(label)
  }
}
