test "a leaf's label reads back" (leaf: Leaf) { expect Leaf.read("{leaf}") == some(leaf) }

test "each kind of label is read" {
  expect Leaf.read("12") == some(:plain(12)) and Leaf.read("012") == some(:plain(12))
  expect Leaf.read("12-13") == some(:joined(Span { first: 12, last: 13 }))
  expect Leaf.read("0.1") == some(:inserted(0, 1))
}

test "anything else is refused" {
  text = each(
    "",
    "0",
    "2001",
    "12a",
    "+1",
    "-1",
    " 1",
    "13-12",
    "12-12",
    "1-2-3",
    "1.0",
    "1.",
    "1.1000",
    "1-2.1",
    "18446744073709551615",
  )
  expect Leaf.read(text) is none
}
