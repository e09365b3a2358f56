// Why a numbering's leaves come once each, and in order.
part of numbering

// A leaf that came twice would have its number twice, or else be recorded twice.
proof fn none_repeats(numbering: Numbering, leaves: [Leaf]) {
  require if numbering.is_consistent() {
    every n in 1..max_number + 1 { leaves.count(leaf => leaf.bears(n)) <= 1 }
  }

  require every leaf: Leaf {
    if leaf is :inserted(_, _) {
      leaves.count(other => other == leaf)
        == numbering.irregular_leaves.count(other => other == leaf)
    }
  }

  claim every leaf: Leaf {
    if numbering.is_consistent() { leaves.count(other => other == leaf) <= 1 }
  } by {
    match leaf {
      :plain(number) => at_most_its_number(leaves, leaf, number)
      :joined(span) => at_most_its_number(leaves, leaf, span.first)
      :inserted(_, _) => {}
    }
  }
}

proof fn at_most_its_number(leaves: [Leaf], leaf: Leaf, number: Number) {
  require leaf.bears(number)
  claim leaves.count(other => other == leaf) <= leaves.count(other => other.bears(number))
}

// Sorting by position is enough, since no leaf shares a number with another or lies inside one.
proof fn positions_give_the_order(numbering: Numbering, leaves: [Leaf]) {
  require numbering.is_sound()
  require every later in 0..leaves.size {
    every earlier in 0..later { leaves[earlier].position() <= leaves[later].position() }
  }

  require every n in 1..max_number + 1 { leaves.count(leaf => leaf.bears(n)) <= 1 }
  require every leaf: Leaf { leaves.count(other => other == leaf) <= 1 }
  require every leaf in leaves { leaf is :plain(_) or numbering.irregular_leaves.has(leaf) }
  claim every later in 0..leaves.size {
    every earlier in 0..later { leaves[earlier].precedes(leaves[later]) }
  } by {
    leaf = leaves[later]
    both_count(leaves, earlier, later, other => other == leaf)
    if leaf is :plain(n) { both_count(leaves, earlier, later, other => other.bears(n)) }
    if leaf is :joined(span) {
      both_count(leaves, earlier, later, other => other.bears(span.first))
    }
  }
}

proof fn both_count(leaves: [Leaf], earlier: Int, later: Int, test: fn(Leaf) -> Bool) {
  require 0 <= earlier < later < leaves.size
  claim if test(leaves[earlier]) and test(leaves[later]) { leaves.count(test) >= 2 }
}
