// Which leaves an edition has, and their order. The numbers are carved in the blocks, so they're
// the same in every copy.
part proofs/numbering

import json { Json }
import ./leaf { Leaf, Number, Place, max_number }

pub type IrregularLeaves = List<Leaf> where it.size <= 500
pub type SkippedNumbers = List<Number> where it.size <= max_number

// Each number from the first to the last has an ordinary leaf, unless it's listed here.
pub data Numbering {
  first_leaf: Number = 1,
  last_leaf: Number,
  irregular_leaves: IrregularLeaves = [],
  skipped_numbers: SkippedNumbers = [],
}

pub Numbering is Json

// Each has the number that it's about, or that the inserted leaf follows.
pub type Problem = backward | out_of_range(Int) | used_twice(Int) | misplaced(Int) | repeated(Int)

// No number is on two leaves or is both used and skipped, and no leaf is recorded twice.
pub spec fn Numbering.is_consistent(self) -> Bool {
  (every number in 1..max_number + 1 {
    @irregular_leaves.count(leaf => leaf.bears(number)) + @skipped_numbers.count(it => it == number)
      <= if @first_leaf <= number <= @last_leaf { 1 } else { 0 }
  })
    and every leaf in @irregular_leaves {
      if leaf is :inserted(_, _) { @irregular_leaves.count(other => other == leaf) == 1 }
    }
}

// It's consistent and runs forward, and each inserted leaf has a place to go: at either end or
// between two leaves, but not between two numbers that are on one leaf.
pub spec fn Numbering.is_sound(self) -> Bool {
  @first_leaf <= @last_leaf and @is_consistent() and every leaf in @irregular_leaves {
    if leaf is :inserted(after, _) {
      @first_leaf - 1 <= after <= @last_leaf and every other in @irregular_leaves {
        if other is :joined(span) { after < span.first or span.last <= after }
      }
    }
  }
}

// Returns what's wrong with a numbering that contradicts itself.
pub fn Numbering.problem(self) -> Problem? {
  claim (result is none) == @is_sound()

  if @first_leaf > @last_leaf { return :backward }
  for number in 1..max_number + 1 {
    mentions = @mentions(number)
    if mentions > 0 and not @first_leaf <= number <= @last_leaf { return :out_of_range(number) }
    if mentions > 1 { return :used_twice(number) }
  }

  for leaf in @irregular_leaves {
    :inserted(after, _) = leaf else continue
    if @irregular_leaves.count(other => other == leaf) > 1 { return :repeated(after) }
    if not @has_room_after(after) { return :misplaced(after) }
  }

  none
}

// How many of the recorded irregularities are about this number.
fn Numbering.mentions(self, number: Int) -> Int {
  @irregular_leaves.count(leaf => leaf.bears(number)) + @skipped_numbers.count(it => it == number)
}

// A leaf can be inserted at either end, but not between two numbers that are on one leaf.
fn Numbering.has_room_after(self, number: Int) -> Bool {
  @first_leaf - 1 <= number <= @last_leaf
    and not @irregular_leaves.any(leaf => leaf.bears(number) and leaf.bears(number + 1))
}

pub spec fn are_in_order(leaves: [Leaf]) -> Bool {
  every later in 0..leaves.size {
    every earlier in 0..later { leaves[earlier].precedes(leaves[later]) }
  }
}

// Returns the leaves in reading order.
pub fn Numbering.leaves(self) -> List<Leaf> {
  claim never panics
  claim result.size <= @irregular_leaves.size + max_number
  claim if @is_sound() { are_in_order(result) }

  // Each number is on exactly one leaf, unless it's skipped or out of range.
  claim if @is_consistent() {
    every number in 1..max_number + 1 {
      result.count(leaf => leaf.bears(number))
        == if @first_leaf <= number <= @last_leaf and not @skipped_numbers.has(number) {
          1
        } else {
          0
        }
    }
  }

  claim if @is_consistent() {
    every leaf: Leaf { result.count(other => other == leaf) <= 1 }
  }

  // The inserted and joined leaves are just those that were recorded.
  claim every leaf: Leaf {
    if leaf is not :plain(_) {
      result.count(other => other == leaf) == @irregular_leaves.count(other => other == leaf)
    }
  }

  var leaves: List<Leaf> = copy @irregular_leaves
  for number in @first_leaf..@last_leaf + 1 {
    invariant leaves.size <= @irregular_leaves.size + number - 1
    invariant every n in 1..max_number + 1 {
      leaves.count(leaf => leaf.bears(n))
        == @irregular_leaves.count(leaf => leaf.bears(n))
          + if @first_leaf <= n < number and @mentions(n) == 0 { 1 } else { 0 }
    }

    if @mentions(number) == 0 { leaves.push(:plain(number)) }
  }

  proof none_repeats(self, leaves)
  sorted = leaves.sorted_by(leaf => leaf.position())
  prove if @is_sound() { are_in_order(sorted) } by { positions_give_the_order(self, sorted) }
  sorted
}

// Whether a label names one of the leaves. Every upload asks, so this doesn't list them all.
pub fn Numbering.has_leaf(self, label: Leaf) -> Bool {
  claim if @is_sound() {
    result == any leaf in @leaves() { leaf.answers_to(label) }
  }

  :plain(number) = label else return @irregular_leaves.has(label)
  is_used = @first_leaf <= number <= @last_leaf and not @skipped_numbers.has(number)
  prove if @is_sound() { @leaves().count(leaf => leaf.bears(number)) == Int(is_used) }
  prove every leaf in @leaves() { leaf.answers_to(label) == leaf.bears(number) }
  is_used
}

// Whether a reading has a side that a scan with this label could fill.
pub spec fn Numbering.expects(self, label: Place) -> Bool {
  any place in @places() { place.answers_to(label) }
}

// Whether these labels are of the same side, and are two different numbers of one leaf.
pub spec fn Numbering.clash(self, one: Place, other: Place) -> Bool {
  one.side == other.side
    and one.leaf is :plain(_)
    and other.leaf is :plain(_)
    and one.leaf != other.leaf
    and any leaf in @leaves() { leaf.answers_to(one.leaf) and leaf.answers_to(other.leaf) }
}

// Returns the labels that clash with another. It judges labels and not scans, since thousands of
// scans may share one label, on a leaf of many numbers.
pub fn Numbering.clashing(self, labels: Set<Place>) -> Set<Place> {
  claim every label: Place {
    result.has(label)
      == (labels.has(label) and any other: Place { labels.has(other) and @clash(label, other) })
  }

  var found = Set<Place>()
  for label in labels {
    if @clashes_with_any(label, labels) { found.add(label) }
  }

  found
}

fn Numbering.clashes_with_any(self, label: Place, others: Set<Place>) -> Bool {
  claim result == any other: Place { others.has(other) and @clash(label, other) }

  :plain(own) = label.leaf else return false
  prove every leaf in @leaves() {
    if leaf is :joined(_) { @irregular_leaves.has(leaf) }
  }

  @irregular_leaves.any(leaf => {
    leaf.bears(own) and leaf.labels().any(other => {
      other is :plain(number) and number != own and others.has(Place { ..label, leaf: other })
    })
  })
}

// Returns the expected sides in reading order.
pub fn Numbering.places(self) -> List<Place> {
  claim never panics
  claim result.size == 2 * @leaves().size
  claim every at, leaf in @leaves() {
    result[2 * at] == Place { leaf, side: :front }
      and result[2 * at + 1] == Place { leaf, side: :back }
  }

  var places = List<Place>()
  for at, leaf in @leaves() {
    invariant places.size == 2 * at

    places.push(Place { leaf, side: :front })
    places.push(Place { leaf, side: :back })
  }

  places
}
