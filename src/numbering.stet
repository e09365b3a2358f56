// Which leaves an edition has, and their order. The numbers are carved in the blocks, so they're
// the same in every copy.
import json { Json }
import ./leaf { Leaf, Number, Place, max_number }

pub type IrregularLeaves = List<Leaf> where it.size <= 500
pub type SkippedNumbers = List<Number> where it.size <= max_number

// Each number from the first to the last has an ordinary leaf, unless it's listed here.
pub data Numbering {
  first_leaf: Number = 1,
  last_leaf: Number,
  irregular_leaves: IrregularLeaves = [],
  skipped_numbers: SkippedNumbers = [],
}

pub Numbering is Json

// Each has the number that it's about, or that the inserted leaf follows.
pub type Problem = backward | out_of_range(Int) | used_twice(Int) | misplaced(Int) | repeated(Int)

// Returns what's wrong with a numbering that contradicts itself.
pub fn Numbering.problem(self) -> Problem? {
  if @first_leaf > @last_leaf { return :backward }
  for number in 1..max_number + 1 {
    mentions = @mentions(number)
    if mentions > 0 and not @first_leaf <= number <= @last_leaf { return :out_of_range(number) }
    if mentions > 1 { return :used_twice(number) }
  }

  for leaf in @irregular_leaves {
    :inserted(after, _) = leaf else continue
    if @irregular_leaves.count(other => other == leaf) > 1 { return :repeated(after) }
    if not @has_room_after(after) { return :misplaced(after) }
  }

  none
}

// How many of the recorded irregularities are about this number.
fn Numbering.mentions(self, number: Int) -> Int {
  @irregular_leaves.count(leaf => leaf.bears(number)) + @skipped_numbers.count(it => it == number)
}

// A leaf can be inserted at either end, but not between two numbers that are on one leaf.
fn Numbering.has_room_after(self, number: Int) -> Bool {
  @first_leaf - 1 <= number <= @last_leaf
    and not @irregular_leaves.any(leaf => leaf.bears(number) and leaf.bears(number + 1))
}

// Returns the leaves in reading order.
pub fn Numbering.leaves(self) -> List<Leaf> {
  var leaves: List<Leaf> = copy @irregular_leaves
  for number in @first_leaf..@last_leaf + 1 {
    if @mentions(number) == 0 { leaves.push(:plain(number)) }
  }

  leaves.sorted_by(leaf => leaf.position())
}

// Whether a label names one of the leaves. Every upload asks, so this doesn't list them all.
pub fn Numbering.has_leaf(self, label: Leaf) -> Bool {
  :plain(number) = label else return @irregular_leaves.has(label)
  @first_leaf <= number <= @last_leaf and not @skipped_numbers.has(number)
}

// Returns the expected sides in reading order.
pub fn Numbering.places(self) -> List<Place> {
  var places = List<Place>()
  for leaf in @leaves() {
    places.push(Place { leaf, side: :front })
    places.push(Place { leaf, side: :back })
  }

  places
}
