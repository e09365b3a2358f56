// The labels on a scan: its leaf, its side and its legibility.

pub const max_number = 2000

pub type Number = Int where 1 <= it <= max_number
pub type NumberOrZero = Int where 0 <= it <= max_number
pub type Ordinal = Int where 1 <= it <= 999

// "12" is an ordinary leaf, "12-13" is one leaf that bears both numbers, and "12.1" is the first
// leaf inserted after 12. Letters aren't used, since scholars write 12a and 12b for a leaf's sides.
pub type Leaf = plain(Number) | joined(Span) | inserted(NumberOrZero, Ordinal)

pub data Span { first: Number, last: Number } where first < last

pub type Side = front | back
pub type Legibility = legible | illegible

// One side of one leaf.
pub data Place { leaf: Leaf, side: Side }

pub Leaf is Shown {
  fn text(self) -> Text {
    match self {
      :plain(number) => "{number}"
      :joined(span) => "{span.first}-{span.last}"
      :inserted(after, ordinal) => "{after}.{ordinal}"
    }
  }
}

pub Leaf is FromText {
  misfit = "must be a leaf such as 12, 12-13 or 12.1, with no number over 2000"

  fn read(text: Str) -> Leaf? {
    if text.cut('-') is (left, some(right)) {
      (first, last) = (try Number.of(try digits(left)), try Number.of(try digits(right)))
      return if first < last { :joined(Span { first, last }) } else { none }
    }

    if text.cut('.') is (left, some(right)) {
      return :inserted(try NumberOrZero.of(try digits(left)), try Ordinal.of(try digits(right)))
    }

    :plain(try Number.of(try digits(text)))
  }
}

fn digits(text: Str) -> Int? { Int.of(try text.to_u64()) }

// Whether this is the leaf of that number. An inserted leaf has no number of its own.
pub fn Leaf.bears(self, number: Int) -> Bool {
  // The numbering's code and its claims both call this, so they'd share a mistake in it.
  claim result == (Number.of(number) is some(label) and @answers_to(:plain(label)))

  match self {
    :plain(own) => own == number
    :joined(span) => span.first <= number <= span.last
    :inserted(_, _) => false
  }
}

// Whether a scan with this label is of this leaf. A volunteer may have noted just one of its
// numbers.
pub spec fn Leaf.answers_to(self, label: Leaf) -> Bool {
  label == self
    or (self is :joined(span) and label is :plain(number) and span.first <= number <= span.last)
}

pub spec fn Place.answers_to(self, label: Place) -> Bool {
  @side == label.side and @leaf.answers_to(label.leaf)
}

pub fn Leaf.labels(self) -> List<Leaf> {
  claim every label: Leaf { result.has(label) == @answers_to(label) }

  var labels: List<Leaf> = [self]
  if self is :joined(span) {
    for number in span.first..span.last + 1 { labels.push(:plain(number)) }
  }

  labels
}

// Whether this leaf is read before `later`, going by what their labels mean. The claims use this
// and not `position`, so that a mistake in that can't change both the order and its claim.
pub spec fn Leaf.precedes(self, later: Leaf) -> Bool {
  match (self, later) {
    (:plain(number), :plain(next)) => number < next
    (:plain(number), :joined(next)) => number < next.first
    (:plain(number), :inserted(after, _)) => number <= after
    (:joined(span), :plain(next)) => span.last < next
    (:joined(span), :joined(next)) => span.last < next.first
    (:joined(span), :inserted(after, _)) => span.last <= after
    (:inserted(after, _), :plain(next)) => after < next
    (:inserted(after, _), :joined(next)) => after < next.first
    (:inserted(after, ordinal), :inserted(next_after, next_ordinal)) =>
      after < next_after or (after == next_after and ordinal < next_ordinal)
  }
}

// Leaves are sorted by these.
pub fn Leaf.position(self) -> Int {
  match self {
    :plain(number) => number * 1000
    :joined(span) => span.first * 1000
    :inserted(after, ordinal) => after * 1000 + ordinal
  }
}
