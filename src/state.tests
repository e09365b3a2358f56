// These tests break each rule in `State.rules` on purpose. The routes never do, so nothing else
// would notice if a rule were weakened or removed.
import server/members
import ./access { Role }

const derge = Edition {
  title: "Heart Sutra",
  blocks: "Derge",
  numbering: Numbering { last_leaf: 3 },
}

const temple = Printing { edition_id: "derge", name: "Temple" }

fn scan_by(volunteer_id: Str) -> Scan {
  Scan {
    place: Place { leaf: :plain(1), side: :front },
    legibility: :legible,
    volunteer_id,
    image: attachments.fake_file("a picture"),
    format: :jpeg,
  }
}

// Returns whether the rules let this member make this edit to a small library.
fn is_allowed(member: Str, role: Role, make_edit: fn(edit State)) -> Bool {
  var before = State {}
  before.editions.put("derge", derge)
  before.copies.put("temple", temple)
  before.scans.put(("temple", "0"), scan_by("ann"))
  var after = copy before, tx = saved_state.fake_tx(member, Moment.epoch(), role.rank)
  make_edit(edit after)
  saved_state.run_rules(before, after, edit tx)
  tx.broken_rule is none
}

test "only a librarian changes the catalog" {
  role = each(Role.all)
  expect is_allowed("ann", role, state => state.editions.put("new", derge)) == (role == :librarian)
  expect is_allowed("ann", role, state => state.copies.put("new", temple)) == (role == :librarian)
}

test "no numbering contradicts itself" {
  backward = Edition { ..derge, numbering: Numbering { first_leaf: 2, last_leaf: 1 } }
  expect not is_allowed("ann", :librarian, state => state.editions.put("derge", backward))
}

test "every copy has an edition" {
  stray = Printing { ..temple, edition_id: "unknown" }
  expect not is_allowed("ann", :librarian, state => state.copies.put("temple", stray))
  expect not is_allowed("ann", :librarian, state => state.editions.remove("derge"))
}

test "every scan has a copy" {
  scan = scan_by("ann")
  expect not is_allowed("ann", :librarian, state => state.scans.put(("unknown", "1"), scan))
  expect not is_allowed("ann", :librarian, state => state.copies.remove("temple"))
}

test "a copy has at most 10,000 scans" {
  (scan, total) = (scan_by("ann"), each(10_000, 10_001))
  expect is_allowed("ann", :volunteer, state => {
    for i in 1..total { state.scans.put(("temple", "{i}"), scan) }
  }) == (total == 10_000)
}

test "only its volunteer or a librarian changes a scan" {
  key = ("temple", "0")
  expect is_allowed("ann", :volunteer, state => state.scans.remove(key))
  expect is_allowed("bo", :librarian, state => state.scans.remove(key))
  expect not is_allowed("bo", :volunteer, state => state.scans.remove(key))
  expect not is_allowed("ann", :reader, state => state.scans.remove(key))
  expect not is_allowed("bo", :volunteer, state => state.scans.put(("temple", "1"), scan_by("ann")))
}

test "only a scan's label ever changes" {
  key = ("temple", "0")
  scan = scan_by("ann")
  altered = each(
    Scan { ..scan, image: attachments.fake_file("another picture") },
    Scan { ..scan, format: :png },
    Scan { ..scan, volunteer_id: "bo" },
  )
  expect not is_allowed("ann", :librarian, state => state.scans.put(key, altered))

  relabeled = Scan { ..scan, place: Place { leaf: :plain(2), side: :back }, legibility: :illegible }
  expect is_allowed("ann", :volunteer, state => state.scans.put(key, relabeled))
}

test "a change to the catalog leaves every scan as it is" {
  key = ("temple", "0")
  expect not is_allowed("ann", :librarian, state => {
    state.scans.remove(key)
    state.copies.remove("temple")
  })

  shorter = Edition { ..derge, numbering: Numbering { first_leaf: 2, last_leaf: 3 } }
  expect is_allowed("ann", :librarian, state => state.editions.put("derge", shorter))
  expect not is_allowed("ann", :librarian, state => {
    state.editions.put("derge", shorter)
    state.scans.put(key, Scan { ..scan_by("ann"), place: Place { leaf: :plain(2), side: :front } })
  })
}

test "an upload leaves every other scan as it is" {
  earlier = ("temple", "0")
  later = ("temple", "1")
  scan = scan_by("ann")
  expect is_allowed("ann", :volunteer, state => state.scans.put(later, scan))
  expect not is_allowed("ann", :volunteer, state => {
    state.scans.put(later, scan)
    state.scans.remove(earlier)
  })

  expect not is_allowed("ann", :librarian, state => {
    state.scans.put(later, scan)
    state.scans.put(earlier, Scan { ..scan, legibility: :illegible })
  })
}

// Returns whether the rules let someone of one rank give another to a new account.
fn may_give(by_rank: Int, rank: Int) -> Bool {
  var tx = saved_state.fake_tx("ann", Moment.epoch(), by_rank)
  member = members.add_account(edit tx, "bo", members.no_password(), database)
  members.set_role(edit tx, member.id, rank, members.allowed_by_app(), database)
  saved_state.run_rules(State {}, State {}, edit tx)
  tx.broken_rule is none
}

test "only a head librarian appoints a librarian" {
  role = each(Role.all)
  expect may_give(access.head_librarian_rank, role.rank)
  expect may_give(Role.librarian.rank, role.rank) == (role != :librarian)
  expect not may_give(Role.volunteer.rank, role.rank)
}
