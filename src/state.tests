// These tests break each rule in state/rules/ on purpose. The routes never do, so nothing else
// would notice if a rule were weakened or removed.
import server/members
import ./access { Role }

const derge = Edition {
  title: "Heart Sutra",
  blocks: "Derge",
  numbering: Numbering { last_leaf: 3 },
}

const temple = Printing { edition_id: "derge", name: "Temple" }

fn scan_by(volunteer_id: Str) -> Scan {
  Scan {
    place: Place { leaf: :plain(1), side: :front },
    legibility: :legible,
    volunteer_id,
    image: attachments.fake_file("a picture"),
    format: :jpeg,
  }
}

fn small_library() -> State {
  var state = State {}
  state.editions.put("derge", derge)
  state.copies.put("temple", temple)
  state.scans.put(("temple", "0"), scan_by("ann"))
  state
}

// Returns whether the rules let this member make this edit to a small library.
fn is_allowed(member: Str, role: Role, make_edit: fn(edit State)) -> Bool {
  is_allowed_in(small_library(), member, role, make_edit)
}

fn is_allowed_in(before: State, member: Str, role: Role, make_edit: fn(edit State)) -> Bool {
  var after = copy before, tx = saved_state.fake_tx(member, Moment.epoch(), role.rank)
  make_edit(edit after)
  saved_state.run_rules(before, after, edit tx)
  tx.broken_rule is none
}

test "only a librarian changes the catalog" {
  role = each(Role.all)
  expect is_allowed("ann", role, state => state.editions.put("new", derge)) == (role == :librarian)
  gift = Printing { ..temple, name: "Gift" }
  expect is_allowed("ann", role, state => state.copies.put("new", gift)) == (role == :librarian)
}

test "no numbering contradicts itself" {
  backward = Edition { ..derge, numbering: Numbering { first_leaf: 2, last_leaf: 1 } }
  expect not is_allowed("ann", :librarian, state => state.editions.put("derge", backward))
}

test "each irregular leaf is a leaf of its own" {
  doubled = Edition {
    ..derge,
    numbering: Numbering { last_leaf: 3, irregular_leaves: [:plain(2)] },
  }

  id = each("derge", "new")
  expect not is_allowed("ann", :librarian, state => state.editions.put(id, doubled))

  var older = State {}
  older.editions.put(id, doubled)
  longer = Edition { ..doubled, numbering: Numbering { ..doubled.numbering, last_leaf: 4 } }
  expect is_allowed_in(older, "ann", :librarian, state => state.editions.put(id, longer))
}

test "every copy has an edition" {
  stray = Printing { ..temple, edition_id: "unknown" }
  expect not is_allowed("ann", :librarian, state => state.copies.put("temple", stray))
  expect not is_allowed("ann", :librarian, state => state.editions.remove("derge"))
}

test "a copy's name tells it from its edition's others" {
  (name, is_clear) = each((" ", false), ("Temple", false), (" Temple", false), ("temple", true))
  var library = small_library()
  library.editions.put("narthang", derge)
  library.copies.put("gift", Printing { ..temple, name: "Gift" })
  library.copies.put("foreign", Printing { edition_id: "narthang", name })
  id = each("new", "gift", "foreign")
  expect is_allowed_in(library, "ann", :librarian, state => {
    state.copies.put(id, Printing { ..temple, name })
  }) == is_clear
}

test "every scan has a copy" {
  scan = scan_by("ann")
  expect not is_allowed("ann", :librarian, state => state.scans.put(("unknown", "1"), scan))
  expect not is_allowed("ann", :librarian, state => state.copies.remove("temple"))
}

test "a copy has at most 10,000 scans" {
  (scan, total) = (scan_by("ann"), each(10_000, 10_001))
  expect is_allowed("ann", :volunteer, state => {
    for i in 1..total { state.scans.put(("temple", "{i}"), scan) }
  }) == (total == 10_000)
}

test "only its volunteer or a librarian changes a scan" {
  key = ("temple", "0")
  expect is_allowed("ann", :volunteer, state => state.scans.remove(key))
  expect is_allowed("bo", :librarian, state => state.scans.remove(key))
  expect not is_allowed("bo", :volunteer, state => state.scans.remove(key))
  expect not is_allowed("ann", :reader, state => state.scans.remove(key))
  expect not is_allowed("bo", :volunteer, state => state.scans.put(("temple", "1"), scan_by("ann")))
}

test "only a scan's label ever changes" {
  key = ("temple", "0")
  scan = scan_by("ann")
  altered = each(
    Scan { ..scan, image: attachments.fake_file("another picture") },
    Scan { ..scan, format: :png },
    Scan { ..scan, volunteer_id: "bo" },
  )
  expect not is_allowed("ann", :librarian, state => state.scans.put(key, altered))

  relabeled = Scan { ..scan, place: Place { leaf: :plain(2), side: :back }, legibility: :illegible }
  expect is_allowed("ann", :volunteer, state => state.scans.put(key, relabeled))
}

test "a change to the catalog leaves every scan as it is" {
  key = ("temple", "0")
  expect not is_allowed("ann", :librarian, state => {
    state.scans.remove(key)
    state.copies.remove("temple")
  })

  shorter = Edition { ..derge, numbering: Numbering { first_leaf: 2, last_leaf: 3 } }
  expect is_allowed("ann", :librarian, state => state.editions.put("derge", shorter))
  expect not is_allowed("ann", :librarian, state => {
    state.editions.put("derge", shorter)
    state.scans.put(key, Scan { ..scan_by("ann"), place: Place { leaf: :plain(2), side: :front } })
  })
}

test "an upload leaves every other scan as it is" {
  earlier = ("temple", "0")
  later = ("temple", "1")
  scan = scan_by("ann")
  expect is_allowed("ann", :volunteer, state => state.scans.put(later, scan))
  expect not is_allowed("ann", :volunteer, state => {
    state.scans.put(later, scan)
    state.scans.remove(earlier)
  })

  expect not is_allowed("ann", :librarian, state => {
    state.scans.put(later, scan)
    state.scans.put(earlier, Scan { ..scan, legibility: :illegible })
  })
}

// ## Moves

// Temple has two scans of ann's, and the other copies have none.
fn may_move(member: Str, role: Role, make_edit: fn(edit State)) -> Bool {
  var library = small_library()
  library.scans.put(("temple", "1"), scan_by("ann"))
  for id in ["gift", "spare"] { library.copies.put(id, temple) }
  is_allowed_in(library, member, role, state => {
    state.scans.remove(("temple", "0"))
    make_edit(edit state)
  })
}

test "only its volunteer or a librarian moves a scan" {
  (member, role) = (each("ann", "bo"), each(Role.all))
  expect may_move(member, role, state => state.scans.put(("gift", "0"), scan_by("ann")))
    == (role == :librarian or (member == "ann" and role == :volunteer))
}

test "a moved scan keeps its id, its picture and its volunteer" {
  scan = scan_by("ann")
  (id, altered) = each(
    ("2", scan),
    ("0", Scan { ..scan, image: attachments.fake_file("another picture") }),
    ("0", Scan { ..scan, format: :png }),
    ("0", Scan { ..scan, volunteer_id: "bo" }),
  )
  expect not may_move("bo", :librarian, state => state.scans.put(("gift", id), altered))

  relabeled = Scan { ..scan, place: Place { leaf: :plain(2), side: :back }, legibility: :illegible }
  expect may_move("bo", :librarian, state => state.scans.put(("gift", "0"), relabeled))
}

test "a move takes one scan to one copy, and leaves every other as it is" {
  scan = scan_by("ann")
  (key, row) = each(
    (("spare", "0"), some(scan)),
    (("temple", "0"), some(Scan { ..scan, legibility: :illegible })),
    (("temple", "1"), some(Scan { ..scan, legibility: :illegible })),
    (("temple", "1"), none),
  )
  expect not may_move("ann", :librarian, state => {
    state.scans.put(("gift", "0"), scan)
    if row is some(it) { state.scans.put(key, it) } else { state.scans.remove(key) }
  })
}

// ## Roles

// Returns whether the rules let someone of one rank give another to a new account.
fn may_give(by_rank: Int, rank: Int) -> Bool {
  var tx = saved_state.fake_tx("ann", Moment.epoch(), by_rank)
  member = members.add_account(edit tx, "bo", members.no_password(), database)
  members.set_role(edit tx, member.id, rank, members.allowed_by_app(), database)
  saved_state.run_rules(State {}, State {}, edit tx)
  tx.broken_rule is none
}

test "only a head librarian appoints a librarian" {
  role = each(Role.all)
  expect may_give(access.head_librarian_rank, role.rank)
  expect may_give(Role.librarian.rank, role.rank) == (role != :librarian)
  expect not may_give(Role.volunteer.rank, role.rank)
}

// ## Publications

// Gift's reading. Gift has no scans, so Temple's 1 front is a substitute and the rest are gaps.
fn retreat() -> Publication {
  scans = small_library().candidates("derge")
  reading = assembly.assemble(derge.numbering.places(), scans, "gift")
  Publication { title: "Winter retreat", edition_id: "derge", reading }
}

// It also has a scan, a copy and an edition that the publication doesn't rely on.
fn published_library() -> State {
  var state = small_library()
  state.editions.put("narthang", Edition { ..derge, blocks: "Narthang" })
  for id in ["gift", "spare"] { state.copies.put(id, temple) }
  state.copies.put("foreign", Printing { edition_id: "narthang", name: "Foreign" })
  for key in [("temple", "1"), ("foreign", "0")] { state.scans.put(key, scan_by("ann")) }
  state.publications.put("retreat", retreat())
  state
}

fn librarian_may(make_edit: fn(edit State)) -> Bool {
  is_allowed_in(published_library(), "bo", :librarian, make_edit)
}

test "only a librarian publishes or withdraws" {
  (before, role) = (published_library(), each(Role.all))
  expect is_allowed_in(before, "ann", role, state => state.publications.put("new", retreat()))
    == (role == :librarian)
  expect is_allowed_in(before, "ann", role, state => state.publications.remove("retreat"))
    == (role == :librarian)
}

test "a publication never changes" {
  empty = assembly.assemble(derge.numbering.places(), [], "gift")
  altered =
    each(Publication { ..retreat(), title: "Other" }, Publication { ..retreat(), reading: empty })
  expect librarian_may(state => state.publications.put("new", altered))
  expect not librarian_may(state => state.publications.put("retreat", altered))
}

fn may_publish(alter: fn(edit Publication)) -> Bool {
  var publication = retreat()
  alter(edit publication)
  librarian_may(state => state.publications.put("new", publication))
}

test "a new publication has its edition's sides" {
  expect may_publish(_ => {})
  expect not may_publish(it => it.edition_id = "unknown")
  expect not may_publish(it => it.reading.entries.truncate(5))
  expect not may_publish(it => it.reading.entries.swap(2, 3))
  expect not may_publish(it => it.reading.main_copy_id = "foreign")
}

test "a new publication has only its edition's scans, each on its own side" {
  scan = small_library().candidates("derge")[0]
  (at, wrong) = each(
    (0, Candidate { ..scan, scan_id: "unknown" }),
    (0, Candidate { ..scan, copy_id: "foreign" }),
    (0, Candidate { ..scan, legibility: :illegible }),
    (0, Candidate { ..scan, place: Place { leaf: :plain(2), side: :front } }),
    (1, scan),
    (2, scan),
  )
  expect not may_publish(it => it.reading.entries[at].source = :substitute(wrong))
}

test "a published scan stays as it is" {
  id = each("0", "1")
  relabeled = Scan { ..scan_by("ann"), legibility: :illegible }
  expect librarian_may(state => state.scans.remove(("temple", id))) == (id == "1")
  expect librarian_may(state => state.scans.put(("temple", id), relabeled)) == (id == "1")
  expect librarian_may(state => {
    state.scans.remove(("temple", id))
    state.scans.put(("gift", id), scan_by("ann"))
  }) == (id == "1")
}

test "a published copy stays in its edition" {
  id = each("gift", "temple", "spare")
  moved = Printing { ..temple, edition_id: "narthang" }
  expect librarian_may(state => state.copies.put(id, moved)) == (id == "spare")
  expect librarian_may(state => state.copies.remove(id)) == (id == "spare")
  expect librarian_may(state => state.copies.put(id, Printing { ..temple, name: "Renamed" }))
}

test "a published edition keeps its leaves" {
  id = each("derge", "narthang")
  longer = Edition { ..derge, numbering: Numbering { last_leaf: 4 } }
  reworded = Edition { ..derge, numbering: Numbering { last_leaf: 4, skipped_numbers: [4] } }
  expect librarian_may(state => state.editions.put(id, longer)) == (id == "narthang")
  expect librarian_may(state => state.editions.put(id, reworded))

  var bare = State {}
  bare.editions.put("derge", derge)
  gaps = assembly.assemble(derge.numbering.places(), [], none)
  bare.publications.put("gaps", Publication { ..retreat(), reading: gaps })
  expect not is_allowed_in(bare, "bo", :librarian, state => state.editions.remove("derge"))
}

test "an edition has at most 20 publications" {
  total = each(20, 21)
  expect librarian_may(state => {
    for i in 1..total { state.publications.put("{i}", retreat()) }
  }) == (total == 20)
}
