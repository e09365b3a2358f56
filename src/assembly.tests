import ./leaf { Leaf, Span }

fn front(leaf: Leaf) -> Place { Place { leaf, side: :front } }

// Takes a row for each of the copies a, b and c, with a mark for each side: "#" for a legible scan,
// "?" for an illegible one and "-" for none. Returns the copy that supplies each side, which is in
// capitals for a substitute, and followed by "?" if it's illegible.
fn read(rows: Str, favored: Text?) -> Text {
  var scans = List<Candidate>(), places = List<Place>()
  for row, marks in rows.words().list() {
    places = List.filled_by(marks.size, at => front(:plain(at + 1)))
    for at, mark in marks.bytes {
      if mark == '-' { continue }
      legibility: Legibility = if mark == '#' { :legible } else { :illegible }
      scans.push(Candidate {
        copy_id: ["a", "b", "c"][row],
        scan_id: "0",
        place: places[at],
        legibility,
      })
    }
  }

  reading = assemble(places, scans, favored)
  expect reading.entries.map(entry => entry.place) == places
  reading.entries.map(entry => describe(entry.source)).join("")
}

fn describe(source: Source) -> Text {
  scan = source.scan() else return "-"
  name = if source is :substitute(_) { scan.copy_id.upper_ascii() } else { scan.copy_id }
  if scan.legibility is :legible { name } else { "{name}?" }
}

test "a copy keeps its legible sides, and other copies fill the rest" {
  expect read("#?#-# #####", "a") == "aBaBa"
  expect read("--- ###", "a") == "BBB"
}

test "a damaged stretch is filled from one copy where one will do" {
  expect read("#???# ###?# #####", "a") == "aCCCa"
}

test "an illegible scan is the last resort, and the favored copy's comes first" {
  expect read("#?--# -??-- -----", "a") == "aa?B?-a"
  expect read("??? ?#?", none) == "b?bb?"
}

test "with no favored copy, the main one is whichever supplies the most" {
  expect read("#?#-# #####", none) == "bbbbb"
  expect read("##--- -####", none) == "Abbbb"
  expect assemble([front(:plain(1))], [], none).main_copy_id is none
}

test "a leaf with two numbers takes a scan under either, and the newest wins" {
  joined: Leaf = :joined(Span { first: 1, last: 2 })
  newest: Leaf = each(joined, :plain(1), :plain(2))
  scan = Candidate { copy_id: "a", scan_id: "1", place: front(joined), legibility: :legible }
  scans = [
    Candidate { ..scan, scan_id: "2", place: front(newest) },
    scan,
    Candidate { ..scan, scan_id: "3", legibility: :illegible },
    Candidate { ..scan, scan_id: "4", place: front(:inserted(2, 1)) },
    Candidate { ..scan, scan_id: "5", place: Place { leaf: joined, side: :back } },
  ]

  expect assemble([front(joined)], scans, "a").entries[0].source == :main(scans[0])
}
