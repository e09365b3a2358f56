// Compares the server with a slow, plain model that's written from the spec's words.
import json
import server/scenarios { Reply }
import ./scenes { add_copy, add_edition, log_in, post_scan, with_server }

type Shelf = temple | hermitage | gift
type Face = front | back

table Mark | label: Str {
  one      | "1"
  two      | "2"
  both     | "1-2"
  extra    | "2.1"
}

table Layout | recorded: Str                                        | leaves: Str {
  regular    | `{"irregular_leaves":[],"skipped_numbers":[]}`       | "1 2"
  joined     | `{"irregular_leaves":["1-2"],"skipped_numbers":[]}`  | "1-2"
  inserted   | `{"irregular_leaves":["2.1"],"skipped_numbers":[]}`  | "1 2 2.1"
  skipped    | `{"irregular_leaves":["2.1"],"skipped_numbers":[1]}` | "2 2.1"
}

data Photo { shelf: Shelf, mark: Mark, face: Face, is_legible: Bool }
type Photos = List<Photo> where it.size <= 12
type Action = upload(Photos) | delete_oldest | renumber(Layout) | move_gift
type Actions = List<Action> where it.size <= 6

data Saved { photo: Photo, url: Text }

// The gift may turn out to be from other blocks. The other two copies never do.
data Model { saved: List<Saved> = [], layout: Layout = :regular, gift_matches: Bool = true }

fn Model.sides(self) -> List<(Text, Face)> {
  var sides = List<(Text, Face)>()
  for leaf in @layout.leaves.words() {
    for face in Face.all { sides.push((leaf, face)) }
  }

  sides
}

fn Model.scans_of(self, leaf: Str, face: Face) -> List<Saved> {
  @saved.filter(it => {
    label = it.photo.mark.label
    it.photo.face == face
      and (label == leaf or leaf.split('-').has(label))
      and (@gift_matches or it.photo.shelf != :gift)
  })
}

fn Model.acceptable(self, leaf: Str, face: Face, favors_temple: Bool) -> List<Saved> {
  var scans = @scans_of(leaf, face)
  if scans.any(it => it.photo.is_legible) { scans.retain(it => it.photo.is_legible) }
  if favors_temple and scans.any(it => it.photo.shelf == :temple) {
    scans.retain(it => it.photo.shelf == :temple)
  }

  scans
}

fn least_switches(sides: [List<Saved>], held: Shelf?) -> Int {
  scans = sides.first() else return 0
  costs = Shelf.all.filter(shelf => scans.any(it => it.photo.shelf == shelf)).map(shelf => {
    least_switches(sides[1..], some(shelf))
      + if held is none or held == some(shelf) { 0 } else { 1 }
  })

  costs.min() else least_switches(sides[1..], held)
}

fn Model.check_reading(self, reading: Reply, ids: [Text], favors_temple: Bool) {
  sides = @sides()
  options = sides.map(((leaf, face)) => @acceptable(leaf, face, favors_temple))
  expect reading.int_at("sides.size") == sides.size
  var used = List<Shelf>()
  for at, (leaf, face) in sides {
    expect reading.text_at("sides.{at}.leaf") == leaf
      and reading.text_at("sides.{at}.side") == face.name
    source = reading.text_at("sides.{at}.source")
    expect (source == "gap") == options[at].is_empty()
    if source == "gap" { continue }

    url = reading.text_at("sides.{at}.scan.url")
    chosen = options[at].first_where(it => it.url == url) else panic("that scan isn't acceptable")
    shelf = chosen.photo.shelf
    expect options[at].last_where(it => it.photo.shelf == shelf)?.url == some(url)
    expect reading.text_at("sides.{at}.scan.from_copy.name") == shelf.name
    expect (reading.text_at("sides.{at}.scan.legibility") == "legible") == chosen.photo.is_legible
    expect (source == "substitute") == (ids[Int(shelf)] != reading.text_at("main_copy.id"))
    used.push(shelf)
  }

  used.dedup()
  expect reading.int_at("switches") == max(used.size - 1, 0)
  expect reading.int_at("switches") == least_switches(options, none)
  if favors_temple { expect reading.text_at("main_copy.name") == "temple" }
}

fn Model.check_rescans(self, listed: Reply) {
  var expected = List<Text>()
  for (leaf, face) in @sides() {
    scans = @scans_of(leaf, face)
    own = scans.filter(it => it.photo.shelf == :temple)
    if own.any(it => it.photo.is_legible) { continue }
    rescan = json.object()
      .put("leaf", leaf)
      .put("side", face.name)
      .put("reason", if own.is_empty() { "missing" } else { "illegible" })
      .put("is_urgent", not scans.any(it => it.photo.is_legible))
    expected.push(rescan.finish())
  }

  expect listed.json_at("rescans") == "[{expected.join(",")}]"
}

test "readings and rescans agree with a plain model" (actions: Actions) with scenarios {
  set_time_limit(120s)
  with_server(() => {
    head = log_in("head")
    (derge, narthang) = (add_edition(head, "Derge", 2), add_edition(head, "Narthang", 2))
    ids = Shelf.all.map(shelf => add_copy(head, derge, shelf.name))
    var model = Model {}
    for action in actions {
      match action {
        :upload(photos) => for photo in photos {
          legibility = if photo.is_legible { "legible" } else { "illegible" }
          added = post_scan(
            head,
            ids[Int(photo.shelf)],
            "{photo.mark.label} {photo.face.name} {legibility}",
          )
          model.saved.push(Saved { photo, url: added.text_at("url") })
        }
        :delete_oldest => if not model.saved.is_empty() {
          expect head.delete(model.saved.remove(0).url.trim_suffix("/image")).status() == 204
        }
        :renumber(layout) => {
          expect head.patch("/editions/{derge}", "\{\"numbering\":{layout.recorded}}").status()
            == 200
          model.layout = layout
        }
        :move_gift => {
          model.gift_matches = not model.gift_matches
          moved = json.object().put("edition_id", if model.gift_matches { derge } else { narthang })
          expect head.patch("/copies/{ids[2]}", moved.finish()).status() == 200
        }
      }

      model.check_reading(head.get("/copies/{ids[0]}/reading"), ids, true)
      model.check_reading(head.get("/editions/{derge}/reading"), ids, false)
      model.check_rescans(head.get("/copies/{ids[0]}/rescans"))
    }
  })
}
