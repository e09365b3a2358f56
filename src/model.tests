// Compares the server with a slow, plain model that's written from the spec's words.
import json { Json }
import random { Rng }
import server/scenarios { Reply, TestClient, anonymous, power_loss, start }
import ./scenes {
  add_copy, add_edition, add_scan, log_in, new_member, post_publication, saved_name, scan_path,
  with_server,
}
import ./shown { ShownSide, open_page }

type Blocks = derge | narthang
type Shelf = temple | hermitage | gift | attic
type Person = head | ann | bo
type Face = front | back
type Clarity = legible | illegible
type Format = jpg | png | webp

table Mark | text: Str {
  before   | "8.1"
  nine     | "9"
  ten      | "10"
  eleven   | "11"
  twelve   | "12"
  pair     | "9-10"
  triple   | "10-12"
  second   | "10.2"
  tenth    | "10.10"
}

// Each runs from leaf 9 to leaf 12, so that sorting the labels as text would get the order wrong.
table Layout | irregular: Str   | skipped: Str | leaves: Str {
  regular    | ""               | ""           | "9 10 11 12"
  joined     | `"10-12","8.1"`  | ""           | "8.1 9 10-12"
  inserted   | `"10.10","10.2"` | ""           | "9 10 10.2 10.10 11 12"
  holed      | `"10.2"`         | `10`         | "9 10.2 11 12"
  mixed      | `"10.2","9-10"`  | `11`         | "9-10 10.2 12"
}

data Label { mark: Mark, face: Face, clarity: Clarity }
data Photo { by: Person, shelf: Shelf, label: Label, format: Format }
type Photos = List<Photo> where it.size <= 12

// A u8 picks one of the saved scans, or of the publications.
type Action =
  | upload(Photos)
  | relabel(Person, u8, Label)
  | move_scan(Person, u8, Shelf, Label?)
  | delete(Person, u8)
  | renumber(Blocks, Layout)
  | move(Shelf, Blocks)
  | publish_copy(Shelf)
  | publish_edition(Blocks)
  | withdraw(u8)
  | lose_power

type Actions = List<Action> where it.size <= 6

// ## The model

data Saved { photo: Photo, id: Text, url: Text, image: List<u8> }

// `reading` is the live one at the moment that it was published.
data Published { id: Text, blocks: Blocks, reading: SentReading }

// The lists of ids, layouts and blocks are in the order of Blocks or Shelf. Scans are oldest first.
data Model {
  edition_ids: List<Text>,
  copy_ids: List<Text>,
  layouts: List<Layout> = [:regular, :regular],
  blocks: List<Blocks> = [:derge, :derge, :derge, :narthang],
  saved: List<Saved> = [],
  published: List<Published> = [],
}

fn Model.sides(self, blocks: Blocks) -> List<(Text, Face)> {
  var sides = List<(Text, Face)>()
  for leaf in @layouts[Int(blocks)].leaves.words() {
    for face in Face.all { sides.push((leaf, face)) }
  }

  sides
}

// It's empty unless the leaf bears several.
fn numbers_of(leaf: Str) -> List<Text> {
  match leaf {
    "9-10" => ["9", "10"]
    "10-12" => ["10", "11", "12"]
    else => []
  }
}

fn Label.is_of(self, leaf: Str, face: Face) -> Bool {
  @face == face and (@mark.text == leaf or numbers_of(leaf).has(@mark.text))
}

fn Saved.is_legible(self) -> Bool { @photo.label.clarity is :legible }

fn Model.scans_of(self, blocks: Blocks, leaf: Str, face: Face) -> List<Saved> {
  @saved.filter(it => @blocks[Int(it.photo.shelf)] == blocks and it.photo.label.is_of(leaf, face))
}

fn acceptable(take scans: List<Saved>, favored: Shelf?) -> List<Saved> {
  if scans.any(it => it.is_legible()) { scans.retain(it => it.is_legible()) }
  if scans.any(it => some(it.photo.shelf) == favored) {
    scans.retain(it => some(it.photo.shelf) == favored)
  }

  scans
}

// For each copy that could supply the latest side, this keeps the fewest switches that lead to it.
fn least_switches(sides: [List<Saved>]) -> Int {
  var costs = Shelf.all.map(shelf => (shelf, 0))
  for scans in sides {
    if scans.is_empty() { continue }
    costs = scans.map(scan => {
      ways = costs.map(((held, cost)) => cost + Int(held != scan.photo.shelf))
      (scan.photo.shelf, ways.min() else panic("there's always a way"))
    })
  }

  costs.map(((_, cost)) => cost).min() else panic("there's always a way")
}

fn Published.uses(self, scan: Saved) -> Bool {
  @reading.sides.any(side => side.scan is some(link) and link.url.starts_with(scan.url))
}

fn Published.names(self, shelf: Shelf) -> Bool {
  @reading.main_copy?.name == some(shelf.name)
    or @reading.sides.any(side => side.scan?.from_copy.name == some(shelf.name))
}

fn Model.improvable(self, published: Published) -> Int {
  published.reading.sides.count(side => {
    scans = @scans_of(published.blocks, side.leaf, side.side)
    match side.scan?.legibility {
      none => not scans.is_empty()
      some(:illegible) => scans.any(it => it.is_legible())
      some(:legible) => false
    }
  })
}

// ## The replies

data SentCopy { id: Text, name: Text }
data SentDownload { from_copy: SentCopy, legibility: Clarity, url: Text, file_name: Text }
data SentSide { leaf: Text, side: Face, source: Text, scan: SentDownload? }

data SentReading is Json {
  main_copy: SentCopy?,
  switches: Int,
  substitutes: Int,
  illegible: Int,
  gaps: Int,
  sides: List<SentSide>,
}

data SentScan is Json {
  id: Text,
  leaf: Text,
  side: Face,
  legibility: Clarity,
  is_placed: Bool,
  url: Text,
}

data SentScans is Json { scans: List<SentScan> }

data SentUpload {
  id: Text,
  leaf: Text,
  side: Face,
  legibility: Clarity,
  is_placed: Bool,
  url: Text,
  uploaded_by: Text,
}

data SentUploads is Json { scans: List<SentUpload> }
data SentRescan { leaf: Text, side: Face, reason: Text, is_urgent: Bool }

data SentRescans is Json {
  rescans: List<SentRescan>,
  unplaced_scans: List<SentScan>,
  clashing_scans: List<SentScan>,
}

data SentPublication is Json {
  id: Text,
  title: Text,
  edition_id: Text,
  improvable: Int,
  reading: SentReading,
}

data SentTitle { id: Text, title: Text }
data SentTitles is Json { publications: List<SentTitle> }

fn fetch<T: Json + Owned>(path: Str) -> T { json.decode_strict<T>(anonymous().get(path).body) }

fn Model.sent_copy(self, shelf: Shelf) -> SentCopy {
  SentCopy { id: @copy_ids[Int(shelf)], name: shelf.name }
}

fn Model.sent_side(self, at: Int, leaf: Str, face: Face, chosen: Saved?, main: Shelf?) -> SentSide {
  scan = chosen else return SentSide { leaf, side: face, source: "gap", scan: none }
  from_copy = @sent_copy(scan.photo.shelf)
  is_main = some(scan.photo.shelf) == main
  var words: List<Text> = [(at + 1).zero_pad(4), leaf, face.name]
  if not is_main { words.push("substitute-from-{from_copy.id}") }
  if not scan.is_legible() { words.push("illegible") }
  file_name = "{words.join("_")}.{scan.photo.format.name}"
  SentSide {
    leaf,
    side: face,
    source: if is_main { "main" } else { "substitute" },
    scan: SentDownload {
      from_copy,
      legibility: scan.photo.label.clarity,
      url: "{scan.url}?file_name={file_name}",
      file_name,
    },
  }
}

// Several choices of copies may switch equally seldom, so this takes the server's if it's one of
// those. That settles the rest of the reply.
fn Model.check_reading(self, path: Str, blocks: Blocks, favored: Shelf?) {
  sent = fetch<SentReading>(path)
  sides = @sides(blocks)
  options = sides.map(((leaf, face)) => acceptable(@scans_of(blocks, leaf, face), favored))
  expect sent.sides.size == sides.size
  chosen = List.filled_by(sides.size, at => {
    from = sent.sides[at].scan?.from_copy.name
    newest = copy options[at].last_where(it => some(it.photo.shelf.name) == from)
    expect (newest is none) == options[at].is_empty()
    newest
  })

  used = chosen.filter_map(scan => scan?.photo.shelf)
  switches = max(used.chunks_by(shelf => shelf).size - 1, 0)
  expect switches == least_switches(options)

  most = Shelf.all.map(shelf => used.count(it => it == shelf)).max()
  main = favored else used.first_where(shelf => some(used.count(it => it == shelf)) == most)
  expect sent == SentReading {
    main_copy: main.map(shelf => @sent_copy(shelf)),
    switches,
    substitutes: used.count(shelf => some(shelf) != main),
    illegible: chosen.count(scan => scan?.photo.label.clarity == some(:illegible)),
    gaps: sides.size - used.size,
    sides: List.filled_by(sides.size, at => {
      @sent_side(at, sides[at].0, sides[at].1, chosen[at], main)
    }),
  }

  check_page("{path}/page", sent)
}

fn check_page(path: Str, reading: SentReading) {
  page = open_page(path)
  expect page.sides == reading.sides.map(side => {
    var words: List<Text> = ["Leaf", side.leaf, side.side.name], pictures = List<Text>()
    if side.scan is some(link) {
      if link.from_copy != reading.main_copy { words.push("Substitute from {link.from_copy.name}") }
      if link.legibility is :illegible { words.push("Illegible") }
      pictures.push(link.url)
    } else {
      words.push("Missing")
    }

    ShownSide { id: "leaf-{side.leaf}-{side.side.name}", words: words.join(" "), pictures }
  })

  damaged =
    page.sides.filter(side => side.words.ends_with("Missing") or side.words.ends_with("Illegible"))
  expect page.links.sorted() == damaged.map(side => "#{side.id}").sorted()
  expect page.top.filter_map(line => line.cut(' ').0.to_int()).first_items(4)
    == [reading.switches, reading.substitutes, reading.illegible, reading.gaps]
}

fn Model.check_publications(self) {
  for published in @published {
    Published { id, blocks, reading } = published
    expect fetch<SentPublication>("/publications/{id}") == SentPublication {
      id,
      title: "A class",
      edition_id: @edition_ids[Int(blocks)],
      improvable: @improvable(published),
      reading,
    }

    check_page("/publications/{id}/page", reading)

    // Whatever has happened since, it has its edition's sides, and pictures of those sides.
    expect reading.sides.map(side => (side.leaf, side.side)) == @sides(blocks)
    for side in reading.sides {
      link = side.scan else continue
      expect @scans_of(blocks, side.leaf, side.side)
        .map(it => it.image)
        .has(anonymous().get(link.url).bytes())
    }
  }

  for blocks in Blocks.all {
    listed = fetch<SentTitles>("/editions/{@edition_ids[Int(blocks)]}/publications").publications
    expect listed.map(it => it.id) == @published.filter(it => it.blocks == blocks).map(it => it.id)
  }
}

fn Model.sent_scans(self, shelf: Shelf) -> List<SentScan> {
  sides = @sides(@blocks[Int(shelf)])
  @saved.filter(it => it.photo.shelf == shelf).map(it => SentScan {
    id: it.id,
    leaf: it.photo.label.mark.text,
    side: it.photo.label.face,
    legibility: it.photo.label.clarity,
    is_placed: sides.any(((leaf, face)) => it.photo.label.is_of(leaf, face)),
    url: it.url,
  })
}

fn Model.sent_uploads(self, shelf: Shelf) -> List<SentUpload> {
  @sent_scans(shelf).map(scan => {
    SentScan { id, leaf, side, legibility, is_placed, url } = scan
    saved = @saved.first_where(it => it.id == id) else panic("it was saved")
    SentUpload { id, leaf, side, legibility, is_placed, url, uploaded_by: saved.photo.by.name }
  })
}

// Whether two of a copy's scans are of the same side, under different numbers of one leaf.
fn Model.clash(self, blocks: Blocks, one: SentScan, other: SentScan) -> Bool {
  one.side == other.side
    and one.leaf != other.leaf
    and @layouts[Int(blocks)].leaves.words().any(leaf => {
      numbers_of(leaf).has(one.leaf) and numbers_of(leaf).has(other.leaf)
    })
}

fn Model.sent_rescans(self, shelf: Shelf) -> SentRescans {
  blocks = @blocks[Int(shelf)]
  var rescans = List<SentRescan>()
  for (leaf, face) in @sides(blocks) {
    scans = @scans_of(blocks, leaf, face)
    own = scans.filter(it => it.photo.shelf == shelf)
    if own.any(it => it.is_legible()) { continue }
    reason = if own.is_empty() { "missing" } else { "illegible" }
    is_urgent = not scans.any(it => it.is_legible())
    rescans.push(SentRescan { leaf, side: face, reason, is_urgent })
  }

  listed = @sent_scans(shelf)
  SentRescans {
    rescans,
    unplaced_scans: listed.filter(it => not it.is_placed),
    clashing_scans: listed.filter(it => listed.any(other => @clash(blocks, it, other))),
  }
}

fn Model.check_replies(self, head: TestClient) {
  @check_publications()
  for blocks in Blocks.all {
    @check_reading("/editions/{@edition_ids[Int(blocks)]}/reading", blocks, none)
  }

  for shelf in Shelf.all {
    path = "/copies/{@copy_ids[Int(shelf)]}"
    @check_reading("{path}/reading", @blocks[Int(shelf)], shelf)
    expect fetch<SentScans>("{path}/scans").scans == @sent_scans(shelf)
    expect fetch<SentRescans>("{path}/rescans") == @sent_rescans(shelf)
    uploads = json.decode_strict<SentUploads>(head.get("{path}/uploads").body)
    expect uploads.scans == @sent_uploads(shelf)
  }
}

fn Model.check_images(self) {
  for scan in @saved {
    image = anonymous().get(scan.url)
    media_type = if scan.photo.format is :jpg { "jpeg" } else { scan.photo.format.name }
    expect image.bytes() == scan.image and image.header("content-type") == "image/{media_type}"
  }
}

// Follows every link in every reading, as a reader would.
fn Model.check_downloads(self) {
  for path in @edition_ids.map(id => "/editions/{id}") + @copy_ids.map(id => "/copies/{id}") {
    for side in fetch<SentReading>("{path}/reading").sides {
      link = side.scan else continue
      download = anonymous().get(link.url)
      expect saved_name(download) == link.file_name
      expect @saved.any(scan => link.url.starts_with(scan.url) and download.bytes() == scan.image)
    }
  }
}

// ## The actions

fn first_bytes(format: Format) -> List<u8> {
  match format {
    :jpg => [0xff, 0xd8, 0xff, 0xe0]
    :png => [0x89, 'P', 'N', 'G', '\r', '\n', 0x1a, '\n']
    :webp => copy "RIFF....WEBPVP8 ".bytes
  }
}

fn Model.upload(edit self, volunteer: TestClient, photo: Photo) {
  Label { mark, face, clarity } = photo.label
  image = concat([first_bytes(photo.format), "taken after {@saved.last()?.id else "no other"}"])
  label = "{mark.text} {face.name} {clarity.name}"
  added = add_scan(volunteer, @copy_ids[Int(photo.shelf)], label, image)
  @saved.push(Saved { photo, id: added.id, url: added.url, image })
}

// Returns whether a change was made. It has to get `status`, unless a publication is in its way.
fn Model.is_accepted(
  self,
  reply: Reply,
  status: Int,
  is_in_the_way: fn(Published) -> Bool,
) -> Bool {
  obstacle = @published.first_where(is_in_the_way) else {
    expect reply.status() == status
    return true
  }

  expect reply.status() == 409 and reply.text_at("message").contains(obstacle.id)
  false
}

fn Label.fields(self) -> json.Writer {
  json.object().put("leaf", @mark.text).put("side", @face.name).put("legibility", @clarity.name)
}

// Returns the position in `saved` of the scan that `pick` chooses, or none if there's no scan.
fn Model.picked(self, pick: u8) -> Int? {
  if @saved.is_empty() { none } else { Int(pick) % @saved.size }
}

fn Model.path_of(self, scan: Saved) -> Text { scan_path(@copy_ids[Int(scan.photo.shelf)], scan.id) }

// Returns whether `by` has changed a scan into `wanted`, or removed it if that's none. Only its
// volunteer or the head may.
fn Model.is_change_accepted(self, reply: Reply, by: Person, scan: Saved, wanted: Photo?) -> Bool {
  if by is not :head and by != scan.photo.by {
    expect reply.status() == 403
    return false
  }

  status = if wanted is none { 204 } else { 200 }
  @is_accepted(reply, status, it => it.uses(scan) and wanted != some(scan.photo))
}

// Sends a new copy, a new label or both. The scan stays where it is in `saved`, since it keeps its
// age.
fn Model.correct_scan(
  edit self,
  people: [TestClient],
  by: Person,
  pick: u8,
  new_shelf: Shelf?,
  new_label: Label?,
) {
  at = @picked(pick) else return
  scan = @saved[at]
  shelf = new_shelf else scan.photo.shelf
  photo = Photo { ..scan.photo, shelf, label: new_label else scan.photo.label }
  copy_id = @copy_ids[Int(shelf)]
  var fields = if new_label is some(label) { label.fields() } else { json.object() }
  if new_shelf is not none { fields = fields.put("copy_id", copy_id) }
  reply = people[Int(by)].patch(@path_of(scan), fields.finish())
  if @is_change_accepted(reply, by, scan, photo) {
    @saved[at] = Saved { ..scan, photo, url: "/copies/{copy_id}/scans/{scan.id}/image" }
    expect @sent_scans(shelf).has(json.decode_strict<SentScan>(reply.body))
    expect anonymous().get(scan.url).status() == (if shelf == scan.photo.shelf { 200 } else { 404 })
  }
}

fn Model.remove_scan(edit self, people: [TestClient], by: Person, pick: u8) {
  at = @picked(pick) else return
  reply = people[Int(by)].delete(@path_of(@saved[at]))
  if @is_change_accepted(reply, by, @saved[at], none) {
    expect anonymous().get(@saved.remove(at).url).status() == 404
  }
}

fn Model.renumber(edit self, head: TestClient, blocks: Blocks, layout: Layout) {
  lists = "\"irregular_leaves\":[{layout.irregular}],\"skipped_numbers\":[{layout.skipped}]"
  fields = "\{\"numbering\":\{\"first_leaf\":9,{lists}}}"
  reply = head.patch("/editions/{@edition_ids[Int(blocks)]}", fields)
  if @is_accepted(reply, 200, it => it.blocks == blocks and layout != @layouts[Int(blocks)]) {
    @layouts[Int(blocks)] = layout
  }
}

fn Model.publish(edit self, head: TestClient, blocks: Blocks, shelf: Shelf?) {
  (source, id, folder) = if shelf is some(main) {
    ("copy_id", @copy_ids[Int(main)], "copies")
  } else {
    ("edition_id", @edition_ids[Int(blocks)], "editions")
  }

  reading = fetch<SentReading>("/{folder}/{id}/reading")
  reply = post_publication(head, "A class", source, id)
  expect reply.status() == 201
  @published.push(Published { id: reply.text_at("id"), blocks, reading })
}

fn Model.act(edit self, people: [TestClient], action: Action) {
  head = people[Int(Person.head)]
  match action {
    :upload(photos) => for photo in photos { @upload(people[Int(photo.by)], photo) }
    :relabel(by, pick, label) => @correct_scan(people, by, pick, none, label)
    :move_scan(by, pick, shelf, label) => @correct_scan(people, by, pick, shelf, label)
    :delete(by, pick) => @remove_scan(people, by, pick)
    :renumber(blocks, layout) => @renumber(head, blocks, layout)
    :move(shelf, blocks) => {
      moved = json.object().put("edition_id", @edition_ids[Int(blocks)])
      reply = head.patch("/copies/{@copy_ids[Int(shelf)]}", moved.finish())
      if @is_accepted(reply, 200, it => it.names(shelf) and blocks != @blocks[Int(shelf)]) {
        @blocks[Int(shelf)] = blocks
      }
    }
    :publish_copy(shelf) => @publish(head, @blocks[Int(shelf)], shelf)
    :publish_edition(blocks) => @publish(head, blocks, none)
    :withdraw(pick) => if not @published.is_empty() {
      withdrawn = @published.remove(Int(pick) % @published.size)
      expect head.delete("/publications/{withdrawn.id}").status() == 204
    }
    :lose_power => {
      power_loss()
      start([])
    }
  }
}

fn compare_with_model(actions: [Action]) {
  head = log_in("head")
  people = [head, new_member(head, "ann", "volunteer"), new_member(head, "bo", "volunteer")]
  var model = Model {
    edition_ids: Blocks.all.map(blocks => add_edition(head, blocks.name, 12)),
    copy_ids: [],
  }

  for blocks in Blocks.all { model.renumber(head, blocks, :regular) }
  for shelf in Shelf.all {
    model.copy_ids.push(
      add_copy(head, model.edition_ids[Int(model.blocks[Int(shelf)])], shelf.name)
    )
  }

  for action in actions {
    model.act(people, action)
    model.check_replies(head)
  }

  model.check_images()
  model.check_downloads()
}

test "readings and rescans agree with a plain model" (actions: Actions) with scenarios {
  set_time_limit(120s)
  with_server(() => compare_with_model(actions))
}

// ## Long histories
// Generated lists of actions are short, and a quick run tries only four. But switches are hard to
// choose only once the copies have many scans, so these histories fill them, and are always run.

fn one_of<T: Copy + Owned>(edit rng: Rng, choices: [T]) -> T {
  rng.choice(choices) else panic("there's always a choice")
}

// Most labels are plain numbers, since most numberings have a place for those.
fn some_label(edit rng: Rng) -> Label {
  marks: List<Mark> = if rng.chance(0.5) { [:nine, :ten, :eleven, :twelve] } else { Mark.all }
  Label {
    mark: one_of(edit rng, marks),
    face: one_of(edit rng, Face.all),
    clarity: one_of(edit rng, Clarity.all),
  }
}

fn some_photo(edit rng: Rng) -> Photo {
  Photo {
    by: one_of(edit rng, Person.all),
    shelf: one_of(edit rng, Shelf.all),
    label: some_label(edit rng),
    format: one_of(edit rng, Format.all),
  }
}

fn some_action(edit rng: Rng) -> Action {
  (by, pick, blocks) =
    (one_of(edit rng, Person.all), u8(rng.below(256)), one_of(edit rng, Blocks.all))
  match rng.below(20) {
    0..=5 => :upload(List.filled_by(5, _ => some_photo(edit rng)))
    6..=9 => :relabel(by, pick, some_label(edit rng))
    10..=12 => :delete(by, pick)
    13..=16 => :renumber(blocks, one_of(edit rng, Layout.all))
    17..=18 => :move(one_of(edit rng, Shelf.all), blocks)
    else => :lose_power
  }
}

test "a long history agrees with the model" with scenarios {
  set_time_limit(120s)
  var rng = random.new(each(0..6))
  actions = List.filled_by(60, _ => some_action(edit rng))
  with_server(() => compare_with_model(actions))
}

// Each round publishes a reading, makes other changes beside it, and may withdraw one.
fn some_round(edit rng: Rng) -> List<Action> {
  var actions: List<Action> = [
    :upload(List.filled_by(4, _ => some_photo(edit rng))),
    if rng.chance(0.5) {
      :publish_copy(one_of(edit rng, Shelf.all))
    } else {
      :publish_edition(one_of(edit rng, Blocks.all))
    },
  ]
  for _ in 0..5 { actions.push(some_action(edit rng)) }
  actions.push(:delete(:head, u8(rng.below(256))))
  if rng.chance(0.8) { actions.push(:withdraw(u8(rng.below(256)))) }
  actions
}

// These are apart from the histories above, since a publication stops much of what those try.
test "a long history with publications agrees with the model" with scenarios {
  set_time_limit(120s)
  var rng = random.new(each(6..10)), actions = List<Action>()
  for _ in 0..8 { actions.append(some_round(edit rng)) }
  with_server(() => compare_with_model(actions))
}

fn some_scan_move(edit rng: Rng) -> Action {
  label: Label? = if rng.chance(0.4) { some_label(edit rng) } else { none }
  :move_scan(one_of(edit rng, Person.all), u8(rng.below(256)), one_of(edit rng, Shelf.all), label)
}

test "a long history with moved scans agrees with the model" with scenarios {
  set_time_limit(120s)
  var rng = random.new(each(10..13)), actions = List<Action>()
  for _ in 0..5 {
    for action in some_round(edit rng) { actions.extend([action, some_scan_move(edit rng)]) }
  }

  with_server(() => compare_with_model(actions))
}
