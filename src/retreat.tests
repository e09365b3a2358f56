// One librarian's story, from publishing a reading for a retreat to withdrawing it. Each part
// follows on from the one before, on the same server.
import json
import server/scenarios { Reply, TestClient, anonymous, start }
import ./main
import ./scenes {
  add_copy, add_edition, columns, log_in, new_member, picture, post_publication, post_scan,
}
import ./shown { open_page }

// `scans` has the path of each scan by its copy's id and its label. `published` has the two 201s.
data Retreat {
  pema: TestClient,
  ann: TestClient,
  edition: Text,
  temple: Text,
  hermitage: Text,
  scans: Map<(Text, Text), Text> = Map(),
  published: List<Reply> = [],
}

fn Retreat.upload(edit self, copy_id: Str, label: Str) {
  added = post_scan(@ann, copy_id, label)
  expect added.status() == 201
  @scans[(copy_id, label)] = added.text_at("url").trim_suffix("/image")
}

fn Retreat.scan(self, copy_id: Str, label: Str) -> Text {
  @scans.get((copy_id, label)) else panic("it was uploaded")
}

fn path_of(published: Reply) -> Text { "/publications/{published.text_at("id")}" }

fn sources(published: Reply) -> Text { columns(published, "reading.sides", ["source"]).join(" ") }

fn Retreat.publish_temple(edit self) {
  published = post_publication(@pema, "Winter retreat", "copy_id", @temple)
  expect published.status() == 201 and published.int_at("improvable") == 0
  expect published.json_at("reading") == @pema.get("/copies/{@temple}/reading").body
  expect sources(published) == "main substitute main main gap main"
  expect ["switches", "substitutes", "illegible", "gaps"].map(
    it => published.int_at("reading.{it}")
  ) == [2, 1, 1, 1]
  @published.push(published)

  expect post_publication(@ann, "Winter retreat", "copy_id", @temple).status() == 403
  expect post_publication(anonymous(), "Winter retreat", "copy_id", @temple).status() == 401
  both = json.object().put("title", "a").put("copy_id", @temple).put("edition_id", @edition)
  expect @pema.post("/publications", both.finish()).status() == 400
  expect @pema.post("/publications", `{"title":"a"}`).status() == 400
  expect post_publication(@pema, "a", "copy_id", "unknown").status() == 404
}

fn Retreat.publish_edition(edit self) {
  published = post_publication(@pema, "Fewest switches", "edition_id", @edition)
  expect published.status() == 201 and published.text_at("reading.main_copy.name") == "Temple"
  expect sources(published) == "substitute substitute main main gap main"
  for at in 0..2 {
    expect published.text_at("reading.sides.{at}.scan.from_copy.name") == "Hermitage"
  }

  expect published.int_at("reading.switches") == 1
  @published.push(published)

  listed = anonymous().get("/editions/{@edition}/publications")
  expect List.filled_by(
    listed.int_at("publications.size"),
    at => listed.text_at("publications.{at}.title"),
  ) == ["Winter retreat", "Fewest switches"]
}

fn Retreat.read_pages(self) {
  page = open_page("{path_of(@published[0])}/page")
  expect page.top[..3] == ["Heart Sutra", "Blocks: Derge", "Main copy: Temple"]
  expect page.top.has("Published as Winter retreat")
  expect page.sides.map(side => side.words) == [
    "Leaf 1 front",
    "Leaf 1 back Substitute from Hermitage",
    "Leaf 2 front",
    "Leaf 2 back Illegible",
    "Leaf 3 front Missing",
    "Leaf 3 back",
  ]
  expect page.links.sorted() == ["#leaf-2-back", "#leaf-3-front"]
  expect page.sides.flat_map(side => side.pictures).map(url => copy anonymous().get(url).bytes())
    == [
      picture("{@temple} 1 front legible"),
      picture("{@hermitage} 1 back legible"),
      picture("{@temple} 2 front legible"),
      picture("{@temple} 2 back illegible"),
      picture("{@temple} 3 back legible"),
    ]

  live = open_page("/copies/{@temple}/reading/page")
  expect live.sides == page.sides and live.top.any(line => line.contains("may change"))
}

// Both readings are as they were published, but for Hermitage's name.
fn Retreat.check_publications(self, improvable: Int, name: Str) {
  for published in @published {
    shown = anonymous().get(path_of(published))
    expect shown.json_at("reading") == published.json_at("reading").replace("Hermitage", name)
    expect shown.int_at("improvable") == improvable
    page = open_page("{path_of(published)}/page")
    expect page.top.any(
      line => line.starts_with("{improvable} side") and line.contains("improvable")
    )
    expect page.sides[1].words == "Leaf 1 back Substitute from {name}"
  }
}

fn Retreat.rescan(edit self) {
  @upload(@temple, "1 back legible")
  @upload(@hermitage, "2 back legible")
  @upload(@hermitage, "3 front illegible")
  live = "/copies/{@temple}/reading"
  expect anonymous().get(live).int_at("gaps") == 0
  expect open_page("{live}/page").sides.sum(side => side.pictures.size) == 6
  @check_publications(2, "Hermitage")
}

fn Retreat.change_scans(self) {
  used = @scan(@hermitage, "1 back legible")
  for member in [@ann, @pema] {
    expect member.delete(used).status() == 409
    expect member.patch(used, `{"legibility":"illegible"}`).status() == 409
  }

  expect @ann.patch(used, `{"legibility":"legible"}`).status() == 200
  expect @ann.delete(@scan(@temple, "1 back illegible")).status() == 204
  expect @ann.delete(@scan(@hermitage, "3 front illegible")).status() == 204
  @check_publications(1, "Hermitage")
}

const new_name = "<b>རི་ཁྲོད</b>"

fn Retreat.change_catalog(self) {
  moved = json.object().put("edition_id", add_edition(@pema, "Narthang", 3))
  expect @pema.patch("/copies/{@hermitage}", moved.finish()).status() == 409
  expect @pema.patch("/editions/{@edition}", `{"numbering":{"last_leaf":4}}`).status() == 409
  expect @pema.patch("/editions/{@edition}", `{"numbering":{"last_leaf":3}}`).status() == 200
  renamed = json.object().put("name", new_name)
  expect @pema.patch("/copies/{@hermitage}", renamed.finish()).status() == 200
  @check_publications(1, new_name)
}

fn Retreat.withdraw(self) {
  start([])
  @check_publications(1, new_name)

  (winter, fewest) = (path_of(@published[0]), path_of(@published[1]))
  expect @pema.delete(fewest).status() == 204
  expect @pema.get(fewest).status() == 404 and @pema.get("{fewest}/page").status() == 404
  expect @pema.delete(@scan(@hermitage, "1 front legible")).status() == 204

  used = @scan(@hermitage, "1 back legible")
  refused = @pema.delete(used)
  expect refused.status() == 409
    and refused.text_at("message").contains(@published[0].text_at("id"))
  expect @pema.delete(winter).status() == 204
  expect @pema.delete(used).status() == 204
}

fn publish_longest_edition(pema: TestClient) {
  edition = add_edition(pema, "Derge", 2000, irregular: List.filled_by(500, i => "{i * 4}.1"))
  paths = List.filled_by(20, _ => {
    published = post_publication(pema, "All gaps", "edition_id", edition)
    expect published.status() == 201 and published.int_at("reading.gaps") == 5000
    expect not published.body.contains("main_copy")
    path_of(published)
  })

  expect post_publication(pema, "All gaps", "edition_id", edition).status() == 409
  sides = open_page("{paths[0]}/page").sides
  expect sides.size == 5000 and sides.all(side => side.words.ends_with(" Missing"))
  for path in paths {
    expect pema.delete("/editions/{edition}").status() == 409
    expect pema.delete(path).status() == 204
  }

  expect pema.delete("/editions/{edition}").status() == 204
}

test "a reading is published, relied on and withdrawn" with scenarios {
  set_time_limit(120s)
  settings = ["LIBRARIAN_NAME=pema", "LIBRARIAN_PASSWORD=pema password"]
  scenarios.run(main.main, settings: settings, () => {
    pema = log_in("pema")
    edition = add_edition(pema, "Derge", 3)
    (temple, hermitage) = (add_copy(pema, edition, "Temple"), add_copy(pema, edition, "Hermitage"))
    var retreat = Retreat {
      pema,
      ann: new_member(pema, "ann", "volunteer"),
      edition,
      temple,
      hermitage,
    }

    for side in ["1 front", "2 front", "3 back"] { retreat.upload(temple, "{side} legible") }
    for side in ["1 back", "2 back"] { retreat.upload(temple, "{side} illegible") }
    for side in ["1 front", "1 back"] { retreat.upload(hermitage, "{side} legible") }

    retreat.publish_temple()
    retreat.publish_edition()
    retreat.read_pages()
    retreat.rescan()
    retreat.change_scans()
    retreat.change_catalog()
    retreat.withdraw()
    publish_longest_edition(pema)
  })
}
