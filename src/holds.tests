import tasks
import server/scenarios { Reply, TestClient, anonymous, start }
import ./scenes {
  add_copy, add_edition, add_scan, log_in, move_scan, new_member, post_publication, publish_copy,
  with_server,
}

// Gift is the main copy and has no scans, Temple supplies leaf 1-2's front, and Spare is unused.
data Library {
  head: TestClient,
  ann: TestClient,
  edition: Text,
  gift: Text,
  temple: Text,
  spare: Text,
  scan: Text,
  move: Text,  // the body of a request to move a copy
}

fn library_to_publish() -> Library {
  head = log_in("head")
  ann = new_member(head, "ann", "volunteer")
  derge = add_edition(head, "Derge", 3, irregular: ["1-2"])
  [gift, temple, spare] = ["Gift", "Temple", "Spare"].map(name => add_copy(head, derge, name))
    else panic("there are three")
  Library {
    head,
    ann,
    edition: "/editions/{derge}",
    gift,
    temple,
    spare,
    scan: add_scan(ann, temple, "1 front legible").path,
    move: "\{\"edition_id\":\"{add_edition(head, "Narthang", 3)}\"}",
  }
}

type Harm =
  | remove_scan
  | relabel_leaf
  | relabel_side
  | relabel_legibility
  | move_scan
  | move_main
  | move_supplier
  | delete_main
  | renumber
  | lengthen

fn Library.attempt(self, by: TestClient, harm: Harm) -> Reply {
  match harm {
    :remove_scan => by.delete(@scan)
    :relabel_leaf => by.patch(@scan, `{"leaf":"1-2"}`)
    :relabel_side => by.patch(@scan, `{"side":"back"}`)
    :relabel_legibility => by.patch(@scan, `{"legibility":"illegible"}`)
    :move_scan => move_scan(by, @scan, @spare)
    :move_main => by.patch("/copies/{@gift}", @move)
    :move_supplier => by.patch("/copies/{@temple}", @move)
    :delete_main => by.delete("/copies/{@gift}")
    :renumber => by.patch(@edition, `{"title":"Other","numbering":{"irregular_leaves":["2-3"]}}`)
    :lengthen => by.patch(@edition, `{"numbering":{"last_leaf":4}}`)
  }
}

fn Library.everything(self) -> List<Text> {
  [@edition, "{@edition}/copies", "/copies/{@temple}/scans"].map(path => @head.get(path).body)
}

fn is_refused_for(reply: Reply, id: Str) -> Bool {
  reply.status() == 409 and reply.text_at("message").contains(id)
}

test "what a publication relies on can't be changed until it's withdrawn" with scenarios {
  with_server(() => {
    (library, harm) = (library_to_publish(), each(Harm.all))
    head = library.head
    ids = [publish_copy(head, library.gift), publish_copy(head, library.gift)]
    before = library.everything()
    expect library.attempt(anonymous(), harm).status() == 401
    expect library.attempt(new_member(head, "bo", "volunteer"), harm).status() == 403

    start([])
    for id in ids {
      expect is_refused_for(library.attempt(head, harm), id)
      expect is_refused_for(head.delete("/copies/{library.temple}"), id)
      expect is_refused_for(head.delete(library.edition), id)
      expect library.everything() == before
      expect head.delete("/publications/{id}").status() == 204
    }

    expect library.attempt(head, harm).status() is 200 | 204
  })
}

test "a published scan's own volunteer can't change it either" with scenarios {
  with_server(() => {
    library = library_to_publish()
    id = publish_copy(library.head, library.gift)
    for harm in [Harm.remove_scan, :relabel_leaf, :relabel_side, :relabel_legibility, :move_scan] {
      expect is_refused_for(library.attempt(library.ann, harm), id)
    }
  })
}

test "a withdrawal frees just the scans that no other publication uses" with scenarios {
  with_server(() => {
    Library { head, ann, gift, temple, scan, .. } = library_to_publish()
    earlier = publish_copy(head, gift)
    back = add_scan(ann, temple, "1 back legible")
    later = publish_copy(head, gift)
    expect is_refused_for(head.delete(back.path), later)

    start([])
    expect head.delete("/publications/{later}").status() == 204
    expect head.delete(back.path).status() == 204
    expect is_refused_for(head.delete(scan), earlier)
    expect head.delete("/publications/{earlier}").status() == 204
    expect head.delete(scan).status() == 204
  })
}

test "a bad numbering gets its 400, even where a publication is in the way" with scenarios {
  with_server(() => {
    head = log_in("head")
    derge = add_edition(head, "Derge", 3)
    fields = "\{\"title\":\"A class\",\"edition_id\":\"{derge}\",\"copy_id\":null}"
    expect head.post("/publications", fields).status() == 201
    for (patch, status, code) in [
      (`{"numbering":{"last_leaf":4}}`, 409, "published"),
      (`{"numbering":{"last_leaf":4,"irregular_leaves":["2"]}}`, 400, "bad_numbering"),
      (`{"numbering":{"last_leaf":4,"skipped_numbers":[5]}}`, 400, "bad_numbering"),
    ] {
      refused = head.patch("/editions/{derge}", patch)
      expect refused.status() == status and refused.text_at("error") == code
    }
  })
}

test "a publication is in the way of nothing else" with scenarios {
  with_server(() => {
    library = library_to_publish()
    Library { head, ann, edition, gift, temple, spare, scan, move } = library
    path = "/publications/{publish_copy(head, gift)}"
    before = head.get(path).json_at("reading")

    same_leaves = `{"title":"a","blocks":"b","numbering":{"last_leaf":4,"skipped_numbers":[4]}}`
    expect head.patch(edition, `{"numbering":{"last_leaf":3}}`).status() == 200
    expect head.patch(edition, same_leaves).status() == 200
    expect ann.patch(scan, `{"legibility":"legible"}`).status() == 200
    expect ann.patch(scan, `{"leaf":"1","side":"front","legibility":"legible"}`).status() == 200
    expect move_scan(ann, scan, temple).status() == 200
    expect move_scan(ann, scan, "unknown").status() == 400
    expect head.patch("/copies/{spare}", move).status() == 200
    expect head.delete("/copies/{spare}").status() == 204
    rescan = add_scan(ann, temple, "1 front legible").path
    expect ann.patch(rescan, `{"side":"back"}`).status() == 200
      and ann.delete(rescan).status() == 204

    stray = add_scan(ann, temple, "1 front legible").path
    expect move_scan(ann, stray, gift).status() == 200

    renamed = "\{\"edition_id\":\"{edition.trim_prefix("/editions/")}\",\"name\":\"Shrine\"}"
    expect head.patch("/copies/{temple}", renamed).status() == 200
    expect head.get(path).json_at("reading") == before.replace("Temple", "Shrine")
  })
}

test "a change that races a publication either comes before it or is refused" with scenarios {
  with_server(() => {
    (library, harm) = (library_to_publish(), each(Harm.all))
    head = library.head
    (published, attempt) = simulate(
      only: [],
      () => tasks.all(
        () => post_publication(head, "Winter retreat", "copy_id", library.gift),
        () => library.attempt(head, harm),
      ),
    )

    if harm is :delete_main and attempt.status() == 204 {
      expect published.status() == 404
      return
    }

    id = published.text_at("id")
    expect attempt.status() is 200 | 204 or is_refused_for(attempt, id)
    expect head.get("/publications/{id}").body == published.body
    expect head.get("/copies/{library.gift}/reading").body == published.json_at("reading")
  })
}
