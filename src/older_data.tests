// Data that earlier releases accepted, and that the rules now refuse.
import json
import server/rules
import server/saved_state { Tx }
import server/scenarios { anonymous, start }
import server/store
import ./main as server
import ./numbering { Numbering }
import ./scenes { add_edition, columns, log_in, post_scan }
import ./state { CopyIndexes, Edition, Printing }

// The catalog as the server stores it, but with no rules.
type Catalog {
  editions: store.Table<Text, Edition> = store.Table(),
  copies: store.Table<Text, Printing, store.InMemory, CopyIndexes> = store.Table(),
}

Catalog is store.Tables

Catalog is saved_state.Stored {
  keeps_members = true
  keeps_files = true
  fn rules(_before: Catalog, _after: Catalog, edit _tx: Tx) {}
}

fn save_older_data() {
  database = saved_state.Database<Catalog>.new()
  with saved_state.Store = database.open() {
    database.change(rules.no_caller(), (catalog, _) => {
      numbering = Numbering { last_leaf: 3, irregular_leaves: [:plain(2)] }
      catalog.editions.put("derge", Edition { title: "Heart Sutra", blocks: "Derge", numbering })
      for (id, name) in [("first", "A"), ("second", "A"), ("third", " ")] {
        catalog.copies.put(id, Printing { edition_id: "derge", name })
      }
    })
  }
}

fn main() -> u8 {
  if Env.get("LIBRARIAN_NAME") is not none { return server.main() }
  save_older_data()
  0
}

fn with_older_data(scene: fn()) {
  scenarios.run(main, autostart: false, () => {
    expect scenarios.run_command("").exit_code == 0
    scenes.start_with_head("head", "head password")
    scene()
  })
}

test "an edition keeps a plain irregular leaf until its list is sent" with scenarios {
  with_older_data(() => {
    (head, path) = (log_in("head"), "/editions/derge")
    expect head.get(path).json_at("leaves") == `["1","2","3"]`
    expect head.patch(path, `{"title":"Diamond Sutra"}`).status() == 200
    expect head.patch(path, `{"numbering":{"last_leaf":4}}`).status() == 200
    for refused in [`{"numbering":{"irregular_leaves":["2"]}}`, `{"numbering":{"last_leaf":1}}`] {
      expect head.patch(path, refused).text_at("error") == "bad_numbering"
    }

    expect head.get(path).json_at("numbering.irregular_leaves") == `["2"]`
    mended = head.patch(path, `{"numbering":{"irregular_leaves":["2.1"]}}`)
    expect mended.json_at("leaves") == `["1","2","2.1","3","4"]`
  })
}

test "a copy keeps a blank or shared name until it's renamed or moved" with scenarios {
  with_older_data(() => {
    head = log_in("head")
    expect columns(head.get("/editions/derge/copies"), "copies", ["name"]) == ["A", "A", " "]
    _ = post_scan(head, "third", "2 front legible")
    expect head.get("/copies/first/reading").text_at("sides.2.scan.from_copy.name") == " "

    expect head.patch("/copies/second", `{"name":"A"}`).status() == 200
    expect head.patch("/copies/third", `{"name":" ","edition_id":"derge"}`).status() == 200
    expect head.patch("/copies/second", `{"name":"A "}`).status() == 409
    move = json.object().put("edition_id", add_edition(head, "Narthang", 1)).finish()
    expect head.patch("/copies/third", move).status() == 400
    expect head.patch("/copies/third", `{"name":"A"}`).status() == 409
    expect head.patch("/copies/third", `{"name":"B"}`).status() == 200
    expect head.patch("/copies/second", move).status() == 200
  })
}
