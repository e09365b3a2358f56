import server/scenarios { TestClient, anonymous }
import ./scenes { add_edition, columns, log_in, post_edition, sign_up, with_server }

// Takes the numbering as JSON, for what `post_edition` can't say.
fn post_numbering(librarian: TestClient, numbering: Str) -> scenarios.Reply {
  librarian.post("/editions", "\{\"title\":\"a\",\"blocks\":\"b\",\"numbering\":{numbering}}")
}

test "only a librarian adds an edition" with scenarios {
  with_server(() => {
    expect post_edition(anonymous(), "Derge", 5).status() == 401
    expect post_edition(sign_up("ann"), "Derge", 5).status() == 403
    added = post_edition(log_in("head"), "Derge", 5, title: "ཤེས་རབ་སྙིང་པོ")
    expect added.status() == 201 and added.text_at("title") == "ཤེས་རབ་སྙིང་པོ"
  })
}

test "a librarian records irregular numbering, and anyone sees the leaves in order" with scenarios {
  with_server(() => {
    head = log_in("head")
    path = "/editions/{add_edition(head, "Derge", 5)}"
    irregular = `{"numbering":{"irregular_leaves":["4-5","1.1"],"skipped_numbers":[3]}}`
    expect head.patch(path, irregular).status() == 200
    expect anonymous().get(path).json_at("leaves") == `["1","1.1","2","4-5"]`
    expect anonymous().get("/editions").text_at("editions.0.blocks") == "Derge"
    expect anonymous().get("/editions/unknown").status() == 404
  })
}

test "a numbering that contradicts itself is refused, and changes nothing" with scenarios {
  with_server(() => {
    head = log_in("head")
    path = "/editions/{add_edition(head, "Derge", 5)}"
    refused = head.patch(path, `{"numbering":{"irregular_leaves":["2-3","3-4"]}}`)
    expect refused.status() == 400 and refused.text_at("message") == "3 is recorded twice"
    expect head.patch(path, `{"numbering":{"irregular_leaves":["2a"]}}`).status() == 400
    expect head.get(path).int_at("leaves.size") == 5

    backward = post_numbering(head, `{"first_leaf":2,"last_leaf":1}`)
    expect backward.text_at("error") == "bad_numbering"
  })
}

test "a plain number isn't an irregular leaf, and its refusal shows what to write" with scenarios {
  with_server(() => {
    head = log_in("head")
    refused = post_edition(head, "Derge", 3, irregular: ["2"])
    expect refused.status() == 400 and refused.text_at("error") == "bad_numbering"
    expect refused.text_at("message").contains(`"2.1"`)
    expect head.get("/editions").int_at("editions.size") == 0

    added = post_edition(head, "Derge", 3, irregular: ["2.1"])
    expect added.status() == 201 and added.json_at("leaves") == `["1","2","2.1","3"]`
    path = "/editions/{added.text_at("id")}"
    corrected = head.patch(path, `{"numbering":{"irregular_leaves":["2.1","3"]}}`)
    expect corrected.status() == 400 and corrected.text_at("error") == "bad_numbering"
    expect corrected.text_at("message").contains(`"3.1"`)
    expect head.get(path).body == added.body
  })
}

test "a refused numbering is told its first fault" with scenarios {
  (numbering, message) = each(
    (`{"last_leaf":3,"skipped_numbers":[4]}`, "4 isn't between first_leaf and last_leaf"),
    (`{"last_leaf":3,"irregular_leaves":["1-2","1.1"]}`, "no leaf can be inserted after 1"),
    (
      `{"last_leaf":3,"irregular_leaves":["1.1","1.1"]}`,
      "a leaf that's inserted after 1 is recorded twice",
    ),
    (`{"first_leaf":3,"last_leaf":1}`, "first_leaf is after last_leaf"),
    (
      `{"first_leaf":3,"last_leaf":1,"irregular_leaves":["2"]}`,
      `2 isn't irregular: record a second leaf with that number as "2.1"`,
    ),
  )
  with_server(() => {
    refused = post_numbering(log_in("head"), numbering)
    expect refused.status() == 400 and refused.text_at("error") == "bad_numbering"
    expect refused.text_at("message") == message
  })
}

test "a leaf can be inserted before the first, and an edition may have no leaves" with scenarios {
  with_server(() => {
    head = log_in("head")
    expect post_edition(head, "Derge", 1, irregular: ["0.1"]).json_at("leaves") == `["0.1","1"]`

    empty = post_numbering(head, `{"last_leaf":1,"skipped_numbers":[1]}`)
    expect empty.status() == 201 and empty.json_at("leaves") == "[]"
    expect anonymous().get("/editions/{empty.text_at("id")}/reading").body
      == `{"switches":0,"substitutes":0,"illegible":0,"gaps":0,"sides":[]}`
  })
}

test "editions are listed 200 at a time, oldest first" with scenarios {
  with_server(() => {
    head = log_in("head")
    ids = List.filled_by(200, _ => add_edition(head, "Derge", 1))
    whole = anonymous().get("/editions")
    expect columns(whole, "editions", ["id"]) == ids and not whole.body.contains(`"next"`)

    newest = add_edition(head, "Narthang", 1)
    first = anonymous().get("/editions")
    expect columns(first, "editions", ["id"]) == ids
    rest = anonymous().get("/editions?from={first.text_at("next").percent_encode()}")
    expect columns(rest, "editions", ["id"]) == [newest] and not rest.body.contains(`"next"`)
  })
}
