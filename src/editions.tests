import server/scenarios { anonymous }
import ./scenes { add_edition, log_in, post_edition, sign_up, with_server }

test "only a librarian adds an edition" with scenarios {
  with_server(() => {
    expect post_edition(anonymous(), "Derge", 5).status() == 401
    expect post_edition(sign_up("ann"), "Derge", 5).status() == 403
    added = post_edition(log_in("head"), "Derge", 5, title: "ཤེས་རབ་སྙིང་པོ")
    expect added.status() == 201 and added.text_at("title") == "ཤེས་རབ་སྙིང་པོ"
  })
}

test "a librarian records irregular numbering, and anyone sees the leaves in order" with scenarios {
  with_server(() => {
    head = log_in("head")
    path = "/editions/{add_edition(head, "Derge", 5)}"
    irregular = `{"numbering":{"irregular_leaves":["4-5","1.1"],"skipped_numbers":[3]}}`
    expect head.patch(path, irregular).status() == 200
    expect anonymous().get(path).json_at("leaves") == `["1","1.1","2","4-5"]`
    expect anonymous().get("/editions").text_at("editions.0.blocks") == "Derge"
    expect anonymous().get("/editions/unknown").status() == 404
  })
}

test "a numbering that contradicts itself is refused, and changes nothing" with scenarios {
  with_server(() => {
    head = log_in("head")
    path = "/editions/{add_edition(head, "Derge", 5)}"
    refused = head.patch(path, `{"numbering":{"irregular_leaves":["2-3","3-4"]}}`)
    expect refused.status() == 400 and refused.text_at("message") == "3 is recorded twice"
    expect head.patch(path, `{"numbering":{"irregular_leaves":["2a"]}}`).status() == 400
    expect head.get(path).int_at("leaves.size") == 5

    backward = `{"title":"a","blocks":"b","numbering":{"first_leaf":2,"last_leaf":1}}`
    expect head.post("/editions", backward).text_at("error") == "bad_numbering"
  })
}

test "a plain number isn't an irregular leaf, and its refusal shows what to write" with scenarios {
  with_server(() => {
    head = log_in("head")
    refused = post_edition(head, "Derge", 3, irregular: ["2"])
    expect refused.status() == 400 and refused.text_at("error") == "bad_numbering"
    expect refused.text_at("message").contains(`"2.1"`)
    expect head.get("/editions").int_at("editions.size") == 0

    added = post_edition(head, "Derge", 3, irregular: ["2.1"])
    expect added.status() == 201 and added.json_at("leaves") == `["1","2","2.1","3"]`
    path = "/editions/{added.text_at("id")}"
    corrected = head.patch(path, `{"numbering":{"irregular_leaves":["2.1","3"]}}`)
    expect corrected.status() == 400 and corrected.text_at("error") == "bad_numbering"
    expect corrected.text_at("message").contains(`"3.1"`)
    expect head.get(path).body == added.body
  })
}
