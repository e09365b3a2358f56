import tasks
import server/scenarios { anonymous }
import ./scenes { add_copy, add_edition, log_in, post_copy, with_server }

test "a copy is listed under its edition, which a librarian can correct" with scenarios {
  with_server(() => {
    head = log_in("head")
    (derge, narthang) = (add_edition(head, "Derge", 2), add_edition(head, "Narthang", 2))
    id = add_copy(head, derge, "Temple")
    expect anonymous().get("/editions/{derge}/copies").text_at("copies.0.name") == "Temple"

    expect head.patch("/copies/{id}", `{"edition_id":"unknown"}`).status() == 400
    expect head.patch("/copies/{id}", "\{\"edition_id\":\"{narthang}\"}").status() == 200
    expect anonymous().get("/editions/{derge}/copies").int_at("copies.size") == 0
    expect anonymous().get("/copies/{id}").text_at("edition_id") == narthang
  })
}

test "an edition is deleted only once it has no copies" with scenarios {
  with_server(() => {
    head = log_in("head")
    edition = add_edition(head, "Derge", 2)
    id = add_copy(head, edition, "Temple")
    expect head.delete("/editions/{edition}").status() == 409
    expect head.delete("/copies/{id}").status() == 204
    expect head.delete("/editions/{edition}").status() == 204
    expect post_copy(head, edition, "Temple").status() == 400
  })
}

test "of two requests for an edition's last copy, one is refused" with scenarios {
  with_server(() => {
    head = log_in("head")
    edition = add_edition(head, "Derge", 2)
    for i in 1..30 { _ = add_copy(head, edition, "Copy {i}") }
    statuses = tasks.map_index(2, _ => post_copy(head, edition, "Last").status())
    expect statuses.sorted() == [201, 409]
  })
}

test "a copy needs a name that tells it from its edition's others" with scenarios {
  with_server(() => {
    head = log_in("head")
    derge = add_edition(head, "Derge", 2)
    expect post_copy(head, derge, "A").status() == 201
    expect post_copy(head, derge, "A").status() == 409
    expect post_copy(head, derge, " ").status() == 400
    expect head.get("/editions/{derge}/copies").int_at("copies.size") == 1
  })
}
