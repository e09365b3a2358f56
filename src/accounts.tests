import server/scenarios { anonymous }
import ./scenes { appoint, log_in, new_member, roles, sign_up, with_server }

test "a librarian appoints and dismisses only those whom they outrank" with scenarios {
  with_server(() => {
    head = log_in("head")
    (ann, bo) = (new_member(head, "ann", "librarian"), sign_up("bo"))
    expect appoint(bo, "bo", "volunteer").status() == 403
    expect appoint(ann, "bo", "volunteer").status() == 204
    expect appoint(bo, "bo", "librarian").status() == 403
    expect appoint(ann, "head", "reader").status() == 403
    expect appoint(ann, "nobody", "volunteer").status() == 404
    expect appoint(ann, "bo", "abbot").status() == 400

    expect appoint(head, "ann", "reader").status() == 204
    expect appoint(ann, "bo", "reader").status() == 403
  })
}

test "only a head librarian appoints a librarian" with scenarios {
  with_server(() => {
    head = log_in("head")
    (bob, second) = (new_member(head, "bob", "librarian"), sign_up("second"))
    for name in ["second", "bob", "nobody"] {
      expect appoint(bob, name, "librarian").status() == 403
    }

    expect appoint(second, "nobody", "reader").status() == 403
    expect appoint(head, "second", "head_librarian").status() == 400
    expect appoint(head, "second", "librarian").status() == 204
    expect appoint(second, "nobody", "reader").status() == 404
  })
}

test "someone whose name is an email address can be appointed" with scenarios {
  with_server(() => {
    _ = sign_up("ann@example.com")
    expect appoint(log_in("head"), "ann@example.com", "volunteer").status() == 204
  })
}

test "a librarian sees everyone who is above a reader" with scenarios {
  with_server(() => {
    head = log_in("head")
    (dan, bob) = (new_member(head, "dan", "volunteer"), new_member(head, "bob", "librarian"))
    cat = sign_up("cat")
    expect roles(bob) == "bob librarian, dan volunteer, head head_librarian"
    expect dan.get("/roles").status() == 403 and cat.get("/roles").status() == 403
    expect anonymous().get("/roles").status() == 401

    expect appoint(head, "bob", "reader").status() == 204
    expect roles(head) == "dan volunteer, head head_librarian"
    expect bob.get("/roles").status() == 403
  })
}

// UTF-16 would put the last two the other way round, and a dictionary the first two.
test "the list of roles has names as they were typed, in code point order" with scenarios {
  with_server(() => {
    head = log_in("head")
    names = ["Zoe", "ann", "ann@example.com", "Émile", "པདྨ", "﨎", "𠀀"]
    for name in reverse names {
      _ = anonymous().post("/join", "name={name.percent_encode()}&password=a+long+one", :form)
      expect appoint(head, name.lower_ascii(), "volunteer").status() == 204
    }

    var expected = names.map(name => "{name} volunteer")
    expected.insert(3, "head head_librarian")
    expect roles(head) == expected.join(", ")
  })
}
