import server/scenarios
import ./scenes { appoint, log_in, new_member, sign_up, with_server }

test "a librarian appoints and dismisses only those whom they outrank" with scenarios {
  with_server(() => {
    head = log_in("head")
    (ann, bo) = (new_member(head, "ann", "librarian"), sign_up("bo"))
    expect appoint(bo, "bo", "volunteer").status() == 403
    expect appoint(ann, "bo", "volunteer").status() == 204
    expect appoint(bo, "bo", "librarian").status() == 403
    expect appoint(ann, "head", "reader").status() == 403
    expect appoint(ann, "nobody", "volunteer").status() == 404
    expect appoint(ann, "bo", "abbot").status() == 400

    expect appoint(head, "ann", "reader").status() == 204
    expect appoint(ann, "bo", "reader").status() == 403
  })
}

test "only a head librarian appoints a librarian" with scenarios {
  with_server(() => {
    head = log_in("head")
    (bob, second) = (new_member(head, "bob", "librarian"), sign_up("second"))
    for name in ["second", "bob", "nobody"] {
      expect appoint(bob, name, "librarian").status() == 403
    }

    expect appoint(second, "nobody", "reader").status() == 403
    expect appoint(head, "second", "head_librarian").status() == 400
    expect appoint(head, "second", "librarian").status() == 204
    expect appoint(second, "nobody", "reader").status() == 404
  })
}

test "someone whose name is an email address can be appointed" with scenarios {
  with_server(() => {
    _ = sign_up("ann@example.com")
    expect appoint(log_in("head"), "ann@example.com", "volunteer").status() == 204
  })
}
