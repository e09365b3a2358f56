import json
import tasks
import server/scenarios { TestClient, anonymous, as_user, power_loss, start, wait }
import ./scenes {
  add_copy, add_edition, add_scan, appoint, log_in, new_member, post_login, post_password,
  post_scan, roles, sign_up, with_server,
}

test "a librarian appoints and dismisses only those whom they outrank" with scenarios {
  with_server(() => {
    head = log_in("head")
    (ann, bo) = (new_member(head, "ann", "librarian"), sign_up("bo"))
    expect appoint(bo, "bo", "volunteer").status() == 403
    expect appoint(ann, "bo", "volunteer").status() == 204
    expect appoint(bo, "bo", "librarian").status() == 403
    expect appoint(ann, "head", "reader").status() == 403
    expect appoint(ann, "nobody", "volunteer").status() == 404
    expect appoint(ann, "bo", "abbot").status() == 400

    expect appoint(head, "ann", "reader").status() == 204
    expect appoint(ann, "bo", "reader").status() == 403
  })
}

test "giving someone the role that they have changes nothing" with scenarios {
  with_server(() => {
    head = log_in("head")
    _ = (new_member(head, "ann", "volunteer"), sign_up("bo"))
    expect appoint(head, "ann", "volunteer").status() == 204
    expect appoint(head, "bo", "reader").status() == 204
    expect roles(head) == "ann volunteer, head head_librarian"
  })
}

test "only a head librarian appoints a librarian" with scenarios {
  with_server(() => {
    head = log_in("head")
    (bob, second) = (new_member(head, "bob", "librarian"), sign_up("second"))
    for name in ["second", "bob", "nobody"] {
      expect appoint(bob, name, "librarian").status() == 403
    }

    expect appoint(second, "nobody", "reader").status() == 403
    expect appoint(head, "second", "head_librarian").status() == 400
    expect appoint(head, "second", "librarian").status() == 204
    expect appoint(second, "nobody", "reader").status() == 404
  })
}

test "someone whose name is an email address can be appointed" with scenarios {
  with_server(() => {
    _ = sign_up("ann@example.com")
    expect appoint(log_in("head"), "ann@example.com", "volunteer").status() == 204
  })
}

test "a librarian sees everyone who is above a reader" with scenarios {
  with_server(() => {
    head = log_in("head")
    (dan, bob) = (new_member(head, "dan", "volunteer"), new_member(head, "bob", "librarian"))
    cat = sign_up("cat")
    expect roles(bob) == "bob librarian, dan volunteer, head head_librarian"
    expect dan.get("/roles").status() == 403 and cat.get("/roles").status() == 403
    expect anonymous().get("/roles").status() == 401

    expect appoint(head, "bob", "reader").status() == 204
    expect roles(head) == "dan volunteer, head head_librarian"
    expect bob.get("/roles").status() == 403
  })
}

// UTF-16 would put the last two the other way round, and a dictionary the first two.
test "the list of roles has names as they were typed, in code point order" with scenarios {
  with_server(() => {
    head = log_in("head")
    names = ["Zoe", "ann", "ann@example.com", "Émile", "པདྨ", "﨎", "𠀀"]
    for name in reverse names {
      _ = anonymous().post("/join", "name={name.percent_encode()}&password=a+long+one", :form)
      expect appoint(head, name.lower_ascii(), "volunteer").status() == 204
    }

    var expected = names.map(name => "{name} volunteer")
    expected.insert(3, "head head_librarian")
    expect roles(head) == expected.join(", ")
  })
}

// Asks for a librarian's list, which gives 403 to a lesser account and 401 to a stranger.
fn is_signed_in(client: TestClient) -> Bool {
  status = client.get("/roles").status()
  expect status is 200 | 401 | 403
  status != 401
}

test "a new password ends the old one and every earlier token, for good" with scenarios {
  name = each("head", "ann")
  with_server(() => {
    (_, bystander) = (sign_up("ann"), sign_up("bo"))
    earlier = [log_in(name), log_in(name)]
    changed = post_password(earlier[0], "{name} password", "a better one")
    expect changed.status() == 200
    renewed = as_user(name).with_login(changed)

    // A start has the head's first password in its settings, and mustn't bring it back.
    for _ in 0..2 {
      expect not earlier.any(is_signed_in) and is_signed_in(renewed) and is_signed_in(bystander)
      expect post_login(name, "{name} password").status() == 401
      expect post_password(earlier[1], "a better one", "a thief's own").status() == 401
      expect post_login(name, "a better one").status() == 200
      expect renewed.get("/roles").status() == if name == "head" { 200 } else { 403 }
      power_loss()
      start([])
    }
  })
}

fn upload_statuses(clients: [TestClient], copy_id: Str) -> List<Int> {
  clients.map(client => post_scan(client, copy_id, "1 back legible").status())
}

test "logging out ends just that token, for good" with scenarios {
  with_server(() => {
    head = log_in("head")
    temple = add_copy(head, add_edition(head, "Derge", 1), "Temple")
    tokens = [new_member(head, "ann", "volunteer"), log_in("ann")]
    expect tokens[0].post("/logout", "").status() == 204
    expect upload_statuses(tokens, temple) == [401, 201]
    start([])
    expect upload_statuses(tokens, temple) == [401, 201]
  })
}

test "a volunteer keeps their scans under a new password, and earlier tokens can't upload"
    with scenarios {
  with_server(() => {
    head = log_in("head")
    temple = add_copy(head, add_edition(head, "Derge", 1), "Temple")
    earlier = [new_member(head, "ann", "volunteer"), log_in("ann"), log_in("ann")]
    scan = add_scan(earlier[0], temple, "1 front legible")
    expect post_password(earlier[0], "a wrong one", "a better one").status() == 403
    expect post_password(earlier[0], "ann password", "short").status() == 400
    expect upload_statuses(earlier, temple) == [201, 201, 201]

    renewed = as_user("ann").with_login(post_password(earlier[0], "ann password", "a better one"))
    expect upload_statuses(earlier, temple) == [401, 401, 401]
    expect upload_statuses([renewed], temple) == [201]
    expect renewed.patch(scan.path, `{"side":"back"}`).status() == 200

    start([])
    expect upload_statuses(earlier, temple) == [401, 401, 401]
  })
}

test "a change of password that's refused changes nothing" with scenarios {
  with_server(() => {
    tokens = [sign_up("ann"), log_in("ann")]
    expect post_password(anonymous(), "ann password", "a better one").status() == 401
    for wrong in ["a wrong one", "head password", ""] {
      expect post_password(tokens[0], wrong, "a better one").status() == 403
    }

    for body in [`{"new_password":"a better one"}`, `{"old_password":"ann password"}`] {
      expect tokens[0].post("/password", body).status() == 400
    }

    for weak in ["", "short", "ཀཁགངཅཆཇ", "password", "long one ".repeat(456)] {
      joining = json.object().put("name", "bo").put("password", weak)
      expect anonymous().post("/join", joining.finish()).status() == 400
      expect post_password(tokens[0], "ann password", weak).status() == 400
    }

    expect tokens.all(is_signed_in) and post_login("ann", "ann password").status() == 200
    expect post_login("ann", "a better one").status() == 401
  })
}

test "repeating an earlier request doesn't get round a new password" with scenarios {
  with_server(() => {
    (joiner, visitor) = (
      anonymous().with_header("idempotency-key", "a"),
      anonymous().with_header("idempotency-key", "b"),
    )
    login = `{"name":"ann","password":"ann password"}`
    ann = as_user("ann").with_login(joiner.post("/join", login)).with_header("idempotency-key", "c")
    expect visitor.post("/login", login).status() == 200
    expect post_password(ann, "ann password", "a better one").status() == 200

    expect joiner.post("/join", login).status() == 409
    expect visitor.post("/login", login).status() == 401
    expect post_password(ann, "ann password", "a better one").status() == 401
  })
}

// A thief who has the old password keeps logging in, and tries to change it first.
test "of those who race for an account, only the one who changed its password keeps it"
    with scenarios {
  with_server(() => {
    rivals = [sign_up("ann"), log_in("ann")]
    (changes, logins) = simulate(
      only: [],
      () => tasks.all(
        () => tasks.map_index(2, i => post_password(rivals[i], "ann password", "new password {i}")),
        () => tasks.map_index(3, _ => post_login("ann", "ann password")),
      ),
    )

    expect changes.count(change => change.status() == 200) == 1
    for i, change in changes {
      has_won = change.status() == 200
      expect (post_login("ann", "new password {i}").status() == 200) == has_won
      if has_won { expect is_signed_in(as_user("ann").with_login(change)) }
    }

    expect not rivals.any(is_signed_in)
    for login in logins {
      expect login.status() == 401 or not is_signed_in(as_user("ann").with_login(login))
    }
  })
}

test "whatever fails, the old password and the old token end together" with scenarios {
  with_server(() => {
    ann = sign_up("ann")
    changed = simulate(() => post_password(ann, "ann password", "a better one"))
    power_loss()
    start([])

    is_changed = post_login("ann", "a better one").status() == 200
    expect is_changed or changed.end is not :status(200)
    expect is_signed_in(ann) != is_changed
    expect post_login("ann", "ann password").status() == if is_changed { 401 } else { 200 }
  })
}

test "an upload that's under way with an earlier token isn't saved" with scenarios {
  with_server(() => {
    head = log_in("head")
    thief = new_member(head, "ann", "volunteer").with_slow_body(10s)
    (ann, temple) = (log_in("ann"), add_copy(head, add_edition(head, "Derge", 2), "Temple"))
    (upload, changed) = tasks.all(
      () => post_scan(thief, temple, "1 front legible"),
      () => {
        wait(1s)
        post_password(ann, "ann password", "a better one")
      },
    )

    expect changed.status() == 200
    expect upload.status() == 401
    expect head.get("/copies/{temple}/scans").int_at("scans.size") == 0
  })
}
