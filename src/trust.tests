// One monastery's story, from appointing its first librarian to replacing its head. Each part
// follows on from the one before, on the same server.
import server/scenarios { TestClient, anonymous, as_user, start }
import ./main
import ./scenes {
  add_copy, add_edition, appoint, log_in, post_edition, post_login, post_password, post_scan, roles,
  sign_up, start_with_head,
}

data Monastery {
  pema: TestClient,
  dan: TestClient,
  bob: TestClient,
  cat: TestClient,
  ann: TestClient,
}

fn Monastery.appoint_helpers(self) {
  expect appoint(@pema, "bob", "librarian").status() == 204
  expect appoint(@bob, "cat", "librarian").status() == 403
  for name in ["ann", "dan"] { expect appoint(@bob, name, "volunteer").status() == 204 }
  expect appoint(@pema, "cat", "head_librarian").status() == 400

  expect roles(@bob) == "ann volunteer, bob librarian, dan volunteer, pema head_librarian"
  expect @ann.get("/roles").status() == 403 and @cat.get("/roles").status() == 403
  expect anonymous().get("/roles").status() == 401
}

// Returns the path of ann's scan.
fn Monastery.trace_broken_scan(self, copy_id: Str) -> Text {
  path = "/copies/{copy_id}"
  good = post_scan(@ann, copy_id, "1 front legible").text_at("url")
  broken = @dan.call_with_bytes("POST", "{path}/scans?leaf=1&side=front&legibility=legible", [
    0xff, 0xd8, 0xff,
  ]).text_at("url")
  expect @bob.get("{path}/reading").text_at("sides.0.scan.url").starts_with(broken)

  expect appoint(@bob, "dan", "reader").status() == 204
  expect @bob.patch(broken.trim_suffix("/image"), `{"legibility":"illegible"}`).status() == 200
  expect @bob.get("{path}/reading").text_at("sides.0.scan.url").starts_with(good)

  uploads = @bob.get("{path}/uploads")
  listed = List.filled_by(uploads.int_at("scans.size"), i => {
    ["url", "legibility", "uploaded_by"]
      .map(field => uploads.text_at("scans.{i}.{field}"))
      .join(" ")
  })

  expect listed == ["{good} legible ann", "{broken} illegible dan"]
  expect @ann.get("{path}/uploads").status() == 403
  expect not @bob.get("{path}/scans").contains("uploaded_by")
  good.trim_suffix("/image")
}

fn Monastery.change_anns_password(self, copy_id: Str, scan_path: Str) {
  earlier = [@ann, log_in("ann"), log_in("ann")]
  expect post_password(@ann, "a wrong one", "a better one").status() == 403
  expect post_password(@ann, "ann password", "short").status() == 400
  for ann in earlier {
    expect post_scan(ann, copy_id, "1 back legible").status() == 201
  }

  expect post_login("ann", "ann password").status() == 200

  changed = post_password(@ann, "ann password", "a better one")
  expect changed.status() == 200
  for ann in earlier {
    expect post_scan(ann, copy_id, "1 back legible").status() == 401
  }

  expect post_login("ann", "ann password").status() == 401
  renewed = as_user("ann").with_login(changed)
  expect post_scan(renewed, copy_id, "1 back legible").status() == 201
  expect renewed.patch(scan_path, `{"side":"back"}`).status() == 200

  start([])
  for ann in earlier {
    expect post_scan(ann, copy_id, "1 back legible").status() == 401
  }

  expect post_login("ann", "ann password").status() == 401
  expect post_login("ann", "a better one").status() == 200
}

fn Monastery.replace_head(self) {
  start_with_head("ann", "another password")
  expect roles(@bob) == "ann volunteer, bob librarian, pema head_librarian"
  expect post_login("ann", "another password").status() == 401

  start_with_head("tashi", "tashi password")
  expect roles(@bob) == "ann volunteer, bob librarian, tashi head_librarian"
  expect appoint(@pema, "cat", "librarian").status() == 403
  for name in ["bob", "tashi"] { expect appoint(@pema, name, "reader").status() == 403 }
  expect appoint(log_in("tashi"), "pema", "reader").status() == 204

  start_with_head("pema", "pema password")
  expect roles(@bob) == "ann volunteer, bob librarian, tashi head_librarian"
  expect post_edition(@pema, "Derge", 1).status() == 403
}

test "the monastery takes back its trust" with scenarios {
  settings = ["LIBRARIAN_NAME=pema", "LIBRARIAN_PASSWORD=pema password"]
  scenarios.run(main.main, settings: settings, () => {
    monastery = Monastery {
      pema: log_in("pema"),
      dan: sign_up("dan"),
      bob: sign_up("bob"),
      cat: sign_up("cat"),
      ann: sign_up("ann"),
    }

    monastery.appoint_helpers()
    temple = add_copy(monastery.bob, add_edition(monastery.bob, "Derge", 1), "Temple")
    scan_path = monastery.trace_broken_scan(temple)
    monastery.change_anns_password(temple, scan_path)
    monastery.replace_head()
  })
}
