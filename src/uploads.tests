import tasks
import server/scenarios { anonymous, as_user }
import ./scenes {
  add_copy, add_edition, add_scan, appoint, columns, log_in, new_member, post_login, post_scan,
  scan_path, with_server,
}

test "a librarian sees who sent each scan, even after a relabeling or a dismissal" with scenarios {
  with_server(() => {
    head = log_in("head")
    (ann, bob) = (new_member(head, "ann", "volunteer"), new_member(head, "bob", "librarian"))
    temple = add_copy(head, add_edition(head, "Derge", 2), "Temple")
    path = "/copies/{temple}/uploads"
    expect bob.get(path).body == `{"scans":[]}`

    scan = add_scan(ann, temple, "1 front legible")
    _ = post_scan(head, temple, "1 back legible")
    expect bob.patch(scan.path, `{"leaf":"2"}`).status() == 200
    expect ann.get(path).status() == 403
    expect appoint(bob, "ann", "reader").status() == 204

    uploads = bob.get(path)
    expect uploads.int_at("scans.size") == 2 and uploads.text_at("scans.0.leaf") == "2"
    expect uploads.text_at("scans.0.uploaded_by") == "ann"
    expect uploads.text_at("scans.1.uploaded_by") == "head"

    expect ann.get(path).status() == 403 and anonymous().get(path).status() == 401
    expect bob.get("/copies/unknown/uploads").status() == 404
  })
}

test "a broken scan is traced to its sender, and relabeling it brings back the good one"
    with scenarios {
  with_server(() => {
    head = log_in("head")
    bob = new_member(head, "bob", "librarian")
    temple = add_copy(bob, add_edition(bob, "Derge", 1), "Temple")
    good = add_scan(new_member(bob, "ann", "volunteer"), temple, "1 front legible")
    first_bytes: List<u8> = [0xff, 0xd8, 0xff]
    broken = add_scan(new_member(bob, "dan", "volunteer"), temple, "1 front legible", first_bytes)
    path = "/copies/{temple}"
    expect bob.get("{path}/reading").text_at("sides.0.scan.url").starts_with(broken.url)

    expect appoint(bob, "dan", "reader").status() == 204
    expect bob.patch(broken.path, `{"legibility":"illegible"}`).status() == 200
    expect bob.get("{path}/reading").text_at("sides.0.scan.url").starts_with(good.url)
    expect columns(bob.get("{path}/uploads"), "scans", ["url", "legibility", "uploaded_by"])
      == ["{good.url} legible ann", "{broken.url} illegible dan"]
    expect not bob.get("{path}/scans").contains("uploaded_by")
  })
}

// A login gives away an account's id, so that would identify the uploader as well as a name.
test "no other reply has an uploader's name or id" with scenarios {
  with_server(() => {
    head = log_in("head")
    dolma = new_member(head, "dolma", "volunteer")
    (other, account_id) =
      (new_member(head, "bo", "volunteer"), post_login("dolma", "dolma password").text_at("id"))
    derge = add_edition(head, "Derge", 2)
    (temple, gift) = (add_copy(head, derge, "Temple"), add_copy(head, derge, "Gift"))
    var replies = ["1 front legible", "1 back illegible", "9 front legible"].map(
      label => post_scan(dolma, temple, label)
    )
    (image, scan) = (replies[0].text_at("url"), scan_path(temple, replies[0].text_at("id")))

    reads = ["", "/scans", "/reading", "/rescans"].map(rest => "/copies/{temple}{rest}")
      + ["", "/copies", "/reading"].map(rest => "/editions/{derge}{rest}")
      + [image, "/editions", "/copies/{gift}/reading"]
    for caller in [anonymous(), other, head] {
      for path in reads {
        replies.push(caller.get(path))
        expect replies.last()?.status() == 200
      }

      replies.push(caller.patch(scan, `{"leaf":"2"}`))
    }

    replies.push(other.delete(scan))
    replies.push(other.get("/copies/{temple}/uploads"))
    for reply in replies {
      expect not reply.contains("dolma") and not reply.contains(account_id)
    }
  })
}

test "a list that's read as newcomers upload names each of them" with scenarios {
  with_server(() => {
    head = log_in("head")
    temple = add_copy(head, add_edition(head, "Derge", 3), "Temple")
    (_, lists) = simulate(
      only: [],
      () => tasks.all(
        () => tasks.map_index(3, i => {
          post_scan(new_member(head, "monk{i + 1}", "volunteer"), temple, "{i + 1} front legible")
        }),
        () => List.filled_by(10, _ => head.get("/copies/{temple}/uploads")),
      ),
    )

    last = head.get("/copies/{temple}/uploads")
    expect last.int_at("scans.size") == 3
    for uploads in lists + [last] {
      for i in 0..uploads.int_at("scans.size") {
        expect uploads.text_at("scans.{i}.uploaded_by") == "monk{uploads.text_at("scans.{i}.leaf")}"
      }
    }
  })
}
