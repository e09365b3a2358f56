import tasks
import server/scenarios { anonymous, power_loss, start, wait }
import ./scenes {
  add_copy, add_edition, add_scan, appoint, log_in, new_member, picture, post_scan, saved_name,
  sign_up, with_server,
}

test "a volunteer's scan survives a power failure, and anyone can download it" with scenarios {
  with_server(() => {
    head = log_in("head")
    temple = add_copy(head, add_edition(head, "Derge", 2), "Temple")
    added = post_scan(new_member(head, "ann", "volunteer"), temple, "2 back illegible")
    expect added.status() == 201 and added.json_at("is_placed") == "true"

    power_loss()
    start([])
    image = anonymous().get(added.text_at("url"))
    expect image.bytes() == picture("{temple} 2 back illegible")
    expect image.header("content-type") == "image/jpeg"
    expect image.header("content-disposition").contains("2-back-copy-{temple}.jpg")
    expect anonymous().get("/copies/{temple}/scans").text_at("scans.0.legibility") == "illegible"
    expect head.delete("/copies/{temple}").status() == 409
  })
}

test "a PNG of leaf 01 is of leaf 1, and downloads under its label and its copy" with scenarios {
  with_server(() => {
    head = log_in("head")
    temple = add_copy(head, add_edition(head, "Derge", 3), "Temple")
    png: List<u8> = [0x89, 'P', 'N', 'G', '\r', '\n', 0x1a, '\n']
    added = post_scan(new_member(head, "ann", "volunteer"), temple, "01 front legible", png)
    expect added.status() == 201
    expect added.text_at("leaf") == "1" and added.json_at("is_placed") == "true"

    image = anonymous().get(added.text_at("url"))
    expect image.header("content-type") == "image/png"
    expect saved_name(image) == "1-front-copy-{temple}.png"
  })
}

test "a link can't have a picture saved as anything but a picture" with scenarios {
  with_server(() => {
    head = log_in("head")
    temple = add_copy(head, add_edition(head, "Derge", 2), "Temple")
    url = post_scan(head, temple, "1 front legible").text_at("url")
    for name in ["1.html", "1.jpg.exe", "1.png", "1jpg", "..%2F1.jpg", "1.exe%22.jpg", "1%0A.jpg"] {
      expect anonymous().get("{url}?file_name={name}").status() == 400
    }
  })
}

test "an upload needs a volunteer, a copy, a whole label and a picture" with scenarios {
  with_server(() => {
    head = log_in("head")
    temple = add_copy(head, add_edition(head, "Derge", 2), "Temple")
    expect post_scan(anonymous(), temple, "1 front legible").status() == 401
    expect post_scan(sign_up("bo"), temple, "1 front legible").status() == 403
    expect post_scan(head, "unknown", "1 front legible").status() == 404
    for label in ["1a front legible", "1 top legible", "1 front faint"] {
      expect post_scan(head, temple, label).status() == 400
    }

    path = "/copies/{temple}/scans?leaf=1&side=front"
    expect head.call_with_bytes("POST", path, picture("")).status() == 400
    for body in ["", "<html>"] {
      expect head.call_with_bytes("POST", "{path}&legibility=legible", body).status() == 415
    }

    expect head.get("/copies/{temple}/scans").int_at("scans.size") == 0
  })
}

test "a scan of an unrecorded leaf waits for the librarian to record it" with scenarios {
  with_server(() => {
    head = log_in("head")
    edition = add_edition(head, "Derge", 2)
    temple = add_copy(head, edition, "Temple")
    expect post_scan(head, temple, "1.1 front legible").json_at("is_placed") == "false"
    _ = head.patch("/editions/{edition}", `{"numbering":{"irregular_leaves":["1.1"]}}`)
    expect head.get("/copies/{temple}/scans").json_at("scans.0.is_placed") == "true"
  })
}

test "a copy isn't deleted from under an upload" with scenarios {
  with_server(() => {
    head = log_in("head")
    temple = add_copy(head, add_edition(head, "Derge", 2), "Temple")
    statuses = simulate(
      only: [],
      () => tasks.all(
        () => post_scan(head, temple, "1 front legible").status(),
        () => head.delete("/copies/{temple}").status(),
      ),
    )
    expect statuses == (201, 409) or statuses == (404, 204)
  })
}

// This runs many times, with a crash, a power loss or a bad disk at each write in turn.
test "whatever fails, an accepted scan is kept and a retry doesn't save it twice" with scenarios {
  with_server(() => {
    head = log_in("head")
    temple = add_copy(head, add_edition(head, "Derge", 2), "Temple")
    labels = ["1 front legible", "1 back legible"]
    clients = [head.with_header("idempotency-key", "a"), head.with_header("idempotency-key", "b")]
    replies = simulate(() => tasks.map_index(2, i => post_scan(clients[i], temple, labels[i])))

    for i, reply in replies {
      expected = picture("{temple} {labels[i]}")
      if reply.end is :status(201) { expect head.get(reply.text_at("url")).bytes() == expected }
      expect head.get(post_scan(clients[i], temple, labels[i]).text_at("url")).bytes() == expected
    }

    expect head.get("/copies/{temple}/scans").int_at("scans.size") == 2
  })
}

test "only its volunteer or a librarian relabels or removes a scan" with scenarios {
  with_server(() => {
    head = log_in("head")
    (ann, bo) = (new_member(head, "ann", "volunteer"), new_member(head, "bo", "volunteer"))
    temple = add_copy(head, add_edition(head, "Derge", 2), "Temple")
    path = add_scan(ann, temple, "1 front legible").path
    expect bo.patch(path, `{"leaf":"2"}`).status() == 403 and bo.delete(path).status() == 403

    expect ann.patch(path, `{"leaf":"2","side":"back"}`).text_at("legibility") == "legible"
    expect head.patch(path, `{"legibility":"illegible"}`).status() == 200
    saved = bo.get("/copies/{temple}/scans")
    expect saved.text_at("scans.0.leaf") == "2" and saved.text_at("scans.0.side") == "back"
    expect saved.text_at("scans.0.legibility") == "illegible"
    expect bo.get("{path}/image").bytes() == picture("{temple} 1 front legible")

    expect ann.delete(path).status() == 204
    expect bo.get("{path}/image").status() == 404 and ann.delete(path).status() == 404
  })
}

// The removal has to land between a download's finding the row and its opening the file. With one
// reader that takes a rare order of the tasks, so this has a crowd of them.
test "a download that meets a removal gets the whole image or 404" with scenarios {
  with_server(() => {
    head = log_in("head")
    temple = add_copy(head, add_edition(head, "Derge", 2), "Temple")
    scan = add_scan(head, temple, "1 front legible")
    (images, removed) = simulate(
      only: [],
      () => tasks.all(
        () => tasks.map_index(30, _ => anonymous().get(scan.url)),
        () => head.delete(scan.path),
      ),
    )

    expect removed.status() == 204
    for image in images { expect image.status() == 404 or image.bytes() == scan.image }
  })
}

// The server library looks at a long upload's sender again after 30 s, and cuts it off with 504.
test "a volunteer who's dismissed during an upload is refused" with scenarios {
  (duration, status) = each((10s, 403), (50s, 504))
  with_server(() => {
    head = log_in("head")
    ann = new_member(head, "ann", "volunteer").with_slow_body(duration)
    temple = add_copy(head, add_edition(head, "Derge", 2), "Temple")
    (upload, dismissal) = tasks.all(
      () => post_scan(ann, temple, "1 front legible"),
      () => {
        wait(1s)
        appoint(head, "ann", "reader")
      },
    )

    expect dismissal.status() == 204
    expect upload.status() == status
    expect head.get("/copies/{temple}/scans").int_at("scans.size") == 0
  })
}

// Each correction is of another part of the label, so neither may undo the other.
test "whatever fails, two corrections at once keep the scan and each other" with scenarios {
  with_server(() => {
    head = log_in("head")
    ann = new_member(head, "ann", "volunteer")
    temple = add_copy(head, add_edition(head, "Derge", 2), "Temple")
    scan = add_scan(ann, temple, "1 front legible")
    (moved, marked) = simulate(
      () => tasks.all(
        () => ann.patch(scan.path, `{"leaf":"2","side":"back"}`),
        () => head.patch(scan.path, `{"legibility":"illegible"}`),
      )
    )

    saved = head.get("/copies/{temple}/scans")
    place = "{saved.text_at("scans.0.leaf")} {saved.text_at("scans.0.side")}"
    expect place == "2 back" or (place == "1 front" and moved.end is not :status(200))
    expect saved.text_at("scans.0.legibility") == "illegible" or marked.end is not :status(200)
    expect saved.int_at("scans.size") == 1
    expect head.get(scan.url).bytes() == scan.image
  })
}
