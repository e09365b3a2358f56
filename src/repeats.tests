// A request that's repeated under its `idempotency-key` isn't done again.
import server/scenarios { Reply, TestClient, day, kill, power_loss, send_sigterm, start, wait }
import ./scenes {
  add_copy, add_edition, add_scan, appoint, log_in, move_scan, new_member, picture, post_password,
  post_publication, post_scan, scan_path, with_server,
}

test "a repeat days later neither publishes again nor displaces a rescan" with scenarios {
  with_server(() => {
    head = log_in("head")
    ann = new_member(head, "ann", "volunteer")
    derge = add_edition(head, "Derge", 1)
    temple = add_copy(head, derge, "Temple")
    (uploader, publisher) =
      (ann.with_header("idempotency-key", "a"), head.with_header("idempotency-key", "b"))
    upload = post_scan(uploader, temple, "1 front legible")
    rescan = add_scan(ann, temple, "1 front legible", picture("a rescan"))
    published = post_publication(publisher, "Winter retreat", "copy_id", temple)

    // These are the next day, and the 29th with a restart. The tokens are the same throughout.
    for (pause, restarts) in [(25h, false), (day * 29 - 25h, true)] {
      wait(pause)
      if restarts { start([]) }
      repeats = [
        post_scan(uploader, temple, "1 front legible"),
        post_publication(publisher, "Winter retreat", "copy_id", temple),
      ]
      expect repeats.map(reply => reply.status()) == [201, 201]
      expect repeats[0].body == upload.body and repeats[1].body == published.body

      chosen = head.get("/copies/{temple}/reading").text_at("sides.0.scan.url")
      expect chosen.starts_with(rescan.url) and head.get(chosen).bytes() == rescan.image
      expect head.get("/copies/{temple}/scans").int_at("scans.size") == 2
      expect head.get("/editions/{derge}/publications").int_at("publications.size") == 1
    }
  })
}

// Makes each kind of change to the library under a key of its own, and returns the replies. Later
// ones undo earlier ones, so any that's done again gets another reply or leaves something behind.
fn send_batch(head: TestClient) -> List<(Int, Text)> {
  var replies = List<Reply>()
  keys = List.filled_by(12, i => head.with_header("idempotency-key", "key {i}"))
  derge = add_edition(keys[0], "Derge", 1)
  (temple, gift) = (add_copy(keys[1], derge, "Temple"), add_copy(keys[2], derge, "Gift"))
  replies.push(post_scan(keys[3], temple, "1 front legible"))
  scan_id = replies[0].text_at("id")
  replies.push(post_publication(keys[4], "Winter retreat", "copy_id", temple))
  replies.push(keys[5].delete("/publications/{replies[1].text_at("id")}"))
  replies.push(move_scan(keys[6], scan_path(temple, scan_id), gift))
  replies.push(keys[7].delete(scan_path(gift, scan_id)))
  replies.push(keys[8].patch("/copies/{gift}", `{"name":"Hermitage"}`))
  replies.push(keys[9].patch("/editions/{derge}", `{"title":"Diamond Sutra"}`))
  for at, id in [temple, gift] { replies.push(keys[10 + at].delete("/copies/{id}")) }
  expect head.get("/editions").int_at("editions.size") == 1
  expect head.get("/editions/{derge}/copies").int_at("copies.size") == 0
  expect head.get("/editions/{derge}/publications").int_at("publications.size") == 0
  replies.map(reply => (reply.status(), copy reply.body))
}

type Hours = Int where 0 <= it <= 240
type Stop = sigterm | crash | outage

// The server may be down for the pause.
data Pause { hours: Hours, stop: Stop? }

fn pass(time: Duration, stop: Stop?) {
  match stop {
    none => return wait(time, jumps: 10)
    some(:sigterm) => send_sigterm()
    some(:crash) => kill()
    some(:outage) => power_loss()
  }

  wait(time, jumps: 1)
  start([])
}

test "for 30 days, every repeat gets its first reply and changes nothing" (
  pauses: [Pause; 2],
  last_stop: Stop?,
) with scenarios {
  set_time_limit(120s)
  with_server(() => {
    deadline = Clock.now() + day * 30
    first = send_batch(log_in("head"))
    expect first.all(((status, _)) => status is 200 | 201 | 204)
    for pause in pauses {
      pass(1h * pause.hours, pause.stop)
      expect send_batch(log_in("head")) == first
    }

    pass(deadline - 10s - Clock.now(), last_stop)
    expect send_batch(log_in("head")) == first
  })
}

test "a repeat isn't done again after a new password or a dismissal" with scenarios {
  is_dismissed = each(false, true)
  with_server(() => {
    head = log_in("head")
    derge = add_edition(head, "Derge", 1)
    temple = add_copy(head, derge, "Temple")
    _ = new_member(head, "bob", "librarian")
    statuses = List.filled_by(2, _ => {
      client = log_in("bob")
      replies = [
        post_scan(client.with_header("idempotency-key", "a"), temple, "1 front legible"),
        post_publication(client.with_header("idempotency-key", "b"), "A class", "copy_id", temple),
      ]
      if is_dismissed {
        for role in ["reader", "librarian"] { expect appoint(head, "bob", role).status() == 204 }
      } else {
        expect post_password(client, "bob password", "bob password").status() == 200
      }

      wait(day * 7, jumps: 10)
      replies.map(reply => reply.status())
    })

    expect statuses == [[201, 201], [201, 201]]
    expect head.get("/copies/{temple}/scans").int_at("scans.size") == 1
    expect head.get("/editions/{derge}/publications").int_at("publications.size") == 1
  })
}
