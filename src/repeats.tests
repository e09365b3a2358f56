// A request that's repeated under its `idempotency-key` isn't done again.
import server/scenarios { wait }
import ./scenes { add_copy, add_edition, log_in, post_publication, post_scan, with_server }

test "a repeat on the next day neither publishes again nor displaces a rescan" with scenarios {
  with_server(() => {
    head = log_in("head")
    derge = add_edition(head, "Derge", 1)
    temple = add_copy(head, derge, "Temple")
    (uploader, publisher) =
      (head.with_header("idempotency-key", "a"), head.with_header("idempotency-key", "b"))
    upload = post_scan(uploader, temple, "1 front legible")
    rescan = post_scan(head, temple, "1 front legible").text_at("url")
    published = post_publication(publisher, "Winter retreat", "copy_id", temple)

    wait(25h)
    expect post_scan(uploader, temple, "1 front legible").body == upload.body
    expect post_publication(publisher, "Winter retreat", "copy_id", temple).body == published.body
    expect head.get("/copies/{temple}/reading").text_at("sides.0.scan.url").starts_with(rescan)
    expect head.get("/editions/{derge}/publications").int_at("publications.size") == 1
  })
}
