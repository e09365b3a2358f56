import server/scenarios { anonymous }
import ./scenes {
  add_copy, add_edition, log_in, picture, post_publication, post_scan, publish_copy, with_server,
}
import ./shown { open_page }

test "a page has every side in order, with its marks and its picture" with scenarios {
  with_server(() => {
    head = log_in("head")
    derge = add_edition(head, "Derge", 3, irregular: ["2-3", "1.1"])
    (temple, hermitage) = (add_copy(head, derge, "Temple"), add_copy(head, derge, "Hermitage"))
    scans = [
      (temple, "1 front legible"),
      (hermitage, "1 back legible"),
      (hermitage, "1.1 front illegible"),
      (temple, "3 back illegible"),
    ]
    for (copy_id, label) in scans { _ = post_scan(head, copy_id, label) }
    (path, note) = each(
      ("/publications/{publish_copy(head, temple)}/page", "Published as Winter retreat"),
      (
        "/copies/{temple}/reading/page",
        "This is a live reading. It may change as scans are added or corrected.",
      ),
    )

    shown = open_page(path)
    expect shown.top == [
      "Heart Sutra",
      "Blocks: Derge",
      "Main copy: Temple",
      "2 switches",
      "2 substitutes",
      "2 illegible sides",
      "2 gaps",
      note,
      "Go to a gap",
      "1.1 back",
      "2-3 front",
      "Go to an illegible side",
      "1.1 front",
      "2-3 back",
    ]
    expect shown.links == ["#leaf-1.1-back", "#leaf-2-3-front", "#leaf-1.1-front", "#leaf-2-3-back"]
    expect shown.sides.map(side => "{side.id}: {side.words}") == [
      "leaf-1-front: Leaf 1 front",
      "leaf-1-back: Leaf 1 back Substitute from Hermitage",
      "leaf-1.1-front: Leaf 1.1 front Substitute from Hermitage Illegible",
      "leaf-1.1-back: Leaf 1.1 back Missing",
      "leaf-2-3-front: Leaf 2-3 front Missing",
      "leaf-2-3-back: Leaf 2-3 back Illegible",
    ]
    expect shown.sides.flat_map(side => side.pictures).map(url => copy anonymous().get(url).bytes())
      == scans.map(((copy_id, label)) => picture("{copy_id} {label}"))
  })
}

test "a page with nothing scanned has no main copy, and an unknown one isn't found" with scenarios {
  with_server(() => {
    shown = open_page("/editions/{add_edition(log_in("head"), "Derge", 1)}/reading/page")
    expect shown.top[..6] == [
      "Heart Sutra", "Blocks: Derge", "0 switches", "0 substitutes", "0 illegible sides", "2 gaps",
    ]
    expect shown.top[6].contains("may change")
    for path in ["/publications/unknown", "/copies/unknown/reading", "/editions/unknown/reading"] {
      expect anonymous().get("{path}/page").status() == 404
    }
  })
}

test "a publication's page says how many sides are improvable" with scenarios {
  with_server(() => {
    head = log_in("head")
    temple = add_copy(head, add_edition(head, "Derge", 1), "Temple")
    path = "/publications/{publish_copy(head, temple)}/page"
    expect not anonymous().get(path).contains("improvable")
    _ = post_scan(head, temple, "1 front legible")
    expect open_page(path).top.any(line => line.starts_with("1 side is improvable."))
    _ = post_scan(head, temple, "1 back legible")
    expect open_page(path).top.any(line => line.starts_with("2 sides are improvable."))
    expect open_page(path).sides.all(side => side.pictures.is_empty())
  })
}

test "titles and names appear as they were typed" with scenarios {
  typed = each("<b>རི་ཁྲོད</b>", `"a" & 'b'  &amp;`, "</title><script>alert(1)</script>", "<!--")
  with_server(() => {
    head = log_in("head")
    edition = add_edition(head, typed, 1, title: typed)
    (main, other) = (add_copy(head, edition, "{typed}1"), add_copy(head, edition, "{typed}2"))
    _ = post_scan(head, other, "1 front legible")
    id = post_publication(head, typed, "copy_id", main).text_at("id")

    shown = open_page("/publications/{id}/page")
    expect shown.top[..3] == [typed, "Blocks: {typed}", "Main copy: {typed}1"]
    expect shown.top.has("Published as {typed}")
    expect shown.sides[0].words == "Leaf 1 front Substitute from {typed}2"
  })
}
