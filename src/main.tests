// Tests of the whole server, which find each route by themselves.
import tasks
import server/access_test { Customer }
import server/request_search
import server/scenarios { anonymous }
import ./scenes {
  add_copy, add_edition, add_scan, log_in, new_member, post_password, post_publication, post_scan,
  sign_up, with_server,
}

fn set_up_customer(name: Str) -> Customer {
  head = log_in("head")
  (volunteer, newcomer) = (new_member(head, name, "volunteer"), sign_up("{name}-reader"))

  // This keeps the same password, so that the search can replay the request and have it succeed.
  password = "{name}-reader password"
  reader = newcomer.with_login(post_password(newcomer, password, password))
  edition = add_edition(head, name, 6)

  // This is a correction, so that the search has one to replay.
  irregular = `{"numbering":{"irregular_leaves":["1.1","2-3"],"skipped_numbers":[4,5]}}`
  _ = head.patch("/editions/{edition}", irregular)
  _ = post_scan(volunteer, add_copy(head, edition, name), "1 front legible")

  // These are of another edition, so that the search can still change the first.
  published = add_edition(head, name, 1)
  printing = add_copy(head, published, name)
  _ = post_scan(volunteer, printing, "1 back illegible")
  _ = post_publication(head, name, "copy_id", printing)
  _ = post_publication(head, name, "edition_id", published)
  Customer {
    people: [volunteer, reader],
    refused: [(reader, "POST PATCH DELETE /copies/*")],
    staff: [head],
    staff_only: [
      "GET PUT /roles",
      "POST PATCH DELETE /editions/*",
      "POST /copies",
      "GET /copies/:id/uploads",
      "PATCH DELETE /copies/:id",
      "POST DELETE /publications/*",
    ],
  }
}

// Anyone may read the whole library, so what this tests is the roles.
test "each route refuses those who may not use it" with scenarios {
  set_time_limit(5m)
  access_test.run(with_server, set_up_customer, [:shared("/*"), :shared_reply("GET /*")])
}

// This sends thousands of generated requests, and fails if one breaks a rule of the state, causes
// a panic or gets a 500.
test "no sequence of requests breaks a rule" (seed: request_search.Seed) with scenarios {
  request_search.run(with_server, seed, set_up_customer)
}

// A handler that finds something and then comes back for the rest of it may find that it's gone.
test "no read fails because what it's reading is being removed" with scenarios {
  with_server(() => {
    head = log_in("head")
    derge = add_edition(head, "Derge", 2)
    temple = add_copy(head, derge, "Temple")
    scan = add_scan(head, temple, "1 front legible")
    owners: List<Text> = [scan.path, "/copies/{temple}", "/editions/{derge}"]
    reads = ["", "/scans", "/reading", "/reading/page", "/rescans"].map(
      rest => "/copies/{temple}{rest}"
    )
      + ["", "/copies", "/reading", "/reading/page", "/publications"].map(
        rest => "/editions/{derge}{rest}"
      )
      + [scan.url]
    path = reads[each(0..11)]
    (statuses, removals) = simulate(
      only: [],
      () => tasks.all(
        () => tasks.map_index(30, _ => anonymous().get(path).status()),
        () => owners.map(owner => head.delete(owner).status()),
      ),
    )

    expect removals == [204, 204, 204]
    for status in statuses { expect status == 200 or status == 404 }
  })
}

test "the health check needs no token" with scenarios {
  with_server(() => { expect anonymous().get("/healthz").status() == 200 })
}
