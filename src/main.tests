// Tests of the whole server, which find each route by themselves.
import server/access_test { Customer }
import server/request_search
import server/scenarios
import ./scenes { add_copy, add_edition, log_in, new_member, post_scan, sign_up, with_server }

fn set_up_customer(name: Str) -> Customer {
  head = log_in("head")
  (volunteer, reader) = (new_member(head, name, "volunteer"), sign_up("{name}-reader"))
  edition = add_edition(head, name, 6)
  irregular = `{"numbering":{"irregular_leaves":["1.1","2-3"],"skipped_numbers":[4,5]}}`
  _ = head.patch("/editions/{edition}", irregular)
  _ = post_scan(volunteer, add_copy(head, edition, name), "1 front legible")
  Customer {
    people: [volunteer, reader],
    refused: [(reader, "POST PATCH DELETE /copies/*")],
    staff: [head],
    staff_only: [
      "PUT /roles",
      "POST PATCH DELETE /editions/*",
      "POST /copies",
      "PATCH DELETE /copies/:id",
    ],
  }
}

// Anyone may read the whole library, so what this tests is the roles.
test "each route refuses those who may not use it" with scenarios {
  set_time_limit(5m)
  access_test.run(with_server, set_up_customer, [:shared("/*"), :shared_reply("GET /*")])
}

// This sends thousands of generated requests, and fails if one breaks a rule in state.stet, causes
// a panic or gets a 500.
test "no sequence of requests breaks a rule" (seed: request_search.Seed) with scenarios {
  request_search.run(with_server, seed, set_up_customer)
}
