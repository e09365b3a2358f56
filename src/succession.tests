// What a start of the server does to the head librarian.
import server/members
import server/saved_state
import server/scenarios { power_loss, start }
import ./access { head_librarian_rank }
import ./main as server
import ./scenes {
  add_copy, add_edition, appoint, log_in, new_member, post_login, post_scan, roles, sign_up,
  start_with_head, with_server,
}
import ./state { database }

test "a start with a new name makes that account the only head" with scenarios {
  with_server(() => {
    head = log_in("head")
    _ = (new_member(head, "ann", "volunteer"), new_member(head, "bob", "librarian"), sign_up("cat"))
    start_with_head("tashi", "tashi password")
    tashi = log_in("tashi")
    expect roles(head) == "ann volunteer, bob librarian, head librarian, tashi head_librarian"
    expect appoint(head, "cat", "librarian").status() == 403
    expect appoint(head, "tashi", "reader").status() == 403
    expect appoint(tashi, "head", "reader").status() == 204

    // A head who was dismissed doesn't come back as a librarian at the next succession.
    start_with_head("yeshe", "yeshe password")
    expect roles(tashi) == "ann volunteer, bob librarian, tashi librarian, yeshe head_librarian"
  })
}

test "a start with a name that's taken, or with none, changes no role or password" with scenarios {
  name = each("tashi", "TASHI", "head", "Ann", "cat", "cat@example.com", "")
  with_server(() => {
    _ = (new_member(log_in("head"), "ann", "volunteer"), sign_up("cat"), sign_up("cat@example.com"))
    start_with_head("tashi", "tashi password")
    tashi = log_in("tashi")

    start_with_head(name, "another password")
    expect roles(tashi) == "ann volunteer, head librarian, tashi head_librarian"
    if name != "" {
      expect post_login(name, "another password").status() == 401
      expect post_login(name, "{name.lower_ascii()} password").status() == 200
    }
  })
}

test "a new head who can't be added displaces nobody, and can try again" with scenarios {
  with_server(() => {
    head = log_in("head")
    start_with_head("tashi", "short")
    expect roles(head) == "head head_librarian"

    start_with_head("tashi", "tashi password")
    expect roles(head) == "head librarian, tashi head_librarian"
  })
}

test "whatever fails during a start, there's just one head" with scenarios {
  with_server(() => {
    head = log_in("head")
    simulate(() => start_with_head("tashi", "tashi password"))
    power_loss()
    start_with_head("head", "head password")
    expect roles(head) is "head head_librarian" | "head librarian, tashi head_librarian"

    start_with_head("tashi", "tashi password")
    expect roles(head) == "head librarian, tashi head_librarian"
  })
}

// This first adds a head as the server used to, without displacing any other.
fn main() -> u8 {
  with saved_state.Store = database.open() {
    members.add_admin_from_env("OLD_NAME", "OLD_PASSWORD", database, role: head_librarian_rank)
  }

  server.main()
}

test "data that has two heads keeps both until a start with a new name" with scenarios {
  scenarios.run(main, settings: ["OLD_NAME=pema", "OLD_PASSWORD=pema password"], () => {
    start(["OLD_NAME=yeshe", "OLD_PASSWORD=yeshe password"])
    pema = log_in("pema")
    expect roles(pema) == "pema head_librarian, yeshe head_librarian"

    start_with_head("yeshe", "yeshe password")
    expect roles(pema) == "pema head_librarian, yeshe head_librarian"
    expect appoint(pema, "yeshe", "reader").status() == 403

    start_with_head("tashi", "tashi password")
    expect roles(pema) == "pema librarian, tashi head_librarian, yeshe librarian"
  })
}

test "a replaced head can't remove a volunteer's scan" with scenarios {
  with_server(() => {
    head = log_in("head")
    temple = add_copy(head, add_edition(head, "Derge", 1), "Temple")
    image =
      post_scan(new_member(head, "ann", "volunteer"), temple, "1 front legible").text_at("url")

    start_with_head("tashi", "tashi password")
    for thief in [head, log_in("head")] {
      expect thief.delete(image.trim_suffix("/image")).status() == 403
    }

    expect head.get(image).status() == 200
  })
}
