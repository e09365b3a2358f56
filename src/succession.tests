// What a start of the server does to the head librarian.
import server/members
import server/saved_state
import server/scenarios { TestClient, power_loss, start }
import ./access { Role, head_librarian_rank }
import ./main as server
import ./scenes {
  add_copy, add_edition, add_scan, appoint, log_in, new_member, post_edition, post_login, post_scan,
  publish_copy, roles, sign_up, start_with_head, with_server,
}
import ./state { database }

test "a start with a new name makes that account the only head" with scenarios {
  with_server(() => {
    head = log_in("head")
    bob = new_member(head, "bob", "librarian")
    _ = (new_member(bob, "ann", "volunteer"), sign_up("cat"))
    start_with_head("ann", "another password")
    expect roles(bob) == "ann volunteer, bob librarian, head head_librarian"
    expect post_login("ann", "another password").status() == 401

    start_with_head("tashi", "tashi password")
    expect roles(log_in("tashi")) == "ann volunteer, bob librarian, tashi head_librarian"
    expect appoint(head, "cat", "librarian").status() == 403
    for name in ["bob", "tashi"] { expect appoint(head, name, "reader").status() == 403 }

    // The earlier head's name is no longer a new one.
    start_with_head("head", "head password")
    expect roles(bob) == "ann volunteer, bob librarian, tashi head_librarian"
    expect post_edition(head, "Derge", 1).status() == 403

    start_with_head("yeshe", "yeshe password")
    expect roles(log_in("yeshe")) == "ann volunteer, bob librarian, yeshe head_librarian"
  })
}

test "a start with a name that's taken, or with none, changes no role or password" with scenarios {
  name = each("tashi", "TASHI", "head", "Ann", "cat", "cat@example.com", "")
  with_server(() => {
    _ = (new_member(log_in("head"), "ann", "volunteer"), sign_up("cat"), sign_up("cat@example.com"))
    start_with_head("tashi", "tashi password")
    tashi = log_in("tashi")

    start_with_head(name, "another password")
    expect roles(tashi) == "ann volunteer, tashi head_librarian"
    if name != "" {
      expect post_login(name, "another password").status() == 401
      expect post_login(name, "{name.lower_ascii()} password").status() == 200
    }
  })
}

test "a new head who can't be added displaces nobody, and can try again" with scenarios {
  with_server(() => {
    head = log_in("head")
    start_with_head("tashi", "short")
    expect roles(head) == "head head_librarian"

    start_with_head("tashi", "tashi password")
    expect roles(log_in("tashi")) == "tashi head_librarian"
  })
}

test "whatever fails during a start, there's just one head" with scenarios {
  with_server(() => {
    head = log_in("head")
    simulate(() => start_with_head("tashi", "tashi password"))
    power_loss()
    start_with_head("head", "head password")
    if post_login("tashi", "tashi password").status() == 200 {
      expect roles(log_in("tashi")) == "tashi head_librarian"
    } else {
      expect roles(head) == "head head_librarian"
    }

    start_with_head("tashi", "tashi password")
    expect roles(log_in("tashi")) == "tashi head_librarian"
  })
}

// This first adds a head as the server used to, without displacing any other.
fn main() -> u8 {
  with saved_state.Store = database.open() {
    members.add_admin_from_env("OLD_NAME", "OLD_PASSWORD", database, role: head_librarian_rank)
  }

  server.main()
}

test "data that has two heads keeps both until a start with a new name" with scenarios {
  scenarios.run(main, settings: ["OLD_NAME=pema", "OLD_PASSWORD=pema password"], () => {
    start(["OLD_NAME=yeshe", "OLD_PASSWORD=yeshe password"])
    pema = log_in("pema")
    expect roles(pema) == "pema head_librarian, yeshe head_librarian"

    start_with_head("yeshe", "yeshe password")
    expect roles(pema) == "pema head_librarian, yeshe head_librarian"
    expect appoint(pema, "yeshe", "reader").status() == 403

    start_with_head("tashi", "tashi password")
    expect roles(log_in("tashi")) == "tashi head_librarian"
  })
}

test "a replaced head can't remove a scan or a publication, unless they're appointed again"
    with scenarios {
  with_server(() => {
    head = log_in("head")
    temple = add_copy(head, add_edition(head, "Derge", 1), "Temple")
    ann = new_member(head, "ann", "volunteer")
    publication = "/publications/{publish_copy(head, temple)}"
    scans = [ann, head].map(by => add_scan(by, temple, "1 front legible"))

    start_with_head("tashi", "tashi password")
    for thief in [head, log_in("head")] {
      for scan in scans { expect thief.delete(scan.path).status() == 403 }
      expect thief.delete(publication).status() == 403
    }

    for scan in scans { expect head.get(scan.url).status() == 200 }

    expect appoint(log_in("tashi"), "head", "librarian").status() == 204
    expect head.delete(scans[0].path).status() == 204
  })
}

// ## Any history of starts and appointments

type Person = head | ann | bob
type Step = start_as(Person) | appoint(by: Person, whom: Person, role: Role)
type Steps = List<Step> where it.size <= 8

// `client` has the token from when the account was made.
data Account { client: TestClient, role: Text }

// Only those whose `role` allows it can upload, see the roles or get at the volunteer's scan.
fn check_rights(accounts: Map<Text, Account>, copy_id: Str, scan_path: Str) {
  listed = accounts.filter((_, it) => it.role != "reader").map((name, it) => "{name} {it.role}")
  for name, account in accounts {
    is_librarian = account.role.ends_with("librarian")
    for client in [account.client, log_in(name)] {
      if is_librarian {
        expect roles(client) == (listed + ["zoe volunteer"]).sorted().join(", ")
      }

      expect client.patch(scan_path, `{"side":"back"}`).status()
        == if is_librarian { 200 } else { 403 }
      expect post_scan(client, copy_id, "1 front legible").status()
        == if account.role == "reader" { 403 } else { 201 }
    }
  }
}

fn follow_steps(steps: [Step]) {
  head = log_in("head")
  temple = add_copy(head, add_edition(head, "Derge", 1), "Temple")
  scan = add_scan(new_member(head, "zoe", "volunteer"), temple, "1 front legible")
  var accounts = Map<Text, Account>()
  accounts["head"] = Account { client: head, role: "head_librarian" }
  for step in steps {
    match step {
      :start_as(person) => {
        start_with_head(person.name, "{person.name} password")
        if not accounts.has(person.name) {
          for _, edit account in accounts {
            if account.role == "head_librarian" { account.role = "reader" }
          }

          accounts[person.name] = Account { client: log_in(person.name), role: "head_librarian" }
        }
      }
      :appoint(by, whom, role) => {
        client = accounts.get(by.name)?.client else continue
        if not accounts.has(whom.name) {
          accounts[whom.name] = Account { client: sign_up(whom.name), role: "reader" }
        }

        if appoint(client, whom.name, role.name).status() == 204 {
          accounts[whom.name].role = role.name
        }
      }
    }

    check_rights(accounts, temple, scan.path)
  }

  expect head.get("/copies/{temple}/scans").text_at("scans.0.url") == scan.url
}

test "after any starts, only the newest head and those who were appointed have rights" (
  steps: Steps,
) with scenarios {
  set_time_limit(120s)
  with_server(() => follow_steps(steps))
}

test "an earlier head who is appointed again keeps that role at the next start" with scenarios {
  role = each(Role.all)
  with_server(() => follow_steps([:start_as(:ann), :appoint(:ann, :head, role), :start_as(:bob)]))
}
