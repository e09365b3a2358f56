// A library of scanned scripture leaves. README.md describes the routes, and NOTES.md the rules.

import cores
import settings
import system
import server/attachments
import server/auth
import server/config
import server/http
import server/members
import server/saved_state
import ./access { Role }
import ./accounts
import ./copies
import ./editions
import ./pages
import ./publications
import ./readings
import ./rescans
import ./scans
import ./state { database }
import ./uploads

// For this long, a repeat under an `idempotency-key` gets its first reply.
const days_to_keep_keys = 30

fn add_routes(edit router: http.Router<Text>) {
  accounts.add_routes(edit router)
  editions.add_routes(edit router)
  copies.add_routes(edit router)
  scans.add_routes(edit router)
  uploads.add_routes(edit router)

  // These look at all of an edition's scans, which can take half a second. Other requests are
  // served meanwhile, though other changes wait for a new publication. `slow` wouldn't do in place
  // of `cpu`, since it lets a request pass its limit only inside `database.read`, and not as its
  // reply is written.
  router.with(http.Options { cpu: 10s }, group => {
    readings.add_routes(edit group)
    rescans.add_routes(edit group)
    publications.add_routes(edit group)
    pages.add_routes(edit group)
  })

  router.health("/healthz", () => true)
}

fn sign_in(request: http.SignInRequest) -> auth.SignIn<Text> {
  members.identify_caller(request, database.members())
}

pub fn main() {
  system.private_file_modes()  // so that this machine's other users can't read what it saves
  host = settings.host("HOST") else "127.0.0.1"
  port = settings.port("PORT") else 8080
  http_config = http.Config {
    max_body: 65_536,
    staff_role: Role.librarian.rank,
    logged_params: ["id", "scan_id"],
  }

  // One copy's scans can take many gigabytes. What limits them is the rule on their number.
  // The library's own count won't do, since a file stays with its first owner when its scan moves.
  files = attachments.Options {
    max_bytes_per_owner: system.no_limit,
    max_files_per_owner: system.no_limit,
  }

  // The library's limit on a caller's keys is meant for one day's, but counts all that are kept. So
  // it grows with the days, and has one to spare for keys that have expired and aren't yet removed.
  keys_per_day = saved_state.Options {}.max_idempotency_keys_per_caller
  options = saved_state.Options {
    files,
    idempotency_key_ttl: 24h * days_to_keep_keys,
    max_idempotency_keys_per_caller: keys_per_day * (days_to_keep_keys + 1),
  }

  // Check the settings first, since opening the data may upgrade it, and that can't be undone.
  http_config.validate(host)
  with saved_state.Store = database.open(options) {
    accounts.add_head_librarian()
    cores.each(config.core_count(port), _ => {
      http.serve(
        host,
        port,
        http_config,
        sign_in,
        http.coded_errors,
        add_routes,
        store: database.upkeep(),
      )
    })
  }
}
