# Scripture Leaf Scan Library

An HTTP service that orders scans of loose scripture leaves, finds missing sides and assembles a reading copy from several printings of the same blocks.

An **edition** is one volume as it was carved on one set of blocks, and has the leaf numbering. A **copy** is one stack of leaves printed from those blocks. A **scan** is a picture of one side of one of a copy's leaves. A **publication** is a reading that a librarian has fixed, so that it stays the same as more scans come in.

## Running it

    stet build
    LIBRARIAN_NAME=pema LIBRARIAN_PASSWORD='a long password' tmp/main

That creates the head librarian's account, listens on 127.0.0.1:8080 (`HOST`, `PORT`) and keeps its data in data/ (`DATA`). With any JPEG as leaf.jpg:

    S=127.0.0.1:8080
    field() { python3 -c "import json, sys; print(json.load(sys.stdin)['$1'])"; }

    # The librarian records an edition and a copy, and appoints a volunteer who has signed up.
    PEMA="Authorization: Bearer $(curl -s $S/login --json '{"name": "pema", "password": "a long password"}' | field token)"
    EDITION=$(curl -s $S/editions -H "$PEMA" --json '{"title": "Heart Sutra", "blocks": "Derge",
      "numbering": {"last_leaf": 4, "irregular_leaves": ["1.1", "2-3"]}}' | field id)
    COPY=$(curl -s $S/copies -H "$PEMA" --json "{\"edition_id\": \"$EDITION\", \"name\": \"Temple\"}" | field id)
    ANN="Authorization: Bearer $(curl -s $S/join --json '{"name": "ann", "password": "another password"}' | field token)"
    curl -s -X PUT $S/roles -H "$PEMA" --json '{"name": "ann", "role": "volunteer"}'

    # The volunteer uploads a scan, and sees what's left. Anyone can read.
    curl -s "$S/copies/$COPY/scans?leaf=2-3&side=front&legibility=legible" -H "$ANN" --data-binary @leaf.jpg
    curl -s $S/copies/$COPY/rescans
    curl -s $S/copies/$COPY/reading

## Moving a scan that went to the wrong copy

Its volunteer or a librarian sends the right copy's id, alone or with any of `leaf`, `side` and `legibility`. That copy may be of another edition. Here a scan of Hermitage was sent to Temple:

    HERMITAGE=$(curl -s $S/copies -H "$PEMA" --json "{\"edition_id\": \"$EDITION\", \"name\": \"Hermitage\"}" | field id)
    SCAN=$(curl -s "$S/copies/$COPY/scans?leaf=1&side=front&legibility=legible" -H "$ANN" --data-binary @leaf.jpg | field id)
    curl -s -X PATCH $S/copies/$COPY/scans/$SCAN -H "$ANN" --json "{\"copy_id\": \"$HERMITAGE\"}"

The reply has its new `url`, and the old one gets 404. It keeps its `id`, its picture, its uploader and its age, so it doesn't take the place of an equally legible scan that was uploaded to that copy later. An unknown `copy_id` gets 400. A copy that already has 10,000 scans gets 409, and so does a scan that a publication uses. A request that's refused changes neither the copy nor the label.

## Publishing a reading

A live reading changes as scans come in. Check it in a browser, and then publish it, to give that same one to a class:

    echo "http://$S/copies/$COPY/reading/page"
    PUBLICATION=$(curl -s $S/publications -H "$PEMA" --json "{\"title\": \"Winter retreat\", \"copy_id\": \"$COPY\"}" | field id)
    echo "http://$S/publications/$PUBLICATION/page"

Anyone can open that address, and adding `#leaf-2-3-front` opens it at that side. A publication is of the reading at the moment that it's made, so look through its own page before you give it out. Send `edition_id` in place of `copy_id` for the reading with the fewest switches.

Its `improvable` counts the sides that are a gap where the edition now has a scan, or illegible where it now has a legible one. When that's worth it, publish again. A renamed copy shows its new name, and nothing else in its `reading` changes.

Until it's withdrawn, these get 409 with its id in the message: removing, relabeling or moving a scan that it uses, moving or deleting its main copy or one that supplies it, changing its edition's leaves, and deleting its edition. To withdraw it, which removes no scan:

    curl -s -X DELETE $S/publications/$PUBLICATION -H "$PEMA"

## If the head librarian's password is lost or leaked

Start the server on the same data with a name that no account has:

    LIBRARIAN_NAME=tashi LIBRARIAN_PASSWORD='a new long password' tmp/main

1. Log in as tashi, and see that `GET /roles` has tashi as the only `head_librarian`. If it doesn't, the name was taken or the password was refused, and nothing has changed, so start again with another.
2. Those whom an earlier head appointed keep their roles. Dismiss anyone in `GET /roles` whom you don't know, by giving them the role `reader`, since a thief may have appointed them.
3. Every earlier head is now a reader, whose scans stay. You can appoint them again, but their password and tokens still sign in, so after a leak have them change it first with `POST /password`.

A head who can still log in may instead change a leaked password with `POST /password`, and then do step 2. A start with a name that an account already has, or with none, changes no role and no password.

## Routes

| Route | Who | What |
|-|-|-|
| `POST /join`, `/login`, `/logout` | anyone | `name` and `password` get a bearer `token` |
| `POST /password` | anyone who's signed in | `old_password` and `new_password` get a new `token`. The old password and all of the account's earlier tokens stop working |
| `GET /roles` | librarian | `members`: the `name` and `role` of every account above a reader, sorted by name. The role is `volunteer`, `librarian` or `head_librarian` |
| `PUT /roles` | librarian | `name`, and `role`: `reader`, `volunteer` or `librarian`. Only a head librarian appoints a librarian |
| `GET /editions` | anyone | 200 at a time. Pass a page's `next` as `?from=` |
| `GET /editions/:id` | anyone | The edition, with its `leaves` in order |
| `POST /editions`, `PATCH` or `DELETE /editions/:id` | librarian | `title`, `blocks`, `numbering` |
| `GET /editions/:id/copies`, `/copies/:id` | anyone | |
| `POST /copies`, `PATCH` or `DELETE /copies/:id` | librarian | `edition_id`, `name` |
| `POST /copies/:id/scans?leaf=&side=&legibility=` | volunteer | The body is a JPEG, PNG or WebP. `side` is `front` or `back`, and `legibility` is `legible` or `illegible`. An `idempotency-key` header makes a retry safe for 30 days |
| `PATCH` or `DELETE /copies/:id/scans/:scan_id` | its volunteer, or a librarian | `leaf`, `side`, `legibility`, and `copy_id` to move it |
| `GET /copies/:id/scans`, `/copies/:id/scans/:scan_id/image` | anyone | The copy's scans, or one's picture. `?file_name=` names the download |
| `GET /copies/:id/uploads` | librarian | The copy's `scans`, each also with `uploaded_by`, the name of the account that sent it |
| `GET /copies/:id/reading` | anyone | That copy, with its damaged places filled from others |
| `GET /editions/:id/reading` | anyone | The reading with the fewest switches, from whichever copies |
| `POST /publications` | librarian | `title`, and one of `copy_id` and `edition_id`. An edition can have 20 |
| `GET /publications/:id` | anyone | Its `id`, `title`, `edition_id`, `improvable` and `reading` |
| `GET /editions/:id/publications` | anyone | The `id` and `title` of each of its `publications`, oldest first |
| `DELETE /publications/:id` | librarian | Withdraws it |
| `GET /publications/:id/page`, `/copies/:id/reading/page`, `/editions/:id/reading/page` | anyone | That reading as a web page, to read or print |
| `GET /copies/:id/rescans` | anyone | The sides that are `missing` or `illegible`. One `is_urgent` if no copy has it legibly. Also the copy's `unplaced_scans` and `clashing_scans`, oldest first |

A **copy's name** needs a letter or a digit, in any script, or it gets 400. It gets 409 `name_taken` if another copy of that edition has it, ignoring spaces at either end. Both apply to recording, renaming and moving a copy. Names that only look alike aren't caught, nor those that differ only in case. A copy from before these rules keeps its name, and a `PATCH` that changes neither its name nor its edition is accepted.

A change to the library that's **repeated** by the same account under the same `idempotency-key` header gets its first reply, and isn't done again. That lasts for 30 days after the first request, across restarts, and then it may count as new. An account can have 3,100,000 keys at once, which is over 100,000 a day. Keys are kept in memory with their replies, at about 500 bytes for an upload and up to 1 MiB for a publication, so a server that's short of memory may refuse writes with 507.

A **numbering** runs from `first_leaf` (1 if it's left out) to `last_leaf`. In `irregular_leaves`, `"12.1"` is the first leaf inserted after 12, and `"12-13"` is one leaf that bears both numbers. A second leaf that's numbered 12 is `"12.1"` too, and a plain `"12"` there gets 400. `skipped_numbers` are on no leaf.

A scan **clashes** when it's labeled with one number of a leaf that bears several, and its copy has a scan of the same side labeled with another of them, however legible either is. A reading uses only one of those, so look at a copy's `clashing_scans`. If they're of two leaves, correct the numbering. If they're of one, relabel them with its whole label, such as `"12-13"`, which never clashes.

A **reading** has its `main_copy`, counts of `switches`, `substitutes`, `illegible` sides and `gaps`, and its `sides` in order. Each side has a `leaf`, a `side` and a `source`, which is `main`, `substitute` or `gap`. Unless it's a gap, its `scan` has `from_copy`, `legibility`, a `url` to download and the `file_name` that a browser or `curl -OJ` saves it under. Those names sort in reading order, and identify substitutes.

**Volunteers are trusted.** They have no quota, and a picture isn't checked past its first bytes, so a broken file that's labeled legible takes the place of an earlier, good scan in a reading. The copy's list of uploads says who sent it. Removing the broken scan, or relabeling it illegible, brings the earlier one back. A publication that uses it has to be withdrawn first.

## What's proved

Most of these proofs are about the code that works out a reply or a change. It's only tested that a route gives that code what the request asked for, and then saves or sends its answer. The rules under "Every route's changes", and those that protect a stored publication, go further: they're proved of whatever is saved.

**The numbering**
- The check of a numbering passes exactly when it's sound: it runs forward, what's recorded is within its range, no number or leaf is recorded twice, and no leaf is inserted between two numbers that are on one leaf.
- In a sound numbering, each number that isn't skipped is on exactly one leaf, each recorded inserted or joined leaf is there, and no leaf comes twice. The leaves are in the order of their numbers, and inserted ones follow their number in their own order.
- A scan's `is_placed` is false, and it's among its copy's `unplaced_scans`, exactly when its label matches no expected side.

**A live reading**
- It has one entry for the front and then one for the back of each leaf, in order.
- Each scan in it is a stored scan of that side, from a copy of the same edition. Its `url` has that scan's id and its `file_name`, and its `legibility` and `from_copy` are as they're stored.
- A side is a gap only if no such scan is stored, and is illegible only if none is legible.
- In a copy's reading, that copy is the main one, and gives way only to a more legible scan or where it has none.
- No other reading that follows those rules switches copies less often.
- A scan is marked as a substitute exactly when it isn't from the main copy, and its `file_name` then says so, with its copy's id.
- The counts of switches, substitutes, illegible sides and gaps are those of the sides in the reply.

**A publication**
- When it's assembled, it's a reading of the copy or the edition that was named, and its scans are chosen by the same rules as a live one's.
- Only a librarian publishes or withdraws. No route alters a stored publication, removes, relabels or moves a scan that it uses, moves or deletes a copy that it names, or changes its edition's leaves.
- So after any change, it still has exactly its edition's expected sides, and each of its scans is a stored scan of that side from one of that edition's copies.
- Its `reading` has the sides, marks and scans that were stored, with the copies' present names.
- Its `improvable` counts exactly the sides that are a gap where the edition now has a scan, or illegible where it now has a legible one.

**A page**
- Each substitute, and no other side, is given the mark "Substitute from" with its copy's name. Each illegible side, and no other, is given "Illegible". Writing those marks into the page is only tested.

**A rescan list**
- It has just the sides of which the copy has no legible scan, once each and in reading order.
- A side is `missing` exactly when the copy has no scan of it, and urgent exactly when no copy of the edition has a legible one.
- Its `clashing_scans` has a scan exactly when that scan clashes, and describes it as it's stored.

**Every route's changes,** which are also checked as they're saved
- Only a librarian changes the catalog, and such a change never removes or alters a scan.
- Only its volunteer or a librarian removes, relabels or moves a scan. Its picture, format and volunteer never change.
- An upload or a move never removes or alters another scan.
- Only a sound numbering is saved, and no copy or scan loses its edition or copy.
- No edition is given a new list of irregular leaves that has a plain number.
- No copy is recorded, renamed or moved with a name that has no letter or digit, or that another copy of its edition has, ignoring spaces at either end. Which characters are letters, digits and spaces is only tested.

**A move or a relabeling that's accepted**
- The scan ends up in its new copy with its new label, and with the same id, picture and uploader. A move leaves nothing in the old copy. No other copy gains the scan, and no other scan changes.
- In the reply, its `url` is under the new copy, and its `is_placed` follows that copy's numbering.

**Trust**
- `PUT /roles` makes someone a librarian only if a head librarian is calling.
- Only the server's staff can see a copy's list of uploads. It's only tested that the staff are just the librarians, including their head.

The proofs trust the server library to keep the tables and the pictures' files, and to say who is calling. They trust people for which blocks a copy came from and for each scan's label, so "legible" means labeled legible. They don't rule out a request that panics or runs out of time.

**Only checked as a change is saved:**
- That nothing else makes a librarian, except a head librarian or a start with a new name.
- The limits of 30 copies and 20 publications in an edition, and 10,000 scans in a copy.

**Only tested:**
- That a valid request is accepted, and that a correction keeps what its request leaves out.
- That an upload is saved with its label, and that a removal takes just the scan that it named.
- That a refused correction changes nothing, and that a moved scan is whole and in just one copy after a crash or a race.
- Reading and writing labels and JSON.
- That a `url` downloads the picture that was uploaded, even after a move, and saves it under its `file_name`.
- The rest of a file name, including that the names sort in reading order.
- Choosing the newest of a copy's equally legible scans, and an edition's main copy.
- That a publication equals the live reading of its moment, and keeps the same file names and pictures across a restart. That a change which would disturb it gets 409 with its id, and that it blocks no other change.
- A page's HTML: that it has exactly its reading's sides in order, with their marks and pictures, and its titles, counts and links.
- That no scan is listed twice, and the order of a list of scans, in which a moved one keeps its age.
- That a new password ends the old one and every earlier token, even across a restart, a crash, a race or a repeated request.
- That an older edition keeps a plain irregular leaf, and an older copy its blank or shared name, and which corrections of those are refused.
- That for 30 days, a repeat under the same key gets its first reply and saves nothing.
- What a start does to the heads, and what's in the list of roles.
- That the list of uploads names the right accounts, and that no other reply names an uploader.
- The rest of accounts and roles, surviving crashes and bad disks, and the other limits.

**Not tested:** how a browser lays out, loads and prints a page (src/pages.style.html).

src/model.tests compares the whole of every reading, publication, rescan list, list of scans and list of uploads with a plain model, and every page's sides too, through HTTP, after each upload, relabeling, removal, renumbering, move of a scan or a copy, publication, withdrawal and power failure. It runs thirteen long histories every time, as well as generated ones.

slow/fullest-edition.sh fills an edition to its limits through the built server, while several readers ask for every list, reading and page, and then publishes it 20 times. It also moves 110,000 scans out of one copy. It takes about ten minutes, so CI doesn't run it.
