# Scripture Leaf Scan Library

This is an HTTP service for a monastery that is photographing books of loose leaves, which were printed on both sides from carved wooden blocks. It puts the scans in order, tells volunteers which sides are still missing, and gives readers a whole text whose damaged places are filled from other printings of the same blocks.

- An **edition** is one volume as it was carved on one set of blocks. It has the leaf numbering.
- A **copy** is one stack of leaves that was printed from those blocks.
- A **scan** is a picture of one side of one of a copy's leaves.
- A **reading** has each of an edition's sides in order, as a scan or a marked gap. It follows one main copy, and a scan from any other is marked as a **substitute**.
- A **publication** is a reading that has been fixed, so that it stays the same as more scans come in.

Librarians record the editions and copies, volunteers upload the scans, and anyone can read.

## From an edition to a reading

Build the server and start it:

    stet build
    LIBRARIAN_NAME=pema LIBRARIAN_PASSWORD='a long password' tmp/main

That creates the head librarian's account. The server listens on 127.0.0.1:8080 and keeps its data in data/, unless you set `HOST`, `PORT` or `DATA`. Run the rest in a second terminal, in the same folder. It needs curl and Python.

First the librarian logs in, and records an edition of two leaves and two copies of it:

    S=127.0.0.1:8080
    field() { python3 -c "import json, sys; print(json.load(sys.stdin)['$1'])"; }
    PEMA="Authorization: Bearer $(curl -s $S/login --json '{"name": "pema", "password": "a long password"}' | field token)"
    EDITION=$(curl -s $S/editions -H "$PEMA" --json '{"title": "Heart Sutra", "blocks": "Derge", "numbering": {"last_leaf": 2}}' | field id)
    TEMPLE=$(curl -s $S/copies -H "$PEMA" --json "{\"edition_id\": \"$EDITION\", \"name\": \"Temple\"}" | field id)
    HERMITAGE=$(curl -s $S/copies -H "$PEMA" --json "{\"edition_id\": \"$EDITION\", \"name\": \"Hermitage\"}" | field id)

Ann signs up, and the librarian makes her a volunteer:

    ANN="Authorization: Bearer $(curl -s $S/join --json '{"name": "ann", "password": "another password"}' | field token)"
    curl -s -X PUT $S/roles -H "$PEMA" --json '{"name": "ann", "role": "volunteer"}'

Ann uploads both sides of Temple's first leaf. Its back is illegible, so she uploads Hermitage's too. A picture of one pixel stands in for her photographs:

    echo iVBORw0KGgoAAAANSUhEUgAAAAEAAAABCAAAAAA6fptVAAAACklEQVR4nGNoAAAAggCBd81ytgAAAABJRU5ErkJggg== | base64 -d > tmp/leaf.png
    curl -s "$S/copies/$TEMPLE/scans?leaf=1&side=front&legibility=legible" -H "$ANN" --data-binary @tmp/leaf.png
    curl -s "$S/copies/$TEMPLE/scans?leaf=1&side=back&legibility=illegible" -H "$ANN" --data-binary @tmp/leaf.png
    curl -s "$S/copies/$HERMITAGE/scans?leaf=1&side=back&legibility=legible" -H "$ANN" --data-binary @tmp/leaf.png

Now anyone can see what's left to photograph, and can get Temple's reading as JSON or open it in a browser:

    curl -s $S/copies/$TEMPLE/rescans
    curl -s $S/copies/$TEMPLE/reading
    echo "http://$S/copies/$TEMPLE/reading/page"

The reading has Temple's 1 front, then Hermitage's 1 back as a substitute, and then a gap for each side of leaf 2. The rescan list has Temple's 1 back and both sides of leaf 2.

## Routes and rules

NOTES.md has the rules that must always hold, and the finer points that are left out here.

### Editions

| Route | Who | What it does |
|-|-|-|
| `GET /editions` | anyone | Lists 200 at a time, oldest first. Pass a page's `next` as `?from=` |
| `GET /editions/:id` | anyone | Gives the edition, with its `leaves` in order |
| `POST /editions`, `PATCH` or `DELETE /editions/:id` | librarian | Records, corrects or deletes one. Its fields are `title`, `blocks` and `numbering` |

A numbering runs from `first_leaf` (1 if it's left out) to `last_leaf`. In its `irregular_leaves`, `"12.1"` is the first leaf inserted after 12, and `"12-13"` is one leaf that bears both numbers. A second leaf that's numbered 12 is `"12.1"` too, and a plain `"12"` there gets 400. Its `skipped_numbers` are on no leaf.

Leaf numbers go up to 2,000, and an edition can have 500 irregular leaves. Its title and the name of its blocks can each have 500 characters.

### Copies

| Route | Who | What it does |
|-|-|-|
| `GET /editions/:id/copies`, `/copies/:id` | anyone | Lists an edition's copies, or gives one |
| `POST /copies`, `PATCH` or `DELETE /copies/:id` | librarian | Records, corrects or deletes one. Its fields are `edition_id` and `name`, and a new `edition_id` moves it with its scans |

A copy's name needs a letter or a digit, in any script, or it gets 400. It gets 409 `name_taken` if another copy of that edition has it, ignoring spaces at either end. Both apply to recording, renaming and moving a copy. Names that only look alike aren't caught, nor are those that differ only in case. A copy from before these rules keeps its name, and a `PATCH` that changes neither its name nor its edition is accepted.

An edition can have 30 copies, and a copy's name can have 500 characters.

### Scans

| Route | Who | What it does |
|-|-|-|
| `POST /copies/:id/scans?leaf=&side=&legibility=` | volunteer | Uploads the body, which is a JPEG, PNG or WebP. `side` is `front` or `back`, and `legibility` is `legible` or `illegible` |
| `PATCH` or `DELETE /copies/:id/scans/:scan_id` | its volunteer, or a librarian | Corrects its `leaf`, `side`, `legibility` or `copy_id`, or removes it |
| `GET /copies/:id/scans`, `/copies/:id/scans/:scan_id/image` | anyone | Lists the copy's scans, or downloads one's picture. `?file_name=` names the download |
| `GET /copies/:id/uploads` | librarian | Lists the copy's `scans`, each also with `uploaded_by`, the name of the account that sent it |

A copy can have 10,000 scans, and a scan can have 100 MB. A picture is public and is sent as it was uploaded, with any location that the camera recorded.

Volunteers are trusted. They have no quota, and a picture isn't checked past its first bytes, so a broken file that's labeled legible takes the place of an earlier, good scan in a reading. The copy's list of uploads says who sent it. Removing the broken scan, or relabeling it illegible, brings the earlier one back. A publication that uses it has to be withdrawn first, and doesn't count that side as improvable.

To move a scan that went to the wrong copy, send the right copy's id, alone or with a new label. That copy may be of another edition. Here a scan of Hermitage was sent to Temple:

    SCAN=$(curl -s "$S/copies/$TEMPLE/scans?leaf=2&side=front&legibility=legible" -H "$ANN" --data-binary @tmp/leaf.png | field id)
    curl -s -X PATCH $S/copies/$TEMPLE/scans/$SCAN -H "$ANN" --json "{\"copy_id\": \"$HERMITAGE\"}"

The reply has the scan's new `url`. The old one gets 404, so someone who has a live reading open has to load it again to get that picture. The scan keeps its `id`, its picture, its uploader and its age, so it doesn't take the place of an equally legible scan that was uploaded to that copy later. An unknown `copy_id` gets 400, and a copy that's full gets 409. A request that's refused changes neither the copy nor the label.

### The rescan list

| Route | Who | What it does |
|-|-|-|
| `GET /copies/:id/rescans` | anyone | Lists the copy's sides that are `missing` or `illegible`, and its `unplaced_scans` and `clashing_scans`, oldest first |

A side `is_urgent` if no copy has it legibly. The list goes by the scans' labels, so a picture that's damaged on the server's disk isn't on it, and readings still choose that scan though its download fails.

A scan is **unplaced** when its label matches no leaf. It's kept with `is_placed` false, and is in no reading until the label or the numbering is corrected.

A scan **clashes** when it's labeled with one number of a leaf that bears several, and its copy has a scan of the same side labeled with another of them, however legible either is. A reading uses only one of those. If they're of two leaves, correct the numbering. If they're of one, relabel them with its whole label, such as `"12-13"`, which never clashes.

### Readings

| Route | Who | What it does |
|-|-|-|
| `GET /copies/:id/reading` | anyone | Gives that copy, with its damaged places filled from others. It keeps every legible side of that copy, and switches copies as seldom as that allows |
| `GET /editions/:id/reading` | anyone | Gives the reading with the fewest switches, from whichever copies |
| `GET /copies/:id/reading/page`, `/editions/:id/reading/page` | anyone | Shows that reading as a web page, to read or print |

These readings are live, so they change as scans come in. A reading has its `main_copy`, counts of `switches`, `substitutes`, `illegible` sides and `gaps`, and its `sides` in order. Each side has a `leaf`, a `side` and a `source`, which is `main`, `substitute` or `gap`. Unless it's a gap, its `scan` has `from_copy`, `legibility`, a `url` to download and the `file_name` that a browser or `curl -OJ` saves it under. Those names sort in reading order, and identify substitutes.

Adding `#leaf-1-back` to a page's address opens it at that side. A leaf that bears several numbers goes by its whole label, as in `#leaf-12-13-front`.

### Publications

| Route | Who | What it does |
|-|-|-|
| `POST /publications` | librarian | Publishes a reading. It takes a `title`, and either a `copy_id` or an `edition_id` |
| `GET /publications/:id` | anyone | Gives its `id`, `title`, `edition_id`, `improvable` and `reading` |
| `GET /publications/:id/page` | anyone | Shows it as a web page |
| `GET /editions/:id/publications` | anyone | Lists the `id` and `title` of each of the edition's `publications`, oldest first |
| `DELETE /publications/:id` | librarian | Withdraws it, which removes no scan |

Publish a reading to give the same one to a whole class. A publication is of the reading at the moment that it's made, so look through its own page before you give out the address:

    PUBLICATION=$(curl -s $S/publications -H "$PEMA" --json "{\"title\": \"Winter retreat\", \"copy_id\": \"$TEMPLE\"}" | field id)
    echo "http://$S/publications/$PUBLICATION/page"

Its `improvable` counts the sides that are a gap where the edition now has a scan, or illegible where it now has a legible one. When that's worth it, publish again. A renamed copy shows its new name, and nothing else in its `reading` changes.

Until it's withdrawn, nobody can remove, relabel or move a scan that it uses, move or delete its main copy or one that supplies it, change its edition's leaves, or delete its edition. Each of those gets 409, with the publication's id in the message.

An edition can have 20 publications, and a title can have 500 characters.

### Accounts and roles

| Route | Who | What it does |
|-|-|-|
| `POST /join`, `/login` | anyone | Takes a `name` and a `password`, and gives a bearer `token`. A new account is a reader's |
| `POST /logout` | anyone who's signed in | Ends the token that it's sent with |
| `POST /password` | anyone who's signed in | Takes an `old_password` and a `new_password`, and gives a new `token`. The old password and all of the account's earlier tokens stop working |
| `GET /roles` | librarian | Lists as `members` the `name` and `role` of every account above a reader, sorted by name. The role is `volunteer`, `librarian` or `head_librarian` |
| `PUT /roles` | librarian | Gives the account with that `name` the `role` of `reader`, `volunteer` or `librarian`. Only a head librarian appoints a librarian |

An account's name proves nothing, even if it's an email address, and two names can look alike, as "ann" does with a Latin or a Cyrillic "a". So a librarian should ask a volunteer exactly which name they signed up with. A name has at most 64 bytes, which is 21 Tibetan characters.

### If the head librarian's password is lost or leaked

Start the server on the same data with a name that no account has:

    LIBRARIAN_NAME=tashi LIBRARIAN_PASSWORD='a new long password' tmp/main

1. Log in as tashi, and see that `GET /roles` has tashi as the only `head_librarian`. If it doesn't, the name was taken or the password was refused, and nothing has changed, so start again with another.
2. Those whom an earlier head appointed keep their roles. Dismiss anyone in `GET /roles` whom you don't know, by giving them the role `reader`, since a thief may have appointed them.
3. Every earlier head is now a reader, whose scans stay. You can appoint them again, but their password and tokens still sign in, so after a leak have them change it first with `POST /password`.

A head who can still log in may instead change a leaked password with `POST /password`, and then do step 2. A start with a name that an account already has, or with none, changes no role and no password.

### Repeated requests

Send an `idempotency-key` header to make a retry safe, as for an upload over a poor connection. A change to the library that's repeated by the same account under the same key gets its first reply, and isn't done again. That lasts for 30 days after the first request, across restarts, and then it may count as new. An account can have 3,100,000 keys at once, which is over 100,000 a day.

Keys are kept in memory with their replies, at about 500 bytes for an upload and up to 1 MiB for a publication. A server that's short of memory may refuse writes with 507.

### Health

`GET /healthz` needs no token, and gets 200 while the server is serving.

## What's proved

Most of these proofs are about the code that works out a reply or a change. It's only tested that a route gives that code what the request asked for, and then saves or sends its answer. The rules under "Every route's changes", and those that protect a stored publication, go further: they're proved of whatever is saved, and are also checked as it's saved.

**The numbering**
- The check of a numbering passes exactly when it's sound: it runs forward, what's recorded is within its range, no number or leaf is recorded twice, and no leaf is inserted between two numbers that are on one leaf.
- In a sound numbering, each number that isn't skipped is on exactly one leaf, each recorded inserted or joined leaf is there, and no leaf comes twice. The leaves are in the order of their numbers, and inserted ones follow their number in their own order.
- A scan's `is_placed` is false, and it's among its copy's `unplaced_scans`, exactly when its label matches no expected side.

**A live reading**
- It has one entry for the front and then one for the back of each leaf, in order.
- Each scan in it is a stored scan of that side, from a copy of the same edition. Its `url` has that scan's id and its `file_name`, and its `legibility` and `from_copy` are as they're stored.
- A side is a gap only if no such scan is stored, and is illegible only if none is legible.
- In a copy's reading, that copy is the main one, and gives way only to a more legible scan or where it has none.
- No other reading that follows those rules switches copies less often.
- A scan is marked as a substitute exactly when it isn't from the main copy, and its `file_name` then says so, with its copy's id.
- The counts of switches, substitutes, illegible sides and gaps are those of the sides in the reply.

**A publication**
- When it's assembled, it's a reading of the copy or the edition that was named, and its scans are chosen by the same rules as a live one's.
- Only a librarian publishes or withdraws. No route alters a stored publication, removes, relabels or moves a scan that it uses, moves or deletes a copy that it names, or changes its edition's leaves.
- So after any change, it still has exactly its edition's expected sides, and each of its scans is a stored scan of that side from one of that edition's copies.
- Its `reading` has the sides, marks and scans that were stored, with the copies' present names.
- Its `improvable` counts exactly the sides that are a gap where the edition now has a scan, or illegible where it now has a legible one.

**A page**
- Each substitute, and no other side, is given the mark "Substitute from" with its copy's name. Each illegible side, and no other, is given "Illegible". Writing those marks into the page is only tested.

**A rescan list**
- It has just the sides of which the copy has no legible scan, once each and in reading order.
- A side is `missing` exactly when the copy has no scan of it, and urgent exactly when no copy of the edition has a legible one.
- Its `clashing_scans` has a scan exactly when that scan clashes, and describes it as it's stored.

**Every route's changes**
- Only a librarian changes the catalog, and such a change never removes or alters a scan.
- Only its volunteer or a librarian removes, relabels or moves a scan. Its picture, format and volunteer never change.
- An upload or a move never removes or alters another scan.
- Only a sound numbering is saved, and no copy or scan loses its edition or copy.
- No edition is given a new list of irregular leaves that has a plain number.
- No copy is recorded, renamed or moved with a name that has no letter or digit, or that another copy of its edition has, ignoring spaces at either end. Which characters are letters, digits and spaces is only tested.

**A move or a relabeling that's accepted**
- The scan ends up in its new copy with its new label, and with the same id, picture and uploader. A move leaves nothing in the old copy. No other copy gains the scan, and no other scan changes.
- In the reply, its `url` is under the new copy, and its `is_placed` follows that copy's numbering.

**Trust**
- `PUT /roles` makes someone a librarian only if a head librarian is calling.
- Only the server's staff can see a copy's list of uploads. It's only tested that the staff are just the librarians, including their head.

The proofs trust the server library to keep the tables and the pictures' files, and to say who is calling. They trust people for which blocks a copy came from and for each scan's label, so "legible" means labeled legible. They don't rule out a request that panics or runs out of time.

## What's only checked or tested

Two things aren't proved, but are checked as each change is saved:
- Nothing makes a librarian except a head librarian or a start with a new name.
- An edition has at most 30 copies and 20 publications, and a copy has at most 10,000 scans.

These are only tested:
- A valid request is accepted, and a correction keeps what its request leaves out.
- Labels and JSON are read and written correctly.
- An older edition keeps a plain irregular leaf, and an older copy keeps its blank or shared name. The right corrections of those are refused.
- An upload is saved with its label, and a removal takes just the scan that it named.
- A refused correction changes nothing, and a moved scan is whole and in just one copy after a crash or a race.
- No scan is listed twice, and a list of scans is oldest first, with a moved scan keeping its age.
- A `url` downloads the picture that was uploaded, even after a move, and saves it under its `file_name`. The rest of a file name is right, and the names sort in reading order.
- A reading uses the newest of a copy's equally legible scans, and an edition's reading has the right main copy.
- A page's HTML has exactly its reading's sides in order, with their marks and pictures, and has the right titles, counts and links.
- A publication equals the live reading of its moment, and keeps the same file names and pictures across a restart. A change that would disturb it gets 409 with its id, and it blocks no other change.
- The list of uploads names the right accounts, and no other reply names an uploader.
- A new password ends the old one and every earlier token, even across a restart, a crash, a race or a repeated request.
- A start changes the heads as described above, and the list of roles is right.
- For 30 days, a repeat under the same key gets its first reply and saves nothing.
- The other rules about accounts and roles hold, as do the other limits, and the data survives crashes and bad disks.

Nothing tests how a browser lays out, loads and prints a page (src/pages.style.html).

src/model.tests compares the whole of every reading, publication, rescan list, list of scans and list of uploads with a plain model, and every page's sides too, through HTTP, after each upload, relabeling, removal, renumbering, move of a scan or a copy, publication, withdrawal and power failure. It runs thirteen long histories every time, as well as generated ones.

slow/fullest-edition.sh fills an edition to its limits through the built server, while several readers ask for every list, reading and page, and then publishes it 20 times. It also moves 110,000 scans out of one copy. It takes about ten minutes, so CI doesn't run it.
