# Scripture Leaf Scan Library

An HTTP service that orders scans of loose scripture leaves, finds missing sides and assembles a reading copy from several printings of the same blocks.

An **edition** is one volume as it was carved on one set of blocks, and has the leaf numbering. A **copy** is one stack of leaves printed from those blocks. A **scan** is a picture of one side of one of a copy's leaves.

## Running it

    stet build
    LIBRARIAN_NAME=pema LIBRARIAN_PASSWORD='a long password' tmp/main

That creates the head librarian's account, listens on 127.0.0.1:8080 (`HOST`, `PORT`) and keeps its data in data/ (`DATA`). With any JPEG as leaf.jpg:

    S=127.0.0.1:8080
    field() { python3 -c "import json, sys; print(json.load(sys.stdin)['$1'])"; }

    # The librarian records an edition and a copy, and appoints a volunteer who has signed up.
    PEMA="Authorization: Bearer $(curl -s $S/login --json '{"name": "pema", "password": "a long password"}' | field token)"
    EDITION=$(curl -s $S/editions -H "$PEMA" --json '{"title": "Heart Sutra", "blocks": "Derge",
      "numbering": {"last_leaf": 4, "irregular_leaves": ["1.1", "2-3"]}}' | field id)
    COPY=$(curl -s $S/copies -H "$PEMA" --json "{\"edition_id\": \"$EDITION\", \"name\": \"Temple\"}" | field id)
    ANN="Authorization: Bearer $(curl -s $S/join --json '{"name": "ann", "password": "another password"}' | field token)"
    curl -s -X PUT $S/roles -H "$PEMA" --json '{"name": "ann", "role": "volunteer"}'

    # The volunteer uploads a scan, and sees what's left. Anyone can read.
    curl -s "$S/copies/$COPY/scans?leaf=2-3&side=front&legibility=legible" -H "$ANN" --data-binary @leaf.jpg
    curl -s $S/copies/$COPY/rescans
    curl -s $S/copies/$COPY/reading

## Routes

| Route | Who | What |
|-|-|-|
| `POST /join`, `/login`, `/logout` | anyone | `name` and `password` get a bearer `token` |
| `PUT /roles` | librarian | `name`, and `role`: `reader`, `volunteer` or `librarian` |
| `GET /editions` | anyone | 200 at a time. Pass a page's `next` as `?from=` |
| `GET /editions/:id` | anyone | The edition, with its `leaves` in order |
| `POST /editions`, `PATCH` or `DELETE /editions/:id` | librarian | `title`, `blocks`, `numbering` |
| `GET /editions/:id/copies`, `/copies/:id` | anyone | |
| `POST /copies`, `PATCH` or `DELETE /copies/:id` | librarian | `edition_id`, `name` |
| `POST /copies/:id/scans?leaf=&side=&legibility=` | volunteer | The body is a JPEG, PNG or WebP. `side` is `front` or `back`, and `legibility` is `legible` or `illegible`. An `idempotency-key` header makes a retry safe |
| `PATCH` or `DELETE /copies/:id/scans/:scan_id` | its volunteer, or a librarian | `leaf`, `side`, `legibility` |
| `GET /copies/:id/scans`, `/copies/:id/scans/:scan_id/image` | anyone | The copy's scans, or one's picture |
| `GET /copies/:id/reading` | anyone | That copy, with its damaged places filled from others |
| `GET /editions/:id/reading` | anyone | The reading with the fewest switches, from whichever copies |
| `GET /copies/:id/rescans` | anyone | The sides that are `missing` or `illegible`. One `is_urgent` if no copy has it legibly |

A **numbering** runs from `first_leaf` (1 if it's left out) to `last_leaf`. In `irregular_leaves`, `"12.1"` is the first leaf inserted after 12, and `"12-13"` is one leaf that bears both numbers. `skipped_numbers` are on no leaf.

A **reading** has its `main_copy`, counts of `switches`, `substitutes`, `illegible` sides and `gaps`, and its `sides` in order. Each side has a `leaf`, a `side` and a `source`, which is `main`, `substitute` or `gap`. Unless it's a gap, its `scan` has `from_copy`, `legibility`, a `url` to download and a `file_name` to save it under. Those names sort in reading order, and identify substitutes.

## What's proved

- In a numbering that's accepted, each number that isn't skipped is on exactly one leaf, each recorded inserted or joined leaf is there, and no leaf comes twice. A reading has one entry for the front and then one for the back of each leaf.
- Each scan in a reading is a stored scan of that side, from a copy of the same edition.
- A side is a gap only if no such scan is stored, and is illegible only if none is legible.
- A scan is marked as a substitute exactly when it isn't from the main copy, and names its copy's id.
- A favored copy gives way only to a more legible scan, and no other choice of equally good scans switches copies less often.
- Given an edition's sides and scans, a side is on a copy's rescan list exactly when that copy has no legible scan of it.

These take the store's word for its tables, and people's word for their labels and for which blocks a copy came from.

**Checked on every change:** only librarians change the catalog, only its volunteer or a librarian changes a scan, a scan's picture never changes, no numbering contradicts itself, and no copy or scan loses its edition or copy.

**Only tested:** reading labels, the order of the leaves, that the routes pass the right copy and edition to the proved code and send its answer, download addresses and file names, choosing the newest scan and an edition's main copy, a rescan's reason and urgency, surviving crashes and bad disks, and the limits. Readings and rescan lists are also compared with a plain model, through HTTP.
