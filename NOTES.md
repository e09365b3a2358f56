# Notes

## Rules that must always hold
1. A reading, and its page, has exactly the expected sides, once each and in order. Each is a scan of that side or a marked gap.
2. A substitute comes only from a copy that was printed from the same blocks.
3. A substitute is always identified, along with the copy that it's from. A page gives that copy's name.
4. An illegible scan is never chosen when a legible one is available, and there's no gap where there's a scan.
5. A reading switches copies as seldom as possible.
6. Until it's withdrawn, a publication gives the same sides, marks and pictures, whatever anyone does, and across restarts. Those are always exactly its edition's expected sides, and scans of them from that edition's copies.
7. A numbering is refused exactly when it contradicts itself, or is sent with a plain number among its irregular leaves.
8. No accepted change gives a copy a blank name, or one that another copy of its edition has.
9. A scan that was accepted is never lost or altered, unless its volunteer or a librarian removes it, moves it or corrects its label. No upload, change to the catalog, move of another scan or refused correction does any of those. A moved scan is in exactly one copy, with the same picture and uploader, even after a crash.
10. A side is on a copy's rescan list exactly when that copy has no legible scan of it, and is listed once and in reading order.
11. A scan is called unplaced exactly when its label matches no expected side, and is listed as clashing exactly when it clashes.
12. Nobody becomes a librarian except by a head librarian's appointment or a start with a new name.
13. Once a password is changed, neither the old password nor an earlier token opens that account, even after a restart.
14. Only a librarian can learn who uploaded a scan.
15. For 30 days, a repeat under the same key never saves a second scan or publication.

Rules 4 and 5 are about the moment that a reading is assembled. A publication keeps that moment's choices, and `improvable` counts the sides where rule 4 would now choose better.

## Other rules

### Editions
- Numbering belongs to the blocks, so all of an edition's copies share it. Every leaf has two sides, so a blank side is scanned like any other.
- `"12-14"` bears 13 too. `"0.1"` comes before leaf 1, and an edition that skips all of its numbers may have no leaves.
- A `PATCH` replaces a list whole, so it has to repeat the irregular leaves that are already recorded.
- An older edition may have a plain `"12"` among its irregular leaves, where it adds no leaf. It stays until a `PATCH` sends that list, which gets 400 if it repeats the plain number.
- A numbering that has a plain irregular leaf and another fault is refused for the plain leaf.
- An edition can be deleted only once it has no copies.

### Copies
- A copy's name is stored as it was sent, with any spaces at its ends. A symbol such as "½" or "Ⅳ" isn't a letter or a digit, and nor is an invisible filler such as U+3164.
- A copy is refused first for an unknown edition, then for a blank name, then for a publication that's in the way of its move, then for a taken name, and last for a full edition.
- An older copy whose name is blank has to be renamed before it's moved, or in the same request.
- A copy can be deleted only once it has no scans.

### Scans
- A scan of a leaf that bears several numbers may be labeled with any one of them.
- A moved scan's old address gets 404 for every request, including a repeat of the move, unless that has the same `idempotency-key`.
- A volunteer can tell whether a scan is their own, since they may change only those.
- An upload that's still being sent isn't saved if its account's password changes, or if its volunteer is dismissed. After a dismissal it gets 403, or 504 if it goes on for more than about 30 seconds.
- When the server is stopped, an upload has about 8 seconds to finish. Otherwise it gets 504, and has to be sent again.
- A link's `file_name` gets 400 unless it has the picture's own extension, and only small letters, digits, `.`, `-` and `_`. The rest of it isn't checked, so it's only as trustworthy as whoever gave out the link, who could have taken out a substitute's mark.
- A leaf that's lost, or too damaged for any photograph, stays on its copy's rescan list.

### Readings
- Legibility comes before switches. Where every scan of a side is illegible, a copy's reading uses its own if it has one.
- Of one copy's equally legible scans of a side, the newest is used.
- A switch is a side from another copy than the scan before it. A gap neither makes nor hides one.
- The main copy of an edition's reading is the one that supplies the most sides, or on a tie the one that comes first.
- A page's pictures are the reading's own downloads, at full size, and a browser doesn't keep them between visits. One that has scripts turned off fetches them all at once.

### Publications
- A change that's invalid anyway gets its 400 first. Otherwise a publication's 409 comes before any other, such as for a full copy or for deleting one that has scans. Where several publications are in the way, it gives the oldest one's id.
- Any change to the label or the copy of a published scan is refused, even from `"12"` to `"12-13"` for the same leaf, or to another copy of the same edition. Any other scan may be moved into or out of a published copy.
- A published edition's title and blocks can be corrected, and its pages show the new ones. Its numbering can be reworded, so long as the leaves stay the same.
- In `POST /publications`, a `copy_id` or an `edition_id` that's null counts as left out. In a `PATCH`, it gets 400.
- Two publications may have the same title, and a title can't be changed.
- If the first reply to `POST /publications` was over 1 MiB, its repeat gets 409 `already_done`, and the id is in the edition's list.
- Any librarian can withdraw any publication, and it outlasts the dismissal of whoever published it.

### Accounts and roles
- A librarian can change the role only of someone whom they outrank. A head librarian outranks other librarians, but not another head.
- A librarian who isn't a head gets 403 for appointing a librarian, even if no account has that name. Dismissing someone doesn't dismiss those whom they appointed.
- A start with a new name demotes just those who are heads at that moment, of whom older data may have two. An earlier head who now has another role keeps it.
- If a start's new head librarian can't be added, as when `LIBRARIAN_PASSWORD` is too short, a server that has accounts logs a warning and keeps serving.
- Names that differ only in case are the same account's, at a start too. The list of roles has each as it was typed at sign-up, so "Zoe" comes before "ann".
- A wrong `old_password` gets 403, and a `new_password` that signing up would refuse gets 400.
- A new password may be the same as the old one. Every earlier token ends, but that password still works, so it's no cure for a leak.
