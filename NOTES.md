# Notes

## Open questions
- **May a substitute replace a legible side, to save a switch?** "Fills damaged places" suggests no, and "as seldom as possible" suggests yes. So there are two readings. A copy's reading keeps every legible side of that copy, and switches as seldom as that allows. An edition's reading favors no copy, and switches as seldom as possible outright.
- **Is an illegible scan better than a gap?** We take it to be: if no copy has a legible scan of a side, the reader gets an illegible one, marked as such.
- **Who is a reader?** We take it to be anyone who can reach the service, with no account. That doesn't suit restricted texts.
- **What about a leaf that's lost, or too damaged for any photograph?** Nothing records that, so it stays on its copy's rescan list.
- **Who may appoint a librarian?** Any librarian may, and nothing lists who has a role. So one who has appointed a second account of their own can come back after being dismissed. The alternative is that only the head librarian appoints librarians, or can list them.
- **What if the head librarian's password gets out?** No route changes a password, and nobody can dismiss a head librarian, not even a second one that the server was started with. The alternative is that the one named at the latest start outranks the others.
- **How far is a volunteer trusted?** Fully. Their newest "legible" scan displaces anyone's, even if the file is cut short after three bytes, and they can fill a copy or the disk. No reply says who uploaded a scan. The alternatives are to check the whole picture, to give each volunteer a quota, and to show a librarian whose each scan is.

## Rules that must always hold
1. Every expected side appears in a reading exactly once and in order, as a scan of that side or as a marked gap.
2. A substitute comes only from a copy that was printed from the same blocks.
3. A substitute is always identified, along with the copy that it's from.
4. An illegible scan is never chosen when a legible one is available, and there's no gap where there's a scan.
5. A reading switches copies as seldom as possible.
6. A side is on a copy's rescan list exactly when that copy has no legible scan of it, and is listed once and in reading order.
7. A scan that was accepted is never lost or altered, unless its volunteer or a librarian removes it or corrects its label. No upload or change to the catalog does either.
8. A numbering is refused exactly when it contradicts itself.
9. A scan is called unplaced exactly when its label matches no expected side.

## Other rules
- Numbering belongs to the blocks, so all of an edition's copies share it. Every leaf has two sides, so a blank side is scanned like any other.
- `"12-14"` bears 13 too. A second leaf that's numbered 12 is recorded as `"12.1"`: a plain `"12"` among the irregular leaves is accepted, and adds no leaf.
- A scan of a leaf that bears several numbers may be labeled with any one of them.
- A scan whose label matches no leaf is kept, with `is_placed` false. It's in no reading, and is listed under its copy's `unplaced_scans` until the label or the numbering is corrected.
- Of one copy's equally legible scans of a side, the newest is used. A newer illegible scan never displaces a legible one.
- A switch is a side from another copy than the scan before it. A gap neither makes nor hides one.
- Legibility comes before switches. Where every scan of a side is illegible, a copy's reading uses its own if it has one.
- The main copy of an edition's reading is the one that supplies the most sides, or on a tie the one that comes first.
- A librarian can move a copy to another edition, and its scans go with it.
- A `PATCH` replaces a list whole, so it has to repeat the irregular leaves that are already recorded.
- A copy can be deleted only once it has no scans, and an edition only once it has no copies.
- A librarian can change the role only of someone whom they outrank. The head librarian outranks other librarians.
- An upload isn't saved if its volunteer is dismissed while it's being sent. It gets 403, or 504 if it goes on for more than about 30 seconds.
- When the server is stopped, an upload has about 8 seconds to finish. Otherwise it gets 504, and has to be sent again.
- An account's name proves nothing, even if it's an email address, so a librarian should ask a volunteer which name they signed up with.
- A link's `file_name` gets 400 unless it has the picture's own extension, and only small letters, digits, `.`, `-` and `_`. The rest of it isn't checked, so it's only as trustworthy as whoever gave out the link.
- A picture is stored and sent as it was uploaded, with any location that the camera recorded. Only its first bytes are checked, and TIFF isn't accepted.
- Limits: leaf numbers up to 2,000, 500 irregular leaves and 30 copies in an edition, 10,000 scans in a copy, 100 MB in a scan, and 500 characters in a title or the name of a copy or its blocks. An account's name has at most 64 bytes, which is 21 Tibetan characters.
