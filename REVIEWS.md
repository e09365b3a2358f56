# Reviews

Settled since, as README.md now describes: the first review's questions 1 and 3, and the second review's bug and its questions 2 and 3. The rest are still open.

## 2027-01-07, at 8401862

**No bug found.** All of this went through the built server:
- 9,600 random uploads, corrections, moves, removals, renumberings, publications and kills. After each, every reading, rescan list, list of uploads and publication agreed with a separately written model.
- Twelve callers uploading, moving, removing, publishing and downloading at once, through 25 kills. No scan was lost, doubled or altered.
- Odd labels, numberings, names and file names, markup in a copy's name, each role as the caller of a move, and repeats under an `idempotency-key`.
- Uploads that were cut short or took two minutes, and ones that met a dismissal, a new password, or the move or deletion of their copy.
- An edition of 5,000 sides with 30 copies and 20,000 scans, 24 publications at once, 16 moves racing for a copy's last place, and six 100 MB uploads at once. Nothing was slow, and the limits held.
- A picture's file or the store's log cut short or removed, data reached through a link, and a second server on the same data. Each gave the right data or an error.

Not tried: a page in a browser or in print, since there was no browser. Only its HTML and headers were read.

### For the owner to decide
README.md or NOTES.md names each of these gaps, so none counts as a bug. Each was seen, and could hurt someone. The worst come first.

1. **Should a second leaf with the same number be harder to lose?** With `"irregular_leaves": ["2"]`, the edition is accepted and still has one leaf 2. When both leaves are then uploaded as 2 front, the reading has only the newer, and the rescan list and `unplaced_scans` show nothing wrong. Readers miss a leaf with no gap marked, unless the librarian knows to write `"2.1"`.
2. **Should a broken picture be able to displace a good one?** Three bytes, `FF D8 FF`, labeled legible, got 201 and took the good scan's place in the reading. Once that was published, relabeling it got 409, and `improvable` stayed 0 even after a good rescan. The only cure is to withdraw, which ends the address that a class was given.
3. **Should a replaced head librarian lose their rights at once?** After a start with a new name, the earlier head's old token removed a volunteer's scan, with 204. So a thief can destroy scans until the new head dismisses that account, and the service can't undo a removal.
4. **Should a picture's location be removed?** Anyone can download the bytes as they were uploaded, so a camera's record of where a copy is kept, or where a volunteer lives, is public.
5. **Should a new password have to differ from the old one?** Changing it to the same one got 200, and it still logged in. Someone who is answering a leak gets no warning.
6. **Should look-alike names be refused?** "аnn", with a Cyrillic а, signed up beside "ann", and so did a Tibetan name with and without its final tsheg. A librarian could appoint the wrong one, or blame the wrong one for an upload.
7. **Should a link be able to rename a substitute?** With its `file_name` edited to `0002_1_back.jpg`, a substitute was saved under that name, with no mark. The service's own links were always right.
8. **Should a moved scan's old address lead to its new one?** It gets 404, as the ticket asks. So a live reading that someone has open, or is partway through downloading, lacks that picture until they load it again.

## 2027-01-07, second review, at fadb189

**One small bug found.** This looked where the first review didn't. It went through the built server, except for the passing of time, which ran the real `main` on a simulated clock:
- Data carried through four earlier releases (572227b, 99b2a61, fad2051 and e9d4562) to this one, with a kill before each upgrade. Every list, reading and picture was kept. Two releases from before publications refused the newer data, and left it whole.
- Repeats under an `idempotency-key` with another picture, label or caller, and after a kill, a new login, a new password, a dismissal and a day. A token after 40 days.
- A class: 360 connections fetching a page and its 2 MB pictures, and 200 at once opening a 4,000-side publication, even with 256 MB of memory. Twenty slow downloads of a 99 MB scan that was removed meanwhile all finished whole.
- Writes that the disk refused, by a limit on file size, and bytes overwritten inside a picture's file. No accepted scan was lost to the first, and no altered picture was sent.
- Chunked, compressed, multipart, partial and oversized uploads, resumed downloads, and links with tracking parameters.
- Partial and malformed corrections of an edition, the costliest numberings, one with no leaves, paging through 600 editions during deletions, and removing 10,000 scans and then uploading.
- slow/fullest-edition.sh, which passed in five minutes.

Not tried: a page in a browser or in print, since there's still no browser. Nor backups, whose guide this copy of Stet leaves out.

### Bug: a repeat on the next day is done again
- **Input:** As a librarian, send `POST /publications` with `{"title": "Winter retreat", "copy_id": …}` and `idempotency-key: a`. Send just the same request 25 hours later. In a scene, that's `wait(25h)`.
- **Right answer:** The edition has one publication. NOTES.md says that a repeat under the same key "never publishes twice", and gives no time limit.
- **What it did:** The repeat got 201 with a new id, and the edition listed two publications. After 23 hours, a repeat had still got the first one's id.
- **Uploads do the same,** though README.md says that the key "makes a retry safe". Upload Temple's 1 front as legible under a key, upload a legible rescan of it, and repeat the first request 25 hours later. The copy then had three scans, and its reading used the repeat in place of the rescan. A volunteer who resends a batch after a weekend could do that unawares. No scan is lost.

### For the owner to decide
Each was seen and could hurt someone, but breaks no rule. They're in addition to the first review's eight.

1. **Should a picture that's been damaged on the disk go on the rescan list?** With 1,000 bytes of its file overwritten, a small scan's download got 503, and a 5 MB one broke off partway, every time. The reading still chose the large one as legible, though another copy had that side, and the rescan list left it out. So volunteers aren't told to photograph it again. README.md says that the proofs trust the library to keep the files.
2. **Should a copy's name have to tell it from the others?** An edition took two copies named "A", and one named with a single space. A page then said "Main copy: A" and "Substitute from A", or "Substitute from" and nothing visible. The side is still marked, and the JSON and the file name have the copy's id, but someone with a printed page can't tell which copy it's from.
3. **Should joining two leaves warn if both have been scanned?** With leaves 2 and 3 each scanned, recording `"2-3"` by mistake took leaf 2's scans out of the reading. There was no gap, and they were still `is_placed`, so `unplaced_scans` was empty. That follows from NOTES.md's rule that either number labels a joined leaf. The scans are kept.
