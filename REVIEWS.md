# Reviews

## 2027-01-07, at 8401862

**No bug found.** All of this went through the built server:
- 9,600 random uploads, corrections, moves, removals, renumberings, publications and kills. After each, every reading, rescan list, list of uploads and publication agreed with a separately written model.
- Twelve callers uploading, moving, removing, publishing and downloading at once, through 25 kills. No scan was lost, doubled or altered.
- Odd labels, numberings, names and file names, markup in a copy's name, each role as the caller of a move, and repeats under an `idempotency-key`.
- Uploads that were cut short or took two minutes, and ones that met a dismissal, a new password, or the move or deletion of their copy.
- An edition of 5,000 sides with 30 copies and 20,000 scans, 24 publications at once, 16 moves racing for a copy's last place, and six 100 MB uploads at once. Nothing was slow, and the limits held.
- A picture's file or the store's log cut short or removed, data reached through a link, and a second server on the same data. Each gave the right data or an error.

Not tried: a page in a browser or in print, since there was no browser. Only its HTML and headers were read.

### For the owner to decide
README.md or NOTES.md names each of these gaps, so none counts as a bug. Each was seen, and could hurt someone. The worst come first.

1. **Should a second leaf with the same number be harder to lose?** With `"irregular_leaves": ["2"]`, the edition is accepted and still has one leaf 2. When both leaves are then uploaded as 2 front, the reading has only the newer, and the rescan list and `unplaced_scans` show nothing wrong. Readers miss a leaf with no gap marked, unless the librarian knows to write `"2.1"`.
2. **Should a broken picture be able to displace a good one?** Three bytes, `FF D8 FF`, labeled legible, got 201 and took the good scan's place in the reading. Once that was published, relabeling it got 409, and `improvable` stayed 0 even after a good rescan. The only cure is to withdraw, which ends the address that a class was given.
3. **Should a replaced head librarian lose their rights at once?** After a start with a new name, the earlier head's old token removed a volunteer's scan, with 204. So a thief can destroy scans until the new head dismisses that account, and the service can't undo a removal.
4. **Should a picture's location be removed?** Anyone can download the bytes as they were uploaded, so a camera's record of where a copy is kept, or where a volunteer lives, is public.
5. **Should a new password have to differ from the old one?** Changing it to the same one got 200, and it still logged in. Someone who is answering a leak gets no warning.
6. **Should look-alike names be refused?** "аnn", with a Cyrillic а, signed up beside "ann", and so did a Tibetan name with and without its final tsheg. A librarian could appoint the wrong one, or blame the wrong one for an upload.
7. **Should a link be able to rename a substitute?** With its `file_name` edited to `0002_1_back.jpg`, a substitute was saved under that name, with no mark. The service's own links were always right.
8. **Should a moved scan's old address lead to its new one?** It gets 404, as the ticket asks. So a live reading that someone has open, or is partway through downloading, lacks that picture until they load it again.
