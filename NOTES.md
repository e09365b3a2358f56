# Notes

## Open questions
- **May a substitute replace a legible side, to save a switch?** "Fills damaged places" suggests no, and "as seldom as possible" suggests yes. So there are two readings. A copy's reading keeps every legible side of that copy, and switches as seldom as that allows. An edition's reading favors no copy, and switches as seldom as possible outright.
- **Is an illegible scan better than a gap?** We take it to be: if no copy has a legible scan of a side, the reader gets an illegible one, marked as such.
- **Who is a reader?** We take it to be anyone who can reach the service, with no account. That doesn't suit restricted texts.
- **What about a leaf that's lost, or too damaged for any photograph?** Nothing records that, so it stays on its copy's rescan list.

## Rules that must always hold
1. Every expected side appears in a reading exactly once and in order, as a scan of that side or as a marked gap.
2. A substitute comes only from a copy that was printed from the same blocks.
3. A substitute is always identified, along with the copy that it's from.
4. An illegible scan is never chosen when a legible one is available, and there's no gap where there's a scan.
5. A reading switches copies as seldom as possible.
6. A side is on a copy's rescan list exactly when that copy has no legible scan of it.
7. A scan that was accepted is never lost or altered, unless its volunteer or a librarian removes it or corrects its label.
