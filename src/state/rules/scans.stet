// The rules about scans. What a publication adds to them is in publications.stet.
part of state

fn keep_scan_rules(before: State, after: State, edit tx: Tx) {
  kept_copies = tx.keeps_rule("every scan has a copy", scans_have_copies(before, after))
  proved require kept_copies

  may_change_them = caller_may_change_scans(before, after, tx)
  kept_by_owner = tx.keeps_rule("only its volunteer or a librarian changes a scan", may_change_them)
  proved require kept_by_owner

  kept_pictures =
    tx.keeps_rule("only a scan's label ever changes", only_labels_change(before, after))
  proved require kept_pictures

  kept_from_catalog = tx.keeps_rule(
    "a change to the catalog leaves every scan as it is",
    catalog_change_spares_scans(before, after),
  )
  proved require kept_from_catalog

  kept_from_uploads = tx.keeps_rule(
    "an upload or a move leaves every picture, and every other scan, as it is",
    upload_or_move_spares_other_scans(before, after),
  )
  proved require kept_from_uploads

  tx.guard_rule(
    "a copy has at most 10,000 scans",
    after.scans.all_changes(before.scans, ((id, _), _, _) => after.scans.count_under(id) <= 10_000),
    message: "A copy can have at most 10,000 scans.",
  )
}

fn scans_have_copies(before: State, after: State) -> Bool {
  after.scans.all_changes(before.scans, ((id, _), _, scan) => scan is none or after.copies.has(id))
    and after.copies.all_changes(before.copies, (id, _, _) => {
      after.copies.has(id) or after.scans.count_under(id) == 0
    })
}

fn caller_may_change_scans(before: State, after: State, tx: Tx) -> Bool {
  after.scans.all_old_rows(before.scans, scan => access.may_change_scan(tx, scan.volunteer_id))
    and after.scans.all_new_values(
      before.scans,
      scan => scan.volunteer_id,
      id => access.may_change_scan(tx, id),
    )
}

fn only_labels_change(before: State, after: State) -> Bool {
  after.scans.all_changes(before.scans, (_, earlier, later) => {
    (some(was), some(now)) = (earlier, later) else return true
    now.differs_only_in_label(was)
  })
}

// This names what may change, so that it also covers any field that's added to Scan.
fn Scan.differs_only_in_label(self, was: Scan) -> Bool {
  self == Scan { ..was, place: @place, legibility: @legibility }
}

// The librarian's rights would otherwise let a renumbering or a deletion take scans with it.
fn catalog_change_spares_scans(before: State, after: State) -> Bool {
  catalog_is_unchanged(before, after) or earlier_scans_are_unchanged(before, after)
}

// A volunteer's rights would otherwise let a rescan erase their earlier scan, which may be the
// better one. A move adds a row too, and may remove just the row that the scan came from.
fn upload_or_move_spares_other_scans(before: State, after: State) -> Bool {
  nothing_is_added = after.scans.all_changes(before.scans, (_, earlier, _) => earlier is not none)
  nothing_is_added or earlier_scans_are_unchanged(before, after) or moves_one_scan(before, after)
}

fn earlier_scans_are_unchanged(before: State, after: State) -> Bool {
  after.scans.all_old_rows(before.scans, _ => false)
}

// Whether any two rows of scans that changed are one scan's, leaving a copy and arriving in
// another.
fn moves_one_scan(before: State, after: State) -> Bool {
  after.scans.all_changes(before.scans, (key, earlier, later) => {
    after.scans.all_changes(before.scans, (other_key, other_earlier, other_later) => {
      key == other_key or match (earlier, later, other_earlier, other_later) {
        (some(was), none, none, some(now)) | (none, some(now), some(was), none) => {
          key.1 == other_key.1 and now.differs_only_in_label(was)
        }
        else => false
      }
    })
  })
}
