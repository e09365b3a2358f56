// The rules about publications, and about the scans, copies and editions that they rely on.
part of state

fn keep_publication_rules(before: State, after: State, edit tx: Tx) {
  is_librarian = access.is_by_librarian(tx)
  may_change_them = after.publications.all_changes(before.publications, (_, _, _) => is_librarian)
  kept_by_librarian = tx.keeps_rule("only a librarian publishes or withdraws", may_change_them)
  proved require kept_by_librarian

  kept_fixed = tx.keeps_rule("a publication never changes", publications_are_fixed(before, after))
  proved require kept_fixed

  kept_fitting = tx.keeps_rule(
    "a new publication has its edition's sides and scans",
    new_publications_fit(before, after),
  )
  proved require kept_fitting

  kept_scans = tx.keeps_rule("a published scan stays as it is", published_scans_stay(before, after))
  proved require kept_scans

  kept_copies =
    tx.keeps_rule("a published copy stays in its edition", published_copies_stay(before, after))
  proved require kept_copies

  kept_leaves =
    tx.keeps_rule("a published edition keeps its leaves", published_leaves_stay(before, after))
  proved require kept_leaves

  tx.guard_rule(
    "an edition has at most 20 publications",
    after.publications.all_new_values(
      before.publications,
      it => it.edition_id,
      id => after.publications.count_by(it => it.edition, id) <= 20,
    ),
    message: "An edition can have at most 20 publications.",
  )
}

fn publications_are_fixed(before: State, after: State) -> Bool {
  after.publications.all_changes(before.publications, (_, earlier, later) => {
    earlier is none or later is none
  })
}

fn new_publications_fit(before: State, after: State) -> Bool {
  after.publications.all_changes(before.publications, (_, _, later) => {
    later is not some(publication) or after.verify_publication_fits(publication)
  })
}

fn published_scans_stay(before: State, after: State) -> Bool {
  after.scans.all_changes(before.scans, (key, earlier, _) => {
    earlier is none or after.publications.count_by(it => it.scan, key) == 0
  })
}

fn published_copies_stay(before: State, after: State) -> Bool {
  after.copies.all_changes(before.copies, (id, earlier, later) => {
    earlier is none
      or earlier?.edition_id == later?.edition_id
      or after.publications.count_by(it => it.printing, id) == 0
  })
}

fn published_leaves_stay(before: State, after: State) -> Bool {
  after.editions.all_changes(before.editions, (id, earlier, later) => {
    was = earlier else return true
    after.publications.count_by(it => it.edition, id) == 0
      or (later is some(now) and now.numbering.leaves() == was.numbering.leaves())
  })
}

// ## What it means for a publication to fit

// Whether a publication has just its edition's sides, filled by stored scans of them from that
// edition's copies, as rule 6 in NOTES.md asks. Each scan also still has the label that it was
// published with.
pub spec fn State.publication_fits(self, publication: Publication) -> Bool {
  Publication { edition_id, reading, .. } = publication
  @editions.row(edition_id) is some(edition)
    and reading.entries.map(entry => entry.place) == edition.numbering.places()
    and (if reading.main_copy_id is some(id) { @copies.row(id)?.edition_id == some(edition_id) })
    and every entry in reading.entries {
      if entry.source.scan() is some(scan) {
        @stores_edition_scan(edition_id, scan) and scan.shows(entry.place)
      }
    }
}

spec fn State.is_valid(self) -> Bool {
  every id: Text {
    if @publications.row(id) is some(publication) { @publication_fits(publication) }
  }
}

pub proof fn new_state_is_valid() { claim State {}.is_valid() }

// Works out `publication_fits` as the server runs, which a spec function can't. The two are written
// apart, so that one slip can't change both.
fn State.verify_publication_fits(self, publication: Publication) -> Bool {
  claim result == @publication_fits(publication)

  Publication { edition_id, reading, .. } = publication
  edition = @editions.get(edition_id) else return false
  reading.entries.map(entry => entry.place) == edition.numbering.places()
    and (reading.main_copy_id is not some(id) or @is_copy_of(edition_id, id))
    and reading.entries.all(entry => {
      chosen = entry.source.scan() else return true
      scan = @scans.get((chosen.copy_id, chosen.scan_id)) else return false
      @is_copy_of(edition_id, chosen.copy_id)
        and scan.place == chosen.place
        and scan.legibility == chosen.legibility
        and scan.place.side == entry.place.side
        and entry.place.leaf.labels().has(scan.place.leaf)
    })
}
