// The stored data, and the rules that every change to it follows.
part state/queries

import unicode
import server/attachments
import server/saved_state { Tx }
import server/store
import ./access
import ./assembly { Candidate, Reading }
import ./leaf { Legibility, Place }
import ./numbering { Numbering }

pub type Name = Text where 1 <= it.char_count() <= 500, "must have 1 to 500 characters"

// One volume, as it was carved on one set of blocks. The same text on other blocks is another
// edition, since its sides begin and end at other words.
pub data Edition { title: Name, blocks: Name, numbering: Numbering }

// A copy: one stack of leaves that was printed from an edition's blocks. It has this name in the
// code because `copy` is a reserved word in Stet, and `Copy` is one of its traits.
pub data Printing { edition_id: Text, name: Name }

// Whether its name has a letter or a digit. Unicode calls a few invisible fillers letters too.
pub fn Printing.is_named(self) -> Bool {
  @name.chars.any(char => {
    (unicode.is_letter(char) or unicode.is_digit(char)) and not unicode.is_default_ignorable(char)
  })
}

pub data CopyIndexes { edition: store.Index<Text> }

pub CopyIndexes is store.Indexes<Text, Printing> {
  fn add_keys(edit self, _id: Text, printing: Printing) { @edition.add(printing.edition_id) }
}

pub table ImageFormat | media_type: Str | extension: Str {
  jpeg                | "image/jpeg"    | "jpg"
  png                 | "image/png"     | "png"
  webp                | "image/webp"    | "webp"
}

// `place` is as the volunteer labeled it. It's matched to the numbering whenever it's read, so a
// correction of the numbering loses nothing, and can be undone.
pub data Scan {
  place: Place,
  legibility: Legibility,
  volunteer_id: Text,
  image: attachments.File,
  format: ImageFormat,
}

// This names what may change, so that it also covers any field that's added to Scan.
fn Scan.differs_only_in_label(self, was: Scan) -> Bool {
  self == Scan { ..was, place: @place, legibility: @legibility }
}

// A reading as it was when a librarian published it. It has its copies' ids and not their names, so
// that it follows a renaming.
pub data Publication { title: Name, edition_id: Text, reading: Reading }

spec fn Publication.has_scan(self, key: (Text, Text)) -> Bool {
  any entry in @reading.entries {
    entry.source.scan() is some(scan) and key == (scan.copy_id, scan.scan_id)
  }
}

spec fn Publication.has_copy(self, id: Text) -> Bool {
  @reading.main_copy_id == some(id)
    or any entry in @reading.entries { entry.source.scan() is some(scan) and scan.copy_id == id }
}

// These find the publications that rely on an edition, a copy or a scan.
pub data PublicationIndexes {
  edition: store.Index<Text>,
  printing: store.Index<Text>,
  scan: store.Index<(Text, Text)>,
}

pub PublicationIndexes is store.Indexes<Text, Publication> {
  fn add_keys(edit self, _id: Text, publication: Publication) {
    claim every id: Text {
      @edition.has(id) == ((old @edition).has(id) or id == publication.edition_id)
    }

    claim every id: Text {
      @printing.has(id) == ((old @printing).has(id) or publication.has_copy(id))
    }

    claim every key: (Text, Text) {
      @scan.has(key) == ((old @scan).has(key) or publication.has_scan(key))
    }

    @edition.add(publication.edition_id)
    if publication.reading.main_copy_id is some(id) { @printing.add(id) }
    for entry in publication.reading.entries {
      scan = entry.source.scan() else continue
      @printing.add(scan.copy_id)
      @scan.add((scan.copy_id, scan.scan_id))
    }
  }
}

pub type State {
  pub editions: store.Table<Text, Edition> = store.Table(),
  pub copies: store.Table<Text, Printing, store.InMemory, CopyIndexes> = store.Table(),
  pub scans: store.Table<(Text, Text), Scan> = store.Table(),  // by copy and id
  pub publications: store.Table<Text, Publication, store.InMemory, PublicationIndexes> =
    store.Table(),
}

pub State is store.Tables

// Whether a publication has just its edition's sides, filled by stored scans of them from that
// edition's copies, as rule 6 in NOTES.md asks. Each scan also still has the label that it was
// published with.
pub spec fn State.publication_fits(self, publication: Publication) -> Bool {
  Publication { edition_id, reading, .. } = publication
  @editions.row(edition_id) is some(edition)
    and reading.entries.map(entry => entry.place) == edition.numbering.places()
    and (if reading.main_copy_id is some(id) { @copies.row(id)?.edition_id == some(edition_id) })
    and every entry in reading.entries {
      if entry.source.scan() is some(scan) {
        @stores_edition_scan(edition_id, scan) and scan.shows(entry.place)
      }
    }
}

spec fn State.is_valid(self) -> Bool {
  every id: Text {
    if @publications.row(id) is some(publication) { @publication_fits(publication) }
  }
}

pub proof fn new_state_is_valid() { claim State {}.is_valid() }

// Works out `publication_fits` as the server runs, which a spec function can't. The two are written
// apart, so that one slip can't change both.
fn State.verify_publication_fits(self, publication: Publication) -> Bool {
  claim result == @publication_fits(publication)

  Publication { edition_id, reading, .. } = publication
  edition = @editions.get(edition_id) else return false
  reading.entries.map(entry => entry.place) == edition.numbering.places()
    and (reading.main_copy_id is not some(id) or @is_copy_of(edition_id, id))
    and reading.entries.all(entry => {
      chosen = entry.source.scan() else return true
      scan = @scans.get((chosen.copy_id, chosen.scan_id)) else return false
      @is_copy_of(edition_id, chosen.copy_id)
        and scan.place == chosen.place
        and scan.legibility == chosen.legibility
        and scan.place.side == entry.place.side
        and entry.place.leaf.labels().has(scan.place.leaf)
    })
}

// Whether any two rows of scans that changed are one scan's, leaving a copy and arriving in
// another.
fn moves_one_scan(before: State, after: State) -> Bool {
  after.scans.all_changes(before.scans, (key, earlier, later) => {
    after.scans.all_changes(before.scans, (other_key, other_earlier, other_later) => {
      key == other_key or match (earlier, later, other_earlier, other_later) {
        (some(was), none, none, some(now)) | (none, some(now), some(was), none) => {
          key.1 == other_key.1 and now.differs_only_in_label(was)
        }
        else => false
      }
    })
  })
}

pub const database = saved_state.Database<State>.new()

pub State is saved_state.Stored {
  keeps_members = true
  keeps_files = true

  // This runs after every change, whichever route made it. If a rule is broken, nothing is saved.
  fn rules(before: State, after: State, edit tx: Tx) {
    // A new table won't compile until it's listed here.
    State { editions, copies, scans, publications } = after

    is_librarian = access.is_by_librarian(tx)
    catalog_is_safe = editions.all_changes(before.editions, (_, _, _) => is_librarian)
      and copies.all_changes(before.copies, (_, _, _) => is_librarian)
    kept_catalog_is_safe = tx.keeps_rule("only a librarian changes the catalog", catalog_is_safe)
    proved require kept_catalog_is_safe

    is_consistent =
      editions.all_new_values(before.editions, it => it.numbering, it => it.problem() is none)
    kept_is_consistent = tx.keeps_rule("no numbering contradicts itself", is_consistent)
    proved require kept_is_consistent

    // A numbering has each inserted or joined leaf as a leaf of its own, but any other kind would
    // be lost. A list that's older than this rule can stay until it's replaced.
    no_leaf_is_lost = editions.all_new_values(
      before.editions,
      it => it.numbering.irregular_leaves,
      recorded => recorded.all(leaf => leaf is :inserted(_, _) | :joined(_)),
    )
    kept_no_leaf_is_lost =
      tx.keeps_rule("each irregular leaf is a leaf of its own", no_leaf_is_lost)
    proved require kept_no_leaf_is_lost

    copies_have_editions = copies.all_new_values(
      before.copies,
      it => it.edition_id,
      id => editions.has(id),
    )
      and editions.all_changes(
        before.editions,
        (id, _, _) => editions.has(id) or after.copy_count(id) == 0,
      )
    kept_copies_have_editions = tx.keeps_rule("every copy has an edition", copies_have_editions)
    proved require kept_copies_have_editions

    // A page says where a substitute is from by name alone. A copy that's older than this rule can
    // stay as it is.
    names_are_clear = copies.all_changes(before.copies, (id, earlier, later) => {
      printing = later else return true
      earlier == later or (printing.is_named() and not after.has_namesake(id, printing))
    })

    kept_names_are_clear =
      tx.keeps_rule("a copy's name tells it from its edition's others", names_are_clear)
    proved require kept_names_are_clear

    scans_have_copies = scans.all_changes(
      before.scans,
      ((id, _), _, scan) => scan is none or copies.has(id),
    )
      and copies.all_changes(
        before.copies,
        (id, _, _) => copies.has(id) or scans.count_under(id) == 0,
      )
    kept_scans_have_copies = tx.keeps_rule("every scan has a copy", scans_have_copies)
    proved require kept_scans_have_copies

    scans_are_safe = scans.all_old_rows(
      before.scans,
      scan => access.may_change_scan(tx, scan.volunteer_id),
    )
      and scans.all_new_values(
        before.scans,
        scan => scan.volunteer_id,
        id => access.may_change_scan(tx, id),
      )
    kept_scans_are_safe =
      tx.keeps_rule("only its volunteer or a librarian changes a scan", scans_are_safe)
    proved require kept_scans_are_safe

    only_labels_change = scans.all_changes(before.scans, (_, earlier, later) => {
      (some(was), some(now)) = (earlier, later) else return true
      now.differs_only_in_label(was)
    })

    kept_only_labels_change = tx.keeps_rule("only a scan's label ever changes", only_labels_change)
    proved require kept_only_labels_change

    // The librarian's rights would otherwise let a renumbering or a deletion take scans with it.
    catalog_is_unchanged = editions.all_changes(before.editions, (_, _, _) => false)
      and copies.all_changes(before.copies, (_, _, _) => false)
    scans_are_spared = catalog_is_unchanged or scans.all_old_rows(before.scans, _ => false)
    kept_scans_are_spared =
      tx.keeps_rule("a change to the catalog leaves every scan as it is", scans_are_spared)
    proved require kept_scans_are_spared

    // A volunteer's rights would otherwise let a rescan erase their earlier scan, which may be the
    // better one. A move adds a row too, and may remove just the row that the scan came from.
    nothing_is_added = scans.all_changes(before.scans, (_, earlier, _) => earlier is not none)
    others_are_spared = nothing_is_added
      or scans.all_old_rows(before.scans, _ => false)
      or moves_one_scan(before, after)
    kept_others_are_spared = tx.keeps_rule(
      "an upload or a move leaves every picture, and every other scan, as it is",
      others_are_spared,
    )
    proved require kept_others_are_spared

    only_librarians_publish =
      publications.all_changes(before.publications, (_, _, _) => is_librarian)
    kept_only_librarians_publish =
      tx.keeps_rule("only a librarian publishes or withdraws", only_librarians_publish)
    proved require kept_only_librarians_publish

    publications_are_fixed = publications.all_changes(before.publications, (_, earlier, later) => {
      earlier is none or later is none
    })

    kept_publications_are_fixed =
      tx.keeps_rule("a publication never changes", publications_are_fixed)
    proved require kept_publications_are_fixed

    new_ones_fit = publications.all_changes(before.publications, (_, _, later) => {
      later is not some(publication) or after.verify_publication_fits(publication)
    })

    kept_new_ones_fit =
      tx.keeps_rule("a new publication has its edition's sides and scans", new_ones_fit)
    proved require kept_new_ones_fit

    published_scans_stay = scans.all_changes(before.scans, (key, earlier, _) => {
      earlier is none or publications.count_by(it => it.scan, key) == 0
    })

    kept_published_scans_stay =
      tx.keeps_rule("a published scan stays as it is", published_scans_stay)
    proved require kept_published_scans_stay

    published_copies_stay = copies.all_changes(before.copies, (id, earlier, later) => {
      earlier is none
        or earlier?.edition_id == later?.edition_id
        or publications.count_by(it => it.printing, id) == 0
    })

    kept_published_copies_stay =
      tx.keeps_rule("a published copy stays in its edition", published_copies_stay)
    proved require kept_published_copies_stay

    published_leaves_stay = editions.all_changes(before.editions, (id, earlier, later) => {
      was = earlier else return true
      publications.count_by(it => it.edition, id) == 0
        or (later is some(now) and now.numbering.leaves() == was.numbering.leaves())
    })

    kept_published_leaves_stay =
      tx.keeps_rule("a published edition keeps its leaves", published_leaves_stay)
    proved require kept_published_leaves_stay

    // Otherwise a librarian could appoint a second account, and come back after being dismissed.
    // This one is only guarded, since a proof can't know that a change begins with no new roles.
    roles_are_safe = tx.members.new_roles().all(given => access.may_give_rank(tx, given.role))
    tx.guard_rule("only a head librarian appoints a librarian", roles_are_safe)

    // A request may break these limits. They have messages, so it gets 409.
    tx.guard_rule(
      "a copy has at most 10,000 scans",
      scans.all_changes(before.scans, ((id, _), _, _) => scans.count_under(id) <= 10_000),
      message: "A copy can have at most 10,000 scans.",
    )

    tx.guard_rule(
      "an edition has at most 30 copies",
      copies.all_new_values(before.copies, it => it.edition_id, id => after.copy_count(id) <= 30),
      message: "An edition can have at most 30 copies.",
    )

    tx.guard_rule(
      "an edition has at most 20 publications",
      publications.all_new_values(
        before.publications,
        it => it.edition_id,
        id => publications.count_by(it => it.edition, id) <= 20,
      ),
      message: "An edition can have at most 20 publications.",
    )

    if not tx.skips_proof {
      proved require if before.is_valid() { after.is_valid() }
    }
  }
}
