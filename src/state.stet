// The stored data. Its queries are in state/queries.stet, and the rules that every change to it
// follows are in state/rules/, by subject.
part state/queries
part state/rules/catalog
part state/rules/scans
part state/rules/publications
part state/rules/roles

import unicode
import server/attachments
import server/saved_state { Tx }
import server/store
import ./access
import ./assembly { Candidate, Reading }
import ./leaf { Legibility, Place }
import ./numbering { Numbering }

pub type Name = Text where 1 <= it.char_count() <= 500, "must have 1 to 500 characters"

// One volume, as it was carved on one set of blocks. The same text on other blocks is another
// edition, since its sides begin and end at other words.
pub data Edition { title: Name, blocks: Name, numbering: Numbering }

// A copy: one stack of leaves that was printed from an edition's blocks. It has this name in the
// code because `copy` is a reserved word in Stet, and `Copy` is one of its traits.
pub data Printing { edition_id: Text, name: Name }

// Whether its name has a letter or a digit. Unicode calls a few invisible fillers letters too.
pub fn Printing.is_named(self) -> Bool {
  @name.chars.any(char => {
    (unicode.is_letter(char) or unicode.is_digit(char)) and not unicode.is_default_ignorable(char)
  })
}

pub data CopyIndexes { edition: store.Index<Text> }

pub CopyIndexes is store.Indexes<Text, Printing> {
  fn add_keys(edit self, _id: Text, printing: Printing) { @edition.add(printing.edition_id) }
}

pub table ImageFormat | media_type: Str | extension: Str {
  jpeg                | "image/jpeg"    | "jpg"
  png                 | "image/png"     | "png"
  webp                | "image/webp"    | "webp"
}

// `place` is as the volunteer labeled it. It's matched to the numbering whenever it's read, so a
// correction of the numbering loses nothing, and can be undone.
pub data Scan {
  place: Place,
  legibility: Legibility,
  volunteer_id: Text,
  image: attachments.File,
  format: ImageFormat,
}

// A reading as it was when a librarian published it. It has its copies' ids and not their names, so
// that it follows a renaming.
pub data Publication { title: Name, edition_id: Text, reading: Reading }

spec fn Publication.has_scan(self, key: (Text, Text)) -> Bool {
  any entry in @reading.entries {
    entry.source.scan() is some(scan) and key == (scan.copy_id, scan.scan_id)
  }
}

spec fn Publication.has_copy(self, id: Text) -> Bool {
  @reading.main_copy_id == some(id)
    or any entry in @reading.entries { entry.source.scan() is some(scan) and scan.copy_id == id }
}

// These find the publications that rely on an edition, a copy or a scan.
pub data PublicationIndexes {
  edition: store.Index<Text>,
  printing: store.Index<Text>,
  scan: store.Index<(Text, Text)>,
}

pub PublicationIndexes is store.Indexes<Text, Publication> {
  fn add_keys(edit self, _id: Text, publication: Publication) {
    claim every id: Text {
      @edition.has(id) == ((old @edition).has(id) or id == publication.edition_id)
    }

    claim every id: Text {
      @printing.has(id) == ((old @printing).has(id) or publication.has_copy(id))
    }

    claim every key: (Text, Text) {
      @scan.has(key) == ((old @scan).has(key) or publication.has_scan(key))
    }

    @edition.add(publication.edition_id)
    if publication.reading.main_copy_id is some(id) { @printing.add(id) }
    for entry in publication.reading.entries {
      scan = entry.source.scan() else continue
      @printing.add(scan.copy_id)
      @scan.add((scan.copy_id, scan.scan_id))
    }
  }
}

pub type State {
  pub editions: store.Table<Text, Edition> = store.Table(),
  pub copies: store.Table<Text, Printing, store.InMemory, CopyIndexes> = store.Table(),
  pub scans: store.Table<(Text, Text), Scan> = store.Table(),  // by copy and id
  pub publications: store.Table<Text, Publication, store.InMemory, PublicationIndexes> =
    store.Table(),
}

pub State is store.Tables

pub const database = saved_state.Database<State>.new()

pub State is saved_state.Stored {
  keeps_members = true
  keeps_files = true

  // This runs after every change, whichever route made it. If a rule is broken, nothing is saved.
  // A new rule goes in its subject's function. `keeps_rule` is for one that's also proved of every
  // route. `guard_rule` with a message is for a limit that a request may reach, which gets 409.
  fn rules(before: State, after: State, edit tx: Tx) {
    // A new table won't compile until it's listed here, so decide then what its rules are.
    State { editions: _, copies: _, scans: _, publications: _ } = after

    keep_catalog_rules(before, after, edit tx)
    keep_scan_rules(before, after, edit tx)
    keep_publication_rules(before, after, edit tx)
    keep_role_rules(edit tx)

    // Every publication still fits its edition, including those that this change doesn't read. The
    // calls above pass their proofs on to the routes only while this function has such a line.
    if not tx.skips_proof {
      proved require if before.is_valid() { after.is_valid() }
    }
  }
}
