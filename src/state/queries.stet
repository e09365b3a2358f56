// What the routes, the rules and the claims ask of the stored data.
part of state

// Returns an edition's copies with their ids, oldest first.
pub fn State.copies_of(self, edition_id: Str) -> List<(Text, Printing)> {
  claim every id: Text {
    (any (each_id, _) in result { each_id == id })
      == (@copies.row(id)?.edition_id == some(edition_id))
  }

  @copies.all_with_key(it => it.edition, edition_id).to_list()
}

pub fn State.copy_count(self, edition_id: Str) -> Int {
  @copies.count_by(it => it.edition, edition_id)
}

// Whether another copy of the same edition has this one's name, ignoring spaces at either end.
pub fn State.has_namesake(self, id: Str, printing: Printing) -> Bool {
  claim result == any other_id: Text {
    other_id != id
      and @copies.row(other_id) is some(other)
      and other.edition_id == printing.edition_id
      and unicode.trim(other.name) == unicode.trim(printing.name)
  }

  @copies_of(printing.edition_id).any(((other_id, other)) => {
    other_id != id and unicode.trim(other.name) == unicode.trim(printing.name)
  })
}

pub fn State.edition_of(self, printing: Printing) -> Edition {
  @editions.get(printing.edition_id) else panic("every copy has an edition")
}

// The numbering of the edition that a copy belongs to.
pub spec fn State.numbering_at(self, copy_id: Str) -> Numbering? {
  printing = try @copies.row(copy_id)
  @editions.row(printing.edition_id)?.numbering
}

// Whether this describes a stored scan, of one of this edition's copies.
pub spec fn State.stores_edition_scan(self, edition_id: Str, candidate: Candidate) -> Bool {
  @copies.row(candidate.copy_id) is some(printing)
    and printing.edition_id == edition_id
    and @stores_scan(candidate)
}

// Whether this describes a stored scan, of any edition.
pub spec fn State.stores_scan(self, candidate: Candidate) -> Bool {
  @scans.row((candidate.copy_id, candidate.scan_id)) is some(scan)
    and scan.place == candidate.place
    and scan.legibility == candidate.legibility
}

// Returns the scans of every copy that was printed from an edition's blocks.
pub fn State.candidates(self, edition_id: Str) -> List<Candidate> {
  claim every candidate: Candidate {
    result.has(candidate) == @stores_edition_scan(edition_id, candidate)
  }

  copies = @copies_of(edition_id)
  var found = List<Candidate>()
  for at, (copy_id, _) in copies {
    invariant every candidate: Candidate {
      found.has(candidate)
        == (@stores_scan(candidate) and any i in 0..at { copies[i].0 == candidate.copy_id })
    }

    found.append(@candidates_in(copy_id))
  }

  found
}

fn State.candidates_in(self, id: Str) -> List<Candidate> {
  claim every candidate: Candidate {
    result.has(candidate) == (candidate.copy_id == id and @stores_scan(candidate))
  }

  @scans.all().under(id).to_list().map((((copy_id, scan_id), scan)) => {
    Candidate { copy_id, scan_id, place: scan.place, legibility: scan.legibility }
  })
}

fn State.is_copy_of(self, edition_id: Str, copy_id: Str) -> Bool {
  @copies.get(copy_id) is some(printing) and printing.edition_id == edition_id
}
