// Why an office stays honest: each write is right as of its own version, and the office stores
// writes only in order.
import ../comparison { Difference }
import ../directory { Name, Version }
import ../editor { Edit }
import ../history { are_differences, is_up_to_date, stamps, wording_in, would_lower }
import ../messages { OfficeId, Write }
import ../office { Office }
import ../snapshot { Snapshot }
import ./votes { Past, is_current, is_true }

// The write speaks for every name that its edit stamps. All that it says is true of the library
// just after that edit, so a gap covers no live clause.
pub spec fn is_sound_write(edits: [Edit], write: Write) -> Bool {
  version = write.version()
  1 <= version <= edits.size and every name: Name {
    if write.vote(name) is some(vote) {
      vote.version <= version and is_current(edits, version, name, vote)
    } else {
      not stamps(edits[..version], name)
    }
  }
}

// A deletion's gap covers the deleted name, and no clause that's live.
pub proof fn a_gap_hides_only_the_absent(edits: [Edit], write: Write, deleted: Name) {
  require is_sound_write(edits, write), edits[write.version() - 1] == :delete(deleted)
  claim write is :gap(gap) and gap.covers(deleted) and every name: Name {
    if gap.covers(name) { wording_in(edits[..gap.version], name) is none }
  }
}

pub spec fn has_heard(edits: [Edit], office: Office, version: Version) -> Bool {
  1 <= version <= edits.size and version <= office.newest and every name: Name {
    if stamps(edits[..version], name) { version <= office.directory.vote(name).version }
  }
}

pub spec fn is_truthful(edits: [Edit], office: Office) -> Bool {
  office.newest <= edits.size and every name: Name {
    office.directory.vote(name).version <= office.newest
      and is_true(edits, name, office.directory.vote(name))
  }
}

pub spec fn is_sound_office(past: Past, id: OfficeId, office: Office) -> Bool {
  is_truthful(past.edits, office) and every version: Version {
    if past.has_stored(id, version) { has_heard(past.edits, office, version) }
  }
}

pub proof fn storing_loses_nothing(edits: [Edit], before: Office, write: Write, after: Office) {
  require is_truthful(edits, before), is_sound_write(edits, write), after.has_applied(write, before)
  claim is_truthful(edits, after), has_heard(edits, after, write.version())
  claim after.is_no_older_than(before)
  claim every version: Version {
    if has_heard(edits, before, version) { has_heard(edits, after, version) }
  }
}

pub spec fn is_sound_snapshot(edits: [Edit], snapshot: Snapshot) -> Bool {
  snapshot.version <= edits.size and every name: Name {
    snapshot.directory.vote(name).version <= snapshot.version
      and is_true(edits, name, snapshot.directory.vote(name))
  }
}

// A library that has missed no edit has all that any office has heard of.
pub proof fn the_whole_library_lowers_nothing(edits: [Edit], library: Snapshot, office: Office) {
  require library.version == edits.size, is_up_to_date(edits, library.directory)
  require is_truthful(edits, office)
  claim is_sound_snapshot(edits, library), not would_lower(library.directory, office.directory)
}

// The office only takes a snapshot that has all that it has heard of.
pub proof fn repairing_loses_nothing(
  edits: [Edit],
  before: Office,
  offered: Snapshot,
  after: Office,
) {
  require is_truthful(edits, before), is_sound_snapshot(edits, offered)
  require before.newest <= offered.version == after.newest, after.directory == offered.directory
  require not would_lower(offered.directory, before.directory)
  claim is_truthful(edits, after), after.is_no_older_than(before)
  claim every version: Version {
    if has_heard(edits, before, version) { has_heard(edits, after, version) }
  }
}

// Any clause that a comparison leaves out has the library's wording at that office, or is absent
// from both. So it overlooks no retired clause, and no old wording.
pub proof fn a_comparison_overlooks_nothing(
  edits: [Edit],
  office: Office,
  rows: [Difference],
  name: Name,
) {
  require is_truthful(edits, office), are_differences(edits, office.directory, rows)
  require every row in rows { row.name != name }
  claim office.directory.vote(name).wording == wording_in(edits, name)
}
