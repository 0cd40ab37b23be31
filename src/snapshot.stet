// The whole library, put together from the polls of one listing. Each part comes from whichever
// reply is newest there, so no single office has to have every edit.
import ./directory { Directory, Gap, Version }
import ./poll { Poll }

// What an office would hold after this many edits, if it had missed none.
pub data Snapshot { version: Version, directory: Directory }

// The listing has to have finished, and to have overlapped no edit.
pub fn Snapshot.of_listing(polls: [Poll], version: Version) -> Snapshot {
  var directory = Directory.new(), is_past_ghost = false
  for poll in polls {
    finding = poll.nearest()

    // All the names between two live clauses share a version, so the vote on a ghost settles it.
    if finding is :ghost(name) {
      set_last_gap(edit directory, poll.winner(name).version)
    } else if not is_past_ghost {
      set_last_gap(edit directory, poll.newest_gap())
    }

    if finding is :live(entry) { directory.store(entry) }
    is_past_ghost = finding is :ghost(_)
  }

  Snapshot { version, directory }
}

fn set_last_gap(edit directory: Directory, version: Version) {
  directory.widen(Gap { below: directory.entries.last(), version, above: none })
}
