// What a repair offers an office, and how a listing gives one that has the whole library.
import ./directory { Directory, Version }
import ./editor { Edit }
import ./history { is_up_to_date }
import ./poll { Finding, Poll }
import ./proofs/snapshots {
  a_ghost_settles_its_gap, a_quiet_poll_is_exact, is_copied_up_to, is_right_gap, is_right_poll,
  is_whole_walk, place_after, place_at,
}
import ./proofs/votes { Past }

// A directory as it stood after this many edits. A listing's has missed none of them, but a peer's
// may have.
pub data Snapshot { version: Version, directory: Directory }

// Each part comes from whichever reply is newest there, so no single office has to have every edit.
// The listing has to have finished, and to have overlapped no edit.
pub fn Snapshot.of_listing(polls: [Poll], version: Version) -> Snapshot {
  claim result.version == version
  claim every past: Past {
    if version == past.edits.size and is_whole_walk(past.edits, version, polls) {
      is_up_to_date(past.edits, result.directory)
    }
  }

  var library = Snapshot { version, directory: Directory.new() }
  for at, poll in polls {
    invariant every past: Past {
      if version == past.edits.size and is_whole_walk(past.edits, version, polls) {
        is_copied_up_to(past.edits, library.directory, place_at(polls, at, none))
      }
    }

    library.extend(poll, poll.nearest())
  }

  library
}

fn Snapshot.extend(edit self, poll: Poll, finding: Finding) {
  proved require poll.is_nearest(finding)
  claim @version == old @version
  claim every past: Past {
    if @version == past.edits.size
        and is_right_poll(past.edits, @version, poll)
        and is_copied_up_to(past.edits, old @directory, poll.place) {
      is_copied_up_to(past.edits, @directory, place_after(finding))
    }
  }

  @directory.set_last_gap(@last_gap_version(poll, finding))
  if finding is :live(entry) { @directory.store(entry) }
}

// All the names between two live clauses share a version, so the vote on a ghost settles it.
fn Snapshot.last_gap_version(self, poll: Poll, finding: Finding) -> Version {
  proved require poll.is_nearest(finding)
  claim every past: Past {
    if @version == past.edits.size
        and is_right_poll(past.edits, @version, poll)
        and is_copied_up_to(past.edits, @directory, poll.place) {
      is_right_gap(past.edits, @directory, poll, finding, result)
    }
  } by {
    a_quiet_poll_is_exact(past.edits, @version, poll, finding)
    if finding is :ghost(name) {
      a_ghost_settles_its_gap(past.edits, @version, @directory, poll, finding, name)
    } else if poll.place is :after(name) and @directory.vote(name).wording is none {
      a_ghost_settles_its_gap(past.edits, @version, @directory, poll, finding, name)
    }
  }

  if finding is :ghost(name) { return poll.winner(name).version }
  if poll.place is :after(name) {
    passed = @directory.look_up(name)
    if passed.wording is none { return passed.version }
  }

  poll.newest_gap()
}
