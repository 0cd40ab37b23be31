// Why a listing's polls give the whole library. They walk from the start to the end, each has right
// winners, and all the names between two live clauses share a version.
import ../directory { Directory, Name, Place, Vote }
import ../editor { Edit }
import ../history { could_read, is_between, is_vote_in, stamps, version_in, wording_in }
import ../poll { Finding, Poll }
import ./votes { Past, the_winner_is_current }

pub spec fn is_right_poll(edits: [Edit], completed: Size, poll: Poll) -> Bool {
  opaque
  poll.side is :above and poll.place is :start | :after(_) and every name: Name {
    every vote: Vote {
      if poll.is_winner(name, vote) { could_read(edits, completed, name, vote) }
    }
  }
}

// Where a listing looks next, or none if it has come to the end.
pub spec fn place_after(finding: Finding) -> Place? { Place.after(try finding.name()) }

pub spec fn is_next(poll: Poll, next: Place?) -> Bool {
  opaque
  every finding: Finding {
    if poll.is_nearest(finding) { next == place_after(finding) }
  }
}

pub spec fn place_at(polls: [Poll], at: Int, end: Place?) -> Place? {
  if polls.get(at) is some(poll) { poll.place } else { end }
}

pub spec fn is_right_walk(edits: [Edit], completed: Size, polls: [Poll], end: Place?) -> Bool {
  opaque
  place_at(polls, 0, end) == :start and every at, poll in polls {
    is_right_poll(edits, completed, poll) and is_next(poll, place_at(polls, at + 1, end))
  }
}

pub spec fn is_whole_walk(edits: [Edit], completed: Size, polls: [Poll]) -> Bool {
  is_right_walk(edits, completed, polls, none)
}

proof fn one_name_is_nearest(poll: Poll, finding: Finding) {
  require poll.is_nearest(finding)
  claim is_next(poll, place_after(finding))
}

pub proof fn a_walk_moves_on(polls: [Poll], poll: Poll, finding: Finding) {
  require poll.has_majority(), poll.is_nearest(finding), poll.place is :start | :after(_)
  claim every past: Past {
    every completed: Size {
      if past.is_valid()
          and past.is_honest_poll(completed, poll)
          and poll.side is :above
          and is_right_walk(past.edits, completed, polls, poll.place) {
        is_right_walk(past.edits, completed, polls + [poll], place_after(finding))
      }
    }
  } by {
    one_name_is_nearest(poll, finding)

    // The poll is right because a majority replied.
    prove every name: Name {
      every vote: Vote {
        if poll.is_winner(name, vote) { could_read(past.edits, completed, name, vote) }
      }
    } by {
      the_winner_is_current(past, completed, poll, name, vote)
    }
  }
}

proof fn a_gap_has_one_version(edits: [Edit], one: Name, other: Name) {
  require every name: Name {
    if is_between(name, one, other) { wording_in(edits, name) is none }
  }

  claim version_in(edits, one) == version_in(edits, other)

  prove wording_in(edits, one) is none and wording_in(edits, other) is none

  // The last edit added neither, and a deletion that reaches one reaches the other.
  prove stamps(edits, one) == stamps(edits, other)

  if not edits.is_empty() and not stamps(edits, one) {
    a_gap_has_one_version(edits[..edits.size - 1], one, other)
  }
}

// The directory is right as far as this place, and has no entry beyond it.
pub spec fn is_copied_up_to(edits: [Edit], directory: Directory, place: Place?) -> Bool {
  every name: Name {
    if place is some(next) and not next.follows(name) {
      directory.is_in_last_gap(name)
    } else {
      is_vote_in(edits, name, directory.vote(name))
    }
  }
}

// The name is in the directory's last gap, and no further on than this poll has shown it to run.
spec fn is_in_reach(directory: Directory, poll: Poll, finding: Finding, name: Name) -> Bool {
  directory.is_in_last_gap(name)
    and (not poll.is_ahead(name) or poll.skips(finding, name) or finding == :ghost(name))
}

pub spec fn is_right_gap(
  edits: [Edit],
  directory: Directory,
  poll: Poll,
  finding: Finding,
  version: Int,
) -> Bool {
  every name: Name {
    if is_in_reach(directory, poll, finding, name) {
      wording_in(edits, name) is none and version_in(edits, name) == version
    }
  }
}

pub proof fn a_quiet_poll_is_exact(edits: [Edit], completed: Size, poll: Poll, finding: Finding) {
  require completed == edits.size, is_right_poll(edits, completed, poll), poll.is_nearest(finding)
  claim every name: Name {
    every vote: Vote {
      if poll.is_winner(name, vote) { is_vote_in(edits, name, vote) }
    }
  }

  claim if finding is :ghost(name) { wording_in(edits, name) is none }
  claim if finding is :live(entry) { is_vote_in(edits, entry.name, entry.vote()) }
  claim every name: Name {
    if poll.skips(finding, name) {
      wording_in(edits, name) is none and version_in(edits, name) == poll.newest_gap()
    }
  } by {
    prove poll.is_winner(name, Vote { version: poll.newest_gap(), wording: none })
  }
}

// A ghost is either what the poll found, or what the one before it did.
pub proof fn a_ghost_settles_its_gap(
  edits: [Edit],
  completed: Size,
  directory: Directory,
  poll: Poll,
  finding: Finding,
  ghost: Name,
) {
  require completed == edits.size, is_right_poll(edits, completed, poll), poll.is_nearest(finding)
  require is_copied_up_to(edits, directory, poll.place), directory.is_in_last_gap(ghost)
  require finding == :ghost(ghost) or poll.place == :after(ghost)
  claim is_right_gap(edits, directory, poll, finding, version_in(edits, ghost))

  a_quiet_poll_is_exact(edits, completed, poll, finding)

  prove every name: Name {
    if is_in_reach(directory, poll, finding, name) {
      version_in(edits, name) == version_in(edits, ghost)
    }
  } by {
    a_gap_has_one_version(edits, name, ghost)
  }
}
