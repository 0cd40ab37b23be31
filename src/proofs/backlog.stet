// Why a search comes to an end. Each poll walks past a name that some edit added, and never goes
// back. So a client has a backlog, which is the most replies that it could still need.
import ../directory { Name, Place }
import ../editor { Edit, Stage }
import ../poll { Finding, Poll, Side }
import ../reader { Reader }
import ./votes { Past }

spec fn count_ahead(edits: [Edit], place: Place, side: Side) -> Int {
  claim 0 <= result <= edits.size

  last = edits.last() else return 0
  is_ahead = place.follows(last.name()) == (side is :below)
  count_ahead(edits[..edits.size - 1], place, side) + if is_ahead { 1 } else { 0 }
}

// The most polls that could follow this one in its search.
pub spec fn polls_left(edits: [Edit], poll: Poll) -> Int {
  count_ahead(edits, poll.place, poll.side)
}

pub spec fn missing(poll: Poll) -> Int {
  poll.replies.size - poll.replies.count(reply => reply is not none)
}

pub spec fn reader_backlog(edits: [Edit], reader: Reader) -> Int {
  claim result >= 0

  polls_left(edits, reader.poll) * reader.poll.replies.size + missing(reader.poll)
}

// After the search above come a whole search below, and then the write.
pub spec fn stage_backlog(edits: [Edit], stage: Stage) -> Int {
  claim result >= 0

  rounds_left(edits, stage) * stage.office_count() + match stage {
    :finding_above(poll) | :finding_below(poll, _) => missing(poll)
    :writing(_, stored_by) => stored_by.size - stored_by.count(has_stored => has_stored)
  }
}

pub spec fn rounds_left(edits: [Edit], stage: Stage) -> Int {
  match stage {
    :finding_above(poll) => polls_left(edits, poll) + edits.size + 2
    :finding_below(poll, _) => polls_left(edits, poll) + 1
    :writing(_, _) => 0
  }
}

spec fn polls_left_past(edits: [Edit], poll: Poll, name: Name) -> Int {
  count_ahead(edits, if poll.side is :below { :before(name) } else { :after(name) }, poll.side)
}

proof fn passing_a_name_leaves_fewer(edits: [Edit], poll: Poll, name: Name) {
  require poll.is_ahead(name)
  claim polls_left_past(edits, poll, name) <= polls_left(edits, poll)
  claim if any change in edits { change.name() == name } {
    polls_left_past(edits, poll, name) < polls_left(edits, poll)
  }

  if edits.size > 0 {
    passing_a_name_leaves_fewer(edits[..edits.size - 1], poll, name)
  }
}

// An honest office only has entries that were added, so fewer polls are left past any of them.
pub proof fn a_search_gets_nearer(poll: Poll, finding: Finding) {
  require poll.is_nearest(finding)
  claim every past: Past {
    every completed: Size {
      if past.is_honest_poll(completed, poll) and finding.name() is some(name) {
        polls_left_past(past.edits, poll, name) < polls_left(past.edits, poll)
      }
    }
  } by {
    if finding.name() is some(name) {
      prove any change in past.edits { change.name() == name }
      passing_a_name_leaves_fewer(past.edits, poll, name)
    }
  }
}
