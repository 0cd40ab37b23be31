// Why a majority read is right. Every vote is true of the library as it was at the vote's version,
// and some office in any majority has heard of the name's last completed edit.
import ../directory { Gap, Name, Version, Vote }
import ../editor { Edit, Job }
import ../history { could_list, could_read, is_vote_in, stamps, version_in, wording_in }
import ../messages { OfficeId, Request }
import ../poll { Finding, Poll }
import ../reader { Query }

// What a reader asked, and how many edits were complete when it began.
pub data Read { query: Query, completed: Size }

// All that has happened in a run. No node knows this, and it only ever grows.
pub spec data Past {
  office_count: Size,
  edits: List<Edit>,  // Those that have begun. Version v is `edits[v - 1]`.
  quorums: List<List<Bool>>,  // For each completed edit, the offices that had confirmed it.
  stored: SpecSet<(OfficeId, Version)>,  // The writes that each office has stored.
  reads: List<Read>,  // By the reader's id.
}

pub spec fn Past.is_valid(self) -> Bool {
  @quorums.size <= @edits.size
    and (every quorum in @quorums {
      quorum.size == @office_count and 2 * quorum.count(is_in => is_in) > @office_count
    })
    and (every begun in @reads { begun.completed <= @quorums.size })
    and every office: OfficeId {
      every version: Version {
        if @confirmed(version, office) { @has_stored(office, version) }
      }
    }
}

pub spec fn Past.confirmed(self, version: Int, office: OfficeId) -> Bool {
  @quorums.get(version - 1) is some(quorum) and quorum.get(office) == true
}

pub spec fn Past.has_stored(self, office: OfficeId, version: Version) -> Bool {
  @stored.has((office, version))
}

pub spec fn Past.after_handling(self, office: OfficeId, request: Request) -> Past {
  :store(write) = request else return self
  Past { ..self, stored: @stored.with_key((office, write.version())) }
}

pub spec fn Past.after_completing(self, job: Job) -> Past {
  :writing(_, stored_by) = job.stage else return self
  Past { ..self, quorums: @quorums + [stored_by] }
}

pub spec fn is_true(edits: [Edit], name: Name, vote: Vote) -> Bool {
  vote.version <= edits.size and is_vote_in(edits[..vote.version], name, vote)
}

// The vote is true, and none of the first `count` edits has replaced it.
pub spec fn is_current(edits: [Edit], count: Size, name: Name, vote: Vote) -> Bool {
  count <= edits.size
    and is_true(edits, name, vote)
    and version_in(edits[..count], name) <= vote.version
}

// An office may be out of date, but not about an edit that it helped to complete.
pub spec fn Past.is_honest(
  self,
  completed: Size,
  office: OfficeId,
  name: Name,
  vote: Vote,
) -> Bool {
  if completed > @edits.size { return false }
  last = version_in(@edits[..completed], name)
  is_true(@edits, name, vote) and (last <= vote.version or not @confirmed(last, office))
}

pub spec fn Past.is_honest_gap(self, completed: Size, office: OfficeId, gap: Gap) -> Bool {
  every name: Name {
    if gap.vote(name) is some(vote) { @is_honest(completed, office, name, vote) }
  }
}

pub spec fn Past.is_honest_poll(self, completed: Size, poll: Poll) -> Bool {
  completed <= @quorums.size
    and poll.replies.size == @office_count
    and every office, reply in poll.replies {
      if reply is some(gap) { @is_honest_gap(completed, office, gap) }
    }
}

proof fn unedited_names_stay(edits: [Edit], earlier: Size, later: Size, name: Name) {
  require earlier <= later <= edits.size, version_in(edits[..later], name) <= earlier
  claim wording_in(edits[..earlier], name) == wording_in(edits[..later], name)
  claim version_in(edits[..earlier], name) == version_in(edits[..later], name)
}

proof fn a_current_vote_is_right(edits: [Edit], completed: Size, name: Name, vote: Vote) {
  require is_current(edits, completed, name, vote)
  claim could_read(edits, completed, name, vote)
  claim could_list(edits, completed, name, vote.wording is not none)
  claim if vote.version <= completed { is_vote_in(edits[..completed], name, vote) }

  // An older vote still holds, since no edit in between stamped this name.
  if vote.version <= completed { unedited_names_stay(edits, vote.version, completed, name) }
}

proof fn a_majority_knows(past: Past, completed: Size, poll: Poll, name: Name) {
  require past.is_valid(), past.is_honest_poll(completed, poll)
  require poll.has_majority(), poll.speaks_for(name)
  claim any reply in poll.replies {
    reply is some(gap)
      and gap.vote(name) is some(vote)
      and is_current(past.edits, completed, name, vote)
  }

  last = version_in(past.edits[..completed], name)
  if last > 0 { majorities_meet(past.quorums[last - 1], poll.replies) }
}

proof fn majorities_meet(quorum: [Bool], replies: [Gap?]) {
  require quorum.size == replies.size
  require quorum.count(is_in => is_in) + replies.count(reply => reply is not none) > replies.size
  claim any office in 0..replies.size { quorum[office] and replies[office] is not none }

  end = replies.size - 1
  if not quorum[end] or replies[end] is none { majorities_meet(quorum[..end], replies[..end]) }
}

pub proof fn the_winner_is_current(
  past: Past,
  completed: Size,
  poll: Poll,
  name: Name,
  vote: Vote,
) {
  require past.is_valid(), past.is_honest_poll(completed, poll)
  require poll.has_majority(), poll.is_winner(name, vote)

  about past.is_honest_poll(completed, poll), poll.is_winner(name, vote)
  claim is_current(past.edits, completed, name, vote)
  claim could_read(past.edits, completed, name, vote)
  claim could_list(past.edits, completed, name, vote.wording is not none)

  // Some reply is current, and the winner is at least as new as that one.
  a_majority_knows(past, completed, poll, name)
  a_current_vote_is_right(past.edits, completed, name, vote)
}

// A name that's inside every reply's gap needs no poll of its own.
proof fn a_skipped_name_is_absent(past: Past, completed: Size, poll: Poll, name: Name) {
  require past.is_valid(), past.is_honest_poll(completed, poll)
  require poll.has_majority(), poll.is_in_every_gap(name)
  claim could_list(past.edits, completed, name, false)

  a_majority_knows(past, completed, poll, name)
  prove every vote: Vote {
    if is_current(past.edits, completed, name, vote) {
      could_list(past.edits, completed, name, vote.wording is not none)
    }
  } by {
    a_current_vote_is_right(past.edits, completed, name, vote)
  }
}

pub proof fn a_finding_is_right(past: Past, completed: Size, poll: Poll, finding: Finding) {
  require past.is_valid(), past.is_honest_poll(completed, poll)
  require poll.has_majority(), poll.is_nearest(finding)

  about past.is_honest_poll(completed, poll), poll.is_nearest(finding)
  claim if finding is :live(entry) {
    is_current(past.edits, completed, entry.name, entry.vote())
      and could_list(past.edits, completed, entry.name, true)
  }

  claim if finding is :ghost(name) { could_list(past.edits, completed, name, false) }
  claim every name: Name {
    if poll.skips(finding, name) { could_list(past.edits, completed, name, false) }
  } by {
    a_skipped_name_is_absent(past, completed, poll, name)
  }
}
