// Why the editor's writes are sound. A deletion has shown that each name it has searched past is
// absent, and no other edit can change that before it writes.
import ../directory { Entry, Name, Version }
import ../editor { Edit, Editor, Job, Search, Stage }
import ../history { wording_in }
import ../messages { OfficeId, Reply }
import ../poll { Finding, Poll, Side, is_nearer }
import ./offices { is_sound_write }
import ./votes { Past, is_current }

// The editor's job is the last edit in `past`, and the only one that isn't complete.
pub spec fn is_in_progress(past: Past, change: Edit, version: Version) -> Bool {
  version == past.edits.size == past.quorums.size + 1 and past.edits[version - 1] == change
}

// The search above a name also passes over the name itself.
spec fn is_on_side(name: Name, side: Side, deleted: Name) -> Bool {
  (name < deleted) == (side is :below)
}

pub spec fn is_sound_search(past: Past, version: Version, deleted: Name, poll: Poll) -> Bool {
  version >= 1 and past.is_honest_poll(version - 1, poll) and every name: Name {
    if is_on_side(name, poll.side, deleted) {
      poll.is_ahead(name) or wording_in(past.edits, name) is none
    } else {
      not poll.is_ahead(name)
    }
  }
}

pub spec fn is_true_neighbor(
  past: Past,
  version: Version,
  deleted: Name,
  side: Side,
  neighbor: Entry?,
) -> Bool {
  is_live = if neighbor is some(entry) {
    entry.name != deleted
      and is_on_side(entry.name, side, deleted)
      and is_current(past.edits, version, entry.name, entry.vote())
  }

  is_live and every name: Name {
    is_between = is_on_side(name, side, deleted)
      and if neighbor is some(entry) { is_nearer(name, entry.name, side) }
    if is_between { wording_in(past.edits, name) is none }
  }
}

pub spec fn is_sound_stage(past: Past, change: Edit, version: Version, stage: Stage) -> Bool {
  match stage {
    :finding_above(poll) => {
      change is :delete(name) and poll.side is :above and is_sound_search(past, version, name, poll)
    }
    :finding_below(poll, above) => {
      change is :delete(name)
        and poll.side is :below
        and is_sound_search(past, version, name, poll)
        and is_true_neighbor(past, version, name, :above, above)
    }
    :writing(write, stored_by) => {
      write.version() == version
        and is_sound_write(past.edits, write)
        and stored_by.size == past.office_count
        and every office, has_stored in stored_by {
          not has_stored or past.has_stored(office, version)
        }
    }
  }
}

pub spec fn is_sound_job(past: Past, job: Job) -> Bool {
  is_in_progress(past, job.change, job.version)
    and is_sound_stage(past, job.change, job.version, job.stage)
}

pub spec fn is_sound_editor(past: Past, editor: Editor) -> Bool {
  editor.office_count == past.office_count
    and editor.completed == past.quorums.size
    and if editor.job is some(job) {
      is_sound_job(past, job)
    } else {
      past.edits.size == past.quorums.size
    }
}

pub spec fn is_sound_reply(past: Past, version: Version, office: OfficeId, reply: Reply) -> Bool {
  match reply {
    :gap(gap) => version >= 1 and past.is_honest_gap(version - 1, office, gap)
    :stored => past.has_stored(office, version)
    :contents(_) | :declined => false
  }
}

// In any run, this is a right way for a sound search to go on from this poll.
pub spec fn is_sound_turn(poll: Poll, deleted: Name, turn: Search) -> Bool {
  every past: Past {
    every version: Version {
      if past.is_valid()
          and is_in_progress(past, :delete(deleted), version)
          and is_sound_search(past, version, deleted, poll) {
        match turn {
          :keep_looking(next) =>
            next.side == poll.side and is_sound_search(past, version, deleted, next)
          :neighbor(neighbor) => is_true_neighbor(past, version, deleted, poll.side, neighbor)
        }
      }
    }
  }
}

// What was true before a deletion is true after it, of every name but the deleted one.
pub proof fn a_finding_outlasts_the_deletion(poll: Poll, deleted: Name, finding: Finding) {
  require poll.has_majority(), poll.is_nearest(finding)
  claim every past: Past {
    every version: Version {
      if past.is_valid()
          and is_in_progress(past, :delete(deleted), version)
          and past.is_honest_poll(version - 1, poll) {
        wording_in(past.edits, deleted) is none
          and (if finding is :ghost(name) { wording_in(past.edits, name) is none })
          and (if finding is :live(entry) and entry.name != deleted {
            is_current(past.edits, version, entry.name, entry.vote())
          })
          and every name: Name {
            if poll.skips(finding, name) { wording_in(past.edits, name) is none }
          }
      }
    }
  }
}
