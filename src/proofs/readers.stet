// Why a reader's answer is right. A listing has judged each name that it has walked past.
import ../directory { Gap, Name, Place }
import ../history { could_list, is_ascending, is_right }
import ../messages { OfficeId }
import ../poll { Finding, Poll }
import ../reader { Progress, Reader }
import ./snapshots { is_right_walk }
import ./votes { Past, a_finding_is_right }

spec fn is_listed_so_far(past: Past, completed: Size, place: Place, names: [Name]) -> Bool {
  opaque
  is_ascending(names) and every name: Name {
    if place.follows(name) {
      could_list(past.edits, completed, name, names.has(name))
    } else {
      not names.has(name)
    }
  }
}

pub spec fn is_sound_reader(past: Past, completed: Size, reader: Reader) -> Bool {
  next: Place? = if reader.poll.has_majority() { none } else { reader.poll.place }
  past.is_honest_poll(completed, reader.poll)
    and reader.poll.side is :above
    and (reader.query is :lookup(_)
      or (is_listed_so_far(past, completed, reader.poll.place, reader.live_names)
        and is_right_walk(past.edits, completed, reader.decided, next)))
}

// In any run, an honest reply keeps a reader sound, and any answer that it leads to is right.
pub spec fn is_sound_step(
  before: Reader,
  office: OfficeId,
  gap: Gap,
  after: Reader,
  progress: Progress,
) -> Bool {
  every past: Past {
    every completed: Size {
      if past.is_valid()
          and is_sound_reader(past, completed, before)
          and past.is_honest_gap(completed, office, gap) {
        is_sound_reader(past, completed, after)
          and if progress is :answered(answer) {
            is_right(past.edits, completed, before.query, answer)
          }
      }
    }
  }
}

spec fn is_listed_through(past: Past, completed: Size, finding: Finding, names: [Name]) -> Bool {
  match finding {
    :live(entry) => is_listed_so_far(past, completed, :after(entry.name), names + [entry.name])
    :ghost(name) => is_listed_so_far(past, completed, :after(name), names)
    :end => is_ascending(names)
      and every name: Name { could_list(past.edits, completed, name, names.has(name)) }
  }
}

pub proof fn a_listing_moves_on(poll: Poll, names: [Name], finding: Finding) {
  require poll.has_majority(), poll.is_nearest(finding)
  claim every past: Past {
    every completed: Size {
      if past.is_valid()
          and past.is_honest_poll(completed, poll)
          and poll.side is :above
          and is_listed_so_far(past, completed, poll.place, names) {
        is_listed_through(past, completed, finding, names)
      }
    }
  } by {
    a_finding_is_right(past, completed, poll, finding)
  }
}
