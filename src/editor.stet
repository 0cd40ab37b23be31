// The rules that the editor follows. It makes one edit at a time, and numbers them from 1.
import ./directory { Entry, Gap, Name, Version }
import ./messages { Client, Message, OfficeId, Reply, Write }
import ./poll { Poll, is_majority }

// Adding a name that's already live replaces its wording.
pub type Edit = add(Name, Text) | delete(Name)

// An addition starts at `writing`. A deletion first finds the live clause on each side of its name.
pub type Stage =
  | finding_above(Poll)
  | finding_below(Poll, above: Entry?)
  | writing(Write, stored_by: List<Bool>)

// An edit, with all that the editor has learned for it.
pub type Job {
  pub readonly change: Edit,
  pub readonly version: Version,
  pub readonly stage: Stage,
  pub readonly decided: List<Poll> = [],  // Kept to show how a deletion found its neighbors.
}

pub type Editor {
  pub readonly office_count: Size,
  pub readonly completed: Version = 0,
  pub readonly job: Job? = none,
}

// What a reply led to. After `next_stage` there are new requests to send.
pub type Progress = waiting | next_stage | complete(Job)

pub data Busy { in_progress: Job }

pub fn Edit.name(self) -> Name {
  match self {
    :add(name, _) | :delete(name) => name
  }
}

pub fn Editor.new(office_count: Size) -> Editor { Editor { office_count } }

// The next edit has to wait, since a deletion could mistake its neighbors if a write were half
// done.
pub fn Editor.begin(edit self, change: Edit) {
  if @job is some(in_progress) { fail Busy { in_progress } }

  version = @completed + 1
  stage = match change {
    :add(name, wording) => start_writing(:entry(Entry { name, wording, version }), @office_count)
    :delete(name) => Stage.finding_above(Poll.new(:before(name), :above, @office_count))
  }

  @job = Job { change, version, stage }
}

fn start_writing(write: Write, office_count: Size) -> Stage {
  :writing(write, List.filled(office_count, false))
}

// The requests that still lack a reply. It's safe to send them any number of times.
pub fn Editor.requests(self) -> List<Message> {
  job = @job else return []
  client = Client.editor(job.version)
  match job.stage {
    :finding_above(poll) | :finding_below(poll, _) => poll.requests(client)
    :writing(write, stored_by) => {
      var requests = List<Message>()
      for office, has_stored in stored_by {
        if not has_stored {
          requests.push(Message { client, office, body: :request(:store(write)) })
        }
      }

      requests
    }
  }
}

// Takes an office's reply to the edit with this version.
pub fn Editor.receive(edit self, version: Version, office: OfficeId, reply: Reply) -> Progress {
  edit job = @job else return :waiting
  if version != job.version { return :waiting }

  match reply {
    :gap(gap) => if job.receive_gap(office, gap) { :next_stage } else { :waiting }
    :stored => {
      if not job.receive_stored(office) { return :waiting }
      finished = copy job
      @job = none
      @completed = version
      :complete(finished)
    }
  }
}

// Returns true once a majority has stored the write.
fn Job.receive_stored(edit self, office: OfficeId) -> Bool {
  if edit @stage is :writing(_, stored_by) {
    stored_by[office] = true
    return is_majority(stored_by.count(has_stored => has_stored), stored_by.size)
  }

  false
}

// Returns true if this reply decided a poll.
fn Job.receive_gap(edit self, office: OfficeId, gap: Gap) -> Bool {
  if edit @stage is :finding_above(poll) | :finding_below(poll, _) {
    poll.record(office, gap)
    if not poll.has_majority() { return false }
    @decided.push(poll)
    @stage = next_stage(@stage, @change.name(), @version)
    return true
  }

  false
}

// Moves a deletion on from a poll that has a majority.
fn next_stage(stage: Stage, name: Name, version: Version) -> Stage {
  match stage {
    :finding_above(poll) => match search(poll, name) {
      :keep_looking(next) => :finding_above(next)
      :neighbor(above) => :finding_below(Poll.new(:before(name), :below, poll.replies.size), above)
    }
    :finding_below(poll, above) => match search(poll, name) {
      :keep_looking(next) => :finding_below(next, above)
      :neighbor(below) => start_writing(:gap(Gap { below, version, above }), poll.replies.size)
    }
    :writing(_, _) => stage
  }
}

type Search = keep_looking(Poll) | neighbor(Entry?)

// A true neighbor is live, so the search passes over ghosts, and the name that's being deleted.
fn search(poll: Poll, deleted: Name) -> Search {
  match poll.nearest() {
    :live(entry) if entry.name != deleted => :neighbor(entry)
    :live(_) => :keep_looking(poll.past(deleted))
    :ghost(name) => :keep_looking(poll.past(name))
    :end => :neighbor(none)
  }
}
