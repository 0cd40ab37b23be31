// The rules that the editor follows. It makes one edit at a time, and numbers them from 1.
import ./counts { one_more }
import ./directory { Entry, Gap, Name, Version }
import ./messages { Body, Client, Message, OfficeId, Reply, Write }
import ./poll { Poll, is_majority }
import ./proofs/backlog { a_search_gets_nearer, polls_left, rounds_left, stage_backlog }
import ./proofs/edits {
  a_finding_outlasts_the_deletion, is_in_progress, is_sound_job, is_sound_reply, is_sound_stage,
  is_sound_turn,
}
import ./proofs/votes { Past }

// Adding a name that's already live replaces its wording.
pub type Edit = add(Name, Text) | delete(Name)

// An addition starts at `writing`. A deletion first finds the live clause on each side of its name.
pub type Stage =
  | finding_above(Poll)
  | finding_below(Poll, above: Entry?)
  | writing(Write, stored_by: List<Bool>)

// An edit, with all that the editor has learned for it.
pub type Job {
  pub readonly change: Edit,
  pub readonly version: Version,
  pub readonly stage: Stage,
  pub readonly decided: List<Poll> = [],  // Kept to show how a deletion found its neighbors.
}
  claim is_well_formed(@stage, @change.name())
  // A deletion's first poll is at its own name.
  claim if @change is :delete(name) {
    if @decided.first() is some(first) {
      first.place == :before(name)
    } else {
      @stage is :finding_above(poll) and poll.place == :before(name)
    }
  }

// A job grows with each ghost that it passes, so it mustn't be copied by accident.
Job is EditedInPlace

pub type Editor {
  pub readonly office_count: Size,
  pub readonly completed: Version = 0,
  pub readonly job: Job? = none,
}
  claim if @job is some(job) {
    job.stage.office_count() == @office_count and not job.stage.has_majority()
  }

// What a reply led to. After `next_stage` there are new requests to send.
pub type Progress = waiting | next_stage | complete(Job)

pub data Busy {}

pub fn Edit.name(self) -> Name {
  match self {
    :add(name, _) | :delete(name) => name
  }
}

pub spec fn Stage.office_count(self) -> Int {
  match self {
    :finding_above(poll) | :finding_below(poll, _) => poll.replies.size
    :writing(_, stored_by) => stored_by.size
  }
}

pub spec fn Stage.has_majority(self) -> Bool {
  match self {
    :finding_above(poll) | :finding_below(poll, _) => poll.has_majority()
    :writing(_, stored_by) => 2 * stored_by.count(has_stored => has_stored) > stored_by.size
  }
}

// The message is a request that still lacks a reply, or a reply that would count.
pub spec fn Editor.awaits(self, message: Message) -> Bool {
  @job is some(job)
    and message.client == :editor(job.version)
    and job.stage.awaits(message.office, message.body)
}

pub spec fn Stage.awaits(self, office: OfficeId, body: Body) -> Bool {
  match self {
    :finding_above(poll) | :finding_below(poll, _) => poll.awaits(office, body)
    :writing(write, stored_by) => stored_by.get(office) == false
      and (body == :request(:store(write)) or body is :reply(:stored))
  }
}

// Each search looks away from the deleted name, so the two neighbors will be in order.
spec fn is_well_formed(stage: Stage, deleted: Name) -> Bool {
  match stage {
    :finding_above(poll) => poll.side is :above and looks_away(poll, deleted)
    :finding_below(poll, above) => poll.side is :below
      and looks_away(poll, deleted)
      and if above is some(entry) { deleted < entry.name }
    :writing(_, _) => true
  }
}

spec fn looks_away(poll: Poll, deleted: Name) -> Bool {
  every name: Name {
    if poll.is_ahead(name) { (name < deleted) == (poll.side is :below) }
  }
}

// More than half of the offices have said that they stored the edit.
pub spec fn Job.is_confirmed(self) -> Bool {
  @stage is :writing(_, stored_by)
    and 2 * stored_by.count(has_stored => has_stored) > stored_by.size
}

pub fn Editor.new(office_count: Size) -> Editor { Editor { office_count } }

// The next edit has to wait, since a deletion could mistake its neighbors if a write were half
// done.
pub fn Editor.begin(edit self, change: Edit) {
  claim fails == (old @job is not none)
  claim if fails { self == old self }
  claim @completed == old @completed, @office_count == old @office_count
  claim if succeeds {
    @job is some(job) and every past: Past {
      if past.office_count == @office_count and is_in_progress(past, change, job.version) {
        is_sound_job(past, job)
      }
    }
  }

  claim if succeeds { @job?.version == @completed + 1 }

  if @job is not none { fail Busy {} }

  version = one_more(@completed)
  stage = match change {
    :add(name, wording) =>
      start_writing(:entry(Entry { name, wording: Frozen.of(wording), version }), @office_count)
    :delete(name) => Stage.finding_above(Poll.new(:before(name), :above, @office_count))
  }

  @job = Job { change, version, stage }
}

fn start_writing(write: Write, office_count: Size) -> Stage {
  :writing(write, List.filled(office_count, false))
}

// The requests that still lack a reply. It's safe to send them any number of times.
pub fn Editor.requests(self) -> List<Message> {
  claim every message: Message {
    result.has(message) == (message.body is :request(_) and @awaits(message))
  }

  job = @job else return []
  client = Client.editor(job.version)
  match job.stage {
    :finding_above(poll) | :finding_below(poll, _) => poll.requests(client)
    :writing(write, stored_by) => {
      var requests = List<Message>()
      for office, has_stored in stored_by {
        invariant every message: Message {
          requests.has(message)
            == (message.office < office and message.body is :request(_) and @awaits(message))
        }

        if not has_stored {
          requests.push(Message { client, office, body: :request(:store(write)) })
        }
      }

      requests
    }
  }
}

// Takes an office's reply to the edit with this version.
pub fn Editor.receive(edit self, version: Version, office: OfficeId, reply: Reply) -> Progress {
  proved require office < @office_count
  claim @office_count == old @office_count
  claim if result is :complete(job) {
    job.is_confirmed() and @job is none and @completed == job.version
  } else {
    @completed == old @completed and (@job is none) == (old @job is none)
  }

  claim if old @job is none { result is :waiting }
  claim if @job is some(job) { job.version == old @job?.version }
  claim every past: Past {
    if past.is_valid()
        and old @job is some(before)
        and is_sound_job(past, before)
        and is_sound_reply(past, version, office, reply) {
      if result is :complete(job) {
        is_sound_job(past, job)
      } else {
        @job is some(job) and is_sound_job(past, job)
      }
    }
  }

  // No reply sets it back, and one that it awaits takes it forward.
  claim every past: Past {
    if past.is_valid()
        and old @job is some(before)
        and is_sound_job(past, before)
        and is_sound_reply(past, version, office, reply)
        and @job is some(after) {
      gain = stage_backlog(past.edits, before.stage) - stage_backlog(past.edits, after.stage)
      gain
        >= if version == before.version and before.stage.awaits(office, :reply(reply)) {
          1
        } else {
          0
        }
    }
  }

  edit job = @job else return :waiting
  if version != job.version { return :waiting }

  match reply {
    :gap(gap) => if job.receive_gap(office, gap) { :next_stage } else { :waiting }
    :stored => {
      if not job.receive_stored(office) { return :waiting }

      // A job completes only once, so this copy costs no more than building the job did.
      finished = copy job
      @job = none
      @completed = version
      :complete(finished)
    }
    :contents(_) | :declined => :waiting
  }
}

// Returns true once a majority has stored the write.
fn Job.receive_stored(edit self, office: OfficeId) -> Bool {
  proved require office < @stage.office_count()

  if edit @stage is :writing(_, stored_by) {
    stored_by[office] = true
    return is_majority(stored_by.count(has_stored => has_stored), stored_by.size)
  }

  false
}

// Returns true if this reply decided a poll.
fn Job.receive_gap(edit self, office: OfficeId, gap: Gap) -> Bool {
  proved require office < @stage.office_count(), not @stage.has_majority()
  claim @version == old @version, @stage.office_count() == (old @stage).office_count()
  claim not @stage.has_majority()
  claim every past: Past {
    if past.is_valid()
        and is_sound_job(past, old self)
        and is_sound_reply(past, @version, office, :gap(gap)) {
      gain = stage_backlog(past.edits, old @stage) - stage_backlog(past.edits, @stage)
      is_sound_job(past, self)
        and gain >= if (old @stage).awaits(office, :reply(:gap(gap))) { 1 } else { 0 }
    }
  }

  if edit @stage is :finding_above(poll) | :finding_below(poll, _) {
    poll.record(office, gap)
    if not poll.has_majority() { return false }
    @decided.push(poll)
    @stage = next_stage(@stage, @change.name(), @version)
    return true
  }

  false
}

// Moves a deletion on from a poll that has a majority.
fn next_stage(stage: Stage, name: Name, version: Version) -> Stage {
  proved require if stage is :finding_above(poll) | :finding_below(poll, _) { poll.has_majority() }
  proved require is_well_formed(stage, name)
  claim is_well_formed(result, name), result.office_count() == stage.office_count()
  claim stage is :writing(_, _) or not result.has_majority()
  claim every past: Past {
    if past.is_valid()
        and is_in_progress(past, :delete(name), version)
        and is_sound_stage(past, :delete(name), version, stage) {
      is_sound_stage(past, :delete(name), version, result)
        and (stage is :writing(_, _)
          or rounds_left(past.edits, result) < rounds_left(past.edits, stage))
    }
  }

  match stage {
    :finding_above(poll) => match search(poll, name) {
      :keep_looking(next) => :finding_above(next)
      :neighbor(above) => :finding_below(Poll.new(:before(name), :below, poll.replies.size), above)
    }
    :finding_below(poll, above) => match search(poll, name) {
      :keep_looking(next) => :finding_below(next, above)
      :neighbor(below) => start_writing(:gap(Gap { below, version, above }), poll.replies.size)
    }
    :writing(_, _) => stage
  }
}

pub type Search = keep_looking(Poll) | neighbor(Entry?)

// A true neighbor is live, so the search passes over ghosts, and the name that's being deleted.
fn search(poll: Poll, deleted: Name) -> Search {
  proved require poll.has_majority()
  claim match result {
    :keep_looking(next) => next.side == poll.side
      and not next.has_majority()
      and next.replies.size == poll.replies.size
      and every name: Name {
        if next.is_ahead(name) { poll.is_ahead(name) }
      }
    :neighbor(neighbor) => if neighbor is some(entry) {
      poll.is_ahead(entry.name) and entry.name != deleted
    }
  }

  claim is_sound_turn(poll, deleted, result)
  claim every past: Past {
    every completed: Size {
      if past.is_honest_poll(completed, poll) and result is :keep_looking(next) {
        polls_left(past.edits, next) < polls_left(past.edits, poll)
      }
    }
  }

  finding = poll.nearest()
  proof a_finding_outlasts_the_deletion(poll, deleted, finding)
  proof a_search_gets_nearer(poll, finding)
  match finding {
    :live(entry) if entry.name != deleted => :neighbor(entry)
    :live(_) => :keep_looking(poll.past(deleted))
    :ghost(name) => :keep_looking(poll.past(name))
    :end => :neighbor(none)
  }
}
