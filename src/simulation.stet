// Joins the nodes to the simulated network. Each action runs until it has finished, or until the
// offices that can be reached have nothing more to say.
import ./cluster { Cluster, is_right_answer }
import ./directory { Directory }
import ./editor { Edit, Job }
import ./history { is_right, would_lower }
import ./messages { Message, OfficeId, ReaderId, Reply, Request }
import ./network { Faults, Link, Network, can_read, can_write, gets_through }
import ./reader { Answer, Query, Reader }
import ./snapshot { Snapshot }
import ./proofs/errands { a_delivery_keeps_to_the_errand, has_only_served, is_on_errand }
import ./proofs/offices { is_sound_snapshot }
import ./proofs/progress { only_an_outage_stalls }
import ./proofs/runs { is_sound_errand }
import ./proofs/snapshots { is_whole_walk }

pub type Simulation { pub readonly cluster: Cluster, pub readonly network: Network }
  claim every message: Message { not @network.carries(message) or @cluster.sent.has(message) }
  claim @network.links.size == @office_count()
  // An edit that's complete stays complete.
  claim every method { @completed() >= (old self).completed() }
  claim every method { @office_count() == (old self).office_count() }
  claim every method {
    if (old self).is_quiet() { @is_quiet() }
  }
  // No errand is left open, to be tried again by a later command.
  claim every method {
    if old @cluster.errand is none { @cluster.errand is none }
  }

// A read has no answer if it couldn't reach a majority.
pub data Reading { reader: Reader, answer: Answer? }

// What finished while the network ran.
data Finished { job: Job? = none, readings: Map<ReaderId, Reading> = Map() }

// Every edit that `make_edit` has accepted. All are complete, except perhaps the last.
pub spec fn Simulation.edits(self) -> [Edit] { @cluster.past.edits }

pub spec fn Simulation.completed(self) -> Size { @cluster.editor.completed }

pub spec fn Simulation.office_count(self) -> Size { @cluster.offices.size }

pub spec fn Simulation.is_quiet(self) -> Bool { @network.moving.is_empty() }

// The editor has got as far as the links allow. No message of its own that's on the way could get
// through, and nor could any request that it would repeat.
pub spec fn Simulation.is_editor_at_rest(self) -> Bool {
  every message: Message {
    is_due = @network.carries(message) or (message.body is :request(_) and @cluster.awaits(message))
    if message.client is :editor(_) and is_due {
      message.office < @network.links.size and not @network.can_carry(message)
    }
  }
}

// How each command leaves it.
pub spec fn Simulation.is_idle(self) -> Bool {
  @is_quiet() and @is_editor_at_rest() and @cluster.errand is none
}

pub fn Simulation.new(office_count: Size, faults: Faults) -> Simulation {
  claim result.edits().is_empty(), result.office_count() == office_count
  claim every link in result.network.links { link is :up }
  claim result.is_idle()

  Simulation { cluster: Cluster.new(office_count), network: Network.new(office_count, faults) }
}

// Returns none if the edit is left in progress, and fails if another already is.
pub fn Simulation.make_edit(edit self, change: Edit) -> Job? {
  claim fails == (old @cluster.editor.job is not none)
  claim @edits() == if fails { (old self).edits() } else { (old self).edits() + [change] }
  claim if succeeds and result is some(job) { @cluster.has_completed(job) }
  claim if succeeds { (result is none) == (@cluster.editor.job is not none) }
  claim if succeeds and can_write(@network.links) { result is not none }
  claim @network.links == old @network.links
  claim if succeeds or (old self).is_editor_at_rest() { @is_editor_at_rest() }
  claim if fails {
    @cluster.editor == old @cluster.editor and identical(@network, old @network)
  }

  @cluster.begin_edit(change)
  @settle().job
}

// Returns the edit in progress, if the new link let it complete.
pub fn Simulation.set_link(edit self, office: OfficeId, link: Link) -> Job? {
  proved require office < @office_count()
  claim @edits() == (old self).edits()
  claim @network.links == (old @network.links).with_item_at(office, link)
  claim if result is some(job) { @cluster.has_completed(job) }
  claim (result is not none)
    == (old @cluster.editor.job is not none and @cluster.editor.job is none)
  claim if can_write(@network.links) { @cluster.editor.job is none }
  claim @is_editor_at_rest()

  @network.set_link(office, link)
  @settle().job
}

pub fn Simulation.ask(edit self, query: Query) -> Reading {
  // An edit in progress can't complete meanwhile, where nothing would report it.
  claim if (old self).is_editor_at_rest() { @cluster.editor == old @cluster.editor }
  claim @is_editor_at_rest()
  claim @edits() == (old self).edits()
  claim @network.links == old @network.links
  claim if can_read(@network.links) { result.answer is not none }
  claim result.reader.query == query, result.reader.poll.replies.size == @office_count()
  claim if result.answer is some(answer) {
    result.reader.poll.has_majority() and is_right(@edits(), (old self).completed(), query, answer)
  }

  claim if query is :listing and result.answer is not none {
    is_whole_walk(@edits(), (old self).completed(), result.reader.decided)
  }

  claim if (old self).is_idle() { @cluster.offices == old @cluster.offices }

  id = @cluster.begin_read(query)
  if @settle().readings.get(id) is some(reading) { return reading }
  reader = @cluster.abandon_read(id) else never
  Reading { reader, answer: none }
}

// It's idle again, with the same edits and links, and every other office is as it was.
pub spec fn Simulation.has_touched_only(self, office: OfficeId, before: Simulation) -> Bool {
  @is_idle()
    and @edits() == before.edits()
    and @cluster.editor == before.cluster.editor
    and @network.links == before.network.links
    and every id, other in @cluster.offices {
      id == office or before.cluster.offices.get(id) == other
    }
}

// Asks one office what it holds. Returns none if it doesn't reply.
pub fn Simulation.fetch(edit self, office: OfficeId) -> Directory? {
  proved require office < @office_count(), @is_idle()
  claim @has_touched_only(office, old self),
    @cluster.offices[office] == (old @cluster.offices)[office]
  claim result
    == if @network.links[office] is :up | :read_only {
      @cluster.offices[office].directory
    } else {
      none
    }

  :contents(directory) = try @run_errand(office, :contents) else never
  directory
}

// Offers one office a snapshot, of a majority or of a peer, in place of all that it holds. Returns
// true if it confirms that it took it.
pub fn Simulation.repair(edit self, office: OfficeId, offered: Snapshot) -> Bool {
  proved require office < @office_count(), @is_idle()
  proved require offered.version == @edits().size, is_sound_snapshot(@edits(), offered)
  claim @has_touched_only(office, old self)
  claim result
    == (@network.links[office] is :up
      and not would_lower(offered.directory, (old @cluster.offices)[office].directory))
  claim @cluster.offices[office].directory
    == if result { offered.directory } else { (old @cluster.offices)[office].directory }

  @run_errand(office, :repair(offered)) == :stored
}

// An errand that gets no reply is dropped, so that a later command won't send it again.
fn Simulation.run_errand(edit self, office: OfficeId, take request: Request) -> Reply? {
  proved require office < @office_count(), @is_idle(), is_sound_errand(@cluster.past, request)
  claim @has_touched_only(office, old self)
  claim (result is not none)
    == (@network.links[office] is :up
      or (@network.links[office] is :read_only and old request is :contents))
  claim if result is some(reply) {
    @cluster.offices[office].has_served(old request, (old @cluster.offices)[office], reply)
  } else {
    @cluster.offices[office] == (old @cluster.offices)[office]
  }

  @cluster.begin_errand(office, request)
  _ = @settle()
  @cluster.end_errand()
}

spec fn Simulation.stands_behind(self, finished: Finished) -> Bool {
  (if finished.job is some(job) { @cluster.has_completed(job) })
    and every id, reading in finished.readings {
      reading.answer is some(answer) and is_right_answer(@cluster.past, id, reading.reader, answer)
    }
}

// A quiet network stands for a timeout, after which the clients send their requests again. Real
// ones would go on for ever, but here they stop when no request could get through.
fn Simulation.settle(edit self) -> Finished {
  claim @cluster.continues(old @cluster)
  claim @stands_behind(result), @network.links == old @network.links
  claim (result.job is not none)
    == (old @cluster.editor.job is not none and @cluster.editor.job is none)

  // It only stops short for want of a majority.
  claim if can_read(@network.links) {
    every id: ReaderId { not @cluster.readers.has(id) }
  }

  claim if can_write(@network.links) { @cluster.editor.job is none }
  claim every id, _ in old @cluster.readers { @cluster.readers.has(id) or result.readings.has(id) }
  claim @is_editor_at_rest(), @is_quiet()
  claim if (old self).is_editor_at_rest() { @cluster.editor == old @cluster.editor }

  // While the editor rests, only an errand changes an office. It's answered if it can get through.
  spec is_calm =
    (old self).is_quiet() and (old self).is_editor_at_rest() and old @cluster.errand?.reply is none
  claim if is_calm { has_only_served(old @cluster, @cluster, @network.links) }
  claim if @cluster.errand is some(errand) and gets_through(@network.links, errand.message()) {
    errand.reply is not none
  }

  var finished = Finished {}
  @network.send(@cluster.send_requests())
  loop {
    invariant @cluster.continues(old @cluster), @stands_behind(finished)
    invariant if (old self).is_editor_at_rest() {
      @is_editor_at_rest() and @cluster.editor == old @cluster.editor
    }

    invariant if is_calm { is_on_errand(old @cluster, @cluster, @network) }

    if @network.receive() is some(message) {
      spec before = @cluster
      outcome = @cluster.deliver(message)
      proof if is_calm {
        a_delivery_keeps_to_the_errand(
          old @cluster,
          @network.links,
          before,
          message,
          @cluster,
          outcome,
        )
      }

      match take outcome {
        :send(messages) => @network.send(messages)
        :edited(job) => finished.job = job
        :answered(id, answer, reader) => finished.readings[id] = Reading { reader, answer }
      }
    } else {
      retries = @cluster.send_requests()
      if not retries.any(request => @network.can_carry(request)) {
        proof only_an_outage_stalls(@cluster, @network.links)
        return finished
      }

      @network.send(retries)
    }
  }
}
