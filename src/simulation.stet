// Joins the nodes to the simulated network. Each action runs until it has finished, or until the
// offices that can be reached have nothing more to say.
import ./cluster { Cluster }
import ./editor { Edit, Job }
import ./messages { OfficeId }
import ./network { Faults, Link, Network }
import ./reader { Answer, Query, Reader }

pub type Simulation { pub readonly cluster: Cluster, pub readonly network: Network }

// A read has no answer if it couldn't reach a majority.
pub data Reading { reader: Reader, answer: Answer? }

// What finished while the network ran.
data Finished { job: Job? = none, reading: Reading? = none }

pub fn Simulation.new(office_count: Size, faults: Faults) -> Simulation {
  Simulation { cluster: Cluster.new(office_count), network: Network.new(office_count, faults) }
}

// Returns none if the edit is left in progress, and fails if another already is.
pub fn Simulation.make_edit(edit self, change: Edit) -> Job? {
  @cluster.begin_edit(change)
  @settle().job
}

// Returns the edit in progress, if the new link let it complete.
pub fn Simulation.set_link(edit self, office: OfficeId, link: Link) -> Job? {
  @network.set_link(office, link)
  @settle().job
}

// An edit in progress can't complete meanwhile, since it has already got as far as the links allow.
pub fn Simulation.ask(edit self, query: Query) -> Reading {
  id = @cluster.begin_read(query)
  if @settle().reading is some(reading) { return reading }
  reader = @cluster.abandon_read(id) else panic("a read without an answer is still open")
  Reading { reader, answer: none }
}

// A quiet network stands for a timeout, after which the clients send their requests again. Real
// ones would go on for ever, but here they stop when no request could get through.
fn Simulation.settle(edit self) -> Finished {
  var finished = Finished {}
  @network.send(@cluster.send_requests())
  loop {
    if @network.receive() is some(message) {
      match @cluster.deliver(message) {
        :send(messages) => @network.send(messages)
        :edited(job) => finished.job = job
        :answered(_, answer, reader) => finished.reading = Reading { reader, answer }
      }
    } else {
      retries = @cluster.send_requests()
      if not retries.any(request => @network.can_carry(request)) { return finished }
      @network.send(retries)
    }
  }
}
