import ./directory { Name }

type Letter = a | b | c | d
type OfficeCount = Size where 1 <= it <= 5
type Rate = Int where 0 <= it <= 60
type Action = add(Letter) | delete(Letter) | set_link(office: u8, Link)

// The library as its users see it: what's complete, and what the edit in progress will make of it.
type Model { links: List<Link>, library: Map<Name, Text> = Map(), pending: Map<Name, Text>? = none }

fn Model.can_read(self) -> Bool {
  @links.count(link => link is :up | :read_only) > @links.size / 2
}

fn Model.must_complete(self) -> Bool { @links.count(link => link is :up) > @links.size / 2 }

// Offices can store a write one at a time, so an edit may also complete with few of them up.
fn Model.note(edit self, job: Job?) {
  if job is not none {
    @library = @pending.take() else panic("no edit was in progress")
  }

  if @must_complete() { expect @pending is none }
}

fn Model.try_edit(edit self, edit simulation: Simulation, change: Edit) {
  if @pending is not none {
    expect simulation.make_edit(change) fails _
    return
  }

  var next = @library
  match change {
    :add(name, wording) => next[name] = wording
    :delete(name) => _ = next.swap_remove(name)
  }

  @pending = next
  job = simulation.make_edit(change)
  expect (job is not none) == @must_complete()
  @note(job)
}

fn Model.check_reads(self, edit simulation: Simulation) {
  allowed = [@library, @pending else @library]
  listings = allowed.map(library => Answer.names(library.keys().sorted()))
  listing = simulation.ask(:listing).answer
  if listing is some(answer) { expect listings.has(answer) }
  expect (listing is not none) == @can_read()

  for letter in Letter.all {
    match simulation.ask(:lookup(letter.name)).answer {
      some(:clause(vote)) => {
        expect @can_read()
          and allowed.any(library => library.get(letter.name) == vote.wording?.value)
      }
      some(:names(_)) => panic("the wrong kind of answer")
      none => expect not @can_read()
    }
  }
}

test "the simulation agrees with a plain map after every action" (
  office_count: OfficeCount,
  seed: Int,
  loss: Rate,
  repeats: Rate,
  actions: List<Action>,
) {
  var simulation = Simulation.new(office_count, Faults { seed, loss, repeats })
  var model = Model { links: List.filled(office_count, Link.up) }
  for at, action in actions {
    match action {
      :add(letter) => model.try_edit(edit simulation, :add(letter.name, "wording {at}"))
      :delete(letter) => model.try_edit(edit simulation, :delete(letter.name))
      :set_link(number, link) => {
        office = Int(number) % office_count
        model.links[office] = link
        model.note(simulation.set_link(office, link))
      }
    }

    model.check_reads(edit simulation)
  }
}

test "an edit and a read finish even when almost every message is lost or repeated" {
  var simulation = Simulation.new(3, Faults { loss: each(0, 99), repeats: each(0, 99) })
  expect simulation.make_edit(:add("m", "x")) is not none
  expect simulation.ask(:listing).answer == :names(["m"])
}

test "writes that were held up arrive in any order without harm" (seed: Int) {
  var simulation = Simulation.new(3, Faults { seed })
  _ = simulation.set_link(2, :slow)
  for change in [Edit.add("m", "first"), :delete("m"), :add("m", "second"), :delete("m")] {
    expect simulation.make_edit(change) is not none
  }

  _ = simulation.set_link(2, :up)
  expect simulation.cluster.offices[2].directory.entries.is_empty()
  expect simulation.cluster.offices[2].directory.gap_versions == [4]
}

test "a slow link doesn't pile up the retries that a lossy network causes" {
  var simulation = Simulation.new(3, Faults { loss: 99 })
  _ = simulation.set_link(2, :slow)
  expect simulation.make_edit(:add("m", "x")) is not none
  expect simulation.network.held_count() == 1
}

// A round is a poll or a write, and has one request for each office.
fn rounds_of(job: Job?) -> Int {
  if job is some(begun) { begun.decided.size + 1 } else { 0 }
}

test "what's held is limited by the work that was asked for, however often it's retried" (
  office_count: OfficeCount,
  faults: Faults,
  actions: List<Action>,
) {
  var simulation = Simulation.new(office_count, faults), rounds = 0
  _ = simulation.set_link(0, :slow)
  for action in actions {
    completed = match action {
      :add(letter) => simulation.make_edit(:add(letter.name, "x")) catch _ { none }
      :delete(letter) => simulation.make_edit(:delete(letter.name)) catch _ { none }
      :set_link(number, link) => simulation.set_link(Int(number) % office_count, link)
    }

    reading = simulation.ask(:listing)
    rounds += rounds_of(completed) + reading.reader.decided.size + Int(reading.answer is none)
    slow_links = simulation.network.links.count(link => link is :slow)
    expect simulation.network.held_count()
      <= slow_links * (rounds + rounds_of(simulation.cluster.editor.job))
  }
}

test "an office that can be read from says what it holds, on any network" (
  faults: Faults,
  link: Link,
) {
  var simulation = Simulation.new(1, faults)
  _ = simulation.make_edit(:add("m", "x"))
  _ = simulation.set_link(0, link)
  directory = simulation.cluster.offices[0].directory
  expect simulation.fetch(0) == if link is :up | :read_only { directory } else { none }
}

test "a request that was held is answered later, but isn't sent again" {
  var simulation = Simulation.new(1, Faults {})
  _ = simulation.set_link(0, :slow)
  expect simulation.fetch(0) is none and simulation.network.held_count() == 1
  _ = simulation.set_link(0, :up)
  expect simulation.network.traffic.delivered == 2
}

test "only an office that's up confirms a repair, and one that's lost isn't sent again" (
  faults: Faults,
  link: Link,
) {
  var simulation = Simulation.new(3, faults)
  _ = simulation.set_link(2, :down)
  _ = simulation.make_edit(:add("m", "x"))
  _ = simulation.set_link(2, link)
  library = Snapshot { version: 1, directory: simulation.cluster.offices[0].directory }
  expect simulation.repair(2, library) == (link is :up)

  // A slow link has held the write, as it would any message, and it may yet be lost by chance.
  before = simulation.network.traffic
  _ = simulation.set_link(2, :up)
  came_late = simulation.network.traffic.delivered > before.delivered
  if link is not :slow { expect simulation.network.traffic == before }
  if link is :slow and faults.loss == 0 { expect came_late }
  expect simulation.fetch(2)
    == if link is :up or came_late { library.directory } else { Directory.new() }
}
