// Runs the editor, several readers and repairs at once over a hostile network, and judges every
// answer by a plain record of what the library held after each edit.
import random
import ./directory { Name, Version }
import ./snapshot { Snapshot }

const names: List<Name> = ["a", "ab", "b", "c", "d"]

type OfficeCount = Size where 1 <= it <= 5

type Trial {
  cluster: Cluster,
  rng: random.Rng,
  in_flight: List<Message> = [],
  delivered: List<Message> = [],
  libraries: List<Map<Name, Text>> = [Map()],  // One for each edit that has begun, after the empty.
  completed: Size = 0,
  completed_at_start: Map<ReaderId, Size> = Map(),  // For each read that's still open.
  answers: Size = 0,
  snapshots: List<Snapshot> = [],
}

fn Trial.new(office_count: Size, seed: Int) -> Trial {
  Trial { cluster: Cluster.new(office_count), rng: random.new(seed) }
}

fn Trial.any_name(edit self) -> Name { names[@rng.below(names.size)] }
fn Trial.is_editing(self) -> Bool { @completed < @libraries.size - 1 }

fn Trial.begin_edit(edit self) {
  name = @any_name()
  wording = "wording {@libraries.size}"
  change: Edit = if @rng.chance(0.5) { :add(name, wording) } else { :delete(name) }
  if @is_editing() {
    expect @cluster.begin_edit(change) fails _
    return
  }

  @cluster.begin_edit(change)
  var library = @libraries[@completed]
  if change is :add(_, _) { library[name] = wording } else { _ = library.swap_remove(name) }
  @libraries.push(library)
}

fn Trial.begin_read(edit self) {
  query: Query = if @rng.chance(0.7) { :lookup(@any_name()) } else { :listing }
  @completed_at_start[@cluster.begin_read(query)] = @completed
}

// The snapshot, of a majority or of a peer, may have been taken many edits ago.
fn Trial.begin_late_repair(edit self) {
  library = @rng.choice(@snapshots) else return
  @cluster.begin_errand(@rng.below(@cluster.offices.size), :repair(library))
}

// An office's own directory may lack edits that the one it's sent to has confirmed.
fn Trial.begin_peer_repair(edit self) {
  if @is_editing() { return }
  directory = @cluster.offices[@rng.below(@cluster.offices.size)].directory
  @snapshots.push(Snapshot { version: @completed, directory })
  @cluster.begin_errand(@rng.below(@cluster.offices.size), :repair(@snapshots[@snapshots.size - 1]))
}

// Holds off new edits for as long as it takes to read the library.
fn Trial.take_snapshot(edit self) {
  is_down = List.filled(@cluster.offices.size, false)
  while @is_editing() { @step(is_down) }
  id = @cluster.begin_read(:listing)
  @completed_at_start[id] = @completed
  while @completed_at_start.has(id) { @step(is_down) }
}

// An answer has to be true of some library that the read overlapped.
fn Trial.judge(edit self, id: ReaderId, query: Query, answer: Answer) {
  overlapped = @libraries[(@completed_at_start.swap_remove(id) else panic("answered twice"))..]
  match (query, answer) {
    (:lookup(name), :clause(vote)) => {
      expect overlapped.any(library => library.get(name) == vote.wording?.value)
    }
    (:listing, :names(listed)) => {
      expect listed == names.filter(name => listed.has(name))
      for name in names {
        expect overlapped.any(library => library.has(name) == listed.has(name))
      }
    }
    else => panic("the wrong kind of answer")
  }

  @answers += 1
}

fn Trial.versions_at(self, office: OfficeId) -> List<Version> {
  names.map(name => @cluster.offices[office].directory.look_up(name).version)
}

fn Trial.deliver(edit self, message: Message) {
  versions_before = @versions_at(message.office)
  @delivered.push(message)
  match @cluster.deliver(message) {
    :send(messages) => @in_flight.append(messages)
    :edited(job) => {
      @completed += 1
      expect job.version == @completed
    }
    :answered(id, answer, reader) => {
      if reader.query is :listing and @completed_at_start.get(id) == @libraries.size - 1 {
        @snapshots.push(Snapshot.of_listing(reader.decided, @completed))
      }

      @judge(id, reader.query, answer)
    }
  }

  for at, version in @versions_at(message.office) { expect version >= versions_before[at] }
}

fn Trial.take_any(edit self) -> Message { @in_flight.swap_remove(@rng.below(@in_flight.size)) }

// Delivers a message, or loses it if its office is down.
fn Trial.step(edit self, is_down: [Bool]) {
  if @in_flight.is_empty() {
    @in_flight = @cluster.send_requests()
    return
  }

  message = @take_any()
  if not is_down[message.office] { @deliver(message) }
}

// Runs until this many edits, and this many reads, have finished.
fn Trial.run_with_faults(edit self, count: Size) {
  var is_down = List.filled(@cluster.offices.size, false)
  while @completed < count or @answers < count {
    match @rng.below(100) {
      0..=9 => @begin_edit()
      10..=15 => if @completed_at_start.size < 3 { @begin_read() }
      16..=17 => is_down = is_down.map(_ => @rng.chance(0.3))
      18..=19 => @in_flight.append(@cluster.send_requests())
      20..=24 => if not @in_flight.is_empty() { _ = @take_any() }
      25..=34 => if @rng.choice(@delivered) is some(stale) { @deliver(stale) }
      35 => if @rng.chance(0.2) { @take_snapshot() } else { @begin_late_repair() }
      36..=38 => @begin_peer_repair()
      else => @step(is_down)
    }
  }
}

// Brings back the smallest majority, with which everything that has begun has to finish.
fn Trial.finish(edit self) {
  count = @cluster.offices.size
  var is_down = List.filled_by(count, office => office > count / 2)
  @rng.shuffle(edit is_down)
  for _ in 0..2000 { @step(is_down) }
  expect not @is_editing() and @completed_at_start.is_empty()
}

test "answers are right whatever the network does, and a majority is enough to finish" (
  office_count: OfficeCount,
  seed: Int,
) {
  set_time_limit(120s)
  var trial = Trial.new(office_count, seed)
  trial.run_with_faults(30)
  trial.finish()
}

test "an abandoned read ignores its replies" {
  var trial = Trial.new(3, 0)
  id = trial.cluster.begin_read(:listing)
  trial.in_flight = trial.cluster.send_requests()
  expect trial.cluster.abandon_read(id)?.query == :listing
  trial.finish()
  expect trial.answers == 0
}

test "a repeated reply to an errand sends nothing more" {
  var cluster = Cluster.new(1)
  cluster.begin_errand(0, :contents)
  request = cluster.send_requests()[0]
  :send([reply]) = cluster.deliver(request) else panic("an office replies")
  for _ in 0..2 { expect cluster.deliver(reply) is :send([]) }
  expect cluster.send_requests().is_empty()
}

test "an errand ignores a late reply to an earlier one" {
  var cluster = Cluster.new(1)
  cluster.begin_errand(0, :contents)
  request = cluster.send_requests()[0]
  :send([late_reply]) = cluster.deliver(request) else panic("an office replies")
  cluster.begin_errand(0, :contents)
  _ = cluster.deliver(late_reply)
  expect cluster.end_errand() is none
}
