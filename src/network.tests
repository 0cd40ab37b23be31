import ./directory { Gap }

fn read_request(office: OfficeId) -> Message {
  Message { client: :reader(0), office, body: :request(:gap_at(:start)) }
}

fn write_request(office: OfficeId) -> Message {
  gap = Gap { below: none, version: 1, above: none }
  Message { client: :editor(1), office, body: :request(:store(:gap(gap))) }
}

fn Network.drain(edit self) -> List<Message> {
  var arrived = List<Message>()
  while @receive() is some(message) { arrived.push(message) }
  arrived
}

test "each kind of link passes what it should, and only a slow one delivers the rest later" {
  (link, at_once, later) =
    each((Link.up, 2, 0), (Link.down, 0, 0), (Link.slow, 0, 2), (Link.read_only, 1, 0))

  var network = Network.new(2, Faults {})
  network.set_link(1, link)
  network.send([read_request(1), write_request(1)])
  arrived = network.drain()
  expect arrived.size == at_once and arrived.has(write_request(1)) == (link == :up)

  network.set_link(0, :up)
  expect network.drain().is_empty()
  network.set_link(1, :up)
  expect network.drain().size == later
}

fn arrivals(faults: Faults) -> List<OfficeId> {
  var network = Network.new(1000, faults)
  network.send(List.filled_by(1000, office => read_request(office)))
  network.drain().map(message => message.office)
}

test "the seed decides the order" {
  expect arrivals(Faults { seed: 1 }) == arrivals(Faults { seed: 1 })
  expect arrivals(Faults { seed: 1 }) != arrivals(Faults { seed: 2 })
  expect arrivals(Faults {}).sorted() == List.filled_by(1000, office => office)
}

test "messages are lost and repeated at about the given rates" {
  expect 650 < arrivals(Faults { loss: 30 }).size < 750
  expect 1850 < arrivals(Faults { repeats: 50 }).size < 2150
}

// Office 0 is up, 1 is down, and 2 and 3 are slow. No two messages are alike.
test "every message that's sent or repeated is counted as delivered, lost or held" (
  faults: Faults,
  offices: List<u8>,
) {
  var network = Network.new(4, faults)
  for at, link in [Link.up, :down, :slow, :slow] { network.set_link(at, link) }
  for id, office in offices {
    network.send([Message { ..read_request(Int(office) % 4), client: :reader(id) }])
  }

  arrived = network.drain()
  Traffic { delivered, repeated, lost } = network.traffic
  held = offices.count(office => office % 4 >= 2)
  expect delivered == arrived.size and network.held_count() == held
  expect offices.size + repeated == delivered + lost + held
  expect delivered - Set.of(arrived).size <= repeated <= delivered
  if faults.loss == 0 { expect lost == offices.count(office => office % 4 == 1) }
  if faults.repeats == 0 { expect repeated == 0 }
}
