import ./directory { Gap }

fn read_request(office: OfficeId) -> Message {
  Message { client: :reader(0), office, body: :request(:gap_at(:start)) }
}

fn write_request(office: OfficeId) -> Message {
  gap = Gap { below: none, version: 1, above: none }
  Message { client: :editor(1), office, body: :request(:store(:gap(gap))) }
}

fn Network.drain(edit self) -> List<Message> {
  var arrived = List<Message>()
  while @receive() is some(message) { arrived.push(message) }
  arrived
}

test "each kind of link passes what it should, and only a slow one delivers the rest later" {
  (link, at_once, later) =
    each((Link.up, 2, 0), (Link.down, 0, 0), (Link.slow, 0, 2), (Link.read_only, 1, 0))

  var network = Network.new(2, Faults {})
  network.set_link(1, link)
  network.send([read_request(1), write_request(1)])
  arrived = network.drain()
  expect arrived.size == at_once and arrived.has(write_request(1)) == (link == :up)

  network.set_link(0, :up)
  expect network.drain().is_empty()
  network.set_link(1, :up)
  expect network.drain().size == later
}

fn arrivals(faults: Faults) -> List<OfficeId> {
  var network = Network.new(1000, faults)
  network.send(List.filled_by(1000, office => read_request(office)))
  network.drain().map(message => message.office)
}

test "the seed decides the order" {
  expect arrivals(Faults { seed: 1 }) == arrivals(Faults { seed: 1 })
  expect arrivals(Faults { seed: 1 }) != arrivals(Faults { seed: 2 })
  expect arrivals(Faults {}).sorted() == List.filled_by(1000, office => office)
}

test "messages are lost and repeated at about the given rates" {
  expect 650 < arrivals(Faults { loss: 30 }).size < 750
  expect 1850 < arrivals(Faults { repeats: 50 }).size < 2150
}
