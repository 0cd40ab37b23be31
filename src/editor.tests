import ./office { Office }

// An editor and three offices, with no network between them.
type Firm { editor: Editor = Editor.new(3), offices: List<Office> = List.filled(3, Office.new()) }

// Passes requests to just these offices, until they have nothing more to answer.
fn Firm.carry_on(edit self, reachable: [OfficeId]) -> Job? {
  while @editor.requests().first_where(request => reachable.has(request.office)) is some(message) {
    (:editor(version), :request(request)) = (message.client, message.body) else panic("a request")
    reply = @offices[message.office].handle(request) else panic("the write is the newest")
    if @editor.receive(version, message.office, reply) is :complete(job) { return job }
  }

  none
}

fn Firm.make(edit self, change: Edit, reachable: [OfficeId]) -> Job? {
  @editor.begin(change)
  @carry_on(reachable)
}

fn Firm.names_at(self, office: OfficeId) -> List<Name> {
  @offices[office].directory.entries.map(entry => entry.name)
}

test "an edit is complete only when a majority has stored it, and the next has to wait" {
  var firm = Firm {}
  expect firm.make(:add("m", "x"), [0]) is none
  expect firm.editor.begin(:delete("m")) fails Busy {}
  expect firm.carry_on([2])?.version == 1
  expect firm.editor.completed == 1 and firm.editor.requests().is_empty()
}

test "an acknowledgment counts once, and only for its own edit" {
  var firm = Firm {}
  _ = firm.make(:add("a", "x"), [0, 1])
  _ = firm.make(:add("b", "x"), [0])
  expect firm.editor.receive(2, 0, :stored) is :waiting
  expect firm.editor.receive(1, 1, :stored) is :waiting
}

test "a deletion passes over ghosts on both sides, and sweeps them away" {
  var firm = Firm {}
  for name in ["a", "b", "c", "d", "e"] { _ = firm.make(:add(name, "x"), [0, 1]) }
  for name in ["b", "d"] { _ = firm.make(:delete(name), [1, 2]) }
  expect firm.names_at(0) == ["a", "b", "c", "d", "e"]

  _ = firm.make(:delete("c"), [0, 2])
  expect firm.names_at(0) == ["a", "e"] and firm.names_at(2) == ["a", "e"]
  expect firm.offices[0].directory.gap_versions == [0, 8, 0]
}

test "a gap stops at a live neighbor that an office has never heard of" {
  var firm = Firm {}
  for name in ["a", "z"] { _ = firm.make(:add(name, "x"), [0, 1]) }
  _ = firm.make(:add("m", "x"), [1, 2])
  _ = firm.make(:delete("m"), [0, 2])
  expect firm.offices[2].directory.entries == [
    Entry { name: "a", wording: Frozen.of("x"), version: 1 },
    Entry { name: "z", wording: Frozen.of("x"), version: 2 },
  ]
  expect firm.offices[2].directory.gap_versions == [0, 4, 0]
}

test "deleting the only clause, or one that was never there, leaves one gap" {
  var firm = Firm {}
  _ = firm.make(each(Edit.add("m", "x"), :delete("q")), [0, 1])
  _ = firm.make(:delete("m"), [0, 1])
  expect firm.names_at(0).is_empty() and firm.offices[0].directory.gap_versions == [2]
}
