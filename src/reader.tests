import ./directory { Directory }
import ./helpers { entry_of }

// After adding a, m and z, deleting m and adding q, at a different majority each time.
fn directories() -> List<Directory> {
  var all = List.filled(3, Directory.new())
  for (entry, missed_by) in [(entry_of("a", 1), 2), (entry_of("m", 2), 2), (entry_of("z", 3), 0)] {
    for office in 0..3 {
      if office != missed_by { all[office].store(entry) }
    }
  }

  for office in [1, 2] {
    all[office].widen(Gap { below: entry_of("a", 1), version: 4, above: entry_of("z", 3) })
  }

  for office in [0, 1] { all[office].store(entry_of("q", 5)) }
  all
}

fn ask(query: Query, offices: [Int]) -> Answer? {
  all = directories()
  var reader = Reader.new(query, 3)
  while offices.first_where(office => reader.poll.replies[office] is none) is some(office) {
    gap = all[office].gap_at(reader.poll.place)
    if reader.receive(Size(office), gap) is :answered(answer) { return answer }
  }

  none
}

test "every majority gives the same answers" {
  offices = each([0, 1], [0, 2], [2, 1])
  expect ask(:lookup("m"), offices) == :clause(Vote { version: 4, wording: none })
  expect ask(:lookup("q"), offices) == :clause(Vote { version: 5, wording: Frozen.of("on q") })
  expect ask(:lookup("zz"), offices) == :clause(Vote { version: 0, wording: none })
  expect ask(:listing, offices) == :names(["a", "q", "z"])
}

test "one office isn't enough for an answer" {
  expect ask(each(Query.lookup("m"), :listing), [each(0..3)]) is none
}
