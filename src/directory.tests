import ./helpers { entry_of }

fn Directory.with_entries(names: [Str]) -> Directory {
  var directory = Directory.new()
  for at, name in names { directory.store(entry_of(name, at + 1)) }
  directory
}

fn Directory.names(self) -> List<Name> { @entries.map(entry => entry.name) }

test "an empty directory is one gap at version 0" {
  expect Directory.new().gap_at(each(Place.start, :before("m"), :after("m")))
    == Gap { below: none, version: 0, above: none }
}

test "the places before and after an entry are in different gaps" {
  directory = Directory.with_entries(["m", "c"])
  (c, m) = (entry_of("c", 2), entry_of("m", 1))
  expect directory.gap_at(:start) == Gap { below: none, version: 0, above: c }
  expect directory.gap_at(:before("m")) == Gap { below: c, version: 0, above: m }
  expect directory.gap_at(:after("m")) == Gap { below: m, version: 0, above: none }
}

test "a gap speaks for its ends and what's between them" {
  gap = Gap { below: entry_of("c", 1), version: 7, above: entry_of("m", 2) }
  expect gap.vote("b") is none and gap.vote("n") is none
  expect gap.vote("c") == Vote { version: 1, wording: Frozen.of("on c") }
  expect gap.vote("d") == Vote { version: 7, wording: none }
  expect gap.vote("m") == Vote { version: 2, wording: Frozen.of("on m") }
}

test "widening removes what's inside, and adds an end that was missing" {
  var directory = Directory.with_entries(["a", "d", "e", "z"])
  directory.widen(Gap { below: entry_of("a", 1), version: 9, above: entry_of("m", 5) })
  expect directory.names() == ["a", "m", "z"] and directory.gap_versions == [0, 9, 0, 0]

  directory.store(entry_of("e", 10))
  expect directory.names() == ["a", "e", "m", "z"] and directory.gap_versions == [0, 9, 9, 0, 0]
}

type Letter = a | b | c | d | e
type Change = store(Letter) | widen(Letter?, Letter?)

test "a directory agrees with a table that has a vote for every name" (changes: List<Change>) {
  var directory = Directory.new()
  var model = Map.of(Letter.all, letter => (letter, Vote { version: 0, wording: none }))
  for at, change in changes {
    version = at + 1
    var stored = List<Letter>()
    match change {
      :store(letter) => {
        directory.store(entry_of(letter.name, version))
        stored = [letter]
      }
      :widen(low, high) => {
        first = (low.map(letter => Int(letter) + 1) else 0)
        end = (high.map(letter => Int(letter)) else Letter.all.size)
        if first > end { continue }
        below = low.map(letter => entry_of(letter.name, version))
        above = high.map(letter => entry_of(letter.name, version))
        directory.widen(Gap { below, version, above })
        for letter in Letter.all[first..end] { model[letter] = Vote { version, wording: none } }
        stored = [low, high].filter_map(letter => letter)
      }
    }

    for letter in stored {
      model[letter] = Vote { version, wording: Frozen.of("on {letter.name}") }
    }

    for letter, vote in model {
      expect directory.gap_at(:before(letter.name)).vote(letter.name) == vote
    }
  }
}

type SmallVersion = Version where it <= 2

// The version of an entry, if there is one, and of the gap above it.
type Slot = (SmallVersion, SmallVersion)?

// The first is the least name of all, and no name lies between the next two.
const slot_names: List<Name> = ["", "a", "a\u{0}", "b"]

fn Directory.with_slots(start: Version, slots: [Slot]) -> Directory {
  var directory = Directory.new()
  directory.set_last_gap(start)
  for at, slot in slots {
    (version, gap_above) = slot else continue
    directory.store(entry_of(slot_names[at], version))
    directory.set_last_gap(gap_above)
  }

  directory
}

test "a directory is older somewhere just when a lookup shows it" (
  starts: [SmallVersion; 2],
  slots: [Slot; 4],
  other_slots: [Slot; 4],
) {
  one = Directory.with_slots(starts[0], slots)
  other = Directory.with_slots(starts[1], other_slots)
  names = slot_names + ["0", "am", "z"]
  expect one.is_older_anywhere(other)
    == names.any(name => one.look_up(name).version < other.look_up(name).version)
}

test "one older entry or gap is enough, wherever it is" {
  full: List<Slot> = [none, (2, 2), none, (2, 2)]
  newer = Directory.with_slots(2, full)
  older = each(
    Directory.with_slots(1, full),
    Directory.with_slots(2, [none, (1, 2), none, (2, 2)]),
    Directory.with_slots(2, [none, (2, 1), none, (2, 2)]),
    Directory.with_slots(2, [none, none, none, (1, 2)]),
    Directory.with_slots(2, [none, (2, 2), none, (2, 1)]),
  )
  expect older.is_older_anywhere(newer)
  expect not newer.is_older_anywhere(older) and not older.is_older_anywhere(older)
}
