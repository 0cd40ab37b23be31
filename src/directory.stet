// One office's copy of the library: entries in order of name, with a version on each entry and on
// each gap around them. So a directory has a version for every possible name, even one that it has
// never heard of.
import ./proofs/names { nothing_comes_between }

pub type Name = Text

// Edits are numbered from 1, and write their number as the version. The empty library is version 0.
pub type Version = Size

// A search keeps every reply, and each has the entries at its gap's ends. So a wording is shared,
// and copying an entry or a vote doesn't copy its text.
pub type Wording = Frozen<Text>

pub data Entry { name: Name, wording: Wording, version: Version }

// What one office says about one name. With no wording, it says that the clause is absent.
pub data Vote { version: Version, wording: Wording? }

// A point between names, which lies in exactly one gap of any directory.
pub type Place = start | before(Name) | after(Name)

// A gap, with the entries at its two ends. An end is none where the directory ends.
pub data Gap { below: Entry?, version: Version, above: Entry? }
  where if below is some(low) and above is some(high) { low.name < high.name } else { true }

pub fn Entry.vote(self) -> Vote { Vote { version: @version, wording: @wording } }

pub fn Place.follows(self, name: Name) -> Bool {
  match self {
    :start => false
    :before(next) => name < next
    :after(previous) => name <= previous
  }
}

pub fn Gap.spans(self, place: Place) -> Bool {
  if @below is some(entry) and not place.follows(entry.name) { return false }
  if @above is some(entry) and place.follows(entry.name) { return false }
  true
}

// True of the names strictly between the two ends.
pub fn Gap.covers(self, name: Name) -> Bool {
  if @below is some(entry) and name <= entry.name { return false }
  if @above is some(entry) and entry.name <= name { return false }
  true
}

// Returns none for a name beyond the gap's ends, about which it says nothing.
pub fn Gap.vote(self, name: Name) -> Vote? {
  if @covers(name) { return Vote { version: @version, wording: none } }
  if @below is some(entry) and entry.name == name { return entry.vote() }
  if @above is some(entry) and entry.name == name { return entry.vote() }
  none
}

// `gap_versions[i]` belongs to the gap just below `entries[i]`, and the last to the gap above them
// all.
pub type Directory {
  pub readonly entries: List<Entry> = [],
  pub readonly gap_versions: List<Version> = [0],
}
  claim @gap_versions.size == @entries.size + 1
  claim every j in 0..@entries.size {
    every i in 0..j { @entries[i].name < @entries[j].name }
  }

// What this directory says about a name: its entry, or else the version of the gap that it's in.
pub spec fn Directory.vote(self, name: Name) -> Vote {
  opaque
  at = @entries.find_where(entry => name <= entry.name) else @entries.size
  if at < @entries.size and @entries[at].name == name { return @entries[at].vote() }
  Vote { version: @gap_versions[at], wording: none }
}

pub spec fn Directory.is_in_last_gap(self, name: Name) -> Bool {
  every other: Name {
    if name <= other { @vote(other).wording is none }
  }
}

pub fn Directory.new() -> Directory {
  claim every name: Name { result.vote(name) == Vote { version: 0, wording: none } }

  Directory {}
}

fn Directory.count_below(self, place: Place) -> Size {
  claim result <= @entries.size
  claim every at, entry in @entries { place.follows(entry.name) == (at < result) }

  @entries.partition_point(entry => place.follows(entry.name))
}

pub fn Directory.gap_at(self, place: Place) -> Gap {
  claim result.spans(place)
  claim every name: Name {
    if result.vote(name) is some(vote) { vote == @vote(name) }
  }

  at = @count_below(place)
  Gap { below: @entries.get(at - 1), version: @gap_versions[at], above: @entries.get(at) }
}

pub fn Directory.look_up(self, name: Name) -> Vote {
  claim result == @vote(name)

  @gap_at(:before(name)).vote(name) else never
}

// True if some name, live or absent, has a lower version here than in the other directory.
pub fn Directory.is_older_anywhere(self, other: Directory) -> Bool {
  claim result == any name: Name { @vote(name).version < other.vote(name).version }

  // A version can only change at an entry or just after one, so no other name needs a look.
  var mine: Size = 0, theirs: Size = 0, first_in_gap = ""
  loop {
    // `mine` and `theirs` count the entries that have been passed.
    invariant @has_below(mine, first_in_gap), other.has_below(theirs, first_in_gap)
    invariant every passed: Name {
      if passed < first_in_gap { @vote(passed).version >= other.vote(passed).version }
    }

    decreases @entries.size - mine + other.entries.size - theirs

    if @version_at(mine, first_in_gap) < other.version_at(theirs, first_in_gap) { return true }
    name = earlier_name(@name_at(mine), other.name_at(theirs)) else return false
    if @version_at(mine, name) < other.version_at(theirs, name) { return true }

    if @name_at(mine) == name { mine += 1 }
    if other.name_at(theirs) == name { theirs += 1 }
    first_in_gap = just_after(name)
  }
}

fn Directory.name_at(self, at: Size) -> Str? { (try @entries.get(at)).name }

spec fn Directory.has_below(self, count: Size, name: Name) -> Bool {
  count <= @entries.size and every at, entry in @entries { (entry.name < name) == (at < count) }
}

// The version of a name that has `at` entries below it.
fn Directory.version_at(self, at: Size, name: Name) -> Version {
  proved require @has_below(at, name)
  claim result == @vote(name).version

  if @name_at(at) == name { @entries[at].version } else { @gap_versions[at] }
}

fn just_after(name: Str) -> Name {
  claim every other: Name { (name < other) == (result <= other) } by {
    nothing_comes_between(name, other)
  }

  "{name}\u{0}"
}

fn earlier_name(one: Str?, other: Str?) -> Str? {
  if one is some(name) and other is some(rival) and rival < name { rival } else { one else other }
}

// A new name splits its gap in two, and both halves keep that gap's version.
pub fn Directory.store(edit self, entry: Entry) {
  claim @entries.has(entry)
  claim every kept in old @entries { kept.name == entry.name or @entries.has(kept) }
  claim every name: Name {
    @vote(name) == if name == entry.name { entry.vote() } else { (old self).vote(name) }
  }

  at = @count_below(:before(entry.name))
  if at < @entries.size and @entries[at].name == entry.name {
    @entries[at] = entry
  } else {
    @entries.insert(at, entry)
    @gap_versions.insert(at, @gap_versions[at])
  }
}

// Replaces everything between the gap's ends with that one gap. The ends are stored too, since this
// office may have missed them, and a gap that ran on to its own next entries would hide them.
pub fn Directory.widen(edit self, gap: Gap) {
  // Names beyond the gap's ends are left as they were.
  claim every name: Name { @vote(name) == (gap.vote(name) else (old self).vote(name)) }

  // No entry is left inside the gap, not even a marker.
  claim every entry in @entries { not gap.covers(entry.name) }

  if gap.below is some(entry) { @store(entry) }
  if gap.above is some(entry) { @store(entry) }
  @clear(gap)
}

pub fn Directory.set_last_gap(edit self, version: Version) {
  claim every name: Name {
    @vote(name)
      == if (old self).is_in_last_gap(name) {
        Vote { version, wording: none }
      } else {
        (old self).vote(name)
      }
  }

  @gap_versions[@entries.size] = version
}

fn Directory.clear(edit self, gap: Gap) {
  proved require if gap.below is some(entry) { @entries.has(entry) }
  proved require if gap.above is some(entry) { @entries.has(entry) }
  claim every entry in @entries { not gap.covers(entry.name) }
  claim every name: Name {
    @vote(name)
      == if gap.covers(name) {
        Vote { version: gap.version, wording: none }
      } else {
        (old self).vote(name)
      }
  }

  first = if gap.below is some(entry) { @count_below(:after(entry.name)) } else { 0 }
  end = if gap.above is some(entry) { @count_below(:before(entry.name)) } else { @entries.size }
  @entries.remove_range(first, end)
  @gap_versions.remove_range(first, end)
  @gap_versions[first] = gap.version
}
