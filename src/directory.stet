// One office's copy of the library: entries in order of name, with a version on each entry and on
// each gap around them. So a directory has a version for every possible name, even one that it has
// never heard of.

pub type Name = Text

// Edits are numbered from 1, and write their number as the version. The empty library is version 0.
pub type Version = Size

pub data Entry { name: Name, wording: Text, version: Version }

// What one office says about one name. With no wording, it says that the clause is absent.
pub data Vote { version: Version, wording: Text? }

// A point between names, which lies in exactly one gap of any directory.
pub type Place = start | before(Name) | after(Name)

// A gap, with the entries at its two ends. An end is none where the directory ends.
pub data Gap { below: Entry?, version: Version, above: Entry? }
  where if below is some(low) and above is some(high) { low.name < high.name } else { true }

pub fn Entry.vote(self) -> Vote { Vote { version: @version, wording: @wording } }

pub fn Place.follows(self, name: Name) -> Bool {
  match self {
    :start => false
    :before(next) => name < next
    :after(previous) => name <= previous
  }
}

pub fn Gap.spans(self, place: Place) -> Bool {
  if @below is some(entry) and not place.follows(entry.name) { return false }
  if @above is some(entry) and place.follows(entry.name) { return false }
  true
}

// True of the names strictly between the two ends.
pub fn Gap.covers(self, name: Name) -> Bool {
  if @below is some(entry) and name <= entry.name { return false }
  if @above is some(entry) and entry.name <= name { return false }
  true
}

// Returns none for a name beyond the gap's ends, about which it says nothing.
pub fn Gap.vote(self, name: Name) -> Vote? {
  if @covers(name) { return Vote { version: @version, wording: none } }
  if @below is some(entry) and entry.name == name { return entry.vote() }
  if @above is some(entry) and entry.name == name { return entry.vote() }
  none
}

// `gap_versions[i]` belongs to the gap just below `entries[i]`, and the last to the gap above them
// all.
pub type Directory {
  pub readonly entries: List<Entry> = [],
  pub readonly gap_versions: List<Version> = [0],
}

pub fn Directory.new() -> Directory { Directory {} }

fn Directory.count_below(self, place: Place) -> Size {
  @entries.partition_point(entry => place.follows(entry.name))
}

pub fn Directory.gap_at(self, place: Place) -> Gap {
  at = @count_below(place)
  Gap { below: @entries.get(at - 1), version: @gap_versions[at], above: @entries.get(at) }
}

// A new name splits its gap in two, and both halves keep that gap's version.
pub fn Directory.store(edit self, entry: Entry) {
  at = @count_below(:before(entry.name))
  if at < @entries.size and @entries[at].name == entry.name {
    @entries[at] = entry
  } else {
    @entries.insert(at, entry)
    @gap_versions.insert(at, @gap_versions[at])
  }
}

// Replaces everything between the gap's ends with that one gap. The ends are stored too, since this
// office may have missed them, and a gap that ran on to its own next entries would hide them.
pub fn Directory.widen(edit self, gap: Gap) {
  if gap.below is some(entry) { @store(entry) }
  if gap.above is some(entry) { @store(entry) }
  @clear(gap)
}

fn Directory.clear(edit self, gap: Gap) {
  first = if gap.below is some(entry) { @count_below(:after(entry.name)) } else { 0 }
  end = if gap.above is some(entry) { @count_below(:before(entry.name)) } else { @entries.size }
  @entries.remove_range(first, end)
  @gap_versions.remove_range(first, end)
  @gap_versions[first] = gap.version
}
