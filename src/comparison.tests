import ./directory { Entry, Gap, Version }

// Every gap has the one version, and every entry the same wording.
fn directory_of(gap_version: Version, entries: [(Str, Version)]) -> Directory {
  var directory = Directory.new()
  directory.widen(Gap { below: none, version: gap_version, above: none })
  for (name, version) in entries {
    directory.store(Entry { name, wording: Frozen.of("x"), version })
  }

  directory
}

fn entry(version: Version) -> Vote { Vote { version, wording: Frozen.of("x") } }
fn gap(version: Version) -> Vote { Vote { version, wording: none } }

test "an office with the same entries and gaps is up to date" {
  directory = each(Directory.new(), directory_of(1, [("m", 2)]))
  expect compare(directory, directory) == :up_to_date
}

test "an older gap leaves an office behind, though on no clause" {
  expect compare(directory_of(0, [("m", 2)]), directory_of(1, [("m", 2)])) == :behind([])
}

test "each clause that differs is named once, in byte order, even if its wording is the same" {
  office = directory_of(0, [("fee", 1), ("indemnity", 2), ("venue", 5)])
  library = directory_of(3, [("Zone", 7), ("fee", 4), ("notice", 6), ("venue", 5)])
  expect compare(office, library) == :behind([
    Difference { name: "Zone", kind: :missing, held: gap(0), current: entry(7) },
    Difference { name: "fee", kind: :outdated, held: entry(1), current: entry(4) },
    Difference { name: "indemnity", kind: :retired, held: entry(2), current: gap(3) },
    Difference { name: "notice", kind: :missing, held: gap(0), current: entry(6) },
  ])
}
