// Why a name with a zero byte after it is the very next one.

pub proof fn nothing_comes_between(name: [u8], other: [u8]) {
  claim (name < other) == (name + [0] <= other)

  if name.size > 0 and other.size > 0 and name[0] == other[0] {
    nothing_comes_between(name[1..], other[1..])
  }
}
