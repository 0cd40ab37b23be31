// Why a name with a zero byte after it is the very next one.

pub proof fn nothing_comes_between(name: [u8], other: [u8]) {
  claim (name < other) == (name + [0] <= other)

  next = name + [0]
  if name.size > 0 and other.size > 0 and name[0] == other[0] {
    nothing_comes_between(name[1..], other[1..])
    prove next[1..] == name[1..] + [0]
    less_past(name, other, 1)
    less_past(next, other, 1)
  } else {
    less_past(name, other, 0)
    less_past(next, other, 0)
    if name.size == 0 and other.size > 0 and other[0] == 0 { less_past(next, other, 1) }
  }
}
