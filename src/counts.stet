// Nothing limits how many edits, reads or messages a run has, so counting them is the one thing
// that may panic. That would take 2^56 of them.
pub fn one_more(count: Size) -> Size {
  claim result == count + 1

  Size.of(count + 1) else panic("a count is too large")
}
