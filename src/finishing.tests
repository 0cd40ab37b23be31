test "a deletion and a listing finish with a majority that has ghosts to pass over" {
  var cluster = Cluster.new(3)
  for at, name in ["a", "b", "c"] {
    cluster.begin_edit(:add(name, "x"))
    finish(edit cluster, :editor(at + 1), [true, true, false])
  }

  cluster.begin_edit(:delete("b"))
  finish(edit cluster, :editor(4), [false, true, true])
  cluster.begin_edit(:delete("c"))
  finish(edit cluster, :editor(5), [true, false, true])
  expect cluster.editor.completed == 5

  id = cluster.begin_read(:listing)
  finish(edit cluster, :reader(id), [true, true, false])
  expect cluster.readers.is_empty()
}
