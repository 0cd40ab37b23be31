import ./helpers { transcript_of }
import ./network { Faults }

const three: List<Text> = ["A", "B", "C"]

// Office A missed the deletion of m, and B is down now.
fn with_a_ghost() -> Simulation {
  var simulation = Simulation.new(3, Faults {})
  for name in ["c", "m", "t"] { _ = simulation.make_edit(:add(name, "on {name}")) }
  _ = simulation.set_link(0, :down)
  _ = simulation.make_edit(:delete("m"))
  _ = simulation.set_link(1, :down)
  _ = simulation.set_link(0, :up)
  simulation
}

test "a lookup shows each office's vote" {
  var simulation = with_a_ghost()
  expect of_reading(simulation.ask(:lookup("m")), three).join("\n") == """
    m is absent at v4
                 A         B  C
      m  absent  entry v2  -  gap v4
    """
  expect of_reading(simulation.ask(:lookup("t")), three)[0] == "t is live at v3: on t"
}

test "a listing shows the ghosts that it passed over" {
  var simulation = with_a_ghost()
  expect of_reading(simulation.ask(:listing), three).join("\n") == """
    2 clauses: c t
                     A         B  C
      c      live    entry v1  -  entry v1
      m      absent  entry v2  -  gap v4
      t      live    entry v3  -  entry v3
      (end)          gap v0    -  gap v0
    """
}

test "a deletion shows its search in order of name" {
  var simulation = with_a_ghost()
  job = simulation.make_edit(:delete("t")) else panic("a majority is up")
  expect of_complete_edit(job, three).join("\n") == """
    v5 (delete t) is complete: A and C confirmed a gap from c to the end
    the votes before it wrote:
                     A         B  C
      c      live    entry v1  -  entry v1
      m      absent  entry v2  -  gap v4
      t      live    entry v3  -  entry v3
      (end)          gap v0    -  gap v0
    """
}

test "a deletion says so if there was nothing to delete" {
  var simulation = with_a_ghost()
  name = each("m", "misspelled")
  job = simulation.make_edit(:delete(name)) else panic("a majority is up")
  expect of_complete_edit(job, three).last() == "{name} was already absent"
}

test "without a majority, it says who replied" {
  var simulation = with_a_ghost()
  _ = simulation.set_link(2, :down)
  expect of_reading(simulation.ask(:listing), three)
    == ["no answer: A replied, which isn't a majority of 3"]

  _ = simulation.make_edit(:delete("t"))
  expect of_edit_in_progress(simulation.cluster.editor.job else panic("it can't complete"), three)
    == "v5 (delete t) is in progress: looking for neighbors, but A replied, which isn't a majority of 3"
}

test "each office's directory is shown with the versions of its gaps" {
  expect of_offices(with_a_ghost(), three) == [
    "  A  up    (v0) c:v1 (v0) m:v2 (v0) t:v3 (v0)",
    "  B  down  (v0) c:v1 (v4) t:v3 (v0)",
    "  C  up    (v0) c:v1 (v4) t:v3 (v0)",
  ]
}

test "an empty library is listed as empty" {
  expect transcript_of(each("list", "add m x\ndelete m\nlist")).contains("> list\n0 clauses\n")
}

test "among five offices, all three that confirm are named, and the gap has its version" {
  output = transcript_of("offices a b c d e\ndown b\ndown d\nadd m x\ndelete m\nlookup m")
  expect output.contains("\nv1 (add m) is complete: a, c and e confirmed the entry\n")
  expect output.contains("\nm is absent at v2\n")
}
