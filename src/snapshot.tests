import ./editor { Edit }
import ./network { Faults }
import ./simulation { Simulation }

type Letter = a | b | c | d | e
type OneOfThree = Size where it < 3
data Change { letter: Letter, is_deletion: Bool, missed_by: OneOfThree }

fn snapshot_of(edit simulation: Simulation) -> Snapshot {
  polls = simulation.ask(:listing).reader.decided
  Snapshot.of_listing(polls, simulation.cluster.editor.completed)
}

test "an empty library is one gap at version 0" {
  var simulation = Simulation.new(3, Faults {})
  expect snapshot_of(edit simulation) == Snapshot { version: 0, directory: Directory.new() }
}

test "any majority gives what a lone office holds, whoever missed each edit" (
  seed: Int,
  changes: List<Change>,
  left_out: OneOfThree,
) {
  var three = Simulation.new(3, Faults { seed, loss: 20, repeats: 20 })
  var lone = Simulation.new(1, Faults {})
  for at, Change { letter, is_deletion, missed_by } in changes {
    change: Edit = if is_deletion { :delete(letter.name) } else { :add(letter.name, "text {at}") }
    _ = three.set_link(missed_by, :down)
    expect three.make_edit(change) is not none and lone.make_edit(change) is not none
    _ = three.set_link(missed_by, :up)
  }

  _ = three.set_link(left_out, :down)
  expect snapshot_of(edit three)
    == Snapshot { version: changes.size, directory: lone.cluster.offices[0].directory }
}
