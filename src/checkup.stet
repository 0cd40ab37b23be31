// Compares one office with the library or with another office, and repairs it if that's asked for.
import ./comparison { Difference, compare }
import ./history { is_up_to_date }
import ./messages { OfficeId }
import ./simulation { Simulation }
import ./snapshot { Snapshot }
import ./transcript { is_right_checkup }
import ./proofs/offices { the_whole_library_lowers_nothing }

pub type Goal = compare | repair
pub type Repair = not_asked | confirmed | unconfirmed

// The differences are from before any repair.
pub type Checkup = no_reply | up_to_date | behind(List<Difference>, Repair)

pub fn check_office(
  edit simulation: Simulation,
  office: OfficeId,
  library: Snapshot,
  goal: Goal,
) -> Checkup {
  proved require office < simulation.office_count(), library.version == simulation.edits().size
  proved require is_up_to_date(simulation.edits(), library.directory), simulation.is_idle()
  claim simulation.has_touched_only(office, old simulation)
  claim is_right_checkup(
    result,
    goal,
    simulation.network.links[office],
    simulation.edits(),
    (old simulation).cluster.offices[office].directory,
    simulation.cluster.offices[office].directory,
  )

  held = simulation.fetch(office) else return :no_reply
  :behind(differences) = compare(held, library.directory) else return :up_to_date
  proof the_whole_library_lowers_nothing(
    simulation.edits(),
    library,
    simulation.cluster.offices[office],
  )
  repair: Repair = match goal {
    :compare => :not_asked
    :repair => if simulation.repair(office, library) { :confirmed } else { :unconfirmed }
  }

  :behind(differences, repair)
}

// How a repair from another office ended.
pub type Copying = no_reply(OfficeId) | already_matches | has_newer | now_matches | unconfirmed

// The write is sent even if the source is behind, since it's for the office to refuse it.
pub fn copy_office(edit simulation: Simulation, office: OfficeId, source: OfficeId) -> Copying {
  proved require office < simulation.office_count(), source < simulation.office_count()
  proved require simulation.is_idle(), simulation.cluster.editor.job is none
  claim simulation.has_touched_only(office, old simulation)

  directory = simulation.fetch(source) else return :no_reply(source)
  held = simulation.fetch(office) else return :no_reply(office)
  if held == directory { return :already_matches }

  offered = Snapshot { version: simulation.cluster.editor.completed, directory }
  if simulation.repair(office, offered) { return :now_matches }

  // A read-only office never sees the write, so the reason has to come from what it said it held.
  if offered.directory.is_older_anywhere(held) { :has_newer } else { :unconfirmed }
}
