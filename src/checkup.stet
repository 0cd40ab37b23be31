// Compares one office with the library, and repairs it if that's asked for.
import ./comparison { Difference, compare }
import ./history { is_up_to_date }
import ./messages { OfficeId }
import ./simulation { Simulation }
import ./snapshot { Snapshot }
import ./transcript { is_right_checkup }

pub type Goal = compare | repair
pub type Repair = not_asked | confirmed | unconfirmed

// The differences are from before any repair.
pub type Checkup = no_reply | up_to_date | behind(List<Difference>, Repair)

pub fn check_office(
  edit simulation: Simulation,
  office: OfficeId,
  library: Snapshot,
  goal: Goal,
) -> Checkup {
  proved require office < simulation.office_count(), library.version == simulation.edits().size
  proved require is_up_to_date(simulation.edits(), library.directory), simulation.is_idle()
  claim simulation.has_touched_only(office, old simulation)
  claim is_right_checkup(
    result,
    goal,
    simulation.network.links[office],
    simulation.edits(),
    (old simulation).cluster.offices[office].directory,
    simulation.cluster.offices[office].directory,
  )

  held = simulation.fetch(office) else return :no_reply
  :behind(differences) = compare(held, library.directory) else return :up_to_date
  repair: Repair = match goal {
    :compare => :not_asked
    :repair => if simulation.repair(office, library) { :confirmed } else { :unconfirmed }
  }

  :behind(differences, repair)
}
