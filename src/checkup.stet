// A checkup is what `compare [OFFICE]` and `repair [OFFICE]` do to each office. It compares the
// office with the library that a majority gave, and repairs it from that if asked. The other kind
// of repair is in peer_repair.stet.
import ./comparison { Difference, compare }
import ./history { is_up_to_date }
import ./messages { OfficeId }
import ./simulation { Simulation }
import ./snapshot { Snapshot }
import ./transcript { is_right_checkup }
import ./proofs/offices { the_whole_library_lowers_nothing }

pub type Goal = compare | repair
pub type MajorityRepair = not_asked | confirmed | unconfirmed

// The differences are from before any repair.
pub type Checkup = no_reply | up_to_date | behind(List<Difference>, MajorityRepair)

pub fn check_office(
  edit simulation: Simulation,
  office: OfficeId,
  library: Snapshot,
  goal: Goal,
) -> Checkup {
  proved require office < simulation.office_count(), library.version == simulation.edits().size
  proved require is_up_to_date(simulation.edits(), library.directory), simulation.is_idle()
  claim simulation.has_touched_only(office, old simulation)
  claim is_right_checkup(
    result,
    goal,
    simulation.network.links[office],
    simulation.edits(),
    (old simulation).cluster.offices[office].directory,
    simulation.cluster.offices[office].directory,
  )

  held = simulation.fetch(office) else return :no_reply
  :behind(differences) = compare(held, library.directory) else return :up_to_date
  proof the_whole_library_lowers_nothing(
    simulation.edits(),
    library,
    simulation.cluster.offices[office],
  )
  repair: MajorityRepair = match goal {
    :compare => :not_asked
    :repair => if simulation.repair(office, library) { :confirmed } else { :unconfirmed }
  }

  :behind(differences, repair)
}
