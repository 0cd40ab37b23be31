// Compares one office with the library.
import ./comparison { Difference, compare }
import ./messages { OfficeId }
import ./simulation { Simulation }
import ./snapshot { Snapshot }

pub type Checkup = no_reply | up_to_date | behind(List<Difference>)

pub fn check_office(edit simulation: Simulation, office: OfficeId, library: Snapshot) -> Checkup {
  held = simulation.fetch(office) else return :no_reply
  :behind(differences) = compare(held, library.directory) else return :up_to_date
  :behind(differences)
}
