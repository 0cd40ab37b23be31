// A peer repair is `repair OFFICE from OTHER`. It offers one office the directory of another, which
// may itself be behind, and needs no majority. The other kind of repair is in checkup.stet.
import ./messages { OfficeId }
import ./simulation { Simulation }
import ./snapshot { Snapshot }

// How a peer repair ended.
pub type PeerRepair = no_reply(OfficeId) | already_matches | has_newer | now_matches | unconfirmed

// The write is sent even if the source is behind, since it's for the office to refuse it.
pub fn repair_from_peer(
  edit simulation: Simulation,
  office: OfficeId,
  source: OfficeId,
) -> PeerRepair {
  proved require office < simulation.office_count(), source < simulation.office_count()
  proved require simulation.is_idle(), simulation.cluster.editor.job is none
  claim simulation.has_touched_only(office, old simulation)

  directory = simulation.fetch(source) else return :no_reply(source)
  held = simulation.fetch(office) else return :no_reply(office)
  if held == directory { return :already_matches }

  offered = Snapshot { version: simulation.cluster.editor.completed, directory }
  if simulation.repair(office, offered) { return :now_matches }

  // A read-only office never sees the write, so the reason has to come from what it said it held.
  if offered.directory.is_older_anywhere(held) { :has_newer } else { :unconfirmed }
}
