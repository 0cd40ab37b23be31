// What the nodes say to each other. A client sends requests to offices, which only ever reply.
import ./directory { Directory, Entry, Gap, Name, Place, Version, Vote }
import ./snapshot { Snapshot }

// Offices are numbered from 0.
pub type OfficeId = Size
pub type ReaderId = Size
pub type ErrandId = Size

// No two edits, reads or errands share a Client. So any reply that's addressed to one was made
// after it began, and a late reply to an earlier one can't be mistaken for it.
pub type Client = editor(Version) | reader(ReaderId) | errand(ErrandId)

// An addition writes an entry, and a deletion writes a gap.
pub type Write = entry(Entry) | gap(Gap)

// Both kinds of repair send `repair`, so an office can't assume that the snapshot is up to date.
pub type Request = gap_at(Place) | store(Write) | contents | repair(Snapshot)

// An office declines a repair that comes after a later edit, or that would lower a version.
pub type Reply = gap(Gap) | stored | contents(Directory) | declined

pub type Body = request(Request) | reply(Reply)

pub data Message { client: Client, office: OfficeId, body: Body }

pub fn Write.version(self) -> Version {
  match self {
    :entry(entry) => entry.version
    :gap(gap) => gap.version
  }
}

// What a write says about a name, if anything.
pub spec fn Write.vote(self, name: Name) -> Vote? {
  match self {
    :entry(entry) => if entry.name == name { entry.vote() } else { none }
    :gap(gap) => gap.vote(name)
  }
}
