// How an office's directory differs from the library.
import ./directory { Directory, Name, Vote }

pub type Kind = missing | outdated | retired

// A clause on which the office differs, with the office's vote and the majority's.
pub data Difference { name: Name, kind: Kind, held: Vote, current: Vote }

// An office that's behind on no clause has a gap with an older version.
pub type Comparison = up_to_date | behind(List<Difference>)

pub fn compare(office: Directory, library: Directory) -> Comparison {
  if office == library { return :up_to_date }

  var differences = List<Difference>()
  for name in names_in_either(office, library) {
    (held, current) = (office.look_up(name), library.look_up(name))
    kind = kind_of(held, current) else continue
    differences.push(Difference { name, kind, held, current })
  }

  :behind(differences)
}

fn names_in_either(one: Directory, other: Directory) -> List<Name> {
  var names = one.entries.map(entry => entry.name) + other.entries.map(entry => entry.name)
  names.sort()
  names.dedup()
  names
}

fn kind_of(held: Vote, current: Vote) -> Kind? {
  match (held.wording, current.wording) {
    (none, some(_)) => :missing
    (some(_), some(_)) if held.version < current.version => :outdated
    (some(_), none) => :retired
    else => none
  }
}
