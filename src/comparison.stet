// How an office's directory differs from the library.
import ./directory { Directory, Name, Vote }
import ./history { are_differences, is_ascending, is_up_to_date }
import ./proofs/votes { Past }

pub type Kind = missing | outdated | retired

// A clause on which the office differs, with the office's vote and the majority's.
pub data Difference { name: Name, kind: Kind, held: Vote, current: Vote }

// An office that's behind on no clause has a gap with an older version.
pub type Comparison = up_to_date | behind(List<Difference>)

pub fn compare(office: Directory, library: Directory) -> Comparison {
  claim (result is :up_to_date) == (office == library)
  claim every past: Past {
    if is_up_to_date(past.edits, library) and result is :behind(rows) {
      are_differences(past.edits, office, rows)
    }
  }

  if office == library { return :up_to_date }

  var differences = List<Difference>()
  names = names_in_either(office, library)
  for at, name in names {
    invariant is_ascending(differences.map(difference => difference.name))
    invariant every row in differences {
      names[..at].has(row.name)
        and row.held == office.vote(row.name)
        and row.current == library.vote(row.name)
        and kind_of(row.held, row.current) == row.kind
    }

    invariant every passed in names[..at] {
      kind_of(office.vote(passed), library.vote(passed)) is none
        or any row in differences { row.name == passed }
    }

    (held, current) = (office.look_up(name), library.look_up(name))
    kind = kind_of(held, current) else continue
    differences.push(Difference { name, kind, held, current })
  }

  :behind(differences)
}

fn names_in_either(one: Directory, other: Directory) -> List<Name> {
  claim is_ascending(result)
  claim every name: Name {
    result.has(name) or (one.vote(name).wording is none and other.vote(name).wording is none)
  }

  var names = one.entries.map(entry => entry.name) + other.entries.map(entry => entry.name)
  names.sort()
  names.dedup()
  names
}

fn kind_of(held: Vote, current: Vote) -> Kind? {
  match (held.wording, current.wording) {
    (none, some(_)) => :missing
    (some(_), some(_)) if held.version < current.version => :outdated
    (some(_), none) => :retired
    else => none
  }
}
