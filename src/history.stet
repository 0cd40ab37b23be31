// What a right answer is, in terms of nothing but the list of edits that the editor has begun. Only
// claims use this, and it knows nothing of offices, messages or majorities.
import ./comparison { Difference, Kind }
import ./directory { Directory, Name, Vote, Wording }
import ./editor { Edit }
import ./reader { Answer, Query }

// A clause's wording after these edits, or none if it's absent.
pub spec fn wording_in(edits: [Edit], name: Name) -> Wording? {
  match edits.last() {
    none => none
    some(:add(added, wording)) if added == name => Frozen.of(wording)
    some(:delete(deleted)) if deleted == name => none
    else => wording_in(edits[..edits.size - 1], name)
  }
}

pub spec fn is_between(name: Name, one: Name, other: Name) -> Bool {
  one <= name <= other or other <= name <= one
}

// The last of these edits puts its version on this name. An addition does so for its own name, and
// a deletion for every name that no live clause separates from its own.
pub spec fn stamps(edits: [Edit], name: Name) -> Bool {
  opaque
  match edits.last() {
    none => false
    some(:add(added, _)) => added == name
    some(:delete(deleted)) => every other: Name {
      if is_between(other, name, deleted) { wording_in(edits, other) is none }
    }
  }
}

// A name's version after these edits: the number of the last one that stamped it, or 0 if none did.
pub spec fn version_in(edits: [Edit], name: Name) -> Int {
  claim 0 <= result <= edits.size
  claim result == 0 or stamps(edits[..result], name)
  claim every count in result + 1..edits.size + 1 { not stamps(edits[..count], name) }

  if edits.is_empty() or stamps(edits, name) { return edits.size }
  version_in(edits[..edits.size - 1], name)
}

pub spec fn is_vote_in(edits: [Edit], name: Name, vote: Vote) -> Bool {
  vote.wording == wording_in(edits, name) and vote.version == version_in(edits, name)
}

// The directory is that of an office which missed none of these edits.
pub spec fn is_up_to_date(edits: [Edit], directory: Directory) -> Bool {
  every name: Name { is_vote_in(edits, name, directory.vote(name)) }
}

// An office that holds one directory would lose something by taking this copy in its place.
pub spec fn would_lower(offered: Directory, held: Directory) -> Bool {
  any name: Name { offered.vote(name).version < held.vote(name).version }
}

// How an office with this vote on a name differs from the library, if it does.
pub spec fn kind_in(edits: [Edit], name: Name, held: Vote) -> Kind? {
  is_live = wording_in(edits, name) is not none
  has_entry = held.wording is not none
  if is_live and not has_entry { return :missing }
  if is_live and held.version < version_in(edits, name) { return :outdated }
  if has_entry and not is_live { return :retired }
  none
}

// Just the clauses on which the office differs, in order and once each, with the true votes.
pub spec fn are_differences(edits: [Edit], office: Directory, differences: [Difference]) -> Bool {
  opaque
  names = differences.map(difference => difference.name)
  is_ascending(names)
    and (every name: Name {
      names.has(name) == (kind_in(edits, name, office.vote(name)) is not none)
    })
    and every row in differences {
      row.held == office.vote(row.name)
        and is_vote_in(edits, row.name, row.current)
        and kind_in(edits, row.name, row.held) == row.kind
    }
}

// In the next three, the first `completed` edits were complete when a read began. Any others
// overlapped the read, which may or may not see them.
pub spec fn could_read(edits: [Edit], completed: Size, name: Name, vote: Vote) -> Bool {
  any seen in completed..edits.size + 1 { is_vote_in(edits[..seen], name, vote) }
}

pub spec fn could_list(edits: [Edit], completed: Size, name: Name, is_listed: Bool) -> Bool {
  any seen in completed..edits.size + 1 {
    (wording_in(edits[..seen], name) is not none) == is_listed
  }
}

pub spec fn is_right(edits: [Edit], completed: Size, query: Query, answer: Answer) -> Bool {
  match (query, answer) {
    (:lookup(name), :clause(vote)) => could_read(edits, completed, name, vote)
    (:listing, :names(names)) => {
      is_ascending(names)
        and every name: Name { could_list(edits, completed, name, names.has(name)) }
    }
    else => false
  }
}

pub spec fn is_ascending(names: [Name]) -> Bool {
  every j in 0..names.size {
    every i in 0..j { names[i] < names[j] }
  }
}

// After a completed deletion, a lookup reports the clause absent until it's added again.
pub proof fn a_retired_clause_stays_absent(
  edits: [Edit],
  completed: Size,
  at: Size,
  name: Name,
  answer: Answer,
) {
  require is_right(edits, completed, :lookup(name), answer)
  require at < completed <= edits.size, edits[at] == :delete(name)
  require every i in at..edits.size { not (edits[i] is :add(added, _) and added == name) }
  claim answer is :clause(vote) and vote.wording is none

  // Its version is that of the deletion, or of a later one whose gap took the name in.
  claim answer is :clause(vote) and at < vote.version and edits[vote.version - 1] is :delete(_)
}

// No edit of another name, complete or not, hides a clause or changes its wording or version.
pub proof fn a_live_clause_is_never_hidden(
  edits: [Edit],
  completed: Size,
  at: Size,
  name: Name,
  wording: Text,
  answer: Answer,
) {
  require is_right(edits, completed, :lookup(name), answer)
  require at < completed <= edits.size, edits[at] == :add(name, wording)
  require every i in at + 1..edits.size { edits[i].name() != name }
  claim answer is :clause(vote) and vote.wording == Frozen.of(wording) and vote.version == at + 1
}

// A listing that overlaps no edit gives exactly the live names, in order and once each.
pub proof fn a_quiet_listing_is_exact(edits: [Edit], completed: Size, names: List<Name>) {
  require completed == edits.size, is_right(edits, completed, :listing, :names(names))
  claim is_ascending(names)
  claim every name: Name { names.has(name) == (wording_in(edits, name) is not none) }
}
