// One majority read: a client asks each office for its gap at one place, and the highest version
// wins. Any two majorities share an office, so some reply knows of each completed edit.
import ./directory { Entry, Gap, Name, Place, Version, Vote }
import ./messages { Body, Client, Message, OfficeId }

pub type Side = below | above

// The nearest name that any reply has on a poll's side. A ghost is an entry that a newer gap
// outvotes, and is left in an office that missed its deletion.
pub type Finding = live(Entry) | ghost(Name) | end

pub type Poll {
  pub readonly place: Place,
  pub readonly side: Side,  // Which way it looks from that place.
  pub readonly replies: List<Gap?>,
}
  claim every reply in @replies {
    if reply is some(gap) { gap.spans(@place) }
  }

pub fn is_majority(count: Size, office_count: Size) -> Bool { 2 * count > office_count }

pub fn Poll.new(place: Place, side: Side, office_count: Size) -> Poll {
  Poll { place, side, replies: List.filled(office_count, none) }
}

// The poll that continues a search on the far side of `name`.
pub fn Poll.past(self, name: Name) -> Poll {
  place: Place = match @side {
    :below => :before(name)
    :above => :after(name)
  }

  Poll.new(place, @side, @replies.size)
}

// The requests for the offices that haven't replied yet.
pub fn Poll.requests(self, client: Client) -> List<Message> {
  claim every message: Message {
    result.has(message)
      == (message.client == client
        and message.body is :request(_)
        and @awaits(message.office, message.body))
  }

  var requests = List<Message>()
  for office, reply in @replies {
    if reply is none {
      requests.push(Message { client, office, body: :request(:gap_at(@place)) })
    }
  }

  requests
}

// A late reply to the same client's earlier poll counts only if its gap spans this place too.
pub fn Poll.record(edit self, office: OfficeId, gap: Gap) {
  proved require office < @replies.size

  if gap.spans(@place) { @replies[office] = gap }
}

pub fn Poll.has_majority(self) -> Bool {
  claim result == (2 * @replies.count(reply => reply is not none) > @replies.size)

  is_majority(@replies.count(reply => reply is not none), @replies.size)
}

// The newest vote on a name that every reply speaks for.
pub fn Poll.winner(self, name: Name) -> Vote {
  proved require @speaks_for(name)
  claim @is_winner(name, result)

  var newest = Vote { version: 0, wording: none }
  for reply in @replies {
    gap = reply else continue
    vote = gap.vote(name) else never
    if vote.version > newest.version { newest = vote }
  }

  newest
}

// The winning version of any name that's inside every reply's gap.
pub fn Poll.newest_gap(self) -> Version {
  claim every name: Name {
    if @is_in_every_gap(name) { @is_winner(name, Vote { version: result, wording: none }) }
  }

  var newest: Version = 0
  for reply in @replies {
    if reply is some(gap) { newest = max(newest, gap.version) }
  }

  newest
}

// No reply's gap ends before the nearest name, so the same replies are enough to vote on it.
pub fn Poll.nearest(self) -> Finding {
  claim @is_nearest(result)

  name = @nearest_name() else return :end
  vote = @winner(name)
  wording = vote.wording else return :ghost(name)
  :live(Entry { name, wording, version: vote.version })
}

fn Poll.nearest_name(self) -> Name? {
  claim if result is some(name) { @is_ahead(name) and @has_entry(name) }
  claim every reply in @replies {
    if reply is some(gap) and end_of(gap, @side) is some(entry) {
      result is some(name) and not is_nearer(entry.name, name, @side)
    }
  }

  var nearest: Name? = none
  for reply in @replies {
    gap = reply else continue
    entry = end_of(gap, @side) else continue
    if nearest is not some(name) or is_nearer(entry.name, name, @side) { nearest = entry.name }
  }

  nearest
}

fn end_of(gap: Gap, side: Side) -> Entry? {
  match side {
    :below => gap.below
    :above => gap.above
  }
}

pub fn is_nearer(name: Name, other: Name, side: Side) -> Bool {
  match side {
    :below => name > other
    :above => name < other
  }
}

// The rest defines terms for claims.

pub spec fn Poll.is_ahead(self, name: Name) -> Bool { @place.follows(name) == (@side is :below) }

// The office hasn't replied yet, and this is the request for it, or a reply that would count.
pub spec fn Poll.awaits(self, office: OfficeId, body: Body) -> Bool {
  office < @replies.size and @replies[office] is none and match body {
    :request(request) => request == :gap_at(@place)
    :reply(reply) => reply is :gap(gap) and gap.spans(@place)
  }
}

pub spec fn Poll.speaks_for(self, name: Name) -> Bool {
  every reply in @replies {
    if reply is some(gap) { gap.vote(name) is not none }
  }
}

pub spec fn Poll.has_entry(self, name: Name) -> Bool {
  any reply in @replies { reply is some(gap) and gap.vote(name)?.wording is not none }
}

pub spec fn Finding.name(self) -> Name? {
  match self {
    :live(entry) => entry.name
    :ghost(name) => name
    :end => none
  }
}

pub spec fn Poll.is_in_every_gap(self, name: Name) -> Bool {
  every reply in @replies {
    if reply is some(gap) { gap.covers(name) }
  }
}

pub spec fn Poll.is_winner(self, name: Name, winner: Vote) -> Bool {
  is_newest = every reply in @replies {
    if reply is some(gap) {
      gap.vote(name) is some(vote) and vote.version <= winner.version
    }
  }

  was_cast = any reply in @replies { reply is some(gap) and gap.vote(name) == winner }
  is_newest and (was_cast or winner == Vote { version: 0, wording: none })
}

// True of the names between the poll's place and what it found.
pub spec fn Poll.skips(self, finding: Finding, name: Name) -> Bool {
  @is_ahead(name) and match finding {
    :live(entry) => is_nearer(name, entry.name, @side)
    :ghost(ghost) => is_nearer(name, ghost, @side)
    :end => true
  }
}

pub spec fn Poll.is_nearest(self, finding: Finding) -> Bool {
  is_decided = match finding {
    :live(entry) => @is_ahead(entry.name) and @is_winner(entry.name, entry.vote())
    :ghost(name) => @is_ahead(name)
      and any vote: Vote { @is_winner(name, vote) and vote.wording is none }
    :end => true
  }

  is_decided and (if finding.name() is some(found) { @has_entry(found) }) and every name: Name {
    if @skips(finding, name) { @is_in_every_gap(name) }
  }
}
