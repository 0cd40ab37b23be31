// The rules that a reader, such as the contract generator, follows for one lookup or listing.
import ./directory { Gap, Name, Vote }
import ./messages { Client, Message, OfficeId }
import ./poll { Poll }
import ./proofs/backlog { a_search_gets_nearer, reader_backlog }
import ./proofs/readers { a_listing_moves_on, is_sound_reader, is_sound_step }
import ./proofs/snapshots { a_walk_moves_on }
import ./proofs/votes { Past }

pub type Query = lookup(Name) | listing
pub type Answer = clause(Vote) | names(List<Name>)

// A lookup takes one poll. A listing walks up from the start, with a poll for each entry it meets.
pub type Reader {
  pub readonly query: Query,
  pub readonly poll: Poll,
  pub readonly live_names: List<Name> = [],
  pub readonly decided: List<Poll> = [],  // Kept to show the versions behind the answer.
}
  claim if @query is :lookup(name) { @poll.place == :before(name) }
  claim if @query is :listing { @poll.side is :above and @poll.place is :start | :after(_) }

// What a reply led to. After `next_poll` there are new requests to send.
pub type Progress = waiting | next_poll | answered(Answer)

pub fn Reader.new(query: Query, office_count: Size) -> Reader {
  poll = match query {
    :lookup(name) => Poll.new(:before(name), :above, office_count)
    :listing => Poll.new(:start, :above, office_count)
  }

  Reader { query, poll }
}

// The requests that still lack a reply. It's safe to send them any number of times.
pub fn Reader.requests(self, client: Client) -> List<Message> { @poll.requests(client) }

pub fn Reader.receive(edit self, office: OfficeId, gap: Gap) -> Progress {
  proved require office < @poll.replies.size, not @poll.has_majority()
  claim @query == old @query
  claim (result is :answered(_)) == @poll.has_majority()
  claim is_sound_step(old self, office, gap, self, result)

  // No reply sets it back, and one that it awaits takes it forward.
  claim every past: Past {
    every completed: Size {
      if is_sound_reader(past, completed, old self) and past.is_honest_gap(completed, office, gap) {
        gain = reader_backlog(past.edits, old self) - reader_backlog(past.edits, self)
        gain >= if (old @poll).awaits(office, :reply(:gap(gap))) { 1 } else { 0 }
      }
    }
  }

  @poll.record(office, gap)
  if not @poll.has_majority() { return :waiting }

  @decided.push(@poll)
  if @query is :lookup(name) { return :answered(:clause(@poll.winner(name))) }

  finding = @poll.nearest()
  proof a_listing_moves_on(@poll, @live_names, finding)
  proof a_walk_moves_on(old @decided, @poll, finding)
  proof a_search_gets_nearer(@poll, finding)
  match finding {
    :live(entry) => {
      @live_names.push(entry.name)
      @poll = @poll.past(entry.name)
    }
    :ghost(name) => @poll = @poll.past(name)
    :end => return :answered(:names(@live_names))
  }

  :next_poll
}
