// Why work finishes while a majority can be reached. A client that hasn't finished has heard from
// no majority, so it's still asking an office that can answer.
import ../cluster { Cluster }
import ../messages { Client, Message, ReaderId, Request }
import ../network { Link, can_read, can_write }
import ../poll { Poll }

pub spec fn is_most(flags: [Bool]) -> Bool { 2 * flags.count(flag => flag) > flags.size }

proof fn the_larger_has_another(larger: [Bool], smaller: [Bool]) {
  require larger.size == smaller.size, larger.count(flag => flag) > smaller.count(flag => flag)
  claim any at in 0..larger.size { larger[at] and not smaller[at] }

  end = larger.size - 1
  if not larger[end] or smaller[end] { the_larger_has_another(larger[..end], smaller[..end]) }
}

// What a client is asking, and which offices have replied.
spec data Round { request: Request, has_replied: List<Bool> }

spec fn round_of_poll(poll: Poll) -> Round {
  Round { request: :gap_at(poll.place), has_replied: poll.replies.map(reply => reply is not none) }
}

spec fn round_of(cluster: Cluster, client: Client) -> Round? {
  if client is :reader(id) { return round_of_poll((try cluster.readers.get(id)).poll) }
  match (try cluster.editor.job).stage {
    :finding_above(poll) | :finding_below(poll, _) => round_of_poll(poll)
    :writing(write, stored_by) => Round { request: :store(write), has_replied: stored_by }
  }
}

pub proof fn a_busy_client_has_someone_to_ask(
  cluster: Cluster,
  client: Client,
  is_reachable: [Bool],
) {
  require is_reachable.size == cluster.offices.size, is_most(is_reachable), cluster.is_busy(client)
  require client is :editor(_) | :reader(_)
  claim round_of(cluster, client) is some(round) and any office in 0..is_reachable.size {
    is_reachable[office]
      and cluster.awaits(Message { client, office, body: :request(round.request) })
  }

  if round_of(cluster, client) is some(round) {
    prove round.has_replied.size == is_reachable.size and not is_most(round.has_replied)
    the_larger_has_another(is_reachable, round.has_replied)
  }
}

// If none of the requests that are awaited can get through, then whoever could reach a majority has
// finished.
pub proof fn only_an_outage_stalls(cluster: Cluster, links: [Link]) {
  require links.size == cluster.offices.size
  require every message: Message {
    if message.body is :request(request) and cluster.awaits(message) {
      links.get(message.office) != :up
        and (request is :store(_) | :repair(_) or links.get(message.office) != :read_only)
    }
  }

  claim if can_read(links) {
    every id: ReaderId { not cluster.readers.has(id) }
  } by {
    prove every id: ReaderId { not cluster.readers.has(id) } by {
      if cluster.readers.has(id) {
        a_busy_client_has_someone_to_ask(
          cluster,
          :reader(id),
          links.map(link => link is :up | :read_only),
        )
      }
    }
  }

  claim if can_write(links) { cluster.editor.job is none }

  if can_write(links) and cluster.editor.job is some(job) {
    a_busy_client_has_someone_to_ask(cluster, :editor(job.version), links.map(link => link is :up))
  }
}
