// Why an errand's reply is true of its office. While the editor is at rest, the errand's request is
// the only one on its way that could change an office, and handling it twice is like handling it
// once.
import ../cluster { Cluster, Outcome }
import ../errand { Errand }
import ../messages { Message, Reply }
import ../network { Link, Network, gets_through }
import ./runs { is_sound_message }

pub spec fn has_served(start: Cluster, now: Cluster, errand: Errand, reply: Reply) -> Bool {
  start.offices.get(errand.office) is some(before)
    and now.offices.get(errand.office) is some(after)
    and after.has_served(errand.request, before, reply)
}

// No office has changed since the start, except by serving the errand that was open then.
pub spec fn has_only_served(start: Cluster, now: Cluster, links: [Link]) -> Bool {
  opaque
  errand = start.errand else return now.errand is none and now.offices == start.offices
  current = now.errand else return false
  is_reached = gets_through(links, errand.message())
  current.message() == errand.message()
    and (if current.reply is some(reply) { is_reached and has_served(start, now, errand, reply) })
    and every id, office in now.offices {
      start.offices.get(id) == office
        or (id == errand.office and is_reached and has_served(start, now, errand, :stored))
    }
}

// It isn't an errand's message, or it can't arrive, or it's this errand's request or a true reply.
pub spec fn is_expected(start: Cluster, now: Cluster, links: [Link], message: Message) -> Bool {
  if message.client is not :errand(_) or not gets_through(links, message) { return true }
  start.errand is some(errand) and message.office == errand.office and match message.body {
    :request(request) => request == errand.request
    :reply(reply) => gets_through(links, errand.message()) and has_served(start, now, errand, reply)
  }
}

pub spec fn is_on_errand(start: Cluster, now: Cluster, network: Network) -> Bool {
  has_only_served(start, now, network.links) and every message: Message {
    if network.carries(message) { is_expected(start, now, network.links, message) }
  }
}

pub proof fn a_delivery_keeps_to_the_errand(
  start: Cluster,
  links: [Link],
  before: Cluster,
  message: Message,
  after: Cluster,
  outcome: Outcome,
) {
  require has_only_served(start, before, links), is_expected(start, before, links, message)
  require gets_through(links, message), message.client is not :editor(_)
  require is_sound_message(before.past, message), after.has_handed_over(message, before, outcome)
  require after.keeps_to(message.client, before, outcome)
  claim has_only_served(start, after, links)
  claim every other: Message {
    if is_expected(start, before, links, other) { is_expected(start, after, links, other) }
  }

  claim if outcome is :send(messages) {
    every sent in messages { is_expected(start, after, links, sent) }
  }
}
