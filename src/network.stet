// A simulated network between the clients and the offices. It delivers messages in a random order,
// and the same seed always gives the same run.
import random
import ./counts { one_more }
import ./messages { Message, OfficeId }

// How an office can be reached.
pub type Link =
  | up
  | down       // Its messages are lost.
  | slow       // Its messages are held until the link changes.
  | read_only  // Writes to it are lost.

// A fault that always happened would keep a run from ending.
pub type Percent = Int where 0 <= it <= 99

pub data Faults { seed: Int = 1, loss: Percent = 0, repeats: Percent = 0 }
pub data Traffic { delivered: Size = 0, lost: Size = 0, repeated: Size = 0 }

pub type Network {
  faults: Faults,
  rng: random.Rng,
  pub readonly links: List<Link>,
  pub readonly moving: List<Message> = [],
  // For each office. A client may ask any number of times, but one copy will do.
  pub readonly held: List<Set<Message>>,
  pub readonly traffic: Traffic = Traffic {},
}
  claim every message in @moving { message.office < @links.size }
  claim @held.size == @links.size
  claim every office, messages in @held {
    every message in messages { message.office == office and @links[office] is :slow }
  }

// More than half of the offices can be read from, or written to.
pub spec fn can_read(links: [Link]) -> Bool {
  2 * links.count(link => link is :up | :read_only) > links.size
}

pub spec fn can_write(links: [Link]) -> Bool { 2 * links.count(link => link is :up) > links.size }

pub spec fn gets_through(links: [Link], message: Message) -> Bool {
  link = links.get(message.office)
  link == :up or (link == :read_only and message.body is not :request(:store(_) | :repair(_)))
}

// The claims below say that the network never makes up a message.
pub spec fn Network.carries(self, message: Message) -> Bool {
  @moving.has(message) or (@held.get(message.office) is some(messages) and messages.has(message))
}

pub spec fn Network.carries_no_more_than(self, before: Network) -> Bool {
  every message: Message { not @carries(message) or before.carries(message) }
}

pub spec fn Network.held_messages(self) -> [Message] { @held.flat_map(messages => messages.keys()) }

// How many of the messages on their way no slow link will hold.
spec fn Network.due_count(self) -> Int {
  @moving.count(message => @links.get(message.office) != :slow)
}

pub fn Network.new(office_count: Size, faults: Faults) -> Network {
  claim result.traffic == Traffic { delivered: 0, lost: 0, repeated: 0 }
  claim every message: Message { not result.carries(message) }

  Network {
    faults,
    rng: random.new(faults.seed),
    links: List.filled(office_count, Link.up),
    held: List.filled(office_count, Set()),
  }
}

pub fn Network.held_count(self) -> i128 {
  claim result == @held_messages().size

  @held.sum(messages => i128(messages.size))
}

pub fn Network.send(edit self, take messages: List<Message>) {
  proved require every message in messages { message.office < @links.size }
  claim @traffic == old @traffic, @moving == old @moving + old messages, @held == old @held

  @moving.append(messages)
}

pub fn Network.set_link(edit self, office: OfficeId, link: Link) {
  proved require office < @links.size
  claim @carries_no_more_than(old self)

  // Only `receive` loses messages, and it counts them.
  claim (old self).carries_no_more_than(self), @traffic == old @traffic

  @links[office] = link
  if link is not :slow {
    @moving.append(replace(edit @held[office], Set()).into_list())
  }
}

// True if the message would get through now, given enough tries.
pub fn Network.can_carry(self, message: Message) -> Bool {
  proved require message.office < @links.size
  claim result == gets_through(@links, message)

  match @links[message.office] {
    :up => true
    :down | :slow => false
    :read_only => message.body is not :request(:store(_) | :repair(_))
  }
}

// Each message that has left the network is counted, as delivered if it arrived, or else as lost.
// A repeat is counted if it left a copy behind.
spec fn Network.has_counted(self, arrived: Message?, before: Network) -> Bool {
  delivered = @traffic.delivered - before.traffic.delivered
  repeated = @traffic.repeated - before.traffic.repeated
  lost = @traffic.lost - before.traffic.lost
  delivered == Int(arrived is not none)
    and (repeated == 0 or (repeated == 1 and arrived is some(message) and @moving.has(message)))
    and lost >= 0
    and @due_count() == before.due_count() + repeated - delivered - lost
}

// Returns the next message to arrive, or none once the network is quiet.
pub fn Network.receive(edit self) -> Message? {
  claim @carries_no_more_than(old self)
  claim if result is some(message) { (old self).carries(message) and @can_carry(message) }
  claim if result is none { @moving.is_empty() }

  // Nothing reaches or leaves an office that's down or slow, and no write reaches a read-only one.
  claim if result is some(message) { gets_through(@links, message) }

  claim @has_counted(result, old self)

  // A slow office's messages are all kept.
  claim every message: Message {
    if @links.get(message.office) == :slow { @carries(message) == (old self).carries(message) }
  }

  while not @moving.is_empty() {
    message = @moving.swap_remove(@rng.below(@moving.size))
    if @links[message.office] is :slow {
      @held[message.office].put(message)
    } else if not @can_carry(message) or @rng.below(100) < @faults.loss {
      @traffic.lost = one_more(@traffic.lost)
    } else {
      if @rng.below(100) < @faults.repeats {
        @moving.push(message)
        @traffic.repeated = one_more(@traffic.repeated)
      }

      @traffic.delivered = one_more(@traffic.delivered)
      return message
    }
  }

  none
}
