// All of the nodes together. It hands each message to the node that it's for, and returns what that
// node sends. Its caller is the network, and may lose, repeat, delay or reorder any message.
import ./editor { Edit, Editor, Job }
import ./messages { Client, Message, OfficeId, ReaderId, Reply }
import ./office { Office }
import ./reader { Answer, Query, Reader }

pub type Cluster {
  pub readonly offices: List<Office>,
  pub readonly editor: Editor,
  pub readonly readers: Map<ReaderId, Reader> = Map(),
  pub readonly next_reader: ReaderId = 0,
}

// What delivering a message led to.
pub type Outcome = send(List<Message>) | edited(Job) | answered(ReaderId, Answer, Reader)

pub fn Cluster.new(office_count: Size) -> Cluster {
  Cluster { offices: List.filled(office_count, Office.new()), editor: Editor.new(office_count) }
}

// Fails if another edit is in progress.
pub fn Cluster.begin_edit(edit self, change: Edit) { @editor.begin(change) }

pub fn Cluster.begin_read(edit self, query: Query) -> ReaderId {
  id = @next_reader
  @readers[id] = Reader.new(query, @offices.size)
  @next_reader += 1
  id
}

// Returns the reader as it was when it gave up.
pub fn Cluster.abandon_read(edit self, id: ReaderId) -> Reader? { @readers.swap_remove(id) }

// What the clients send when they begin, and again whenever they tire of waiting.
pub fn Cluster.send_requests(self) -> List<Message> {
  var requests = @editor.requests()
  for id, reader in @readers { requests.append(reader.requests(:reader(id))) }
  requests
}

pub fn Cluster.deliver(edit self, message: Message) -> Outcome {
  match message.body {
    :request(request) => {
      reply = @offices[message.office].handle(request) else return :send([])
      :send([Message { ..message, body: :reply(reply) }])
    }
    :reply(reply) => match message.client {
      :editor(version) => match @editor.receive(version, message.office, reply) {
        :waiting => :send([])
        :next_stage => :send(@editor.requests())
        :complete(job) => :edited(job)
      }
      :reader(id) => @reply_to_reader(id, message.office, reply)
    }
  }
}

fn Cluster.reply_to_reader(edit self, id: ReaderId, office: OfficeId, reply: Reply) -> Outcome {
  :gap(gap) = reply else panic("a reader never writes")
  edit reader = @readers.get(id) else return :send([])
  match reader.receive(office, gap) {
    :waiting => :send([])
    :next_poll => :send(reader.requests(:reader(id)))
    :answered(answer) => :answered(id, answer, @readers.swap_remove(id) else never)
  }
}
