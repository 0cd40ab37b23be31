// All of the nodes together. It hands each message to the node that it's for, and returns what that
// node sends. Its caller is the network, and may lose, repeat, delay or reorder any message. The
// proofs only ask that it doesn't make one up.
import ./counts { one_more }
import ./directory { Version }
import ./editor { Edit, Editor, Job }
import ./errand { Errand }
import ./history { is_right }
import ./messages { Client, ErrandId, Message, OfficeId, ReaderId, Reply, Request }
import ./office { Office }
import ./reader { Answer, Query, Reader }
import ./proofs/backlog { reader_backlog, stage_backlog }
import ./proofs/edits { is_sound_editor, is_sound_reply }
import ./proofs/offices { is_sound_office }
import ./proofs/runs {
  a_request_is_handled_soundly, is_open_read, is_sound_errand, is_sound_message,
  the_rest_stays_sound,
}
import ./proofs/snapshots { is_whole_walk }
import ./proofs/votes { Past, Read }

pub type Cluster {
  pub readonly offices: List<Office>,
  pub readonly editor: Editor,
  pub readonly readers: Map<ReaderId, Reader> = Map(),
  pub readonly next_reader: ReaderId = 0,
  pub readonly errand: Errand? = none,
  pub readonly next_errand: ErrandId = 0,
  pub readonly past: ProofOnly<Past>,
  pub readonly sent: ProofOnly<List<Message>> = proof_only([]),
}
  claim @past.is_valid(), @past.office_count == @offices.size, @past.reads.size == @next_reader
  claim is_sound_editor(@past, @editor)
  claim every id, office in @offices { is_sound_office(@past, id, office) }
  claim every id, reader in @readers { is_open_read(@past, id, reader) }
  claim every _, reader in @readers { not reader.poll.has_majority() }
  claim if @errand is some(errand) {
    errand.office < @offices.size and is_sound_errand(@past, errand.request)
  }
  claim every message in @sent { is_sound_message(@past, message) }

// What delivering a message led to.
pub type Outcome = send(List<Message>) | edited(Job) | answered(ReaderId, Answer, Reader)

// A majority gave this answer, which is right for what the reader asked, and for when it asked.
pub spec fn is_right_answer(past: Past, id: ReaderId, reader: Reader, answer: Answer) -> Bool {
  reader.poll.has_majority()
    and reader.poll.replies.size == past.office_count
    and past.reads.get(id) is some(begun)
    and reader.query == begun.query
    and is_right(past.edits, begun.completed, begun.query, answer)
    and (begun.query is :lookup(_) or is_whole_walk(past.edits, begun.completed, reader.decided))
}

// A majority of all the offices has just confirmed the latest edit.
pub spec fn Cluster.has_completed(self, job: Job) -> Bool {
  job.is_confirmed()
    and job.stage.office_count() == @offices.size
    and job.version == @editor.completed == @past.edits.size
    and @past.edits.last() == job.change
    and job.stage is :writing(_, stored_by)
    and @past.quorums.last() == stored_by
}

// No edit or read has begun since `before`, what was complete stays so, and whatever was sent may
// still arrive.
pub spec fn Cluster.continues(self, before: Cluster) -> Bool {
  @past.edits == before.past.edits
    and @offices.size == before.offices.size
    and @past.reads == before.past.reads
    and @editor.completed >= before.editor.completed
    and before.past.quorums.is_prefix_of(@past.quorums)
    and every message in before.sent { @sent.has(message) }
}

spec fn Cluster.stands_behind(self, outcome: Outcome) -> Bool {
  match outcome {
    :send(messages) => every message in messages { @sent.has(message) }
    :edited(job) => @has_completed(job)
    :answered(id, answer, reader) => is_right_answer(@past, id, reader, answer)
  }
}

// A read stays open until it's answered, and an edit until it's complete.
spec fn Cluster.drops_nothing(self, before: Cluster, outcome: Outcome) -> Bool {
  keeps_edit = if outcome is :edited(_) {
    before.editor.job is not none and @editor.job is none
  } else {
    (@editor.job is none) == (before.editor.job is none)
  }

  keeps_edit and every id: ReaderId {
    is_answered = outcome is :answered(answered, _, _) and answered == id
    @readers.has(id) == (before.readers.has(id) and not is_answered)
  }
}

pub spec fn Cluster.is_busy(self, client: Client) -> Bool {
  match client {
    :editor(version) => @editor.job?.version == version
    :reader(id) => @readers.has(id)
    :errand(id) => @errand is some(errand) and errand.id == id and errand.reply is none
  }
}

// The message is a request that still lacks a reply, or a reply that would count.
pub spec fn Cluster.awaits(self, message: Message) -> Bool {
  match message.client {
    :editor(_) => @editor.awaits(message)
    :reader(id) =>
      @readers.get(id) is some(reader) and reader.poll.awaits(message.office, message.body)
    :errand(_) =>
      @is_busy(message.client) and (message.body is :reply(_) or @errand?.message() == message)
  }
}

// The most replies that a client could still need, as long as no other edit begins.
pub spec fn Cluster.backlog(self, client: Client) -> Int {
  claim result >= 0

  match client {
    :editor(version) => if @editor.job is some(job) and job.version == version {
      1 + stage_backlog(@past.edits, job.stage)
    } else {
      0
    }
    :reader(id) => if @readers.get(id) is some(reader) {
      1 + reader_backlog(@past.edits, reader)
    } else {
      0
    }
    :errand(_) => Int(@is_busy(client))
  }
}

// Another client's messages never reach the editor, and only lead to more for the same client.
pub spec fn Cluster.keeps_to(self, client: Client, before: Cluster, outcome: Outcome) -> Bool {
  if client is not :editor(_) {
    @editor == before.editor
      and if outcome is :send(messages) {
        every message in messages { message.client == client }
      }
  }
}

// A request changes just its own office, which sends nothing but its reply. A reply changes no
// office, and at most answers the errand.
pub spec fn Cluster.has_handed_over(
  self,
  message: Message,
  before: Cluster,
  outcome: Outcome,
) -> Bool {
  opaque
  match message.body {
    :request(request) => @errand == before.errand
      and before.offices.get(message.office) is some(was)
      and @offices.get(message.office) is some(office)
      and @offices == before.offices.with_item_at(message.office, office)
      and if request is not :store(_) {
        outcome is :send([sent])
          and sent.office == message.office
          and sent.body is :reply(reply)
          and office.has_handled(request, was, reply)
      }
    :reply(reply) => @offices == before.offices
      and if message.client is :errand(_) {
        is_answered = before.errand is some(errand) and @errand == Errand { ..errand, reply }
        outcome is :send([]) and (is_answered or @errand == before.errand)
      } else {
        @errand == before.errand
      }
  }
}

// No message sets any client back. An awaited request gets a reply that counts, and such a reply
// shortens its client's backlog.
spec fn Cluster.advances(self, before: Cluster, message: Message, outcome: Outcome) -> Bool {
  is_served = match message.body {
    :request(_) => outcome is :send([reply])
      and reply.client == message.client
      and reply.body is :reply(_)
      and @awaits(reply)
    :reply(_) => @backlog(message.client) < before.backlog(message.client)
  }

  (is_served or not before.awaits(message))
    and every client: Client { @backlog(client) <= before.backlog(client) }
}

pub fn Cluster.new(office_count: Size) -> Cluster {
  claim result.past.edits.is_empty(), result.offices.size == office_count

  Cluster {
    offices: List.filled(office_count, Office.new()),
    editor: Editor.new(office_count),
    past: proof_only(Past { office_count, edits: [], quorums: [], stored: SpecSet(), reads: [] }),
  }
}

pub fn Cluster.begin_edit(edit self, change: Edit) {
  claim fails == (old @editor.job is not none)
  claim @past.edits == if fails { old @past.edits } else { old @past.edits + [change] }
  claim @sent == old @sent, @editor.completed == old @editor.completed, @editor.job is not none
  claim if fails { @editor == old @editor }

  @editor.begin(change)
  @past = proof_only(Past { ..@past, edits: @past.edits + [change] })
  proof the_rest_stays_sound(old @past, @past, @editor)
}

pub fn Cluster.begin_read(edit self, query: Query) -> ReaderId {
  claim @past.reads.get(result) == Read { query, completed: old @editor.completed }
  claim @past.edits == old @past.edits, @sent == old @sent, @editor == old @editor
  claim @readers.has(result)

  id = @next_reader
  @readers[id] = Reader.new(query, @offices.size)
  @next_reader = one_more(id)
  @past = proof_only(
    Past { ..@past, reads: @past.reads + [Read { query, completed: @editor.completed }] }
  )
  proof the_rest_stays_sound(old @past, @past, @editor)
  id
}

// Returns the reader as it was when it gave up.
pub fn Cluster.abandon_read(edit self, id: ReaderId) -> Reader? {
  claim @continues(old self), result == (old @readers).get(id), @editor == old @editor

  @readers.swap_remove(id)
}

// It takes the place of any errand that's still open.
pub fn Cluster.begin_errand(edit self, office: OfficeId, take request: Request) {
  proved require office < @offices.size, is_sound_errand(@past, request)

  @errand = Errand { id: @next_errand, office, request }
  @next_errand = one_more(@next_errand)
}

// Returns its reply, if one has come.
pub fn Cluster.end_errand(edit self) -> Reply? { @errand.take()?.reply }

// What the clients send when they begin, and again whenever they tire of waiting.
pub fn Cluster.send_requests(edit self) -> List<Message> {
  claim @continues(old self), identical(@readers, old @readers), @editor == old @editor
  claim every message in result { @sent.has(message) }
  claim every message: Message {
    result.has(message) == (message.body is :request(_) and @awaits(message))
  }

  var requests = @editor.requests()
  for id, reader in @readers {
    invariant every message in requests { is_sound_message(@past, message) }
    invariant every message: Message {
      is_done = message.client is not :errand(_)
        and not (message.client is :reader(other) and _rest.has(other))
      requests.has(message) == (is_done and message.body is :request(_) and @awaits(message))
    }

    requests.append(reader.requests(:reader(id)))
  }

  if @errand is some(errand) and errand.reply is none { requests.push(errand.message()) }
  @sent = proof_only(@sent + requests)
  requests
}

pub fn Cluster.deliver(edit self, message: Message) -> Outcome {
  proved require @sent.has(message)
  claim @continues(old self), @stands_behind(result), @drops_nothing(old self, result)
  claim @advances(old self, message, result), @keeps_to(message.client, old self, result)
  claim @has_handed_over(message, old self, result)

  // No message, however late, lowers any office's version of a name.
  claim every id, office in @offices { office.is_no_older_than((old @offices)[id]) }

  match message.body {
    :request(request) => @deliver_to_office(message, request)
    :reply(reply) => match message.client {
      :editor(version) => @deliver_to_editor(version, message.office, reply)
      :reader(id) => @deliver_to_reader(id, message.office, reply)
      :errand(id) => {
        if edit @errand is some(errand) { errand.receive(id, reply) }
        :send([])
      }
    }
  }
}

fn Cluster.send(edit self, take messages: List<Message>) -> Outcome {
  proved require every message in messages { is_sound_message(@past, message) }
  claim @continues(old self), @stands_behind(result), result == :send(messages)
  claim identical(@readers, old @readers), @editor == old @editor

  @sent = proof_only(@sent + messages)
  :send(messages)
}

fn Cluster.deliver_to_office(edit self, message: Message, request: Request) -> Outcome {
  proved require is_sound_message(@past, message), message.body == :request(request)
  claim @continues(old self), @stands_behind(result), @drops_nothing(old self, result)
  claim @advances(old self, message, result), @keeps_to(message.client, old self, result)
  claim every id, office in @offices { office.is_no_older_than((old @offices)[id]) }
  claim @has_handed_over(message, old self, result)

  id = message.office
  reply = @offices[id].handle(request) else return :send([])
  @past = proof_only(@past.after_handling(id, request))
  proof a_request_is_handled_soundly(
    old @past,
    message,
    request,
    (old @offices)[id],
    @offices[id],
    reply,
  )
  proof the_rest_stays_sound(old @past, @past, @editor)
  @send([Message { ..message, body: :reply(reply) }])
}

fn Cluster.deliver_to_editor(
  edit self,
  version: Version,
  office: OfficeId,
  reply: Reply,
) -> Outcome {
  proved require is_sound_reply(@past, version, office, reply), office < @offices.size
  claim @continues(old self), @stands_behind(result), @drops_nothing(old self, result)
  claim @advances(
    old self,
    Message { client: :editor(version), office, body: :reply(reply) },
    result,
  )

  match @editor.receive(version, office, reply) {
    :waiting => :send([])
    :next_stage => @send(@editor.requests())
    :complete(job) => {
      @past = proof_only(@past.after_completing(job))
      proof the_rest_stays_sound(old @past, @past, @editor)
      :edited(job)
    }
  }
}

fn Cluster.deliver_to_reader(edit self, id: ReaderId, office: OfficeId, reply: Reply) -> Outcome {
  proved require is_sound_message(@past, Message {
    client: :reader(id),
    office,
    body: :reply(reply),
  })

  claim @continues(old self), @stands_behind(result), @drops_nothing(old self, result)
  claim @advances(old self, Message { client: :reader(id), office, body: :reply(reply) }, result)
  claim @keeps_to(:reader(id), old self, result)

  :gap(gap) = reply else never
  edit reader = @readers.get(id) else return :send([])
  match reader.receive(office, gap) {
    :waiting => :send([])
    :next_poll => @send(reader.requests(:reader(id)))
    :answered(answer) => :answered(id, answer, @readers.swap_remove(id) else never)
  }
}
