// Why a message can be delivered however late: what was sound when it was sent stays sound as the
// run goes on.
import ../directory { Version }
import ../editor { Editor }
import ../messages { Message, OfficeId, ReaderId, Reply, Request }
import ../office { Office }
import ../reader { Reader }
import ./edits { is_sound_editor, is_sound_reply }
import ./offices {
  is_sound_office, is_sound_snapshot, is_sound_write, repairing_loses_nothing,
  storing_loses_nothing,
}
import ./readers { is_sound_reader }
import ./votes { Past }

pub spec fn is_sound_message(past: Past, message: Message) -> Bool {
  opaque
  message.office < past.office_count and match message.client {
    :editor(version) => 1 <= version <= past.edits.size
      and version <= past.quorums.size + 1
      and match message.body {
        :request(:gap_at(_)) => true
        :request(:store(write)) => write.version() == version and is_sound_write(past.edits, write)
        :request(:contents | :repair(_)) => false
        :reply(reply) => is_sound_reply(past, version, message.office, reply)
      }
    :reader(id) => id < past.reads.size and match message.body {
      :request(request) => request is :gap_at(_)
      :reply(reply) =>
        reply is :gap(gap) and past.is_honest_gap(past.reads[id].completed, message.office, gap)
    }
    :errand(_) => if message.body is :request(request) { is_sound_errand(past, request) }
  }
}

pub spec fn is_sound_errand(past: Past, request: Request) -> Bool {
  request is :contents or (request is :repair(offered) and is_sound_snapshot(past.edits, offered))
}

pub spec fn is_open_read(past: Past, id: ReaderId, reader: Reader) -> Bool {
  opaque
  id < past.reads.size
    and reader.query == past.reads[id].query
    and is_sound_reader(past, past.reads[id].completed, reader)
}

pub spec fn leads_to(past: Past, later: Past) -> Bool {
  past.is_valid()
    and past.office_count == later.office_count
    and past.edits.is_prefix_of(later.edits)
    and past.quorums.is_prefix_of(later.quorums)
    and past.reads.is_prefix_of(later.reads)
    and every office: OfficeId {
      every version: Version {
        if past.has_stored(office, version) { later.has_stored(office, version) }
      }
    }
}

pub spec fn stored_the_same(past: Past, later: Past, office: OfficeId) -> Bool {
  every version: Version {
    past.has_stored(office, version) == later.has_stored(office, version)
  }
}

// Whatever a step leaves alone is still sound after it.
pub proof fn the_rest_stays_sound(past: Past, later: Past, editor: Editor) {
  require leads_to(past, later)
  claim every message: Message {
    if is_sound_message(past, message) { is_sound_message(later, message) }
  }

  claim every id: ReaderId {
    every reader: Reader {
      if is_open_read(past, id, reader) { is_open_read(later, id, reader) }
    }
  }

  claim every request: Request {
    if is_sound_errand(past, request) { is_sound_errand(later, request) }
  }

  claim every id: OfficeId {
    every office: Office {
      if is_sound_office(past, id, office) and stored_the_same(past, later, id) {
        is_sound_office(later, id, office)
      }
    }
  }

  claim if is_sound_editor(past, editor)
      and later.edits == past.edits
      and later.quorums == past.quorums {
    is_sound_editor(later, editor)
  }
}

pub proof fn a_request_is_handled_soundly(
  past: Past,
  message: Message,
  request: Request,
  before: Office,
  after: Office,
  reply: Reply,
) {
  require past.is_valid(), is_sound_message(past, message), message.body == :request(request)
  require is_sound_office(past, message.office, before), after.has_handled(request, before, reply)

  later = past.after_handling(message.office, request)
  claim later.is_valid(), leads_to(past, later), is_sound_office(later, message.office, after)
  claim is_sound_message(later, Message { ..message, body: :reply(reply) })
  claim after.is_no_older_than(before)

  // A write only replaces votes with ones that know of every edit up to its own.
  if request is :store(write) { storing_loses_nothing(past.edits, before, write, after) }

  // A repair is only taken if it lowers no version.
  if request is :repair(offered) and reply is :stored {
    repairing_loses_nothing(past.edits, before, offered, after)
  }
}
