// A client that has one request for one office, and needs no majority. An office is compared and
// repaired by errands.
import ./messages { ErrandId, Message, OfficeId, Reply, Request }

pub data Errand { id: ErrandId, office: OfficeId, request: Request, reply: Reply? = none }

pub fn Errand.message(self) -> Message {
  Message { client: :errand(@id), office: @office, body: :request(@request) }
}

// Takes a reply to the errand with this id, which may be an earlier one.
pub fn Errand.receive(edit self, id: ErrandId, reply: Reply) {
  if id == @id and @reply is none { @reply = reply }
}
