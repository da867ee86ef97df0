// Checks for the two ways in which a request is refused with a reason.
import server/scenarios { Reply }

with scenarios

pub fn is_conflict(reply: Reply, code: Str) -> Bool {
  reply.status() == 409 and reply.text_at("code") == code
}

pub fn is_bad_field(reply: Reply, field: Str) -> Bool {
  reply.status() == 400 and reply.text_at("field") == field
}
