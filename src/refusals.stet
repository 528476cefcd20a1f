// Tells someone which mount is in the way of their change. The database would refuse these changes
// anyway, but can't say that.
import error { Sentence }
import json
import server/http
import server/row_ids { Id }
import ./access { Mounts }

pub table Held | code: Sentence {
  order        | "order_in_use"
  machine      | "machine_in_use"
  cutter       | "cutter_in_use"
  wheel        | "wheel_in_use"
}

// An error's own message is logged, and can't have text that someone typed. So this one has a
// sentence for `respond` to fill in. The name is last, so that nothing in it is replaced.
pub fn in_the_way(held: Held, mount: Id<Mounts>, machine_name: Str) -> error.Error {
  error.with_sentence(
    error.conflict("A mount is in the way.", code: held.code),
    `That {held} is in use. The toolroom has to take mount {mount} off {machine} first.`,
    [("held", held.name), ("mount", "{mount}"), ("machine", machine_name)],
  )
}

// Makes the response for every failure.
pub fn respond(request: http.Request, e: error.Error) -> http.Response {
  code = e.client_code()
  if code.ends_with("_in_use") and e.sentence() is some((sentence, values)) {
    var message = copy sentence
    for (name, value) in values { message = message.replace("\{{name}}", value) }
    return http.json(e.status, json.object().put("error", message).put("code", code).finish())
  }

  http.json_errors(request, e)
}
